// Urgent jobs get their dates first, and the ordinary ones are arranged around them.
import json
import server/scenarios { CommandResult }
import ../input_file { InputFile }
import ../main { run_on, run_on_file }
import ../samples { days_off, millbrook_with, permit, request, urgently, weekday_crew }
import ../samples { high_street, hill_road, mill_bridge, north_bridge }

test "an urgent job starts on Thursday, while an ordinary one waits for Monday" with scenarios {
  var file = InputFile(millbrook_with([
    request("gas", high_street, 3, "2027-03-04", "2027-03-21", weekday_crew()),
    urgently(request("leak", hill_road, 3, "2027-03-04", "2027-03-21", weekday_crew())),
  ]))

  file.requests[0].urgent = json.encode_raw(false)
  stdout = """
    Proposed dates:
    Job   Street       First day   Last day    Idle days  Shares with
    gas   High Street  2027-03-08  2027-03-10          0
    leak  Hill Road    2027-03-04  2027-03-08          2

    Issued permits, unchanged: none

    Weekly detours in meters, with a limit of 6000:
    Week of     Issued only  New version  Old version  Old version cuts off
    2027-03-01            0         2000         1500
    2027-03-08            0          500            0

    Placed only by the new version: none

    Placed only by the old version: none

    Placed by neither: none

    Too few working days in the old version:
    Job   Street       First day   Last day    Working days
    gas   High Street  2027-03-04  2027-03-06  2 of 3
    leak  Hill Road    2027-03-04  2027-03-06  2 of 3

    """
  expect run_on_file(file) == CommandResult { stdout }
}

test "an urgent job doesn't wait to share a closure, but others may share its own" with scenarios {
  docket = millbrook_with(
    [
      request("fiber", hill_road, 2, "2027-03-01", "2027-03-31"),
      urgently(request("leak", hill_road, 3, "2027-03-03", "2027-03-31")),
    ],
    issued: [permit("P1", hill_road, "2027-03-15", "2027-03-19")],
  )

  stdout = """
    Proposed dates:
    Job    Street     First day   Last day    Shares with
    fiber  Hill Road  2027-03-03  2027-03-04  leak
    leak   Hill Road  2027-03-03  2027-03-05  fiber

    Issued permits, unchanged:
    Permit  Street     First day   Last day
    P1      Hill Road  2027-03-15  2027-03-19

    Weekly detours in meters, with a limit of 6000:
    Week of     Issued only  New version  Old version  Old version cuts off
    2027-03-01            0         1500         1000
    2027-03-08            0            0         1500
    2027-03-15         2500         2500         2500

    Placed only by the new version: none

    Placed only by the old version: none

    Placed by neither: none

    """
  expect run_on(docket) == CommandResult { stdout }
}

test "urgent jobs don't wait for each other to share a closure" with scenarios {
  docket = millbrook_with([
    urgently(request("sinkhole", hill_road, 2, "2027-03-04", "2027-03-21")),
    urgently(request("leak", hill_road, 3, "2027-03-02", "2027-03-21")),
  ])

  stdout = """
    Proposed dates:
    Job       Street     First day   Last day    Shares with
    sinkhole  Hill Road  2027-03-04  2027-03-05  leak
    leak      Hill Road  2027-03-02  2027-03-04  sinkhole

    Issued permits, unchanged: none

    Weekly detours in meters, with a limit of 6000:
    Week of     Issued only  New version  Old version  Old version cuts off
    2027-03-01            0         2000         1000
    2027-03-08            0            0         1500

    Placed only by the new version: none

    Placed only by the old version: none

    Placed by neither: none

    """
  expect run_on(docket) == CommandResult { stdout }
}

test "an urgent job keeps its place, though two ordinary ones could have had it" with scenarios {
  docket = millbrook_with([
    request("railings", north_bridge, 2, "2027-03-01", "2027-03-03"),
    request("lamps", north_bridge, 2, "2027-03-02", "2027-03-04"),
    urgently(request("leak", mill_bridge, 4, "2027-03-01", "2027-03-04")),
  ])

  stdout = """
    Proposed dates:
    Job   Street       First day   Last day    Shares with
    leak  Mill Bridge  2027-03-01  2027-03-04

    Issued permits, unchanged: none

    Weekly detours in meters, with a limit of 6000:
    Week of     Issued only  New version  Old version  Old version cuts off
    2027-03-01            0         3200     no route  Riverside

    Placed only by the new version: none

    Placed only by the old version:
    Job       Street        First day   Last day    Why not now
    railings  North Bridge  2027-03-01  2027-03-02  any dates cut off a neighborhood, along with other closures

    Placed by neither:
    Job    Street        Why not
    lamps  North Bridge  any dates cut off a neighborhood, along with other closures

    """
  expect run_on(docket) == CommandResult { stdout }
}

test "an urgent job comes first for the week's detours" with scenarios {
  docket = millbrook_with([
    request("fiber", hill_road, 5, "2027-03-01", "2027-03-21"),
    urgently(request("leak", mill_bridge, 5, "2027-03-01", "2027-03-21")),
  ])

  stdout = """
    Proposed dates:
    Job    Street       First day   Last day    Shares with
    fiber  Hill Road    2027-03-04  2027-03-08
    leak   Mill Bridge  2027-03-01  2027-03-05

    Issued permits, unchanged: none

    Weekly detours in meters, with a limit of 6000:
    Week of     Issued only  New version  Old version  Old version cuts off
    2027-03-01            0         6000  (over) 6500
    2027-03-08            0          500            0

    Placed only by the new version: none

    Placed only by the old version: none

    Placed by neither: none

    """
  expect run_on(docket) == CommandResult { stdout }
}

test "an urgent job isn't put off to make room, even where the old module placed both"
    with scenarios {
  docket = millbrook_with(
    [
      request("railings", north_bridge, 3, "2027-03-03", "2027-03-05"),
      urgently(request("leak", mill_bridge, 3, "2027-03-03", "2027-03-21")),
    ],
    issued: [permit("P1", mill_bridge, "2027-03-01", "2027-03-01")],
  )

  stdout = """
    Proposed dates:
    Job   Street       First day   Last day    Shares with
    leak  Mill Bridge  2027-03-03  2027-03-05

    Issued permits, unchanged:
    Permit  Street       First day   Last day
    P1      Mill Bridge  2027-03-01  2027-03-01

    Weekly detours in meters, with a limit of 6000:
    Week of     Issued only  New version  Old version  Old version cuts off
    2027-03-01          800         3200          800
    2027-03-08            0            0         2400

    Placed only by the new version: none

    Placed only by the old version:
    Job       Street        First day   Last day    Why not now
    railings  North Bridge  2027-03-03  2027-03-05  any dates cut off a neighborhood, along with other closures

    Placed by neither: none

    """
  expect run_on(docket) == CommandResult { stdout }
}

test "an urgent job keeps its window and its calendar" with scenarios {
  crew = weekday_crew([days_off("2027-03-08", "2027-03-08")])
  docket = millbrook_with([
    urgently(request("sinkhole", high_street, 5, "2027-03-06", "2027-03-09")),
    urgently(request("leak", hill_road, 5, "2027-03-06", "2027-03-31", crew)),
  ])

  stdout = """
    Proposed dates:
    Job   Street     First day   Last day    Idle days  Shares with
    leak  Hill Road  2027-03-09  2027-03-15          2

    Issued permits, unchanged: none

    Weekly detours in meters, with a limit of 6000:
    Week of     Issued only  New version  Old version  Old version cuts off
    2027-03-01            0            0         1000
    2027-03-08            0         3000         1500
    2027-03-15            0          500            0

    Placed only by the new version: none

    Placed only by the old version: none

    Placed by neither:
    Job       Street       Why not
    sinkhole  High Street  it's longer than its window

    Too few working days in the old version:
    Job   Street     First day   Last day    Working days
    leak  Hill Road  2027-03-06  2027-03-10  2 of 5

    """
  stderr = "closures: warning: urgent job sinkhole has no dates: it's longer than its window\n"
  expect run_on(docket) == CommandResult { stdout, stderr }
}
