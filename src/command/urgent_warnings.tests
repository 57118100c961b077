// An urgent job gets a warning if it starts late or has no dates.
import server/scenarios { CommandResult }
import ../main { run_on }
import ../samples { millbrook_with, permit, request, urgently, weekday_crew }
import ../samples { hill_road, mill_bridge, north_bridge, orchard_close }

test "an urgent job that has to wait gets a warning with both dates" with scenarios {
  leak = urgently(request("leak", hill_road, 3, "2027-03-01", "2027-03-28"))
  docket = millbrook_with([leak], limit: 1000)
  stdout = """
    Proposed dates:
    Job   Street     First day   Last day    Shares with
    leak  Hill Road  2027-03-06  2027-03-08

    Issued permits, unchanged: none

    Weekly detours in meters, with a limit of 1000:
    Week of     Issued only  New version  Old version  Old version cuts off
    2027-03-01            0         1000  (over) 1500
    2027-03-08            0          500            0

    Placed only by the new version: none

    Placed only by the old version: none

    Placed by neither: none

    """
  stderr = "closures: warning: urgent job leak starts on 2027-03-06 instead of 2027-03-01\n"
  expect run_on(docket) == CommandResult { stdout, stderr }
}

test "warnings for urgent jobs follow those for cut-offs, and other jobs get none" with scenarios {
  // The leak only waits for its crew, and the paving isn't urgent.
  docket = millbrook_with(
    [
      urgently(request("main", orchard_close, 2, "2027-03-06", "2027-03-21")),
      urgently(request("leak", mill_bridge, 3, "2027-03-06", "2027-03-21", weekday_crew())),
      request("paving", orchard_close, 2, "2027-03-06", "2027-03-21"),
      urgently(request("sinkhole", north_bridge, 2, "2027-03-06", "2027-03-21", weekday_crew())),
    ],
    issued: [permit("P1", orchard_close, "2020-06-01", "2020-06-02")],
  )

  stdout = """
    Proposed dates:
    Job       Street        First day   Last day    Idle days  Shares with
    leak      Mill Bridge   2027-03-08  2027-03-10          0
    sinkhole  North Bridge  2027-03-11  2027-03-12          0

    Issued permits, unchanged:
    Permit  Street         First day   Last day
    P1      Orchard Close  2020-06-01  2020-06-02

    Weekly detours in meters, with a limit of 6000:
    Week of     Issued only  New version  Old version  Old version cuts off
    2020-06-01     no route     no route     no route  Orchards
    2027-03-01            0            0     no route  Riverside
    2027-03-08            0         2400          800

    Placed only by the new version: none

    Placed only by the old version: none

    Placed by neither:
    Job     Street         Why not
    main    Orchard Close  closing this street alone cuts off a neighborhood
    paving  Orchard Close  closing this street alone cuts off a neighborhood

    Too few working days in the old version:
    Job       Street        First day   Last day    Working days
    leak      Mill Bridge   2027-03-06  2027-03-08  1 of 3
    sinkhole  North Bridge  2027-03-06  2027-03-07  0 of 2

    """
  stderr = """
    closures: warning: on 2020-06-01, the issued permits (P1) already cut off Orchards
    closures: warning: urgent job main has no dates: closing this street alone cuts off a neighborhood
    closures: warning: urgent job sinkhole starts on 2027-03-11 instead of 2027-03-08

    """
  expect run_on(docket) == CommandResult { stdout, stderr }
}

test "an urgent job's id is given whole, and can't forge a warning" with scenarios {
  long = "x".repeat(2000)
  job = urgently(request("{long}\nforged", hill_road, 2, "2027-03-01", "2027-03-01"))
  expect run_on(millbrook_with([job])).stderr
    == "closures: warning: urgent job {long}\\x0aforged has no dates: it's longer than its window\n"
}

test "an urgent job that has no dates isn't told that a later one is in its way" with scenarios {
  docket = millbrook_with(
    [
      urgently(request("leak", mill_bridge, 5, "2027-03-08", "2027-03-12")),
      urgently(request("sinkhole", north_bridge, 5, "2027-03-08", "2027-03-12")),
    ],
    issued: [permit("P-7", hill_road, "2027-03-08", "2027-03-12")],
  )

  stdout = """
    Proposed dates:
    Job       Street        First day   Last day    Shares with
    sinkhole  North Bridge  2027-03-08  2027-03-12

    Issued permits, unchanged:
    Permit  Street     First day   Last day
    P-7     Hill Road  2027-03-08  2027-03-12

    Weekly detours in meters, with a limit of 6000:
    Week of     Issued only  New version  Old version  Old version cuts off
    2027-03-08         2500         2500     no route  Riverside

    Placed only by the new version: none

    Placed only by the old version:
    Job   Street       First day   Last day    Why not now
    leak  Mill Bridge  2027-03-08  2027-03-12  any dates that keep the routes open exceed the weekly limit

    Placed by neither: none

    """
  stderr = """
    closures: warning: urgent job leak has no dates: any dates that keep the routes open exceed the weekly limit

    """
  expect run_on(docket) == CommandResult { stdout, stderr }
}
