// Jobs that count their days by a crew's calendar, and the idle days that this leaves.
import server/scenarios { CommandResult }
import ../calendar { Calendar }
import ../input_file { InputFile, calendar_entry }
import ../main { run_on, run_on_file }
import ../samples { days_off, millbrook_with, permit, request, weekday_crew }
import ../samples { high_street, hill_road, mill_bridge, north_bridge, orchard_close }

test "a job with a calendar waits for Monday, and one with none takes the weekend" with scenarios {
  docket = millbrook_with([
    request("deck", mill_bridge, 3, "2027-03-04", "2027-03-21", weekday_crew()),
    request("gas", high_street, 2, "2027-03-06", "2027-03-14"),
  ])

  stdout = """
    Proposed dates:
    Job   Street       First day   Last day    Idle days  Shares with
    deck  Mill Bridge  2027-03-08  2027-03-10          0
    gas   High Street  2027-03-06  2027-03-07          0

    Issued permits, unchanged: none

    Weekly detours in meters, with a limit of 6000:
    Week of     Issued only  New version  Old version  Old version cuts off
    2027-03-01            0            0         2400
    2027-03-08            0         2400            0

    Placed only by the new version: none

    Placed only by the old version: none

    Placed by neither: none

    Too few working days in the old version:
    Job   Street       First day   Last day    Working days
    deck  Mill Bridge  2027-03-04  2027-03-06  2 of 3

    """
  expect run_on(docket) == CommandResult { stdout }
}

test "a weekend crew can't close one bridge while the other is idle" with scenarios {
  weekend_crew = Frozen.of(Calendar("weekends", [:sun, :sat], [], max_idle_days: 0))
  docket = millbrook_with([
    request("deck", mill_bridge, 7, "2027-03-01", "2027-03-31", weekday_crew()),
    request("railings", north_bridge, 2, "2027-03-01", "2027-03-07", weekend_crew),
  ])

  stdout = """
    Proposed dates:
    Job       Street        First day   Last day    Idle days  Shares with
    deck      Mill Bridge   2027-03-08  2027-03-16          2
    railings  North Bridge  2027-03-06  2027-03-07          0

    Issued permits, unchanged: none

    Weekly detours in meters, with a limit of 6000:
    Week of     Issued only  New version  Old version  Old version cuts off
    2027-03-01            0            0     no route  Riverside
    2027-03-08            0         5600            0
    2027-03-15            0         1600            0

    Placed only by the new version: none

    Placed only by the old version: none

    Placed by neither: none

    Too few working days in the old version:
    Job       Street        First day   Last day    Working days
    deck      Mill Bridge   2027-03-01  2027-03-07  5 of 7
    railings  North Bridge  2027-03-01  2027-03-02  0 of 2

    """
  expect run_on(docket) == CommandResult { stdout }
}

test "idle days count toward the weekly limit" with scenarios {
  deck = request("deck", mill_bridge, 6, "2027-03-01", "2027-03-21", weekday_crew())
  docket = millbrook_with([deck], limit: 4000)
  stdout = """
    Proposed dates:
    Job   Street       First day   Last day    Idle days  Shares with
    deck  Mill Bridge  2027-03-03  2027-03-10          2

    Issued permits, unchanged: none

    Weekly detours in meters, with a limit of 4000:
    Week of     Issued only  New version  Old version  Old version cuts off
    2027-03-01            0         4000  (over) 4800
    2027-03-08            0         2400            0

    Placed only by the new version: none

    Placed only by the old version: none

    Placed by neither: none

    Too few working days in the old version:
    Job   Street       First day   Last day    Working days
    deck  Mill Bridge  2027-03-01  2027-03-06  5 of 6

    """
  expect run_on(docket) == CommandResult { stdout }
}

test "idle days can share a permit's closure" with scenarios {
  fiber = request("fiber", hill_road, 4, "2027-03-01", "2027-03-21", weekday_crew())
  docket = millbrook_with([fiber], issued: [permit("P1", hill_road, "2027-03-05", "2027-03-08")])
  stdout = """
    Proposed dates:
    Job    Street     First day   Last day    Idle days  Shares with
    fiber  Hill Road  2027-03-03  2027-03-08          2  P1

    Issued permits, unchanged:
    Permit  Street     First day   Last day
    P1      Hill Road  2027-03-05  2027-03-08

    Weekly detours in meters, with a limit of 6000:
    Week of     Issued only  New version  Old version  Old version cuts off
    2027-03-01         1500         2500         1500
    2027-03-08          500          500          500
    2027-03-15            0            0         2000

    Placed only by the new version: none

    Placed only by the old version: none

    Placed by neither: none

    Too few working days in the old version: none

    """
  expect run_on(docket) == CommandResult { stdout }
}

test "each job that Easter rules out gets the first reason that applies" with scenarios {
  lenient = weekday_crew([days_off("2027-03-26", "2027-03-29")], max_idle_days: 4, name: "lenient")
  monday_and_friday = [days_off("2027-03-29", "2027-03-29"), days_off("2027-03-26", "2027-03-26")]
  strict = weekday_crew(monday_and_friday, max_idle_days: 3, name: "strict")
  docket = millbrook_with([
    request("fiber", hill_road, 4, "2027-03-24", "2027-03-31", lenient),
    request("gas", high_street, 4, "2027-03-24", "2027-03-31", strict),
    request("paving", orchard_close, 5, "2027-03-24", "2027-03-31", lenient),
    request("deck", mill_bridge, 9, "2027-03-24", "2027-03-31", lenient),
  ])

  stdout = """
    Proposed dates:
    Job    Street     First day   Last day    Idle days  Shares with
    fiber  Hill Road  2027-03-24  2027-03-31          4

    Issued permits, unchanged: none

    Weekly detours in meters, with a limit of 6000:
    Week of     Issued only  New version  Old version  Old version cuts off
    2027-03-22            0         2500         2000
    2027-03-29            0         1500            0

    Placed only by the new version: none

    Placed only by the old version:
    Job  Street       First day   Last day    Why not now
    gas  High Street  2027-03-24  2027-03-27  any dates leave the street idle too long

    Placed by neither:
    Job     Street         Why not
    paving  Orchard Close  its window has too few working days
    deck    Mill Bridge    it's longer than its window

    Too few working days in the old version:
    Job    Street       First day   Last day    Working days
    fiber  Hill Road    2027-03-24  2027-03-27  2 of 4
    gas    High Street  2027-03-24  2027-03-27  2 of 4

    """
  expect run_on(docket) == CommandResult { stdout }
}

test "an empty list of calendars, or one that no request names, changes nothing" with scenarios {
  var file =
    InputFile(millbrook_with([request("deck", mill_bridge, 3, "2027-03-04", "2027-03-21")]))
  file.calendars = List.filled(each(0, 1), calendar_entry(weekday_crew()))
  stdout = """
    Proposed dates:
    Job   Street       First day   Last day    Shares with
    deck  Mill Bridge  2027-03-04  2027-03-06

    Issued permits, unchanged: none

    Weekly detours in meters, with a limit of 6000:
    Week of     Issued only  New version  Old version  Old version cuts off
    2027-03-01            0         2400         2400

    Placed only by the new version: none

    Placed only by the old version: none

    Placed by neither: none

    """
  expect run_on_file(file) == CommandResult { stdout }
}
