// The report on dockets at the edges of what the rules allow. src/report.tests has its details.
import server/scenarios { CommandResult }
import ../main { run_on }
import ../office { StreetMap }
import ../samples { hill_road, mill_bridge, millbrook_with, permit, request }

test "with no permits and no requests, every table is empty" with scenarios {
  stdout = """
    Proposed dates: none

    Issued permits, unchanged: none

    Weekly detours in meters, with a limit of 6000: none

    Placed only by the new version: none

    Placed only by the old version: none

    Placed by neither: none

    """
  expect run_on(millbrook_with()) == CommandResult { stdout }
}

test "a week that a permit takes over the limit only gets a job that adds nothing" with scenarios {
  docket = millbrook_with(
    [
      request("fiber", hill_road, 3, "2027-03-08", "2027-03-14"),
      request("deck", mill_bridge, 1, "2027-03-08", "2027-03-14"),
    ],
    issued: [permit("P-7", hill_road, "2027-03-08", "2027-03-12")],
    limit: 2000,
  )

  stdout = """
    Proposed dates:
    Job    Street     First day   Last day    Shares with
    fiber  Hill Road  2027-03-08  2027-03-10  P-7

    Issued permits, unchanged:
    Permit  Street     First day   Last day
    P-7     Hill Road  2027-03-08  2027-03-12

    Weekly detours in meters, with a limit of 2000:
    Week of     Issued only  New version  Old version  Old version cuts off
    2027-03-08  (over) 2500  (over) 2500  (over) 3300

    Placed only by the new version:
    Job    Street     First day   Last day
    fiber  Hill Road  2027-03-08  2027-03-10

    Placed only by the old version:
    Job   Street       First day   Last day    Why not now
    deck  Mill Bridge  2027-03-08  2027-03-08  any dates that keep the routes open exceed the weekly limit

    Placed by neither: none

    """
  expect run_on(docket) == CommandResult { stdout }
}

test "jobs may have the first and the last days that there are" with scenarios {
  docket = millbrook_with([
    request("first", mill_bridge, 1, "0001-01-01", "0001-01-02"),
    request("last", hill_road, 2, "9999-12-30", "9999-12-31"),
  ])

  stdout = """
    Proposed dates:
    Job    Street       First day   Last day    Shares with
    first  Mill Bridge  0001-01-01  0001-01-01
    last   Hill Road    9999-12-30  9999-12-31

    Issued permits, unchanged: none

    Weekly detours in meters, with a limit of 6000:
    Week of     Issued only  New version  Old version  Old version cuts off
    0001-01-01            0          800          800
    9999-12-27            0         1000         1000

    Placed only by the new version: none

    Placed only by the old version: none

    Placed by neither: none

    """
  expect run_on(docket) == CommandResult { stdout }
}

test "a wrong figure that the search was given isn't printed" with scenarios {
  // The search measures twice, and is told that the job is free. Its dates are safe all the same.
  for _ in 0..2 { StreetMap.detours.answer_next([0, 0, 0]) }
  docket = millbrook_with([request("deck", mill_bridge, 5, "2027-03-01", "2027-03-05")])
  expect run_on(docket).stdout.lines().has("2027-03-01            0         4000         4000")
}
