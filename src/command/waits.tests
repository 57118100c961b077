// A job starts at most 56 days after the first date on which it fits, whatever a wait would save.
import server/scenarios { CommandResult }
import ../main { run_on }
import ../permits { Docket }
import ../samples { days_off, millbrook_with, permit, request, weekday_crew }
import ../samples { high_street, mill_bridge, north_bridge }

// The first row of the proposed dates.
fn first_proposal(docket: Docket) -> Text { run_on(docket).stdout.lines()[2] }

test "a job doesn't wait for years to share a closure" with scenarios {
  docket = millbrook_with([request("gas", high_street, 3, "2027-03-01", "2035-12-31")], issued: [
    permit("P1", high_street, "2035-06-04", "2035-06-08"),
  ])

  stdout = """
    Proposed dates:
    Job  Street       First day   Last day    Shares with
    gas  High Street  2027-03-01  2027-03-03

    Issued permits, unchanged:
    Permit  Street       First day   Last day
    P1      High Street  2035-06-04  2035-06-08

    Weekly detours in meters, with a limit of 6000:
    Week of     Issued only  New version  Old version  Old version cuts off
    2027-03-01            0            0            0
    2035-06-04            0            0            0

    Placed only by the new version: none

    Placed only by the old version: none

    Placed by neither: none

    """
  expect run_on(docket) == CommandResult { stdout }
}

test "a job waits for 56 days to share a closure, and no longer" with scenarios {
  docket = millbrook_with([request("gas", high_street, 3, "2027-03-01", "2035-12-31")], issued: [
    permit("P1", high_street, "2027-04-27", "2027-04-30"),
  ])

  expect first_proposal(docket) == "gas  High Street  2027-04-26  2027-04-28  P1"
}

test "the 56 days count from the first date that fits, and not from the window" with scenarios {
  docket = millbrook_with([request("deck", mill_bridge, 3, "2027-03-01", "2027-12-31")], issued: [
    permit("P1", north_bridge, "2027-03-01", "2027-03-31"),
    permit("P2", mill_bridge, "2027-05-17", "2027-05-21"),
  ])

  expect first_proposal(docket) == "deck  Mill Bridge  2027-05-17  2027-05-19  P2"
}

test "the 56 days count from the first date that keeps the calendar" with scenarios {
  crew = weekday_crew([days_off("2027-12-18", "2028-02-29")])
  docket = millbrook_with(
    [request("gas", high_street, 5, "2027-12-15", "2028-06-30", crew)],
    issued: [permit("P1", high_street, "2028-04-27", "2028-05-05")],
  )

  stdout = """
    Proposed dates:
    Job  Street       First day   Last day    Idle days  Shares with
    gas  High Street  2028-04-26  2028-05-02          2  P1

    Issued permits, unchanged:
    Permit  Street       First day   Last day
    P1      High Street  2028-04-27  2028-05-05

    Weekly detours in meters, with a limit of 6000:
    Week of     Issued only  New version  Old version  Old version cuts off
    2027-12-13            0            0            0
    2028-04-24            0            0            0
    2028-05-01            0            0            0

    Placed only by the new version: none

    Placed only by the old version: none

    Placed by neither: none

    Too few working days in the old version:
    Job  Street       First day   Last day    Working days
    gas  High Street  2027-12-15  2027-12-19  3 of 5

    """
  expect run_on(docket) == CommandResult { stdout }
}
