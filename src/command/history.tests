// A cut-off in history gets a warning and stops nothing. These also try where history ends.
import server/scenarios { CommandResult }
import ../main { failure, run_on }
import ../permits { Permit, Request }
import ../samples { millbrook_with, permit, request, urgently }
import ../samples { high_street, mill_bridge, north_bridge, orchard_close }

fn deck() -> Request { request("deck", mill_bridge, 3, "2027-03-03", "2027-03-28") }
fn gas() -> Request { request("gas", high_street, 3, "2027-03-01", "2027-03-28") }

fn expired_permits() -> List<Permit> {
  [
    permit("P1", orchard_close, "2020-06-01", "2020-06-02"),
    permit("P2", high_street, "2020-06-01", "2020-06-05"),
  ]
}

const expired_cut_off = "on 2020-06-01, the issued permits (P1) already cut off Orchards"

test "a cut-off in history gets a warning, and stops nothing" with scenarios {
  docket = millbrook_with([deck()], issued: expired_permits())
  stdout = """
    Proposed dates:
    Job   Street       First day   Last day    Shares with
    deck  Mill Bridge  2027-03-03  2027-03-05

    Issued permits, unchanged:
    Permit  Street         First day   Last day
    P1      Orchard Close  2020-06-01  2020-06-02
    P2      High Street    2020-06-01  2020-06-05

    Weekly detours in meters, with a limit of 6000:
    Week of     Issued only  New version  Old version  Old version cuts off
    2020-06-01     no route     no route     no route  Orchards
    2027-03-01            0         2400         2400

    Placed only by the new version: none

    Placed only by the old version: none

    Placed by neither: none

    """
  expect run_on(docket)
    == CommandResult { stdout, stderr: "closures: warning: {expired_cut_off}\n" }
}

test "an old cut-off doesn't hide a later one" with scenarios {
  docket = millbrook_with([gas()], issued: [
    permit("P1", orchard_close, "2020-06-01", "2020-06-02"),
    permit("P2", orchard_close, "2027-01-11", "2027-01-15"),
  ])

  stdout = """
    Proposed dates:
    Job  Street       First day   Last day    Shares with
    gas  High Street  2027-03-01  2027-03-03

    Issued permits, unchanged:
    Permit  Street         First day   Last day
    P1      Orchard Close  2020-06-01  2020-06-02
    P2      Orchard Close  2027-01-11  2027-01-15

    Weekly detours in meters, with a limit of 6000:
    Week of     Issued only  New version  Old version  Old version cuts off
    2020-06-01     no route     no route     no route  Orchards
    2027-01-11     no route     no route     no route  Orchards
    2027-03-01            0            0            0

    Placed only by the new version: none

    Placed only by the old version: none

    Placed by neither: none

    """
  stderr = """
    closures: warning: on 2020-06-01, the issued permits (P1) already cut off Orchards
    closures: warning: on 2027-01-11, the issued permits (P2) already cut off Orchards

    """
  expect run_on(docket) == CommandResult { stdout, stderr }
}

test "a cut-off gets a new line whenever its permits or its neighborhoods change" with scenarios {
  docket = millbrook_with([gas()], issued: [
    permit("P1", orchard_close, "2027-01-04", "2027-01-08"),
    permit("P2", orchard_close, "2027-01-09", "2027-01-22"),
    permit("P3", high_street, "2027-01-06", "2027-01-07"),
    permit("P4", mill_bridge, "2027-01-11", "2027-01-15"),
    permit("P5", north_bridge, "2027-01-14", "2027-01-18"),
  ])

  stdout = """
    Proposed dates:
    Job  Street       First day   Last day    Shares with
    gas  High Street  2027-03-01  2027-03-03

    Issued permits, unchanged:
    Permit  Street         First day   Last day
    P1      Orchard Close  2027-01-04  2027-01-08
    P2      Orchard Close  2027-01-09  2027-01-22
    P3      High Street    2027-01-06  2027-01-07
    P4      Mill Bridge    2027-01-11  2027-01-15
    P5      North Bridge   2027-01-14  2027-01-18

    Weekly detours in meters, with a limit of 6000:
    Week of     Issued only  New version  Old version  Old version cuts off
    2027-01-04     no route     no route     no route  Orchards
    2027-01-11     no route     no route     no route  Riverside, Orchards
    2027-01-18     no route     no route     no route  Orchards
    2027-03-01            0            0            0

    Placed only by the new version: none

    Placed only by the old version: none

    Placed by neither: none

    """
  stderr = """
    closures: warning: on 2027-01-04, the issued permits (P1) already cut off Orchards
    closures: warning: on 2027-01-09, the issued permits (P2) already cut off Orchards
    closures: warning: on 2027-01-14, the issued permits (P2, P4, P5) already cut off Riverside, Orchards
    closures: warning: on 2027-01-16, the issued permits (P2) already cut off Orchards

    """
  expect run_on(docket) == CommandResult { stdout, stderr }
}

test "history ends with the Sunday before the first request's week" with scenarios {
  // The deck's window opens on Wednesday the 3rd.
  until_sunday = expired_permits() + [permit("P3", orchard_close, "2027-02-28", "2027-02-28")]
  outcome = run_on(millbrook_with([deck()], issued: until_sunday))
  expect outcome.exit_code == 0
  expect outcome.stderr.lines() == [
    "closures: warning: {expired_cut_off}",
    "closures: warning: on 2027-02-28, the issued permits (P3) already cut off Orchards",
  ]

  until_monday = expired_permits() + [permit("P3", orchard_close, "2027-02-28", "2027-03-01")]
  expect run_on(millbrook_with([deck()], issued: until_monday))
    == failure(1, "on 2027-03-01, the issued permits (P3) already cut off Orchards")
}

test "any request sets where history ends" with scenarios {
  too_long = request("late", high_street, 9, "2020-06-07", "2020-06-07")
  docket = millbrook_with([deck(), too_long], issued: expired_permits())
  expect run_on(docket) == failure(1, expired_cut_off)
}

test "a cut-off outside history stops an urgent job too, whichever request ends history"
    with scenarios {
  early = request("gas", high_street, 1, "2020-06-07", "2027-03-28")
  docket = millbrook_with([urgently(deck()), early], issued: expired_permits())
  expect run_on(docket) == failure(1, expired_cut_off)
}

test "a file still works once its last request is issued" with scenarios {
  docket = millbrook_with(issued: [permit("P1", orchard_close, "2020-06-01", "2020-06-02")])
  stdout = """
    Proposed dates: none

    Issued permits, unchanged:
    Permit  Street         First day   Last day
    P1      Orchard Close  2020-06-01  2020-06-02

    Weekly detours in meters, with a limit of 6000:
    Week of     Issued only  New version  Old version  Old version cuts off
    2020-06-01     no route     no route     no route  Orchards

    Placed only by the new version: none

    Placed only by the old version: none

    Placed by neither: none

    """
  expect run_on(docket)
    == CommandResult { stdout, stderr: "closures: warning: {expired_cut_off}\n" }
}

test "with no requests, even the first and last days there are count as history" with scenarios {
  day = each("0001-01-01", "9999-12-31")
  outcome = run_on(millbrook_with(issued: [permit("P1", orchard_close, day, day)]))
  expect outcome.exit_code == 0
  expect outcome.stderr
    == "closures: warning: on {day}, the issued permits (P1) already cut off Orchards\n"
}
