// Where the input is read from, and --rounds.
import server/scenarios { CommandResult, run_command, write_file }
import ../input_file { docket_json }
import ../main { run_on, with_tool }
import ../permits { Docket }
import ../samples { millbrook, millbrook_json, millbrook_with, request }
import ../samples { high_street, mill_bridge, north_bridge }

const millbrook_report: Str = embed "../../examples/millbrook.txt"

// Both jobs only get dates if the deck makes way, which takes a rearrangement.
fn both_bridges() -> Docket {
  millbrook_with([
    request("deck", mill_bridge, 5, "2027-03-01", "2027-03-14"),
    request("railings", north_bridge, 4, "2027-03-01", "2027-03-04"),
  ])
}

test "the example is read from a file or from standard input" with scenarios {
  with_tool(() => {
    expected = CommandResult { stdout: millbrook_report }
    expect run_command("millbrook.json") == expected
    expect run_command("-", input: millbrook_json) == expected
  })
}

test "--rounds sets how hard the search tries" with scenarios {
  // The deck has to make way for the railings, which takes a rearrangement.
  var tight = millbrook()
  (railings, gas) = (1, 2)
  tight.requests[railings].days = 7
  tight.requests[gas].street = high_street

  placed = "railings  North Bridge  2027-03-01  2027-03-07\n"
  expect run_on(tight).stdout.contains(placed)
  expect not run_on(tight, "--rounds 0").stdout.contains(placed)
  expect run_on(tight, "--rounds -1").exit_code == 2
}

test "with only a file named, the jobs are rearranged" with scenarios {
  stdout = """
    Proposed dates:
    Job       Street        First day   Last day    Shares with
    deck      Mill Bridge   2027-03-05  2027-03-09
    railings  North Bridge  2027-03-01  2027-03-04

    Issued permits, unchanged: none

    Weekly detours in meters, with a limit of 6000:
    Week of     Issued only  New version  Old version  Old version cuts off
    2027-03-01            0         2400     no route  Riverside
    2027-03-08            0         1600            0

    Placed only by the new version: none

    Placed only by the old version: none

    Placed by neither: none

    """
  with_tool(() => {
    write_file("march.json", docket_json(both_bridges()))
    expect run_command("march.json") == CommandResult { stdout }
  })
}

test "with --rounds 0, no job makes way for another" with scenarios {
  stdout = """
    Proposed dates:
    Job   Street       First day   Last day    Shares with
    deck  Mill Bridge  2027-03-01  2027-03-05

    Issued permits, unchanged: none

    Weekly detours in meters, with a limit of 6000:
    Week of     Issued only  New version  Old version  Old version cuts off
    2027-03-01            0         4000     no route  Riverside

    Placed only by the new version: none

    Placed only by the old version:
    Job       Street        First day   Last day    Why not now
    railings  North Bridge  2027-03-01  2027-03-04  any dates cut off a neighborhood, along with other closures

    Placed by neither: none

    """
  expect run_on(both_bridges(), "--rounds 0") == CommandResult { stdout }
}
