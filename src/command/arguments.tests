// Where the input is read from, and --rounds.
import server/scenarios { CommandResult, run_command }
import ../main { run_on, with_tool }
import ../samples { high_street, millbrook, millbrook_json }

const millbrook_report: Str = embed "../../examples/millbrook.txt"

test "the example is read from a file or from standard input" with scenarios {
  with_tool(() => {
    expected = CommandResult { stdout: millbrook_report }
    expect run_command("millbrook.json") == expected
    expect run_command("-", input: millbrook_json) == expected
  })
}

test "--rounds sets how hard the search tries" with scenarios {
  // The deck has to make way for the railings, which takes a rearrangement.
  var tight = millbrook()
  (railings, gas) = (1, 2)
  tight.requests[railings].days = 7
  tight.requests[gas].street = high_street

  placed = "railings  North Bridge  2027-03-01  2027-03-07\n"
  expect run_on(tight).stdout.contains(placed)
  expect not run_on(tight, "--rounds 0").stdout.contains(placed)
  expect run_on(tight, "--rounds -1").exit_code == 2
}
