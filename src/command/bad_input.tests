// Input that the command refuses, with exit code 2. src/input.tests has the rest of the rules.
import json
import server/scenarios { run_command }
import ../input_file { InputFile }
import ../main { failure, run_on, run_on_file, with_tool }
import ../samples { millbrook, millbrook_with, permit, request, weekday_crew }
import ../samples { high_street, hill_road, mill_bridge }

test "a file that's missing, or isn't named, exits with 2" with scenarios {
  with_tool(() => {
    expect run_command("x") == failure(2, `"x": no such file or folder`)
    expect run_command("").exit_code == 2
  })
}

test "a junction at which no street ends exits with 2" with scenarios {
  var file = InputFile(millbrook())
  file.neighborhoods[0].junction = "Mil"
  expect run_on_file(file) == failure(2, `no junction is named "Mil"`)
}

test "a stray space in a junction or an id exits with 2" with scenarios {
  var file = InputFile(millbrook())
  file.streets[high_street].from = "Market "
  expect run_on_file(file) == failure(2, `"streets[2].from": can't begin or end with white space`)

  twins = millbrook_with([
    request("gas", high_street, 3, "2027-03-01", "2035-12-31"),
    request("gas ", mill_bridge, 3, "2027-03-03", "2027-03-28"),
  ])

  expect run_on(twins) == failure(2, `"requests[1].id": can't begin or end with white space`)
}

test "a request for a calendar that isn't listed exits with 2" with scenarios {
  deck = request("deck", mill_bridge, 3, "2027-03-04", "2027-03-21", weekday_crew())
  var file = InputFile(millbrook_with([deck]))
  file.requests[0].calendar = "nights"
  expect run_on_file(file) == failure(2, `no calendar is named "nights"`)
}

test "an urgent that isn't true or false exits with 2" with scenarios {
  var file = InputFile(millbrook_with([request("leak", hill_road, 3, "2027-03-04", "2027-03-21")]))
  file.requests[0].urgent = json.decode<json.RawJson>(each(`"yes"`, "null"))
  outcome = run_on_file(file)
  expect outcome.exit_code == 2 and outcome.stdout == ""
  expect outcome.stderr.starts_with(`closures: "requests[0].urgent"`)
}

test "a request with an issued permit's id exits with 2" with scenarios {
  docket = millbrook_with([request("P-7", high_street, 1, "2027-03-01", "2027-03-28")], issued: [
    permit("P-7", hill_road, "2027-03-08", "2027-03-12"),
  ])

  expect run_on(docket) == failure(2, `more than one permit or request is named "P-7"`)
}
