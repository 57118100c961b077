// The command on random dockets. All that it prints is judged by the model.
import random { Rng }
import server/scenarios { CommandResult, run_command }
import ../drawn { draw_blocked_docket, draw_docket, draw_docket_with_calendars }
import ../drawn { draw_docket_with_history, draw_docket_with_long_history, with_urgent_jobs }
import ../input_file { docket_json }
import ../main { failure, with_tool }
import ../model
import ../model_report { expect_fair_blame, expected_cut_off, expected_report, expected_warnings }
import ../model_report { printed_dates }
import ../permits { Docket, Request }
import ../samples { march }

// Runs the command on a docket, and judges all that it prints by the model. Returns that text.
fn judged_output(docket: Docket, rounds: Int) -> Text {
  outcome = run_command("--rounds {rounds} -", input: docket_json(docket))
  for line in outcome.stderr.lines() { expect_fair_blame(docket, line) }
  if expected_cut_off(docket) is some(message) {
    expect outcome == failure(1, message)
    return outcome.stderr
  }

  dates = printed_dates(docket, outcome.stdout)
  (stdout, stderr) = (expected_report(docket, dates), expected_warnings(docket, dates))
  expect outcome == CommandResult { stdout, stderr }
  model.expect_every_rule(docket, dates)
  outcome.stdout + outcome.stderr
}

// Draws and judges `count` dockets. Unless `rounds` is given, each gets up to four, at random.
fn judged_outputs(
  seed: Int,
  count: Int,
  rounds: Int? = none,
  draw: fn(edit Rng) -> Docket,
) -> List<Text> {
  var rng = random.new(seed), outputs = List<Text>()
  with_tool(
    () => for _ in 0..count {
      docket = draw(edit rng)
      outputs.push(judged_output(docket, rounds else rng.below(5)))
    }
  )

  outputs
}

// Fails the test if too few outputs have one of these parts, since the dockets then hardly try it.
fn expect_parts(outputs: [Text], parts: [Str], at_least: Int = 5) {
  for part in parts {
    expect outputs.count(output => output.contains(part)) >= at_least
  }
}

// A few rounds leave the search unfinished, and the rules have to hold all the same.
type FewRounds = Int where 0 <= it <= 20

test "all that's printed is the model's, on any drawn docket" (seed: Int, rounds: FewRounds)
    with scenarios {
  _ = judged_outputs(seed, count: 1, rounds, draw_docket)
}

test "all that's printed is the model's, on dockets that reach each part of it" with scenarios {
  set_time_limit(120s)
  outputs = judged_outputs(seed: 1, count: 400, draw: draw_docket)
  expect_parts(outputs, [
    "even with every street open",
    "already cut off",
    "Proposed dates: none",
    "Placed only by the new version:\n",
    "Placed only by the old version:\n",
    "(over)",
    "  no route",
    "longer than its window",
    "this street alone",
    "along with other closures",
    "exceed the weekly limit",
    "0001-01-01",
    "9999-12-27",
  ])
}

test "all that's printed is the model's, on dockets with calendars" with scenarios {
  set_time_limit(120s)
  outputs = judged_outputs(seed: 4, count: 400, draw: draw_docket_with_calendars)
  expect_parts(outputs, [
    "Idle days",
    "Too few working days in the old version:\n",
    "Too few working days in the old version: none",
    "longer than its window",
    "has too few working days",
    "idle too long",
    "this street alone",
    "along with other closures",
    "exceed the weekly limit",
    "0001-01-01",
    "9999-12-27",
  ])
}

test "all that's printed is the model's, on dockets with urgent jobs" with scenarios {
  set_time_limit(120s)
  outputs = judged_outputs(seed: 5, count: 400, draw: rng => {
    docket = if rng.chance(0.5) {
      draw_docket(edit rng)
    } else {
      draw_docket_with_calendars(edit rng)
    }

    with_urgent_jobs(edit rng, docket)
  })

  expect_parts(outputs, [
    " instead of ",
    "has no dates: it's longer than its window",
    "has no dates: its window has too few working days",
    "has no dates: any dates leave the street idle too long",
    "has no dates: closing this street alone",
    "has no dates: any dates cut off a neighborhood",
    "has no dates: any dates that keep the routes open",
    "Placed only by the new version:\n",
    "Placed only by the old version:\n",
    "along with other closures",
    "exceed the weekly limit",
    "0001-01-01",
    "9999-12-27",
  ])
}

test "the permits that are blamed are enough, and none of their streets is spare" with scenarios {
  set_time_limit(120s)

  // With no requests the cut-offs get warnings, and with this one they stop the run.
  job = Request { id: "R", street: 0, days: 1, earliest: march(1), latest: march(1) }
  warned = judged_outputs(seed: 2, count: 200, rounds: 0, draw: draw_blocked_docket)
  stopped = judged_outputs(seed: 2, count: 200, rounds: 0, draw: rng => Docket {
    ..draw_blocked_docket(edit rng),
    requests: [job],
  })

  expect_parts(warned, ["closures: warning: on"], at_least: 100)
  expect_parts(stopped, ["closures: on"], at_least: 100)
}

test "only a cut-off outside history stops the report" with scenarios {
  outputs = judged_outputs(seed: 3, count: 300, rounds: 2, draw: draw_docket_with_history)
  expect_parts(outputs, ["warning: on", "closures: on 2027-03-08", "even with every street open"])
}

test "every cut-off in history is warned of, as they come, change and go" with scenarios {
  set_time_limit(120s)
  outputs = judged_outputs(seed: 6, count: 200, rounds: 0, draw: draw_docket_with_long_history)
  expect outputs.count(output => output.count("warning: on") >= 4) >= 50
}
