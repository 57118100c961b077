// If Python fails, or the dates fail their check, the exit code is 3 and no dates are shown.
import sim
import server/scenarios
import ../main { failure, run_on }
import ../office { Office, StreetMap }
import ../samples { hospital_road, millbrook, millbrook_with, orchard_close, request }

const withheld = "the dates that were found break a rule, so they aren't shown"

type CrashingOffice {}

CrashingOffice is Office {
  forward load, grant

  fn detours(self, _map: StreetMap, _closed_streets: [Size]) -> List<u64?> { panic("it crashed") }
}

test "a wrong answer from Python exits with 3, and prints no dates" with scenarios {
  StreetMap.detours.answer_next([])
  expect run_on(millbrook())
    == failure(3, "the old Python module failed: it didn't give one detour for each neighborhood")
}

test "a crash in Python exits with 3, and prints no dates"
    with scenarios, Office = CrashingOffice {} {
  sim.allow_panics(1)
  outcome = run_on(millbrook())
  expect outcome.exit_code == 3 and outcome.stdout == ""
  expect outcome.stderr.ends_with(
    "closures: the work stopped unexpectedly, so no dates are shown\n"
  )
}

test "dates that exceed the weekly limit exit with 3, and aren't printed" with scenarios {
  // The search measures twice, and is told that the job is free. It really costs 11,900 meters.
  for _ in 0..2 { StreetMap.detours.answer_next([0, 0, 0]) }
  docket = millbrook_with([request("R", hospital_road, 7, "2027-03-01", "2027-03-07")])
  expect run_on(docket) == failure(3, withheld)
}

test "dates that cut off a neighborhood exit with 3, and aren't printed" with scenarios {
  // The search and the weekly check each measure twice, and are told that there's another way.
  for _ in 0..4 { StreetMap.detours.answer_next([0, 0, 0]) }
  docket = millbrook_with([request("R", orchard_close, 1, "2027-03-01", "2027-03-01")])
  expect run_on(docket) == failure(3, withheld)
}
