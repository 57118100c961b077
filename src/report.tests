import ./days { first_day, last_day }
import ./office
import ./permits { Request }
import ./planner
import ./samples { hill_road, march, mill_bridge, millbrook, north_bridge, quarry_lane }

fn report_on(docket: Docket) -> Text {
  old_dates = office.old_dates(docket)
  var meter = Meter(docket.town)
  report(planner.plan(docket, old_dates), old_dates, edit meter)
}

// The report's lines, with one space between words.
fn lines_of(docket: Docket) -> List<Text> {
  report_on(docket).lines().map(line => line.words().list().join(" "))
}

test "an empty docket has every section" {
  expect report_on(Docket { ..millbrook(), issued: [], requests: [] }) == """
    Proposed dates: none

    Issued permits, unchanged: none

    Weekly detours in meters, with a limit of 6000: none

    Placed only by the new version: none

    Placed only by the old version: none

    Placed by neither: none

    """
}

test "a week is marked only if it's over the limit" {
  expect lines_of(Docket { ..millbrook(), requests: [], weekly_detour_limit: 2499 })
    .has("2027-03-08 (over) 2500 (over) 2500 (over) 2500")
  expect lines_of(Docket { ..millbrook(), requests: [], weekly_detour_limit: 2500 })
    .has("2027-03-08 2500 2500 2500")
}

test "a week is listed if only one version has something closed" {
  // The old module starts the job at once, and the new one waits to share P-7's closure.
  job = Request { id: "R", street: hill_road, days: 2, earliest: march(1), latest: march(28) }
  expect lines_of(Docket { ..millbrook(), requests: [job] }).has("2027-03-01 0 0 1000")

  // The old module turns down the second job, since the first holds the street on its first day.
  first = Request { ..job, days: 1, latest: march(1) }
  second = Request { ..job, id: "S", days: 2, earliest: march(7), latest: march(8) }
  expect lines_of(Docket { ..millbrook(), issued: [], requests: [first, second] })
    .has("2027-03-08 0 500 0")
}

test "a week names all that the old version cuts off, in the order of the input" {
  // The Orchards are cut off on the 8th, beside P-7, and Riverside on the 13th.
  requests: List<Request> = [(quarry_lane, 8), (mill_bridge, 13), (north_bridge, 13)].map(
    ((street, day)) => Request {
      id: "R",
      street,
      days: 1,
      earliest: march(day),
      latest: march(day),
    }
  )

  expect lines_of(Docket { ..millbrook(), requests })
    .has("2027-03-08 2500 3300 no route Riverside, Orchards")
}

test "the calendar's first and last days can be scheduled and printed" {
  lines = lines_of(Docket {
    ..millbrook(),
    requests: [
      Request { id: "a", street: mill_bridge, days: 1, earliest: first_day, latest: last_day },
      Request { id: "z", street: mill_bridge, days: 2, earliest: last_day - 1, latest: last_day },
      Request { id: "y", street: mill_bridge, days: 1, earliest: first_day, latest: first_day },
    ],
  })

  expect lines.has("a Mill Bridge 0001-01-01 0001-01-01 y")
  expect lines.has("z Mill Bridge 9999-12-30 9999-12-31")
  expect lines.has("0001-01-01 0 800 800") and lines.has("9999-12-27 0 1600 1600")
}

test "a name can't forge a line of the report" {
  var docket = millbrook()
  docket.requests[0].id = "deck\nforged"
  expect not lines_of(docket).any(line => line.starts_with("forged"))
}
