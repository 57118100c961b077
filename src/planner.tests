import random
import ./calendar { DaysOff }
import ./days { first_day, last_day }
import ./model
import ./office { StreetMap, old_dates }
import ./permits { Closure, Permit, Request }
import ./samples { SmallDocket, closed_in_march, march, millbrook }
import ./samples { hill_road, mill_bridge, north_bridge, quarry_lane }
import ./samples { weekday_crew }

fn planned(docket: Docket) -> Dates { plan(docket, old_dates(docket)).dates }

test "Millbrook's bridges take turns, and its jobs share closures" {
  expect planned(millbrook()) == [
    closed_in_march(mill_bridge, 13, 17),
    closed_in_march(north_bridge, 1, 4),
    closed_in_march(mill_bridge, 15, 17),
    closed_in_march(hill_road, 8, 10),
    none,
    none,
  ]
}

test "every rule in the notes holds, by the model" (small: SmallDocket) {
  docket = small.docket()
  if not model.detour(docket.town, []).1.is_empty() {
    expect planned(docket) fails Unreachable { .. }
  } else if not model.keeps_rules(docket, List.filled(docket.requests.size, none)) {
    expect planned(docket) fails CutOff { .. }
  } else {
    model.expect_every_rule(docket, planned(docket))
  }
}

// From a day to thousands of years, with each number of digits as likely as the next.
fn draw_span(edit rng: random.Rng) -> Int { rng.between(1, 10.pow(rng.between(1, 6))) }

test "jobs, windows and permits of any length are planned within the step limit" {
  var rng = random.new(1)
  for _ in 0..30 {
    first = draw_span(edit rng)
    closure = Closure { street: rng.below(8), first, last: first + draw_span(edit rng) }
    requests = List.filled_by(rng.between(1, 8), _ => {
      (earliest, days) = (draw_span(edit rng), draw_span(edit rng))
      latest = min(earliest + days + draw_span(edit rng), last_day)
      Request { id: "R", street: rng.below(8), days, earliest, latest }
    })

    issued: List<Permit> = [Permit { id: "P", closure }]
    limit = u64(rng.between(3000, 20_000))
    expect planned(Docket { ..millbrook(), weekly_detour_limit: limit, issued, requests }) succeeds
  }
}

test "centuries of days off, in one range or in one for each year, are planned for in time" {
  set_time_limit(120s)
  var rng = random.new(2)
  for _ in 0..12 {
    first = draw_span(edit rng)
    winters = List.filled_by(500, year => DaysOff { first: 365 * year, last: 365 * year + 60 })
    days_off = winters + [DaysOff { first, last: first + draw_span(edit rng) }]
    calendar = weekday_crew(days_off, max_idle_days: [2, 70, Int.max_value()][rng.below(3)])
    requests = List.filled_by(rng.between(1, 5), _ => {
      (earliest, days) = (draw_span(edit rng), draw_span(edit rng))
      Request { id: "R", street: rng.below(8), days, earliest, latest: last_day, calendar }
    })

    expect planned(Docket { ..millbrook(), weekly_detour_limit: 20_000, requests }) succeeds
  }
}

test "a job of the most days that can be asked for is turned down, whenever its days off are" {
  first = each(first_day, 0, last_day)
  crew = weekday_crew([DaysOff { first, last: first }])
  request = Request { ..millbrook().requests[0], days: Int.max_value(), calendar: crew }
  expect planned(Docket { ..millbrook(), requests: [request] }) == [none]
}

test "thousands of neighborhoods behind the bridges are planned for within the step limit" {
  var docket = Docket { ..millbrook(), weekly_detour_limit: u64.max_value() }
  riverside = docket.town.neighborhoods[0]
  docket.town.neighborhoods.grow_by(10_000, riverside)
  expect planned(docket) == planned(millbrook())
}

test "issued permits that cut off a neighborhood are reported, and not moved" {
  var docket = millbrook()
  docket.issued.push(Permit { id: "P-8", closure: closed_in_march(quarry_lane, 12, 20) })
  expect planned(docket) fails CutOff { day: march(12), neighborhoods: [2], permits: docket.issued }
}

test "dates that cut off a neighborhood are refused, whatever Python measures" {
  // Paving closes the only way to the Orchards. The search and the check each measure twice.
  docket = Docket { ..millbrook(), issued: [], requests: [millbrook().requests[5]] }
  for _ in 0..4 { StreetMap.detours.answer_next([0, 0, 0]) }
  expect plan(docket, [none]) fails FailedCheck {}
}

test "dates that exceed the weekly limit are refused, whatever the search was told" {
  // The deck costs 4,000 meters, all in one week. The search measures twice, and is told that it's
  // free. The check then gets the true figures.
  deck = Request { id: "deck", street: mill_bridge, days: 5, earliest: march(1), latest: march(5) }
  limit: u64 = each(3999, 4000)
  docket = Docket { ..millbrook(), weekly_detour_limit: limit, issued: [], requests: [deck] }
  for _ in 0..2 { StreetMap.detours.answer_next([0, 0, 0]) }
  if limit < 4000 {
    expect plan(docket, [none]) fails FailedCheck {}
  } else {
    expect plan(docket, [none]).dates == [closed_in_march(mill_bridge, 1, 5)]
  }
}
