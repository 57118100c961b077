import ./calendar { Calendar }
import ./permits { Docket, Request }
import ./planner
import ./samples { march, mill_bridge, millbrook, north_bridge, orchard_close, quarry_lane }
import ./samples { off_in_march, weekday_crew }

// The window is the five days for which an issued permit closes Hill Road.
fn refusal_of(street: Size, days: Int, calendar: Frozen<Calendar>? = none) -> Refusal {
  request = Request { id: "R", street, days, earliest: march(8), latest: march(12), calendar }
  docket = Docket { ..millbrook(), requests: [request] }
  var meter = Meter(docket.town)
  refusal(planner.plan(docket, [none]), 0, edit meter)
}

test "each reason is given where it applies" {
  expect refusal_of(mill_bridge, 6) == :too_long
  expect refusal_of(orchard_close, 1) == :only_route
  expect refusal_of(quarry_lane, 1) == :cuts_off_together
  expect refusal_of(mill_bridge, 5) == :over_limit
}

test "a calendar's reasons come after the window's length, and before the street's" {
  crew = weekday_crew([off_in_march(10, 10)], max_idle_days: 0)
  expect refusal_of(orchard_close, each(6, Int.max_value()), crew) == :too_long
  expect refusal_of(orchard_close, 5, crew) == :too_few_days
  expect refusal_of(orchard_close, each(3, 4), crew) == :idle_too_long
  expect refusal_of(orchard_close, 2, crew) == :only_route
}

test "the last reasons are judged on the dates that keep the calendar" {
  // Quarry Lane could close on the weekend after Hill Road reopens, but its crew is off then.
  request = Request {
    id: "R",
    street: quarry_lane,
    days: 1,
    earliest: march(8),
    latest: march(14),
    calendar: weekday_crew(),
  }

  docket = Docket { ..millbrook(), requests: [request] }
  var meter = Meter(docket.town)
  expect refusal(planner.plan(docket, [none]), 0, edit meter) == :cuts_off_together

  // Two days on Mill Bridge are within the limit, but not with three idle days between them.
  expect refusal_of(mill_bridge, 2, weekday_crew([off_in_march(9, 11)], 3)) == :over_limit
}

test "another applicant's job counts toward cutting a neighborhood off" {
  // Both bridges are wanted on the same five days. The second job is too costly as well, but a
  // higher limit wouldn't help it.
  first = Request { id: "A", street: north_bridge, days: 5, earliest: march(8), latest: march(12) }
  second = Request { ..first, id: "B", street: mill_bridge }
  docket = Docket { ..millbrook(), requests: [first, second] }
  var meter = Meter(docket.town)
  expect refusal(planner.plan(docket, [none, none]), 1, edit meter) == :cuts_off_together
}

test "only a job that went before an urgent one counts toward its reason" {
  // The leak is too costly beside the permit. If it went first, a higher limit would let it in.
  leak = Request {
    id: "leak",
    street: mill_bridge,
    days: 5,
    earliest: march(8),
    latest: march(12),
    is_urgent: true,
  }

  other = Request { ..leak, id: "other", street: north_bridge, is_urgent: each(false, true) }
  job = each(0, 1)
  docket = Docket { ..millbrook(), requests: if job == 0 { [leak, other] } else { [other, leak] } }
  schedule = planner.plan(docket, [none, none])
  var meter = Meter(docket.town)
  expect schedule.dates[1 - job] is not none
  expect refusal(schedule, job, edit meter)
    == if other.is_urgent and job == 1 { :cuts_off_together } else { :over_limit }
}
