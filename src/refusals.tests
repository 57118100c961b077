import ./permits { Docket, Request }
import ./planner
import ./samples { march, mill_bridge, millbrook, north_bridge, orchard_close, quarry_lane }

// The window is the five days for which an issued permit closes Hill Road.
fn refusal_of(street: Size, days: Int) -> Refusal {
  request = Request { id: "R", street, days, earliest: march(8), latest: march(12) }
  docket = Docket { ..millbrook(), requests: [request] }
  var meter = Meter(docket.town)
  refusal(planner.plan(docket, [none]), 0, edit meter)
}

test "each reason is given where it applies" {
  expect refusal_of(mill_bridge, 6) == :too_long
  expect refusal_of(orchard_close, 1) == :only_route
  expect refusal_of(quarry_lane, 1) == :cuts_off_together
  expect refusal_of(mill_bridge, 5) == :over_limit
}

test "another applicant's job counts toward cutting a neighborhood off" {
  // Both bridges are wanted on the same five days. The second job is too costly as well, but a
  // higher limit wouldn't help it.
  first = Request { id: "A", street: north_bridge, days: 5, earliest: march(8), latest: march(12) }
  second = Request { ..first, id: "B", street: mill_bridge }
  docket = Docket { ..millbrook(), requests: [first, second] }
  var meter = Meter(docket.town)
  expect refusal(planner.plan(docket, [none, none]), 1, edit meter) == :cuts_off_together
}
