import ./samples { closed_in_march, mill_bridge, millbrook, north_bridge, quarry_lane }
import ./samples { hill_road, millbrook_with, off_in_march, orchard_close, weekday_crew }

// The positions of three of Millbrook's requests.
const deck = 0
const railings = 1
const drains = 4

// No week can exceed this limit, so any dates that are refused break another rule.
fn unlimited() -> Docket {
  Docket { ..millbrook(), weekly_detour_limit: u64.max_value() }
}

fn is_accepted(granted: [(Size, Closure)]) -> Bool {
  var dates = List<Closure?>.filled(6, none)
  for (job, closure) in granted { dates[job] = closure }
  Schedule.checked(unlimited(), dates) is not none
}

test "a job may touch either end of its window, but not pass it" {
  expect is_accepted([(deck, closed_in_march(mill_bridge, 1, 5))])
  expect is_accepted([(deck, closed_in_march(mill_bridge, 24, 28))])
  expect not is_accepted([(deck, closed_in_march(mill_bridge, 0, 4))])
  expect not is_accepted([(deck, closed_in_march(mill_bridge, 25, 29))])
}

test "a job has to get its own street and its own number of days" {
  expect not is_accepted([(deck, closed_in_march(north_bridge, 1, 5))])
  expect not is_accepted([(deck, closed_in_march(mill_bridge, 1, each(4, 6)))])
}

// The deck takes five days. Its crew has weekends off, and Friday the 19th.
fn suits_deck_crew(first: Int, last: Int) -> Bool {
  var docket = unlimited(), dates = List<Closure?>.filled(6, none)
  docket.requests[deck].calendar = weekday_crew([off_in_march(19, 19)])
  dates[deck] = closed_in_march(mill_bridge, first, last)
  Schedule.checked(docket, dates) is not none
}

test "a job has to get exactly its working days, and begin and end on one" {
  expect suits_deck_crew(1, 5) and suits_deck_crew(4, 10)
  expect not suits_deck_crew(4, each(8, 9, 11))
  expect not suits_deck_crew(1, 6) and not suits_deck_crew(7, 12)
}

test "a job may be idle for as long as its calendar allows, and no longer" {
  expect suits_deck_crew(12, 18) and not suits_deck_crew(15, 22)
}

test "one day with both bridges closed is refused" {
  first_job = (railings, closed_in_march(north_bridge, 1, 4))
  expect is_accepted([first_job, (deck, closed_in_march(mill_bridge, 5, 9))])
  expect not is_accepted([first_job, (deck, closed_in_march(mill_bridge, 4, 8))])
}

test "the issued permits count toward cutting a neighborhood off" {
  expect not is_accepted([(drains, closed_in_march(quarry_lane, 10, 13))])
}

test "a missing entry is refused" { expect Schedule.checked(millbrook(), []) is none }

test "a neighborhood that never has a route is refused, even if every day is history" {
  var docket = millbrook_with()
  expect Schedule.checked(docket, []) is not none
  _ = docket.town.streets.remove(orchard_close)
  expect Schedule.checked(docket, []) is none
}

test "the last check lets a week reach the limit, or stay where the issued permits put it" {
  var docket = millbrook(), dates = List<Closure?>.filled(6, none)
  var meter = Meter(docket.town)
  dates[0] = closed_in_march(mill_bridge, 1, 5)
  dates[3] = closed_in_march(hill_road, 8, 10)
  docket.weekly_detour_limit = 4000
  expect keeps_weekly_limit(docket, dates, edit meter)
  docket.weekly_detour_limit = 3999
  expect not keeps_weekly_limit(docket, dates, edit meter)

  dates[0] = none
  docket.weekly_detour_limit = 0
  expect keeps_weekly_limit(docket, dates, edit meter)
  dates[3] = closed_in_march(hill_road, 11, 13)
  expect not keeps_weekly_limit(docket, dates, edit meter)
}
