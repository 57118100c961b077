import ./samples { closed_in_march, mill_bridge, millbrook, north_bridge, quarry_lane }

// The positions of three of Millbrook's requests.
const deck = 0
const railings = 1
const drains = 4

fn is_accepted(granted: [(Size, Closure)]) -> Bool {
  var dates = List<Closure?>.filled(6, none)
  for (job, closure) in granted { dates[job] = closure }
  Schedule.checked(millbrook(), dates) is not none
}

test "a job may touch either end of its window, but not pass it" {
  expect is_accepted([(deck, closed_in_march(mill_bridge, 1, 5))])
  expect is_accepted([(deck, closed_in_march(mill_bridge, 24, 28))])
  expect not is_accepted([(deck, closed_in_march(mill_bridge, 0, 4))])
  expect not is_accepted([(deck, closed_in_march(mill_bridge, 25, 29))])
}

test "a job has to get its own street and its own number of days" {
  expect not is_accepted([(deck, closed_in_march(north_bridge, 1, 5))])
  expect not is_accepted([(deck, closed_in_march(mill_bridge, 1, each(4, 6)))])
}

test "one day with both bridges closed is refused" {
  first_job = (railings, closed_in_march(north_bridge, 1, 4))
  expect is_accepted([first_job, (deck, closed_in_march(mill_bridge, 5, 9))])
  expect not is_accepted([first_job, (deck, closed_in_march(mill_bridge, 4, 8))])
}

test "the issued permits count toward cutting a neighborhood off" {
  expect not is_accepted([(drains, closed_in_march(quarry_lane, 10, 13))])
}

test "a missing entry is refused" { expect Schedule.checked(millbrook(), []) is none }
