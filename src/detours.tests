import ./model
import ./samples { SmallClosure, SmallStreet, SmallTown, closed_in_march, march, millbrook }
import ./samples { hospital_road, mill_bridge, north_bridge }

test "two harmless closures cut off a neighborhood together" {
  var meter = Meter(millbrook().town)
  expect meter.daily([]) == Detour {}
  expect meter.daily([mill_bridge]) == Detour { meters: 800 }
  expect meter.daily([north_bridge]) == Detour {}
  expect meter.daily([mill_bridge, north_bridge]) == Detour { cut_off: [0] }
}

test "every neighborhood's detour is added in" {
  var meter = Meter(millbrook().town)
  expect meter.daily([hospital_road]) == Detour { meters: 600 + 600 + 500 }
}

test "Python's detours match the model's" (small: SmallTown, days: List<List<SmallStreet>>) {
  town = small.town()
  var meter = Meter(town)
  for streets in days {
    closed: List<Size> = streets.map(street => street)
    (meters, cut_off) = model.detour(town, closed)
    expect meter.daily(closed) == Detour { meters, cut_off }
  }
}

test "a set of streets is measured once, however it's listed" {
  var meter = Meter(millbrook().town)
  expect meter.daily([1, 2]) == meter.daily([2, 1, 2])
  expect StreetMap.detours.calls.size == 1
}

test "an answer that leaves out a neighborhood is refused" {
  var meter = Meter(millbrook().town)
  StreetMap.detours.answer_next([0, 0])
  expect meter.daily([]) fails glue.LibraryError { .. }
}

test "a day that two jobs share counts once, in its own week" {
  var meter = Meter(millbrook().town)
  closures = [closed_in_march(mill_bridge, 5, 9), closed_in_march(mill_bridge, 6, 7)]
  expect weeks_of(closures) == [march(1), march(8)]
  expect meter.weekly(Timeline(closures), march(1)) == Detour { meters: 3 * 800 }
  expect meter.weekly(Timeline(closures), march(8)) == Detour { meters: 2 * 800 }
}

test "weekly totals match the model's" (small: SmallTown, small_closures: List<SmallClosure>) {
  town = small.town()
  closures = small_closures.map(each => each.closure())
  var meter = Meter(town), busy_weeks = List<Day>()
  for monday in -3..50 by 7 {
    expect meter.weekly(Timeline(closures), monday).meters
      == model.week_meters(town, closures, monday)
    if closures.any(closure => closure.first < monday + 7 and closure.last >= monday) {
      busy_weeks.push(monday)
    }
  }

  expect weeks_of(closures) == busy_weeks
}
