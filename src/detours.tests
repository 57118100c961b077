import ./model
import ./samples { SmallStreet, SmallTown, hospital_road, mill_bridge, millbrook, north_bridge }

test "two harmless closures cut off a neighborhood together" {
  var meter = Meter(millbrook().town)
  expect meter.daily([]) == Detour {}
  expect meter.daily([mill_bridge]) == Detour { meters: 800 }
  expect meter.daily([north_bridge]) == Detour {}
  expect meter.daily([mill_bridge, north_bridge]) == Detour { cut_off: [0] }
}

test "every neighborhood's detour is added in" {
  var meter = Meter(millbrook().town)
  expect meter.daily([hospital_road]) == Detour { meters: 600 + 600 + 500 }
}

test "Python's detours match the model's" (small: SmallTown, days: List<List<SmallStreet>>) {
  town = small.town()
  var meter = Meter(town)
  for streets in days {
    closed: List<Size> = streets.map(street => street)
    (meters, cut_off) = model.detour(town, closed)
    expect meter.daily(closed) == Detour { meters, cut_off }
  }
}

test "a set of streets is measured once, however it's listed" {
  var meter = Meter(millbrook().town)
  expect meter.daily([1, 2]) == meter.daily([2, 1, 2])
  expect StreetMap.detours.calls.size == 1
}

test "an answer that leaves out a neighborhood is refused" {
  var meter = Meter(millbrook().town)
  StreetMap.detours.answer_next([0, 0])
  expect meter.daily([]) fails glue.LibraryError { .. }
}
