import ./days { first_day }
import ./model
import ./samples { SmallClosure, SmallDay, SmallTown, closed_in_march, march, millbrook }
import ./samples { mill_bridge, north_bridge }

test "Riverside is cut off only while both bridges are closed" {
  closures = [closed_in_march(mill_bridge, 1, 5), closed_in_march(north_bridge, 5, 9)]
  expect cut_off_on(millbrook().town, closures, march(5)) == [0]
  expect cut_off_on(millbrook().town, closures, march(each(4, 6))).is_empty()
}

test "the neighborhoods that are cut off match the model's" (
  small: SmallTown,
  small_closures: List<SmallClosure>,
  day: SmallDay,
) {
  closures = small_closures.map(each => each.closure())
  expect cut_off_on(small.town(), closures, day)
    == model.detour(small.town(), model.closed_on(closures, day)).1
}

test "the first unsafe day is the one that trying every day finds" (
  small: SmallTown,
  small_closures: List<SmallClosure>,
  start: SmallDay?,
) {
  closures = small_closures.map(each => each.closure())
  since: Day = if start is some(day) { day } else { first_day }
  days: List<Day> = [first_day] + List.filled_by(50, day => day)
  expect first_unsafe_day(small.town(), closures, since) == days.first_where(
    day => day >= since
      and not model.detour(small.town(), model.closed_on(closures, day)).1.is_empty()
  )
}

test "the neighborhoods that never have a route match the model's" (small: SmallTown) {
  expect unreachable_neighborhoods(small.town()) == model.detour(small.town(), []).1
}
