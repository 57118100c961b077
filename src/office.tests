import ./model
import ./samples { SmallDocket, closed_in_march, march, millbrook }
import ./samples { mill_bridge, north_bridge, quarry_lane, weekday_crew }

test "the old module closes both bridges at once, and won't share a street" {
  expect old_dates(millbrook()) == [
    closed_in_march(mill_bridge, 1, 5),
    closed_in_march(north_bridge, 1, 4),
    closed_in_march(mill_bridge, 15, 17),
    none,
    closed_in_march(quarry_lane, 8, 11),
    none,
  ]
}

test "the old module's dates match the model's" (small: SmallDocket) {
  expect old_dates(small.docket()) == model.old_dates(small.docket())
}

test "the old module takes no notice of calendars" (small: SmallDocket) {
  var docket = small.docket()
  for edit request in docket.requests { request.calendar = weekday_crew() }
  expect old_dates(docket) == old_dates(small.docket())
}

test "an answer that's too short or outside a window is refused" {
  StreetMap.grant.answer_next([none])
  expect old_dates(millbrook()) fails glue.LibraryError { .. }

  StreetMap.grant.answer_next([march(25), none, none, none, none, none])
  expect old_dates(millbrook()) fails glue.LibraryError {
    message: "it put deck outside its window",
  }
}
