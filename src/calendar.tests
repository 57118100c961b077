import random
import ./days { first_day, last_day }
import ./drawn { draw_calendar }
import ./model
import ./samples { march, off_in_march, weekday_crew }

test "a working day is one of the weekdays, unless it's a day off" {
  // Easter's days off are given out of order, and overlap.
  crew = weekday_crew([off_in_march(29, 29), off_in_march(26, 29), off_in_march(27, 27)])
  expect List.filled_by(10, at => 22 + at).filter(day => crew.is_working_day(march(day)))
    == [22, 23, 24, 25, 30, 31]
  expect crew.working_days(march(24), march(31)) == 4
  expect crew.day_numbered(crew.number_of(march(26))) == march(30)
}

test "a day off joins the weekend beside it" {
  limit = each(2, 3)
  crew = weekday_crew([off_in_march(12, 12), off_in_march(17, 17)], limit)
  expect not crew.idles_too_long(march(1), march(11))
  expect crew.idles_too_long(march(11), march(15)) == (limit == 2)
  expect not crew.idles_too_long(march(15), last_day)
}

test "the days off may cover every date" {
  crew = weekday_crew([DaysOff { first: first_day, last: last_day }], Int.max_value())
  expect crew.working_days(first_day, last_day) == 0
  expect crew.day_numbered(crew.number_of(first_day)) > last_day
}

test "working days and idle days are counted as the model counts them" (seed: Int) {
  var rng = random.new(seed)
  start = [first_day, -12, last_day - 39][rng.below(3)]
  crew = draw_calendar(edit rng, start, 40)
  for first in start..start + 40 {
    expect crew.is_working_day(first) == model.works_on(crew, first)
    for last in first..start + 40 {
      count = model.working_days(crew, first, last)
      expect crew.working_days(first, last) == count
      if not model.works_on(crew, first) or not model.works_on(crew, last) {
        expect not crew.is_kept_by(first, last, count)
        continue
      }

      expect crew.is_kept_by(first, last, count) != model.idles_too_long(crew, first, last)
      expect crew.day_numbered(crew.number_of(first) + count - 1) == last
      expect crew.idles_too_long(first, last) == model.idles_too_long(crew, first, last)
    }
  }
}
