// Days as numbers, so that they can be counted and compared. Weeks run from Monday to Sunday.
import time

// The days since 1970-01-01, from 0001-01-01 to 9999-12-31. Those are the dates that Python has.
pub type Day = Int where -719_162 <= it <= 2_932_896

pub fn date_text(day: Day) -> Text { time.Date.from_day_number(day).text() }

// Day 0 was a Thursday. The first Day is a Monday, so every week has one.
pub fn monday_of(day: Day) -> Day { day - (day + 3).floor_mod(7) }

expect date_text(-719_162) == "0001-01-01" and date_text(2_932_896) == "9999-12-31"

test "a week begins on the Monday that the calendar gives" (day: Day) {
  expect monday_of(day) == time.Date.from_day_number(day).monday().day_number()
}
