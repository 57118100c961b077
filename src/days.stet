// Days as numbers, so that they can be counted and compared. Weeks run from Monday to Sunday.
import time

// 0001-01-01 and 9999-12-31, which are the first and last dates that Python has.
pub const first_day = -719_162
pub const last_day = 2_932_896

// The days since 1970-01-01.
pub type Day = Int where first_day <= it <= last_day

pub fn date_text(day: Day) -> Text { time.Date.from_day_number(day).text() }

// 1970-01-05 was a Monday.
pub spec fn is_monday(day: Int) -> Bool { day.floor_mod(7) == 4 }

// Weeks are numbered too. Day 0 was a Thursday, so week 0 began three days before it.
const monday_of_week_zero = -3

pub fn week_number(day: Int) -> Int { (day - monday_of_week_zero).floor_div(7) }

pub fn monday_of_week(number: Int) -> Int { monday_of_week_zero + 7 * number }

pub fn days_since_monday(day: Int) -> Int { (day - monday_of_week_zero).floor_mod(7) }

// The first Day is a Monday, so every week has one.
pub fn monday_of(day: Day) -> Day {
  claim is_monday(result) and result <= day <= result + 6

  day - days_since_monday(day)
}

expect date_text(first_day) == "0001-01-01" and date_text(last_day) == "9999-12-31"

test "a week begins on the Monday that the calendar gives" (day: Day) {
  expect monday_of(day) == time.Date.from_day_number(day).monday().day_number()
  expect monday_of_week(week_number(day)) == monday_of(day)
}
