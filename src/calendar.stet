// A crew's calendar. Its working days are numbered in order, so a job or a shutdown that lasts for
// centuries costs no more than one that lasts a day.
import json { Json }
import ./days { Day, days_since_monday, is_monday, monday_of_week, week_number }

pub type Weekday = mon | tue | wed | thu | fri | sat | sun

pub Weekday is Json { casing = :pascal }

// This includes both ends.
pub data DaysOff { first: Day, last: Day } where first <= last

pub type IdleDays = Int where it >= 0

// The days from Monday to each weekday that's worked, in order.
type WorkWeek { offsets: List<Int> }

// How many of these weekdays there are from the start of week 0 until just before this day.
fn WorkWeek.number_of(self, day: Int) -> Int {
  week_number(day) * @offsets.size + @offsets.count(offset => offset < days_since_monday(day))
}

fn WorkWeek.day_numbered(self, number: Int) -> Int {
  monday_of_week(number.floor_div(@offsets.size)) + @offsets[number.floor_mod(@offsets.size)]
}

pub type Calendar {
  pub readonly name: Text,
  pub readonly weekdays: List<Weekday>,
  pub readonly days_off: List<DaysOff>,
  pub readonly max_idle_days: IdleDays,
  week: WorkWeek,

  // The days off, in order and with no overlaps, and the number of the next working day after each.
  breaks: List<DaysOff>,
  pub readonly resumes_at: List<Int>,

  // The first days of the breaks that no job may span.
  shutdowns: List<Day>,
}
  claim are_apart(@breaks)
  claim every day: Int { is_off(@breaks, day) == is_off(@days_off, day) }

spec fn is_off(days_off: [DaysOff], day: Int) -> Bool {
  any off in days_off { off.first <= day <= off.last }
}

spec fn are_apart(breaks: [DaysOff]) -> Bool {
  every j in 0..breaks.size {
    every i in 0..j { breaks[i].last < breaks[j].first }
  }
}

pub spec fn Calendar.works_on(self, day: Int) -> Bool {
  not is_off(@days_off, day) and any weekday in @weekdays { is_monday(day - Int(weekday)) }
}

// Whether these dates begin and end on a working day, hold exactly this many of them, and have no
// run of idle days that's too long.
pub spec fn Calendar.allows(self, first: Int, last: Int, days: Int) -> Bool {
  @works_on(first)
    and @works_on(last)
    and range_list(first, last + 1).count(day => @works_on(day)) == days
    and not @has_long_idle_run(first, last + 1)
}

// This is about the days from `first` up to `end`, which isn't included.
spec fn Calendar.has_long_idle_run(self, first: Int, end: Int) -> Bool {
  any from in first..end - @max_idle_days { @is_idle(from, from + @max_idle_days + 1) }
}

spec fn Calendar.is_idle(self, first: Int, end: Int) -> Bool {
  every day in first..end { not @works_on(day) }
}

fn merged(days_off: [DaysOff]) -> List<DaysOff> {
  claim are_apart(result)
  claim every day: Int { is_off(result, day) == is_off(days_off, day) }

  by_start = days_off.sorted_by(each => each.first)
  var breaks = List<DaysOff>()
  for at, off in by_start {
    invariant every day: Int { is_off(breaks, day) == is_off(by_start[..at], day) }
    invariant every begun in breaks { at > 0 and begun.first <= by_start[at - 1].first }

    if breaks.last() is some(latest) and off.first <= latest.last {
      breaks[breaks.size - 1] = DaysOff { first: latest.first, last: max(latest.last, off.last) }
    } else {
      breaks.push(off)
    }
  }

  breaks
}

pub fn Calendar.new(
  name: Str,
  weekdays: [Weekday],
  days_off: [DaysOff],
  max_idle_days: IdleDays,
) -> Calendar {
  require not weekdays.is_empty()
  claim result.name == name and result.max_idle_days == max_idle_days
  claim result.weekdays == weekdays and result.days_off == days_off

  week = WorkWeek { offsets: Weekday.all.filter(each => weekdays.has(each)).map(each => Int(each)) }
  breaks = merged(days_off)
  var resumes_at = List<Int>(), lost = 0
  for off in breaks {
    resumes_at.push(week.number_of(off.first) - lost)
    lost += week.number_of(off.last + 1) - week.number_of(off.first)
  }

  var made = Calendar {
    name,
    weekdays,
    days_off,
    max_idle_days,
    week,
    breaks,
    resumes_at,
    shutdowns: [],
  }

  for at, number in resumes_at {
    idle_days = made.day_numbered(number) - made.day_numbered(number - 1) - 1
    if idle_days > max_idle_days { made.shutdowns.push(breaks[at].first) }
  }

  made
}

pub fn Calendar.is_working_day(self, day: Day) -> Bool {
  claim result == @works_on(day)

  begun = @breaks.partition_point(off => off.first <= day)
  @weekdays.any(weekday => Int(weekday) == days_since_monday(day))
    and (begun == 0 or @breaks[begun - 1].last < day)
}

// This is the last check on a job's dates. It goes a day at a time, so that it doesn't rely on the
// numbering that the search chose them by.
pub fn Calendar.is_kept_by(self, first: Day, last: Day, days: Int) -> Bool {
  require first <= last
  claim result == @allows(first, last, days)

  var worked = 0, idle_since: Int = first
  for day in first..last + 1 {
    invariant worked == range_list(first, day).count(each => @works_on(each))
    invariant first <= idle_since <= day and @is_idle(idle_since, day)
    invariant idle_since == first or @works_on(idle_since - 1)
    invariant not @has_long_idle_run(first, day)

    if @is_working_day(day) {
      worked += 1
      idle_since = day + 1
    } else if day - idle_since >= @max_idle_days {
      return false
    }
  }

  worked == days and @is_working_day(first) and @is_working_day(last)
}

// The number of the first working day from this day on.
pub fn Calendar.number_of(self, day: Int) -> Int {
  begun = @breaks.partition_point(off => off.first <= day)
  if begun == 0 { return @week.number_of(day) }

  resumed = @breaks[begun - 1].last + 1
  @resumes_at[begun - 1] + @week.number_of(max(day, resumed)) - @week.number_of(resumed)
}

// The working day that has this number. It may be before the year 1, or after 9999.
pub fn Calendar.day_numbered(self, number: Int) -> Int {
  ended = @resumes_at.partition_point(resumed => resumed <= number)
  if ended == 0 { return @week.day_numbered(number) }

  resumed = @breaks[ended - 1].last + 1
  @week.day_numbered(@week.number_of(resumed) + number - @resumes_at[ended - 1])
}

pub fn Calendar.working_days(self, first: Day, last: Day) -> Int {
  @number_of(last + 1) - @number_of(first)
}

// Whether there are too many idle days in a row between these two working days.
pub fn Calendar.idles_too_long(self, first: Day, last: Day) -> Bool {
  next_shutdown = @shutdowns.partition_point(day => day < first)
  if @shutdowns.get(next_shutdown) is some(day) and day <= last { return true }

  // Every other gap is one between two weekdays, and those all come up in the first week.
  start = @week.number_of(first)
  for number in start..min(start + @week.offsets.size, @week.number_of(last)) {
    idle_days = @week.day_numbered(number + 1) - @week.day_numbered(number) - 1
    if idle_days > @max_idle_days { return true }
  }

  false
}
