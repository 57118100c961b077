// The permits that the office has issued, and the requests that are waiting for dates.
import ./calendar { Calendar }
import ./days { Day, monday_of }
import ./town { Town }

// A street that's closed from the first day to the last, including both.
pub data Closure { street: Size, first: Day, last: Day } where first <= last

pub spec fn is_open(closures: [Closure], street: Int, day: Int) -> Bool {
  every closure in closures {
    not (closure.street == street and closure.first <= day <= closure.last)
  }
}

pub fn Closure.days(self) -> Int { @last - @first + 1 }

pub fn Closure.is_shared_with(self, other: Closure) -> Bool {
  @street == other.street and @first <= other.last and other.first <= @last
}

pub fn Closure.shares_a_week_with(self, other: Closure) -> Bool {
  monday_of(@first) <= other.last and monday_of(other.first) <= @last
}

// The days on which a street closes or reopens.
pub fn changes(closures: [Closure]) -> List<Int> {
  closures.flat_map(closure => [Int(closure.first), closure.last + 1])
}

pub data Permit { id: Text, closure: Closure }

pub type Days = Int where it >= 1

// The job's whole closure has to fall from `earliest` to `latest`, including both.
pub data Request {
  id: Text,
  street: Size,
  days: Days,  // These are working days.
  earliest: Day,
  latest: Day,
  calendar: Frozen<Calendar>? = none,  // With none, every day is a working day.
  is_urgent: Bool = false,
} where earliest <= latest

// All that the office knows. The requests are in application order.
pub data Docket {
  town: Town,
  weekly_detour_limit: u64,
  issued: List<Permit>,
  requests: List<Request>,
}

// History is the days before the week in which the first window opens. With none, it's every day.
pub spec fn Docket.is_history(self, day: Int) -> Bool {
  every request in @requests { day < monday_of(request.earliest) }
}

// The first day that isn't history, or none if every day is.
pub fn Docket.history_end(self) -> Day? {
  claim every day: Day { @is_history(day) == not (result is some(end) and end <= day) }

  @requests.map(request => monday_of(request.earliest)).min()
}

pub fn Docket.names_a_calendar(self) -> Bool {
  claim result == any request in @requests { request.calendar is not none }

  @requests.any(request => request.calendar is not none)
}

// Each request's closure, in application order, or none for a request that has no dates.
pub type Dates = List<Closure?>

// What's closed before any request is granted.
pub fn Docket.issued_closures(self) -> List<Closure> { @issued.map(permit => permit.closure) }

// Everything that's closed if these dates are granted.
pub fn Docket.closures_with(self, dates: [Closure?]) -> List<Closure> {
  claim every permit in @issued { result.has(permit.closure) }
  claim every granted in dates {
    if granted is some(closure) { result.has(closure) }
  }

  @issued_closures() + dates.filter_map(granted => granted)
}

pub fn Request.window(self) -> Closure {
  Closure { street: @street, first: @earliest, last: @latest }
}

// The number of the first working day from this day on. Each has the number after the last one's.
pub fn Request.number_of(self, day: Int) -> Int {
  if @calendar is some(crew) { crew.number_of(day) } else { day }
}

pub fn Request.day_numbered(self, number: Int) -> Int {
  if @calendar is some(crew) { crew.day_numbered(number) } else { number }
}

pub fn Request.working_days(self, first: Day, last: Day) -> Int {
  if @calendar is some(crew) { crew.working_days(first, last) } else { last - first + 1 }
}

// The last day on which the job could start and still finish in its window, however idle it is.
pub fn Request.last_start(self) -> Int? {
  if @working_days(@earliest, @latest) < @days { return none }
  @day_numbered(@number_of(@latest + 1) - @days)
}

// The job's dates if it starts on this day, or none if they'd break its window or its calendar.
pub fn Request.closure_from(self, start: Int) -> Closure? {
  claim if result is some(closure) and @calendar is none { @is_met_by(closure) }

  if not (@earliest <= start <= @latest) or @working_days(start, @latest) < @days { return none }
  last = @day_numbered(@number_of(start) + @days - 1)
  if @calendar is some(crew)
      and (not crew.is_working_day(start) or crew.idles_too_long(start, last)) {
    return none
  }

  Closure { street: @street, first: start, last }
}

pub fn Request.is_met_by(self, closure: Closure) -> Bool {
  if closure.street != @street or closure.first < @earliest or closure.last > @latest {
    return false
  }

  match @calendar {
    some(crew) => crew.is_kept_by(closure.first, closure.last, @days)
    none => closure.days() == @days
  }
}

// Whether there's an entry for each request, and each one with dates got what it asked for.
pub fn Docket.is_met_by(self, dates: [Closure?]) -> Bool {
  if dates.size != @requests.size { return false }
  for job, request in @requests {
    if dates[job] is some(closure) and not request.is_met_by(closure) { return false }
  }

  true
}
