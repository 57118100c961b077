// Moving jobs by a number of days: which ones to move together, and how far.
import ./calendar { Day }
import ./permits { Closure, Request }

// The sets of two or more jobs that overlap, directly or through each other. A long job ties
// together all that happen during it, so the sets that remain without the longer jobs count too.
pub fn overlapping_groups(dates: [Closure?]) -> List<List<Size>> {
  var placed = List<(Size, Closure)>(), groups = List<List<Size>>()
  for job, granted in dates {
    if granted is some(closure) { placed.push((job, closure)) }
  }

  placed.sort_by(((_, closure)) => closure.first)
  for longest in Set.of(placed.map(((_, closure)) => closure.days())) {
    var busy_until = Int.min_value()
    for (job, closure) in placed {
      if closure.days() > longest { continue }
      if closure.first > busy_until { groups.push([]) }
      groups[groups.size - 1].push(job)
      busy_until = max(busy_until, closure.last)
    }
  }

  Set.of(groups.filter(group => group.size > 1)).keys()
}

// The days on which a street closes or reopens.
fn changes(closures: [Closure]) -> List<Int> {
  closures.flat_map(closure => [Int(closure.first), closure.last + 1])
}

// A job, and the start that its shifts are counted from.
pub data Mover { request: read Request, start: Day }

// The jobs' dates if every start moves by this many days, or none if one of them can't start then.
pub fn shifted(movers: [Mover], days: Int) -> List<Closure>? {
  var closures = List<Closure>()
  for mover in movers {
    closures.push(try mover.request.closure_from(mover.start + days))
  }

  closures
}

// The shifts from `low` to `high` that start the job within 14 working days of one of those limits,
// or put one of its ends that near to one of the working days with these numbers.
fn Mover.shifts_near(self, numbers: [Int], low: Int, high: Int) -> List<Int> {
  first = @request.number_of(@start + low)
  last = @request.number_of(@start + high + 1) - 1
  var anchors: List<Int> = [first, last], shifts = List<Int>(), untried = first
  for number in numbers { anchors.extend([number, number - @request.days]) }

  anchors.sort()
  for anchor in anchors {
    for number in max(untried, anchor - 14)..=min(anchor + 14, last) {
      shifts.push(@request.day_numbered(number) - @start)
      untried = number + 1
    }
  }

  shifts
}

// The numbers of days, from `low` to `high`, by which it may be best to shift these jobs, in order.
//
// A window may be years long. Suppose that all their ends are more than a fortnight from any change
// in the other closures, and from their own days off. They then also fit a week earlier and a week
// later, and one of those is at least as good. So only the shifts that put an end near a change, a
// day off or a limit need to be tried.
pub fn worth_trying(movers: [Mover], others: [Closure], low: Int, high: Int) -> List<Int> {
  days = changes(others)
  var shifts = List<Int>()
  for mover in movers {
    var numbers = days.map(day => mover.request.number_of(day))
    if mover.request.calendar is some(crew) { numbers.extend(crew.resumes_at) }
    shifts.append(mover.shifts_near(numbers, low, high))
  }

  shifts.sort()
  shifts.dedup()
  shifts
}
