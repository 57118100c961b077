// Moving jobs by a number of days, and which numbers are worth trying.
import ./days { Day }
import ./permits { Closure, Request, changes }

// A job, and the start that its shifts are counted from.
pub data Mover { request: read Request, start: Day }

// The jobs' dates if every start moves by this many days, or none if one of them can't start then.
pub fn shifted(movers: [Mover], days: Int) -> List<Closure>? {
  var closures = List<Closure>()
  for mover in movers {
    closures.push(try mover.request.closure_from(mover.start + days))
  }

  closures
}

// The shifts from `low` to `high` that start the job within 14 working days of one of those limits,
// or put one of its ends that near to one of the working days with these numbers.
fn Mover.shifts_near(self, numbers: [Int], low: Int, high: Int) -> List<Int> {
  first = @request.number_of(@start + low)
  last = @request.number_of(@start + high + 1) - 1
  var anchors: List<Int> = [first, last], shifts = List<Int>(), untried = first
  for number in numbers { anchors.extend([number, number - @request.days]) }

  anchors.sort()
  for anchor in anchors {
    for number in max(untried, anchor - 14)..=min(anchor + 14, last) {
      shifts.push(@request.day_numbered(number) - @start)
      untried = number + 1
    }
  }

  shifts
}

// The shifts that keep every calendar, and put some job's end near one of its own days off. There
// may be centuries of those, so they're sorted by shape. Two shifts have the same shape if they're
// whole weeks apart, and each job's closure is as long at one as at the other.
pub data Shapes { shifts: List<List<Int>> = [] }

// Closures of `longest` days or more count as equally long.
pub fn Shapes.new(movers: [Mover], low: Int, high: Int, longest: Int = Int.max_value()) -> Shapes {
  var near_days_off = List<Int>(), by_shape = Map<(Int, List<Int>), List<Int>>()
  for mover in movers {
    if mover.request.calendar is some(crew) {
      near_days_off.append(mover.shifts_near(crew.resumes_at, low, high))
    }
  }

  near_days_off.sort()
  near_days_off.dedup()
  for shift in near_days_off {
    closures = shifted(movers, shift) else continue
    shape = (shift.floor_mod(7), closures.map(closure => min(closure.days(), longest)))
    by_shape.get_or_insert(shape, []).push(shift)
  }

  Shapes { shifts: by_shape.values() }
}

// The first and the last shift of each shape, of those that lie between these two, in order.
fn Shapes.outermost_between(self, after: Int, before: Int) -> List<Int> {
  var outermost = List<Int>()
  for alike in @shifts {
    first = alike.partition_point(shift => shift <= after)
    end = alike.partition_point(shift => shift < before)
    if first < end { outermost.extend([alike[first], alike[end - 1]]) }
  }

  outermost.sort()
  outermost.dedup()
  outermost
}

// The numbers of days, from `low` to `high`, by which it may be best to shift these jobs, in order.
// `shapes` has to be for the same jobs, and cover that range.
//
// A window may be years long. Suppose that all their ends are more than a fortnight from any change
// in the other closures. Until an end nears one, the shifts of one shape all fit or all don't, and
// their cost only rises or only falls, so the first or the last is at least as good as the rest.
// Away from days off, a shift has the same shape as those a week from it. So only the shifts near a
// change or a limit need to be tried, and the outermost of `shapes` between those.
pub fn worth_trying(
  movers: [Mover],
  shapes: Shapes,
  others: [Closure],
  low: Int,
  high: Int,
) -> List<Int> {
  days = changes(others)
  var near = movers.flat_map(
    mover => mover.shifts_near(days.map(day => mover.request.number_of(day)), low, high)
  )

  near.sort()
  near.dedup()
  var shifts = List<Int>()
  for shift in near {
    if shifts.last() is some(previous) and previous + 1 < shift {
      shifts.append(shapes.outermost_between(previous, shift))
    }

    shifts.push(shift)
  }

  shifts
}
