// Which streets are closed when. It keeps only the days on which that may change, so a closure that
// lasts for years costs no more than one that lasts a day.
import ./permits { Closure }

// The closed streets, from this day until the next stretch begins.
data Stretch { first: Int, streets: List<Size> }

// The stretches are in order and cover all time. The first and the last have nothing closed.
pub type Timeline { stretches: List<Stretch> }

pub fn Timeline.new(closures: [Closure]) -> Timeline {
  by_start = closures.sorted_by(closure => closure.first)
  var changes = List<Int>()
  for closure in closures { changes.extend([closure.first, closure.last + 1]) }
  changes.sort()
  changes.dedup()

  var stretches: List<Stretch> = [Stretch { first: Int.min_value(), streets: [] }]
  var current = List<Closure>(), started = 0
  for day in changes {
    current.retain(closure => closure.last >= day)
    while started < by_start.size and by_start[started].first == day {
      current.push(by_start[started])
      started += 1
    }

    var streets = current.map(closure => closure.street)
    streets.sort()
    streets.dedup()
    stretches.push(Stretch { first: day, streets })
  }

  Timeline { stretches }
}

// Splits the days from `first` to `last` wherever the closures change. `visit` gets each part's
// closed streets, and its number of days.
pub fn Timeline.each_part<E>(self, first: Int, last: Int, visit: fn([Size], Int) fails E) {
  var at = @stretches.partition_point(stretch => stretch.first <= first) - 1, day = first
  while day <= last {
    end = if @stretches.get(at + 1) is some(next) { min(next.first, last + 1) } else { last + 1 }
    visit(@stretches[at].streets, end - day)
    day = end
    at += 1
  }
}
