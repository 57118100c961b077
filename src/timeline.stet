// Which streets are closed when. It keeps only the days on which that may change, so a closure that
// lasts for years costs no more than one that lasts a day.
import ./permits { Closure, is_open }

// The closed streets, from this day until the next stretch begins.
data Stretch { first: Int, streets: List<Size> }

// The stretches are in order and cover all time. The first and the last have nothing closed.
pub type Timeline { stretches: List<Stretch> }
  claim @stretches.size > 0 and @stretches[0].first == Int.min_value()
  claim every j in 0..@stretches.size {
    every i in 0..j { @stretches[i].first < @stretches[j].first }
  }

pub spec fn Timeline.streets_on(self, day: Int) -> [Size] {
  at = @stretches.find_last_where(stretch => stretch.first <= day) else return []
  @stretches[at].streets
}

spec fn are_closed_on(streets: [Size], closures: [Closure], day: Int) -> Bool {
  opaque

  every street: Size { streets.has(street) == not is_open(closures, street, day) }
}

// Whether each day has exactly the streets that some closure covers.
pub spec fn Timeline.shows(self, closures: [Closure]) -> Bool {
  every day: Int { are_closed_on(@streets_on(day), closures, day) }
}

pub fn Timeline.new(closures: [Closure]) -> Timeline {
  claim result.shows(closures)

  by_start = closures.sorted_by(closure => closure.first)
  var changes = List<Int>()
  for at, closure in closures {
    invariant every done in closures[..at] {
      changes.has(done.first) and changes.has(done.last + 1)
    }

    invariant every day in changes { day > Int.min_value() }

    changes.extend([closure.first, closure.last + 1])
  }

  changes.sort()
  changes.dedup()

  var stretches: List<Stretch> = [Stretch { first: Int.min_value(), streets: [] }]
  var current = List<Closure>(), started = 0
  for at, day in changes {
    invariant every i in 0..at { stretches[i + 1].first == changes[i] }
    invariant every stretch in stretches { are_closed_on(stretch.streets, closures, stretch.first) }
    invariant 0 <= started <= by_start.size
    invariant every i in 0..by_start.size {
      (i < started) == (by_start[i].first <= stretches[at].first)
    }

    invariant every closure: Closure {
      current.has(closure)
        == (by_start[..started].has(closure) and closure.last >= stretches[at].first)
    }

    prove stretches[at].first < day
    current.retain(closure => closure.last >= day)
    while started < by_start.size and by_start[started].first == day {
      invariant every i in 0..by_start.size {
        if i < started { by_start[i].first <= day } else { by_start[i].first >= day }
      }

      // The current closures are those that have started and haven't ended.
      invariant every closure: Closure {
        current.has(closure) == (by_start[..started].has(closure) and closure.last >= day)
      }

      current.push(by_start[started])
      started += 1
    }

    prove every i in 0..by_start.size { (i < started) == (by_start[i].first <= day) }
    prove every closure: Closure {
      current.has(closure) == (closures.has(closure) and closure.first <= day <= closure.last)
    }

    var streets = current.map(closure => closure.street)
    streets.sort()
    streets.dedup()
    prove every street in streets {
      any closure in current { closure.street == street }
    }

    proof streets_of_current(streets, current, closures, day)
    stretches.push(Stretch { first: day, streets })
  }

  timeline = Timeline { stretches }
  prove every day in changes { timeline.changes_on(day) }
  prove every closure in closures { changes.has(closure.first) and changes.has(closure.last + 1) }
  prove every day: Int { are_closed_on(timeline.streets_on(day), closures, day) } by {
    holds_between_changes(timeline, closures, day)
  }

  timeline
}

proof fn streets_of_current(streets: [Size], current: [Closure], closures: [Closure], day: Int) {
  require every closure: Closure {
    current.has(closure) == (closures.has(closure) and closure.first <= day <= closure.last)
  }

  require every street in streets {
    any closure in current { closure.street == street }
  }

  require every closure in current { streets.has(closure.street) }
  claim are_closed_on(streets, closures, day)
}

spec fn Timeline.changes_on(self, day: Int) -> Bool {
  any stretch in @stretches { stretch.first == day }
}

// What's right on a stretch's first day stays right, as nothing begins or ends until the next.
proof fn holds_between_changes(timeline: Timeline, closures: [Closure], day: Int) {
  require every stretch in timeline.stretches {
    are_closed_on(stretch.streets, closures, stretch.first)
  }

  require every closure in closures {
    timeline.changes_on(closure.first) and timeline.changes_on(closure.last + 1)
  }

  claim are_closed_on(timeline.streets_on(day), closures, day)
}

// The first day after this one on which the closed streets may change, or the end of time.
pub fn Timeline.next_change(self, day: Int) -> Int {
  at = @stretches.partition_point(stretch => stretch.first <= day)
  @stretches.get(at)?.first else Int.max_value()
}

// Splits the days from `first` to `last` wherever the closures change. `visit` gets each part's
// closed streets, and its number of days.
pub fn Timeline.each_part<E>(self, first: Int, last: Int, visit: fn([Size], Int) fails E) {
  var at = @stretches.partition_point(stretch => stretch.first <= first) - 1, day = first
  while day <= last {
    invariant if day <= last {
      at < @stretches.size
        and @stretches[at].first <= day
        and (at + 1 == @stretches.size or day < @stretches[at + 1].first)
    }

    end = if @stretches.get(at + 1) is some(next) { min(next.first, last + 1) } else { last + 1 }
    prove day < end and every each in day..end { @streets_on(each) == @stretches[at].streets }
    visit(@stretches[at].streets, end - day)
    day = end
    at += 1
  }
}
