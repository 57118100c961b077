// The terms for claims about detours. Nothing can be proved about Python's measurements, so those
// claims hold for any Figures that agree with the answers that it gave.
import ./days { Day }
import ./permits { Closure, is_open }
import ./timeline { Timeline }

// The extra meters for a day, by the streets that are closed, which are in order with no repeats.
pub spec data Figures { meters: SpecMap<List<Size>, Int> }

pub spec fn Figures.daily(self, streets: [Size]) -> Int {
  if streets.size > Size.max_items() { return 0 }  // No real list is that long.
  @meters.get(streets.sorted().deduped()) else 0
}

// The days from `first` up to `end`, which isn't included.
pub spec fn Figures.total(self, timeline: Timeline, first: Int, end: Int) -> Int {
  range_list(first, end).sum(day => @daily(timeline.streets_on(day)))
}

spec fn streets_closed_on(closures: [Closure], day: Int) -> [Size] {
  closures.filter(closure => closure.first <= day <= closure.last).map(closure => closure.street)
}

// A week's total, as NOTES.md defines it.
pub spec fn Figures.weekly(self, closures: [Closure], monday: Int) -> Int {
  range_list(monday, monday + 7).sum(day => @daily(streets_closed_on(closures, day)))
}

pub proof fn total_extends(
  figures: Figures,
  timeline: Timeline,
  streets: [Size],
  first: Int,
  from: Int,
  end: Int,
) {
  require first <= from <= end
  require every day in from..end { timeline.streets_on(day) == streets }
  decreases end - from
  claim figures.total(timeline, first, end)
    == figures.total(timeline, first, from) + figures.daily(streets) * (end - from)

  if from < end {
    total_extends(figures, timeline, streets, first, from, end - 1)
  }
}

pub proof fn week_of_timeline(
  figures: Figures,
  timeline: Timeline,
  closures: [Closure],
  monday: Day,
) {
  require timeline.shows(closures), closures.size <= Size.max_items()
  claim figures.total(timeline, monday, monday + 7) == figures.weekly(closures, monday)

  prove every day: Int {
    figures.daily(timeline.streets_on(day)) == figures.daily(streets_closed_on(closures, day))
  } by {
    day_of_timeline(figures, timeline, closures, day)
  }
}

proof fn day_of_timeline(figures: Figures, timeline: Timeline, closures: [Closure], day: Int) {
  require timeline.shows(closures), closures.size <= Size.max_items()
  claim figures.daily(timeline.streets_on(day)) == figures.daily(streets_closed_on(closures, day))

  (shown, closed) = (timeline.streets_on(day), streets_closed_on(closures, day))
  prove every street: Size { shown.has(street) == not is_open(closures, street, day) }
  prove every street: Size { closed.has(street) == not is_open(closures, street, day) }
  same_members_sorted(shown.sorted().deduped(), closed.sorted().deduped(), (a, b) => a < b)
}
