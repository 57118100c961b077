// Measures detours with the old Python module, and asks it about each set of streets only once.
import glue
import ./days { Day, is_monday, monday_of }
import ./figures { Figures, total_extends }
import ./office { StreetMap }
import ./permits { Closure }
import ./timeline { Timeline }
import ./town { Town }

// What closures cost the neighborhoods, on one day or over several.
pub data Detour {
  meters: i128 = 0,          // This leaves out the neighborhoods that are cut off.
  cut_off: List<Size> = [],  // These are in order.
}

// A Meter keeps every answer, even a wrong one, so a run has three that share nothing:
// - The search's, which isn't trusted.
// - The last check's, which has to be fresh to catch a wrong figure that misled the search.
// - One for the report and the warnings, so that no figure of the search's is printed.
pub type Meter {
  street_map: StreetMap,
  neighborhood_count: Size,
  measured: Map<List<Size>, Detour> = Map(),
}

pub fn Meter.new(town: Town) -> Meter {
  claim if succeeds { result.measured.is_empty() }

  Meter { street_map: StreetMap.load(town), neighborhood_count: town.neighborhoods.size }
}

// Whether the figures have every answer that Python has given this Meter.
pub spec fn Meter.agrees_with(self, figures: Figures) -> Bool {
  every streets, detour in @measured { figures.meters.get(streets) == Int(detour.meters) }
}

// The detour on a day when these streets are closed.
pub fn Meter.daily(edit self, closed_streets: [Size]) -> Detour {
  claim every figures: Figures {
    if @agrees_with(figures) {
      (old self).agrees_with(figures)
        and if succeeds { result.meters == figures.daily(closed_streets) }
    }
  }

  // Each figure that's kept is the sum of Python's answers for those streets.
  claim every streets, detour in @measured {
    (old @measured).get(streets) == detour
      or any StreetMap.detours(_, asked) returned extras {
        asked == streets and detour.meters == extras.sum(extra => extra else 0)
      }
  }

  var streets = closed_streets.sorted()
  streets.dedup()
  if @measured.get(streets) is some(known) { return known }

  extras = @street_map.detours(streets)
  if extras.size != @neighborhood_count {
    fail glue.LibraryError { message: "it didn't give one detour for each neighborhood" }
  }

  var detour = Detour {}
  for neighborhood, extra in extras {
    if extra is some(meters) { detour.meters += meters } else { detour.cut_off.push(neighborhood) }
  }

  @measured[streets] = detour
  detour
}

// The detours of the days from `first` to `last`, added up.
pub fn Meter.total(edit self, timeline: Timeline, first: Int, last: Int) -> Detour {
  claim every figures: Figures {
    if succeeds and @agrees_with(figures) {
      (old self).agrees_with(figures) and result.meters == figures.total(timeline, first, last + 1)
    }
  }

  var total = Detour {}
  spec var day = first
  timeline.each_part(first, last, (streets, days) => {
    // The total so far covers the days before `day`.
    invariant every figures: Figures {
      if @agrees_with(figures) {
        (old self).agrees_with(figures) and total.meters == figures.total(timeline, first, day)
      }
    }

    prove every figures: Figures {
      figures.total(timeline, first, day + days)
        == figures.total(timeline, first, day) + figures.daily(streets) * days
    } by {
      total_extends(figures, timeline, streets, first, day, day + days)
    }

    spec day += days
    daily = @daily(streets)
    total.meters += daily.meters * days
    total.cut_off.extend(daily.cut_off)
  })

  total.cut_off.sort()
  total.cut_off.dedup()
  total
}

pub fn Meter.weekly(edit self, timeline: Timeline, monday: Day) -> Detour {
  @total(timeline, monday, monday + 6)
}

spec fn is_rising(days: [Day]) -> Bool {
  every j in 0..days.size {
    every i in 0..j { days[i] < days[j] }
  }
}

// Whether a week begins on this day, and something is closed in it.
pub spec fn is_busy_week(closures: [Closure], monday: Int) -> Bool {
  is_monday(monday)
    and any closure in closures { closure.first <= monday + 6 and monday <= closure.last }
}

// The Mondays of the weeks in which something is closed, in order.
pub fn weeks_of(closures: [Closure]) -> List<Day> {
  claim every monday: Day { result.has(monday) == is_busy_week(closures, monday) }
  claim is_rising(result)

  by_start = closures.sorted_by(each => each.first)
  var mondays = List<Day>()
  for at, closure in by_start {
    invariant every monday: Day { mondays.has(monday) == is_busy_week(by_start[..at], monday) }

    first = monday_of(closure.first)
    unlisted = if mondays.last() is some(listed) { max(first, listed + 7) } else { first }
    prove is_monday(unlisted)
    prove every day: Day {
      if is_monday(day) and first <= day < unlisted { is_busy_week(by_start[..at], day) }
    }

    var monday: Int = unlisted
    while monday <= closure.last {
      // Only later Mondays are added, so the list stays in order.
      invariant is_monday(monday) and unlisted <= monday and is_rising(mondays)
      invariant monday == unlisted or monday <= closure.last + 7
      invariant every day: Day {
        mondays.has(day)
          == (is_busy_week(by_start[..at], day) or (is_monday(day) and unlisted <= day < monday))
      }

      mondays.push(monday)
      monday += 7
    }
  }

  mondays
}
