// Measures detours with the old Python module, and asks it about each set of streets only once.
import glue
import ./calendar { Day, monday_of }
import ./office { StreetMap }
import ./permits { Closure }
import ./timeline { Timeline }
import ./town { Town }

// What closures cost the neighborhoods, on one day or over several.
pub data Detour {
  meters: i128 = 0,  // This leaves out the neighborhoods that are cut off.
  cut_off: List<Size> = [],
}

pub type Meter {
  street_map: StreetMap,
  neighborhood_count: Size,
  measured: Map<List<Size>, Detour> = Map(),
}

pub fn Meter.new(town: Town) -> Meter {
  Meter { street_map: StreetMap.load(town), neighborhood_count: town.neighborhoods.size }
}

// The detour on a day when these streets are closed.
pub fn Meter.daily(edit self, closed_streets: [Size]) -> Detour {
  var streets = closed_streets.sorted()
  streets.dedup()
  if @measured.get(streets) is some(known) { return known }

  extras = @street_map.detours(streets)
  if extras.size != @neighborhood_count {
    fail glue.LibraryError { message: "it didn't give one detour for each neighborhood" }
  }

  var detour = Detour {}
  for neighborhood, extra in extras {
    if extra is some(meters) { detour.meters += meters } else { detour.cut_off.push(neighborhood) }
  }

  @measured[streets] = detour
  detour
}

// The detours of the days from `first` to `last`, added up.
pub fn Meter.total(edit self, timeline: Timeline, first: Int, last: Int) -> Detour {
  var total = Detour {}
  timeline.each_part(first, last, (streets, days) => {
    daily = @daily(streets)
    total.meters += daily.meters * days
    for neighborhood in daily.cut_off { _ = total.cut_off.push_unique(neighborhood) }
  })

  total
}

pub fn Meter.weekly(edit self, timeline: Timeline, monday: Day) -> Detour {
  @total(timeline, monday, monday + 6)
}

// The Mondays of the weeks in which something is closed, in order.
pub fn weeks_of(closures: [Closure]) -> List<Day> {
  var mondays = List<Day>()
  for closure in closures.sorted_by(each => each.first) {
    first = monday_of(closure.first)
    unlisted = if mondays.last() is some(listed) { max(first, listed + 7) } else { first }
    for monday in unlisted..=closure.last by 7 { mondays.push(monday) }
  }

  mondays
}
