// Measures detours with the old Python module, and asks it about each set of streets only once.
import glue
import ./office { StreetMap }
import ./town { Town }

// What closures cost the neighborhoods, on one day or over several.
pub data Detour {
  meters: i128 = 0,  // This leaves out the neighborhoods that are cut off.
  cut_off: List<Size> = [],
}

pub type Meter {
  street_map: StreetMap,
  neighborhood_count: Size,
  measured: Map<List<Size>, Detour> = Map(),
}

pub fn Meter.new(town: Town) -> Meter {
  Meter { street_map: StreetMap.load(town), neighborhood_count: town.neighborhoods.size }
}

// The detour on a day when these streets are closed.
pub fn Meter.daily(edit self, closed_streets: [Size]) -> Detour {
  var streets = closed_streets.sorted()
  streets.dedup()
  if @measured.get(streets) is some(known) { return known }

  extras = @street_map.detours(streets)
  if extras.size != @neighborhood_count {
    fail glue.LibraryError { message: "it didn't give one detour for each neighborhood" }
  }

  var detour = Detour {}
  for neighborhood, extra in extras {
    if extra is some(meters) { detour.meters += meters } else { detour.cut_off.push(neighborhood) }
  }

  @measured[streets] = detour
  detour
}
