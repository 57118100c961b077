// The rules, worked out slowly and plainly. Nothing here calls the program's code or the Python.
import ./permits { Closure }
import ./town { Town }

// Each junction's distance to the hospital, or none if it has no open route.
fn distances(town: Town, closed: [Size]) -> List<Int?> {
  var best = List<Int?>.filled(town.junction_count, none)
  best[town.hospital] = 0
  for _ in 0..town.junction_count {
    for position, street in town.streets {
      if closed.has(position) { continue }
      for (near, far) in [(street.from, street.to), (street.to, street.from)] {
        distance = best[near] else continue
        best[far] = min(distance + street.meters, best[far] else Int.max_value())
      }
    }
  }

  best
}

// The extra meters of the neighborhoods that still have a route, and the ones that don't.
pub fn detour(town: Town, closed: [Size]) -> (Int, List<Size>) {
  usual = distances(town, [])
  now = distances(town, closed)
  var meters = 0, cut_off = List<Size>()
  for position, neighborhood in town.neighborhoods {
    if now[neighborhood.junction] is some(longer)
        and usual[neighborhood.junction] is some(shorter) {
      meters += longer - shorter
    } else {
      cut_off.push(position)
    }
  }

  (meters, cut_off)
}

pub fn closed_on(closures: [Closure], day: Int) -> List<Size> {
  covering = closures.filter(closure => closure.first <= day <= closure.last)
  Set.of(covering.map(closure => closure.street)).keys().sorted()
}

pub fn week_meters(town: Town, closures: [Closure], monday: Int) -> Int {
  var meters = 0
  for day in monday..monday + 7 { meters += detour(town, closed_on(closures, day)).0 }
  meters
}
