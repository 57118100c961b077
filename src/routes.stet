// Whether the neighborhoods can reach the hospital. The old Python module answers that too, but
// nothing can be proved about it, so the last word is here.
import ./days { Day }
import ./permits { Closure, is_open }
import ./town { Town }

spec fn are_joined(town: Town, closures: [Closure], day: Int, a: Int, b: Int) -> Bool {
  any position, street in town.streets {
    is_open(closures, position, day)
      and ((street.from == a and street.to == b) or (street.from == b and street.to == a))
  }
}

// A route lists its junctions, from the hospital outward.
spec data Route { junctions: List<Int> }

spec fn is_route(town: Town, closures: [Closure], day: Int, route: [Int], end: Int) -> Bool {
  route.size > 0
    and route[0] == town.hospital
    and route[route.size - 1] == end
    and every i in 1..route.size { are_joined(town, closures, day, route[i - 1], route[i]) }
}

pub spec fn has_route(town: Town, closures: [Closure], day: Int, junction: Int) -> Bool {
  any route: Route { is_route(town, closures, day, route.junctions, junction) }
}

// For each junction, the junctions that are one open street away.
fn open_neighbors(town: Town, closures: [Closure], day: Int) -> List<List<Size>> {
  claim result.size == town.junction_count
  claim every a in 0..result.size {
    every b in result[a] {
      b < town.junction_count and are_joined(town, closures, day, a, b)
    }
  }

  claim every position, street in town.streets {
    if is_open(closures, position, day) {
      result[street.from].has(street.to) and result[street.to].has(street.from)
    }
  }

  var closed = Set<Int>()
  for at, closure in closures {
    invariant every street: Int {
      closed.has(street) == not is_open(closures[..at], street, day)
    }

    if closure.first <= day <= closure.last { closed.add(closure.street) }
  }

  var neighbors = List.filled(town.junction_count, List<Size>())
  for position, street in town.streets {
    if closed.has(position) { continue }
    neighbors[street.from].push(street.to)
    neighbors[street.to].push(street.from)
  }

  neighbors
}

pub fn reachable_junctions(town: Town, closures: [Closure], day: Int) -> List<Bool> {
  claim result.size == town.junction_count
  claim every junction in 0..result.size {
    result[junction] == has_route(town, closures, day, junction)
  }

  neighbors = open_neighbors(town, closures, day)
  var reached = List.filled(town.junction_count, false)
  var waiting: List<Size> = [town.hospital]
  reached[town.hospital] = true
  proof hospital_has_route(town, closures, day)
  while waiting.pop() is some(junction) {
    invariant reached.size == town.junction_count and reached[town.hospital]
    invariant every a in waiting { a < reached.size and reached[a] }
    invariant every a in 0..reached.size {
      if reached[a] { has_route(town, closures, day, a) }
    }

    invariant every a in 0..reached.size {
      if reached[a] and not waiting.has(a) {
        every b in neighbors[a] { reached[b] }
      }
    }

    for at, next in neighbors[junction] {
      invariant reached.size == town.junction_count and reached[town.hospital] and reached[junction]
      invariant every a in waiting { a < reached.size and reached[a] }
      invariant every a in 0..reached.size {
        if reached[a] { has_route(town, closures, day, a) }
      }

      invariant every a in 0..reached.size {
        if reached[a] and not waiting.has(a) and a != junction {
          every b in neighbors[a] { reached[b] }
        }
      }

      invariant every b in neighbors[junction][..at] { reached[b] }

      if reached[next] { continue }
      proof route_extends(town, closures, day, junction, next)
      reached[next] = true
      waiting.push(next)
    }
  }

  proof routes_stay_inside(town, closures, day, reached)
  reached
}

// The neighborhoods that have no open route to the hospital on this day.
pub fn cut_off_on(town: Town, closures: [Closure], day: Int) -> List<Size> {
  claim every n in result { n < town.neighborhoods.size }
  claim every n, neighborhood in town.neighborhoods {
    result.has(n) == not has_route(town, closures, day, neighborhood.junction)
  }

  reached = reachable_junctions(town, closures, day)
  var cut_off = List<Size>()
  for n, neighborhood in town.neighborhoods {
    if not reached[neighborhood.junction] { cut_off.push(n) }
  }

  cut_off
}

pub spec fn all_have_routes(town: Town, closures: [Closure], day: Int) -> Bool {
  every neighborhood in town.neighborhoods { has_route(town, closures, day, neighborhood.junction) }
}

// With no closures, one day is like another.
const any_day = 0

// Whether the junction has a route with every street open.
pub spec fn is_reachable(town: Town, junction: Int) -> Bool {
  has_route(town, [], any_day, junction)
}

pub spec fn all_are_reachable(town: Town) -> Bool {
  every neighborhood in town.neighborhoods { is_reachable(town, neighborhood.junction) }
}

// The neighborhoods that have no route even with every street open.
pub fn unreachable_neighborhoods(town: Town) -> List<Size> {
  claim result.is_empty() == all_are_reachable(town)
  claim every n, neighborhood in town.neighborhoods {
    result.has(n) == not is_reachable(town, neighborhood.junction)
  }

  cut_off_on(town, [], any_day)
}

// Returns the first day, from `since` on, on which a neighborhood is cut off.
pub fn first_unsafe_day(town: Town, closures: [Closure], since: Day) -> Day? {
  claim if result is some(day) { since <= day and not all_have_routes(town, closures, day) }
  claim if result is some(day) {
    day == since or any closure in closures { closure.first == day }
  }

  claim if result is some(day) {
    every earlier: Int {
      if since <= earlier < day { all_have_routes(town, closures, earlier) }
    }
  }

  claim if result is none {
    every day: Int {
      if since <= day { all_have_routes(town, closures, day) }
    }
  }

  // Things only get worse on a day when a closure begins.
  var days = closures.map(closure => closure.first).filter(day => day > since)
  days.push(since)
  days.sort()
  for at, day in days {
    invariant every earlier in days[..at] { all_have_routes(town, closures, earlier) }

    if cut_off_on(town, closures, day).is_empty() { continue }
    prove every earlier: Int {
      if since <= earlier < day { all_have_routes(town, closures, earlier) }
    } by {
      routes_last(town, closures, max(since, latest_start(closures, earlier)), earlier)
    }

    return day
  }

  prove every day: Int {
    if since <= day { all_have_routes(town, closures, day) }
  } by {
    routes_last(town, closures, max(since, latest_start(closures, day)), day)
  }

  none
}

const before_any_work = Int.min_value()

// The last day, up to this one, on which a closure began.
spec fn latest_start(closures: [Closure], day: Int) -> Int {
  claim result == before_any_work or any closure in closures { closure.first == result }
  claim result == before_any_work or result <= day
  claim every closure in closures {
    if closure.first <= day { closure.first <= result }
  }

  last = closures.last() else return before_any_work
  earlier = latest_start(closures[..closures.size - 1], day)
  if last.first <= day { max(earlier, last.first) } else { earlier }
}

// A route stays open until another closure begins.
proof fn routes_last(town: Town, closures: [Closure], since: Int, day: Int) {
  require all_have_routes(town, closures, since)
  require every closure in closures {
    if closure.first <= day { closure.first <= since <= day }
  }

  claim all_have_routes(town, closures, day)
}

// Whether the same closures are in force on both days.
pub spec fn are_alike(closures: [Closure], day: Int, other: Int) -> Bool {
  every closure in closures {
    (closure.first <= day <= closure.last) == (closure.first <= other <= closure.last)
  }
}

pub proof fn same_routes(town: Town, closures: [Closure], day: Int, other: Int) {
  require are_alike(closures, day, other)
  claim every junction: Int {
    has_route(town, closures, day, junction) == has_route(town, closures, other, junction)
  }
}

// Reopening streets takes no route away.
pub proof fn routes_survive(town: Town, more: [Closure], fewer: [Closure], day: Int) {
  require every street: Int {
    if is_open(more, street, day) { is_open(fewer, street, day) }
  }

  claim every junction: Int {
    if has_route(town, more, day, junction) { has_route(town, fewer, day, junction) }
  }
}

proof fn hospital_has_route(town: Town, closures: [Closure], day: Int) {
  claim has_route(town, closures, day, town.hospital)

  route = Route { junctions: [town.hospital] }
  prove is_route(town, closures, day, route.junctions, town.hospital)
}

proof fn route_extends(town: Town, closures: [Closure], day: Int, a: Int, b: Int) {
  require has_route(town, closures, day, a), are_joined(town, closures, day, a, b)
  claim has_route(town, closures, day, b)

  prove every route: Route {
    if is_route(town, closures, day, route.junctions, a) { has_route(town, closures, day, b) }
  } by {
    longer = Route { junctions: route.junctions + [b] }
    prove is_route(town, closures, day, longer.junctions, b)
  }
}

// No open street leads out of the marked junctions, so no route does.
proof fn routes_stay_inside(town: Town, closures: [Closure], day: Int, marked: [Bool]) {
  require marked.size == town.junction_count, marked[town.hospital]
  require every position, street in town.streets {
    if is_open(closures, position, day) { marked[street.from] == marked[street.to] }
  }

  claim every a in 0..marked.size {
    if has_route(town, closures, day, a) { marked[a] }
  }
}
