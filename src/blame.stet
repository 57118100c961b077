// Which issued permits are behind a cut-off, so that a clerk can tell whom to call.
import ./days { Day }
import ./permits { Closure, Docket, Permit, is_open }
import ./routes { cut_off_on, has_route, reachable_junctions, routes_survive }
import ./town { Town }

pub spec fn cut_off_the_same(town: Town, these: [Closure], those: [Closure], day: Int) -> Bool {
  every neighborhood in town.neighborhoods {
    has_route(town, these, day, neighborhood.junction)
      == has_route(town, those, day, neighborhood.junction)
  }
}

spec fn reopening(closures: [Closure], street: Int) -> [Closure] {
  closures.filter(closure => closure.street != street)
}

// Whether reopening this street would give a route to a neighborhood that has none.
spec fn is_needed(town: Town, closures: [Closure], day: Int, street: Int) -> Bool {
  any neighborhood in town.neighborhoods {
    has_route(town, reopening(closures, street), day, neighborhood.junction)
      and not has_route(town, closures, day, neighborhood.junction)
  }
}

pub fn permits_to_blame(docket: Docket, day: Day) -> List<Permit> {
  // Their streets are enough to cut off the same neighborhoods, and with any one open they aren't.
  spec issued = docket.issued.map(permit => permit.closure)
  claim cut_off_the_same(docket.town, result.map(permit => permit.closure), issued, day)
  claim every named in result {
    is_needed(docket.town, result.map(permit => permit.closure), day, named.closure.street)
  }

  // They're all the permits that are in force on those streets, and no others.
  claim every permit: Permit {
    result.has(permit)
      == (docket.issued.has(permit)
        and permit.closure.first <= day <= permit.closure.last
        and any named in result { named.closure.street == permit.closure.street })
  }

  blamed = closures_to_blame(docket.town, docket.issued_closures(), day)
  streets = Set.of(blamed.map(closure => closure.street))
  named = docket.issued.filter(
    permit => permit.closure.first <= day <= permit.closure.last
      and streets.has(permit.closure.street)
  )

  spec theirs = named.map(permit => permit.closure)
  proof routes_survive(docket.town, blamed, theirs, day)
  proof routes_survive(docket.town, theirs, blamed, day)
  prove every closure in blamed { is_needed(docket.town, theirs, day, closure.street) } by {
    stays_needed(docket.town, blamed, theirs, day, closure.street)
  }

  named
}

// One closure for each street to blame. Several sets of streets may each be enough, so they're set
// aside in the town's order.
fn closures_to_blame(town: Town, closures: [Closure], day: Day) -> List<Closure> {
  claim cut_off_the_same(town, result, closures, day)
  claim every closure in result {
    closure.first <= day <= closure.last
      and not is_open(closures, closure.street, day)
      and is_needed(town, result, day, closure.street)
  }

  cut_off = cut_off_on(town, closures, day)
  in_force = closures.filter(closure => closure.first <= day <= closure.last)
  var streets = in_force.map(closure => closure.street)
  streets.sort()
  streets.dedup()

  var blamed = streets.map(street => Closure { street, first: day, last: day })
  prove every street: Int {
    is_open(closures, street, day) == is_open(blamed, street, day)
  }

  for at, street in streets {
    invariant cut_off_the_same(town, blamed, closures, day)
    invariant every closure in blamed {
      closure.first <= day <= closure.last
        and not is_open(closures, closure.street, day)
        and (streets[at..].has(closure.street) or is_needed(town, blamed, day, closure.street))
    }

    rest = blamed.filter(closure => closure.street != street)
    reached = reachable_junctions(town, rest, day)
    if cut_off.any(n => reached[town.neighborhoods[n].junction]) { continue }
    proof routes_survive(town, blamed, rest, day)
    prove every other: Int {
      if is_needed(town, blamed, day, other) { is_needed(town, rest, day, other) }
    } by {
      stays_needed(town, blamed, rest, day, other)
    }

    blamed = rest
  }

  blamed
}

// A street that's needed stays so when others are set aside.
proof fn stays_needed(town: Town, more: [Closure], fewer: [Closure], day: Int, street: Int) {
  require is_needed(town, more, day, street), cut_off_the_same(town, more, fewer, day)
  require every other: Int {
    if is_open(more, other, day) { is_open(fewer, other, day) }
  }

  claim is_needed(town, fewer, day, street)

  routes_survive(town, reopening(more, street), reopening(fewer, street), day)
}
