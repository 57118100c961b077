// Neighborhoods that have no route before any request is granted, and the messages that say so.
import ./blame { cut_off_the_same, permits_to_blame }
import ./days { Day, date_text, first_day }
import ./permits { Closure, Docket, Permit, changes }
import ./routes { all_have_routes, are_alike, cut_off_on, first_unsafe_day, has_route, same_routes }
import ./town { Town }

// These neighborhoods have no route even with every street open, which is no permit's fault.
pub data Unreachable { neighborhoods: List<Size> }

pub fn Unreachable.message(self, town: Town) -> Text {
  names = town.neighborhood_names(@neighborhoods)
  "there's no route to the hospital from {names}, even with every street open"
}

// On this day, these issued permits leave these neighborhoods with no route. That's a warning in
// history, and stops the run outside it.
pub data CutOff { day: Day, neighborhoods: List<Size>, permits: List<Permit> }

pub fn CutOff.message(self, town: Town) -> Text {
  ids = @permits.map(permit => permit.id).join(", ")
  names = town.neighborhood_names(@neighborhoods)
  "on {date_text(@day)}, the issued permits ({ids}) already cut off {names}"
}

// Whether it names just the neighborhoods that have no route on this day, and permits that are in
// force then and are enough to cut them off.
spec fn CutOff.holds_on(self, docket: Docket, issued: [Closure], day: Int) -> Bool {
  opaque

  cut_off_the_same(docket.town, @permits.map(permit => permit.closure), issued, day)
    and every permit in @permits {
      docket.issued.has(permit) and permit.closure.first <= day <= permit.closure.last
    }
    and every n, neighborhood in docket.town.neighborhoods {
      @neighborhoods.has(n) == not has_route(docket.town, issued, day, neighborhood.junction)
    }
}

spec fn is_covered(cuts: [CutOff], docket: Docket, issued: [Closure], day: Int) -> Bool {
  all_have_routes(docket.town, issued, day)
    or any cut in cuts { cut.day <= day and cut.holds_on(docket, issued, day) }
}

fn CutOff.names_the_same(self, other: CutOff) -> Bool {
  @neighborhoods == other.neighborhoods and @permits == other.permits
}

// Whether it's true of its own day, and that's the first day outside history to have a cut-off.
pub spec fn CutOff.is_first_outside_history(self, docket: Docket) -> Bool {
  issued = docket.issued.map(permit => permit.closure)
  @holds_on(docket, issued, @day)
    and not docket.is_history(@day)
    and not all_have_routes(docket.town, issued, @day)
    and every day in first_day..@day {
      docket.is_history(day) or all_have_routes(docket.town, issued, day)
    }
}

pub spec fn cuts_off_outside_history(docket: Docket) -> Bool {
  issued = docket.issued.map(permit => permit.closure)
  any day: Day {
    not docket.is_history(day) and not all_have_routes(docket.town, issued, day)
  }
}

pub fn first_outside_history(docket: Docket) -> CutOff? {
  claim (result is not none) == cuts_off_outside_history(docket)
  claim if result is some(cut) { cut.is_first_outside_history(docket) }

  issued = docket.issued_closures()
  day = try first_unsafe_day(docket.town, issued, try docket.history_end())
  cut_off(docket, issued, day)
}

// One for each day that has a cut-off, unless it would name the same as the day before.
pub fn cut_offs(docket: Docket) -> List<CutOff> {
  spec theirs = docket.issued.map(permit => permit.closure)
  claim every day: Day { is_covered(result, docket, theirs, day) }
  claim every cut in result {
    not all_have_routes(docket.town, theirs, cut.day) and cut.holds_on(docket, theirs, cut.day)
  }

  claim every at in 1..result.size {
    result[at - 1].day < result[at].day and not result[at - 1].names_the_same(result[at])
  }

  issued = docket.issued_closures()
  var days = changes(issued)
  days.push(first_day)
  days.sort()
  days.dedup()

  prove every closure in issued { days.has(closure.first) and days.has(closure.last + 1) }

  var cuts = List<CutOff>()
  for at, change in days {
    invariant every day: Day {
      if at == days.size or day < days[at] { is_covered(cuts, docket, issued, day) }
    }

    invariant every cut in cuts { at > 0 and cut.day <= days[at - 1] }
    invariant every cut in cuts {
      not all_have_routes(docket.town, issued, cut.day) and cut.holds_on(docket, issued, cut.day)
    }

    invariant every i in 1..cuts.size {
      cuts[i - 1].day < cuts[i].day and not cuts[i - 1].names_the_same(cuts[i])
    }

    day = Day.of(change) else continue  // A permit may end on the last day there is.

    // A permit has no gaps, so if the latest names the same permits, it lasted until now.
    if cut_off(docket, issued, day) is some(cut)
        and not (cuts.last() is some(latest) and latest.names_the_same(cut)) {
      cuts.push(cut)
    }

    prove is_covered(cuts, docket, issued, day)
    prove every later: Day {
      if day <= later and (at + 1 == days.size or later < days[at + 1]) {
        is_covered(cuts, docket, issued, later)
      }
    } by {
      stays_covered(cuts, docket, issued, day, later)
    }
  }

  cuts
}

fn cut_off(docket: Docket, issued: [Closure], day: Day) -> CutOff? {
  proved require issued == docket.issued.map(permit => permit.closure)
  claim (result is none) == all_have_routes(docket.town, issued, day)
  claim if result is some(cut) { cut.day == day and cut.holds_on(docket, issued, day) }

  neighborhoods = cut_off_on(docket.town, issued, day)
  if neighborhoods.is_empty() { return none }
  CutOff { day, neighborhoods, permits: permits_to_blame(docket, day) }
}

// What's said of one day holds until a permit begins or ends.
proof fn stays_covered(cuts: [CutOff], docket: Docket, issued: [Closure], since: Int, day: Int) {
  require issued == docket.issued.map(permit => permit.closure)
  require since <= day, is_covered(cuts, docket, issued, since), are_alike(issued, since, day)
  claim is_covered(cuts, docket, issued, day)

  prove every cut in cuts {
    if cut.holds_on(docket, issued, since) { cut.holds_on(docket, issued, day) }
  } by {
    still_holds(cut, docket, issued, since, day)
  }
}

proof fn still_holds(cut: CutOff, docket: Docket, issued: [Closure], since: Int, day: Int) {
  require issued == docket.issued.map(permit => permit.closure)
  require cut.holds_on(docket, issued, since), are_alike(issued, since, day)
  claim cut.holds_on(docket, issued, day)

  same_routes(docket.town, issued, since, day)
  same_routes(docket.town, cut.permits.map(permit => permit.closure), since, day)
}
