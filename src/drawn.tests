// Random dockets for testing the whole command. They're crowded, so that most have jobs that share
// a street or get in each other's way, and all their names differ, so that a mix-up shows.
import random { Rng }
import ./calendar { Calendar, DaysOff, Weekday }
import ./days { first_day, last_day }
import ./permits { Closure, Docket, Permit, Request }
import ./samples { march }
import ./town { Neighborhood, Street, Town }

// Names of different widths, in no particular order.
fn draw_names(edit rng: Rng, prefix: Str, count: Size) -> List<Text> {
  var names = List.filled_by(count, number => "{prefix}{number}{"x".repeat(rng.below(8))}")
  rng.shuffle(edit names)
  names
}

// A tree with a few more streets, which may be loops or run beside others. Now and then, the last
// junction is joined only to itself.
fn draw_town(edit rng: Rng) -> Town {
  junction_count = rng.between(3, 5)
  var ends = List.filled_by(junction_count - 1, junction => (junction + 1, rng.below(junction + 1)))
  if rng.chance(0.15) {
    ends[junction_count - 2] = (junction_count - 1, junction_count - 1)
  }

  ends.push((0, 1))
  for _ in 0..rng.between(1, 3) {
    ends.push((rng.below(junction_count), rng.below(junction_count)))
  }

  rng.shuffle(edit ends)
  var streets = List<Street>()
  for at, name in draw_names(edit rng, "Street ", ends.size) {
    streets.push(Street { name, from: ends[at].0, to: ends[at].1, meters: u32(rng.between(1, 9)) })
  }

  neighborhood_count = if rng.chance(0.05) { 0 } else { rng.between(1, 4) }
  neighborhoods = draw_names(edit rng, "N", neighborhood_count)
    .map(name => Neighborhood { name, junction: rng.below(junction_count) })
  Town { junction_count, hospital: rng.below(junction_count), streets, neighborhoods }
}

// Any weekdays in any order, and a few days off in the `span` days from `start`, which may overlap.
pub fn draw_calendar(edit rng: Rng, start: Int, span: Int) -> Frozen<Calendar> {
  weekdays = rng.sample(Weekday.all, rng.between(if rng.chance(0.7) { 4 } else { 1 }, 7))
  days_off = List.filled_by(rng.below(5), _ => {
    first = start + rng.below(span)
    length = rng.below(if rng.chance(0.7) { 2 } else { span / 3 })
    DaysOff { first, last: min(first + length, last_day) }
  })

  max_idle_days = if rng.chance(0.3) { Int.max_value() } else { rng.below(8) }
  Frozen.of(Calendar("C{rng.below(1_000_000_000)}", weekdays, days_off, max_idle_days))
}

pub fn draw_docket(edit rng: Rng) -> Docket {
  town = draw_town(edit rng)

  // The weeks lie at either end of the calendar, around day 0, or over a leap day.
  start = [first_day, -12, march(356), last_day - 27][rng.below(4)]
  issued = draw_names(edit rng, "P", rng.below(4)).map(id => {
    first = start + rng.below(20)
    street = rng.below(town.streets.size)
    Permit { id, closure: Closure { street, first, last: first + rng.below(9) } }
  })

  requests = draw_names(edit rng, "R", rng.below(9)).map(id => {
    (days, earliest) = (rng.between(1, 9), start + rng.below(14))
    latest = max(earliest, earliest + days - 1 + rng.between(-1, 6))
    Request { id, street: rng.below(town.streets.size), days, earliest, latest }
  })

  Docket { town, weekly_detour_limit: u64(rng.below(40)), issued, requests }
}

// Gives most of the jobs one of two calendars, whose days off lie in the `span` days from `start`.
pub fn with_calendars(edit rng: Rng, take docket: Docket, start: Int, span: Int) -> Docket {
  crews = List.filled_by(2, _ => draw_calendar(edit rng, start, span))
  for edit request in docket.requests {
    if rng.chance(0.8) { request.calendar = crews[rng.below(2)] }
  }

  docket
}

// Makes about two jobs in five urgent.
pub fn with_urgent_jobs(edit rng: Rng, take docket: Docket) -> Docket {
  for edit request in docket.requests { request.is_urgent = rng.chance(0.4) }
  docket
}

// Some windows are longer than `draw_docket` made them, to leave room for idle days.
pub fn draw_docket_with_calendars(edit rng: Rng) -> Docket {
  var docket = draw_docket(edit rng)
  for edit request in docket.requests {
    request.latest = min(request.latest + rng.below(12), last_day)
  }

  start = docket.requests.map(request => request.earliest).min() else return docket
  with_calendars(edit rng, docket, start, min(28, last_day - start + 1))
}

// Permits that nearly always cut off a neighborhood, since they all begin within two days. There's
// often more than one set of streets to blame.
pub fn draw_blocked_docket(edit rng: Rng) -> Docket {
  town = draw_town(edit rng)
  issued = draw_names(edit rng, "P", rng.between(4, 12)).map(id => {
    first = march(if rng.chance(0.8) { 1 } else { 2 })
    street = rng.below(town.streets.size)
    Permit { id, closure: Closure { street, first, last: first + rng.below(2) } }
  })

  Docket { town, weekly_detour_limit: 0, issued, requests: [] }
}

// The permits mostly cut off a neighborhood in the week of March 1, and some last past its end. The
// first window opens in that week or the next.
pub fn draw_docket_with_history(edit rng: Rng) -> Docket {
  var docket = draw_blocked_docket(edit rng)
  for edit permit in docket.issued { permit.closure.last = permit.closure.last + rng.below(9) }
  docket.requests = draw_names(edit rng, "R", rng.between(1, 4)).map(id => {
    (days, earliest) = (rng.between(1, 5), march(rng.between(7, 14)))
    Request { id, street: rng.below(docket.town.streets.size), days, earliest, latest: march(21) }
  })

  Docket { ..docket, weekly_detour_limit: u64(rng.below(40)) }
}

// Permits that begin and end all through four weeks, in no order. A window opens in the next week.
pub fn draw_docket_with_long_history(edit rng: Rng) -> Docket {
  town = draw_town(edit rng)
  start = [first_day, -12, last_day - 32][rng.below(3)]
  issued = draw_names(edit rng, "P", rng.between(4, 16)).map(id => {
    first = start + rng.below(26)
    last = min(first + rng.below(12), start + 25)
    Permit { id, closure: Closure { street: rng.below(town.streets.size), first, last } }
  })

  request = Request { id: "R", street: 0, days: 1, earliest: start + 30, latest: start + 32 }
  Docket { town, weekly_detour_limit: u64(rng.below(40)), issued, requests: [request] }
}
