// The rules, worked out slowly and plainly. Nothing here calls the program's code or the Python.
import time
import ./calendar { Calendar }
import ./permits { Closure, Dates, Docket, Request }
import ./town { Town }

// Each junction's distance to the hospital, or none if it has no open route.
fn distances(town: Town, closed: [Size]) -> List<Int?> {
  var best = List<Int?>.filled(town.junction_count, none)
  best[town.hospital] = 0
  for _ in 0..town.junction_count {
    for position, street in town.streets {
      if closed.has(position) { continue }
      for (near, far) in [(street.from, street.to), (street.to, street.from)] {
        distance = best[near] else continue
        best[far] = min(distance + street.meters, best[far] else Int.max_value())
      }
    }
  }

  best
}

// The extra meters of the neighborhoods that still have a route, and the ones that don't.
pub fn detour(town: Town, closed: [Size]) -> (Int, List<Size>) {
  usual = distances(town, [])
  now = distances(town, closed)
  var meters = 0, cut_off = List<Size>()
  for position, neighborhood in town.neighborhoods {
    if now[neighborhood.junction] is some(longer)
        and usual[neighborhood.junction] is some(shorter) {
      meters += longer - shorter
    } else {
      cut_off.push(position)
    }
  }

  (meters, cut_off)
}

pub fn closed_on(closures: [Closure], day: Int) -> List<Size> {
  covering = closures.filter(closure => closure.first <= day <= closure.last)
  Set.of(covering.map(closure => closure.street)).keys().sorted()
}

pub fn week_meters(town: Town, closures: [Closure], monday: Int) -> Int {
  var meters = 0
  for day in monday..monday + 7 { meters += detour(town, closed_on(closures, day)).0 }
  meters
}

fn week_number(day: Int) -> Int { (day + 3).floor_div(7) }

// Whether every request's window opens in a later week.
pub fn is_history(docket: Docket, day: Int) -> Bool {
  docket.requests.all(request => week_number(day) < week_number(request.earliest))
}

pub fn iso_date(day: Int) -> Text { time.Date.from_day_number(day).text() }

pub fn days_of(closure: Closure) -> List<Int> {
  List.filled_by(closure.last - closure.first + 1, offset => closure.first + offset)
}

// The Monday of each week in which one of the closures has a day, in order.
pub fn mondays_of(closures: [Closure]) -> List<Int> {
  days = closures.flat_map(closure => days_of(closure))
  Set.of(days.map(day => week_number(day) * 7 - 3)).keys().sorted()
}

// With no calendar, every day is a working day.
pub fn works_on(crew: Frozen<Calendar>?, day: Int) -> Bool {
  some(calendar) = crew else return true
  weekday = time.Date.from_day_number(day).weekday()
  calendar.weekdays.any(each => Int(each) + 1 == weekday)
    and not calendar.days_off.any(off => off.first <= day <= off.last)
}

pub fn working_days(crew: Frozen<Calendar>?, first: Int, last: Int) -> Int {
  List.filled_by(last - first + 1, offset => first + offset).count(day => works_on(crew, day))
}

pub fn idles_too_long(crew: Frozen<Calendar>?, first: Int, last: Int) -> Bool {
  some(calendar) = crew else return false
  var in_a_row = 0
  for day in first..=last {
    in_a_row = if works_on(crew, day) { 0 } else { in_a_row + 1 }
    if in_a_row > calendar.max_idle_days { return true }
  }

  false
}

// The job's dates if it starts on this day and works until it's done, if those are allowed.
pub fn dates_from(request: Request, first: Int) -> Closure? {
  if first < request.earliest or not works_on(request.calendar, first) { return none }
  var worked = 0
  for last in first..=request.latest {
    if works_on(request.calendar, last) { worked += 1 }
    if worked < request.days { continue }
    if idles_too_long(request.calendar, first, last) { return none }
    return Closure { street: request.street, first, last }
  }

  none
}

// The closures that stand if these dates are granted.
pub fn standing(docket: Docket, dates: [Closure?]) -> List<Closure> {
  docket.issued.map(permit => permit.closure) + dates.filter_map(granted => granted)
}

// Gives each request in turn the first start whose weeks have no other permit on its street.
pub fn old_dates(docket: Docket) -> Dates {
  var held = docket.issued.map(permit => permit.closure), dates = Dates()
  for request in docket.requests {
    var granted: Closure? = none
    for first in reverse request.earliest..request.latest - request.days + 2 {
      last = first + request.days - 1
      is_free = held.all(
        other => other.street != request.street
          or week_number(other.last) < week_number(first)
          or week_number(other.first) > week_number(last)
      )
      if is_free and detour(docket.town, [request.street]).1.is_empty() {
        granted = Closure { street: request.street, first, last }
      }
    }

    if granted is some(closure) { held.push(closure) }
    dates.push(granted)
  }

  dates
}

// What one more closure adds to the detours, or none if it breaks a rule.
pub fn added_meters(town: Town, limit: Int, others: [Closure], closure: Closure) -> Int? {
  closures = others + [closure]
  for day in closure.first..=closure.last {
    if not detour(town, closed_on(closures, day)).1.is_empty() { return none }
  }

  var added = 0
  for week in week_number(closure.first)..=week_number(closure.last) {
    before = week_meters(town, others, week * 7 - 3)
    after = week_meters(town, closures, week * 7 - 3)
    if after > max(limit, before) { return none }
    added += after - before
  }

  added
}

// Tries every start in the window, up to `longest_wait` days after the first that fits.
pub fn cheapest(
  town: Town,
  limit: Int,
  others: [Closure],
  request: Request,
  longest_wait: Int = Int.max_value(),
) -> Closure? {
  var choices = List<(Int, Int, Int)>()
  for first in request.earliest..=request.latest {
    if choices.first() is some((_, _, soonest)) and first - soonest > longest_wait { break }
    closure = dates_from(request, first) else continue
    meters = added_meters(town, limit, others, closure) else continue
    unshared = days_of(closure).count(day => not closed_on(others, day).has(request.street))
    choices.push((meters, unshared, first))
  }

  (_, _, first) = try choices.min()
  dates_from(request, first)
}

// Each urgent job in turn takes the first start that fits. The ordinary requests get none.
pub fn urgent_dates(docket: Docket) -> Dates {
  var dates = List<Closure?>.filled(docket.requests.size, none)
  for job, request in docket.requests {
    if not request.is_urgent { continue }
    others = standing(docket, dates)
    for first in request.earliest..=request.latest {
      closure = dates_from(request, first) else continue
      if added_meters(docket.town, Int(docket.weekly_detour_limit), others, closure) is not none {
        dates[job] = closure
        break
      }
    }
  }

  dates
}

// Whether the dates keep the first four rules in NOTES.md.
pub fn keeps_rules(docket: Docket, dates: Dates) -> Bool {
  issued = docket.issued.map(permit => permit.closure)
  var closures = copy issued
  for job, request in docket.requests {
    closure = dates[job] else continue
    if dates_from(request, closure.first) != closure { return false }
    closures.push(closure)
  }

  if not detour(docket.town, []).1.is_empty() { return false }
  for monday in mondays_of(closures) {
    for day in monday..monday + 7 {
      if is_history(docket, day) { continue }
      if not detour(docket.town, closed_on(closures, day)).1.is_empty() { return false }
    }

    allowed = max(Int(docket.weekly_detour_limit), week_meters(docket.town, issued, monday))
    if week_meters(docket.town, closures, monday) > allowed { return false }
  }

  true
}

fn placed_count(dates: Dates) -> Size { dates.count(granted => granted is not none) }

// The meters of detour, and then the days of closed streets.
fn cost(docket: Docket, dates: Dates) -> (Int, Int) {
  closures = standing(docket, dates)
  days = Set.of(closures.flat_map(closure => days_of(closure))).keys()
  meters = days.sum(day => detour(docket.town, closed_on(closures, day)).0)
  (meters, days.sum(day => closed_on(closures, day).size))
}

// This job and those that overlap it, directly or through each other, leaving out any longer ones.
fn group_of(dates: Dates, job: Size, closure: Closure) -> List<(Size, Closure)> {
  var group: List<(Size, Closure)> = [(job, closure)]
  for _ in dates {
    for other, granted in dates {
      theirs = granted else continue
      overlaps = group.any(((_, ours)) => ours.first <= theirs.last and theirs.first <= ours.last)
      if overlaps and theirs.last - theirs.first <= closure.last - closure.first {
        _ = group.push_unique((other, theirs))
      }
    }
  }

  group
}

// Fails the test if these jobs could all start earlier by the same number of days, at no more cost.
fn expect_no_needless_wait(docket: Docket, dates: Dates, group: [(Size, Closure)]) {
  var sooner = copy dates
  for days in 1..Int.max_value() {
    for (job, closure) in group {
      if closure.first - days < docket.requests[job].earliest { return }
      sooner[job] = dates_from(docket.requests[job], closure.first - days)
    }

    if group.any(((job, _)) => sooner[job] is none) { continue }
    expect not keeps_rules(docket, sooner) or cost(docket, sooner) > cost(docket, dates)
  }
}

// Whether some job could start more than 56 days sooner, with everything else left where it is.
fn has_long_wait(docket: Docket, dates: Dates) -> Bool {
  for job, request in docket.requests {
    closure = dates[job] else continue
    var sooner = copy dates
    for first in request.earliest..closure.first - 56 {
      sooner[job] = dates_from(request, first)
      if sooner[job] is not none and keeps_rules(docket, sooner) { return true }
    }
  }

  false
}

// Fails the test if a job waits for too long, or for nothing.
pub fn expect_fair_waits(docket: Docket, dates: Dates) {
  expect not has_long_wait(docket, dates)

  // An urgent job can't go earlier, and that's no excuse for the ordinary ones that overlap it.
  ordinary = List.filled_by(dates.size, job => if docket.requests[job].is_urgent {
    none
  } else {
    dates[job]
  })

  for job, granted in dates {
    if granted is some(closure) {
      expect_no_needless_wait(docket, dates, [(job, closure)])
      expect_no_needless_wait(docket, dates, group_of(ordinary, job, closure))
    }
  }
}

// Fails the test unless the dates keep all the rules for them in NOTES.md.
pub fn expect_every_rule(docket: Docket, dates: Dates) {
  expect keeps_rules(docket, dates)
  expect_fair_waits(docket, dates)

  // No job that's left out would fit, and no ordinary one that's placed has better dates.
  (urgent, before) = (urgent_dates(docket), old_dates(docket))
  var has_same_urgent_dates = true
  for job, request in docket.requests {
    if request.is_urgent {
      expect dates[job] == urgent[job]
      if dates[job] != before[job] { has_same_urgent_dates = false }
      if dates[job] is not none { continue }
    }

    var others = copy dates
    others[job] = none
    limit = Int(docket.weekly_detour_limit)
    expect dates[job] == cheapest(docket.town, limit, standing(docket, others), request, 56)
  }

  if has_same_urgent_dates and keeps_rules(docket, before) {
    expect placed_count(dates) >= placed_count(before)
  }
}

// Tries every combination of dates. Returns the fewest requests that have to be left out, which
// ones those are if earlier applicants come first, and the least detour that the rest can add.
pub fn optimum(
  town: Town,
  limit: Int,
  others: [Closure],
  requests: [Request],
) -> (Int, List<Bool>, Int) {
  request = requests.first() else return (0, [], 0)
  skipping = optimum(town, limit, others, requests[1..])
  var best = (skipping.0 + 1, [true] + skipping.1, skipping.2)
  for first in request.earliest..=request.latest {
    closure = dates_from(request, first) else continue
    meters = added_meters(town, limit, others, closure) else continue
    rest = optimum(town, limit, others + [closure], requests[1..])
    best = min(best, (rest.0, [false] + rest.1, meters + rest.2))
  }

  best
}
