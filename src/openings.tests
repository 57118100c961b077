import random
import ./drawn { draw_calendar }
import ./model
import ./samples { SmallDocket, closed_in_march, march, millbrook }
import ./samples { hill_road, mill_bridge, north_bridge, orchard_close }
import ./samples { off_in_march, weekday_crew }

// A day with Mill Bridge closed costs 800 meters, and one with Hill Road closed costs 500.
fn in_millbrook(street: Size, days: Int, others: [Closure], limit: Int = 99_999) -> Closure? {
  var meter = Meter(millbrook().town)
  request = Request { id: "R", street, days, earliest: march(1), latest: march(28) }
  AllowedDates(request).beside(others, limit).cheapest(edit meter)
}

test "a job takes the earliest dates that keep a route open" {
  expect in_millbrook(mill_bridge, 5, []) == closed_in_march(mill_bridge, 1, 5)
  expect in_millbrook(mill_bridge, 5, [closed_in_march(north_bridge, 5, 6)])
    == closed_in_march(mill_bridge, 7, 11)
  expect in_millbrook(orchard_close, 1, []) is none
}

test "a job waits to share a closure, even where that saves no detour" {
  street = each(mill_bridge, north_bridge)
  expect in_millbrook(street, 3, [closed_in_march(street, 20, 24)])
    == closed_in_march(street, 20, 22)
}

test "a week may reach the limit, but not pass it" {
  expect in_millbrook(mill_bridge, 5, [], limit: 4000) == closed_in_march(mill_bridge, 1, 5)
  expect in_millbrook(mill_bridge, 5, [], limit: 3999) == closed_in_march(mill_bridge, 4, 8)
  expect in_millbrook(mill_bridge, 5, [], limit: 2399) is none
}

test "a week that's already over the limit only takes jobs that add nothing" {
  others = [closed_in_march(hill_road, 1, 7)]
  expect in_millbrook(hill_road, 2, others, limit: 1600) == closed_in_march(hill_road, 1, 2)
  expect in_millbrook(mill_bridge, 2, others, limit: 1600) == closed_in_march(mill_bridge, 8, 9)
}

test "a job that's longer than its window has no dates" {
  expect in_millbrook(north_bridge, 28, []) == closed_in_march(north_bridge, 1, 28)
  expect in_millbrook(north_bridge, each(29, Int.max_value()), []) is none
}

test "a window may cover the whole calendar" {
  var meter = Meter(millbrook().town)
  request = Request { id: "R", street: mill_bridge, days: 2, earliest: -719_162, latest: 2_932_896 }
  last_days = Closure { street: mill_bridge, first: 2_932_895, last: 2_932_896 }
  expect AllowedDates(request).beside([last_days], 9999).cheapest(edit meter) == last_days
}

test "the cheapest dates are the model's" (small: SmallDocket) {
  docket = small.docket()
  var meter = Meter(docket.town), others = docket.issued_closures()
  for request in docket.requests {
    found = AllowedDates(request).beside(others, docket.weekly_detour_limit).cheapest(edit meter)
    expect found == model.cheapest(docket.town, Int(docket.weekly_detour_limit), others, request)
    if found is some(closure) { others.push(closure) }
  }
}

test "the starts that are skipped in a long window are never the best" {
  town = millbrook().town
  var meter = Meter(town), rng = random.new(1), with_gaps = 0
  for _ in 0..100 {
    others = List.filled_by(2, _ => {
      first = rng.below(150)
      Closure { street: rng.below(8), first, last: first + rng.below(120) }
    })

    days = rng.between(1, if rng.chance(0.5) { 12 } else { 60 })
    request = Request { id: "R", street: rng.below(8), days, earliest: rng.below(7), latest: 220 }
    limit = rng.below(12_000)
    var openings = AllowedDates(request).beside(others, limit)
    expect openings.cheapest(edit meter) == model.cheapest(town, limit, others, request)
    if openings.choices.size <= request.latest - days + 1 - request.earliest { with_gaps += 1 }

    openings.limit_wait(edit meter)
    expect openings.cheapest(edit meter) == model.cheapest(town, limit, others, request, 56)
  }

  expect with_gaps > 80
}

test "with a calendar too, the starts that are skipped are never the best" {
  set_time_limit(120s)
  town = millbrook().town
  var meter = Meter(town), rng = random.new(2), placed = 0
  for _ in 0..150 {
    others = List.filled_by(rng.below(3), _ => {
      first = rng.below(250)
      Closure { street: rng.below(8), first, last: first + rng.below(150) }
    })

    request = Request {
      id: "R",
      street: rng.below(8),
      days: rng.between(1, if rng.chance(0.6) { 8 } else { 40 }),
      earliest: rng.below(7),
      latest: 320,
      calendar: draw_calendar(edit rng, 0, 320),
    }

    limit = rng.below(12_000)
    var openings = AllowedDates(request).beside(others, limit)
    expect openings.cheapest(edit meter) == model.cheapest(town, limit, others, request)
    if openings.has_any(edit meter) { placed += 1 }
    expect AllowedDates(request).first()
      == model.days_of(request.window()).filter_map(day => model.dates_from(request, day)).first()

    openings.limit_wait(edit meter)
    expect openings.cheapest(edit meter) == model.cheapest(town, limit, others, request, 56)
  }

  expect placed > 60
}

test "the one week in centuries that has no day off is found, among a few dozen starts" {
  // All Wednesdays but one are off, and the job can't span a weekend.
  wednesdays = List.filled_by(10_000, week => off_in_march(3 + 7 * week, 3 + 7 * week))
  crew = weekday_crew(wednesdays.filter(off => off.first != march(42_003)), max_idle_days: 1)
  request = Request {
    id: "R",
    street: mill_bridge,
    days: each(3, 5),
    earliest: march(1),
    latest: march(70_000),
    calendar: crew,
  }

  var meter = Meter(millbrook().town)
  openings = AllowedDates(request).beside([], 9999)
  expect openings.cheapest(edit meter)
    == closed_in_march(mill_bridge, 42_001, 42_000 + request.days)
  expect openings.choices.size < 60
}

test "the first dates that fit are found for a job of years, between long shutdowns" {
  town = millbrook().town
  var meter = Meter(town), rng = random.new(3), placed = 0
  for _ in 0..100 {
    days_off = List.filled_by(12, _ => {
      first = rng.below(4000)
      off_in_march(first, first + rng.below(if rng.chance(0.3) { 90 } else { 3 }))
    })

    request = Request {
      id: "R",
      street: mill_bridge,
      days: rng.between(200, 600),
      earliest: march(1),
      latest: march(4000),
      calendar: weekday_crew(days_off, max_idle_days: 10),
    }

    others = List.filled_by(2, _ => {
      first = rng.below(3000)
      closed_in_march([north_bridge, hill_road][rng.below(2)], first, first + rng.below(400))
    })

    var openings = AllowedDates(request).beside(others, 6000)
    found = openings.first_fit(edit meter)
    openings.choices = model.days_of(request.window()).filter_map(day => request.closure_from(day))
    expect found == openings.first_fit(edit meter)
    expect AllowedDates(request).first() == openings.choices.first()
    if found is not none { placed += 1 }
  }

  expect placed > 40
}
