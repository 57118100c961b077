import ./calendar { Calendar }
import ./days { Day }
import ./drawn { with_calendars, with_urgent_jobs }
import ./model
import ./office { old_dates }
import ./permits { Permit, Request }
import ./planner { default_rounds }
import ./samples { closed_in_march, march, millbrook, millbrook_with, off_in_march }
import ./samples { urgently, weekday_crew }
import ./samples { hill_road, hospital_road, mill_bridge, north_bridge, quarry_lane }
import ./town { Street }

fn found(docket: Docket, rounds: Size = default_rounds) -> Dates {
  find_dates(docket, old_dates(docket), rounds)
}

// With nothing else closed, a few rounds are enough.
fn found_for(requests: List<Request>, rounds: Size = 100) -> Dates {
  found(millbrook_with(requests), rounds)
}

fn in_march(street: Size, days: Int, earliest: Int, latest: Int) -> Request {
  Request { id: "R", street, days, earliest: march(earliest), latest: march(latest) }
}

fn with_no_deadline(street: Size, days: Int, earliest: Int) -> Request {
  Request { id: "R", street, days, earliest: march(earliest), latest: last_day }
}

fn on_weekdays(request: Request) -> Request { Request { ..request, calendar: weekday_crew() } }

fn beside_permit(closure: Closure, requests: List<Request>, limit: u64 = 6000) -> Docket {
  millbrook_with(requests, issued: [Permit { id: "P", closure }], limit)
}

test "a flexible job makes way for a later applicant who has no choice" {
  requests: List<Request> = [in_march(mill_bridge, 5, 1, 14), in_march(north_bridge, 4, 1, 4)]
  expect found_for(requests, rounds: 0) == [closed_in_march(mill_bridge, 1, 5), none]
  expect found_for(requests)
    == [closed_in_march(mill_bridge, 5, 9), closed_in_march(north_bridge, 1, 4)]
}

test "if only one of two jobs can go ahead, it's the earlier applicant's" {
  mill = in_march(mill_bridge, 5, 1, 5)
  north = in_march(north_bridge, 5, 1, 5)
  expect found_for([mill, north]) == [closed_in_march(mill_bridge, 1, 5), none]
  expect found_for([north, mill]) == [closed_in_march(north_bridge, 1, 5), none]
}

test "two jobs go ahead in place of one" {
  north = in_march(north_bridge, 5, 1, 5)
  shared = closed_in_march(north_bridge, 1, 5)
  expect found_for([in_march(mill_bridge, 5, 1, 5), north, north]) == [none, shared, shared]
}

test "the old module's dates are kept if the cheapest ones would shut a job out" {
  // The first job would rather share P-7's closure, from the 8th to the 14th. But that leaves no
  // day for the second, and with no rounds there's no rearrangement to find the way back.
  requests: List<Request> = [in_march(hill_road, 7, 8, 21), in_march(quarry_lane, 2, 13, 14)]
  docket = Docket { ..millbrook(), requests }
  expect found(docket, rounds: 0)
    == [closed_in_march(hill_road, 15, 21), closed_in_march(quarry_lane, 13, 14)]
}

test "jobs with no deadline that are cheaper together don't wait for years" {
  requests: List<Request> = [
    with_no_deadline(mill_bridge, 4, 2),
    with_no_deadline(mill_bridge, 1, 11),
    with_no_deadline(hospital_road, 3, 3),
  ]

  // A day earlier, all of their 6,500 meters would fall in one week, which is over the limit.
  expect found(millbrook_with(requests)) == [
    closed_in_march(mill_bridge, 12, 15),
    closed_in_march(mill_bridge, 12, 12),
    closed_in_march(hospital_road, 12, 14),
  ]
}

test "jobs with no deadline don't creep back from the far future a day at a time" {
  requests: List<Request> = [
    with_no_deadline(mill_bridge, 3, 96),
    with_no_deadline(mill_bridge, 1, 48),
    with_no_deadline(hill_road, 1, 87),
    with_no_deadline(hill_road, 2, 155),
    with_no_deadline(hospital_road, 2, 142),
    with_no_deadline(hill_road, 3, 11),
  ]

  expect found(millbrook_with(requests))
    .all(granted => granted is some(closure) and closure.last <= march(162))
}

test "with no deadlines, the work is still done as soon as taking turns would do it" {
  var rng = random.new(3)
  for _ in 0..40 {
    // The permit lasts for a week, or until further notice.
    last = if rng.chance(0.5) { march(14) } else { last_day }
    closure = Closure { street: rng.below(8), first: march(8), last }
    requests = List.filled_by(rng.between(3, 25), _ => Request {
      ..with_no_deadline(rng.below(8), rng.between(1, 4), rng.between(1, 200)),
      latest: last_day - rng.between(7, 1000),
    })

    dates = found(beside_permit(closure, requests))

    // Once every window is open, a job never needs more than its own days and a quiet week or two.
    all_done = march(200) + requests.sum(request => request.days + 14)
    expect dates.filter_map(granted => granted).all(granted => granted.last <= all_done)
  }
}

test "the longest wait costs no job its place" {
  // With no rounds, the second job only gets in because the first leaves to share the permit's
  // closure. When the first is brought back, it has to go around the second.
  requests: List<Request> = [with_no_deadline(mill_bridge, 5, 1), in_march(north_bridge, 4, 1, 4)]
  docket = beside_permit(closed_in_march(mill_bridge, 3000, 3004), requests)
  expect found(docket, rounds: 0)
    == [closed_in_march(mill_bridge, 5, 9), closed_in_march(north_bridge, 1, 4)]
}

test "jobs that can't both wait for a permit's closure share one of their own" {
  // The bridge adds less detour while Hospital Road is closed, but only the second job may wait.
  requests: List<Request> = [
    with_no_deadline(mill_bridge, 4, 2),
    with_no_deadline(mill_bridge, 3, 50),
  ]

  docket = beside_permit(closed_in_march(hospital_road, 95, 104), requests)
  expect found(docket)
    == [closed_in_march(mill_bridge, 49, 52), closed_in_march(mill_bridge, 50, 52)]
}

test "jobs whose moves undo each other's still end with no long or needless wait" {
  // The first job may only wait for the permit while the second is in its way. The second then
  // follows it, which opens the early dates again.
  requests: List<Request> = [
    in_march(hospital_road, 8, 13, 181),
    in_march(mill_bridge, 11, 22, 181),
  ]

  closure = closed_in_march(hospital_road, 77, 102)
  docket = beside_permit(closure, requests, limit: 8700)
  dates = found(docket, each(0, default_rounds))
  expect dates.all(granted => granted is not none) and model.keeps_rules(docket, dates)
  model.expect_fair_waits(docket, dates)
}

test "a job waits for Monday, unless its window makes it span a weekend" {
  expect found_for([on_weekdays(in_march(mill_bridge, 3, 4, 21))])
    == [closed_in_march(mill_bridge, 8, 10)]
  expect found_for([on_weekdays(in_march(mill_bridge, 3, 4, 9))])
    == [closed_in_march(mill_bridge, 4, 8)]
}

test "a street that's idle over the weekend still keeps the other bridge open" {
  deck = on_weekdays(in_march(mill_bridge, 2, 5, 8))
  expect found_for([deck, in_march(north_bridge, 1, 6, 7)])
    == [closed_in_march(mill_bridge, 5, 8), none]
}

// Seven single days off in each of these years, and perhaps a fortnight in each winter.
fn draw_holidays(edit rng: random.Rng, years: Int) -> Frozen<Calendar> {
  var days_off =
    List.filled_by(7 * years, at => 52 * at + rng.below(52)).map(day => off_in_march(day, day))
  if rng.chance(0.7) { return weekday_crew(days_off, max_idle_days: 4) }
  days_off.append(List.filled_by(years, year => off_in_march(365 * year + 294, 365 * year + 307)))
  weekday_crew(days_off, max_idle_days: 20)
}

test "jobs that are cheapest beyond the last holiday are planned in time, however far that is" {
  set_time_limit(120s)
  var rng = random.new(13)
  for _ in 0..60 {
    crews = List.filled_by(2, _ => draw_holidays(edit rng, rng.between(1, [5, 60][rng.below(2)])))
    streets = List.filled_by(rng.between(1, 3), _ => rng.below(8))
    requests = List.filled_by(rng.between(4, 10), _ => Request {
      ..with_no_deadline(streets[rng.below(streets.size)], 5 * rng.between(1, 24), 1),
      calendar: if rng.chance(0.9) { crews[rng.below(5) / 4] } else { none },
    })

    dates = found(millbrook_with(requests, limit: 20_000), rounds: 40)

    // Taking turns, a job needs less than twice its days, and the longest wait.
    all_done = march(1) + requests.sum(request => 2 * request.days + 56)
    expect dates.all(granted => granted is some(closure) and closure.last <= all_done)
  }
}

test "an urgent job makes way for nobody, not even a later urgent one that has no choice" {
  north = Request { ..in_march(north_bridge, 4, 1, 4), is_urgent: each(false, true) }
  expect found_for([urgently(in_march(mill_bridge, 5, 1, 14)), north])
    == [closed_in_march(mill_bridge, 1, 5), none]
}

test "an urgent job still waits for a route, and for room in the week" {
  docket = beside_permit(closed_in_march(each(north_bridge, hospital_road), 1, 7), [
    urgently(with_no_deadline(mill_bridge, 2, 3)),
  ])

  expect found(docket) == [closed_in_march(mill_bridge, 8, 9)]
}

test "beside an urgent job, the old module's dates are still kept if others would shut a job out" {
  requests: List<Request> = [
    urgently(in_march(north_bridge, 1, 1, 21)),
    in_march(hill_road, 7, 8, 21),
    in_march(quarry_lane, 2, 13, 14),
  ]

  docket = Docket { ..millbrook(), requests }
  expect found(docket, rounds: 0) == old_dates(docket)
}

// Jobs in the first three weeks of March that are in nobody's way, as they're on a street that
// leads nowhere.
fn with_bystanders(docket: Docket, count: Size) -> Docket {
  var busier = docket
  street = docket.town.streets.size
  busier.town.streets.push(Street { name: "Loop", from: 0, to: 0, meters: 1 })
  for number in 0..count {
    busier.requests.push(in_march(street, 1, 1 + number % 21, 21))
  }

  busier
}

test "a job isn't turned down for offering more dates" {
  // Quarry Lane can only close before the permit begins, and only if the other job makes way.
  latest = each(march(21), last_day)
  closure = Closure { street: hill_road, first: march(22), last: last_day }
  quarry = Request { id: "R", street: quarry_lane, days: 14, earliest: march(1), latest }
  requests: List<Request> = [in_march(hill_road, 5, 8, 21), quarry]
  busy = with_bystanders(beside_permit(closure, requests), 100)
  expect found(busy).first_items(2)
    == [closed_in_march(hill_road, 15, 19), closed_in_march(quarry_lane, 1, 14)]
}

// Permits that close Hill Road and Mill Bridge from `first` to `last`, in up to a dozen stages.
fn blocking(edit rng: random.Rng, first: Day, last: Day) -> List<Permit> {
  var permits = List<Permit>()
  stage = (last - first) / rng.between(1, 12) + 1
  for day in first..=last by stage {
    for street in [hill_road, mill_bridge] {
      closure = Closure { street, first: day, last: min(day + stage - 1, last) }
      permits.push(Permit { id: "P", closure })
    }
  }

  permits
}

test "days that the issued permits rule out cost no job its place, however many there are" {
  set_time_limit(120s)
  var rng = random.new(5)
  for _ in 0..40 {
    first = march(0) - 10.pow(rng.between(1, 5))
    last = march(22) + 10.pow(rng.between(1, 6))
    issued = blocking(edit rng, first, march(0)) + blocking(edit rng, march(22), last)

    // Quarry Lane and North Bridge can only close in the three weeks between those permits.
    var usable = List<Request>(), offered = List<Request>()
    for (street, other_way) in [(hill_road, quarry_lane), (mill_bridge, north_bridge)] {
      in_the_way = in_march(street, rng.between(1, 5), rng.between(4, 10), 21)
      blocked = in_march(other_way, rng.between(11, 18), 1, 21)
      usable.extend([in_the_way, blocked])
      offered.extend([in_the_way, Request { ..blocked, earliest: first, latest: last }])
    }

    docket = millbrook_with(offered, issued, limit: 99_999)
    busy = with_bystanders(docket, 60)
    expect found(busy).count(granted => granted is none)
      == model.optimum(docket.town, 99_999, [], usable).0
  }
}

test "a job of two million days is placed at once" {
  expect found(millbrook_with([with_no_deadline(mill_bridge, 2_000_000, 1)]))
    == [closed_in_march(mill_bridge, 1, 2_000_000)]
}

test "years of expired permits don't hold up the groups that are brought forward" {
  var rng = random.new(6)
  issued = List.filled_by(16_000, age => Permit {
    id: "P",
    closure: closed_in_march(hill_road, -age, -age),
  })

  requests = List.filled_by(200, _ => {
    earliest = rng.between(8, 1000)
    in_march(rng.below(8), rng.between(1, 15), earliest, earliest + 400)
  })

  docket = millbrook_with(requests, issued, limit: 20_000)
  expect found(docket, rounds: 0).all(granted => granted is not none)
}

// Jobs that share streets and block each other, with permits that are worth a long wait.
fn draw_patient_docket(edit rng: random.Rng) -> Docket {
  streets = [mill_bridge, north_bridge, hill_road, quarry_lane]
  issued = List.filled_by(2, at => {
    first = rng.between(50, 130)
    Permit { id: "P", closure: closed_in_march(streets[2 * at + rng.below(2)], first, first + 9) }
  })

  requests = List.filled_by(5, _ => {
    (days, earliest) = (rng.between(1, 12), rng.between(1, 40))
    latest = if rng.chance(0.3) { earliest + days + rng.below(5) } else { 150 }
    in_march(streets[rng.below(4)], days, earliest, latest)
  })

  millbrook_with(requests, issued, limit: u64(rng.between(3000, 9000)))
}

// Judges the dates for `count` dockets. Unless `rounds` is given, each gets up to 19, at random.
fn expect_every_rule_on<E>(
  seed: Int,
  count: Int,
  rounds: Size? = none,
  draw: fn(edit random.Rng) -> Docket fails E,
) {
  var rng = random.new(seed)
  for _ in 0..count {
    docket = draw(edit rng)
    model.expect_every_rule(docket, found(docket, rounds else rng.below(20)))
  }
}

test "every rule holds in windows that are long enough for shifts to be skipped" {
  set_time_limit(120s)
  expect_every_rule_on(seed: 4, count: 60, rounds: 30, draw: rng => {
    first = rng.between(1, 150)
    closure = closed_in_march(rng.below(8), first, first + rng.below(90))
    limit = u64(rng.between(4000, 14_000))
    requests = List.filled_by(5, _ => {
      street = [hospital_road, mill_bridge, hill_road][rng.below(3)]
      in_march(street, rng.between(1, 5), rng.between(1, 60), 250)
    })

    beside_permit(closure, requests, limit)
  })
}

test "no job could start more than 56 days sooner, however the others end up" {
  set_time_limit(120s)
  expect_every_rule_on(seed: 7, count: 60, draw: draw_patient_docket)
}

test "every rule holds for jobs with calendars, alone and in groups" {
  set_time_limit(120s)
  expect_every_rule_on(seed: 8, count: 100, draw: rng => {
    docket = draw_patient_docket(edit rng)
    with_calendars(edit rng, docket, march(1), 150)
  })
}

test "every rule holds for urgent jobs, and for those around them" {
  set_time_limit(120s)
  expect_every_rule_on(seed: 10, count: 100, draw: rng => {
    docket = with_urgent_jobs(edit rng, draw_patient_docket(edit rng))
    if rng.chance(0.5) { with_calendars(edit rng, docket, march(1), 150) } else { docket }
  })
}

test "withdrawing any ordinary request leaves every urgent job as it was" {
  var rng = random.new(11)
  for _ in 0..60 {
    var docket = with_urgent_jobs(edit rng, draw_patient_docket(edit rng))
    var dates = found(docket, rounds: 20)
    while docket.requests.find_where(request => not request.is_urgent) is some(withdrawn) {
      _ = docket.requests.remove(withdrawn)
      _ = dates.remove(withdrawn)
      now = found(docket, rounds: 20)
      for job, request in docket.requests { expect not request.is_urgent or now[job] == dates[job] }
    }
  }
}

// Jobs in the first three weeks of March, whose windows have only a few days to spare.
fn draw_crowded_docket(
  edit rng: random.Rng,
  jobs: Size,
  least_spare: Int = 0,
  most_spare: Int = 4,
) -> Docket {
  requests = List.filled_by(jobs, _ => {
    (days, earliest) = (rng.between(1, 5), rng.between(1, 8))
    in_march(
      rng.below(8),
      days,
      earliest,
      earliest + days - 1 + rng.between(least_spare, most_spare),
    )
  })

  millbrook_with(requests, limit: u64(rng.between(2000, 9000)))
}

fn meters_in_three_weeks(docket: Docket, closures: [Closure]) -> Int {
  [1, 8, 15].sum(monday => model.week_meters(docket.town, closures, march(monday)))
}

// Fails the test unless the search leaves out the same ordinary jobs as the best combination of
// their dates, and adds as little detour to that of the urgent ones.
fn expect_best_dates(docket: Docket) {
  dates = found(docket)
  var ordinary = List<Request>(), is_left_out = List<Bool>()
  for job, request in docket.requests {
    if request.is_urgent { continue }
    ordinary.push(request)
    is_left_out.push(dates[job] is none)
  }

  urgent = model.standing(docket, model.urgent_dates(docket))
  added = meters_in_three_weeks(docket, model.standing(docket, dates))
    - meters_in_three_weeks(docket, urgent)
  expect (is_left_out.count(is_out => is_out), is_left_out, added)
    == model.optimum(docket.town, Int(docket.weekly_detour_limit), urgent, ordinary)
}

test "crowded dockets get the best dates that any combination gives" {
  set_time_limit(120s)
  var rng = random.new(2)
  for _ in 0..200 { expect_best_dates(draw_crowded_docket(edit rng, jobs: 5)) }
}

test "crowded dockets with calendars get the best dates that any combination gives" {
  set_time_limit(120s)
  var rng = random.new(9)
  for _ in 0..100 {
    docket = draw_crowded_docket(edit rng, jobs: 4, least_spare: 1, most_spare: 8)
    expect_best_dates(with_calendars(edit rng, docket, march(1), 21))
  }
}

test "around urgent jobs, the rest get the best dates that any combination gives" {
  set_time_limit(120s)
  var rng = random.new(12)
  for _ in 0..100 {
    docket = draw_crowded_docket(edit rng, jobs: 6)
    expect_best_dates(with_urgent_jobs(edit rng, docket))
  }
}
