// Where one job or one group of jobs can go, while the other closures stay where they are.
import random { Rng }
import ./days { monday_of }
import ./detours { Meter }
import ./permits { Closure, Request }
import ./shifts { Mover, Shapes }
import ./timeline { Timeline }

// A job starts at most this many days after the first date on which it fits.
const longest_wait = 56

pub type Openings {
  request: Request,
  weekly_limit: i128,
  choices: List<Closure>,  // These keep the job's window and its calendar, and are in order.

  // The other closures, by themselves and with the job's street closed for all of its window.
  without_job: Timeline,
  with_job: Timeline,
}

// This takes a while for a long calendar, but doesn't depend on what else is closed.
//
// A job of many years could have thousands of lengths, so closures of over a year count as alike.
// Each holds whole weeks, so its length doesn't decide whether it fits. That only hides a start
// with fewer days off, and `limit_wait` tries every start that the job may end up with.
pub fn shapes_of(request: Request) -> Shapes {
  last_start = request.last_start() else return Shapes {}
  start = request.earliest
  Shapes([Mover { request, start }], 0, last_start - start, longest: 366)
}

pub fn Openings.new(
  request: Request,
  shapes: Shapes,
  others: [Closure],
  weekly_limit: i128,
) -> Openings {
  window = request.window()
  nearby = others.filter(other => other.shares_a_week_with(window))
  Openings {
    request,
    weekly_limit,
    choices: dates_worth_trying(request, shapes, nearby),
    without_job: Timeline(nearby),
    with_job: Timeline(nearby + [window]),
  }
}

fn dates_worth_trying(request: Request, shapes: Shapes, others: [Closure]) -> List<Closure> {
  last_start = request.last_start() else return []
  start = request.earliest
  shifts.worth_trying([Mover { request, start }], shapes, others, 0, last_start - start)
    .filter_map(shift => request.closure_from(start + shift))
}

// The first dates that the job's window and its calendar allow, whatever else is closed.
pub fn first_allowed(request: Request) -> Closure? {
  dates_worth_trying(request, shapes_of(request), []).first()
}

// What the job adds to the detours if it gets these dates. That's none if it would cut off a
// neighborhood, or add to a week that then exceeds the limit.
pub fn Openings.added_meters(self, edit meter: Meter, closure: Closure) -> i128? {
  var total: i128 = 0, monday: Int = monday_of(closure.first)
  while monday <= closure.last {
    first = max(monday, closure.first)
    last = min(monday + 6, closure.last)
    during = meter.total(@with_job, first, last)
    if not during.cut_off.is_empty() { return none }

    added = during.meters - meter.total(@without_job, first, last).meters
    if added > 0 and meter.weekly(@without_job, monday).meters + added > @weekly_limit {
      return none
    }

    // The job's whole weeks are all alike until something changes, so one stands for the rest.
    alike_until = min(@without_job.next_change(first), closure.last + 1)
    weeks = if first == monday { max((alike_until - monday) / 7, 1) } else { 1 }
    total += added * weeks
    monday += 7 * weeks
  }

  total
}

// Whether any dates in the job's window keep its calendar, whatever else is closed.
pub fn Openings.can_keep_calendar(self) -> Bool { not @choices.is_empty() }

pub fn Openings.first_fit(self, edit meter: Meter) -> Closure? {
  @choices.first_where(closure => @added_meters(edit meter, closure) is not none)
}

pub fn Openings.has_any(self, edit meter: Meter) -> Bool { @first_fit(edit meter) is not none }

// Leaves only the starts that are at most `longest_wait` days after the first that fits.
pub fn Openings.limit_wait(edit self, edit meter: Meter) {
  soonest = @first_fit(edit meter) else return
  @choices = List
    .filled_by(longest_wait + 1, wait => soonest.first + wait)
    .filter_map(start => @request.closure_from(start))
}

// Dates on which the job fits, chosen at random.
pub fn Openings.draw(self, edit meter: Meter, edit rng: Rng) -> Closure? {
  var choices = copy @choices
  rng.shuffle(edit choices)
  choices.first_where(closure => @added_meters(edit meter, closure) is not none)
}

// The job's days on which no other job has its street closed anyway.
fn Openings.unshared_days(self, closure: Closure) -> Int {
  var unshared = 0
  @without_job.each_part(closure.first, closure.last, (streets, days) => {
    if not streets.has(@request.street) { unshared += days }
  })

  unshared
}

// The dates that add the least detour. Ties go to those that add the fewest days of closed streets,
// and then to the earliest.
pub fn Openings.cheapest(self, edit meter: Meter) -> Closure? {
  var best: Closure? = none, least = i128.max_value()
  for (_, at) in List.filled_by(@choices.size, at => (@unshared_days(@choices[at]), at)).sorted() {
    added = @added_meters(edit meter, @choices[at]) else continue
    if added < least { (best, least) = (@choices[at], added) }

    // Nothing can beat this, and measuring the rest would take most of the program's time.
    if least == 0 { break }
  }

  best
}

// The meters and the days of closed streets that these closures add, or none if they don't fit.
fn added_by(
  closures: [Closure],
  others: [Closure],
  weekly_limit: i128,
  edit meter: Meter,
) -> (i128, Int)? {
  var standing = copy others, meters: i128 = 0, days = 0
  for closure in closures {
    Closure { street, first, last } = closure
    request = Request { id: "", street, days: closure.days(), earliest: first, latest: last }
    openings = Openings(request, shapes_of(request), standing, weekly_limit)
    meters += try openings.added_meters(edit meter, closure)
    days += openings.unshared_days(closure)
    standing.push(closure)
  }

  (meters, days)
}

// The group's earliest dates, up to `most_days` sooner, on which it fits and adds no more than now.
pub fn earliest_dates(
  group: [Mover],
  shapes: Shapes,
  most_days: Int,
  others: [Closure],
  weekly_limit: i128,
  edit meter: Meter,
) -> List<Closure> {
  current = shifts.shifted(group, 0) else panic("a job's dates keep its window and its calendar")
  reach = current.map(closure => Closure { ..closure, first: closure.first - most_days })
  nearby = others.filter(other => reach.any(closure => closure.shares_a_week_with(other)))

  // It fits where it is, unless Python finds that reopening a street can lengthen a detour.
  now = added_by(current, nearby, weekly_limit, edit meter) else return current
  for shift in shifts.worth_trying(group, shapes, nearby, -most_days, -1) {
    sooner = shifts.shifted(group, shift) else continue
    added = added_by(sooner, nearby, weekly_limit, edit meter) else continue
    if added <= now { return sooner }
  }

  current
}
