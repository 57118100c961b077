// Where one job can go, while the other closures stay where they are.
import random { Rng }
import ./costs { Costs }
import ./days { Day }
import ./detours { Meter }
import ./permits { Closure, Request }
import ./shifts { Mover, Shapes }

// A job starts at most this many days after the first date on which it fits.
const longest_wait = 56

// The dates that a job's window and its calendar allow, whatever else is closed. Making one takes a
// while for a long calendar, so keep it if the job will choose its dates again.
pub type AllowedDates { request: Request, shapes: Frozen<Shapes> }

// A job of many years could have thousands of lengths, so closures of over a year count as alike.
// Each holds whole weeks, so its length doesn't decide whether it fits. That only hides a start
// with fewer days off, and `limit_wait` tries every start that the job may end up with.
fn shapes_of(request: Request) -> Shapes {
  last_start = request.last_start() else return Shapes {}
  start = request.earliest
  Shapes([Mover { request, start }], 0, last_start - start, longest: 366)
}

pub fn AllowedDates.new(request: Request) -> AllowedDates {
  AllowedDates { request, shapes: Frozen.of(shapes_of(request)) }
}

// Just those that end by this day of the window.
pub fn AllowedDates.ending_by(self, last: Day) -> AllowedDates {
  AllowedDates { ..self, request: Request { ..@request, latest: last } }
}

fn AllowedDates.worth_trying(self, others: [Closure]) -> List<Closure> {
  last_start = @request.last_start() else return []
  start = @request.earliest
  shifts.worth_trying([Mover { request: @request, start }], @shapes, others, 0, last_start - start)
    .filter_map(shift => @request.closure_from(start + shift))
}

pub fn AllowedDates.first(self) -> Closure? { @worth_trying([]).first() }

pub type Openings {
  request: Request,
  choices: List<Closure>,  // These keep the job's window and its calendar, and are in order.
  costs: Costs,
}

pub fn AllowedDates.beside(self, others: [Closure], weekly_limit: i128) -> Openings {
  window = @request.window()
  nearby = others.filter(other => other.shares_a_week_with(window))
  Openings {
    request: @request,
    choices: @worth_trying(nearby),
    costs: Costs(window, nearby, weekly_limit),
  }
}

// Whether any dates in the job's window keep its calendar, whatever else is closed.
pub fn Openings.can_keep_calendar(self) -> Bool { not @choices.is_empty() }

// Whether any of those dates leave every neighborhood a route, whatever the weekly limit.
pub fn Openings.can_keep_routes_open(self, edit meter: Meter) -> Bool {
  @choices.any(closure => @costs.keeps_routes_open(edit meter, closure))
}

pub fn Openings.first_fit(self, edit meter: Meter) -> Closure? {
  @choices.first_where(closure => @costs.fits(edit meter, closure))
}

pub fn Openings.has_any(self, edit meter: Meter) -> Bool { @first_fit(edit meter) is not none }

// Leaves only the starts that are at most `longest_wait` days after the first that fits.
pub fn Openings.limit_wait(edit self, edit meter: Meter) {
  soonest = @first_fit(edit meter) else return
  @choices = List
    .filled_by(longest_wait + 1, wait => soonest.first + wait)
    .filter_map(start => @request.closure_from(start))
}

// Dates on which the job fits, chosen at random.
pub fn Openings.draw(self, edit meter: Meter, edit rng: Rng) -> Closure? {
  var choices = copy @choices
  rng.shuffle(edit choices)
  choices.first_where(closure => @costs.fits(edit meter, closure))
}

// The dates that add the least detour. Ties go to those that add the fewest days of closed streets,
// and then to the earliest.
pub fn Openings.cheapest(self, edit meter: Meter) -> Closure? {
  var best: Closure? = none, least = i128.max_value()
  unshared_days = List.filled_by(@choices.size, at => (@costs.unshared_days(@choices[at]), at))
  for (_, at) in unshared_days.sorted() {
    added = @costs.added_meters(edit meter, @choices[at]) else continue
    if added < least { (best, least) = (@choices[at], added) }

    // Nothing can beat this, and measuring the rest would take most of the program's time.
    if least == 0 { break }
  }

  best
}
