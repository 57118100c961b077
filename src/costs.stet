// What closing one more street would add, and whether that fits beside the other closures.
import ./days { monday_of }
import ./detours { Meter }
import ./permits { Closure }
import ./timeline { Timeline }

// Weighs any dates for one job that lie within a span, such as the job's window.
pub type Costs {
  street: Size,
  weekly_limit: i128,

  // The other closures, by themselves and with the job's street closed for all of the span.
  without_job: Timeline,
  with_job: Timeline,
}

pub fn Costs.new(span: Closure, others: [Closure], weekly_limit: i128) -> Costs {
  nearby = others.filter(other => other.shares_a_week_with(span))
  Costs {
    street: span.street,
    weekly_limit,
    without_job: Timeline(nearby),
    with_job: Timeline(nearby + [span]),
  }
}

// What the job adds to the detours if it gets these dates. That's none if it would cut off a
// neighborhood, or add to a week that then exceeds the limit.
pub fn Costs.added_meters(self, edit meter: Meter, closure: Closure) -> i128? {
  var total: i128 = 0, monday: Int = monday_of(closure.first)
  while monday <= closure.last {
    first = max(monday, closure.first)
    last = min(monday + 6, closure.last)
    during = meter.total(@with_job, first, last)
    if not during.cut_off.is_empty() { return none }

    added = during.meters - meter.total(@without_job, first, last).meters
    if added > 0 and meter.weekly(@without_job, monday).meters + added > @weekly_limit {
      return none
    }

    // The job's whole weeks are all alike until something changes, so one stands for the rest.
    alike_until = min(@without_job.next_change(first), closure.last + 1)
    weeks = if first == monday { max((alike_until - monday) / 7, 1) } else { 1 }
    total += added * weeks
    monday += 7 * weeks
  }

  total
}

pub fn Costs.fits(self, edit meter: Meter, closure: Closure) -> Bool {
  @added_meters(edit meter, closure) is not none
}

// Whether every neighborhood keeps a route if the job gets these dates, however long its detour.
pub fn Costs.keeps_routes_open(self, edit meter: Meter, closure: Closure) -> Bool {
  var day: Int = closure.first
  while day <= closure.last {
    if not meter.total(@with_job, day, day).cut_off.is_empty() { return false }
    day = @with_job.next_change(day)
  }

  true
}

// The job's days on which no other job has its street closed anyway.
pub fn Costs.unshared_days(self, closure: Closure) -> Int {
  var unshared = 0
  @without_job.each_part(closure.first, closure.last, (streets, days) => {
    if not streets.has(@street) { unshared += days }
  })

  unshared
}

// The meters and the days of closed streets that these closures add, or none if they don't fit.
pub fn added_by(
  closures: [Closure],
  others: [Closure],
  weekly_limit: i128,
  edit meter: Meter,
) -> (i128, Int)? {
  var standing = copy others, meters: i128 = 0, days = 0
  for closure in closures {
    costs = Costs(closure, standing, weekly_limit)
    meters += try costs.added_meters(edit meter, closure)
    days += costs.unshared_days(closure)
    standing.push(closure)
  }

  (meters, days)
}
