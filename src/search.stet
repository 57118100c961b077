// Looks for good dates for all the requests together. Nothing here is trusted: schedule.stet checks
// the answer.
import random
import ./costs { Costs }
import ./days { first_day, last_day }
import ./detours { Meter }
import ./groups { Effort, earliest_dates, overlapping_groups }
import ./openings { AllowedDates, Openings }
import ./permits { Closure, Dates, Docket, Request }
import ./shifts { Mover }
import ./timeline { Timeline }
import ./urgency

// Lower is better, and each field only settles the ties of those above it.
data Score {
  unplaced_count: Size,
  is_unplaced: List<Bool>,  // This favors the earlier applicants.
  meters: i128,
  closed_street_days: Int,
  days_waited: Int,
}

Score is Ordered

// How late a job may go when it chooses its dates again.
type Reach =
  | whole_window
  | longest_wait  // It may start at most 56 days after the first date on which it fits.
  | no_later      // The longest wait holds, and it may not go later than it is.

type Search {
  requests: List<Request>,      // These are the ordinary ones.
  allowed: List<AllowedDates>,  // There's one for each request.
  fixed: List<Closure>,         // These are the issued permits' and the urgent jobs'.
  weekly_limit: u64,
  meter: Meter,
  dates: Dates,
  rng: random.Rng = random.new(1),  // The seed is fixed, so a docket always gets the same dates.
}

// All that's closed, apart from any jobs that are listed.
fn Search.closures(self, without: [Size] = []) -> List<Closure> {
  var dates = copy @dates
  for job in without { dates[job] = none }
  @fixed + dates.filter_map(granted => granted)
}

fn Search.score(edit self) -> Score {
  timeline = Timeline(@closures())
  var meters: i128 = 0, closed_street_days = 0, days_waited = 0
  timeline.each_part(first_day, last_day, (streets, days) => {
    meters += @meter.daily(streets).meters * days
    closed_street_days += streets.size * days
  })

  for job, request in @requests {
    if @dates[job] is some(closure) { days_waited += closure.first - request.earliest }
  }

  Score {
    unplaced_count: @dates.count(granted => granted is none),
    is_unplaced: @dates.map(granted => granted is none),
    meters,
    closed_street_days,
    days_waited,
  }
}

// Where the job could go beside these closures, within this reach.
fn Search.openings(edit self, job: Size, others: [Closure], reach: Reach) -> Openings {
  allowed = if reach == :no_later and @dates[job] is some(closure) {
    @allowed[job].ending_by(closure.last)
  } else {
    @allowed[job]
  }

  var openings = allowed.beside(others, @weekly_limit)
  if reach != :whole_window { openings.limit_wait(edit @meter) }
  openings
}

// Gives a job that has no dates these ones, if they fit.
fn Search.try_dates(edit self, job: Size, closure: Closure) {
  require @dates[job] is none

  costs = Costs(closure, @closures(), @weekly_limit)
  if costs.fits(edit @meter, closure) { @dates[job] = closure }
}

fn Search.move_to_cheapest(edit self, job: Size, reach: Reach) {
  @dates[job] = @openings(job, @closures(without: [job]), reach).cheapest(edit @meter)
}

// Starts these jobs earlier by the same number of days, as far as it can at no more cost.
fn Search.bring_forward(edit self, group: [Size], effort: Effort) {
  var movers = List<Mover>(), least_wait = Int.max_value()
  for job in group {
    request = @requests[job]
    closure = @dates[job] else panic("a group's jobs have dates")
    movers.push(Mover { request, start: closure.first })
    least_wait = min(least_wait, closure.first - request.earliest)
  }

  if least_wait == 0 { return }

  others = @closures(without: group)
  closures = earliest_dates(movers, least_wait, effort, others, @weekly_limit, edit @meter)
  for at, job in group { @dates[job] = closures[at] }
}

// Moves one job or one group at a time until none can do better, and no job that's left out can get
// in. It also stops if the moves go round in a circle. Groups get a quick look in the first
// `quick_pass_count` passes, and a thorough one after those.
fn Search.settle(edit self, reach: Reach, quick_pass_count: Size = 0) {
  var seen = Set<Dates>()
  while seen.add(@dates) {
    for job in 0..@dates.size { @move_to_cheapest(job, reach) }

    effort: Effort = if seen.size <= quick_pass_count { :quick } else { :thorough }
    for group in overlapping_groups(@dates) { @bring_forward(group, effort) }
  }
}

fn Search.jobs_where(self, is_wanted: fn(Size) -> Bool) -> List<Size> {
  var jobs = List<Size>()
  for job in 0..@dates.size {
    if is_wanted(job) { jobs.push(job) }
  }

  jobs
}

// Gives a job these dates. Other jobs in those weeks keep theirs if they still fit, and the rest
// are returned.
fn Search.push_in(edit self, job: Size, closure: Closure) -> List<Size> {
  @dates[job] = none
  @try_dates(job, closure)
  if @dates[job] is not none { return [] }

  var lifted = List<(Size, Closure)>()
  for other in 0..@dates.size {
    if @dates[other] is some(theirs) and theirs.shares_a_week_with(closure) {
      lifted.push((other, theirs))
      @dates[other] = none
    }
  }

  @try_dates(job, closure)
  @rng.shuffle(edit lifted)
  for (other, theirs) in lifted { @try_dates(other, theirs) }
  lifted.map(((other, _)) => other).filter(other => @dates[other] is none)
}

// A few jobs that might gain from this one's move: some on its street, and some on any other.
fn Search.neighbors(edit self, job: Size) -> List<Size> {
  requests = @requests
  window = requests[job].window()
  nearby =
    @jobs_where(other => other != job and requests[other].window().shares_a_week_with(window))
  on_its_street = nearby.filter(other => requests[other].street == window.street)
  @rng.sample(on_its_street, 3) + @rng.sample(nearby, 2)
}

// Makes a change that `settle` can't, as it takes several moves that only pay off together. One job
// is pushed in at random dates that the fixed closures allow, and those around it choose again. The
// result may be worse.
fn Search.shake(edit self, job: Size, reach: Reach) {
  openings = @openings(job, @fixed, reach)
  closure = openings.draw(edit @meter, edit @rng) else panic("the job fits by itself")
  var movers = @push_in(job, closure)
  for other in @neighbors(job) { _ = movers.push_unique(other) }

  @rng.shuffle(edit movers)
  for other in movers { @dates[other] = none }
  for other in movers + [job] { @move_to_cheapest(other, reach) }
}

// Shakes one of these jobs in each round, and keeps the result unless it's worse.
fn Search.improve(edit self, jobs: [Size], reach: Reach, rounds: Size) {
  var possible = List<Size>()
  for job in jobs {
    alone = @openings(job, @fixed, :whole_window)
    if alone.has_any(edit @meter) { possible.push(job) }
  }

  var best = @score()
  for round in 0..rounds {
    // Every other round goes to a job that's left out, since those matter most.
    left_out = possible.filter(job => @dates[job] is none)
    pool = if round % 2 == 0 and not left_out.is_empty() { left_out } else { possible }
    job = @rng.choice(pool) else return

    saved = @dates
    @shake(job, reach)
    score = @score()
    if score <= best { best = score } else { @dates = saved }
  }
}

// Gives the jobs as many of the old module's dates as keep the rules.
fn Search.adopt(edit self, old_dates: Dates) {
  for job, granted in old_dates {
    // The old module knows no calendars, so its dates may not be the job's to take.
    if granted is some(closure) and @requests[job].closure_from(closure.first) == closure {
      @try_dates(job, closure)
    }
  }
}

// Until the waits are limited, a group may sit in the year 9999, where there are no holidays to pay
// for. Looking through all the days off before it is slow, and nearly every docket settles within
// this many passes without doing so. If one doesn't, a group may be creeping back by a few weeks in
// each pass, because its cheap early dates are near days off, where only a thorough look goes.
const quick_passes = 10

// All the phases of the search, in order. None of them ends with fewer jobs placed than it began.
fn Search.arrange(edit self, old_dates: Dates, rounds: Size) {
  // Place as many jobs as possible, starting from the old module's dates.
  @adopt(old_dates)
  @settle(:whole_window, quick_passes)
  @improve(@jobs_where(_ => true), :whole_window, rounds)
  @settle(:whole_window, quick_passes)

  // Cut the waits down, and rearrange the jobs that this moves. They all have their places by now,
  // so it costs none of them its place.
  placed = @dates
  @settle(:longest_wait)
  @improve(@jobs_where(job => @dates[job] != placed[job]), :longest_wait, rounds)
  @settle(:longest_wait)

  // One job's move can open a much earlier date for another, whose move can undo the first. That
  // can't go on forever if they only move earlier.
  @settle(:no_later)
}

pub fn find_dates(docket: Docket, old_dates: Dates, rounds: Size) -> Dates {
  var meter = Meter(docket.town)
  urgent = urgency.first_dates(urgency.urgent_docket(docket), edit meter)

  requests = docket.requests.filter(request => not request.is_urgent)
  var search = Search {
    requests,
    allowed: requests.map(request => AllowedDates(request)),
    fixed: docket.closures_with(urgent),
    weekly_limit: docket.weekly_detour_limit,
    meter,
    dates: List.filled(requests.size, none),
  }

  search.arrange(urgency.ordinary_part(docket.requests, old_dates), rounds)
  urgency.in_application_order(docket.requests, urgent, search.dates)
}
