// Looks for good dates for all the requests together. Nothing here is trusted: planner.stet checks
// the answer.
import ./calendar
import ./detours { Meter }
import ./openings { Openings }
import ./permits { Closure, Dates, Docket }
import ./timeline { Timeline }

// Lower is better, and each field only settles the ties of those above it.
data Score {
  unplaced_count: Size,
  is_unplaced: List<Bool>,  // This favors the earlier applicants.
  meters: i128,
  closed_street_days: Int,
  days_waited: Int,
}

Score is Ordered

type Search { docket: read Docket, meter: Meter, dates: Dates }

fn Search.score(edit self) -> Score {
  closures = @docket.closures_with(@dates)
  timeline = Timeline(closures)
  var meters: i128 = 0, closed_street_days = 0, days_waited = 0
  timeline.each_part(calendar.first_day, calendar.last_day, (streets, days) => {
    meters += @meter.daily(streets).meters * days
    closed_street_days += streets.size * days
  })

  for job, request in @docket.requests {
    if @dates[job] is some(closure) { days_waited += closure.first - request.earliest }
  }

  Score {
    unplaced_count: @dates.count(granted => granted is none),
    is_unplaced: @dates.map(granted => granted is none),
    meters,
    closed_street_days,
    days_waited,
  }
}

fn Search.openings(self, job: Size) -> Openings {
  require @dates[job] is none

  Openings(@docket.requests[job], @docket.closures_with(@dates), @docket.weekly_detour_limit)
}

// Gives a job that has no dates these ones, if they fit.
fn Search.try_dates(edit self, job: Size, closure: Closure) {
  if @openings(job).added_meters(edit @meter, closure.first) is not none { @dates[job] = closure }
}

fn Search.move_to_cheapest(edit self, job: Size) {
  @dates[job] = none
  @dates[job] = @openings(job).cheapest(edit @meter)
}

// Moves one job at a time until none can do better, and none that's left out can get in.
fn Search.settle(edit self) {
  loop {
    before = @score()
    for job in 0..@dates.size { @move_to_cheapest(job) }
    if @score() >= before { return }
  }
}

// Starts from as many of the old module's dates as keep the rules, and only ever improves on them.
pub fn find_dates(docket: Docket, old_dates: Dates) -> Dates {
  var search = Search {
    docket,
    meter: Meter(docket.town),
    dates: List.filled(docket.requests.size, none),
  }

  for job, granted in old_dates {
    if granted is some(closure) { search.try_dates(job, closure) }
  }

  search.settle()
  search.dates
}
