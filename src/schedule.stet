// Dates that are safe to print. The search that proposes them relies on Python's measurements, so
// its answer is checked here, and the claims say that no Schedule can skip the check.
import ./days { Day }
import ./detours { Meter, is_busy_week, weeks_of }
import ./figures { Figures, week_of_timeline }
import ./permits { Closure, Dates, Docket, Request }
import ./routes { all_are_reachable, all_have_routes, first_unsafe_day, unreachable_neighborhoods }
import ./timeline { Timeline }

pub type Schedule { pub readonly docket: Docket, pub readonly dates: Dates }
  claim are_whole_jobs(@docket.requests, @dates)
  claim keeps_routes_open(@docket, @dates)
  claim keeps_out_of_history(@docket, @dates)

// Each job that has dates gets all its working days in one closure that its calendar allows, on its
// own street and inside its window.
spec fn are_whole_jobs(requests: [Request], dates: [Closure?]) -> Bool {
  dates.size == requests.size and every job, request in requests {
    if dates[job] is some(closure) {
      closure.street == request.street
        and request.earliest <= closure.first
        and closure.last <= request.latest
        and match request.calendar {
          some(crew) => crew.allows(closure.first, closure.last, request.days)
          none => closure.last == closure.first + (request.days - 1)
        }
    }
  }
}

// Every neighborhood can reach the hospital with every street open, and on every day that isn't
// history, with the issued permits where they are.
spec fn keeps_routes_open(docket: Docket, dates: [Closure?]) -> Bool {
  closures = docket.issued.map(permit => permit.closure) + dates.filter_map(granted => granted)
  all_are_reachable(docket.town) and every day: Day {
    docket.is_history(day) or all_have_routes(docket.town, closures, day)
  }
}

// No job has a day in history, where nothing checks the routes.
spec fn keeps_out_of_history(docket: Docket, dates: [Closure?]) -> Bool {
  every granted in dates {
    if granted is some(closure) {
      every day in closure.first..=closure.last { not docket.is_history(day) }
    }
  }
}

// No week with a new job in it is over the limit. Issued permits can't move, so a week that they
// take over the limit may stay as it is.
spec fn is_tolerable(figures: Figures, docket: Docket, dates: [Closure?]) -> Bool {
  issued = docket.issued.map(permit => permit.closure)
  jobs = dates.filter_map(granted => granted)
  every monday: Day {
    if is_busy_week(jobs, monday) {
      total = figures.weekly(issued + jobs, monday)
      total <= docket.weekly_detour_limit or total <= figures.weekly(issued, monday)
    }
  }
}

// The weekly limit rests on Python's measurements, so it's claimed here and not on the type.
pub fn Schedule.checked(docket: Docket, dates: Dates) -> Schedule? {
  claim if succeeds and result is some(schedule) {
    schedule.docket == docket and schedule.dates == dates
  }

  claim if succeeds { keeps_weekly_limit(docket, dates, _) returned _ }
  claim if succeeds {
    (result is not none)
      == (keeps_weekly_limit(docket, dates, _) returned true
        and are_whole_jobs(docket.requests, dates)
        and keeps_routes_open(docket, dates))
  }

  // This has to be a fresh Meter, and never the search's.
  var meter = Meter(docket.town)
  if not keeps_weekly_limit(docket, dates, edit meter) { return none }
  if not docket.is_met_by(dates) { return none }

  // The map needs its own check, since there's no day to check if every day is history.
  if not unreachable_neighborhoods(docket.town).is_empty() { return none }
  if docket.history_end() is some(since)
      and first_unsafe_day(docket.town, docket.closures_with(dates), since) is not none {
    return none
  }

  Schedule { docket, dates }
}

fn keeps_weekly_limit(docket: Docket, dates: Dates, edit meter: Meter) -> Bool {
  claim every figures: Figures {
    if succeeds and meter.agrees_with(figures) { result == is_tolerable(figures, docket, dates) }
  }

  spec before = docket.issued.map(permit => permit.closure)
  spec after = before + dates.filter_map(granted => granted)
  issued = Timeline(docket.issued_closures())
  proposed = Timeline(docket.closures_with(dates))
  prove issued.shows(before) and proposed.shows(after)
  mondays = weeks_of(dates.filter_map(granted => granted))
  for at, monday in mondays {
    invariant every figures: Figures {
      if meter.agrees_with(figures) {
        every done in mondays[..at] {
          figures.weekly(after, done)
            <= max(Int(docket.weekly_detour_limit), figures.weekly(before, done))
        }
      }
    }

    prove every figures: Figures {
      figures.total(issued, monday, monday + 7) == figures.weekly(before, monday)
        and figures.total(proposed, monday, monday + 7) == figures.weekly(after, monday)
    } by {
      week_of_timeline(figures, issued, before, monday)
      week_of_timeline(figures, proposed, after, monday)
    }

    allowed = max(i128(docket.weekly_detour_limit), meter.weekly(issued, monday).meters)
    if meter.weekly(proposed, monday).meters > allowed { return false }
  }

  true
}
