// Dates that are safe to print. The search that proposes them relies on Python's measurements, so
// its answer is checked here, and the claims say that no Schedule can skip the check.
import ./days { Day }
import ./permits { Closure, Dates, Docket, Request }
import ./routes { all_are_reachable, all_have_routes, first_unsafe_day, unreachable_neighborhoods }

pub type Schedule { pub readonly docket: Docket, pub readonly dates: Dates }
  claim are_whole_jobs(@docket.requests, @dates)
  claim keeps_routes_open(@docket, @dates)
  claim keeps_out_of_history(@docket, @dates)

// Each job that has dates gets all its working days in one closure that its calendar allows, on its
// own street and inside its window.
spec fn are_whole_jobs(requests: [Request], dates: [Closure?]) -> Bool {
  dates.size == requests.size and every job, request in requests {
    if dates[job] is some(closure) {
      closure.street == request.street
        and request.earliest <= closure.first
        and closure.last <= request.latest
        and match request.calendar {
          some(crew) => crew.allows(closure.first, closure.last, request.days)
          none => closure.last == closure.first + (request.days - 1)
        }
    }
  }
}

// Every neighborhood can reach the hospital with every street open, and on every day that isn't
// history, with the issued permits where they are.
spec fn keeps_routes_open(docket: Docket, dates: [Closure?]) -> Bool {
  closures = docket.issued.map(permit => permit.closure) + dates.filter_map(granted => granted)
  all_are_reachable(docket.town) and every day: Day {
    docket.is_history(day) or all_have_routes(docket.town, closures, day)
  }
}

// No job has a day in history, where nothing checks the routes.
spec fn keeps_out_of_history(docket: Docket, dates: [Closure?]) -> Bool {
  every granted in dates {
    if granted is some(closure) {
      every day in closure.first..=closure.last { not docket.is_history(day) }
    }
  }
}

pub fn Schedule.checked(docket: Docket, dates: Dates) -> Schedule? {
  claim if result is some(schedule) { schedule.docket == docket and schedule.dates == dates }
  claim (result is not none)
    == (are_whole_jobs(docket.requests, dates) and keeps_routes_open(docket, dates))

  if not docket.is_met_by(dates) { return none }

  // The map needs its own check, since there's no day to check if every day is history.
  if not unreachable_neighborhoods(docket.town).is_empty() { return none }
  if docket.history_end() is some(since)
      and first_unsafe_day(docket.town, docket.closures_with(dates), since) is not none {
    return none
  }

  Schedule { docket, dates }
}
