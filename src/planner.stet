// Turns a docket into a Schedule: it runs the search, and then checks what the search found.
import ./days { Day }
import ./detours { Meter, is_busy_week, weeks_of }
import ./figures { Figures, week_of_timeline }
import ./permits { Closure, Dates, Docket }
import ./routes { all_have_routes, before_any_work, has_route }
import ./schedule { Schedule }
import ./search
import ./timeline { Timeline }
import ./town { Town }
import ./urgency { keeps_urgent_dates }

// No dates can help, since these neighborhoods are cut off before any request is granted.
pub data AlreadyCutOff { day: Int, neighborhoods: List<Size> }

// The search's dates break a rule, so either it or the Python has a bug.
pub data FailedCheck {}

spec fn is_first_cut_off(
  town: Town,
  closures: [Closure],
  since: Int,
  day: Int,
  cut_off: [Size],
) -> Bool {
  since <= day
    and not all_have_routes(town, closures, day)
    and every earlier in since..day { all_have_routes(town, closures, earlier) }
    and every n, neighborhood in town.neighborhoods {
      cut_off.has(n) == not has_route(town, closures, day, neighborhood.junction)
    }
}

fn first_cut_off(town: Town, closures: [Closure], since: Int) -> AlreadyCutOff? {
  day = try routes.first_unsafe_day(town, closures, since)
  AlreadyCutOff { day, neighborhoods: routes.cut_off_on(town, closures, day) }
}

pub const default_rounds = 500

pub fn plan(docket: Docket, old_dates: Dates, rounds: Size = default_rounds) -> Schedule {
  claim if succeeds { result.docket == docket }
  claim if succeeds { keeps_weekly_limit(docket, result.dates, _) returned true }

  // The urgent jobs' dates are chosen as if no ordinary request had been made, and never changed.
  claim if succeeds {
    any urgency.first_dates(asked, _) returned urgent {
      asked == Docket { ..docket, requests: docket.requests.filter(request => request.is_urgent) }
        and keeps_urgent_dates(docket.requests, result.dates, urgent)
    }
  }

  // It blames the map or the issued permits exactly when they're at fault, and says when and for
  // whom.
  claim (fails AlreadyCutOff { .. })
    == not (all_have_routes(docket.town, [], before_any_work) and every day: Day {
      docket.is_history(day) or all_have_routes(docket.town, docket.issued_closures(), day)
    })

  // With nothing to schedule, no permit can stop the run.
  claim if docket.requests.is_empty() and all_have_routes(docket.town, [], before_any_work) {
    never fails AlreadyCutOff { .. }
  }

  claim if fails AlreadyCutOff { day, neighborhoods } {
    if all_have_routes(docket.town, [], before_any_work) {
      issued = docket.issued_closures()
      is_first_cut_off(docket.town, issued, docket.history_end(), day, neighborhoods)
    } else {
      is_first_cut_off(docket.town, [], before_any_work, day, neighborhoods)
    }
  }

  // With no clock and no random seed, the same input gets the same dates.
  claim never uses Clock
  claim never uses Random

  // A neighborhood that has no route with every street open is no permit's fault.
  issued = docket.issued_closures()
  if first_cut_off(docket.town, [], before_any_work) is some(cut) { fail cut }
  if first_cut_off(docket.town, issued, docket.history_end()) is some(cut) { fail cut }

  dates = search.find_dates(docket, old_dates, rounds)
  var meter = Meter(docket.town)
  if not keeps_weekly_limit(docket, dates, edit meter) { fail FailedCheck {} }
  Schedule.checked(docket, dates) else fail FailedCheck {}
}

// No week with a new job in it is over the limit. Issued permits can't move, so a week that they
// take over the limit may stay as it is.
spec fn is_tolerable(figures: Figures, docket: Docket, dates: [Closure?]) -> Bool {
  issued = docket.issued.map(permit => permit.closure)
  jobs = dates.filter_map(granted => granted)
  every monday: Day {
    if is_busy_week(jobs, monday) {
      total = figures.weekly(issued + jobs, monday)
      total <= docket.weekly_detour_limit or total <= figures.weekly(issued, monday)
    }
  }
}

fn keeps_weekly_limit(docket: Docket, dates: Dates, edit meter: Meter) -> Bool {
  claim every figures: Figures {
    if succeeds and meter.agrees_with(figures) { result == is_tolerable(figures, docket, dates) }
  }

  spec before = docket.issued.map(permit => permit.closure)
  spec after = before + dates.filter_map(granted => granted)
  issued = Timeline(docket.issued_closures())
  proposed = Timeline(docket.closures_with(dates))
  prove issued.shows(before) and proposed.shows(after)
  mondays = weeks_of(dates.filter_map(granted => granted))
  for at, monday in mondays {
    invariant every figures: Figures {
      if meter.agrees_with(figures) {
        every done in mondays[..at] {
          figures.weekly(after, done)
            <= max(Int(docket.weekly_detour_limit), figures.weekly(before, done))
        }
      }
    }

    prove every figures: Figures {
      figures.total(issued, monday, monday + 7) == figures.weekly(before, monday)
        and figures.total(proposed, monday, monday + 7) == figures.weekly(after, monday)
    } by {
      week_of_timeline(figures, issued, before, monday)
      week_of_timeline(figures, proposed, after, monday)
    }

    allowed = max(i128(docket.weekly_detour_limit), meter.weekly(issued, monday).meters)
    if meter.weekly(proposed, monday).meters > allowed { return false }
  }

  true
}
