// Turns a docket into a Schedule: it runs the search, and then checks what the search found.
import ./cut_offs { CutOff, Unreachable, cuts_off_outside_history, first_outside_history }
import ./days { Day }
import ./detours { Meter, is_busy_week, weeks_of }
import ./figures { Figures, week_of_timeline }
import ./permits { Closure, Dates, Docket }
import ./routes { all_are_reachable, is_reachable, unreachable_neighborhoods }
import ./schedule { Schedule }
import ./search
import ./timeline { Timeline }
import ./urgency { keeps_urgent_dates }

// The search's dates break a rule, so either it or the Python has a bug.
pub data FailedCheck {}

pub const default_rounds = 500

pub fn plan(docket: Docket, old_dates: Dates, rounds: Size = default_rounds) -> Schedule {
  claim if succeeds { result.docket == docket }
  claim if succeeds { keeps_weekly_limit(docket, result.dates, _) returned true }

  // The urgent jobs' dates are chosen as if no ordinary request had been made, and never changed.
  claim if succeeds {
    any urgency.first_dates(asked, _) returned urgent {
      asked == Docket { ..docket, requests: docket.requests.filter(request => request.is_urgent) }
        and keeps_urgent_dates(docket.requests, result.dates, urgent)
    }
  }

  // It blames the map exactly when that's at fault, and says for whom.
  claim (fails Unreachable { .. }) == not all_are_reachable(docket.town)
  claim if fails Unreachable { neighborhoods } {
    every n, neighborhood in docket.town.neighborhoods {
      neighborhoods.has(n) == not is_reachable(docket.town, neighborhood.junction)
    }
  }

  // Otherwise it blames the issued permits exactly when they are, and says when and for whom.
  claim (fails CutOff { .. })
    == (all_are_reachable(docket.town) and cuts_off_outside_history(docket))
  claim if fails CutOff { day, neighborhoods, permits } {
    CutOff { day, neighborhoods, permits }.is_first_outside_history(docket)
  }

  // With nothing to schedule, no permit can stop the run.
  claim if docket.requests.is_empty() { never fails CutOff { .. } }

  // With no clock and no random seed, the same input gets the same dates.
  claim never uses Clock
  claim never uses Random

  // No dates can help a neighborhood that has no route already.
  unreachable = unreachable_neighborhoods(docket.town)
  if not unreachable.is_empty() { fail Unreachable { neighborhoods: unreachable } }
  if first_outside_history(docket) is some(cut) { fail cut }

  dates = search.find_dates(docket, old_dates, rounds)
  var meter = Meter(docket.town)
  if not keeps_weekly_limit(docket, dates, edit meter) { fail FailedCheck {} }
  Schedule.checked(docket, dates) else fail FailedCheck {}
}

// No week with a new job in it is over the limit. Issued permits can't move, so a week that they
// take over the limit may stay as it is.
spec fn is_tolerable(figures: Figures, docket: Docket, dates: [Closure?]) -> Bool {
  issued = docket.issued.map(permit => permit.closure)
  jobs = dates.filter_map(granted => granted)
  every monday: Day {
    if is_busy_week(jobs, monday) {
      total = figures.weekly(issued + jobs, monday)
      total <= docket.weekly_detour_limit or total <= figures.weekly(issued, monday)
    }
  }
}

fn keeps_weekly_limit(docket: Docket, dates: Dates, edit meter: Meter) -> Bool {
  claim every figures: Figures {
    if succeeds and meter.agrees_with(figures) { result == is_tolerable(figures, docket, dates) }
  }

  spec before = docket.issued.map(permit => permit.closure)
  spec after = before + dates.filter_map(granted => granted)
  issued = Timeline(docket.issued_closures())
  proposed = Timeline(docket.closures_with(dates))
  prove issued.shows(before) and proposed.shows(after)
  mondays = weeks_of(dates.filter_map(granted => granted))
  for at, monday in mondays {
    invariant every figures: Figures {
      if meter.agrees_with(figures) {
        every done in mondays[..at] {
          figures.weekly(after, done)
            <= max(Int(docket.weekly_detour_limit), figures.weekly(before, done))
        }
      }
    }

    prove every figures: Figures {
      figures.total(issued, monday, monday + 7) == figures.weekly(before, monday)
        and figures.total(proposed, monday, monday + 7) == figures.weekly(after, monday)
    } by {
      week_of_timeline(figures, issued, before, monday)
      week_of_timeline(figures, proposed, after, monday)
    }

    allowed = max(i128(docket.weekly_detour_limit), meter.weekly(issued, monday).meters)
    if meter.weekly(proposed, monday).meters > allowed { return false }
  }

  true
}
