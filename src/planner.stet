// Turns a docket into a Schedule: it runs the search, and has what that found checked.
import ./cut_offs { CutOff, Unreachable, cuts_off_outside_history, first_outside_history }
import ./permits { Dates, Docket }
import ./routes { all_are_reachable, is_reachable, unreachable_neighborhoods }
import ./schedule { Schedule }
import ./search
import ./urgency { keeps_urgent_dates }

// The search's dates break a rule, so either it or the Python has a bug.
pub data FailedCheck {}

pub const default_rounds = 500

pub fn plan(docket: Docket, old_dates: Dates, rounds: Size = default_rounds) -> Schedule {
  claim if succeeds { result.docket == docket }
  claim if succeeds { Schedule.checked(docket, result.dates) returned some(_) }

  // The urgent jobs' dates are chosen as if no ordinary request had been made, and never changed.
  claim if succeeds {
    any urgency.first_dates(asked, _) returned urgent {
      asked == Docket { ..docket, requests: docket.requests.filter(request => request.is_urgent) }
        and keeps_urgent_dates(docket.requests, result.dates, urgent)
    }
  }

  // It blames the map exactly when that's at fault, and says for whom.
  claim (fails Unreachable { .. }) == not all_are_reachable(docket.town)
  claim if fails Unreachable { neighborhoods } {
    every n, neighborhood in docket.town.neighborhoods {
      neighborhoods.has(n) == not is_reachable(docket.town, neighborhood.junction)
    }
  }

  // Otherwise it blames the issued permits exactly when they are, and says when and for whom.
  claim (fails CutOff { .. })
    == (all_are_reachable(docket.town) and cuts_off_outside_history(docket))
  claim if fails CutOff { day, neighborhoods, permits } {
    CutOff { day, neighborhoods, permits }.is_first_outside_history(docket)
  }

  // With nothing to schedule, no permit can stop the run.
  claim if docket.requests.is_empty() { never fails CutOff { .. } }

  // With no clock and no random seed, the same input gets the same dates.
  claim never uses Clock
  claim never uses Random

  // No dates can help a neighborhood that has no route already.
  unreachable = unreachable_neighborhoods(docket.town)
  if not unreachable.is_empty() { fail Unreachable { neighborhoods: unreachable } }
  if first_outside_history(docket) is some(cut) { fail cut }

  dates = search.find_dates(docket, old_dates, rounds)
  Schedule.checked(docket, dates) else fail FailedCheck {}
}
