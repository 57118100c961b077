// Turns a docket into a Schedule: it runs the search, and then checks what the search found.
import ./detours { Meter, weeks_of }
import ./permits { Closure, Dates, Docket }
import ./routes { all_have_routes, has_route }
import ./schedule { Schedule }
import ./search
import ./timeline { Timeline }
import ./town { Town }

// No dates can help, since these neighborhoods are cut off before any request is granted.
pub data AlreadyCutOff { day: Int, neighborhoods: List<Size> }

// The search's dates break a rule, so either it or the Python has a bug.
pub data FailedCheck {}

spec fn is_first_cut_off(town: Town, closures: [Closure], day: Int, cut_off: [Size]) -> Bool {
  not all_have_routes(town, closures, day)
    and every earlier in routes.before_any_work..day { all_have_routes(town, closures, earlier) }
    and every n, neighborhood in town.neighborhoods {
      cut_off.has(n) == not has_route(town, closures, day, neighborhood.junction)
    }
}

pub const default_rounds = 500

pub fn plan(docket: Docket, old_dates: Dates, rounds: Size = default_rounds) -> Schedule {
  claim if succeeds { result.docket == docket }
  claim if succeeds { keeps_weekly_limit(docket, result.dates) returned true }

  // It blames the issued permits exactly when they're at fault, and gives the day and the victims.
  claim (fails AlreadyCutOff { .. })
    == not every day: Int { all_have_routes(docket.town, docket.closures_with([]), day) }

  claim if fails AlreadyCutOff { day, neighborhoods } {
    is_first_cut_off(docket.town, docket.closures_with([]), day, neighborhoods)
  }

  // With no clock and no random seed, the same input gets the same dates.
  claim never uses Clock
  claim never uses Random

  issued = docket.closures_with([])
  if routes.first_unsafe_day(docket.town, issued) is some(day) {
    fail AlreadyCutOff { day, neighborhoods: routes.cut_off_on(docket.town, issued, day) }
  }

  dates = search.find_dates(docket, old_dates, rounds)
  if not keeps_weekly_limit(docket, dates) { fail FailedCheck {} }
  Schedule.checked(docket, dates) else fail FailedCheck {}
}

// Issued permits can't move, so a week that they take over the limit may stay as it is.
fn keeps_weekly_limit(docket: Docket, dates: Dates) -> Bool {
  var meter = Meter(docket.town)
  issued = Timeline(docket.closures_with([]))
  proposed = Timeline(docket.closures_with(dates))
  weeks_of(dates.filter_map(granted => granted)).all(monday => {
    allowed = max(i128(docket.weekly_detour_limit), meter.weekly(issued, monday).meters)
    meter.weekly(proposed, monday).meters <= allowed
  })
}
