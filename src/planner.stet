// Turns a docket into a Schedule: it runs the search, and then checks what the search found.
import ./detours { Meter, weeks_of }
import ./permits { Dates, Docket }
import ./routes
import ./schedule { Schedule }
import ./search
import ./timeline { Timeline }

// No dates can help, since these neighborhoods are cut off before any request is granted.
pub data AlreadyCutOff { day: Int, neighborhoods: List<Size> }

// The search's dates break a rule, so either it or the Python has a bug.
pub data FailedCheck {}

pub const default_rounds = 500

pub fn plan(docket: Docket, old_dates: Dates, rounds: Size = default_rounds) -> Schedule {
  claim if succeeds { result.docket == docket }

  issued = docket.closures_with([])
  if routes.first_unsafe_day(docket.town, issued) is some(day) {
    fail AlreadyCutOff { day, neighborhoods: routes.cut_off_on(docket.town, issued, day) }
  }

  dates = search.find_dates(docket, old_dates, rounds)
  if not keeps_weekly_limit(docket, dates) { fail FailedCheck {} }
  Schedule.checked(docket, dates) else fail FailedCheck {}
}

// Issued permits can't move, so a week that they take over the limit may stay as it is.
fn keeps_weekly_limit(docket: Docket, dates: Dates) -> Bool {
  var meter = Meter(docket.town)
  issued = Timeline(docket.closures_with([]))
  proposed = Timeline(docket.closures_with(dates))
  weeks_of(dates.filter_map(granted => granted)).all(monday => {
    allowed = max(i128(docket.weekly_detour_limit), meter.weekly(issued, monday).meters)
    meter.weekly(proposed, monday).meters <= allowed
  })
}
