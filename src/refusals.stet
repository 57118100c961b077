// Why a job has no dates, so that the office can tell the applicant what to change.
import ./detours { Meter }
import ./openings { AllowedDates }
import ./permits { Closure, Dates }
import ./schedule { Schedule }

pub table Refusal   | text: Str {
  too_long          | "it's longer than its window"
  too_few_days      | "its window has too few working days"
  idle_too_long     | "any dates leave the street idle too long"
  only_route        | "closing this street alone cuts off a neighborhood"
  cuts_off_together | "any dates cut off a neighborhood, along with other closures"
  over_limit        | "any dates that keep the routes open exceed the weekly limit"
}

// The closures that a job had to fit beside. Those that came after an urgent job aren't to blame.
fn in_the_way_of(schedule: Schedule, job: Size) -> List<Closure> {
  docket = schedule.docket
  if not docket.requests[job].is_urgent { return docket.closures_with(schedule.dates) }

  var ahead = Dates()
  for earlier in 0..job {
    if docket.requests[earlier].is_urgent { ahead.push(schedule.dates[earlier]) }
  }

  docket.closures_with(ahead)
}

pub fn refusal(schedule: Schedule, job: Size, edit meter: Meter) -> Refusal {
  require schedule.dates[job] is none

  request = schedule.docket.requests[job]
  if request.days > request.window().days() { return :too_long }
  if request.days > request.working_days(request.earliest, request.latest) { return :too_few_days }

  others = in_the_way_of(schedule, job)
  openings = AllowedDates(request).beside(others, schedule.docket.weekly_detour_limit)
  if not openings.can_keep_calendar() { return :idle_too_long }
  if not meter.daily([request.street]).cut_off.is_empty() { return :only_route }
  if openings.can_keep_routes_open(edit meter) { :over_limit } else { :cuts_off_together }
}
