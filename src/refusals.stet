// Why a job has no dates, so that the office can tell the applicant what to change.
import ./detours { Meter }
import ./openings { Openings, shapes_of }
import ./schedule { Schedule }

pub table Refusal   | text: Str {
  too_long          | "it's longer than its window"
  too_few_days      | "its window has too few working days"
  idle_too_long     | "any dates leave the street idle too long"
  only_route        | "closing this street alone cuts off a neighborhood"
  cuts_off_together | "any dates cut off a neighborhood, along with other closures"
  over_limit        | "any dates that keep the routes open exceed the weekly limit"
}

pub fn refusal(schedule: Schedule, job: Size, edit meter: Meter) -> Refusal {
  require schedule.dates[job] is none

  request = schedule.docket.requests[job]
  if request.days > request.window().days() { return :too_long }
  if request.days > request.working_days(request.earliest, request.latest) { return :too_few_days }

  others = schedule.docket.closures_with(schedule.dates)
  unlimited = Openings(request, shapes_of(request), others, i128.max_value())
  if not unlimited.can_keep_calendar() { return :idle_too_long }
  if not meter.daily([request.street]).cut_off.is_empty() { return :only_route }
  if unlimited.has_any(edit meter) { :over_limit } else { :cuts_off_together }
}
