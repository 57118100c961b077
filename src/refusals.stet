// Why a job has no dates, so that the office can tell the applicant what to change.
import ./detours { Meter }
import ./openings { Openings }
import ./schedule { Schedule }

pub table Refusal   | text: Str {
  too_long          | "it's longer than its window"
  only_route        | "closing this street alone cuts off a neighborhood"
  cuts_off_together | "any dates cut off a neighborhood, along with other closures"
  over_limit        | "any dates that keep the routes open exceed the weekly limit"
}

pub fn refusal(schedule: Schedule, job: Size, edit meter: Meter) -> Refusal {
  require schedule.dates[job] is none

  request = schedule.docket.requests[job]
  if request.days > request.window().days() { return :too_long }
  if not meter.daily([request.street]).cut_off.is_empty() { return :only_route }

  unlimited = Openings(request, schedule.docket.closures_with(schedule.dates), i128.max_value())
  if unlimited.has_any(edit meter) { :over_limit } else { :cuts_off_together }
}
