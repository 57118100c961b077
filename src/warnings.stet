// What a clerk has to be told beside the report, and could miss in it.
import ./cut_offs { cut_offs }
import ./days { date_text }
import ./detours { Meter }
import ./openings { AllowedDates }
import ./refusals { refusal }
import ./schedule { Schedule }

// What's wrong if the job has no dates, or starts later than its window and its calendar allow.
fn setback(schedule: Schedule, job: Size, edit meter: Meter) -> Text? {
  closure =
    schedule.dates[job] else return "has no dates: {refusal(schedule, job, edit meter).text}"
  soonest = AllowedDates(schedule.docket.requests[job]).first()
    else panic("the job's own dates are allowed")
  if closure.first == soonest.first { return none }
  "starts on {date_text(closure.first)} instead of {date_text(soonest.first)}"
}

pub fn warnings(schedule: Schedule, edit meter: Meter) -> List<Text> {
  docket = schedule.docket

  // There's no Schedule if a cut-off is outside history, so all of these are in it.
  var lines = cut_offs(docket).map(cut => cut.message(docket.town))
  for job, request in docket.requests {
    if request.is_urgent and setback(schedule, job, edit meter) is some(text) {
      lines.push("urgent job {request.id} {text}")
    }
  }

  lines
}
