// What a clerk has to be told beside the report, and could miss in it.
import ./calendar { date_text }
import ./cut_offs { CutOff, cut_offs }
import ./permits { Docket }
import ./report { neighborhood_names }
import ./schedule { Schedule }

pub fn cut_off_text(docket: Docket, cut: CutOff) -> Text {
  ids = cut.permits.map(permit => permit.id).join(", ")
  names = neighborhood_names(docket, cut.neighborhoods)
  "on {date_text(cut.day)}, the issued permits ({ids}) already cut off {names}"
}

// There's no Schedule if a cut-off is outside history, so all of these are in it.
pub fn warnings(schedule: Schedule) -> List<Text> {
  cut_offs(schedule.docket).map(cut => cut_off_text(schedule.docket, cut))
}
