// What the command should print, worked out a day at a time from the model.
import time
import ./model { closed_on, days_of, detour, is_history, iso_date, mondays_of, standing }
import ./permits { Closure, Dates, Docket, Request }

// The dates in a report's first table, as the office would read them. The search may miss the best
// schedule, so the model can judge these but can't predict them.
pub fn printed_dates(docket: Docket, report: Str) -> Dates {
  rows = report.cut_text("\n\n").0
    .lines()
    .map(
      line => line.split_text("  ")
        .map(cell => copy cell.trim())
        .filter(cell => not cell.is_empty())
    )

  docket.requests.map(request => rows.first_where(row => row[0] == request.id).map(row => Closure {
    street: docket.town.streets.find_where(street => street.name == row[1]) else panic("no street"),
    first: day_number(row[2]),
    last: day_number(row[3]),
  }))
}

fn day_number(text: Str) -> Int {
  (time.Date.parse(text) else panic("not a date")).day_number()
}

fn names_of(docket: Docket, neighborhoods: [Size]) -> Text {
  var names = List<Text>()
  for position, neighborhood in docket.town.neighborhoods {
    if neighborhoods.has(position) { names.push(neighborhood.name) }
  }

  names.join(", ")
}

fn cut_off_on(docket: Docket, closures: [Closure], day: Int) -> List<Size> {
  detour(docket.town, closed_on(closures, day)).1
}

// The permits on the streets that remain, once each that makes no difference is set aside in turn.
fn blamed_ids(docket: Docket, day: Int) -> List<Text> {
  closed = closed_on(standing(docket, []), day)
  var set_aside = List<Size>()
  for street in closed {
    still_closed = closed.filter(other => other != street and not set_aside.has(other))
    if detour(docket.town, still_closed).1 == detour(docket.town, closed).1 {
      set_aside.push(street)
    }
  }

  docket.issued
    .filter(permit => days_of(permit.closure).has(day) and not set_aside.has(permit.closure.street))
    .map(permit => permit.id)
}

// Fails the test unless the streets of the permits that a message names are enough to cut off its
// neighborhoods, and with any one of them open they aren't.
pub fn expect_fair_blame(docket: Docket, message: Str) {
  (_, some(rest)) = message.cut('(') else return
  ids = rest.cut(')').0.split_text(", ").map(id => copy id)
  names = message.trim_end().cut_text(" cut off ").1 else panic("no neighborhoods")
  streets = docket.issued.filter(permit => ids.has(permit.id)).map(permit => permit.closure.street)
  expect names_of(docket, detour(docket.town, streets).1) == names
  for open in streets {
    expect names_of(docket, detour(docket.town, streets.filter(street => street != open)).1)
      != names
  }
}

// Which issued permits cut off which neighborhoods on this day, if any do.
fn cut_off_text(docket: Docket, day: Int) -> Text? {
  names = names_of(docket, cut_off_on(docket, standing(docket, []), day))
  if names.is_empty() { return none }
  "the issued permits ({blamed_ids(docket, day).join(", ")}) already cut off {names}"
}

// The days on which any permit is in force, in order.
fn permit_days(docket: Docket) -> List<Int> {
  Set.of(standing(docket, []).flat_map(closure => days_of(closure))).keys().sorted()
}

// The message for exit code 1, or none if every neighborhood has a route once history is over.
pub fn expected_cut_off(docket: Docket) -> Text? {
  islands = names_of(docket, detour(docket.town, []).1)
  if not islands.is_empty() {
    return "there's no route to the hospital from {islands}, even with every street open"
  }

  for day in permit_days(docket).filter(day => not is_history(docket, day)) {
    if cut_off_text(docket, day) is some(text) { return "on {iso_date(day)}, {text}" }
  }

  none
}

// What standard error gets beside a report.
pub fn expected_warnings(docket: Docket, dates: Dates) -> Text {
  var lines = ""
  for day in permit_days(docket) {
    if cut_off_text(docket, day) is some(text) and cut_off_text(docket, day - 1) != text {
      lines.add("closures: warning: on {iso_date(day)}, {text}\n")
    }
  }

  for job, request in docket.requests {
    if not request.is_urgent { continue }
    lead = "closures: warning: urgent job {request.id}"
    if dates[job] is some(closure) {
      allowed = days_of(request.window()).filter(day => model.dates_from(request, day) is not none)
      if closure.first > allowed[0] {
        lines.add("{lead} starts on {iso_date(closure.first)} instead of {iso_date(allowed[0])}\n")
      }
    } else {
      lines.add("{lead} has no dates: {reason(docket, dates, job)}\n")
    }
  }

  lines
}

// Why a job that's left out can't go beside the closures that stand.
fn reason(docket: Docket, dates: Dates, job: Size) -> Text {
  request = docket.requests[job]
  if request.latest - request.earliest + 1 < request.days { return "it's longer than its window" }
  if model.working_days(request.calendar, request.earliest, request.latest) < request.days {
    return "its window has too few working days"
  }

  if days_of(request.window()).all(first => model.dates_from(request, first) is none) {
    return "any dates leave the street idle too long"
  }

  if not detour(docket.town, [request.street]).1.is_empty() {
    return "closing this street alone cuts off a neighborhood"
  }

  // An urgent job only had to fit beside the urgent ones before it.
  rivals = if request.is_urgent { model.urgent_dates(docket)[..job] } else { dates[..] }
  if model.cheapest(docket.town, Int.max_value(), standing(docket, rivals), request) is none {
    "any dates cut off a neighborhood, along with other closures"
  } else {
    "any dates that keep the routes open exceed the weekly limit"
  }
}

fn week_cut_off(docket: Docket, closures: [Closure], monday: Int) -> List<Size> {
  List.filled_by(7, offset => monday + offset).flat_map(day => cut_off_on(docket, closures, day))
}

fn week_cell(docket: Docket, closures: [Closure], monday: Int) -> Text {
  if not week_cut_off(docket, closures, monday).is_empty() { return "no route" }
  meters = model.week_meters(docket.town, closures, monday)
  if meters <= docket.weekly_detour_limit { "{meters}" } else { "(over) {meters}" }
}

// A table as it's built. Each line has a | between its cells.
data Table { title: Text, lines: List<Text>, right_aligned: List<Int> = [] }

fn Table.text(self) -> Text {
  if @lines.size == 1 { return "{@title}: none\n" }
  rows = @lines.map(line => line.split('|').map(cell => copy cell))
  var text = "{@title}:\n"
  for row in rows {
    var line = ""
    for column, cell in row {
      width = rows.map(other => other[column].size).max() else 0
      line.add(if @right_aligned.has(column) { cell.pad_start(width) } else { cell.pad_end(width) })
      line.add("  ")
    }

    text.add("{line.trim_end()}\n")
  }

  text
}

fn weekly_table(docket: Docket, dates: Dates, old_dates: Dates) -> Table {
  versions = [standing(docket, []), standing(docket, dates), standing(docket, old_dates)]
  var lines: List<Text> = ["Week of|Issued only|New version|Old version|Old version cuts off"]
  for monday in mondays_of(versions[1] + versions[2]) {
    totals = versions.map(closures => week_cell(docket, closures, monday))
    cut_off = names_of(docket, week_cut_off(docket, versions[2], monday))
    lines.push("{iso_date(monday)}|{totals.join("|")}|{cut_off}")
  }

  title = "Weekly detours in meters, with a limit of {docket.weekly_detour_limit}"
  Table { title, lines, right_aligned: [1, 2, 3] }
}

fn cells(docket: Docket, id: Str, closure: Closure) -> Text {
  street = docket.town.streets[closure.street].name
  "{id}|{street}|{iso_date(closure.first)}|{iso_date(closure.last)}"
}

fn sharers(docket: Docket, dates: Dates, id: Str, closure: Closure) -> Text {
  var holders = docket.issued.map(permit => (permit.id, permit.closure))
  for job, request in docket.requests {
    if dates[job] is some(theirs) and request.id != id { holders.push((request.id, theirs)) }
  }

  holders
    .filter(
      ((_, theirs)) => days_of(closure).any(day => closed_on([theirs], day).has(closure.street))
    )
    .map(((holder, _)) => holder)
    .join(", ")
}

fn short_jobs_table(docket: Docket, old_dates: Dates) -> Table {
  var lines: List<Text> = ["Job|Street|First day|Last day|Working days"]
  for job, request in docket.requests {
    closure = old_dates[job] else continue
    worked = model.working_days(request.calendar, closure.first, closure.last)
    if worked < request.days {
      lines.push("{cells(docket, request.id, closure)}|{worked} of {request.days}")
    }
  }

  Table { title: "Too few working days in the old version", lines }
}

// The whole report, given the dates that the search chose.
pub fn expected_report(docket: Docket, dates: Dates) -> Text {
  columns = "Street|First day|Last day"
  var proposed = Table { title: "Proposed dates", lines: ["Job|{columns}|Shares with"] }
  has_calendars = docket.requests.any(request => request.calendar is not none)
  if has_calendars {
    proposed.lines = ["Job|{columns}|Idle days|Shares with"]
    proposed.right_aligned = [4]
  }

  var issued = Table { title: "Issued permits, unchanged", lines: ["Permit|{columns}"] }
  var only_new = Table { title: "Placed only by the new version", lines: ["Job|{columns}"] }
  var only_old = Table {
    title: "Placed only by the old version",
    lines: ["Job|{columns}|Why not now"],
  }

  var neither = Table { title: "Placed by neither", lines: ["Job|Street|Why not"] }
  for permit in docket.issued { issued.lines.push(cells(docket, permit.id, permit.closure)) }

  old_dates = model.old_dates(docket)
  for job, request in docket.requests {
    if dates[job] is some(closure) {
      line = cells(docket, request.id, closure)
      idle_days = days_of(closure).count(day => not model.works_on(request.calendar, day))
      idle_cell = if has_calendars { "|{idle_days}" } else { "" }
      proposed.lines.push("{line}{idle_cell}|{sharers(docket, dates, request.id, closure)}")
      if old_dates[job] is none { only_new.lines.push(line) }
      continue
    }

    why = reason(docket, dates, job)
    if old_dates[job] is some(closure) {
      only_old.lines.push("{cells(docket, request.id, closure)}|{why}")
    } else {
      neither.lines.push("{request.id}|{docket.town.streets[request.street].name}|{why}")
    }
  }

  weekly = weekly_table(docket, dates, old_dates)
  var tables: List<Table> = [proposed, issued, weekly, only_new, only_old, neither]
  if has_calendars { tables.push(short_jobs_table(docket, old_dates)) }
  tables.map(each => each.text()).join("\n")
}
