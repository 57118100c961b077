// The text that the command prints. Names only appear in tables, which replace control characters.
import unicode
import ./days { date_text }
import ./detours { Detour, Meter }
import ./permits { Closure, Dates, Docket }
import ./refusals { refusal }
import ./schedule { Schedule }
import ./weekly { weekly_totals }

type Row = List<Text>

pub fn report(schedule: Schedule, old_dates: Dates, edit meter: Meter) -> Text {
  // It has all six tables, and each one is about this schedule and these old dates.
  claim if succeeds {
    any proposed_dates(shown) returned table { shown == schedule and result.starts_with(table) }
      and any issued_permits(shown) returned table {
        shown == schedule.docket and result.contains(table)
      }
      and any weekly_detours(shown, compared, _) returned table {
        shown == schedule and compared == old_dates and result.contains(table)
      }
      and any placed_only_by_new(shown, compared) returned table {
        shown == schedule and compared == old_dates and result.contains(table)
      }
      and any placed_only_by_old(shown, compared, _) returned table {
        shown == schedule and compared == old_dates and result.contains(table)
      }
      and any placed_by_neither(shown, compared, _) returned table {
        shown == schedule and compared == old_dates and result.contains(table)
      }
  }

  // There's a seventh exactly when a request names a calendar.
  claim if succeeds {
    (too_few_working_days called) == schedule.docket.names_a_calendar()
  }

  claim if succeeds and schedule.docket.names_a_calendar() {
    any too_few_working_days(shown, compared) returned table {
      shown == schedule.docket and compared == old_dates and result.ends_with(table)
    }
  }

  var tables: List<Text> = [
    proposed_dates(schedule),
    issued_permits(schedule.docket),
    weekly_detours(schedule, old_dates, edit meter),
    placed_only_by_new(schedule, old_dates),
    placed_only_by_old(schedule, old_dates, edit meter),
    placed_by_neither(schedule, old_dates, edit meter),
  ]

  if schedule.docket.names_a_calendar() {
    tables.push(too_few_working_days(schedule.docket, old_dates))
  }

  one_after_another(tables)
}

fn one_after_another(tables: [Text]) -> Text {
  require not tables.is_empty()
  claim result.starts_with(tables[0]) and result.ends_with(tables[tables.size - 1])
  claim every table in tables { result.contains(table) }

  proof first_stays_first(tables)
  tables.join("\n")
}

proof fn first_stays_first(tables: [Text]) {
  require tables.size > 0
  claim tables.join("\n").starts_with(tables[0])

  if tables.size > 1 { first_stays_first(tables[..tables.size - 1]) }
}

fn section(title: Str, headings: Row, rows: List<Row>, alignments: [unicode.Align] = []) -> Text {
  if rows.is_empty() { return "{title}: none\n" }
  "{title}:\n{unicode.format_table([headings] + rows, alignments)}"
}

// Whether a row begins with this id, and this closure's street and days.
spec fn shows(row: Row, docket: Docket, id: Str, closure: Closure) -> Bool {
  row.size >= 4
    and row[0] == id
    and row[1] == docket.town.streets.get(closure.street)?.name
    and row[2] == date_text(closure.first)
    and row[3] == date_text(closure.last)
}

// Whether there's one row for each of these jobs, in order, with what it got in these dates.
spec fn lists(rows: [Row], docket: Docket, jobs: [Int], dates: [Closure?]) -> Bool {
  rows.size == jobs.size and every at, job in jobs {
    docket.requests.get(job) is some(request)
      and dates.get(job) is some(some(closure))
      and shows(rows[at], docket, request.id, closure)
  }
}

// Whether there's one row for each of these jobs, in order, which begins with its id.
spec fn names(rows: [Row], docket: Docket, jobs: [Int]) -> Bool {
  rows.size == jobs.size and every at, job in jobs {
    docket.requests.get(job) is some(request) and rows[at].first() == request.id
  }
}

spec fn has_dates(dates: [Closure?], job: Int) -> Bool { dates.get(job) is some(some(_)) }

// Of the first `count` jobs, those that have dates in one version and not in the other.
spec fn only_in(dates: [Closure?], others: [Closure?], count: Int) -> [Int] {
  range_list(0, count).filter(job => has_dates(dates, job) and not has_dates(others, job))
}

spec fn placed_in(dates: [Closure?], count: Int) -> [Int] {
  range_list(0, count).filter(job => has_dates(dates, job))
}

spec fn in_neither(dates: [Closure?], others: [Closure?], count: Int) -> [Int] {
  range_list(0, count).filter(job => not has_dates(dates, job) and not has_dates(others, job))
}

// Of the first `count` jobs, those whose dates hold fewer working days than they asked for.
spec fn cut_short_in(docket: Docket, dates: [Closure?], count: Int) -> [Int] {
  range_list(0, count).filter(
    job => docket.requests.get(job) is some(request)
      and dates.get(job) is some(some(closure))
      and request.working_days(closure.first, closure.last) < request.days
  )
}

fn closure_row(docket: Docket, id: Str, closure: Closure) -> Row {
  [id, docket.town.streets[closure.street].name, date_text(closure.first), date_text(closure.last)]
}

// The permits and the other jobs that have the same street closed on one of this job's days.
fn sharers(schedule: Schedule, job: Size, closure: Closure) -> List<Text> {
  sharing = schedule.docket.issued.filter(permit => permit.closure.is_shared_with(closure))
  var ids = sharing.map(permit => permit.id)
  for other, request in schedule.docket.requests {
    if other != job and schedule.dates[other] is some(theirs) and theirs.is_shared_with(closure) {
      ids.push(request.id)
    }
  }

  ids
}

fn proposed_dates(schedule: Schedule) -> Text {
  claim any section(_, _, rows, _) returned text {
    text == result
      and lists(
        rows,
        schedule.docket,
        placed_in(schedule.dates, schedule.dates.size),
        schedule.dates,
      )
  }

  shows_idle_days = schedule.docket.names_a_calendar()
  var rows = List<Row>()
  for job, request in schedule.docket.requests {
    invariant lists(rows, schedule.docket, placed_in(schedule.dates, job), schedule.dates)

    closure = schedule.dates[job] else continue
    var row = closure_row(schedule.docket, request.id, closure)
    if shows_idle_days { row.push("{closure.days() - request.days}") }
    row.push(sharers(schedule, job, closure).join(", "))
    rows.push(row)
  }

  var headings: Row = ["Job", "Street", "First day", "Last day"]
  var alignments = List.filled(headings.size, unicode.Align.left)
  if shows_idle_days {
    headings.push("Idle days")
    alignments.push(:right)
  }

  headings.push("Shares with")
  section("Proposed dates", headings, rows, alignments)
}

fn issued_permits(docket: Docket) -> Text {
  claim any section(_, _, rows, _) returned text {
    text == result
      and rows.size == docket.issued.size
      and every at, permit in docket.issued { shows(rows[at], docket, permit.id, permit.closure) }
  }

  rows = docket.issued.map(permit => closure_row(docket, permit.id, permit.closure))
  section("Issued permits, unchanged", ["Permit", "Street", "First day", "Last day"], rows)
}

fn detour_text(docket: Docket, detour: Detour) -> Text {
  if not detour.cut_off.is_empty() { return "no route" }
  if detour.meters > docket.weekly_detour_limit {
    "(over) {detour.meters}"
  } else {
    "{detour.meters}"
  }
}

fn weekly_detours(schedule: Schedule, old_dates: Dates, edit meter: Meter) -> Text {
  claim if succeeds { weekly_totals returned _ }
  claim before weekly_totals(shown, compared, _) { shown == schedule and compared == old_dates }

  docket = schedule.docket
  rows: List<Row> = weekly_totals(schedule, old_dates, edit meter).map(week => [
    date_text(week.monday),
    detour_text(docket, week.issued_only),
    detour_text(docket, week.new_version),
    detour_text(docket, week.old_version),
    docket.town.neighborhood_names(week.old_version.cut_off),
  ])

  section(
    "Weekly detours in meters, with a limit of {docket.weekly_detour_limit}",
    ["Week of", "Issued only", "New version", "Old version", "Old version cuts off"],
    rows,
    [:left, :right, :right, :right],
  )
}

fn placed_only_by_new(schedule: Schedule, old_dates: Dates) -> Text {
  claim any section(_, _, rows, _) returned text {
    jobs = only_in(schedule.dates, old_dates, schedule.dates.size)
    text == result and lists(rows, schedule.docket, jobs, schedule.dates)
  }

  var rows = List<Row>()
  for job, request in schedule.docket.requests {
    invariant lists(rows, schedule.docket, only_in(schedule.dates, old_dates, job), schedule.dates)

    if schedule.dates[job] is some(closure) and old_dates[job] is none {
      rows.push(closure_row(schedule.docket, request.id, closure))
    }
  }

  section("Placed only by the new version", ["Job", "Street", "First day", "Last day"], rows)
}

fn placed_only_by_old(schedule: Schedule, old_dates: Dates, edit meter: Meter) -> Text {
  claim if succeeds {
    any section(_, _, rows, _) returned text {
      jobs = only_in(old_dates, schedule.dates, schedule.dates.size)
      text == result and lists(rows, schedule.docket, jobs, old_dates)
    }
  }

  var rows = List<Row>()
  for job, request in schedule.docket.requests {
    invariant lists(rows, schedule.docket, only_in(old_dates, schedule.dates, job), old_dates)

    if schedule.dates[job] is none and old_dates[job] is some(closure) {
      var row = closure_row(schedule.docket, request.id, closure)
      row.push(refusal(schedule, job, edit meter).text)
      rows.push(row)
    }
  }

  headings: Row = ["Job", "Street", "First day", "Last day", "Why not now"]
  section("Placed only by the old version", headings, rows)
}

fn placed_by_neither(schedule: Schedule, old_dates: Dates, edit meter: Meter) -> Text {
  claim if succeeds {
    any section(_, _, rows, _) returned text {
      jobs = in_neither(schedule.dates, old_dates, schedule.dates.size)
      text == result and names(rows, schedule.docket, jobs)
    }
  }

  var rows = List<Row>()
  for job, request in schedule.docket.requests {
    invariant names(rows, schedule.docket, in_neither(schedule.dates, old_dates, job))

    if schedule.dates[job] is none and old_dates[job] is none {
      street = schedule.docket.town.streets[request.street]
      rows.push([request.id, street.name, refusal(schedule, job, edit meter).text])
    }
  }

  section("Placed by neither", ["Job", "Street", "Why not"], rows)
}

fn too_few_working_days(docket: Docket, old_dates: Dates) -> Text {
  claim any section(_, _, rows, _) returned text {
    jobs = cut_short_in(docket, old_dates, docket.requests.size)
    text == result and lists(rows, docket, jobs, old_dates)
  }

  var rows = List<Row>()
  for job, request in docket.requests {
    invariant lists(rows, docket, cut_short_in(docket, old_dates, job), old_dates)

    closure = old_dates[job] else continue
    worked = request.working_days(closure.first, closure.last)
    if worked < request.days {
      var row = closure_row(docket, request.id, closure)
      row.push("{worked} of {request.days}")
      rows.push(row)
    }
  }

  headings: Row = ["Job", "Street", "First day", "Last day", "Working days"]
  section("Too few working days in the old version", headings, rows)
}
