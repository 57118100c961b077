// These tests run the real main on a simulated machine.
import server/scenarios { CommandResult, run_command }
import ./input_file { InputFile }

const millbrook: [u8] = embed "../examples/millbrook.json"
const millbrook_report: Str = embed "../examples/millbrook.txt"

pub fn with_tool(scene: fn()) {
  scenarios.run(main, autostart: false, files: [("millbrook.json", millbrook)], scene)
}

// Runs the command once, with this file as its standard input.
pub fn run_on_file(file: InputFile, options: Str = "") -> CommandResult {
  var outcome = CommandResult {}
  with_tool(() => outcome = run_command("{options} -", input: file.text()))
  outcome
}

pub fn run_on(docket: Docket, options: Str = "") -> CommandResult {
  run_on_file(InputFile(docket), options)
}

pub fn failure(exit_code: u8, message: Str) -> CommandResult {
  CommandResult { exit_code, stderr: "closures: {message}\n" }
}

test "the example is read from a file or from standard input" with scenarios {
  with_tool(() => {
    expected = CommandResult { stdout: millbrook_report }
    expect run_command("millbrook.json") == expected
    expect run_command("-", input: millbrook) == expected
  })
}

// Millbrook's streets, with these permits and requests.
fn millbrook_with(issued: [Text], requests: [Text]) -> List<u8> {
  lists = `"issued": [` + issued.join(", ") + `], "requests": [` + requests.join(", ") + "]}"
  concat([millbrook.cut_bytes(`"issued"`).0, lists])
}

fn permit(id: Str, street: Str, first_day: Str, last_day: Str) -> Text {
  """
    \{"id": "{id}", "street": "{street}", "first_day": "{first_day}", "last_day": "{last_day}"}
    """
}

fn request(id: Str, street: Str, days: Int, earliest: Str, latest: Str) -> Text {
  """
    \{"id": "{id}", "street": "{street}", "days": {days},
    "earliest": "{earliest}", "latest": "{latest}"}
    """
}

test "--rounds sets how hard the search tries" with scenarios {
  // The deck has to make way for the railings, which takes a rearrangement.
  tight = millbrook
    .replace(`"days": 4, "earliest": "2027-03-01"`, `"days": 7, "earliest": "2027-03-01"`)
    .replace(`"street": "Mill Bridge", "days": 3`, `"street": "High Street", "days": 3`)
  with_tool(() => {
    placed = "railings  North Bridge  2027-03-01  2027-03-07\n"
    expect run_command("-", input: tight).stdout.contains(placed)
    expect not run_command("--rounds 0 -", input: tight).stdout.contains(placed)
    expect run_command("--rounds -1 -", input: tight).exit_code == 2
  })
}

fn crew(name: Str, weekdays: Str, days_off: [(Str, Str)], max_idle_days: Int) -> Text {
  ranges =
    days_off.map(((first, last)) => "\{\"first_day\": \"{first}\", \"last_day\": \"{last}\"}")
  """
    \{"name": "{name}", "weekdays": [{weekdays}],
    "days_off": [{ranges.join(", ")}], "max_idle_days": {max_idle_days}}
    """
}

const monday_to_friday = `"Mon", "Tue", "Wed", "Thu", "Fri"`

fn weekday_crew() -> Text { crew("weekdays", monday_to_friday, [], 2) }

fn by_crew(name: Str, job: Str) -> Text { job.replace("}", ", \"calendar\": \"{name}\"}") }

fn millbrook_with_crews(issued: [Text], requests: [Text], crews: [Text]) -> List<u8> {
  calendars = `"calendars": [` + crews.join(", ") + `], "issued"`
  millbrook_with(issued, requests).replace(`"issued"`, calendars)
}

fn urgent(job: Str, value: Str = "true") -> Text { job.replace("}", ", \"urgent\": {value}}") }

test "an urgent job starts on Thursday, while an ordinary one waits for Monday" with scenarios {
  requests = [
    urgent(
      by_crew("weekdays", request("gas", "High Street", 3, "2027-03-04", "2027-03-21")),
      "false",
    ),
    urgent(by_crew("weekdays", request("leak", "Hill Road", 3, "2027-03-04", "2027-03-21"))),
  ]

  input = millbrook_with_crews([], requests, [weekday_crew()])
  stdout = """
    Proposed dates:
    Job   Street       First day   Last day    Idle days  Shares with
    gas   High Street  2027-03-08  2027-03-10          0
    leak  Hill Road    2027-03-04  2027-03-08          2

    Issued permits, unchanged: none

    Weekly detours in meters, with a limit of 6000:
    Week of     Issued only  New version  Old version  Old version cuts off
    2027-03-01            0         2000         1500
    2027-03-08            0          500            0

    Placed only by the new version: none

    Placed only by the old version: none

    Placed by neither: none

    Too few working days in the old version:
    Job   Street       First day   Last day    Working days
    gas   High Street  2027-03-04  2027-03-06  2 of 3
    leak  Hill Road    2027-03-04  2027-03-06  2 of 3

    """
  with_tool(() => {
    expect run_command("-", input: input) == CommandResult { stdout }
  })
}

test "an urgent job doesn't wait to share a closure, but others may share its own" with scenarios {
  issued = [permit("P1", "Hill Road", "2027-03-15", "2027-03-19")]
  requests = [
    request("fiber", "Hill Road", 2, "2027-03-01", "2027-03-31"),
    urgent(request("leak", "Hill Road", 3, "2027-03-03", "2027-03-31")),
  ]

  input = millbrook_with(issued, requests)
  stdout = """
    Proposed dates:
    Job    Street     First day   Last day    Shares with
    fiber  Hill Road  2027-03-03  2027-03-04  leak
    leak   Hill Road  2027-03-03  2027-03-05  fiber

    Issued permits, unchanged:
    Permit  Street     First day   Last day
    P1      Hill Road  2027-03-15  2027-03-19

    Weekly detours in meters, with a limit of 6000:
    Week of     Issued only  New version  Old version  Old version cuts off
    2027-03-01            0         1500         1000
    2027-03-08            0            0         1500
    2027-03-15         2500         2500         2500

    Placed only by the new version: none

    Placed only by the old version: none

    Placed by neither: none

    """
  with_tool(() => {
    expect run_command("-", input: input) == CommandResult { stdout }
  })
}

test "an urgent job keeps its place, though two ordinary ones could have had it" with scenarios {
  requests = [
    request("railings", "North Bridge", 2, "2027-03-01", "2027-03-03"),
    request("lamps", "North Bridge", 2, "2027-03-02", "2027-03-04"),
    urgent(request("leak", "Mill Bridge", 4, "2027-03-01", "2027-03-04")),
  ]

  input = millbrook_with([], requests)
  stdout = """
    Proposed dates:
    Job   Street       First day   Last day    Shares with
    leak  Mill Bridge  2027-03-01  2027-03-04

    Issued permits, unchanged: none

    Weekly detours in meters, with a limit of 6000:
    Week of     Issued only  New version  Old version  Old version cuts off
    2027-03-01            0         3200     no route  Riverside

    Placed only by the new version: none

    Placed only by the old version:
    Job       Street        First day   Last day    Why not now
    railings  North Bridge  2027-03-01  2027-03-02  any dates cut off a neighborhood, along with other closures

    Placed by neither:
    Job    Street        Why not
    lamps  North Bridge  any dates cut off a neighborhood, along with other closures

    """
  with_tool(() => {
    expect run_command("-", input: input) == CommandResult { stdout }
  })
}

test "an urgent job comes first for the week's detours" with scenarios {
  requests = [
    request("fiber", "Hill Road", 5, "2027-03-01", "2027-03-21"),
    urgent(request("leak", "Mill Bridge", 5, "2027-03-01", "2027-03-21")),
  ]

  input = millbrook_with([], requests)
  stdout = """
    Proposed dates:
    Job    Street       First day   Last day    Shares with
    fiber  Hill Road    2027-03-04  2027-03-08
    leak   Mill Bridge  2027-03-01  2027-03-05

    Issued permits, unchanged: none

    Weekly detours in meters, with a limit of 6000:
    Week of     Issued only  New version  Old version  Old version cuts off
    2027-03-01            0         6000  (over) 6500
    2027-03-08            0          500            0

    Placed only by the new version: none

    Placed only by the old version: none

    Placed by neither: none

    """
  with_tool(() => {
    expect run_command("-", input: input) == CommandResult { stdout }
  })
}

test "an urgent job isn't put off to make room, even where the old module placed both"
    with scenarios {
  issued = [permit("P1", "Mill Bridge", "2027-03-01", "2027-03-01")]
  requests = [
    request("railings", "North Bridge", 3, "2027-03-03", "2027-03-05"),
    urgent(request("leak", "Mill Bridge", 3, "2027-03-03", "2027-03-21")),
  ]

  input = millbrook_with(issued, requests)
  stdout = """
    Proposed dates:
    Job   Street       First day   Last day    Shares with
    leak  Mill Bridge  2027-03-03  2027-03-05

    Issued permits, unchanged:
    Permit  Street       First day   Last day
    P1      Mill Bridge  2027-03-01  2027-03-01

    Weekly detours in meters, with a limit of 6000:
    Week of     Issued only  New version  Old version  Old version cuts off
    2027-03-01          800         3200          800
    2027-03-08            0            0         2400

    Placed only by the new version: none

    Placed only by the old version:
    Job       Street        First day   Last day    Why not now
    railings  North Bridge  2027-03-03  2027-03-05  any dates cut off a neighborhood, along with other closures

    Placed by neither: none

    """
  with_tool(() => {
    expect run_command("-", input: input) == CommandResult { stdout }
  })
}

test "urgent jobs don't wait for each other to share a closure" with scenarios {
  requests = [
    urgent(request("sinkhole", "Hill Road", 2, "2027-03-04", "2027-03-21")),
    urgent(request("leak", "Hill Road", 3, "2027-03-02", "2027-03-21")),
  ]

  input = millbrook_with([], requests)
  stdout = """
    Proposed dates:
    Job       Street     First day   Last day    Shares with
    sinkhole  Hill Road  2027-03-04  2027-03-05  leak
    leak      Hill Road  2027-03-02  2027-03-04  sinkhole

    Issued permits, unchanged: none

    Weekly detours in meters, with a limit of 6000:
    Week of     Issued only  New version  Old version  Old version cuts off
    2027-03-01            0         2000         1000
    2027-03-08            0            0         1500

    Placed only by the new version: none

    Placed only by the old version: none

    Placed by neither: none

    """
  with_tool(() => {
    expect run_command("-", input: input) == CommandResult { stdout }
  })
}

test "an urgent job keeps its window and its calendar" with scenarios {
  requests = [
    urgent(request("sinkhole", "High Street", 5, "2027-03-06", "2027-03-09")),
    urgent(by_crew("weekdays", request("leak", "Hill Road", 5, "2027-03-06", "2027-03-31"))),
  ]

  input = millbrook_with_crews([], requests, [
    crew("weekdays", monday_to_friday, [("2027-03-08", "2027-03-08")], 2),
  ])
  stdout = """
    Proposed dates:
    Job   Street     First day   Last day    Idle days  Shares with
    leak  Hill Road  2027-03-09  2027-03-15          2

    Issued permits, unchanged: none

    Weekly detours in meters, with a limit of 6000:
    Week of     Issued only  New version  Old version  Old version cuts off
    2027-03-01            0            0         1000
    2027-03-08            0         3000         1500
    2027-03-15            0          500            0

    Placed only by the new version: none

    Placed only by the old version: none

    Placed by neither:
    Job       Street       Why not
    sinkhole  High Street  it's longer than its window

    Too few working days in the old version:
    Job   Street     First day   Last day    Working days
    leak  Hill Road  2027-03-06  2027-03-10  2 of 5

    """
  stderr = "closures: warning: urgent job sinkhole has no dates: it's longer than its window\n"
  with_tool(() => {
    expect run_command("-", input: input) == CommandResult { stdout, stderr }
  })
}

test "an urgent job that has to wait gets a warning with both dates" with scenarios {
  leak = urgent(request("leak", "Hill Road", 3, "2027-03-01", "2027-03-28"))
  input = millbrook_with([], [leak]).replace("6000", "1000")
  stdout = """
    Proposed dates:
    Job   Street     First day   Last day    Shares with
    leak  Hill Road  2027-03-06  2027-03-08

    Issued permits, unchanged: none

    Weekly detours in meters, with a limit of 1000:
    Week of     Issued only  New version  Old version  Old version cuts off
    2027-03-01            0         1000  (over) 1500
    2027-03-08            0          500            0

    Placed only by the new version: none

    Placed only by the old version: none

    Placed by neither: none

    """
  stderr = "closures: warning: urgent job leak starts on 2027-03-06 instead of 2027-03-01\n"
  with_tool(() => {
    expect run_command("-", input: input) == CommandResult { stdout, stderr }
  })
}

test "warnings for urgent jobs follow those for cut-offs, and other jobs get none" with scenarios {
  // The leak only waits for its crew, and the paving isn't urgent.
  requests = [
    urgent(request("main", "Orchard Close", 2, "2027-03-06", "2027-03-21")),
    urgent(by_crew("weekdays", request("leak", "Mill Bridge", 3, "2027-03-06", "2027-03-21"))),
    request("paving", "Orchard Close", 2, "2027-03-06", "2027-03-21"),
    urgent(by_crew("weekdays", request("sinkhole", "North Bridge", 2, "2027-03-06", "2027-03-21"))),
  ]

  issued = [permit("P1", "Orchard Close", "2020-06-01", "2020-06-02")]
  input = millbrook_with_crews(issued, requests, [weekday_crew()])
  stdout = """
    Proposed dates:
    Job       Street        First day   Last day    Idle days  Shares with
    leak      Mill Bridge   2027-03-08  2027-03-10          0
    sinkhole  North Bridge  2027-03-11  2027-03-12          0

    Issued permits, unchanged:
    Permit  Street         First day   Last day
    P1      Orchard Close  2020-06-01  2020-06-02

    Weekly detours in meters, with a limit of 6000:
    Week of     Issued only  New version  Old version  Old version cuts off
    2020-06-01     no route     no route     no route  Orchards
    2027-03-01            0            0     no route  Riverside
    2027-03-08            0         2400          800

    Placed only by the new version: none

    Placed only by the old version: none

    Placed by neither:
    Job     Street         Why not
    main    Orchard Close  closing this street alone cuts off a neighborhood
    paving  Orchard Close  closing this street alone cuts off a neighborhood

    Too few working days in the old version:
    Job       Street        First day   Last day    Working days
    leak      Mill Bridge   2027-03-06  2027-03-08  1 of 3
    sinkhole  North Bridge  2027-03-06  2027-03-07  0 of 2

    """
  stderr = """
    closures: warning: on 2020-06-01, the issued permits (P1) already cut off Orchards
    closures: warning: urgent job main has no dates: closing this street alone cuts off a neighborhood
    closures: warning: urgent job sinkhole starts on 2027-03-11 instead of 2027-03-08

    """
  with_tool(() => {
    expect run_command("-", input: input) == CommandResult { stdout, stderr }
  })
}

test "an urgent job's id is given whole, and can't forge a warning" with scenarios {
  long = "x".repeat(2000)
  job = urgent(request("{long}\\nforged", "Hill Road", 2, "2027-03-01", "2027-03-01"))
  with_tool(() => {
    expect run_command("-", input: millbrook_with([], [job])).stderr
      == "closures: warning: urgent job {long}\\x0aforged has no dates: it's longer than its window\n"
  })
}
