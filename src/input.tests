const sample = `
  {
    "hospital": "H", "weekly_detour_limit": 900,
    "streets": [
      {"name": "Ash", "from": "A", "to": "H", "meters": 100},
      {"name": "Elm", "from": "A", "to": "B", "meters": 250}
    ],
    "neighborhoods": [{"name": "East", "junction": "B"}, {"name": "West", "junction": "A"}],
    "issued": [{"id": "P", "street": "Elm", "first_day": "1970-01-02", "last_day": "1970-01-04"}],
    "requests": [
      {"id": "R", "street": "Ash", "days": 2, "earliest": "1970-01-05", "latest": "1970-01-09"}
    ]
  }
  `

test "names become positions, and dates become days" {
  expect read_docket(sample) == Docket {
    town: Town {
      junction_count: 3,
      hospital: 1,
      streets: [
        Street { name: "Ash", from: 0, to: 1, meters: 100 },
        Street { name: "Elm", from: 0, to: 2, meters: 250 },
      ],
      neighborhoods: [
        Neighborhood { name: "East", junction: 2 },
        Neighborhood { name: "West", junction: 0 },
      ],
    },
    weekly_detour_limit: 900,
    issued: [Permit { id: "P", closure: Closure { street: 1, first: 1, last: 3 } }],
    requests: [Request { id: "R", street: 0, days: 2, earliest: 4, latest: 8 }],
  }
}

// What's wrong with the sample once part of it is replaced.
fn complaint(part: Str, replacement: Str) -> Text {
  _ = read_docket(sample.replace(part, replacement)) catch e { return e.message }
  "nothing"
}

test "a name has to mean exactly one thing" {
  expect complaint(`"hospital": "H"`, `"hospital": "X"`) == `no junction is named "X"`
  expect complaint(`"junction": "B"`, `"junction": "X"`) == `no junction is named "X"`
  expect complaint(`"street": "Elm"`, `"street": "elm"`) == `no street is named "elm"`
  expect complaint(`"street": "Ash"`, `"street": "Oak"`) == `no street is named "Oak"`
  expect complaint(`"name": "Elm"`, `"name": "Ash"`) == `more than one street is named "Ash"`
  expect complaint("West", "East") == `more than one neighborhood is named "East"`
  expect complaint(`"R"`, `"P"`) == `more than one permit or request is named "P"`
}

test "no name, junction or id may begin or end with white space" {
  (field, key, name) = each(
    ("hospital", "hospital", "H"),
    ("streets[0].name", "name", "Ash"),
    ("streets[0].from", "from", "A"),
    ("streets[1].to", "to", "B"),
    ("neighborhoods[1].name", "name", "West"),
    ("neighborhoods[0].junction", "junction", "B"),
    ("issued[0].id", "id", "P"),
    ("issued[0].street", "street", "Elm"),
    ("requests[0].id", "id", "R"),
    ("requests[0].street", "street", "Ash"),
  )

  // These are JSON's escapes. The last three are the no-break, em and ideographic spaces.
  space = each(" ", `\t`, `\n`, `\r`, `\u00a0`, `\u2003`, `\u3000`)
  part = "\"{key}\": \"{name}\""
  blank = complaint(part, "\"{key}\": \"{space}\"")
  expect blank.contains(field) and blank.ends_with("can't be blank")

  padded = each("{space}{name}", "{name}{space}")
  expect complaint(part, "\"{key}\": \"{padded}\"")
    == blank.replace("be blank", "begin or end with white space")
}

test "white space inside a name is kept, and compared exactly" {
  docket = read_docket(sample.replace("East", "Old Town").replace("West", "Old  Town"))
  expect docket.town.neighborhoods.map(each => each.name) == ["Old Town", "Old  Town"]
}

test "a value that's out of range is refused where it stands" {
  expect complaint(`"R"`, `" "`) == `"requests[0].id": can't be blank`
  expect complaint("1970-01-04", "1970-01-01") == `"issued[0]": last_day is before first_day`
  expect complaint("1970-01-09", "1970-01-04") == `"requests[0]": latest is before earliest`
  expect complaint("1970-01-02", "0000-12-31")
    == `"issued[0].first_day": can't be before the year 1`
  expect complaint("1970-01-09", "1970-02-30").starts_with(`"requests[0].latest"`)
  expect complaint(`"days": 2`, `"days": 0`).starts_with(`"requests[0].days"`)
  expect complaint("250", "0").starts_with(`"streets[1].meters"`)
  expect complaint("900", "-1").contains("weekly_detour_limit")
}

test "a misspelled field isn't skipped" { expect complaint("issued", "isued").contains("isued") }

test "a list that's null or given twice is refused" {
  // Each of these would otherwise drop the permits, and their streets would count as open.
  permits = `[{"id": "P", "street": "Elm", "first_day": "1970-01-02", "last_day": "1970-01-04"}]`
  expect complaint(permits, "null").contains("issued")
  expect complaint(permits, permits + `, "issued": []`).contains("issued")
}

test "every field is required" {
  field = each("hospital", "weekly_detour_limit", "streets", "neighborhoods", "issued", "requests")
  var fields = json.decode<Map<Text, json.RawJson>>(sample)
  expect read_docket(json.encode(fields)) succeeds
  _ = fields.swap_remove(field)
  expect read_docket(json.encode(fields)) fails InvalidInput { .. }
}

test "damaged input is read or refused, and never panics" (position: u16, new_byte: u8?) {
  var source = each(copy sample, sample_with_calendars()).into_bytes()
  index = Int(position) % source.size
  if new_byte is some(byte) { source[index] = byte } else { source.truncate(index) }
  _ = read_docket(source) catch e { expect not e.message.is_empty() }
}

const calendars = `
  "calendars": [
    {"name": "unused", "weekdays": ["Sun"], "days_off": [], "max_idle_days": 6},
    {"name": "crew", "weekdays": ["Fri", "Mon"], "max_idle_days": 0, "days_off": [
      {"first_day": "1970-02-03", "last_day": "1970-02-04"},
      {"first_day": "1970-02-01", "last_day": "1970-02-03"}
    ]}
  ],
  `

fn sample_with_calendars() -> Text {
  sample
    .replace(`"issued"`, calendars + `"issued"`)
    .replace(`"days": 2`, `"days": 2, "calendar": "crew"`)
}

test "a request gets the calendar that it names" {
  var docket = read_docket(sample)
  expect read_docket(sample.replace(`"issued"`, calendars + `"issued"`)) == docket

  days_off = [DaysOff { first: 33, last: 34 }, DaysOff { first: 31, last: 33 }]
  docket.requests[0].calendar = Frozen.of(Calendar("crew", [:fri, :mon], days_off, 0))
  expect read_docket(sample_with_calendars()) == docket
}

fn calendar_complaint(part: Str, replacement: Str) -> Text {
  _ = read_docket(sample_with_calendars().replace(part, replacement)) catch e { return e.message }
  "nothing"
}

test "a calendar's name follows the usual rules" {
  expect complaint(`"days": 2`, `"days": 2, "calendar": "crew"`) == `no calendar is named "crew"`
  expect calendar_complaint(`"name": "crew"`, `"name": "Crew"`) == `no calendar is named "crew"`
  expect calendar_complaint("unused", "crew") == `more than one calendar is named "crew"`
  expect calendar_complaint("unused", "") == `"calendars[0].name": can't be blank`
  expect calendar_complaint(`"calendar": "crew"`, `"calendar": "crew "`)
    == `"requests[0].calendar": can't begin or end with white space`
}

test "a bad calendar is refused where it's wrong, even if no request names it" {
  expect calendar_complaint(`["Sun"]`, "[]") == `"calendars[0].weekdays": can't be empty`
  expect calendar_complaint(`"Sun"`, `"Sun", "Mon", "Sun"`)
    == `"calendars[0].weekdays": can't repeat a day`
  expect calendar_complaint(`"Sun"`, each(`"sun"`, `"Sunday"`, "7", "null", `{"Sun": []}`))
    .starts_with(`"calendars[0].weekdays[0]`)
  expect calendar_complaint(": 6", each(": -1", ": 1.5", `: "6"`))
    .starts_with(`"calendars[0].max_idle_days"`)
  expect calendar_complaint("02-04", "02-02")
    == `"calendars[1].days_off[0]": last_day is before first_day`
  expect calendar_complaint("1970-02-01", each("0000-02-01", "1970-02-30"))
    .starts_with(`"calendars[1].days_off[1].first_day"`)
}

test "a calendar needs all four fields" {
  (field, part) = each(
    ("name", `"name": "unused", `),
    ("weekdays", `"weekdays": ["Sun"], `),
    ("days_off", `"days_off": [], `),
    ("max_idle_days", `, "max_idle_days": 6`),
  )

  message = calendar_complaint(part, "")
  expect message.contains("calendars[0]") and message.contains(field)
}

test "a null doesn't stand for no calendar, or for no days off" {
  expect calendar_complaint(`"calendar": "crew"`, `"calendar": null`)
    .contains("requests[0].calendar")
  expect calendar_complaint(`"days_off": []`, `"days_off": null`).contains("calendars[0].days_off")
  expect complaint(`"issued"`, `"calendars": null, "issued"`).contains("calendars")
}

test "a request is urgent only if it says true" {
  var docket = read_docket(sample)
  expect read_docket(sample.replace(`"days": 2`, `"days": 2, "urgent": false`)) == docket
  docket.requests[0].is_urgent = true
  expect read_docket(sample.replace(`"days": 2`, `"days": 2, "urgent": true`)) == docket
}

test "any other value for urgent is refused by name" {
  value = each("null", "0", "1", `"true"`, `""`, "[]", "[true]", "\{}")
  expect complaint(`"days": 2`, `"days": 2, "urgent": ` + value).starts_with(`"requests[0].urgent"`)
}
