// Reads a docket from JSON, and turns the names in it into positions.
import json { Json }
import time
import unicode
import ./calendar { Calendar, DaysOff, IdleDays, Weekday }
import ./days { Day }
import ./permits { Closure, Days, Docket, Permit, Request }
import ./town { Meters, Neighborhood, Street, Town }

pub data InvalidInput { message: Text }

type Name = Text
  where not it.is_blank(), "can't be blank",
    unicode.trim(it) == it, "can't begin or end with white space"

type Date = time.Date where it.year >= 1, "can't be before the year 1"

data StreetEntry is Json { name: Name, from: Name, to: Name, meters: Meters }
data NeighborhoodEntry is Json { name: Name, junction: Name }

data PermitEntry is Json { id: Name, street: Name, first_day: Date, last_day: Date }
  where first_day <= last_day, "last_day is before first_day"

data RequestEntry {
  id: Name,
  street: Name,
  days: Days,
  earliest: Date,
  latest: Date,
  calendar: Name?,
  urgent: Bool = false,
} where earliest <= latest, "latest is before earliest"

RequestEntry is Json { null_is_none = false }

type Weekdays = List<Weekday>
  where not it.is_empty(), "can't be empty",
    Weekday.all.all(day => it.count(each => each == day) <= 1), "can't repeat a day"

data DaysOffEntry is Json { first_day: Date, last_day: Date }
  where first_day <= last_day, "last_day is before first_day"

data CalendarEntry is Json {
  name: Name,
  weekdays: Weekdays,
  days_off: List<DaysOffEntry>,
  max_idle_days: IdleDays,
}

// A forgotten list would silently drop the rule that it feeds, so only `calendars` has a default.
// If that one is forgotten, a request that names a calendar is refused.
data Document is Json {
  hospital: Name,
  weekly_detour_limit: u64,
  streets: List<StreetEntry>,
  neighborhoods: List<NeighborhoodEntry>,
  issued: List<PermitEntry>,
  requests: List<RequestEntry>,
  calendars: List<CalendarEntry> = [],
}

// The names of one kind of thing, numbered in the order in which they were added.
type Names { kind: Text, positions: Map<Text, Size> = Map() }
  claim every _, position in @positions { position < @positions.size }
  claim are_distinct(@positions)

spec fn are_distinct(positions: Map<Text, Size>) -> Bool {
  every a, at_a in positions {
    every b, at_b in positions { (a == b) == (at_a == at_b) }
  }
}

fn Names.add(edit self, name: Str) -> Size {
  next = @positions.size
  @positions.get_or_insert(name, next)
}

fn Names.find(self, name: Str) -> Size {
  @positions.get(name) else fail InvalidInput { message: "no {@kind} is named {json.quote(name)}" }
}

fn distinct_names(kind: Str, listed: [Name]) -> Names {
  claim if succeeds {
    every name, position in result.positions { listed.get(position) == name }
  }

  var names = Names { kind }
  for position, name in listed {
    if names.add(name) != position {
      fail InvalidInput { message: "more than one {kind} is named {json.quote(name)}" }
    }
  }

  names
}

// Whether the town is the document's, with its junctions numbered like this.
spec fn is_same_town(town: Town, document: Document, junctions: Names) -> Bool {
  are_distinct(junctions.positions)
    and junctions.positions.get(document.hospital) == town.hospital
    and are_same_streets(town.streets, document.streets, junctions)
    and town.neighborhoods.size == document.neighborhoods.size
    and every at, entry in document.neighborhoods {
      town.neighborhoods[at].name == entry.name
        and junctions.positions.get(entry.junction) == town.neighborhoods[at].junction
    }
}

spec fn are_same_streets(streets: [Street], entries: [StreetEntry], junctions: Names) -> Bool {
  streets.size == entries.size and every at, entry in entries {
    streets[at].name == entry.name
      and streets[at].meters == entry.meters
      and junctions.positions.get(entry.from) == streets[at].from
      and junctions.positions.get(entry.to) == streets[at].to
  }
}

fn town_of(document: Document) -> Town {
  claim if succeeds {
    any junctions: Names { is_same_town(result, document, junctions) }
  }

  var junctions = Names { kind: "junction" }, streets = List<Street>()
  for at, entry in document.streets {
    invariant are_same_streets(streets, document.streets[..at], junctions)

    (from, to) = (junctions.add(entry.from), junctions.add(entry.to))
    streets.push(Street { name: entry.name, from, to, meters: entry.meters })
  }

  _ = distinct_names("neighborhood", document.neighborhoods.map(entry => entry.name))
  neighborhoods = document.neighborhoods.map(entry => Neighborhood {
    name: entry.name,
    junction: junctions.find(entry.junction),
  })

  hospital = junctions.find(document.hospital)
  Town { junction_count: junctions.positions.size, hospital, streets, neighborhoods }
}

fn day_of(date: Date) -> Day { date.day_number() }

spec fn are_same_permits(permits: [Permit], entries: [PermitEntry], town: Town) -> Bool {
  permits.size == entries.size and every at, entry in entries {
    permits[at].id == entry.id
      and town.streets.get(permits[at].closure.street)?.name == entry.street
      and permits[at].closure.first == entry.first_day.day_number()
      and permits[at].closure.last == entry.last_day.day_number()
  }
}

spec fn is_same_calendar(crew: Calendar, entry: CalendarEntry) -> Bool {
  crew.name == entry.name
    and crew.weekdays == entry.weekdays
    and crew.max_idle_days == entry.max_idle_days
    and crew.days_off.size == entry.days_off.size
    and every at, off in entry.days_off {
      crew.days_off[at].first == off.first_day.day_number()
        and crew.days_off[at].last == off.last_day.day_number()
    }
}

fn calendar_of(entry: CalendarEntry) -> Frozen<Calendar> {
  claim is_same_calendar(result, entry)

  days_off =
    entry.days_off.map(off => DaysOff { first: day_of(off.first_day), last: day_of(off.last_day) })
  Frozen.of(Calendar(entry.name, entry.weekdays, days_off, entry.max_idle_days))
}

spec fn are_same_requests(
  requests: [Request],
  entries: [RequestEntry],
  town: Town,
  calendars: [CalendarEntry],
) -> Bool {
  requests.size == entries.size and every at, entry in entries {
    requests[at].id == entry.id
      and town.streets.get(requests[at].street)?.name == entry.street
      and requests[at].days == entry.days
      and requests[at].earliest == entry.earliest.day_number()
      and requests[at].latest == entry.latest.day_number()
      and requests[at].is_urgent == entry.urgent
      and requests[at].calendar?.name == entry.calendar
      and if requests[at].calendar is some(crew) {
        any listed in calendars { is_same_calendar(crew, listed) }
      }
  }
}

pub fn read_docket(source: [u8]) -> Docket {
  // Nothing in the document is dropped, changed or put on the wrong street.
  claim if succeeds {
    any json.decode_strict<Document>(_, _, _) returned document {
      result.weekly_detour_limit == document.weekly_detour_limit
        and are_same_permits(result.issued, document.issued, result.town)
        and are_same_requests(result.requests, document.requests, result.town, document.calendars)
        and any junctions: Names { is_same_town(result.town, document, junctions) }
    }
  }

  document = json.decode_strict<Document>(source) catch e { fail InvalidInput { message: "{e}" } }
  streets = distinct_names("street", document.streets.map(entry => entry.name))
  ids = document.issued.map(entry => entry.id) + document.requests.map(entry => entry.id)
  _ = distinct_names("permit or request", ids)
  calendar_names = distinct_names("calendar", document.calendars.map(entry => entry.name))
  calendars = document.calendars.map(entry => calendar_of(entry))

  town = town_of(document)
  prove every name, position in streets.positions { town.streets.get(position)?.name == name }
  var issued = List<Permit>(), requests = List<Request>()
  for at, entry in document.issued {
    invariant are_same_permits(issued, document.issued[..at], town)

    (first, last) = (day_of(entry.first_day), day_of(entry.last_day))
    closure = Closure { street: streets.find(entry.street), first, last }
    issued.push(Permit { id: entry.id, closure })
  }

  for at, entry in document.requests {
    invariant are_same_requests(requests, document.requests[..at], town, document.calendars)

    requests.push(Request {
      id: entry.id,
      street: streets.find(entry.street),
      days: entry.days,
      earliest: day_of(entry.earliest),
      latest: day_of(entry.latest),
      calendar: if entry.calendar is some(name) {
        calendars[calendar_names.find(name)]
      } else {
        none
      },
      is_urgent: entry.urgent,
    })
  }

  Docket { town, weekly_detour_limit: document.weekly_detour_limit, issued, requests }
}
