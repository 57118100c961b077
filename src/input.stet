// Reads a docket from JSON, and turns the names in it into positions.
import json { Json }
import time
import ./calendar { Day }
import ./permits { Closure, Days, Docket, Permit, Request }
import ./town { Meters, Neighborhood, Street, Town }

pub data InvalidInput { message: Text }

type Name = Text where not it.is_blank(), "can't be blank"
type Date = time.Date where it.year >= 1, "can't be before the year 1"

data StreetEntry is Json { name: Name, from: Name, to: Name, meters: Meters }
data NeighborhoodEntry is Json { name: Name, junction: Name }

data PermitEntry is Json { id: Name, street: Name, first_day: Date, last_day: Date }
  where first_day <= last_day, "last_day is before first_day"

data RequestEntry is Json { id: Name, street: Name, days: Days, earliest: Date, latest: Date }
  where earliest <= latest, "latest is before earliest"

// No field has a default, since a forgotten list would silently drop the rule that it feeds.
data Document is Json {
  hospital: Name,
  weekly_detour_limit: u64,
  streets: List<StreetEntry>,
  neighborhoods: List<NeighborhoodEntry>,
  issued: List<PermitEntry>,
  requests: List<RequestEntry>,
}

// The names of one kind of thing, numbered in the order in which they were added.
type Names { kind: Text, positions: Map<Text, Size> = Map() }

fn Names.add(edit self, name: Str) -> Size {
  next = @positions.size
  @positions.get_or_insert(name, next)
}

fn Names.find(self, name: Str) -> Size {
  @positions.get(name) else fail InvalidInput { message: "no {@kind} is named {json.quote(name)}" }
}

fn distinct_names(kind: Str, listed: [Name]) -> Names {
  var names = Names { kind }
  for position, name in listed {
    if names.add(name) != position {
      fail InvalidInput { message: "more than one {kind} is named {json.quote(name)}" }
    }
  }

  names
}

fn town_of(document: Document) -> Town {
  var junctions = Names { kind: "junction" }
  streets = document.streets.map(entry => Street {
    name: entry.name,
    from: junctions.add(entry.from),
    to: junctions.add(entry.to),
    meters: entry.meters,
  })

  _ = distinct_names("neighborhood", document.neighborhoods.map(entry => entry.name))
  neighborhoods = document.neighborhoods.map(entry => Neighborhood {
    name: entry.name,
    junction: junctions.find(entry.junction),
  })

  hospital = junctions.find(document.hospital)
  Town { junction_count: junctions.positions.size, hospital, streets, neighborhoods }
}

fn day_of(date: Date) -> Day { date.day_number() }

pub fn read_docket(source: [u8]) -> Docket {
  document = json.decode_strict<Document>(source) catch e { fail InvalidInput { message: "{e}" } }
  streets = distinct_names("street", document.streets.map(entry => entry.name))
  ids = document.issued.map(entry => entry.id) + document.requests.map(entry => entry.id)
  _ = distinct_names("permit or request", ids)

  issued = document.issued.map(entry => Permit {
    id: entry.id,
    closure: Closure {
      street: streets.find(entry.street),
      first: day_of(entry.first_day),
      last: day_of(entry.last_day),
    },
  })

  requests = document.requests.map(entry => Request {
    id: entry.id,
    street: streets.find(entry.street),
    days: entry.days,
    earliest: day_of(entry.earliest),
    latest: day_of(entry.latest),
  })

  Docket {
    town: town_of(document),
    weekly_detour_limit: document.weekly_detour_limit,
    issued,
    requests,
  }
}
