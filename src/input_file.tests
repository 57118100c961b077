// Writes the input file for a docket, as README.md describes it. These types have none of the rules
// of input.stet's, so a test can change a field to something that's refused.
import json { Json, RawJson }
import ./calendar { Calendar }
import ./model { iso_date }
import ./permits { Docket }

pub data StreetEntry is Json { name: Text, from: Text, to: Text, meters: u32 }
pub data NeighborhoodEntry is Json { name: Text, junction: Text }
pub data PermitEntry is Json { id: Text, street: Text, first_day: Text, last_day: Text }

pub data RequestEntry is Json {
  id: Text,
  street: Text,
  days: Int,
  earliest: Text,
  latest: Text,
  calendar: Text?,
  urgent: RawJson?,
}

pub data DaysOffEntry is Json { first_day: Text, last_day: Text }

pub data CalendarEntry is Json {
  name: Text,
  weekdays: List<Text>,
  days_off: List<DaysOffEntry>,
  max_idle_days: Int,
}

// A field that's none is left out.
pub data InputFile is Json {
  hospital: Text,
  weekly_detour_limit: u64,
  streets: List<StreetEntry>,
  neighborhoods: List<NeighborhoodEntry>,
  issued: List<PermitEntry>,
  requests: List<RequestEntry>,
  calendars: List<CalendarEntry>?,
}

pub fn calendar_entry(crew: Calendar) -> CalendarEntry {
  names = ["Mon", "Tue", "Wed", "Thu", "Fri", "Sat", "Sun"]
  CalendarEntry {
    name: crew.name,
    weekdays: crew.weekdays.map(weekday => copy names[Int(weekday)]),
    days_off: crew.days_off.map(off => DaysOffEntry {
      first_day: iso_date(off.first),
      last_day: iso_date(off.last),
    }),
    max_idle_days: crew.max_idle_days,
  }
}

fn junction_name(junction: Size) -> Text { "J{junction}" }

// It lists just the calendars that the requests name.
pub fn InputFile.new(docket: Docket) -> InputFile {
  town = docket.town
  var calendars = List<CalendarEntry>()
  for request in docket.requests {
    if request.calendar is some(crew) { _ = calendars.push_unique(calendar_entry(crew)) }
  }

  InputFile {
    hospital: junction_name(town.hospital),
    weekly_detour_limit: docket.weekly_detour_limit,
    streets: town.streets.map(street => StreetEntry {
      name: street.name,
      from: junction_name(street.from),
      to: junction_name(street.to),
      meters: street.meters,
    }),
    neighborhoods: town.neighborhoods.map(neighborhood => NeighborhoodEntry {
      name: neighborhood.name,
      junction: junction_name(neighborhood.junction),
    }),
    issued: docket.issued.map(permit => PermitEntry {
      id: permit.id,
      street: town.streets[permit.closure.street].name,
      first_day: iso_date(permit.closure.first),
      last_day: iso_date(permit.closure.last),
    }),
    requests: docket.requests.map(request => RequestEntry {
      id: request.id,
      street: town.streets[request.street].name,
      days: request.days,
      earliest: iso_date(request.earliest),
      latest: iso_date(request.latest),
      calendar: request.calendar?.name,
      urgent: if request.is_urgent { json.encode_raw(true) } else { none },
    }),
    calendars: if calendars.is_empty() { none } else { calendars },
  }
}

pub fn InputFile.text(self) -> Text { json.encode(self) }

pub fn docket_json(docket: Docket) -> Text { InputFile(docket).text() }
