// Towns and dockets that the tests share.
import time
import ./calendar { Calendar, DaysOff }
import ./days { Day }
import ./input
import ./permits { Closure, Docket, Permit, Request }
import ./town { Neighborhood, Street, Town }

pub const millbrook_json: [u8] = embed "../examples/millbrook.json"

pub fn millbrook() -> Docket { input.read_docket(millbrook_json) }

// The positions of Millbrook's streets.
pub const hospital_road = 0
pub const park_avenue = 1
pub const high_street = 2
pub const mill_bridge = 3
pub const north_bridge = 4
pub const river_walk = 5
pub const hill_road = 6
pub const quarry_lane = 7
pub const orchard_close = 8

// Millbrook's streets and neighborhoods, with none of the example's permits or requests.
pub fn millbrook_with(
  requests: List<Request> = [],
  issued: List<Permit> = [],
  limit: u64 = 6000,
) -> Docket {
  Docket { town: millbrook().town, weekly_detour_limit: limit, issued, requests }
}

// The day that's written like 2027-03-01.
pub fn day_of(date: Str) -> Day {
  (time.Date.parse(date) else panic("not a date")).day_number()
}

pub fn permit(id: Str, street: Size, first_day: Str, last_day: Str) -> Permit {
  Permit { id, closure: Closure { street, first: day_of(first_day), last: day_of(last_day) } }
}

pub fn request(
  id: Str,
  street: Size,
  days: Int,
  earliest: Str,
  latest: Str,
  calendar: Frozen<Calendar>? = none,
) -> Request {
  Request { id, street, days, earliest: day_of(earliest), latest: day_of(latest), calendar }
}

pub fn days_off(first_day: Str, last_day: Str) -> DaysOff {
  DaysOff { first: day_of(first_day), last: day_of(last_day) }
}

pub fn urgently(job: Request) -> Request { Request { ..job, is_urgent: true } }

// A town of five junctions, with the hospital at 0. It may have loops, parallel streets and parts
// that aren't connected.
pub type SmallJunction = Int where 0 <= it < 5
pub type SmallMeters = u32 where 1 <= it <= 9
pub data SmallTown { streets: [(SmallJunction, SmallJunction, SmallMeters); 8] }

pub fn SmallTown.town(self) -> Town {
  Town {
    junction_count: 5,
    hospital: 0,
    streets: @streets.map(((from, to, meters)) => Street { name: "{from}-{to}", from, to, meters }),
    neighborhoods: [1, 2].map(junction => Neighborhood { name: "N{junction}", junction }),
  }
}

pub type SmallStreet = Int where 0 <= it < 8

// Four weeks, which begin on a Monday.
pub type SmallDay = Int where 4 <= it < 32
pub type SmallDays = Int where 1 <= it <= 9
pub data SmallClosure { street: SmallStreet, first: SmallDay, days: SmallDays }

pub fn SmallClosure.closure(self) -> Closure {
  Closure { street: @street, first: @first, last: @first + @days - 1 }
}

// A day in March 2027, which begins on a Monday.
pub fn march(day_of_month: Int) -> Day { 20_877 + day_of_month }

pub fn closed_in_march(street: Size, first: Int, last: Int) -> Closure {
  Closure { street, first: march(first), last: march(last) }
}

pub fn off_in_march(first: Int, last: Int) -> DaysOff {
  DaysOff { first: march(first), last: march(last) }
}

pub fn weekday_crew(
  off: [DaysOff] = [],
  max_idle_days: Int = 2,
  name: Str = "weekdays",
) -> Frozen<Calendar> {
  Frozen.of(Calendar(name, [:mon, :tue, :wed, :thu, :fri], off, max_idle_days))
}

// The window has `slack` more days than the job needs, so at -1 it's too short.
pub type Slack = Int where -1 <= it <= 12
pub data SmallRequest { street: SmallStreet, days: SmallDays, earliest: SmallDay, slack: Slack }

pub type SmallLimit = u64 where it <= 60

pub data SmallDocket {
  town: SmallTown,
  limit: SmallLimit,
  issued: [SmallClosure?; 2],
  requests: [SmallRequest?; 7],
}

pub fn SmallDocket.docket(self) -> Docket {
  Docket {
    town: @town.town(),
    weekly_detour_limit: @limit,
    issued: @issued.filter_map(small => Permit { id: "P", closure: (try small).closure() }),
    requests: @requests.filter_map(small => small.map(job => Request {
      id: "R",
      street: job.street,
      days: job.days,
      earliest: job.earliest,
      latest: max(job.earliest, job.earliest + job.days - 1 + job.slack),
    })),
  }
}
