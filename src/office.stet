// The calls to the office's old Python module, legacy/permit_office.py. office.py answers the port.
import glue
import ./days { Day }
import ./permits { Closure, Dates, Days, Docket, Request }
import ./town { Town }

// The old module's copy of the town, which stays in Python between calls.
pub foreign type StreetMap

// All that the old module is told of a request. It knows no calendars.
pub data Application { street: Size, days: Days, earliest: Day, latest: Day }

pub port Office {
  StreetMap.load(town: Town) -> StreetMap fails glue.LibraryError

  // Each neighborhood's extra meters to the hospital, or none for one that's cut off.
  StreetMap.detours(self, closed_streets: [Size]) readonly -> List<u64?> fails glue.LibraryError

  // The day on which the old module would start each request, or none for one that it turns down.
  StreetMap.grant(self, issued: [Closure], requests: [Application]) readonly -> List<Day?>
    fails glue.LibraryError
}

// The dates that the old module would grant. They may cut a neighborhood off, or break a calendar.
pub fn old_dates(docket: Docket) -> Dates {
  applications = docket.requests.map(
    (Request { street, days, earliest, latest, .. }) => Application {
      street,
      days,
      earliest,
      latest,
    }
  )

  starts = StreetMap.load(docket.town).grant(docket.issued_closures(), applications)
  if starts.size != docket.requests.size {
    fail glue.LibraryError { message: "it didn't give one answer for each request" }
  }

  var dates = Dates()
  for job, request in docket.requests {
    if starts[job] is some(start)
        and (start < request.earliest or request.latest - start + 1 < request.days) {
      fail glue.LibraryError { message: "it put {request.id} outside its window" }
    }

    dates.push(starts[job].map(start => Closure {
      street: request.street,
      first: start,
      last: start + request.days - 1,
    }))
  }

  dates
}
