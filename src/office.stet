// The calls to the office's old Python module, legacy/permit_office.py. office.py answers the port.
import glue
import ./calendar { Day }
import ./permits { Closure, Dates, Docket, Request }
import ./town { Town }

// The old module's copy of the town, which stays in Python between calls.
pub foreign type StreetMap

pub port Office {
  StreetMap.load(town: Town) -> StreetMap fails glue.LibraryError

  // Each neighborhood's extra meters to the hospital, or none for one that's cut off.
  StreetMap.detours(self, closed_streets: [Size]) readonly -> List<u64?> fails glue.LibraryError

  // The day on which the old module would start each request, or none for one that it turns down.
  StreetMap.grant(self, issued: [Closure], requests: [Request]) readonly -> List<Day?>
    fails glue.LibraryError
}

// The dates that the old module would grant. They may cut a neighborhood off.
pub fn old_dates(docket: Docket) -> Dates {
  starts = StreetMap.load(docket.town).grant(docket.closures_with([]), docket.requests)
  if starts.size != docket.requests.size {
    fail glue.LibraryError { message: "it didn't give one answer for each request" }
  }

  var dates = Dates()
  for job, request in docket.requests {
    if starts[job] is some(start) and not request.can_start_on(start) {
      fail glue.LibraryError { message: "it put {request.id} outside its window" }
    }

    dates.push(starts[job].map(start => request.closure_from(start)))
  }

  dates
}
