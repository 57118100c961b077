// Urgent jobs get their dates first. The search then arranges the ordinary requests around them,
// and can no more move them than it can an issued permit.
import ./detours { Meter }
import ./openings { AllowedDates }
import ./permits { Closure, Dates, Docket, Request }

// The docket as it would be if no ordinary request had been made.
pub fn urgent_docket(docket: Docket) -> Docket {
  Docket { ..docket, requests: docket.requests.filter(request => request.is_urgent) }
}

// Gives each request in turn the first dates on which it fits.
pub fn first_dates(docket: Docket, edit meter: Meter) -> Dates {
  var dates = Dates()
  for request in docket.requests {
    others = docket.closures_with(dates)
    openings = AllowedDates(request).beside(others, docket.weekly_detour_limit)
    dates.push(openings.first_fit(edit meter))
  }

  dates
}

// Of every request's dates, just those of the ordinary ones.
pub fn ordinary_part(requests: [Request], dates: Dates) -> Dates {
  var part = Dates()
  for job, request in requests {
    if not request.is_urgent { part.push(dates[job]) }
  }

  part
}

// Whether the urgent jobs among these requests have exactly the dates in `urgent`, in that order.
pub spec fn keeps_urgent_dates(requests: [Request], dates: [Closure?], urgent: [Closure?]) -> Bool {
  dates.size == requests.size and every job, request in requests {
    if request.is_urgent {
      urgent.get(requests[..job].count(earlier => earlier.is_urgent)) == some(dates[job])
    }
  }
}

pub fn in_application_order(requests: [Request], urgent: Dates, ordinary: Dates) -> Dates {
  claim keeps_urgent_dates(requests, result, urgent)

  var dates = Dates(), urgent_count = 0
  for job, request in requests {
    if request.is_urgent {
      dates.push(urgent[urgent_count])
      urgent_count += 1
    } else {
      dates.push(ordinary[job - urgent_count])
    }
  }

  dates
}
