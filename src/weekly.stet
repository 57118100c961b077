// Each week's detours, with the issued permits alone and with each version's dates.
import ./days { Day }
import ./detours { Detour, Meter, is_busy_week, weeks_of }
import ./figures { Figures, week_of_timeline }
import ./permits { Dates }
import ./schedule { Schedule }
import ./timeline { Timeline }

pub data WeekTotals { monday: Day, issued_only: Detour, new_version: Detour, old_version: Detour }

// One for each week in which either version has something closed, in order.
pub fn weekly_totals(schedule: Schedule, old_dates: Dates, edit meter: Meter) -> List<WeekTotals> {
  spec issued = schedule.docket.issued.map(permit => permit.closure)
  spec proposed = issued + schedule.dates.filter_map(dates => dates)
  spec granted = issued + old_dates.filter_map(dates => dates)
  claim if succeeds {
    every monday: Day {
      result.any(week => week.monday == monday)
        == (is_busy_week(proposed, monday) or is_busy_week(granted, monday))
    }
  }

  claim every figures: Figures {
    if succeeds and meter.agrees_with(figures) {
      every week in result {
        week.issued_only.meters == figures.weekly(issued, week.monday)
          and week.new_version.meters == figures.weekly(proposed, week.monday)
          and week.old_version.meters == figures.weekly(granted, week.monday)
      }
    }
  }

  new_closures = schedule.docket.closures_with(schedule.dates)
  old_closures = schedule.docket.closures_with(old_dates)
  issued_only = Timeline(schedule.docket.issued_closures())
  new_version = Timeline(new_closures)
  old_version = Timeline(old_closures)
  prove issued_only.shows(issued) and new_version.shows(proposed) and old_version.shows(granted)

  mondays = weeks_of(new_closures + old_closures)
  var weeks = List<WeekTotals>()
  for at, monday in mondays {
    invariant weeks.map(week => week.monday) == mondays[..at]

    // Each timeline gives the same total as its own closures do.
    prove every figures: Figures {
      figures.total(issued_only, monday, monday + 7) == figures.weekly(issued, monday)
        and figures.total(new_version, monday, monday + 7) == figures.weekly(proposed, monday)
        and figures.total(old_version, monday, monday + 7) == figures.weekly(granted, monday)
    } by {
      week_of_timeline(figures, issued_only, issued, monday)
      week_of_timeline(figures, new_version, proposed, monday)
      week_of_timeline(figures, old_version, granted, monday)
    }

    weeks.push(WeekTotals {
      monday,
      issued_only: meter.weekly(issued_only, monday),
      new_version: meter.weekly(new_version, monday),
      old_version: meter.weekly(old_version, monday),
    })
  }

  weeks
}
