// Jobs with holidays and no deadline, which the search may first put in the year 9999. Each of
// these dockets takes minutes if a group creeps back from there, so keep them exactly as they are.
import server/scenarios
import ../main { run_on }
import ../permits { Docket, Request }
import ../samples { day_of, days_off, millbrook_with, request, weekday_crew }
import ../samples { high_street, hill_road, mill_bridge, north_bridge }
import ../samples { park_avenue, quarry_lane, river_walk }

const holidays = ["01-01", "03-26", "05-31", "07-05", "09-06", "11-25", "12-24"]

// A request for each street and number of days. Their crew has the holidays off, from 2027 on.
fn with_holidays(jobs: [(Size, Int)], years: Int, limit: u64 = 6000) -> Docket {
  dates =
    List.filled_by(years, at => 2027 + at).flat_map(year => holidays.map(day => "{year}-{day}"))
  crew = weekday_crew(dates.map(date => days_off(date, date)), max_idle_days: 4)
  var requests = List<Request>()
  for at, (street, days) in jobs {
    requests.push(request("J{at + 1}", street, days, "2027-03-01", "9999-12-31", crew))
  }

  millbrook_with(requests, limit: limit)
}

// Fails the test unless the report begins with this table, and is the same with deadlines in 2040.
fn expect_deadlines_change_nothing(take docket: Docket, proposed: Str) {
  outcome = run_on(docket)
  expect outcome.stdout.cut_text("\n\n").0 == proposed

  for edit job in docket.requests { job.latest = day_of("2040-12-31") }
  expect run_on(docket) == outcome
}

test "eight jobs with no deadline are planned in time" with scenarios {
  jobs: List<(Size, Int)> = [
    (north_bridge, 60),
    (north_bridge, 10),
    (north_bridge, 40),
    (park_avenue, 10),
    (north_bridge, 60),
    (north_bridge, 120),
    (north_bridge, 60),
    (park_avenue, 5),
  ]

  proposed = """
    Proposed dates:
    Job  Street        First day   Last day    Idle days  Shares with
    J1   North Bridge  2027-03-01  2027-05-24         25  J2, J3, J5, J6, J7
    J2   North Bridge  2027-03-01  2027-03-12          2  J1, J3, J5, J6, J7
    J3   North Bridge  2027-03-01  2027-04-26         17  J1, J2, J5, J6, J7
    J4   Park Avenue   2027-03-01  2027-03-12          2  J8
    J5   North Bridge  2027-03-01  2027-05-24         25  J1, J2, J3, J6, J7
    J6   North Bridge  2027-03-01  2027-08-18         51  J1, J2, J3, J5, J7
    J7   North Bridge  2027-03-01  2027-05-24         25  J1, J2, J3, J5, J6
    J8   Park Avenue   2027-03-01  2027-03-05          0  J4
    """
  expect_deadlines_change_nothing(with_holidays(jobs, years: 3), proposed)
}

test "twelve jobs with no deadline are planned in time" with scenarios {
  jobs: List<(Size, Int)> = [
    (river_walk, 40),
    (mill_bridge, 40),
    (mill_bridge, 40),
    (north_bridge, 120),
    (quarry_lane, 10),
    (north_bridge, 40),
    (river_walk, 40),
    (river_walk, 60),
    (north_bridge, 40),
    (north_bridge, 5),
    (north_bridge, 20),
    (north_bridge, 20),
  ]

  proposed = """
    Proposed dates:
    Job  Street        First day   Last day    Idle days  Shares with
    J1   River Walk    2027-03-01  2027-04-26         17  J7, J8
    J2   Mill Bridge   2027-09-13  2027-11-05         14  J3
    J3   Mill Bridge   2027-09-13  2027-11-05         14  J2
    J4   North Bridge  2027-03-01  2027-08-18         51  J6, J9, J10, J11, J12
    J5   Quarry Lane   2027-03-01  2027-03-12          2
    J6   North Bridge  2027-03-01  2027-04-26         17  J4, J9, J10, J11, J12
    J7   River Walk    2027-03-01  2027-04-26         17  J1, J8
    J8   River Walk    2027-03-01  2027-05-24         25  J1, J7
    J9   North Bridge  2027-03-01  2027-04-26         17  J4, J6, J10, J11, J12
    J10  North Bridge  2027-03-01  2027-03-05          0  J4, J6, J9, J11, J12
    J11  North Bridge  2027-03-01  2027-03-29          9  J4, J6, J9, J10, J12
    J12  North Bridge  2027-03-01  2027-03-29          9  J4, J6, J9, J10, J11
    """
  expect_deadlines_change_nothing(with_holidays(jobs, years: 3), proposed)
}

test "sixteen jobs with no deadline are planned in time" with scenarios {
  jobs: List<(Size, Int)> = [
    (hill_road, 40),
    (river_walk, 10),
    (quarry_lane, 60),
    (mill_bridge, 60),
    (high_street, 60),
    (river_walk, 20),
    (quarry_lane, 20),
    (river_walk, 90),
    (river_walk, 20),
    (north_bridge, 10),
    (high_street, 10),
    (quarry_lane, 10),
    (park_avenue, 5),
    (north_bridge, 5),
    (hill_road, 5),
    (river_walk, 120),
  ]

  proposed = """
    Proposed dates:
    Job  Street        First day   Last day    Idle days  Shares with
    J1   Hill Road     2027-07-12  2027-09-03         14  J15
    J2   River Walk    2027-03-01  2027-03-12          2  J6, J8, J9, J16
    J3   Quarry Lane   2027-03-01  2027-05-24         25  J7, J12
    J4   Mill Bridge   2027-08-19  2027-11-11         25
    J5   High Street   2027-03-01  2027-05-24         25  J11
    J6   River Walk    2027-03-01  2027-03-29          9  J2, J8, J9, J16
    J7   Quarry Lane   2027-03-01  2027-03-29          9  J3, J12
    J8   River Walk    2027-03-01  2027-07-07         39  J2, J6, J9, J16
    J9   River Walk    2027-03-01  2027-03-29          9  J2, J6, J8, J16
    J10  North Bridge  2027-03-01  2027-03-12          2  J14
    J11  High Street   2027-03-01  2027-03-12          2  J5
    J12  Quarry Lane   2027-03-01  2027-03-12          2  J3, J7
    J13  Park Avenue   2027-03-01  2027-03-05          0
    J14  North Bridge  2027-03-01  2027-03-05          0  J10
    J15  Hill Road     2027-07-12  2027-07-16          0  J1
    J16  River Walk    2027-03-01  2027-08-18         51  J2, J6, J8, J9
    """
  expect_deadlines_change_nothing(with_holidays(jobs, years: 5, limit: 20_000), proposed)
}
