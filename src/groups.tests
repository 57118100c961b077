import random
import ./permits { Request }
import ./samples { closed_in_march, march, millbrook, off_in_march, weekday_crew }
import ./samples { hill_road, mill_bridge }

test "short jobs form a group of their own during a long one" {
  dates: List<Closure?> = [
    closed_in_march(0, 1, 20),
    closed_in_march(1, 5, 6),
    none,
    closed_in_march(2, 6, 7),
    closed_in_march(3, 8, 9),
    closed_in_march(4, 21, 22),
  ]

  expect overlapping_groups(dates).sorted() == [[0, 1, 3, 4], [1, 3]]
}

test "a group is brought forward if any shift at all would do" {
  set_time_limit(120s)
  var meter = Meter(millbrook().town), rng = random.new(4), moved = 0, stayed = 0
  for _ in 0..1500 {
    // There are so many days off before the group that few shifts are as cheap, if any.
    requests = List.filled_by(2, _ => {
      days = List.filled_by(rng.between(30, 150), _ => rng.between(1, 300))
      crew = weekday_crew(days.map(day => off_in_march(day, day)), rng.between(2, 4))
      street = [mill_bridge, hill_road][rng.below(2)]
      days_needed = rng.between(3, 12)
      Request {
        id: "R",
        street,
        days: days_needed,
        earliest: march(1),
        latest: march(400),
        calendar: crew,
      }
    })

    group = requests.map(request => Mover { request, start: march(302 + rng.below(5)) })
    first = rng.between(1, 100)
    others = [closed_in_march(rng.below(8), first, first + rng.below(250))]
    current = shifts.shifted(group, 0) else continue
    now = added_by(current, others, 7000, edit meter) else continue
    var can_move = false
    for shift in -300..0 {
      sooner = shifts.shifted(group, shift) else continue
      if added_by(sooner, others, 7000, edit meter) is some(added) and added <= now {
        can_move = true
      }
    }

    found = earliest_dates(group, 300, :thorough, others, 7000, edit meter)
    expect (found != current) == can_move
    if can_move { moved += 1 } else { stayed += 1 }
  }

  expect moved > 20 and stayed > 20
}
