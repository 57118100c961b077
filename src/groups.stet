// Jobs that overlap are often cheaper together, so that none of them would gain by starting sooner
// alone. This finds such groups, and earlier dates for a whole one.
import ./costs { added_by }
import ./detours { Meter }
import ./permits { Closure }
import ./shifts { Mover, Shapes }

// The sets of two or more jobs that overlap, directly or through each other. A long job ties
// together all that happen during it, so the sets that remain without the longer jobs count too.
pub fn overlapping_groups(dates: [Closure?]) -> List<List<Size>> {
  var placed = List<(Size, Closure)>(), groups = List<List<Size>>()
  for job, granted in dates {
    if granted is some(closure) { placed.push((job, closure)) }
  }

  placed.sort_by(((_, closure)) => closure.first)
  for longest in Set.of(placed.map(((_, closure)) => closure.days())) {
    var busy_until = Int.min_value()
    for (job, closure) in placed {
      if closure.days() > longest { continue }
      if closure.first > busy_until { groups.push([]) }
      groups[groups.size - 1].push(job)
      busy_until = max(busy_until, closure.last)
    }
  }

  Set.of(groups.filter(group => group.size > 1)).keys()
}

// How hard to look for a group's earlier dates.
pub type Effort =
  | quick     // It only tries shifts near another closure, or near either end of their range.
  | thorough  // It also tries those near days off, which is slow if there are centuries of them.

// The group's earliest dates, up to `most_days` sooner, on which it fits and adds no more than now.
pub fn earliest_dates(
  group: [Mover],
  most_days: Int,
  effort: Effort,
  others: [Closure],
  weekly_limit: i128,
  edit meter: Meter,
) -> List<Closure> {
  current = shifts.shifted(group, 0) else panic("a job's dates keep its window and its calendar")
  spans = current.map(closure => Closure { ..closure, first: closure.first - most_days })
  nearby = others.filter(other => spans.any(closure => closure.shares_a_week_with(other)))

  // It fits where it is, unless Python finds that reopening a street can lengthen a detour.
  now = added_by(current, nearby, weekly_limit, edit meter) else return current
  shapes = match effort {
    :quick => Shapes {}
    :thorough => Shapes(group, -most_days, -1)
  }

  for shift in shifts.worth_trying(group, shapes, nearby, -most_days, -1) {
    sooner = shifts.shifted(group, shift) else continue
    added = added_by(sooner, nearby, weekly_limit, edit meter) else continue
    if added <= now { return sooner }
  }

  current
}
