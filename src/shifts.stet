// Moving jobs by a number of days: which ones to move together, and how far.
import ./permits { Closure }

// The sets of two or more jobs that overlap, directly or through each other. A long job ties
// together all that happen during it, so the sets that remain without the longer jobs count too.
pub fn overlapping_groups(dates: [Closure?]) -> List<List<Size>> {
  var placed = List<(Size, Closure)>(), groups = List<List<Size>>()
  for job, granted in dates {
    if granted is some(closure) { placed.push((job, closure)) }
  }

  placed.sort_by(((_, closure)) => closure.first)
  for longest in Set.of(placed.map(((_, closure)) => closure.days())) {
    var busy_until = Int.min_value()
    for (job, closure) in placed {
      if closure.days() > longest { continue }
      if closure.first > busy_until { groups.push([]) }
      groups[groups.size - 1].push(job)
      busy_until = max(busy_until, closure.last)
    }
  }

  Set.of(groups.filter(group => group.size > 1)).keys()
}

// The days on which a street closes or reopens.
fn changes(closures: [Closure]) -> List<Int> {
  closures.flat_map(closure => [Int(closure.first), closure.last + 1])
}

// The numbers of days, from `low` to `high`, by which it may be best to shift the moving closures.
//
// A window may be years long. Suppose that all their ends are more than a fortnight from any change
// in the other closures. They then also fit a week earlier and a week later, and one of those is at
// least as good. So only the shifts that put an end near a change or a limit need to be tried.
pub fn worth_trying(moving: [Closure], others: [Closure], low: Int, high: Int) -> List<Int> {
  var anchors: List<Int> = [low, high], shifts = List<Int>(), untried = low
  ends = changes(moving)
  for change in changes(others) {
    for end in ends { anchors.push(change - end) }
  }

  anchors.sort()
  for anchor in anchors {
    for shift in max(untried, anchor - 14)..=min(anchor + 14, high) {
      shifts.push(shift)
      untried = shift + 1
    }
  }

  shifts
}
