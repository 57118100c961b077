import ./model
import ./samples { SmallClosure, SmallDay }

test "each day has the streets that some closure covers" (
  small: List<SmallClosure>,
  first: SmallDay,
  last: SmallDay,
) {
  closures = small.map(each => each.closure())
  var day: Int = first
  Timeline(closures).each_part(first, last, (streets, days) => {
    expect days >= 1
    for _ in 0..days {
      expect streets == model.closed_on(closures, day)
      day += 1
    }
  })

  expect day == max(first, last + 1)
}
