import ./samples { closed_in_march }

test "short jobs form a group of their own during a long one" {
  dates: List<Closure?> = [
    closed_in_march(0, 1, 20),
    closed_in_march(1, 5, 6),
    none,
    closed_in_march(2, 6, 7),
    closed_in_march(3, 8, 9),
    closed_in_march(4, 21, 22),
  ]

  expect overlapping_groups(dates).sorted() == [[0, 1, 3, 4], [1, 3]]
}
