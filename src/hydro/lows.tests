import ./made_up { steady_day, steady_days }

fn starts(days: [Day], length: Length, limit: Size = 10) -> List<Int> {
  driest(days, length, 90, limit).map(spell => Int(spell.start))
}

test "the driest weeks come in order, and don't overlap" {
  days = steady_days([3, 3, 3, 3, 3, 3, 3, 9, 1, 1, 1, 1, 1, 1, 1, 2, 9])
  expect starts(days, 7) == [8, 0]
  expect starts(days, 7, limit: 1) == [8]
  expect starts(days[..6], 7) == [] and starts([], 1) == []
}

test "the earliest wins a tie" { expect starts(steady_days([2, 1, 2, 1]), 1) == [1, 3, 0, 2] }

test "one second too little coverage keeps a day, and each week that has it, from a record" {
  var days = steady_days([5, 5, 5, 5, 5, 5, 5, 0, 1, 1, 1, 1, 1, 1])
  days[7] = steady_day(7, 0, seconds: 77_760)
  expect starts(days, 1, limit: 1) == [7] and starts(days, 7) == [7, 0]

  days[7] = steady_day(7, 0, seconds: 77_759)
  expect starts(days, 1, limit: 1) == [8] and starts(days, 7) == [0]
}
