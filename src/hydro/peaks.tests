import ./made_up { steady_day, steady_days }

fn peak_days(flows: [Int], reach: Reach) -> List<Int> {
  find(steady_days(flows), reach).map(peak => peak.sample.at / day_seconds)
}

test "a storm with two crests has one peak, and the highest storm comes first" {
  flows = [1, 1, 1, 5, 3, 6, 2, 1, 1, 9, 4, 2, 1]
  expect peak_days(flows, 2) == [9, 5]
  expect peak_days(flows, 1) == [9, 5, 3]
}

test "the earlier of two equal storms comes first" {
  expect peak_days([1, 4, 1, 7, 1, 4, 1], 1) == [3, 1, 5]
}

test "a flat top peaks once, and a steady or falling creek doesn't peak" {
  expect peak_days([1, 1, 4, 4, 4, 4, 1, 1], 1) == [2]
  expect peak_days([2, 2, 2, 2, 2], 1) == []
  expect peak_days([9, 7, 5, 3, 1], 1) == []
  expect peak_days([], 2) == []
}

test "a peak says if the logger stopped on its day or the one on either side" {
  short = each(0..5)
  var days = steady_days([1, 2, 9, 2, 1])
  days[short].water = steady_day(short, 1, seconds: 86_399).water
  expect find(days, 2).map(peak => peak.is_near_gap) == [1 <= short <= 3]
}
