import ./made_up { steady_day, steady_days }

const measured = Counting { min_coverage: 90, uses_fills: false }
const with_fills = Counting { min_coverage: 90, uses_fills: true }

test "the flow for a share of days is one that a day really had" {
  ranking = rank(steady_days([2, 8, 4, 4]), measured)
  expect ranking.flow_reached(each(1, 25))?.flow == 8
  expect ranking.flow_reached(each(26, 75))?.flow == 4
  expect ranking.flow_reached(each(76, 100))?.flow == 2
  expect ranking.days_reaching(4) == 3 and ranking.days_reaching(4.000001) == 1
}

test "a day with too little coverage isn't ranked" {
  short = steady_day(1, 0, seconds: 77_759)
  expect rank([steady_day(0, 3), short], measured).flow_reached(100)?.flow == 3
  expect rank([short], measured).flow_reached(50) is none
}

test "a flow has the labels of any day with that mean" {
  labels = each(Labels { is_estimate: true }, Labels { is_provisional: true })
  var days = steady_days([5, 0, 0, 0])
  days[each(1..4)].water.labels = labels
  expect rank(days, measured).flow_reached(75)?.labels == labels
  expect rank(days, measured).flow_reached(25)?.labels == Labels {}
}

test "a filled day counts once, at its total mean, even if it's well covered" {
  days = [Day { ..steady_day(0, 1, seconds: 77_760), fill: 11 }]
  expect rank(days, with_fills).means == [DailyMean { flow: 2, labels: Labels {}, is_filled: true }]
  expect rank(days, measured).means == [DailyMean { flow: 1, labels: Labels {}, is_filled: false }]
}

test "a flow is filled if any day with that mean is" {
  var days = steady_days([5, 2, 2, 2])
  days[0].fill = 5
  at = each(1..4)
  days[at] = Day { ..steady_day(at, 0, seconds: 0), fill: 2 }
  expect rank(days, with_fills).flow_reached(75)?.is_filled == true
  expect rank(days, with_fills).flow_reached(25)?.is_filled == false
}
