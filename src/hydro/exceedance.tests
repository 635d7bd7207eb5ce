import ./made_up { steady_day, steady_days }

test "the flow for a share of days is one that a day really had" {
  ranking = rank(steady_days([2, 8, 4, 4]), 90)
  expect ranking.flow_reached(each(1, 25))?.flow == 8
  expect ranking.flow_reached(each(26, 75))?.flow == 4
  expect ranking.flow_reached(each(76, 100))?.flow == 2
  expect ranking.days_reaching(4) == 3 and ranking.days_reaching(4.000001) == 1
}

test "a day with too little coverage isn't ranked" {
  short = steady_day(1, 0, seconds: 77_759)
  expect rank([steady_day(0, 3), short], 90).flow_reached(100)?.flow == 3
  expect rank([short], 90).flow_reached(50) is none
}

test "a flow has the labels of any day with that mean" {
  labels = each(Labels { is_estimate: true }, Labels { is_provisional: true })
  var days = steady_days([5, 0, 0, 0])
  days[each(1..4)].water.labels = labels
  expect rank(days, 90).flow_reached(75)?.labels == labels
  expect rank(days, 90).flow_reached(25)?.labels == Labels {}
}
