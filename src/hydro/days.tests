import ./units { Instant }

fn sample(at: Instant, flow: Flow, labels: Labels = Labels {}) -> Sample {
  Sample { at, flow, labels, curve_from: 0 }
}

// Samples that are over 100 seconds apart leave a gap.
fn first_day(samples: [Sample]) -> Day { summarize(0, 0, samples, max_gap: 100) }

test "a day's lowest and highest flows are its own or its midnights', and the earliest wins a tie" {
  outside: Flow = each(0, 9)
  day = first_day([
    sample(-1, outside),
    sample(0, 2),
    sample(50, 2),
    sample(86_350, 5),
    sample(86_399, 5),
    sample(86_400, outside),
  ])
  expect day.lowest == if outside == 0 { sample(86_400, 0) } else { sample(0, 2) }
  expect day.highest == if outside == 9 { sample(86_400, 9) } else { sample(86_350, 5) }
  expect day.crest == sample(86_350, 5)

  empty = first_day([sample(-1, outside), sample(86_400, outside)])
  expect empty.lowest is none and empty.highest is none
}

test "a lone sample labels its day only if it's the lowest or the highest" {
  labels = each(Labels { is_estimate: true }, Labels { is_provisional: true })
  flow: Flow = each(1, 3, 5)
  day = first_day([sample(0, 2), sample(100, 4), sample(5000, flow, labels)])
  expect day.water.labels == Labels {}
  expect day.labels() == if flow == 3 { Labels {} } else { labels }
}

test "the flow at midnight is to the nearest milliliter, and a tie rounds up, rising or falling" {
  (a, b): (Flow, Flow) = each((0, 0.000003), (0.000003, 0))
  day = first_day([sample(-50, a), sample(50, b)])
  expect (if a < b { day.lowest } else { day.highest })?.flow == 0.000002
}

test "a midnight counts only for a day whose covered time reaches it" {
  expect first_day([sample(86_400, 1), sample(86_450, 1)]).highest is none
  expect first_day([sample(86_299, 1), sample(86_400, 9)]).highest?.flow == 1
  expect first_day([sample(-50, 9), sample(51, 1)]).highest?.flow == 1

  day = summarize(0, 0, [sample(0, 1), sample(86_400, 9)], max_gap: 86_400)
  expect day.lowest?.flow == 1 and day.highest?.flow == 9 and day.crest?.flow == 1
}

test "a lone sample labels its day only if no midnight goes beyond it" {
  estimate = Labels { is_estimate: true }
  flow: Flow = each(4.999999, 5)
  day = first_day([sample(-50, 9), sample(50, 1), sample(5000, flow, estimate)])
  expect day.highest?.flow == 5 and day.labels().is_estimate == (flow == 5)
}
