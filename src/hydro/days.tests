import ./units { Instant }

fn sample(at: Instant, flow: Flow, labels: Labels = Labels {}) -> Sample {
  Sample { at, flow, labels, curve_from: 0 }
}

// Samples that are over 100 seconds apart leave a gap.
fn first_day(samples: [Sample]) -> Day { summarize(0, 0, samples, max_gap: 100) }

test "a day's lowest and highest flows are its own, and the earliest wins a tie" {
  outside: Flow = each(0, 9)
  day = first_day([
    sample(-1, outside),
    sample(0, 2),
    sample(50, 2),
    sample(86_350, 5),
    sample(86_399, 5),
    sample(86_400, outside),
  ])
  expect day.lowest == sample(0, 2) and day.highest == sample(86_350, 5)

  empty = first_day([sample(-1, outside), sample(86_400, outside)])
  expect empty.lowest is none and empty.highest is none
}

test "a lone sample labels its day only if it's the lowest or the highest" {
  labels = each(Labels { is_estimate: true }, Labels { is_provisional: true })
  flow: Flow = each(1, 3, 5)
  day = first_day([sample(0, 2), sample(100, 4), sample(5000, flow, labels)])
  expect day.water.labels == Labels {}
  expect day.labels() == if flow == 3 { Labels {} } else { labels }
}
