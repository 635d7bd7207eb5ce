import ./units { Instant }

fn sample(at: Instant, flow: Flow, is_estimate: Bool = false) -> Sample {
  Sample { at, flow, labels: Labels { is_estimate }, curve_from: 0 }
}

test "a burst of samples in a storm doesn't outweigh the quiet hours" {
  sum = total(
    [sample(0, 1), sample(900, 1), sample(950, 9), sample(975, 9), sample(1000, 9)],
    0,
    1000,
    900,
  )
  expect sum.volume() == 1600 and sum.mean() == 1.6
}

test "a gap adds neither time nor water" {
  sum = total([sample(0, 2), sample(100, 2), sample(201, 4), sample(301, 4)], 0, 1000, 100)
  expect sum.seconds == 200 and sum.volume() == 600 and sum.mean() == 3
  expect total([sample(0, 2)], 0, 1000, 100).mean() is none
  expect total([], 0, 1000, 100).volume() is none
}

test "the water between two samples is shared by the days on each side of midnight" {
  samples = [sample(-100, 0, is_estimate: true), sample(300, 4)]
  (before, after) = (total(samples, -1000, 0, 400), total(samples, 0, 1000, 400))
  expect before.volume() == 50 and after.volume() == 750
  expect before.labels.is_estimate and after.labels.is_estimate
  expect not total(samples, 300, 1000, 400).labels.is_estimate
}

test "midnight neither loses nor adds water, even where its flow isn't a whole unit" {
  samples = [sample(-43_200, 1), sample(43_200, 1.000001)]
  (before, after) = (total(samples, -86_400, 0, 86_400), total(samples, 0, 86_400, 86_400))
  expect before.half_ml + after.half_ml == 2_000_001 * 86_400
}

test "a piece of the longest and steepest stretch doesn't overflow" {
  samples = [sample(0, 0), sample(86_400, 5_000_000_000)]
  expect total(samples, 43_200, 86_400, 86_400).mean() == 3_750_000_000
  expect total(samples, 0, 86_399, 86_400).plus(total(samples, 86_399, 86_400, 86_400)).mean()
    == 2_500_000_000
}
