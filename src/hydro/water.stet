// Adds up the water that passed between samples. Only flows come in here, and never heights, so a
// height can't be averaged before it's converted.
part proofs/water

import ./gauge { Labels, Sample }
import ./units { CubicMeters, Cumecs, Flow, Instant }

// The water that passed during the covered part of some time.
pub data Water {
  seconds: Int = 0,   // How much of the time is covered.
  half_ml: i128 = 0,  // In half milliliters, which makes each trapezoid a whole number.
  labels: Labels = Labels {},
}

pub fn Water.plus(self, other: Water) -> Water {
  Water {
    seconds: @seconds + other.seconds,
    half_ml: @half_ml + other.half_ml,
    labels: @labels.and_also(other.labels),
  }
}

// The mean over the covered time, or none if there's none of that.
pub fn Water.mean(self) -> Flow? {
  claim (result is none) == (@seconds <= 0)
  claim if result is some(mean) {
    -@seconds <= 2 * @seconds * mean.units - @half_ml <= @seconds
  }

  if @seconds <= 0 { return none }
  Cumecs.units(Int((@half_ml + @seconds).floor_div(2 * @seconds)))
}

// The volume over the covered time, or none if there's none of that.
pub fn Water.volume(self) -> CubicMeters? {
  claim (result is none) == (@seconds <= 0)
  claim if result is some(volume) { -100_000 <= 200_000 * volume.units - @half_ml <= 100_000 }

  if @seconds <= 0 { return none }
  CubicMeters.units(Int((@half_ml + 100_000).floor_div(200_000)))
}

// How many of the seconds from `start` to `end` are covered by two samples in a row.
spec fn covered(a: Sample, b: Sample, start: Int, end: Int, max_gap: Int) -> Int {
  if b.at - a.at > max_gap { 0 } else { max(0, min(b.at, end) - max(a.at, start)) }
}

// The water from `a` until `at`, rounded toward what `a`'s flow would give. The flow changes evenly
// from `a` to `b`.
spec fn area_until(a: Sample, b: Sample, at: Int) -> Int {
  if b.at <= a.at { return 0 }
  elapsed = at - a.at
  rise = b.flow.units - a.flow.units
  2 * a.flow.units * elapsed + rise * elapsed * elapsed / (b.at - a.at)
}

// The water that passed in the covered seconds.
spec fn area(a: Sample, b: Sample, start: Int, end: Int, max_gap: Int) -> Int {
  if covered(a, b, start, end, max_gap) == 0 { return 0 }
  area_until(a, b, min(b.at, end)) - area_until(a, b, max(a.at, start))
}

// Only this running total is rounded, so what one day loses by that, the next one gains. Dividing
// toward zero moves each day's piece toward its own sample's flow, and so never past its extremes.
fn half_ml_until(a: Sample, b: Sample, at: Int) -> i128 {
  require a.at < b.at, a.at <= at <= b.at
  claim result == area_until(a, b, at)

  if at == a.at { return 0 }
  (first, last, elapsed) = (i128(a.flow.units), i128(b.flow.units), i128(at - a.at))
  if at == b.at { return (first + last) * elapsed }
  2 * first * elapsed + (last - first) * elapsed * elapsed / (b.at - a.at)
}

fn between(a: Sample, b: Sample, start: Int, end: Int, max_gap: Int) -> Water {
  claim result.seconds == covered(a, b, start, end, max_gap)
  claim result.half_ml == area(a, b, start, end, max_gap)

  (from, to) = (max(a.at, start), min(b.at, end))
  if b.at - a.at > max_gap or from >= to { return Water {} }

  // `total` needs this to prove that a gap never counts as no water.
  proof rounding_is_small(b.flow.units - a.flow.units, from - a.at, to - a.at, b.at - a.at)
  Water {
    seconds: to - from,
    half_ml: half_ml_until(a, b, to) - half_ml_until(a, b, from),
    labels: a.labels.and_also(b.labels),
  }
}

// How much of the time from `start` to `end` the samples cover.
pub spec fn seconds_covered(samples: [Sample], start: Int, end: Int, max_gap: Int) -> Int {
  range_list(1, samples.size).sum(i => covered(samples[i - 1], samples[i], start, end, max_gap))
}

// The area under the samples from `start` to `end`, leaving out the gaps.
pub spec fn area_under(samples: [Sample], start: Int, end: Int, max_gap: Int) -> Int {
  range_list(1, samples.size).sum(i => area(samples[i - 1], samples[i], start, end, max_gap))
}

// Adds up the water from `start` to `end`. The samples are in order of time.
pub fn total(samples: [Sample], start: Int, end: Int, max_gap: Int) -> Water {
  claim result.seconds == seconds_covered(samples, start, end, max_gap)
  claim result.half_ml == area_under(samples, start, end, max_gap)
  claim result.labels.is_estimate == any i in 1..samples.size {
    covered(samples[i - 1], samples[i], start, end, max_gap) > 0
      and (samples[i - 1].labels.is_estimate or samples[i].labels.is_estimate)
  }

  claim result.labels.is_provisional == any i in 1..samples.size {
    covered(samples[i - 1], samples[i], start, end, max_gap) > 0
      and (samples[i - 1].labels.is_provisional or samples[i].labels.is_provisional)
  }

  // A gap never counts as no water, which would take the mean below every flow that was measured.
  claim every floor: Flow {
    if samples.all(sample => sample.flow >= floor) {
      result.half_ml >= 2 * floor.units * result.seconds
    }
  }

  var sum = Water {}
  for i in 1..samples.size {
    sum = sum.plus(between(samples[i - 1], samples[i], start, end, max_gap))
  }

  sum
}

// The flow on the straight line from `a` to `b` at this time, to the nearest unit. A tie rounds up.
pub spec fn flow_at(a: Sample, b: Sample, at: Int) -> Int {
  claim if at == a.at { result == a.flow.units },
    if a.at < at and at == b.at { result == b.flow.units }

  span = b.at - a.at
  if span <= 0 { return a.flow.units }
  weighted = a.flow.units * (b.at - at) + b.flow.units * (at - a.at)
  (2 * weighted + span).floor_div(2 * span)
}

// line.value_at would round a tie down where the creek is falling, and no other flow is rounded so.
fn sample_between(a: Sample, b: Sample, at: Instant) -> Sample {
  require a.at < b.at, a.at <= at <= b.at
  claim result.at == at, result.labels == a.labels.and_also(b.labels)
  claim result.flow.units == flow_at(a, b, at)

  (rise, span) = (i128(b.flow.units - a.flow.units), b.at - a.at)
  flow = a.flow + Cumecs.units(Int((2 * rise * (at - a.at) + span).floor_div(2 * span)))
  Sample { at, flow, labels: a.labels.and_also(b.labels), curve_from: a.curve_from }
}

// Whether the time that two samples in a row cover, from `start` to `end`, reaches `at`.
pub spec fn reaches(a: Sample, b: Sample, at: Int, start: Int, end: Int, max_gap: Int) -> Bool {
  covered(a, b, start, end, max_gap) > 0 and a.at <= at <= b.at
}

// Whether `found` is the flow at `start` or at `end`, and the covered time reaches it.
pub spec fn is_at_an_end(
  found: Sample,
  samples: [Sample],
  start: Int,
  end: Int,
  max_gap: Int,
) -> Bool {
  (found.at == start or found.at == end) and any i in 1..samples.size {
    (a, b) = (samples[i - 1], samples[i])
    reaches(a, b, found.at, start, end, max_gap)
      and found.flow.units == flow_at(a, b, found.at)
      and found.labels == a.labels.and_also(b.labels)
  }
}

// Returns the flows at `start` and at `end`, leaving out one that the covered time doesn't reach.
pub fn flows_at_ends(samples: [Sample], start: Int, end: Int, max_gap: Int) -> List<Sample> {
  claim every found in result { is_at_an_end(found, samples, start, end, max_gap) }
  claim every i in 1..samples.size {
    (a, b) = (samples[i - 1], samples[i])
    every at in [start, end] {
      if reaches(a, b, at, start, end, max_gap) {
        result.any(found => found.flow.units == flow_at(a, b, at))
      }
    }
  }

  var found = List<Sample>()
  for i in 1..samples.size {
    (a, b) = (samples[i - 1], samples[i])
    if b.at - a.at > max_gap or max(a.at, start) >= min(b.at, end) { continue }
    if a.at <= start { found.push(sample_between(a, b, start)) }
    if b.at >= end { found.push(sample_between(a, b, end)) }
  }

  found
}

// Any piece of a stretch gets the area under the straight line, to within half a milliliter.
pub proof fn a_piece_is_a_trapezoid(a: Sample, b: Sample, from: Int, to: Int, max_gap: Int) {
  require a.at <= from < to <= b.at, b.at - a.at <= max_gap

  // The exact flows at `from` and `to`, added together. This is times `span`, to keep it whole.
  spec span = b.at - a.at
  spec ends = a.flow.units * (2 * b.at - from - to) + b.flow.units * (from + to - 2 * a.at)
  claim -span < area(a, b, from, to, max_gap) * span - ends * (to - from) < span

  rounding_is_small(b.flow.units - a.flow.units, from - a.at, to - a.at, span)
}

// Whether the flow is from `low` to `high` at both ends of the time that two samples cover.
pub spec fn stays_within(
  a: Sample,
  b: Sample,
  start: Int,
  end: Int,
  max_gap: Int,
  low: Int,
  high: Int,
) -> Bool {
  covered(a, b, start, end, max_gap) == 0
    or (low <= flow_at(a, b, max(a.at, start)) <= high
      and low <= flow_at(a, b, min(b.at, end)) <= high)
}

// If the flow stays within some bounds, so does its mean, once that's rounded.
pub proof fn the_mean_stays_within(
  samples: [Sample],
  start: Int,
  end: Int,
  max_gap: Int,
  low: Int,
  high: Int,
) {
  require max_gap <= end - start
  require every i in 1..samples.size {
    stays_within(samples[i - 1], samples[i], start, end, max_gap, low, high)
  }

  spec seconds = seconds_covered(samples, start, end, max_gap)
  spec half_ml = area_under(samples, start, end, max_gap)
  claim (seconds == 0 and half_ml == 0)
    or (seconds > 0 and (2 * low - 1) * seconds <= half_ml < (2 * high + 1) * seconds)

  if samples.size > 1 {
    rest = samples.size - 1
    the_mean_stays_within(samples[..rest], start, end, max_gap, low, high)
    last_stretch(samples, start, end, max_gap)
    a_piece_stays_within(samples[rest - 1], samples[rest], start, end, max_gap, low, high)
  }
}

// Cutting a time in two, as midnight does, loses no water and counts none twice.
pub proof fn parts_add_up(samples: [Sample], start: Int, cut: Int, end: Int, max_gap: Int) {
  require start <= cut <= end
  claim area_under(samples, start, cut, max_gap) + area_under(samples, cut, end, max_gap)
    == area_under(samples, start, end, max_gap)
  claim seconds_covered(samples, start, cut, max_gap) + seconds_covered(samples, cut, end, max_gap)
    == seconds_covered(samples, start, end, max_gap)
}

// No second is covered twice, so a day never has more coverage than time.
pub proof fn coverage_fits(samples: [Sample], start: Int, end: Int, max_gap: Int) {
  require start <= end, every i in 1..samples.size { samples[i - 1].at <= samples[i].at }

  spec until = min(end, samples.last()?.at else start)
  claim 0 <= seconds_covered(samples, start, end, max_gap) <= max(0, until - start)

  if samples.size > 1 {
    coverage_fits(samples[..samples.size - 1], start, end, max_gap)
  }
}

// A day only needs the samples within `max_gap` of it, which are those from `low` until `high`.
pub proof fn far_samples_add_nothing(
  samples: [Sample],
  low: Int,
  high: Int,
  start: Int,
  end: Int,
  max_gap: Int,
) {
  require 0 <= low <= high <= samples.size
  require every i in 0..low { samples[i].at < start - max_gap }
  require every i in high..samples.size { samples[i].at > end + max_gap }
  claim area_under(samples[low..high], start, end, max_gap)
    == area_under(samples, start, end, max_gap)
  claim seconds_covered(samples[low..high], start, end, max_gap)
    == seconds_covered(samples, start, end, max_gap)

  if samples.size > 0 {
    rest = samples.size - 1
    far_samples_add_nothing(samples[..rest], min(low, rest), min(high, rest), start, end, max_gap)
    last_stretch(samples, start, end, max_gap)
    last_stretch(samples[low..high], start, end, max_gap)
  }
}
