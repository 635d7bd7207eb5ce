// Adds up the water that passed between samples. Only flows come in here, and never heights, so a
// height can't be averaged before it's converted.
import ./gauge { Labels, Sample }
import ./line
import ./units { CubicMeters, Cumecs, Flow }

// The water that passed during the covered part of some time.
pub data Water {
  seconds: Int = 0,   // How much of the time is covered.
  half_ml: i128 = 0,  // In half milliliters, which makes each trapezoid a whole number.
  labels: Labels = Labels {},
}

pub fn Water.plus(self, other: Water) -> Water {
  Water {
    seconds: @seconds + other.seconds,
    half_ml: @half_ml + other.half_ml,
    labels: @labels.and_also(other.labels),
  }
}

// The mean over the covered time, or none if there's none of that.
pub fn Water.mean(self) -> Flow? {
  claim (result is none) == (@seconds <= 0)
  claim if result is some(mean) {
    -@seconds <= 2 * @seconds * mean.units - @half_ml <= @seconds
  }

  if @seconds <= 0 { return none }
  Cumecs.units(Int((@half_ml + @seconds).floor_div(2 * @seconds)))
}

// The volume over the covered time, or none if there's none of that.
pub fn Water.volume(self) -> CubicMeters? {
  claim (result is none) == (@seconds <= 0)
  claim if result is some(volume) { -100_000 <= 200_000 * volume.units - @half_ml <= 100_000 }

  if @seconds <= 0 { return none }
  CubicMeters.units(Int((@half_ml + 100_000).floor_div(200_000)))
}

// How many of the seconds from `start` to `end` are covered by two samples in a row.
spec fn covered(a: Sample, b: Sample, start: Int, end: Int, max_gap: Int) -> Int {
  if b.at - a.at > max_gap { 0 } else { max(0, min(b.at, end) - max(a.at, start)) }
}

// The least and the most water that those seconds may be given. Both are the trapezoid's area,
// unless `start` or `end` cuts it.
spec fn least(a: Sample, b: Sample, start: Int, end: Int, max_gap: Int) -> Int {
  ends = if start <= a.at and b.at <= end {
    a.flow.units + b.flow.units
  } else {
    2 * min(a.flow.units, b.flow.units)
  }

  ends * covered(a, b, start, end, max_gap)
}

spec fn most(a: Sample, b: Sample, start: Int, end: Int, max_gap: Int) -> Int {
  ends = if start <= a.at and b.at <= end {
    a.flow.units + b.flow.units
  } else {
    2 * max(a.flow.units, b.flow.units)
  }

  ends * covered(a, b, start, end, max_gap)
}

// The flow is taken to change evenly from one sample to the next.
fn between(a: Sample, b: Sample, start: Int, end: Int, max_gap: Int) -> Water {
  claim result.seconds == covered(a, b, start, end, max_gap)
  claim least(a, b, start, end, max_gap) <= result.half_ml <= most(a, b, start, end, max_gap)

  (from, to) = (max(a.at, start), min(b.at, end))
  if b.at - a.at > max_gap or from >= to { return Water {} }
  first = line.value_at(a.at, a.flow.units, b.at, b.flow.units, from)
  last = line.value_at(a.at, a.flow.units, b.at, b.flow.units, to)
  Water {
    seconds: to - from,
    half_ml: i128(first + last) * (to - from),
    labels: a.labels.and_also(b.labels),
  }
}

// Adds up the water from `start` to `end`. The samples are in order of time.
pub fn total(samples: [Sample], start: Int, end: Int, max_gap: Int) -> Water {
  claim result.seconds == range_list(1, samples.size)
    .sum(i => covered(samples[i - 1], samples[i], start, end, max_gap))
  claim result.labels.is_estimate == any i in 1..samples.size {
    covered(samples[i - 1], samples[i], start, end, max_gap) > 0
      and (samples[i - 1].labels.is_estimate or samples[i].labels.is_estimate)
  }

  claim result.labels.is_provisional == any i in 1..samples.size {
    covered(samples[i - 1], samples[i], start, end, max_gap) > 0
      and (samples[i - 1].labels.is_provisional or samples[i].labels.is_provisional)
  }

  claim range_list(1, samples.size).sum(i => least(samples[i - 1], samples[i], start, end, max_gap))
    <= result.half_ml
  claim range_list(1, samples.size).sum(i => most(samples[i - 1], samples[i], start, end, max_gap))
    >= result.half_ml

  // A gap never counts as no water, which would take the mean below every flow that was measured.
  claim every floor: Flow {
    if samples.all(sample => sample.flow >= floor) {
      result.half_ml >= 2 * floor.units * result.seconds
    }
  }

  var sum = Water {}
  for i in 1..samples.size {
    sum = sum.plus(between(samples[i - 1], samples[i], start, end, max_gap))
  }

  sum
}
