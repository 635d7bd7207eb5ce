// A day's summary, which is what every report is made from.
import time { DayNumber }
import ./gauge { Labels, Sample }
import ./units { Cumecs, Flow, Percent }
import ./water { Water }

pub const day_seconds = 86_400

// A hydrologist's mean flow for the uncovered part of a day.
pub type FillFlow = Cumecs where 0 <= it <= 10_000

// `lowest` and `highest` are among the day's own samples, and the flows at the midnights that its
// covered time reaches. A sample wins a tie with a midnight, and otherwise the earliest does.
pub data Day {
  number: DayNumber,
  water: Water,
  lowest: Sample?,
  highest: Sample?,
  crest: Sample?,          // The highest of its own samples, which is what a storm peak has to be.
  before_crest: Sample?,   // The last sample before `crest`, however long before.
  fill: FillFlow? = none,  // The other fields are of measured time only.
}

// Whether `found` is a sample of the day that begins at `start`, and the day had no earlier one
// with that flow.
spec fn is_first_with_its_flow(found: Sample, samples: [Sample], start: Int) -> Bool {
  samples
      .filter(sample => start <= sample.at < start + 86_400)
      .first_where(sample => sample.flow == found.flow)
    == found
}

// Whether `found` may be the lowest or the highest flow of the day that begins at `start`.
spec fn is_of_day(found: Sample, samples: [Sample], start: Int, max_gap: Int) -> Bool {
  is_first_with_its_flow(found, samples, start)
    or (water.is_at_an_end(found, samples, start, start + 86_400, max_gap)
      and not samples.any(it => start <= it.at < start + 86_400 and it.flow == found.flow))
}

// Summarizes the day that begins at `start`. The samples are in order of time, and include those
// within `max_gap` seconds of the day, and the last one before it.
pub fn summarize(
  number: DayNumber,
  start: Int,
  samples: [Sample],
  max_gap: Int,
  fill: FillFlow? = none,
) -> Day {
  claim result.number == number, result.fill == fill
  claim result.water == water.total(samples, start, start + 86_400, max_gap)
  claim every sample in samples {
    if start <= sample.at < start + 86_400 {
      result.lowest is some(low)
        and result.highest is some(high)
        and result.crest is some(crest)
        and low.flow <= sample.flow <= crest.flow <= high.flow
    }
  }

  claim every i in 1..samples.size {
    (a, b) = (samples[i - 1], samples[i])
    every midnight in [start, start + 86_400] {
      if water.reaches(a, b, midnight, start, start + 86_400, max_gap) {
        result.lowest is some(low)
          and result.highest is some(high)
          and low.flow.units <= water.flow_at(a, b, midnight) <= high.flow.units
      }
    }
  }

  // The mean is never below the lowest flow or above the highest.
  claim if max_gap <= 86_400 and result.water.mean() is some(mean) {
    result.lowest is some(low) and result.highest is some(high) and low.flow <= mean <= high.flow
  }

  // None is borrowed from the day before or the day after.
  claim if result.lowest is some(low) { is_of_day(low, samples, start, max_gap) }
  claim if result.highest is some(high) { is_of_day(high, samples, start, max_gap) }
  claim if result.crest is some(crest) { is_first_with_its_flow(crest, samples, start) }

  claim if result.crest is some(crest) {
    match result.before_crest {
      some(previous) => any i, sample in samples {
        sample == previous
          and sample.at < crest.at
          and samples[i + 1..].all(later => later.at >= crest.at)
      }
      none => samples.all(sample => sample.at >= crest.at)
    }
  }

  end = start + day_seconds
  own = samples.filter(sample => start <= sample.at < end)
  crest = own.max_by(sample => sample.flow)
  flows = own + water.flows_at_ends(samples, start, end, max_gap)
  (lowest, highest) = (flows.min_by(sample => sample.flow), flows.max_by(sample => sample.flow))

  // With no flow at all these bounds are empty, so no time is covered.
  spec floor = lowest?.flow.units else 1
  spec ceiling = highest?.flow.units else 0
  prove every i in 1..samples.size {
    water.stays_within(samples[i - 1], samples[i], start, end, max_gap, floor, ceiling)
  }

  if max_gap <= day_seconds {
    proof water.the_mean_stays_within(samples, start, end, max_gap, floor, ceiling)
  }

  Day {
    number,
    water: water.total(samples, start, end, max_gap),
    lowest,
    highest,
    crest,
    before_crest: samples.last_where(sample => crest is some(high) and sample.at < high.at),
    fill,
  }
}

// Claims use these two, so that they don't rest on the code that they check.
pub spec fn Day.has_coverage(self, percent: Int) -> Bool {
  @water.seconds * 100 >= percent * 86_400
}

// The mean over the covered time, without any fill, to the nearest unit.
pub spec fn Day.measured_mean(self) -> Int {
  if @water.seconds <= 0 { return 0 }
  Int(@water.half_ml + @water.seconds).floor_div(2 * @water.seconds)
}

pub fn Day.is_well_covered(self, min_coverage: Percent) -> Bool {
  @water.seconds * 100 >= min_coverage * day_seconds
}

// A sample with a gap on each side adds no water, but may still be the lowest or the highest.
pub fn Day.labels(self) -> Labels {
  claim result.is_estimate
    == (@water.labels.is_estimate
      or @lowest?.labels.is_estimate == true
      or @highest?.labels.is_estimate == true)
  claim result.is_provisional
    == (@water.labels.is_provisional
      or @lowest?.labels.is_provisional == true
      or @highest?.labels.is_provisional == true)

  @water.labels.and_also(@lowest?.labels else Labels {}).and_also(@highest?.labels else Labels {})
}

// The water that passed on all of these days.
pub fn water_of(days: [Day]) -> Water {
  claim result.seconds == days.sum(day => day.water.seconds)
  claim result.half_ml == days.sum(day => day.water.half_ml)
  claim result.labels.is_estimate == days.any(day => day.water.labels.is_estimate)
  claim result.labels.is_provisional == days.any(day => day.water.labels.is_provisional)

  var sum = Water {}
  for day in days { sum = sum.plus(day.water) }
  sum
}

// A season has just the water that passed from its first midnight to its last, as if it had never
// been cut into days.
pub proof fn days_add_up(days: [Day], samples: [Sample], start: Int, max_gap: Int) {
  require every i, day in days {
    (from, to) = (start + i * 86_400, start + (i + 1) * 86_400)
    day.water.half_ml == water.area_under(samples, from, to, max_gap)
      and day.water.seconds == water.seconds_covered(samples, from, to, max_gap)
  }

  spec end = start + days.size * 86_400
  claim days.sum(day => day.water.half_ml) == water.area_under(samples, start, end, max_gap)
  claim days.sum(day => day.water.seconds) == water.seconds_covered(samples, start, end, max_gap)

  if not days.is_empty() {
    days_add_up(days[..days.size - 1], samples, start, max_gap)
    water.parts_add_up(samples, start, end - 86_400, end, max_gap)
  }
}
