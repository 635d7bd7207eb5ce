// How often each flow is equaled or exceeded, counted in days by their mean flows.
part proofs/exceedance

import ./days { Day }
import ./gauge { Labels }
import ./units { Flow, Percent }

pub data DailyMean { flow: Flow, labels: Labels }

// The means of the days that count, highest first.
pub data Ranking { means: List<DailyMean> }
  where every i in 1..means.size { means[i - 1].flow >= means[i].flow }

spec fn is_mean_of(mean: DailyMean, day: Day) -> Bool {
  mean.flow.units == day.rounded_mean() and mean.labels == day.water.labels
}

// How many well covered days have a mean of at least `level` milliliters a second.
pub spec fn count_reaching(days: [Day], min_coverage: Percent, level: Int) -> Int {
  days.count(day => day.has_coverage(min_coverage) and day.rounded_mean() >= level)
}

// Only well covered days count, since the low end of the ranking is a low-flow record too.
pub fn rank(days: [Day], min_coverage: Percent) -> Ranking {
  claim result.means.size == days.count(day => day.has_coverage(min_coverage))
  claim every mean in result.means {
    days.any(day => day.has_coverage(min_coverage) and is_mean_of(mean, day))
  }

  claim every day in days {
    if day.has_coverage(min_coverage) { result.means.any(mean => is_mean_of(mean, day)) }
  }

  // Each day is ranked exactly once.
  claim every level: Int {
    result.means.count(mean => mean.flow.units >= level)
      == count_reaching(days, min_coverage, level)
  }

  claim result.means.count(mean => mean.labels.is_estimate)
    == days.count(day => day.has_coverage(min_coverage) and day.water.labels.is_estimate)

  counted = days.filter(day => day.is_well_covered(min_coverage))
  var means = counted.map(day => DailyMean {
    flow: day.water.mean() else panic("a well covered day has a mean"),
    labels: day.water.labels,
  })

  prove every i in 0..counted.size { is_mean_of(means[i], counted[i]) }
  prove every level: Int {
    means.count(mean => mean.flow.units >= level) == count_reaching(days, min_coverage, level)
  } by {
    counts_match(means, counted, level)
  }

  proof counts_match(means, counted, 0)
  prove means.count(mean => mean.labels.is_estimate)
    == days.count(day => day.has_coverage(min_coverage) and day.water.labels.is_estimate)
  means.sort_by(mean => -mean.flow.units)
  Ranking { means }
}

pub fn Ranking.days_reaching(self, flow: Flow) -> Size { @means.count(mean => mean.flow >= flow) }

// Returns the highest flow that was reached on at least this share of the days, or none if there
// are no days. It has the labels of every day with that mean.
pub fn Ranking.flow_reached(self, percent: Percent) -> DailyMean? {
  claim (result is none) == @means.is_empty()
  claim if result is some(found) {
    @means.count(mean => mean.flow >= found.flow) * 100 >= percent * @means.size
      and @means.count(mean => mean.flow > found.flow) * 100 < percent * @means.size
  }

  claim if result is some(found) {
    found.labels.is_estimate
        == @means.any(mean => mean.flow == found.flow and mean.labels.is_estimate)
      and found.labels.is_provisional
        == @means.any(mean => mean.flow == found.flow and mean.labels.is_provisional)
  }

  if @means.is_empty() { return none }
  needed = (percent * @means.size).ceil_div(100)
  flow = @means[needed - 1].flow
  var labels = Labels {}
  for mean in @means {
    if mean.flow == flow { labels = labels.and_also(mean.labels) }
  }

  DailyMean { flow, labels }
}

// The same, said of the days themselves and not of their ranking.
pub proof fn a_percents_flow_is_the_days(days: [Day], min_coverage: Percent, percent: Percent) {
  claim if rank(days, min_coverage) returns ranking {
    counted = days.count(day => day.has_coverage(min_coverage))
    match ranking.flow_reached(percent) {
      none => counted == 0
      some(found) => count_reaching(days, min_coverage, found.flow.units) * 100 >= percent * counted
        and count_reaching(days, min_coverage, found.flow.units + 1) * 100 < percent * counted
    }
  }

  claim if rank(days, min_coverage) returns ranking
      and ranking.flow_reached(percent) is some(found) {
    tied =
      days.filter(day => day.has_coverage(min_coverage) and day.rounded_mean() == found.flow.units)
    found.labels.is_estimate == tied.any(day => day.water.labels.is_estimate)
      and found.labels.is_provisional == tied.any(day => day.water.labels.is_provisional)
  }
}
