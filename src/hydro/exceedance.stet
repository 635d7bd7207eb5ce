// How often each flow is equaled or exceeded, counted in days by their mean flows.
import ./days { Day }
import ./gauge { Labels }
import ./totals
import ./units { Flow, Percent }

// Well covered days count, at their measured means. If fills are used, a filled day counts at its
// total mean instead, whatever its coverage is.
pub data Counting { min_coverage: Percent, uses_fills: Bool }

pub spec fn Counting.takes_as_filled(self, day: Day) -> Bool {
  @uses_fills and totals.filled_seconds(day) > 0
}

pub spec fn Counting.takes(self, day: Day) -> Bool {
  @takes_as_filled(day) or day.has_coverage(@min_coverage)
}

spec fn Counting.level_of(self, day: Day) -> Int {
  if @takes_as_filled(day) { totals.total_mean(day) } else { day.measured_mean() }
}

// The labels are those of the measured water.
pub data DailyMean { flow: Flow, labels: Labels, is_filled: Bool }

// The means of the days that count, highest first.
pub data Ranking { means: List<DailyMean> }
  where every i in 1..means.size { means[i - 1].flow >= means[i].flow }

spec fn is_mean_of(mean: DailyMean, day: Day, counting: Counting) -> Bool {
  mean.flow.units == counting.level_of(day)
    and mean.labels == day.water.labels
    and mean.is_filled == counting.takes_as_filled(day)
}

// Returns none if the day doesn't count.
fn Counting.mean_of(self, day: Day) -> DailyMean? {
  claim (result is not none) == @takes(day)
  claim if result is some(mean) { is_mean_of(mean, day, self) }

  is_filled = @uses_fills and totals.is_filled(day)
  if not (is_filled or day.is_well_covered(@min_coverage)) { return none }
  flow = if is_filled { totals.of([day]).mean } else { day.water.mean() }
  DailyMean {
    flow: flow else panic("a day that counts has a mean"),
    labels: day.water.labels,
    is_filled,
  }
}

// How many of the days that count have a mean of at least `level` milliliters a second.
pub spec fn count_reaching(days: [Day], counting: Counting, level: Int) -> Int {
  days.count(day => counting.takes(day) and counting.level_of(day) >= level)
}

// Without fills, the low end of the ranking is a low-flow record too.
pub fn rank(days: [Day], counting: Counting) -> Ranking {
  claim result.means.size == days.count(day => counting.takes(day))
  claim every mean in result.means {
    days.any(day => counting.takes(day) and is_mean_of(mean, day, counting))
  }

  claim every day in days {
    if counting.takes(day) { result.means.any(mean => is_mean_of(mean, day, counting)) }
  }

  // Each day is ranked exactly once.
  claim every level: Int {
    result.means.count(mean => mean.flow.units >= level) == count_reaching(days, counting, level)
  }

  claim result.means.count(mean => mean.labels.is_estimate)
    == days.count(day => counting.takes(day) and day.water.labels.is_estimate)
  claim result.means.count(mean => mean.is_filled)
    == days.count(day => counting.takes_as_filled(day))

  var means = List<DailyMean>()
  for day in days { means.push(counting.mean_of(day) else continue) }
  means.sort_by(mean => -mean.flow.units)
  Ranking { means }
}

pub fn Ranking.days_reaching(self, flow: Flow) -> Size { @means.count(mean => mean.flow >= flow) }

// Returns the highest flow that was reached on at least this share of the days, or none if there
// are no days. It has the labels of every day with that mean.
pub fn Ranking.flow_reached(self, percent: Percent) -> DailyMean? {
  claim (result is none) == @means.is_empty()
  claim if result is some(found) {
    @means.count(mean => mean.flow >= found.flow) * 100 >= percent * @means.size
      and @means.count(mean => mean.flow > found.flow) * 100 < percent * @means.size
  }

  claim if result is some(found) {
    found.labels.is_estimate
        == @means.any(mean => mean.flow == found.flow and mean.labels.is_estimate)
      and found.labels.is_provisional
        == @means.any(mean => mean.flow == found.flow and mean.labels.is_provisional)
      and found.is_filled == @means.any(mean => mean.flow == found.flow and mean.is_filled)
  }

  if @means.is_empty() { return none }
  needed = (percent * @means.size).ceil_div(100)
  flow = @means[needed - 1].flow
  var labels = Labels {}
  for mean in @means {
    if mean.flow == flow { labels = labels.and_also(mean.labels) }
  }

  DailyMean { flow, labels, is_filled: @means.any(mean => mean.flow == flow and mean.is_filled) }
}

// The same, said of the days themselves and not of their ranking.
pub proof fn a_percents_flow_is_the_days(days: [Day], counting: Counting, percent: Percent) {
  claim if rank(days, counting) returns ranking {
    counted = days.count(day => counting.takes(day))
    match ranking.flow_reached(percent) {
      none => counted == 0
      some(found) => count_reaching(days, counting, found.flow.units) * 100 >= percent * counted
        and count_reaching(days, counting, found.flow.units + 1) * 100 < percent * counted
    }
  }

  claim if rank(days, counting) returns ranking and ranking.flow_reached(percent) is some(found) {
    tied = days.filter(day => counting.takes(day) and counting.level_of(day) == found.flow.units)
    found.labels.is_estimate == tied.any(day => day.water.labels.is_estimate)
      and found.labels.is_provisional == tied.any(day => day.water.labels.is_provisional)
      and found.is_filled == tied.any(day => counting.takes_as_filled(day))
  }
}
