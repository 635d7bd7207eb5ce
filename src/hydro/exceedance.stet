// How often each flow is equaled or exceeded, counted in days by their mean flows.
import ./days { Day }
import ./gauge { Labels }
import ./units { Flow, Percent }

pub data DailyMean { flow: Flow, labels: Labels }

// The means of the days that count, highest first.
pub data Ranking { means: List<DailyMean> }
  where every i in 1..means.size { means[i - 1].flow >= means[i].flow }

// Only well covered days count, since the low end of the ranking is a low-flow record too.
pub fn rank(days: [Day], min_coverage: Percent) -> Ranking {
  claim result.means.size == days.count(day => day.water.seconds * 100 >= min_coverage * 86_400)
  claim every mean in result.means {
    days.any(
      day => day.water.seconds * 100 >= min_coverage * 86_400 and day.water.mean() == mean.flow
    )
  }

  var means = days.filter(day => day.is_well_covered(min_coverage)).map(day => DailyMean {
    flow: day.water.mean() else panic("a well covered day has a mean"),
    labels: day.water.labels,
  })

  means.sort_by(mean => -mean.flow.units)
  Ranking { means }
}

pub fn Ranking.days_reaching(self, flow: Flow) -> Size { @means.count(mean => mean.flow >= flow) }

// Returns the highest flow that was reached on at least this share of the days, or none if there
// are no days. It has the labels of every day with that mean.
pub fn Ranking.flow_reached(self, percent: Percent) -> DailyMean? {
  claim (result is none) == @means.is_empty()
  claim if result is some(found) {
    @means.count(mean => mean.flow >= found.flow) * 100 >= percent * @means.size
      and @means.count(mean => mean.flow > found.flow) * 100 < percent * @means.size
  }

  if @means.is_empty() { return none }
  needed = (percent * @means.size).ceil_div(100)
  flow = @means[needed - 1].flow
  var labels = Labels {}
  for mean in @means {
    if mean.flow == flow { labels = labels.and_also(mean.labels) }
  }

  DailyMean { flow, labels }
}
