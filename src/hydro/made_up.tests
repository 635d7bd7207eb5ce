// Days for the tests of the reports.
import ./days { Day }
import ./gauge { Labels, Sample }
import ./units { Flow }
import ./water { Water }

// A day of steady flow, of which this many seconds are covered.
pub fn steady_day(number: Int, flow: Flow, seconds: Int = 86_400) -> Day {
  sample = Sample { at: number * 86_400, flow, labels: Labels {}, curve_from: 0 }
  water = Water { seconds, half_ml: 2 * flow.units * seconds }
  Day { number, water, lowest: sample, highest: sample, crest: sample, before_crest: none }
}

// Whole days from 1970-01-01 on, with these flows in cubic meters per second.
pub fn steady_days(flows: [Int]) -> List<Day> {
  var days = List.filled_by(flows.size, i => steady_day(i, Flow(flows[i])))
  for i in 1..days.size { days[i].before_crest = days[i - 1].crest }
  days
}
