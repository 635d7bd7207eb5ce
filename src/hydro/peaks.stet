// Storm peaks. A storm has one, however many times the creek rises and falls during it.
import ./days { Day, day_seconds }
import ./gauge { Sample }

// How many days on each side of a peak belong to its storm.
pub type Reach = Int where 1 <= it <= 30

// If there's a gap on a peak's day or the one on either side, the true peak may have been missed.
pub data Peak { sample: Sample, is_near_gap: Bool }

// A day has a peak if its highest flow is the highest within `reach` days, and the creek was lower
// at some time in those days. The earliest wins a tie.
fn peak_on(days: [Day], at: Int, reach: Reach) -> Peak? {
  require reach <= at < days.size - reach
  claim if result is some(peak) {
    days[at].highest == some(peak.sample) and every i in at - reach..at + reach + 1 {
      if days[i].highest is some(other) { other.flow <= peak.sample.flow }
    }
  }

  // A rise to a flow that no other day of the storm reaches is never missed.
  claim if days[at].highest is some(high)
      and days[at].lowest is some(low)
      and low.flow < high.flow {
    result is not none or any i in at - reach..at + reach + 1 {
      i != at and days[i].highest is some(other) and other.flow >= high.flow
    }
  }

  top = try days[at].highest
  (before, storm) = (days[at - reach..at], days[at - reach..at + reach + 1])
  if storm.any(day => day.highest is some(other) and other.flow > top.flow) { return none }
  if before.any(day => day.highest?.flow == top.flow) { return none }
  if not storm.any(day => day.lowest is some(other) and other.flow < top.flow) { return none }
  Peak {
    sample: top,
    is_near_gap: days[at - 1..at + 2].any(day => day.water.seconds < day_seconds),
  }
}

// One storm is never counted twice.
pub proof fn one_peak_a_storm(days: [Day], a: Int, b: Int, reach: Reach) {
  require reach <= a < b < days.size - reach, b - a <= reach
  claim peak_on(days, a, reach) is none or peak_on(days, b, reach) is none
}

// Returns the peaks, highest first. `days` has no day missing, and has `reach` more at each end
// than are searched, so that the tail of an earlier storm isn't taken for a peak.
pub fn find(days: [Day], reach: Reach) -> List<Peak> {
  claim every peak in result {
    any at in reach..days.size - reach { peak_on(days, at, reach) == some(peak) }
  }

  var found = List<Peak>()
  for at in reach..days.size - reach {
    if peak_on(days, at, reach) is some(peak) { found.push(peak) }
  }

  found.sort_by(peak => -peak.sample.flow.units)
  found
}
