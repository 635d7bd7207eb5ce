// Storm peaks. A storm has one, however many times the creek rises and falls during it.
import ./days { Day, day_seconds }
import ./gauge { Sample }

// How many days on each side of a peak belong to its storm.
pub type Reach = Int where 1 <= it <= 30

// If there's a gap on a peak's day or the one on either side, the true peak may have been missed.
pub data Peak { sample: Sample, is_near_gap: Bool }

// A day has a peak if its highest reading is the highest within `reach` days, and the creek rose to
// it from the reading before. The earliest wins a tie.
spec fn has_peak(days: [Day], at: Int, reach: Reach) -> Bool {
  reach <= at < days.size - reach
    and days[at].crest is some(top)
    and (every i in at - reach..at + reach + 1 {
      if days[i].crest is some(other) {
        other.flow < top.flow or (other.flow == top.flow and i >= at)
      }
    })
    and days[at].before_crest is some(previous)
    and previous.flow < top.flow
}

spec fn is_peak_of(peak: Peak, days: [Day], at: Int, reach: Reach) -> Bool {
  has_peak(days, at, reach)
    and days[at].crest == peak.sample
    and peak.is_near_gap == any i in at - 1..at + 2 { not days[i].has_coverage(100) }
}

fn peak_on(days: [Day], at: Int, reach: Reach) -> Peak? {
  require reach <= at < days.size - reach
  claim (result is not none) == has_peak(days, at, reach)
  claim if result is some(peak) { is_peak_of(peak, days, at, reach) }

  top = try days[at].crest
  previous = try days[at].before_crest
  if previous.flow >= top.flow { return none }
  (before, storm) = (days[at - reach..at], days[at - reach..at + reach + 1])
  if storm.any(day => day.crest is some(other) and other.flow > top.flow) { return none }
  if before.any(day => day.crest?.flow == top.flow) { return none }
  Peak {
    sample: top,
    is_near_gap: days[at - 1..at + 2].any(day => day.water.seconds < day_seconds),
  }
}

// One storm is never counted twice.
pub proof fn one_peak_a_storm(days: [Day], a: Int, b: Int, reach: Reach) {
  require reach <= a < b < days.size - reach, b - a <= reach
  claim peak_on(days, a, reach) is none or peak_on(days, b, reach) is none
}

spec fn is_in_date_order(days: [Day]) -> Bool {
  every j in 0..days.size {
    every i in 0..j {
      if days[i].crest is some(earlier) and days[j].crest is some(later) { earlier.at < later.at }
    }
  }
}

// Returns the peaks, highest first. `days` has no day missing, and has `reach` more at each end
// than are searched, so that the tail of an earlier storm isn't taken for a peak.
pub fn find(days: [Day], reach: Reach) -> List<Peak> {
  claim every peak in result {
    any at in reach..days.size - reach { peak_on(days, at, reach) == some(peak) }
  }

  // A creek that's steady or falling has no peak, whatever gaps its record has.
  claim every peak in result {
    days.any(
      day => day.crest == peak.sample
        and day.before_crest is some(previous)
        and previous.flow < peak.sample.flow
    )
  }

  claim every at in 0..days.size {
    if has_peak(days, at, reach) { result.any(peak => is_peak_of(peak, days, at, reach)) }
  }

  // The earliest wins a tie, and so none is listed twice.
  claim if is_in_date_order(days) {
    every j in 0..result.size {
      every i in 0..j {
        (a, b) = (result[i].sample, result[j].sample)
        a.flow > b.flow or (a.flow == b.flow and a.at < b.at)
      }
    }
  }

  var found = List<Peak>()
  for at in reach..days.size - reach {
    invariant every peak in found {
      any day in reach..at { peak_on(days, day, reach) == some(peak) }
    }

    invariant every day in 0..at {
      if has_peak(days, day, reach) { found.any(peak => is_peak_of(peak, days, day, reach)) }
    }

    invariant if is_in_date_order(days) {
      every j in 0..found.size {
        every i in 0..j { found[i].sample.at < found[j].sample.at }
      }
    }

    if peak_on(days, at, reach) is some(peak) { found.push(peak) }
  }

  found.sort_by(peak => -peak.sample.flow.units)
  found
}
