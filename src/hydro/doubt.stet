// A ruler can be misread, and a reading mistyped. A visit that shows more drift than a logger could
// have is doubtful, and corrects nothing.
import ./drift { Comparison, Drift }
import ./units { Meters }

// The most that a correction may change from one visit to the next, unless someone has checked it.
pub type MaxDrift = Meters where 0.001 <= it <= 200

pub data ComparedVisit { comparison: Comparison, is_checked: Bool }

// Whether a visit is too far from the last one before it that counts, or from zero if there's none.
spec fn is_doubtful(visit: ComparedVisit, counted: [Comparison], max_drift: MaxDrift) -> Bool {
  last = counted.last_where(other => other.at < visit.comparison.at)
  change = visit.comparison.offset.units - (last?.offset.units else 0)
  not visit.is_checked and not (-max_drift.units <= change <= max_drift.units)
}

// Returns the drift that's shown by the visits that count, which are all but the doubtful ones.
pub fn believed_drift(visits: [ComparedVisit], max_drift: MaxDrift) -> Drift {
  require every i in 1..visits.size { visits[i - 1].comparison.at < visits[i].comparison.at }
  claim every counted in result.visits { visits.any(visit => visit.comparison == counted) }
  claim every visit in visits {
    result.visits.has(visit.comparison) == not is_doubtful(visit, result.visits, max_drift)
  }

  var counted = List<Comparison>()
  for visit in visits {
    expected = counted.last()?.offset else 0
    if visit.is_checked or (visit.comparison.offset - expected).abs() <= max_drift {
      counted.push(visit.comparison)
    }
  }

  Drift { visits: counted }
}
