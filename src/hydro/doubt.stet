// A ruler can be misread, and a reading mistyped. A visit that shows more drift than a logger could
// have is doubtful, and corrects nothing.
import ./drift { Comparison, Drift }
import ./moves { Moves }
import ./units { first_instant, Meters }

// The most that a correction may change from one visit to the next, unless someone has checked it.
pub type MaxDrift = Meters where 0.001 <= it <= 200

pub data ComparedVisit { comparison: Comparison, is_checked: Bool }

// Whether a visit is too far from the last one before it that counts, or from zero if there's none.
spec fn is_too_far(visit: Comparison, counted: [Comparison], max_drift: MaxDrift) -> Bool {
  last = counted.last_where(other => other.at < visit.at)
  not (-max_drift.units <= visit.offset.units - (last?.offset.units else 0) <= max_drift.units)
}

spec fn is_first_since_a_move(visit: Comparison, visits: [ComparedVisit], moves: Moves) -> Bool {
  moves.times.any(
    moved => moved <= visit.at and not visits.any(other => moved <= other.comparison.at < visit.at)
  )
}

// Returns the drift that's shown by the visits that count, which are all but the doubtful ones.
pub fn believed_drift(visits: [ComparedVisit], take moves: Moves, max_drift: MaxDrift) -> Drift {
  require every i in 1..visits.size { visits[i - 1].comparison.at < visits[i].comparison.at }
  claim result.moves == moves
  claim every counted in result.visits { visits.any(visit => visit.comparison == counted) }
  claim every visit in visits {
    result.visits.has(visit.comparison)
      == (visit.is_checked
        or is_first_since_a_move(visit.comparison, visits, moves)
        or not is_too_far(visit.comparison, result.visits, max_drift))
  }

  var counted = List<Comparison>()
  for i, visit in visits {
    previous_at = visits.get(i - 1)?.comparison.at else first_instant - 1
    change = visit.comparison.offset - (counted.last()?.offset else 0)
    if visit.is_checked
        or moves.splits(previous_at, visit.comparison.at)
        or change.abs() <= max_drift {
      counted.push(visit.comparison)
    }
  }

  Drift { visits: counted, moves }
}
