// A ruler can be misread, and a reading mistyped. A visit that shows more drift than a logger could
// have is doubtful, and corrects nothing.
import ./comparison { Comparison }
import ./drift { Drift }
import ./moves { Moves }
import ./units { first_instant, Meters }

// The most that a correction may change from one visit to the next, unless someone has checked it.
pub type MaxDrift = Meters where 0.001 <= it <= 200

pub data ComparedVisit { comparison: Comparison, is_checked: Bool }

// Whether a visit is too far from the last one before it that counts, or from zero if there's none.
spec fn is_too_far(visit: Comparison, counted: [Comparison], max_drift: MaxDrift) -> Bool {
  last = counted.last_where(other => other.at < visit.at)
  not (-max_drift.units <= visit.offset.units - (last?.offset.units else 0) <= max_drift.units)
}

spec fn is_first_since_a_move(visit: Comparison, visits: [ComparedVisit], moves: Moves) -> Bool {
  moves.times.any(
    moved => moved <= visit.at and not visits.any(other => moved <= other.comparison.at < visit.at)
  )
}

spec fn is_doubtful(
  visit: ComparedVisit,
  visits: [ComparedVisit],
  counted: [Comparison],
  moves: Moves,
  max_drift: MaxDrift,
) -> Bool {
  not visit.is_checked
    and not is_first_since_a_move(visit.comparison, visits, moves)
    and is_too_far(visit.comparison, counted, max_drift)
}

// Returns the drift that's shown by the visits that count, which are all but the doubtful ones.
pub fn believed_drift(visits: [ComparedVisit], take moves: Moves, max_drift: MaxDrift) -> Drift {
  require every i in 1..visits.size { visits[i - 1].comparison.at < visits[i].comparison.at }
  claim result.moves == moves
  claim every counted in result.visits { visits.any(visit => visit.comparison == counted) }
  claim every visit in visits {
    result.visits.has(visit.comparison)
      == not is_doubtful(visit, visits, result.visits, moves, max_drift)
  }

  var counted = List<Comparison>()
  for i, visit in visits {
    invariant every found in counted {
      any j in 0..i { visits[j].comparison == found }
    }

    invariant every j in 0..i {
      counted.has(visits[j].comparison)
        == not is_doubtful(visits[j], visits, counted, moves, max_drift)
    }

    previous_at = visits.get(i - 1)?.comparison.at else first_instant - 1
    is_first = moves.splits(previous_at, visit.comparison.at)
    change = visit.comparison.offset - (counted.last()?.offset else 0)
    prove every j in 0..i { visits[j].comparison.at <= previous_at }
    prove every j in i..visits.size { visits[j].comparison.at >= visit.comparison.at }
    if visit.is_checked or is_first or change.abs() <= max_drift {
      prove every j in 0..i + 1 {
        is_too_far(visits[j].comparison, counted + [visit.comparison], max_drift)
          == is_too_far(visits[j].comparison, counted, max_drift)
      }

      counted.push(visit.comparison)
    }
  }

  Drift { visits: counted, moves }
}
