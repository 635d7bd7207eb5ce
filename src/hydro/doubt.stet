// A ruler can be misread, and a reading mistyped. A visit that shows more drift than a logger could
// have is doubtful, and corrects nothing.
import ./comparison { Comparison }
import ./drift { Drift }
import ./moves { Moves }
import ./units { first_instant, Instant, Meters, Offset }

// The most that a correction may change from one visit to the next, unless someone has checked it.
pub type MaxDrift = Meters where 0.001 <= it <= 200

// `offset` is none if the visit can't be compared with the logger.
pub data UnjudgedVisit { at: Instant, offset: Offset?, is_checked: Bool }

// What a visit found. It counts if it has an offset, and isn't doubtful.
pub data Finding { at: Instant, offset: Offset?, is_doubtful: Bool }

// There's one for each of a station's visits.
pub data Findings { visits: List<Finding>, moves: Moves }
  where every i in 1..visits.size { visits[i - 1].at < visits[i].at }

spec fn Finding.counts(self) -> Bool { @offset is not none and not @is_doubtful }

// Whether an offset is too far from that of the last earlier visit that counts, or from zero if
// there's none.
spec fn is_too_far(offset: Offset, earlier: [Finding], max_drift: MaxDrift) -> Bool {
  last = earlier.last_where(other => other.counts())
  not (-max_drift.units <= offset.units - (last?.offset?.units else 0) <= max_drift.units)
}

// Whether no visit could be compared from some move until this time.
spec fn is_first_since_a_move(at: Instant, visits: [UnjudgedVisit], moves: Moves) -> Bool {
  moves.times.any(moved => {
    moved <= at and not visits.any(other => other.offset is not none and moved <= other.at < at)
  })
}

spec fn is_finding_of(
  found: Finding,
  visit: UnjudgedVisit,
  visits: [UnjudgedVisit],
  earlier: [Finding],
  moves: Moves,
  max_drift: MaxDrift,
) -> Bool {
  is_doubtful = visit.offset is some(offset)
    and not visit.is_checked
    and not is_first_since_a_move(visit.at, visits, moves)
    and is_too_far(offset, earlier, max_drift)
  found.at == visit.at and found.offset == visit.offset and found.is_doubtful == is_doubtful
}

// Decides which of a station's visits are doubtful.
pub fn judge(visits: [UnjudgedVisit], take moves: Moves, max_drift: MaxDrift) -> Findings {
  require every i in 1..visits.size { visits[i - 1].at < visits[i].at }
  claim result.moves == moves, result.visits.size == visits.size
  claim every i, found in result.visits {
    is_finding_of(found, visits[i], visits, result.visits[..i], moves, max_drift)
  }

  var findings = List<Finding>(), last_compared_at = first_instant - 1, last_counted: Offset = 0
  for i, visit in visits {
    invariant findings.size == i
    invariant every j, found in findings {
      is_finding_of(found, visits[j], visits, findings[..j], moves, max_drift)
    }

    invariant last_counted == (findings.last_where(found => found.counts())?.offset else 0)
    invariant last_compared_at
      == (visits[..i].last_where(other => other.offset is not none)?.at else first_instant - 1)

    var is_doubtful = false
    if visit.offset is some(offset) {
      prove every j in 0..i {
        if visits[j].offset is not none { visits[j].at <= last_compared_at }
      }

      prove every j in i..visits.size { visits[j].at >= visit.at }
      is_first = moves.splits(last_compared_at, visit.at)
      is_doubtful = not (visit.is_checked or is_first or (offset - last_counted).abs() <= max_drift)
      last_compared_at = visit.at
      if not is_doubtful { last_counted = offset }
    }

    findings.push(Finding { at: visit.at, offset: visit.offset, is_doubtful })
  }

  Findings { visits: findings, moves }
}

// What the visit at this time found, or none if there's no such visit.
pub fn Findings.of_visit(self, at: Instant) -> Finding? {
  claim result == @visits.first_where(found => found.at == at)

  found = try @visits.get(@visits.partition_point(it => it.at < at))
  if found.at == at { found } else { none }
}

// The drift that's shown by the visits that count.
pub fn Findings.drift(self) -> Drift {
  claim result.moves == @moves
  claim every used in result.visits {
    @visits.any(found => found.counts() and found.at == used.at and found.offset == used.offset)
  }

  claim every found in @visits {
    result.visits.any(used => used.at == found.at) == found.counts()
  }

  var counted = List<Comparison>()
  for found in @visits {
    if found.offset is some(offset) and not found.is_doubtful {
      counted.push(Comparison { at: found.at, offset })
    }
  }

  Drift { visits: counted, moves: @moves }
}
