// A logger drifts. Each visit shows how far off it is, and the change is spread between visits.
import ./comparison { Comparison }
import ./line
import ./moves { Moves }
import ./units { Instant, Meters, Offset }

// `visits` are those that count.
pub data Drift { visits: List<Comparison>, moves: Moves }
  where every i in 1..visits.size { visits[i - 1].at < visits[i].at }

// A correction is provisional unless there's a visit on each side of it, with no move between.
pub data Correction { offset: Offset, is_provisional: Bool }

// Whether a visit is in the same part of the record as this time.
spec fn Drift.reaches(self, visit: Comparison, at: Instant) -> Bool {
  not @moves.splits(visit.at, at)
}

// Before the first visit of its part of the record, and after the last, that visit's offset is
// held.
pub fn Drift.correction(self, at: Instant) -> Correction {
  claim every visit in @visits {
    if visit.at == at { result.offset == visit.offset }
  }

  claim every i in 1..@visits.size {
    (a, b) = (@visits[i - 1], @visits[i])
    if a.at <= at <= b.at and not @moves.splits(a.at, b.at) {
      line.is_on(a.at, a.offset.units, b.at, b.offset.units, at, result.offset.units)
        and min(a.offset, b.offset) <= result.offset <= max(a.offset, b.offset)
    }
  }

  claim if @visits.first_where(v => @reaches(v, at)) is some(first) and at < first.at {
    result.offset == first.offset
  }

  claim if @visits.last_where(v => @reaches(v, at)) is some(last) and at > last.at {
    result.offset == last.offset
  }

  // No correction reaches across a move, however large the ones on its other side are.
  claim if @visits.any(v => @reaches(v, at)) {
    @visits.any(v => @reaches(v, at) and v.offset <= result.offset)
      and @visits.any(v => @reaches(v, at) and v.offset >= result.offset)
  } else {
    result.offset == 0
  }

  claim result.is_provisional
    == not (@visits.any(v => @reaches(v, at) and v.at <= at)
      and @visits.any(v => @reaches(v, at) and v.at >= at))

  made = @visits.partition_point(visit => visit.at <= at)
  before = if @visits.get(made - 1) is some(a) and not @moves.splits(a.at, at) { a } else { none }
  after = if @visits.get(made) is some(b) and not @moves.splits(at, b.at) { b } else { none }
  prove every i in 0..made {
    if @reaches(@visits[i], at) { before is not none }
  }

  prove every i in made..@visits.size {
    if @reaches(@visits[i], at) { after is not none }
  }

  match (before, after) {
    (some(a), some(b)) => Correction {
      offset: Meters.units(line.value_at(a.at, a.offset.units, b.at, b.offset.units, at)),
      is_provisional: false,
    }
    (some(last), none) => Correction { offset: last.offset, is_provisional: at > last.at }
    (none, some(first)) => Correction { offset: first.offset, is_provisional: true }
    (none, none) => Correction { offset: 0, is_provisional: true }
  }
}
