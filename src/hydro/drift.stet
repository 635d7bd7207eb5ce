// A logger drifts. Each visit shows how far off it is, and the change is spread between visits.
import ./line
import ./moves { Moves }
import ./units { Height, Instant, Meters, Reading }

// What has to be added to a logger's height to match the ruler.
pub type Offset = Meters where -200 <= it <= 200

// A logger is often out of the water during a visit, or has only just been put in. A height that's
// this many seconds from the visit can then stand in, so an hourly logger's next one always does.
const nearby_seconds = 3600

// Between two heights that differ by more than this, the creek may have been far from a straight
// line.
const max_calm_change: Meters = 0.03

// A height that's more than this many seconds from a visit has no bearing on its comparison.
pub fn reach(max_gap: Int) -> Int { max(max_gap, nearby_seconds) }

// Returns the logger's height at a time, from its nearest readings on either side, or none if it
// wasn't recording, or the creek was changing too much to tell.
fn logger_height(at: Instant, before: Reading?, after: Reading?, max_gap: Int) -> Height? {
  require if before is some(earlier) { earlier.at <= at }
  require if after is some(later) { later.at > at }

  if before is some(a) and after is some(b) and b.at - a.at <= max_gap {
    if a.at < at and (b.height - a.height).abs() > max_calm_change { return none }
    return Meters.units(line.value_at(a.at, a.height.units, b.at, b.height.units, at))
  }

  nearest = match (before, after) {
    (some(a), some(b)) => if at - a.at <= b.at - at { a } else { b }
    else => try (before else after)
  }

  if (nearest.at - at).abs() <= nearby_seconds { nearest.height } else { none }
}

// The logger's error at one visit.
pub data Comparison { at: Instant, offset: Offset }

// Compares the ruler with the logger's last reading up to that time, and its first one after. A
// reading from across a move isn't used.
pub fn compare(
  ruler: Reading,
  before: Reading?,
  after: Reading?,
  moves: Moves,
  max_gap: Int,
) -> Comparison? {
  require if before is some(earlier) { earlier.at <= ruler.at }
  require if after is some(later) { later.at > ruler.at }
  claim if before is some(logged) and logged.at == ruler.at {
    result is some(found) and found.at == ruler.at and logged.height + found.offset == ruler.height
  }

  claim if result is some(found) { found.at == ruler.at }

  // Between two readings, the offset takes the straight line between them to the ruler, unless they
  // differ by over 0.03 m.
  spec is_recording = before is some(a)
    and after is some(b)
    and b.at - a.at <= max_gap
    and not moves.splits(a.at, b.at)
  claim if is_recording and before is some(a) and after is some(b) {
    if a.at == ruler.at or -30 <= b.height.units - a.height.units <= 30 {
      implied = ruler.height.units - (result?.offset.units else 0)
      result is not none
        and line.is_on(a.at, a.height.units, b.at, b.height.units, ruler.at, implied)
    } else {
      result is none
    }
  }

  // However the creek got from one true reading to the next, at most 0.03 m of that is taken for
  // the logger's error.
  claim if is_recording and before is some(a) and after is some(b) and result is some(found) {
    if a.at < ruler.at and min(a.height, b.height) <= ruler.height <= max(a.height, b.height) {
      -30 <= found.offset.units <= 30
    }
  }

  // In a gap or beside a move, only the nearer reading stands in, and only within an hour.
  claim if not is_recording {
    usable = [before, after].filter_map(it => it).filter(it => not moves.splits(it.at, ruler.at))
    match usable.min_by(it => (it.at - ruler.at).abs()) {
      some(nearest) if -3600 <= nearest.at - ruler.at <= 3600 =>
        result is some(found) and nearest.height + found.offset == ruler.height
      else => result is none
    }
  }

  // If a logger reports at least hourly, a move on one side of a visit never wastes that visit.
  claim if before is some(a) and after is some(b) and b.at - a.at <= 3600 {
    if moves.splits(a.at, ruler.at) != moves.splits(ruler.at, b.at) { result is not none }
  }

  own_before = if before is some(a) and moves.splits(a.at, ruler.at) { none } else { before }
  own_after = if after is some(b) and moves.splits(ruler.at, b.at) { none } else { after }
  logged = try logger_height(ruler.at, own_before, own_after, max_gap)
  Comparison { at: ruler.at, offset: ruler.height - logged }
}

// So the search for a visit's heights needn't go past `reach`, however many are set aside.
pub proof fn far_heights_change_nothing(
  ruler: Reading,
  far: Reading,
  other: Reading?,
  moves: Moves,
  max_gap: Int,
) {
  claim if far.at < ruler.at - reach(max_gap) and not (other is some(b) and b.at <= ruler.at) {
    compare(ruler, far, other, moves, max_gap) == compare(ruler, none, other, moves, max_gap)
  }

  claim if far.at > ruler.at + reach(max_gap) and not (other is some(a) and a.at > ruler.at) {
    compare(ruler, other, far, moves, max_gap) == compare(ruler, other, none, moves, max_gap)
  }
}

// `visits` are those that count.
pub data Drift { visits: List<Comparison>, moves: Moves }
  where every i in 1..visits.size { visits[i - 1].at < visits[i].at }

// Whether the visit at this time is one of those that correct the heights.
pub fn Drift.counts(self, at: Instant) -> Bool {
  claim result == @visits.any(visit => visit.at == at)

  @visits.get(@visits.partition_point(visit => visit.at < at))?.at == at
}

// A correction is provisional unless there's a visit on each side of it, with no move between.
pub data Correction { offset: Offset, is_provisional: Bool }

// Whether a visit is in the same part of the record as this time.
spec fn Drift.reaches(self, visit: Comparison, at: Instant) -> Bool {
  not @moves.splits(visit.at, at)
}

// Before the first visit of its part of the record, and after the last, that visit's offset is
// held.
pub fn Drift.correction(self, at: Instant) -> Correction {
  claim every visit in @visits {
    if visit.at == at { result.offset == visit.offset }
  }

  claim every i in 1..@visits.size {
    (a, b) = (@visits[i - 1], @visits[i])
    if a.at <= at <= b.at and not @moves.splits(a.at, b.at) {
      line.is_on(a.at, a.offset.units, b.at, b.offset.units, at, result.offset.units)
        and min(a.offset, b.offset) <= result.offset <= max(a.offset, b.offset)
    }
  }

  claim if @visits.first_where(v => @reaches(v, at)) is some(first) and at < first.at {
    result.offset == first.offset
  }

  claim if @visits.last_where(v => @reaches(v, at)) is some(last) and at > last.at {
    result.offset == last.offset
  }

  // No correction reaches across a move, however large the ones on its other side are.
  claim if @visits.any(v => @reaches(v, at)) {
    @visits.any(v => @reaches(v, at) and v.offset <= result.offset)
      and @visits.any(v => @reaches(v, at) and v.offset >= result.offset)
  } else {
    result.offset == 0
  }

  claim result.is_provisional
    == not (@visits.any(v => @reaches(v, at) and v.at <= at)
      and @visits.any(v => @reaches(v, at) and v.at >= at))

  made = @visits.partition_point(visit => visit.at <= at)
  before = if @visits.get(made - 1) is some(a) and not @moves.splits(a.at, at) { a } else { none }
  after = if @visits.get(made) is some(b) and not @moves.splits(at, b.at) { b } else { none }
  prove every i in 0..made {
    if @reaches(@visits[i], at) { before is not none }
  }

  prove every i in made..@visits.size {
    if @reaches(@visits[i], at) { after is not none }
  }

  match (before, after) {
    (some(a), some(b)) => Correction {
      offset: Meters.units(line.value_at(a.at, a.offset.units, b.at, b.offset.units, at)),
      is_provisional: false,
    }
    (some(last), none) => Correction { offset: last.offset, is_provisional: at > last.at }
    (none, some(first)) => Correction { offset: first.offset, is_provisional: true }
    (none, none) => Correction { offset: 0, is_provisional: true }
  }
}
