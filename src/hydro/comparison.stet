// Compares a visit's ruler reading with the logger, to find how far off the logger was.
import ./line
import ./moves { Moves }
import ./units { Height, Instant, Meters, Offset, Reading }

// A logger is often out of the water during a visit, or has only just been put in. A height that's
// this many seconds from the visit can then stand in, so an hourly logger's next one always does.
const nearby_seconds = 3600

// Between two heights that differ by more than this, the creek may have been far from a straight
// line.
const max_calm_change: Meters = 0.03

// A height that's more than this many seconds from a visit has no bearing on its comparison.
pub fn reach(max_gap: Int) -> Int { max(max_gap, nearby_seconds) }

// Returns the logger's height at a time, from its nearest readings on either side, or none if it
// wasn't recording, or the creek was changing too much to tell.
fn logger_height(at: Instant, before: Reading?, after: Reading?, max_gap: Int) -> Height? {
  require if before is some(earlier) { earlier.at <= at }
  require if after is some(later) { later.at > at }

  if before is some(a) and after is some(b) and b.at - a.at <= max_gap {
    if a.at < at and (b.height - a.height).abs() > max_calm_change { return none }
    return Meters.units(line.value_at(a.at, a.height.units, b.at, b.height.units, at))
  }

  nearest = match (before, after) {
    (some(a), some(b)) => if at - a.at <= b.at - at { a } else { b }
    else => try (before else after)
  }

  if (nearest.at - at).abs() <= nearby_seconds { nearest.height } else { none }
}

// The logger's error at one visit.
pub data Comparison { at: Instant, offset: Offset }

// Compares the ruler with the logger's last reading up to that time, and its first one after. A
// reading from across a move isn't used.
pub fn compare(
  ruler: Reading,
  before: Reading?,
  after: Reading?,
  moves: Moves,
  max_gap: Int,
) -> Comparison? {
  require if before is some(earlier) { earlier.at <= ruler.at }
  require if after is some(later) { later.at > ruler.at }
  claim if before is some(logged) and logged.at == ruler.at {
    result is some(found) and found.at == ruler.at and logged.height + found.offset == ruler.height
  }

  claim if result is some(found) { found.at == ruler.at }

  // These are README.md's limits. The claims don't use the constants above, since they'd then still
  // hold after a slip in one of those.
  spec calm_mm = 30
  spec hour = 3600

  // Between two readings, the offset takes the straight line between them to the ruler, unless they
  // differ by over 0.03 m.
  spec is_recording = before is some(a)
    and after is some(b)
    and b.at - a.at <= max_gap
    and not moves.splits(a.at, b.at)
  claim if is_recording and before is some(a) and after is some(b) {
    if a.at == ruler.at or -calm_mm <= b.height.units - a.height.units <= calm_mm {
      implied = ruler.height.units - (result?.offset.units else 0)
      result is not none
        and line.is_on(a.at, a.height.units, b.at, b.height.units, ruler.at, implied)
    } else {
      result is none
    }
  }

  // However the creek got from one true reading to the next, at most 0.03 m of that is taken for
  // the logger's error.
  claim if is_recording and before is some(a) and after is some(b) and result is some(found) {
    if a.at < ruler.at and min(a.height, b.height) <= ruler.height <= max(a.height, b.height) {
      -calm_mm <= found.offset.units <= calm_mm
    }
  }

  // In a gap or beside a move, only the nearer reading stands in, and only within an hour.
  claim if not is_recording {
    usable = [before, after].filter_map(it => it).filter(it => not moves.splits(it.at, ruler.at))
    match usable.min_by(it => (it.at - ruler.at).abs()) {
      some(nearest) if -hour <= nearest.at - ruler.at <= hour =>
        result is some(found) and nearest.height + found.offset == ruler.height
      else => result is none
    }
  }

  // If a logger reports at least hourly, a move on one side of a visit never wastes that visit.
  claim if before is some(a) and after is some(b) and b.at - a.at <= hour {
    if moves.splits(a.at, ruler.at) != moves.splits(ruler.at, b.at) { result is not none }
  }

  own_before = if before is some(a) and moves.splits(a.at, ruler.at) { none } else { before }
  own_after = if after is some(b) and moves.splits(ruler.at, b.at) { none } else { after }
  logged = try logger_height(ruler.at, own_before, own_after, max_gap)
  Comparison { at: ruler.at, offset: ruler.height - logged }
}

// So the search for a visit's heights needn't go past `reach`, however many are set aside.
pub proof fn far_heights_change_nothing(
  ruler: Reading,
  far: Reading,
  other: Reading?,
  moves: Moves,
  max_gap: Int,
) {
  claim if far.at < ruler.at - reach(max_gap) and not (other is some(b) and b.at <= ruler.at) {
    compare(ruler, far, other, moves, max_gap) == compare(ruler, none, other, moves, max_gap)
  }

  claim if far.at > ruler.at + reach(max_gap) and not (other is some(a) and a.at > ruler.at) {
    compare(ruler, other, far, moves, max_gap) == compare(ruler, other, none, moves, max_gap)
  }
}
