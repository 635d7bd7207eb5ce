// A logger drifts. Each visit shows how far off it is, and the change is spread between visits.
import ./line
import ./units { Height, Instant, Meters, Reading }

// What has to be added to a logger's height to match the ruler.
pub type Offset = Meters where -200 <= it <= 200

// A logger is often out of the water during a visit, or has only just been put in. A height that's
// this many seconds from the visit can then stand in.
const nearby_seconds = 1800

// Returns the logger's height at a time, from its nearest readings on either side, or none if it
// wasn't recording.
fn logger_height(at: Instant, before: Reading?, after: Reading?, max_gap: Int) -> Height? {
  require if before is some(earlier) { earlier.at <= at }
  require if after is some(later) { later.at > at }

  if before is some(a) and after is some(b) and b.at - a.at <= max_gap {
    return Meters.units(line.value_at(a.at, a.height.units, b.at, b.height.units, at))
  }

  nearest = match (before, after) {
    (some(a), some(b)) => if at - a.at <= b.at - at { a } else { b }
    else => try (before else after)
  }

  if (nearest.at - at).abs() <= nearby_seconds { nearest.height } else { none }
}

// The logger's error at one visit.
pub data Comparison { at: Instant, offset: Offset }

// Compares the ruler with the logger's last reading up to that time, and its first one after.
pub fn compare(ruler: Reading, before: Reading?, after: Reading?, max_gap: Int) -> Comparison? {
  require if before is some(earlier) { earlier.at <= ruler.at }
  require if after is some(later) { later.at > ruler.at }
  claim if before is some(logged) and logged.at == ruler.at {
    result is some(found) and found.at == ruler.at and logged.height + found.offset == ruler.height
  }

  claim if result is some(found) { found.at == ruler.at }

  // Between two readings, the offset takes the straight line between them to the ruler.
  spec is_recording = before is some(a) and after is some(b) and b.at - a.at <= max_gap
  claim if is_recording and before is some(a) and after is some(b) {
    implied = ruler.height.units - (result?.offset.units else 0)
    result is not none and line.is_on(a.at, a.height.units, b.at, b.height.units, ruler.at, implied)
  }

  // In a gap, only the nearer reading stands in, and only within half an hour.
  claim if not is_recording {
    match [before, after].filter_map(it => it).min_by(it => (it.at - ruler.at).abs()) {
      some(nearest) if -1800 <= nearest.at - ruler.at <= 1800 =>
        result is some(found) and nearest.height + found.offset == ruler.height
      else => result is none
    }
  }

  logged = try logger_height(ruler.at, before, after, max_gap)
  Comparison { at: ruler.at, offset: ruler.height - logged }
}

pub data Drift { visits: List<Comparison> }
  where every i in 1..visits.size { visits[i - 1].at < visits[i].at }

// Whether the visit at this time is one of those that correct the heights.
pub fn Drift.counts(self, at: Instant) -> Bool {
  claim result == @visits.any(visit => visit.at == at)

  @visits.get(@visits.partition_point(visit => visit.at < at))?.at == at
}

// A correction is provisional unless there's a visit on each side of it.
pub data Correction { offset: Offset, is_provisional: Bool }

// Before the first visit and after the last, that visit's offset is held.
pub fn Drift.correction(self, at: Instant) -> Correction {
  claim every visit in @visits {
    if visit.at == at { result.offset == visit.offset }
  }

  claim every i in 1..@visits.size {
    (a, b) = (@visits[i - 1], @visits[i])
    if a.at <= at <= b.at {
      line.is_on(a.at, a.offset.units, b.at, b.offset.units, at, result.offset.units)
        and min(a.offset, b.offset) <= result.offset <= max(a.offset, b.offset)
    }
  }

  claim if @visits.first() is some(first) and at < first.at { result.offset == first.offset }
  claim if @visits.last() is some(last) and at > last.at { result.offset == last.offset }
  claim if @visits.is_empty() { result.offset == 0 }
  claim result.is_provisional == (@visits.all(v => v.at < at) or @visits.all(v => v.at > at))

  made = @visits.partition_point(visit => visit.at <= at)
  match (@visits.get(made - 1), @visits.get(made)) {
    (some(a), some(b)) => Correction {
      offset: Meters.units(line.value_at(a.at, a.offset.units, b.at, b.offset.units, at)),
      is_provisional: false,
    }
    (some(last), none) => Correction { offset: last.offset, is_provisional: at > last.at }
    (none, some(first)) => Correction { offset: first.offset, is_provisional: true }
    (none, none) => Correction { offset: 0, is_provisional: true }
  }
}
