// A made-up creek, and a slow, plain model of its record, which goes minute by minute in floats.
// It's written from the rules in README.md and NOTES.md, and must call nothing of the program's.
import random

// A height in millimeters, some minutes after 2026-06-01T00:00Z.
pub data Mark { minute: Int, mm: Int }

pub data RulerMark { minute: Int, mm: Int, is_checked: Bool, is_move: Bool }

// Each point is a height in millimeters and a flow in milliliters a second.
pub data Table { from: Int, points: List<(Int, Int)> }

// The lists of marks are in order of time, and the tables are in any order.
pub data Creek {
  utc_offset: Int,
  max_gap: Int,
  min_coverage: Int,
  max_drift: Int,
  heights: List<Mark>,
  visits: List<RulerMark>,
  tables: List<Table>,
  set_asides: List<(Int, Int)>,  // The first and last minutes of each.
  fills: Map<Int, Int>,          // Milliliters a second, by day.
}

pub const day_count = 12

pub fn make_creek(seed: u64) -> Creek {
  var rng = random.new(seed)
  max_gap = [60, 120, 1440][rng.below(3)]

  // If spikes are rare, only some days of a week are estimates. A steady creek has ties.
  spike_odds = [40, 300][rng.below(2)]
  ripple = [400, 400, 1][rng.below(3)]
  has_gaps = rng.below(3) > 0

  var heights = List<Mark>(), minute = rng.below(900) - 900
  while minute < day_count * 1440 {
    heights.push(Mark {
      minute,
      mm: if rng.below(spike_odds) == 0 { rng.below(2000) } else { 400 + rng.below(ripple) },
    })

    minute += match rng.below(100) {
      0 if has_gaps => 1 + rng.below(2000)
      1..=5 => max_gap + if has_gaps { rng.below(2) } else { 0 }
      6 if has_gaps => {
        // This is a lone reading, which adds no water.
        heights.push(Mark { minute: minute + max_gap + 1, mm: rng.below(2500) - 500 })
        2 * (max_gap + 1)
      }
      else => 1 + rng.below(60)
    }
  }

  var visits = List<RulerMark>()
  periods = [3, 12][rng.below(2)]
  for period in 0..periods {
    if rng.below(4) > 0 {
      visits.push(RulerMark {
        minute: period * 18_000 / periods + rng.below(18_000 / periods),
        mm: 500 + rng.below(200),
        is_checked: rng.below(5) == 0,
        is_move: rng.below(5) == 0,
      })
    }
  }

  // The creek is made calm around most visits, or few of them could be compared.
  for visit in visits {
    next = heights.find_where(mark => mark.minute > visit.minute) else continue
    if next > 0 and rng.below(6) > 0 {
      change = [30, 31, rng.below(30)][min(rng.below(8), 2)]
      heights[next].mm = heights[next - 1].mm + [change, -change][rng.below(2)]
    }
  }

  var tables = List<Table>()
  for period in [2, 0, 1] {
    var points = List<(Int, Int)>(), mm = rng.below(200), flow = rng.below(2) * 30_000
    for _ in 0..2 + rng.below(4) {
      points.push((mm, flow))
      mm += 200 + rng.below(500)
      flow += rng.below(3_000_000)
    }

    tables.push(Table { from: period * 6000 - 3000 + rng.below(5000), points })
  }

  utc_offset = [-480, 0, 345][rng.below(3)]
  (min_coverage, max_drift) = (50 + rng.below(51), [100, 200, 200_000][rng.below(3)])

  // They're near a visit or begin at a height, and some follow right after another.
  var set_asides = List<(Int, Int)>()
  for _ in 0..[0, 4, 12][rng.below(3)] {
    first = match rng.below(3) {
      0 if not visits.is_empty() => visits[rng.below(visits.size)].minute - rng.below(60)
      1 if set_asides.last() is some(latest) => latest.1 + 1
      else => heights[rng.below(heights.size)].minute
    }

    last = first + rng.below([1, 90, 90, 3000][rng.below(4)])
    if set_asides.all(other => other.1 < first or last < other.0) { set_asides.push((first, last)) }
  }

  var fills = Map<Int, Int>()
  fill_odds = rng.below(4)
  for day in -3..day_count + 3 {
    if rng.below(3) < fill_odds {
      fills[day] = [0, 500_000, rng.below(20_000_000)][rng.below(3)]
    }
  }

  Creek { utc_offset, max_gap, min_coverage, max_drift, heights, visits, tables, set_asides, fills }
}

// The same creek if its set-aside heights had never been posted. The rest of the model is given
// this.
pub fn Creek.without_set_asides(self) -> Creek {
  heights = @heights.filter(mark => not @set_asides.any(it => it.0 <= mark.minute <= it.1))
  Creek { ..self, heights, set_asides: [] }
}

fn along(a: (Int, Int), b: (Int, Int), x: Int) -> Int {
  a.1 + ((F64((b.1 - a.1) * (x - a.0)) / F64(b.0 - a.0)).round().to_int() else panic("it's small"))
}

// The ruler less the logger, or none if that visit can't be compared.
fn Creek.error_at(self, visit: RulerMark) -> Int? {
  earlier = @heights.last_where(mark => mark.minute <= visit.minute)
  later = @heights.first_where(mark => mark.minute > visit.minute)
  if earlier is some(a) and later is some(b) and b.minute - a.minute <= @max_gap {
    if a.minute != visit.minute and (b.mm - a.mm).abs() > 30 { return none }
    return visit.mm - along((a.minute, a.mm), (b.minute, b.mm), visit.minute)
  }

  nearest = try @heights.min_by(mark => (mark.minute - visit.minute).abs())
  if (nearest.minute - visit.minute).abs() > 60 { return none }
  visit.mm - nearest.mm
}

pub data Finding { minute: Int, error: Int?, is_doubtful: Bool }

// The separate records that moves split this one into.
fn Creek.parts(self) -> List<Creek> {
  moves = @visits.filter(visit => visit.is_move)
  List.filled_by(moves.size + 1, i => {
    from = moves.get(i - 1)?.minute else Int.min_value()
    until = moves.get(i)?.minute else Int.max_value()
    Creek {
      ..self,
      heights: @heights.filter(mark => from <= mark.minute < until),
      visits: @visits.filter(visit => from <= visit.minute < until),
    }
  })
}

pub fn Creek.findings(self) -> List<Finding> { @parts().flat_map(part => part.findings_of_part()) }

// What each visit found.
fn Creek.findings_of_part(self) -> List<Finding> {
  var findings = List<Finding>()
  for visit in @visits {
    error = @error_at(visit)
    last = findings.filter(it => not it.is_doubtful).filter_map(it => it.error).last()
    is_far = error is some(mm) and (mm - (last else 0)).abs() > @max_drift
    is_exempt = visit.is_checked or (@visits[0].is_move and last is none)
    findings.push(Finding { minute: visit.minute, error, is_doubtful: is_far and not is_exempt })
  }

  findings
}

pub data Tags { is_estimate: Bool = false, is_provisional: Bool = false }

pub fn merged(all: [Tags]) -> Tags {
  Tags {
    is_estimate: all.any(tags => tags.is_estimate),
    is_provisional: all.any(tags => tags.is_provisional),
  }
}

// `day` is the station's, counted from 2026-06-01, and `flow` is in milliliters a second.
pub data Flowing { minute: Int, day: Int, flow: Int, tags: Tags }

pub fn Creek.flows(self) -> List<Flowing> { @parts().flat_map(part => part.flows_of_part()) }

fn Creek.flows_of_part(self) -> List<Flowing> {
  counted = @findings_of_part().filter(it => not it.is_doubtful)
  errors = counted.filter_map(it => some((it.minute, try it.error)))
  @heights.filter_map(mark => {
    earlier = errors.last_where(error => error.0 <= mark.minute)
    later = errors.first_where(error => error.0 >= mark.minute)
    mm = mark.mm
      + if earlier is some(a) and later is some(b) and a != b {
        along(a, b, mark.minute)
      } else {
        (earlier else later else (0, 0)).1
      }

    begun = @tables.filter(table => table.from <= mark.minute)
    points = (try begun.max_by(table => table.from)).points
    var top = 1
    while top < points.size - 1 and points[top].0 < mm { top += 1 }
    Flowing {
      minute: mark.minute,
      day: (mark.minute + @utc_offset).floor_div(1440),
      flow: max(0, along(points[top - 1], points[top], mm)),
      tags: Tags {
        is_estimate: mm < points[0].0 or mm > points[points.size - 1].0,
        is_provisional: earlier is none or later is none,
      },
    }
  })
}

// `tags` are those of the flows that its water was worked out from.
pub data ModelDay {
  minutes: Int = 0,
  cubic_meters: F64 = 0.0,
  lowest: Flowing? = none,
  highest: Flowing? = none,
  tags: Tags = Tags {},
  filled_minutes: Int = 0,
  filled_cubic_meters: F64 = 0.0,
}

pub fn ModelDay.mean(self) -> F64 { @cubic_meters / F64(60 * @minutes) }

pub fn ModelDay.total(self) -> F64? {
  if @minutes + @filled_minutes == 1440 { @cubic_meters + @filled_cubic_meters } else { none }
}

// The mean at which a well covered day counts in low flows.
pub fn ModelDay.low_flow_mean(self) -> F64 { max(@mean(), (@total() else 0.0) / 86_400.0) }

fn ModelDay.take_in(edit self, found: Flowing) {
  if found.flow < (@lowest?.flow else Int.max_value()) { @lowest = found }
  if found.flow > (@highest?.flow else -1) { @highest = found }
}

// The station's days from 2026-06-01 on.
pub fn Creek.days(self) -> List<ModelDay> {
  var days = List.filled(day_count, ModelDay {})
  flows = @flows()
  for it in flows {
    if edit days.get(it.day) is some(day) { day.take_in(it) }
  }

  var covered = List.filled(day_count * 1440, false)
  for i, a in flows {
    b = flows.get(i + 1) else break
    if b.minute - a.minute > @max_gap { continue }
    for minute in a.minute..b.minute {
      edit day = days.get((minute + @utc_offset).floor_div(1440)) else continue
      share = (F64(minute - a.minute) + 0.5) / F64(b.minute - a.minute)
      covered[minute + @utc_offset] = true
      day.minutes += 1
      day.cubic_meters += 60.0 * (F64(a.flow) * (1.0 - share) + F64(b.flow) * share) / 1e6
      day.tags = merged([day.tags, a.tags, b.tags])
      for edge in [minute, minute + 1] {
        if (edge + @utc_offset) % 1440 != 0 { continue }
        exact =
          F64(a.flow * (b.minute - edge) + b.flow * (edge - a.minute)) / F64(b.minute - a.minute)
        flow = exact.round().to_int() else panic("it's small")
        day.take_in(Flowing { ..a, minute: edge, flow, tags: merged([a.tags, b.tags]) })
      }
    }
  }

  for minute, is_covered in covered {
    if not is_covered and @fills.get(minute / 1440) is some(flow) {
      days[minute / 1440].filled_minutes += 1
      days[minute / 1440].filled_cubic_meters += 60.0 * F64(flow) / 1e6
    }
  }

  days
}

pub fn Creek.counts(self, day: ModelDay) -> Bool { day.minutes * 100 >= @min_coverage * 1440 }

// The mean flow of each run of this many days that may set a record, lowest first.
pub fn Creek.spell_means(self, days: [ModelDay], length: Int) -> List<F64> {
  var means = List<F64>()
  for start in 0..days.size - length + 1 {
    spell = days[start..start + length]
    if spell.all(day => @counts(day)) {
      means.push(spell.sum(day => day.low_flow_mean()) / F64(length))
    }
  }

  means.sorted_by(mean => mean)
}

// The first day of each low-flow record, driest first. `means` has each day's, to the milliliter,
// or none if it doesn't count.
pub fn driest(means: [Int?], length: Int) -> List<Int> {
  starts = List
    .filled_by(max(means.size - length + 1, 0), i => i)
    .filter(start => means[start..start + length].all(mean => mean is not none))

  var listed = List<Int>()
  for start in starts.sorted_by(it => means[it..it + length].sum(mean => mean else 0)) {
    if listed.all(other => (other - start).abs() >= length) { listed.push(start) }
  }

  listed
}

// The peaks on the days from `first` to `last`, highest first.
pub fn Creek.peaks(self, first: Int, last: Int, storm_days: Int) -> List<Flowing> {
  flows = @flows()
  var peaks = List<Flowing>()
  for day in first..=last {
    storm = flows.filter(it => (it.day - day).abs() <= storm_days)
    top = storm.sorted_by(it => -it.flow).first() else continue
    previous = flows.last_where(it => it.minute < top.minute) else continue
    if top.day == day and previous.flow < top.flow { peaks.push(top) }
  }

  peaks.sorted_by(it => -it.flow)
}
