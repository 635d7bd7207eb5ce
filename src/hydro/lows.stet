// Low-flow records: the driest days and weeks.
import ./days { Day }
import ./units { Percent }

// Some days in a row. `start` is the first one's position, and `total` is the sum of their means.
pub data Spell { start: Size, total: Int }

pub type Length = Int where 1 <= it <= 7

// Whether `length` days begin at `start`, and the logger covered enough of every one.
spec fn may_set_record(days: [Day], start: Int, length: Int, min_coverage: Percent) -> Bool {
  0 <= start <= days.size - length
    and every i in start..start + length { days[i].has_coverage(min_coverage) }
}

// The sum of those days' mean flows, each rounded to the nearest unit.
spec fn total_of_means(days: [Day], start: Int, length: Int) -> Int {
  if not (0 <= start <= start + length <= days.size) { return 0 }
  days[start..start + length].sum(day => day.rounded_mean())
}

// Returns none if one of the days has too little coverage.
fn spell_at(days: [Day], start: Size, length: Length, min_coverage: Percent) -> Spell? {
  require start + length <= days.size
  claim (result is not none) == may_set_record(days, start, length, min_coverage)
  claim if result is some(spell) {
    spell.start == start and spell.total == total_of_means(days, start, length)
  }

  var total = 0
  for i in start..start + length {
    invariant total == days[start..i].sum(day => day.rounded_mean())

    if not days[i].is_well_covered(min_coverage) { return none }
    total += (days[i].water.mean() else panic("a well covered day has a mean")).units
  }

  Spell { start, total }
}

// Returns up to `limit` spells, driest first. No two share a day, so that one drought doesn't fill
// the list with the same week. The earliest wins a tie. `days` has no day missing.
pub fn driest(days: [Day], length: Length, min_coverage: Percent, limit: Size) -> List<Spell> {
  claim every spell in result {
    may_set_record(days, spell.start, length, min_coverage)
      and spell.total == total_of_means(days, spell.start, length)
  }

  // The first is the record.
  claim every start in 0..days.size {
    if limit > 0 and may_set_record(days, start, length, min_coverage) {
      result.size > 0 and result[0].total <= total_of_means(days, start, length)
    }
  }

  var candidates = List<Spell>()
  for start in 0..days.size - length + 1 {
    invariant every earlier in 0..start {
      if may_set_record(days, earlier, length, min_coverage) {
        candidates.any(spell => spell.start == earlier)
      }
    }

    if spell_at(days, start, length, min_coverage) is some(spell) { candidates.push(spell) }
  }

  var chosen = List<Spell>()
  spec all = candidates
  while chosen.size < limit {
    invariant if chosen.is_empty() {
      candidates == all
    } else {
      all.all(spell => chosen[0].total <= spell.total)
    }

    best = candidates.min_by(spell => spell.total) else break
    chosen.push(best)
    candidates.retain(spell => (spell.start - best.start).abs() >= length)
  }

  chosen
}
