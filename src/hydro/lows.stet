// Low-flow records: the driest days and weeks.
import ./days { Day }
import ./totals
import ./units { Flow, Percent }

// Some days in a row. `start` is the first one's position, and `sum` adds up the means at which
// they count.
pub data Spell { start: Size, sum: Int }

pub type Length = Int where 1 <= it <= 7

// Whether `length` days begin at `start`, and the logger covered enough of every one.
pub spec fn may_set_record(days: [Day], start: Int, length: Int, min_coverage: Percent) -> Bool {
  0 <= start <= days.size - length
    and every i in start..start + length { days[i].has_coverage(min_coverage) }
}

// Whether the day is filled, and its total mean is higher than its measured mean.
pub spec fn counts_at_total(day: Day) -> Bool {
  totals.filled_seconds(day) > 0 and totals.total_mean(day) > day.measured_mean()
}

spec fn level_of(day: Day) -> Int {
  if counts_at_total(day) { totals.total_mean(day) } else { day.measured_mean() }
}

// The sum of the means at which those days count, each rounded to the nearest unit.
pub spec fn sum_of_means(days: [Day], start: Int, length: Int) -> Int {
  if not (0 <= start <= start + length <= days.size) { return 0 }
  days[start..start + length].sum(day => level_of(day))
}

// Whether this spell is drier than another, or is as dry and begins earlier.
spec fn Spell.beats(self, start: Int, sum: Int) -> Bool {
  @sum < sum or (@sum == sum and @start < start)
}

spec fn Spell.overlaps(self, start: Int, length: Int) -> Bool { -length < @start - start < length }

// Whether each spell beats all those after it, and shares no day with them.
spec fn is_ranked(listed: [Spell], length: Int) -> Bool {
  every later in 0..listed.size {
    every spell in listed[..later] {
      spell.beats(listed[later].start, listed[later].sum)
        and not spell.overlaps(listed[later].start, length)
    }
  }
}

// Whether a spell is listed itself, or shares a day with one that beats it.
spec fn is_accounted_for(listed: [Spell], start: Int, sum: Int, length: Int) -> Bool {
  listed.any(
    spell => spell.start == start or (spell.overlaps(start, length) and spell.beats(start, sum))
  )
}

data CountedMean { flow: Flow, is_total: Bool }

// Returns the mean at which a well covered day counts.
fn counted_mean(day: Day) -> CountedMean {
  claim result.flow.units == level_of(day), result.is_total == counts_at_total(day)

  measured = day.water.mean() else panic("a well covered day has a mean")
  if totals.is_filled(day) and totals.of([day]).mean is some(total) and total > measured {
    CountedMean { flow: total, is_total: true }
  } else {
    CountedMean { flow: measured, is_total: false }
  }
}

// Whether any of a spell's days counts at its total mean. A filled day doesn't, unless its fill
// raises its mean.
pub fn any_counts_at_total(within: [Day]) -> Bool {
  claim result == within.any(day => counts_at_total(day))

  within.any(day => counted_mean(day).is_total)
}

// Returns none if one of the days has too little coverage.
fn spell_at(days: [Day], start: Size, length: Length, min_coverage: Percent) -> Spell? {
  require start + length <= days.size
  claim (result is not none) == may_set_record(days, start, length, min_coverage)
  claim if result is some(spell) {
    spell.start == start and spell.sum == sum_of_means(days, start, length)
  }

  var sum = 0
  for i in start..start + length {
    if not days[i].is_well_covered(min_coverage) { return none }
    sum += counted_mean(days[i]).flow.units
  }

  Spell { start, sum }
}

// Returns up to `limit` spells, driest first. No two share a day, so that one drought doesn't fill
// the list with the same week. The earliest wins a tie. `days` has no day missing.
pub fn driest(days: [Day], length: Length, min_coverage: Percent, limit: Size) -> List<Spell> {
  claim every spell in result {
    may_set_record(days, spell.start, length, min_coverage)
      and spell.sum == sum_of_means(days, spell.start, length)
  }

  // No record is drier than its days' measured means say, or than their total means do.
  claim every spell in result {
    within = days[spell.start..spell.start + length]
    spell.sum >= within.sum(day => day.measured_mean())
      and spell.sum >= within.sum(day => if totals.filled_seconds(day) > 0 {
        totals.total_mean(day)
      } else {
        day.measured_mean()
      })
  }

  claim result.size <= limit
  claim is_ranked(result, length)

  // None is passed over. Any other is only missing because the list is full of drier ones.
  claim every start in 0..days.size {
    sum = sum_of_means(days, start, length)
    if may_set_record(days, start, length, min_coverage) {
      is_accounted_for(result, start, sum, length)
        or (result.size == limit and result.all(spell => spell.beats(start, sum)))
    }
  }

  pick_driest(every_spell(days, length, min_coverage), length, limit)
}

// Returns each spell that may set a record, earliest first.
fn every_spell(days: [Day], length: Length, min_coverage: Percent) -> List<Spell> {
  claim is_in_date_order(result)
  claim every spell in result {
    may_set_record(days, spell.start, length, min_coverage)
      and spell.sum == sum_of_means(days, spell.start, length)
  }

  claim every start in 0..days.size {
    if may_set_record(days, start, length, min_coverage) {
      result.any(spell => spell.start == start)
    }
  }

  var found = List<Spell>()
  for start in 0..days.size - length + 1 {
    if spell_at(days, start, length, min_coverage) is some(spell) { found.push(spell) }
  }

  found
}

spec fn is_in_date_order(spells: [Spell]) -> Bool {
  every j in 0..spells.size {
    every i in 0..j { spells[i].start < spells[j].start }
  }
}

// Takes the driest spell and drops those that overlap it, again and again.
fn pick_driest(all: [Spell], length: Length, limit: Size) -> List<Spell> {
  proved require is_in_date_order(all)
  claim result.size <= limit, every spell in result { all.has(spell) }
  claim is_ranked(result, length)
  claim every other in all {
    is_accounted_for(result, other.start, other.sum, length)
      or (result.size == limit and result.all(spell => spell.beats(other.start, other.sum)))
  }

  var candidates = copy all, chosen = List<Spell>()
  while chosen.size < limit {
    invariant chosen.size <= limit, is_in_date_order(candidates)
    invariant every spell in candidates { all.has(spell) }

    invariant every other in candidates {
      every spell in chosen {
        spell.beats(other.start, other.sum) and not spell.overlaps(other.start, length)
      }
    }

    invariant every other in all {
      candidates.has(other) or is_accounted_for(chosen, other.start, other.sum, length)
    }

    best = candidates.min_by(spell => spell.sum) else break
    chosen.push(best)
    candidates.retain(spell => (spell.start - best.start).abs() >= length)
  }

  chosen
}
