// Measured and filled water together. A fill only stands for the time that wasn't covered.
import ./days { Day, day_seconds }
import ./units { CubicMeters, Flow }
import ./water { Water }

// Claims use these, so that they don't rest on the code that they check.
pub spec fn filled_seconds(day: Day) -> Int {
  if day.fill is none { 0 } else { max(0, 86_400 - day.water.seconds) }
}

spec fn filled_half_ml(day: Day) -> Int { 2 * (day.fill?.units else 0) * filled_seconds(day) }

spec fn total_half_ml(day: Day) -> Int { day.water.half_ml + filled_half_ml(day) }

// Whether the measured and the filled seconds come to just one day.
spec fn is_accounted_for(day: Day) -> Bool { day.water.seconds + filled_seconds(day) == 86_400 }

// Whether the day has a fill, and some uncovered time for it to stand for.
pub fn is_filled(day: Day) -> Bool {
  claim result == (filled_seconds(day) > 0)

  day.fill is not none and day.water.seconds < day_seconds
}

fn filled_water(day: Day) -> Water {
  claim result.seconds == filled_seconds(day), result.half_ml == filled_half_ml(day)

  uncovered = day_seconds - day.water.seconds
  if day.fill is some(flow) and uncovered > 0 {
    Water { seconds: uncovered, half_ml: 2 * flow.units * uncovered }
  } else {
    Water {}
  }
}

// The total mean of a day that has one, as `of` gives it.
pub spec fn total_mean(day: Day) -> Int { (total_half_ml(day) + 86_400).floor_div(172_800) }

// `volume` and `mean` are for the whole time, and are none if any day is missing.
pub data Totals {
  is_filled: Bool,
  filled_volume: CubicMeters,
  volume: CubicMeters?,
  mean: Flow?,
  days_missing: Int,  // How many days have time that's neither covered nor filled.
}

// The totals of one day, or of a season. They're only rounded once they've been added up.
pub fn of(within: [Day]) -> Totals {
  require not within.is_empty()
  claim result.is_filled == within.any(day => filled_seconds(day) > 0)
  claim result.days_missing == within.count(day => not is_accounted_for(day))
  claim -100_000
    < 200_000 * result.filled_volume.units - within.sum(day => filled_half_ml(day))
    <= 100_000

  // There's a total just when every second is counted, once.
  spec is_whole = within.all(day => is_accounted_for(day))
  claim (result.volume is not none) == is_whole, (result.mean is not none) == is_whole

  spec half_ml = within.sum(day => total_half_ml(day))
  spec seconds = within.size * 86_400
  claim if result.volume is some(volume) { -100_000 < 200_000 * volume.units - half_ml <= 100_000 }
  claim if result.mean is some(mean) { -seconds < 2 * seconds * mean.units - half_ml <= seconds }

  // A fill never replaces measured water: it can't lower a volume, or change one that has no gap.
  claim if result.volume is some(volume) and days.water_of(within).volume() is some(measured) {
    volume >= measured
  }

  claim if within.all(day => day.water.seconds == 86_400) {
    result.volume == days.water_of(within).volume() and result.filled_volume == 0
  }

  var filled = Water {}, whole = Water {}, days_missing = 0
  for i, day in within {
    invariant filled.half_ml == within[..i].sum(it => filled_half_ml(it))
    invariant filled.seconds >= 0,
      filled.half_ml >= 0,
      if filled.seconds == 0 { filled.half_ml == 0 }
    invariant whole.half_ml == within[..i].sum(it => total_half_ml(it))
    invariant whole.half_ml == within[..i].sum(it => it.water.half_ml) + filled.half_ml
    invariant days_missing == within[..i].count(it => not is_accounted_for(it))
    invariant if days_missing == 0 { whole.seconds == i * 86_400 }

    fill = filled_water(day)
    both = day.water.plus(fill)
    if both.seconds != day_seconds { days_missing += 1 }
    filled = filled.plus(fill)
    whole = whole.plus(both)
  }

  Totals {
    is_filled: within.any(day => is_filled(day)),
    filled_volume: filled.volume() else 0,
    volume: if days_missing == 0 { whole.volume() } else { none },
    mean: if days_missing == 0 { whole.mean() } else { none },
    days_missing,
  }
}
