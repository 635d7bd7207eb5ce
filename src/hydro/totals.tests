import ./made_up { steady_day }

test "one second that's neither covered nor filled leaves no total" {
  short = steady_day(1, 1, seconds: 86_399)
  filled = Day { ..steady_day(0, 0, seconds: 0), fill: 2 }
  expect of([filled, short])
    == Totals { is_filled: true, filled_volume: 172_800, volume: none, mean: none, days_missing: 1 }
  expect of([filled, Day { ..short, fill: 0 }]).volume == 259_199
}

test "a season's totals are added up before they're rounded" {
  // Each day has 0.0432 cubic meters measured, and as much filled.
  day = Day { ..steady_day(0, 0.000001, seconds: 43_200), fill: 0.000001 }
  expect of([day]).filled_volume == 0 and of([day]).volume == 0.1

  season = of(List.filled(100, day))
  expect season.filled_volume == 4.3 and season.volume == 8.6 and season.mean == 0.000001
}
