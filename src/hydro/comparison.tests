fn offset_at(at: Instant, before: Reading?, after: Reading?) -> Offset? {
  compare(Reading { at, height: 1 }, before, after, Moves {}, max_gap: 7200)?.offset
}

test "a visit is compared with the logger's height between two readings" {
  low = Reading { at: 0, height: 0.4 }
  expect offset_at(0, low, Reading { at: 7200, height: 0.42 }) == 0.6
  expect offset_at(1800, low, Reading { at: 7200, height: 0.42 }) == 0.595
  expect offset_at(3600, low, Reading { at: 7201, height: 0.42 }) == 0.6  // That's a gap.
}

test "between readings that differ by over 0.03 m, a visit isn't compared, however near one it is" {
  (first, next) =
    (Reading { at: 0, height: 0.4 }, Reading { at: 7200, height: each(0.369, 0.431, 0.8) })
  expect offset_at(0, first, next) == 0.6
  for at in [1, 1800, 7199] { expect offset_at(at, first, next) is none }
}

test "in a gap, a visit is compared with the nearest reading within an hour" {
  (low, high) = (Reading { at: 0, height: 0.4 }, Reading { at: 10_000, height: 0.8 })
  expect offset_at(3600, low, high) == 0.6 and offset_at(3601, low, high) is none
  expect offset_at(6400, low, high) == 0.2 and offset_at(6399, low, high) is none
  expect offset_at(3600, low, none) == 0.6 and offset_at(6400, none, high) == 0.2
  expect offset_at(0, none, none) is none
}

test "the earlier reading stands in if a visit is midway across a gap" {
  (ruler, low, high) = (
    Reading { at: 600, height: 1 },
    Reading { at: 0, height: 0.4 },
    Reading { at: 1200, height: 0.8 },
  )
  expect compare(ruler, low, high, Moves {}, max_gap: 900)?.offset == 0.6
}

test "a visit isn't compared with a reading from across a move" {
  (low, high) = (Reading { at: 0, height: 0.4 }, Reading { at: 6000, height: 0.42 })
  (at, moved, offset): (Instant, Instant, Offset?) = each(
    (3000, 0, 0.59),
    (100, 6000, 0.6),
    (2400, 2400, 0.58),
    (2399, 2399, none),
    (3601, 6000, none),
  )
  found = compare(Reading { at, height: 1 }, low, high, Moves { times: [moved] }, max_gap: 7200)
  expect found?.offset == offset
}
