fn offset_at(at: Instant, before: Reading?, after: Reading?) -> Offset? {
  compare(Reading { at, height: 1 }, before, after, max_gap: 7200)?.offset
}

test "a visit is compared with the logger's height between two readings" {
  low = Reading { at: 0, height: 0.4 }
  expect offset_at(0, low, Reading { at: 7200, height: 0.8 }) == 0.6
  expect offset_at(1800, low, Reading { at: 7200, height: 0.8 }) == 0.5
  expect offset_at(3600, low, Reading { at: 7201, height: 0.8 }) is none
}

test "in a gap, a visit is compared with the nearest reading within half an hour" {
  (low, high) = (Reading { at: 0, height: 0.4 }, Reading { at: 10_000, height: 0.8 })
  expect offset_at(1800, low, high) == 0.6 and offset_at(1801, low, high) is none
  expect offset_at(8200, low, high) == 0.2 and offset_at(8199, low, high) is none
  expect offset_at(1800, low, none) == 0.6 and offset_at(8200, none, high) == 0.2
  expect offset_at(0, none, none) is none
}

test "drift is spread between visits, and held outside them" {
  drift = Drift {
    visits: [
      Comparison { at: 100, offset: 0.01 },
      Comparison { at: 200, offset: 0.05 },
      Comparison { at: 600, offset: -0.03 },
    ],
  }

  expect drift.correction(99) == Correction { offset: 0.01, is_provisional: true }
  expect drift.correction(125) == Correction { offset: 0.02, is_provisional: false }
  expect drift.correction(500) == Correction { offset: -0.01, is_provisional: false }
  expect drift.correction(600) == Correction { offset: -0.03, is_provisional: false }
  expect drift.correction(601) == Correction { offset: -0.03, is_provisional: true }
}

test "the earlier reading stands in if a visit is midway across a gap" {
  (ruler, low, high) = (
    Reading { at: 600, height: 1 },
    Reading { at: 0, height: 0.4 },
    Reading { at: 1200, height: 0.8 },
  )
  expect compare(ruler, low, high, max_gap: 900)?.offset == 0.6
}
