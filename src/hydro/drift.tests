test "drift is spread between visits, and held outside them" {
  drift = Drift {
    visits: [
      Comparison { at: 100, offset: 0.01 },
      Comparison { at: 200, offset: 0.05 },
      Comparison { at: 600, offset: -0.03 },
    ],
    moves: Moves {},
  }

  expect drift.correction(99) == Correction { offset: 0.01, is_provisional: true }
  expect drift.correction(125) == Correction { offset: 0.02, is_provisional: false }
  expect drift.correction(500) == Correction { offset: -0.01, is_provisional: false }
  expect drift.correction(600) == Correction { offset: -0.03, is_provisional: false }
  expect drift.correction(601) == Correction { offset: -0.03, is_provisional: true }
}

test "each part of the record is corrected by its own visits, or not at all" {
  drift = Drift {
    visits: [Comparison { at: 100, offset: 0.01 }, Comparison { at: 400, offset: 0.5 }],
    moves: Moves { times: [200, 300, 500] },
  }

  (at, offset): (Instant, Offset) =
    each((199, 0.01), (200, 0), (299, 0), (300, 0.5), (499, 0.5), (500, 0))
  expect drift.correction(at) == Correction { offset, is_provisional: true }
}
