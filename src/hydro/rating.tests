fn rate(height: CorrectedHeight) -> (Flow, Bool) {
  points: List<Point> = [
    Point { height: 0.2, flow: 0.1 },
    Point { height: 0.5, flow: 0.4 },
    Point { height: 0.8, flow: 2.4 },
  ]

  rated = Curve { points }.rate(height)
  (rated.flow, rated.is_estimate)
}

test "a height within the table is interpolated" {
  expect rate(0.2) == (0.1, false)
  expect rate(0.35) == (0.25, false)
  expect rate(0.5) == (0.4, false)
  expect rate(0.6) == (1.066667, false)
  expect rate(0.8) == (2.4, false)
}

test "a height beyond the table is an estimate, and is never negative" {
  expect rate(0.801) == (2.406667, true)
  expect rate(1.1) == (4.4, true)
  expect rate(0.199) == (0.099, true)
  expect rate(0.05) == (0, true)
  expect rate(-300) == (0, true)
}

test "the steepest curve can be extended to any height" {
  steepest = Curve {
    points: [Point { height: -100, flow: 0 }, Point { height: -99.999, flow: 10_000 }],
  }

  expect steepest.rate(300).flow == 4_000_000_000
}
