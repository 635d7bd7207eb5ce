// Linear interpolation, which rating curves and drift both use.

// Whether `y` is within half a unit of the straight line through (x0, y0) and (x1, y1) at `x`.
pub spec fn is_on(x0: Int, y0: Int, x1: Int, y1: Int, x: Int, y: Int) -> Bool {
  -(x1 - x0) <= 2 * ((y - y0) * (x1 - x0) - (y1 - y0) * (x - x0)) <= x1 - x0
}

// Returns the value at `x` of the straight line through (x0, y0) and (x1, y1), to the nearest unit.
pub fn value_at(x0: Int, y0: Int, x1: Int, y1: Int, x: Int) -> Int {
  require x0 < x1
  claim is_on(x0, y0, x1, y1, x, result)
  claim if x == x0 { result == y0 }, if x == x1 { result == y1 }
  claim if x0 <= x <= x1 { min(y0, y1) <= result <= max(y0, y1) }
  claim if y0 <= y1 {
    (if x <= x0 { result <= y0 }) and (if x >= x1 { result >= y1 })
  }

  y0 + ((y1 - y0).mul_div(x - x0, x1 - x0, :half_up) else panic("callers' ranges keep this small"))
}
