// Lemmas for the claims in water.stet.
part of water

// Rounding the running total moves a piece of the trapezoid by less than half a milliliter, and
// never past what the flows at its two ends would give.
proof fn rounding_is_small(rise: Int, from: Int, to: Int, span: Int) {
  require 0 <= from < to <= span

  spec piece = (rise * to * to).floor_div(span) - (rise * from * from).floor_div(span)
  claim -span < piece * span - rise * (to - from) * (to + from) < span
  claim 2 * min(rise, 0) * (to - from) <= piece <= 2 * max(rise, 0) * (to - from)

  // Rising or falling, the exact piece lies between none of the rise and all of it.
  if rise >= 0 {
    prove 0 <= rise * (to - from) * (to + from) <= 2 * rise * (to - from) * span
  } else {
    prove 2 * rise * (to - from) * span <= rise * (to - from) * (to + from) <= 0
  }
}

// The last sample adds just the stretch that ends at it.
proof fn last_stretch(samples: [Sample], start: Int, end: Int, max_gap: Int) {
  spec rest = samples.size - 1
  claim if rest >= 1 {
    area_under(samples, start, end, max_gap)
      == area_under(samples[..rest], start, end, max_gap)
        + area(samples[rest - 1], samples[rest], start, end, max_gap)
  }

  claim if rest >= 1 {
    seconds_covered(samples, start, end, max_gap)
      == seconds_covered(samples[..rest], start, end, max_gap)
        + covered(samples[rest - 1], samples[rest], start, end, max_gap)
  }
}
