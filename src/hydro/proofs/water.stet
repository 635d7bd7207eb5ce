// Lemmas for the claims in water.stet.
part of water

// Rounding the running total moves a piece of the trapezoid by less than half a milliliter, and
// never past what the flows at its two ends would give.
proof fn rounding_is_small(rise: Int, from: Int, to: Int, span: Int) {
  require 0 <= from < to <= span

  spec piece = rise * to * to / span - rise * from * from / span
  claim -span < piece * span - rise * (to - from) * (to + from) < span
  claim 2 * min(rise, 0) * (to - from) <= piece <= 2 * max(rise, 0) * (to - from)

  // Rising or falling, the exact piece lies between none of the rise and all of it.
  if rise >= 0 {
    prove 0 <= rise * (to - from) * (to + from) <= 2 * rise * (to - from) * span
  } else {
    prove 2 * rise * (to - from) * span <= rise * (to - from) * (to + from) <= 0
  }
}

// The last sample adds just the stretch that ends at it.
proof fn last_stretch(samples: [Sample], start: Int, end: Int, max_gap: Int) {
  spec rest = samples.size - 1
  claim if rest >= 1 {
    area_under(samples, start, end, max_gap)
      == area_under(samples[..rest], start, end, max_gap)
        + area(samples[rest - 1], samples[rest], start, end, max_gap)
  }

  claim if rest >= 1 {
    seconds_covered(samples, start, end, max_gap)
      == seconds_covered(samples[..rest], start, end, max_gap)
        + covered(samples[rest - 1], samples[rest], start, end, max_gap)
  }
}

// A piece that begins or ends at a sample has that sample's flow, and a wedge for the rise.
proof fn a_piece_stays_within(
  a: Sample,
  b: Sample,
  start: Int,
  end: Int,
  max_gap: Int,
  low: Int,
  high: Int,
) {
  require max_gap <= end - start, stays_within(a, b, start, end, max_gap, low, high)

  spec seconds = covered(a, b, start, end, max_gap)
  spec half_ml = area(a, b, start, end, max_gap)
  claim if seconds > 0 {
    (2 * low - 1) * seconds <= half_ml < (2 * high + 1) * seconds
  }

  if seconds > 0 {
    (span, rise) = (b.at - a.at, b.flow.units - a.flow.units)
    if start <= a.at {
      // The piece begins at `a`.
      prove half_ml == 2 * a.flow.units * seconds + rise * seconds * seconds / span
      a_wedge_stays_within(
        a.flow.units,
        rise,
        seconds,
        span,
        flow_at(a, b, a.at + seconds),
        low,
        high,
      )
    } else {
      flow_at_is_near(a, b, start)
      wedges_mirror(rise, seconds, span)

      // The piece ends at `b`, so it's the same shape backward.
      prove half_ml == 2 * b.flow.units * seconds + -rise * seconds * seconds / span
      a_wedge_stays_within(b.flow.units, -rise, seconds, span, flow_at(a, b, start), low, high)
    }
  }
}

proof fn flow_at_is_near(a: Sample, b: Sample, at: Int) {
  require a.at < b.at

  spec span = b.at - a.at
  spec flow = flow_at(a, b, at)
  claim -span
    < 2 * ((flow - a.flow.units) * span - (b.flow.units - a.flow.units) * (at - a.at))
    <= span
}

proof fn wedges_mirror(rise: Int, seconds: Int, span: Int) {
  require 0 < seconds <= span
  claim rise * span * span / span - rise * (span - seconds) * (span - seconds) / span
    == 2 * rise * seconds + -rise * seconds * seconds / span
}

// The flow goes from `first` to about `last` in these seconds, and would gain `rise` in `span`.
proof fn a_wedge_stays_within(
  first: Int,
  rise: Int,
  seconds: Int,
  span: Int,
  last: Int,
  low: Int,
  high: Int,
) {
  require seconds > 0, span > 0, low <= first <= high, low <= last <= high
  require -span < 2 * ((last - first) * span - rise * seconds) <= span

  spec half_ml = 2 * first * seconds + rise * seconds * seconds / span
  claim (2 * low - 1) * seconds <= half_ml < (2 * high + 1) * seconds
}
