// Rating curves, which turn a height into a flow.
import ./line
import ./units { CorrectedHeight, Cumecs, Flow, Height, Instant }

pub type TableFlow = Cumecs where 0 <= it <= 10_000
pub data Point { height: Height, flow: TableFlow }

// Whether these points make a curve: two or more, with heights that rise and flows that never fall.
pub fn is_curve(points: [Point]) -> Bool {
  points.size >= 2 and every i in 1..points.size {
    points[i - 1].height < points[i].height and points[i - 1].flow <= points[i].flow
  }
}

pub data Curve { points: List<Point> } where is_curve(points)

pub data Rated { flow: Flow, is_estimate: Bool }

// Whether `flow` is what the line from `low` to `high` gives for `height`, or zero if that's less.
spec fn follows(low: Point, high: Point, height: CorrectedHeight, flow: Flow) -> Bool {
  (h0, q0, h1, q1) = (low.height.units, low.flow.units, high.height.units, high.flow.units)
  is_negative = q0 * (h1 - h0) + (q1 - q0) * (height.units - h0) < 0
  if is_negative { flow == 0 } else { line.is_on(h0, q0, h1, q1, height.units, flow.units) }
}

// Reads a flow from the table. Beyond either end, the nearest segment is extended.
pub fn Curve.rate(self, height: CorrectedHeight) -> Rated {
  claim result.is_estimate
    == (@points.all(p => p.height < height) or @points.all(p => p.height > height))

  claim every i in 1..@points.size {
    if (i == 1 or @points[i - 1].height < height)
        and (i == @points.size - 1 or height <= @points[i].height) {
      follows(@points[i - 1], @points[i], height, result.flow)
    }
  }

  // Higher water never gets less flow than a point of the table, nor lower water more.
  claim every point in @points {
    (if height >= point.height { result.flow >= point.flow })
      and (if height <= point.height { result.flow <= point.flow })
  }

  last = @points.size - 1
  above = @points.partition_point(point => point.height < height).clamp(1, last)
  (low, high) = (@points[above - 1], @points[above])
  on_line = line.value_at(
    low.height.units, low.flow.units, high.height.units, high.flow.units, height.units,
  )
  Rated {
    flow: Cumecs.units(max(on_line, 0)),
    is_estimate: height < @points[0].height or height > @points[last].height,
  }
}
