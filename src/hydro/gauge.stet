// Turns one logger reading into a flow, by the curve that was in force when it was measured.
import ./rating { Curve }
import ./units { Flow, Instant, Reading }

pub data DatedCurve { from: Instant, curve: Curve }

// All that's needed to convert a station's readings.
pub data Gauge { curves: List<DatedCurve> }
  where every i in 1..curves.size { curves[i - 1].from < curves[i].from }

// The flow at one moment.
pub data Sample { at: Instant, flow: Flow, is_estimate: Bool, curve_from: Instant }

// Whether `dated` had begun by this time, and no later curve had.
spec fn Gauge.is_in_force(self, dated: DatedCurve, at: Instant) -> Bool {
  dated.from <= at and every other in @curves { not (dated.from < other.from <= at) }
}

// Returns none for a reading from before the first curve.
pub fn Gauge.convert(self, reading: Reading) -> Sample? {
  claim (result is none) == @curves.all(dated => dated.from > reading.at)
  claim every dated in @curves {
    if @is_in_force(dated, reading.at) {
      rated = dated.curve.rate(reading.height)
      result is some(sample)
        and sample.at == reading.at
        and sample.curve_from == dated.from
        and sample.flow == rated.flow
        and sample.is_estimate == rated.is_estimate
    }
  }

  begun = @curves.partition_point(dated => dated.from <= reading.at)
  dated = try @curves.get(begun - 1)
  rated = dated.curve.rate(reading.height)
  Sample {
    at: reading.at,
    flow: rated.flow,
    is_estimate: rated.is_estimate,
    curve_from: dated.from,
  }
}
