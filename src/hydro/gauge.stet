// Turns one logger reading into a flow: it's corrected for drift, and then converted by the curve
// that was in force when it was measured.
import ./aside { SetAsides }
import ./drift { Drift }
import ./rating { Curve }
import ./units { Flow, Instant, Reading }

pub data DatedCurve { from: Instant, curve: Curve }

// All that's needed to convert a station's readings.
pub data Gauge { curves: List<DatedCurve>, drift: Drift, set_asides: SetAsides }
  where every i in 1..curves.size { curves[i - 1].from < curves[i].from }

// What a figure rests on.
pub data Labels {
  // A height was beyond its curve's range.
  is_estimate: Bool = false,

  // A height doesn't have a visit that counts on each side of it, with no move between.
  is_provisional: Bool = false,
}

// The labels of a figure that's made from two others.
pub fn Labels.and_also(self, other: Labels) -> Labels {
  Labels {
    is_estimate: @is_estimate or other.is_estimate,
    is_provisional: @is_provisional or other.is_provisional,
  }
}

// The flow at one moment.
pub data Sample { at: Instant, flow: Flow, labels: Labels, curve_from: Instant }

// Whether `dated` had begun by this time, and no later curve had.
spec fn Gauge.is_in_force(self, dated: DatedCurve, at: Instant) -> Bool {
  dated.from <= at and every other in @curves { not (dated.from < other.from <= at) }
}

// Returns none for a reading that's set aside, or is from before the first curve.
pub fn Gauge.convert(self, reading: Reading) -> Sample? {
  claim (result is none)
    == (@set_asides.has(reading.at) or @curves.all(dated => dated.from > reading.at))
  claim every dated in @curves {
    if @is_in_force(dated, reading.at) and not @set_asides.has(reading.at) {
      correction = @drift.correction(reading.at)
      rated = dated.curve.rate(reading.height + correction.offset)
      result is some(sample)
        and sample.at == reading.at
        and sample.curve_from == dated.from
        and sample.flow == rated.flow
        and sample.labels.is_estimate == rated.is_estimate
        and sample.labels.is_provisional == correction.is_provisional
    }
  }

  if @set_asides.has(reading.at) { return none }
  begun = @curves.partition_point(dated => dated.from <= reading.at)
  dated = try @curves.get(begun - 1)
  correction = @drift.correction(reading.at)
  rated = dated.curve.rate(reading.height + correction.offset)
  labels = Labels { is_estimate: rated.is_estimate, is_provisional: correction.is_provisional }
  Sample { at: reading.at, flow: rated.flow, labels, curve_from: dated.from }
}
