// Reads a station's stored rows, and passes them through the hydrology.
import error
import time { DayNumber }
import ./hydro/days { Day, day_seconds }
import ./hydro/doubt { ComparedVisit }
import ./hydro/drift { Comparison, Drift }
import ./hydro/gauge { DatedCurve, Gauge }
import ./hydro/moves { Moves }
import ./hydro/units { first_instant, Instant, last_instant, Percent, Reading }
import ./state { State, Station }

// A station as it is in one State.
pub type Record { state: read State, id: Str, station: Station }

// Fails with 404 if there's no such station.
pub fn open(state: State, id: Str) -> Record {
  Record { state, id, station: error.found(state.stations.get(id)) }
}

pub fn Record.min_coverage(self) -> Percent { @station.min_coverage_percent }

fn Record.utc_offset(self) -> Int { @station.utc_offset_minutes * 60 }

fn Record.max_gap(self) -> Int { @station.max_gap_minutes * 60 }

fn Record.last_reading_up_to(self, at: Instant) -> Reading? {
  rows = @state.heights.all().under(@id).through((@id, at)).reversed().limit(1)
  rows.map(row => Reading { at: row.key().1, height: row.value() }).first()
}

// Returns none if the logger has no heights from around that time, which it may yet send.
pub fn Record.compare(self, ruler: Reading, moves: Moves) -> Comparison? {
  after = @state.heights.all().under(@id).after((@id, ruler.at)).limit(1)
  drift.compare(
    ruler,
    @last_reading_up_to(ruler.at),
    after.map(row => Reading { at: row.key().1, height: row.value() }).first(),
    moves,
    @max_gap(),
  )
}

pub fn Record.drift(self) -> Drift {
  // A move splits the record even if its visit can't be compared.
  times = @state.visits.all()
    .under(@id)
    .filter_map(row => if row.value().was_logger_moved { row.key().1 } else { none })
  moves = Moves { times }
  compared = @state.visits.all().under(@id).filter_map(row => {
    visit = row.value()
    comparison = try @compare(Reading { at: row.key().1, height: visit.ruler }, moves)
    ComparedVisit { comparison, is_checked: visit.is_checked }
  })

  doubt.believed_drift(compared, moves, @station.max_drift)
}

pub fn Record.gauge(self) -> Gauge {
  curves =
    @state.curves.all().under(@id).map(row => DatedCurve { from: row.key().1, curve: row.value() })
  Gauge { curves, drift: @drift() }
}

// The days of the first and last heights, or none if there aren't any.
pub fn Record.span(self) -> (DayNumber, DayNumber)? {
  (_, first) = try @state.heights.all().under(@id).limit(1).keys().first()
  (_, last) = try @state.heights.all().under(@id).reversed().limit(1).keys().first()
  ((first + @utc_offset()).floor_div(day_seconds), (last + @utc_offset()).floor_div(day_seconds))
}

// Returns every day from `first` to `last`, even those with no heights. It converts one day's
// heights at a time, so a long record takes little memory.
pub fn Record.days(self, first: DayNumber, last: DayNumber) -> List<Day> {
  gauge = @gauge()
  var summaries = List<Day>()
  for number in first..=last {
    start = number * day_seconds - @utc_offset()

    // No height is outside this range, so the clamps leave none out.
    from = (start - @max_gap()).clamp(first_instant, last_instant)
    to = (start + day_seconds + @max_gap()).clamp(first_instant, last_instant)

    // After an outage, it takes the height before it to tell whether the creek has risen.
    earlier = @last_reading_up_to(from)?.at else from
    rows = @state.heights.all().from((@id, earlier)).through((@id, to))
    samples =
      rows.filter_map(row => gauge.convert(Reading { at: row.key().1, height: row.value() }))
    summaries.push(days.summarize(number, start, samples, @max_gap()))
  }

  summaries
}
