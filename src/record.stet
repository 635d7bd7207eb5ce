// Reads a station's stored rows, and passes them through the hydrology.
import time { DayNumber }
import ./hydro/aside { SetAsides, Stretch }
import ./hydro/comparison { Comparison }
import ./hydro/days { Day, day_seconds }
import ./hydro/doubt { Findings, UnjudgedVisit }
import ./hydro/gauge { DatedCurve, Gauge, Sample }
import ./hydro/moves { Moves }
import ./hydro/units { first_instant, Instant, last_instant, Percent, Reading }
import ./state { State, Station }

// A station as it is in one State.
pub type Record { state: read State, id: Str, station: Station, set_asides: SetAsides }

// Fails with 404 if there's no such station.
pub fn open(state: State, id: Str) -> Record {
  station = state.station(id)
  stretches =
    state.set_asides.all().under(id).map(row => Stretch { from: row.key().1, to: row.value().to })
  Record { state, id, station, set_asides: SetAsides { stretches } }
}

pub fn Record.min_coverage(self) -> Percent { @station.min_coverage_percent }

fn Record.max_gap(self) -> Int { @station.max_gap_minutes * 60 }

// No height is outside the range of an Instant, so a search that's cut to it leaves none out.
fn nearest_instant(at: Int) -> Instant { at.clamp(first_instant, last_instant) }

// The first reading from `from` through `to` that isn't set aside.
fn Record.first_reading(self, from: Int, to: Int) -> Reading? {
  var start = from
  while start <= to {
    rows =
      @state.heights.all().from((@id, try Instant.of(start))).through((@id, nearest_instant(to)))
    reading = try rows.limit(1).map(row => Reading { at: row.key().1, height: row.value() }).first()
    stretch = @set_asides.around(reading.at) else return reading
    start = stretch.to + 1
  }

  none
}

// The last reading from `from` through `to` that isn't set aside.
fn Record.last_reading(self, from: Int, to: Int) -> Reading? {
  var end = to
  while from <= end {
    rows = @state.heights.all()
      .from((@id, nearest_instant(from)))
      .through((@id, try Instant.of(end)))
      .reversed()
    reading = try rows.limit(1).map(row => Reading { at: row.key().1, height: row.value() }).first()
    stretch = @set_asides.around(reading.at) else return reading
    end = stretch.from - 1
  }

  none
}

// Returns none if the logger has no heights from around that time, which it may yet send, or if
// they show that the creek was changing too much.
fn Record.compare(self, ruler: Reading, moves: Moves) -> Comparison? {
  reach = comparison.reach(@max_gap())
  comparison.compare(
    ruler,
    @last_reading(ruler.at - reach, ruler.at),
    @first_reading(ruler.at + 1, ruler.at + reach),
    moves,
    @max_gap(),
  )
}

// Compares each visit with the logger, and judges it. Both what a visit shows and how the heights
// are corrected come from this.
pub fn Record.findings(self) -> Findings {
  // A move splits the record even if its visit can't be compared.
  times = @state.visits.all()
    .under(@id)
    .filter_map(row => if row.value().was_logger_moved { row.key().1 } else { none })
  moves = Moves { times }
  visits = @state.visits.all().under(@id).filter_map(row => {
    visit = row.value()
    ruler = Reading { at: row.key().1, height: visit.ruler }
    offset = @compare(ruler, moves)?.offset
    UnjudgedVisit { at: ruler.at, offset, is_checked: visit.is_checked }
  })

  doubt.judge(visits, moves, @station.max_drift)
}

pub fn Record.gauge(self) -> Gauge {
  curves =
    @state.curves.all().under(@id).map(row => DatedCurve { from: row.key().1, curve: row.value() })
  Gauge { curves, drift: @findings().drift(), set_asides: @set_asides }
}

// The first and last days that have a fill or a height, set aside or not, or none if no day does.
pub fn Record.span(self) -> (DayNumber, DayNumber)? {
  heights = @state.heights.all().under(@id).limit(1).keys()
    + @state.heights.all().under(@id).reversed().limit(1).keys()
  fills = @state.fills.all().under(@id).limit(1).keys()
    + @state.fills.all().under(@id).reversed().limit(1).keys()
  ends = heights.map(key => @station.day_of(key.1)) + fills.map(key => key.1)
  (try ends.min(), try ends.max())
}

// Returns every day from `first` to `last`, even those with no heights. It converts one day's
// heights at a time, so a long record takes little memory.
pub fn Record.days(self, first: DayNumber, last: DayNumber) -> List<Day> {
  gauge = @gauge()
  var summaries = List<Day>(), earlier: Reading? = none, searched = first_instant
  for number in first..=last {
    start = @station.start_of(number)
    from = nearest_instant(start - @max_gap())
    to = nearest_instant(start + day_seconds + @max_gap())

    // After an outage, it takes the height before it to tell whether the creek has risen. It's kept
    // from day to day, so that a long run of set-asides is only searched once.
    earlier = @last_reading(searched, from - 1) else earlier
    searched = from

    var samples = List<Sample>()
    if earlier is some(reading) and gauge.convert(reading) is some(sample) { samples.push(sample) }
    for row in @state.heights.all().from((@id, from)).through((@id, to)) {
      samples.push(gauge.convert(Reading { at: row.key().1, height: row.value() }) else continue)
    }

    fill = @state.fills.read((@id, number), row => row.flow)
    summaries.push(days.summarize(number, start, samples, @max_gap(), fill))
  }

  summaries
}
