// Reads a station's stored rows, and passes them through the hydrology.
import error
import ./hydro/drift { Comparison, Drift }
import ./hydro/gauge { DatedCurve, Gauge }
import ./hydro/units { Reading }
import ./state { State, Station }

// A station as it is in one State.
pub type Record { state: read State, id: Str, station: Station }

// Fails with 404 if there's no such station.
pub fn open(state: State, id: Str) -> Record {
  Record { state, id, station: error.found(state.stations.get(id)) }
}

fn Record.max_gap(self) -> Int { @station.max_gap_minutes * 60 }

// Returns none if the logger has no heights from around that time, which it may yet send.
pub fn Record.compare(self, ruler: Reading) -> Comparison? {
  up_to = @state.heights.all().under(@id).through((@id, ruler.at)).reversed().limit(1)
  after = @state.heights.all().under(@id).after((@id, ruler.at)).limit(1)
  drift.compare(
    ruler,
    up_to.map(row => Reading { at: row.key().1, height: row.value() }).first(),
    after.map(row => Reading { at: row.key().1, height: row.value() }).first(),
    @max_gap(),
  )
}

pub fn Record.gauge(self) -> Gauge {
  curves =
    @state.curves.all().under(@id).map(row => DatedCurve { from: row.key().1, curve: row.value() })
  rulers = @state.visits.all()
    .under(@id)
    .map(row => Reading { at: row.key().1, height: row.value().ruler })
  Gauge { curves, drift: Drift { visits: rulers.filter_map(ruler => @compare(ruler)) } }
}
