// Reads a station's stored rows, and passes them through the hydrology.
import error
import ./hydro/gauge { DatedCurve, Gauge }
import ./state { State, Station }

pub type Record { pub readonly id: Text, pub readonly station: Station, pub readonly gauge: Gauge }

// Fails with 404 if there's no such station.
pub fn open(state: State, id: Str) -> Record {
  station = error.found(state.stations.get(id))
  curves =
    state.curves.all().under(id).map(row => DatedCurve { from: row.key().1, curve: row.value() })
  Record { id, station, gauge: Gauge { curves } }
}
