// The places where a creek is measured.
import json { Json }
import server/http { IfSignedIn, Request, Response }
import server/verbs { Verbs }
import /src/access { Hydrologist }
import /src/hydro/doubt { MaxDrift }
import /src/hydro/units { Height, Percent }
import /src/state { database, GapMinutes, Name, State, Station, StationId, UtcOffsetMinutes }
import ./visits { VisitView }

pub fn add_routes(edit router: http.Router<Text>) {
  router.read("GET /stations", list)
  router.read("GET /stations/:station", show)
  router.write("PUT /stations/:station", set_up)
}

// These defaults are for what a PUT leaves out. The last three match Station's, but aren't shared
// with it, so that changing one here can't change a station that's already saved.
data Settings is Json {
  name: Name,
  utc_offset_minutes: UtcOffsetMinutes = 0,
  max_gap_minutes: GapMinutes = 120,
  min_coverage_percent: Percent = 90,
  max_drift_m: MaxDrift = 0.1,
  min_height_m: Height = -100,
  max_height_m: Height = 100,
} where min_height_m < max_height_m, "min_height_m must be below max_height_m"

data StationView {
  id: Text,
  name: Text,
  utc_offset_minutes: Int,
  max_gap_minutes: Int,
  min_coverage_percent: Int,
  max_drift_m: MaxDrift,
  min_height_m: Height,
  max_height_m: Height,
  latest_visit: VisitView??,  // It's null if there's none, and left out if the caller can't see it.
}

StationView is Json { writes_null = true }

// Fails with 404 if there's no such station.
fn view(state: State, id: Str, sees_visits: Bool) -> StationView {
  claim if succeeds {
    result.id == id and (result.latest_visit is not none) == sees_visits
  }

  station = state.station(id)
  StationView {
    id,
    name: station.name,
    utc_offset_minutes: station.utc_offset_minutes,
    max_gap_minutes: station.max_gap_minutes,
    min_coverage_percent: station.min_coverage_percent,
    max_drift_m: station.max_drift,
    min_height_m: station.min_height,
    max_height_m: station.max_height,
    latest_visit: if sees_visits { some(visits.latest(state, id)) } else { none },
  }
}

data StationList is Json { stations: List<StationView> }

fn list(reader: IfSignedIn<Text>, request: Request) -> StationList {
  database.read(request, state => {
    sees_visits = access.sees_visits(state, reader.caller)
    StationList { stations: state.stations.all().keys().map(id => view(state, id, sees_visits)) }
  })
}

fn show(reader: IfSignedIn<Text>, request: Request, station: StationId) -> StationView {
  database.read(request, state => view(state, station, access.sees_visits(state, reader.caller)))
}

fn set_up(caller: Hydrologist, request: Request, station: StationId, sent: Settings) -> Response {
  row = Station {
    name: sent.name,
    utc_offset_minutes: sent.utc_offset_minutes,
    max_gap_minutes: sent.max_gap_minutes,
    min_coverage_percent: sent.min_coverage_percent,
    max_drift: sent.max_drift_m,
    min_height: sent.min_height_m,
    max_height: sent.max_height_m,
  }

  database.write(request, caller, (state, _) => {
    status: u16 = if state.stations.has(station) { 200 } else { 201 }
    state.stations.put(station, row)
    http.json_of(status, view(state, station, sees_visits: true))
  })
}
