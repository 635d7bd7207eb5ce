// The places where a creek is measured.
import json { Json }
import server/http { Request, Response }
import server/verbs { Verbs }
import /src/access { Hydrologist }
import /src/state { database, GapMinutes, Name, Percent, Station, StationId, UtcOffsetMinutes }

pub fn add_routes(edit router: http.Router<Text>) { router.write("PUT /stations/:station", set_up) }

data Settings is Json {
  name: Name,
  utc_offset_minutes: UtcOffsetMinutes = 0,
  max_gap_minutes: GapMinutes = 120,
  min_coverage_percent: Percent = 90,
}

data StationView is Json {
  id: Text,
  name: Text,
  utc_offset_minutes: Int,
  max_gap_minutes: Int,
  min_coverage_percent: Int,
}

fn view(id: Str, station: Station) -> StationView {
  Station { name, utc_offset_minutes, max_gap_minutes, min_coverage_percent } = station
  StationView { id, name, utc_offset_minutes, max_gap_minutes, min_coverage_percent }
}

fn set_up(caller: Hydrologist, request: Request, station: StationId, sent: Settings) -> Response {
  Settings { name, utc_offset_minutes, max_gap_minutes, min_coverage_percent } = sent
  row = Station { name, utc_offset_minutes, max_gap_minutes, min_coverage_percent }
  database.write(request, caller, (state, _) => {
    status: u16 = if state.stations.has(station) { 200 } else { 201 }
    state.stations.put(station, row)
    http.json_of(status, view(station, row))
  })
}
