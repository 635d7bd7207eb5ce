// The rating curves that a hydrologist supplies. Each is in force from its time until the next's.
import error
import json { Json }
import time { Timestamp }
import server/http { Anyone, Request, Response }
import server/verbs { Verbs }
import /src/access { Hydrologist }
import /src/hydro/rating { Curve, Point, TableFlow }
import /src/hydro/units { Height, Instant }
import /src/state { database, StationId }
import ./wire

pub fn add_routes(edit router: http.Router<Text>) {
  router.read("GET /stations/:station/curves", list)
  router.write("DELETE /stations/:station/curves/:from", remove)
  router.with(http.Options { max_body: 500_000 }, group => {
    group.write("PUT /stations/:station/curves/:from", put)
  })
}

data PointView is Json { height_m: Height, flow_m3s: TableFlow }
data Table is Json { points: List<PointView> }
data CurveView is Json { from: Timestamp, points: List<PointView> }
data CurveList is Json { curves: List<CurveView> }

fn view(from: Instant, curve: Curve) -> CurveView {
  points = curve.points.map(point => PointView { height_m: point.height, flow_m3s: point.flow })
  CurveView { from: wire.timestamp(from), points }
}

fn list(_: Anyone, request: Request, station: StationId) -> CurveList {
  database.read(request, state => {
    state.check_station_exists(station)
    CurveList {
      curves: state.curves.all().under(station).map(row => view(row.key().1, row.value())),
    }
  })
}

fn put(
  caller: Hydrologist,
  request: Request,
  station: StationId,
  from: Timestamp,
  sent: Table,
) -> Response {
  points = sent.points.map(point => Point { height: point.height_m, flow: point.flow_m3s })
  if not rating.is_curve(points) {
    fail error.bad_request(
      "a curve needs two or more points, with heights that rise and flows that never fall"
    )
  }

  (start, curve) = (wire.instant(from), Curve { points })
  database.write(request, caller, (state, _) => {
    state.check_station_exists(station)
    status: u16 = if state.curves.has((station, start)) { 200 } else { 201 }
    state.curves.put((station, start), curve)
    http.json_of(status, view(start, curve))
  })
}

fn remove(caller: Hydrologist, request: Request, station: StationId, from: Timestamp) -> Response {
  start = wire.instant(from)
  database.write(request, caller, (state, _) => {
    if not state.curves.has((station, start)) { fail error.not_found() }
    state.curves.remove((station, start))
    http.empty(204)
  })
}
