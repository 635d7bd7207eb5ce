// The stretches of heights that a hydrologist has set aside, as when the logger was iced in.
import error
import json { Json }
import time { Timestamp }
import server/http { Anyone, Request, Response }
import server/verbs { Verbs }
import /src/access { Hydrologist }
import /src/hydro/units { Instant }
import /src/state { database, Explanation, SetAside, StationId }
import ./wire

pub fn add_routes(edit router: http.Router<Text>) {
  // The list has no pages, so a long one takes longer than a request is usually allowed.
  router.with(http.Options { slow: :cut }, group => {
    group.read("GET /stations/:station/set-asides", list)
  })

  router.write("PUT /stations/:station/set-asides/:from", put)
  router.write("DELETE /stations/:station/set-asides/:from", undo)
}

data NewSetAside is Json { to: Timestamp, reason: Explanation }
data SetAsideView is Json { from: Timestamp, to: Timestamp, reason: Text }
data SetAsideList is Json { set_asides: List<SetAsideView> }

fn view(from: Instant, row: SetAside) -> SetAsideView {
  SetAsideView { from: wire.timestamp(from), to: wire.timestamp(row.to), reason: row.reason }
}

// The JSON is written inside the read, which lets other requests have their turns.
fn list(_: Anyone, request: Request, station: StationId) -> Response {
  database.read(request, state => {
    state.check_station_exists(station)
    set_asides = state.set_asides.all().under(station).map(row => view(row.key().1, row.value()))
    http.json_of(200, SetAsideList { set_asides })
  })
}

fn put(
  caller: Hydrologist,
  request: Request,
  station: StationId,
  from: Timestamp,
  sent: NewSetAside,
) -> Response {
  (start, row) = (wire.instant(from), SetAside { to: wire.instant(sent.to), reason: sent.reason })
  error.check(start <= row.to, "a set-aside can't end before it begins")
  database.write(request, caller, (state, _) => {
    state.check_station_exists(station)
    if state.meets_another_set_aside(station, start, row.to) {
      fail error.conflict("another set-aside has some of that time", code: "set_aside_overlaps")
    }

    status: u16 = if state.set_asides.has((station, start)) { 200 } else { 201 }
    state.set_asides.put((station, start), row)
    http.json_of(status, view(start, row))
  })
}

fn undo(caller: Hydrologist, request: Request, station: StationId, from: Timestamp) -> Response {
  start = wire.instant(from)
  database.write(request, caller, (state, _) => {
    if not state.set_asides.has((station, start)) { fail error.not_found() }
    state.set_asides.remove((station, start))
    http.empty(204)
  })
}
