// The readings that volunteers take from the fixed ruler.
import error
import json { Json }
import time { Timestamp }
import server/http { Request, Response, SignedIn }
import server/verbs { Verbs }
import /src/access
import /src/hydro/drift { Offset }
import /src/hydro/units { Height, Instant, Reading }
import /src/record { Record }
import /src/state { database, Note, StationId, Visit }
import ./wire

pub fn add_routes(edit router: http.Router<Text>) {
  claim before http.Router.adds(_, route, _) { route.entry is :credential }

  router.read("GET /stations/:station/visits", list)
  router.write("POST /stations/:station/visits", add)
  router.write("DELETE /stations/:station/visits/:at", withdraw)
}

data NewVisit is Json { at: Timestamp, ruler_m: Height, note: Note = "" }

// The correction is null until the logger has sent heights from around the visit.
data VisitView { at: Timestamp, ruler_m: Height, correction_m: Offset?, observer: Text, note: Text }
VisitView is Json { writes_null = true }

data VisitList is Json { visits: List<VisitView> }

fn view(station: Record, at: Instant, visit: Visit) -> VisitView {
  VisitView {
    at: wire.timestamp(at),
    ruler_m: visit.ruler,
    correction_m: station.compare(Reading { at, height: visit.ruler })?.offset,
    observer: visit.observer,
    note: visit.note,
  }
}

fn list(caller: SignedIn<Text>, request: Request, station: StationId) -> VisitList {
  (user_id, role) = (caller.id, caller.role)
  database.read(request, state => {
    opened = record.open(state, station)
    _ = access.observer_name(state, user_id, role)
    rows = state.visits.all().under(station)
    VisitList { visits: rows.map(row => view(opened, row.key().1, row.value())) }
  })
}

// It's safe to send a visit again.
fn add(caller: SignedIn<Text>, request: Request, station: StationId, sent: NewVisit) -> Response {
  database.write(request, caller, (state, tx) => {
    opened = record.open(state, station)
    observer = access.observer_name(state, tx.user_id, tx.role)
    at = wire.measured_at(sent.at, tx.now)
    visit = Visit { ruler: sent.ruler_m, observer_id: tx.user_id, observer, note: sent.note }
    shown = view(opened, at, visit)
    if state.visits.get((station, at)) is some(recorded) {
      if recorded != visit {
        fail error.conflict("there's another visit at that time", code: "visit_differs")
      }

      return http.json_of(200, shown)
    }

    state.visits.insert((station, at), visit)
    http.json_of(201, shown)
  })
}

fn withdraw(
  caller: SignedIn<Text>,
  request: Request,
  station: StationId,
  at: Timestamp,
) -> Response {
  when = wire.instant(at)
  database.write(request, caller, (state, tx) => {
    access.permit_withdrawal(state, tx, station, when)
    state.visits.remove((station, when))
    http.empty(204)
  })
}
