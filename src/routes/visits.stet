// The readings that volunteers take from the fixed ruler.
import error
import json { Json }
import time { Timestamp }
import server/http { Request, Response, SignedIn }
import server/verbs { Verbs }
import /src/access
import /src/hydro/doubt { Findings }
import /src/hydro/units { Height, Instant, Offset }
import /src/record
import /src/state { State, database, Note, StationId, Visit }
import ./wire

pub fn add_routes(edit router: http.Router<Text>) {
  claim before http.Router.adds(_, route, _) { route.entry is :credential }

  router.read("GET /stations/:station/visits", list)
  router.write("POST /stations/:station/visits", add)
  router.write("DELETE /stations/:station/visits/:at", withdraw)
}

data NewVisit is Json {
  at: Timestamp,
  ruler_m: Height,
  note: Note = "",
  checked: Bool = false,
  logger_moved: Bool = false,
}

// The correction is null while the visit can't be compared with the logger.
pub data VisitView {
  at: Timestamp,
  ruler_m: Height,
  correction_m: Offset?,
  doubtful: Bool,
  checked: Bool,
  logger_moved: Bool,
  observer: Text,
  note: Text,
}

pub VisitView is Json { writes_null = true }

data VisitList is Json { visits: List<VisitView> }

fn view(at: Instant, visit: Visit, findings: Findings) -> VisitView {
  found = findings.of_visit(at) else panic("every saved visit has a finding")
  VisitView {
    at: wire.timestamp(at),
    ruler_m: visit.ruler,
    correction_m: found.offset,
    doubtful: found.is_doubtful,
    checked: visit.is_checked,
    logger_moved: visit.was_logger_moved,
    observer: visit.observer,
    note: visit.note,
  }
}

// The last entry in the station's list of visits. It takes all of the earlier ones to tell whether
// that's doubtful.
pub fn latest(state: State, station: Str) -> VisitView? {
  // It's one of this station's visits.
  claim if succeeds and result is some(shown) {
    any when: Instant {
      state.visits.row((station, when)) is some(saved)
        and shown.at == wire.timestamp(when)
        and (shown.ruler_m, shown.observer, shown.note) == (saved.ruler, saved.observer, saved.note)
        and (shown.checked, shown.logger_moved) == (saved.is_checked, saved.was_logger_moved)
    }
  }

  // None of them is later.
  claim every when: Instant {
    if succeeds and state.visits.row((station, when)) is not none {
      result is some(shown) and when <= shown.at.to_parts().0
    }
  }

  ((_, at), visit) = try state.visits.all().under(station).reversed().limit(1).to_list().first()
  view(at, visit, record.open(state, station).findings())
}

fn list(caller: SignedIn<Text>, request: Request, station: StationId) -> VisitList {
  (user_id, role) = (caller.id, caller.role)
  database.read(request, state => {
    opened = record.open(state, station)
    access.permit_visits(state, user_id, role)
    (findings, rows) = (opened.findings(), state.visits.all().under(station))
    VisitList { visits: rows.map(row => view(row.key().1, row.value(), findings)) }
  })
}

// It's safe to send a visit again.
fn add(caller: SignedIn<Text>, request: Request, station: StationId, sent: NewVisit) -> Response {
  database.write(request, caller, (state, tx) => {
    state.check_station_exists(station)
    observer = access.observer_name(state, tx.user_id, tx.role)
    at = wire.measured_at(sent.at, tx.now)
    visit = Visit {
      ruler: sent.ruler_m,
      observer_id: tx.user_id,
      observer,
      note: sent.note,
      is_checked: sent.checked,
      was_logger_moved: sent.logger_moved,
    }

    is_new = not state.visits.has((station, at))
    if is_new {
      state.visits.insert((station, at), visit)
    } else if state.visits.get((station, at)) != visit {
      fail error.conflict("there's another visit at that time", code: "visit_differs")
    }

    findings = record.open(state, station).findings()
    http.json_of(if is_new { 201 } else { 200 }, view(at, visit, findings))
  })
}

fn withdraw(
  caller: SignedIn<Text>,
  request: Request,
  station: StationId,
  at: Timestamp,
) -> Response {
  when = wire.instant(at)
  database.write(request, caller, (state, tx) => {
    access.permit_withdrawal(state, tx, station, when)
    state.visits.remove((station, when))
    http.empty(204)
  })
}
