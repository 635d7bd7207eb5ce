// A hydrologist's mean flows for the uncovered parts of a station's days.
import error
import json { Json }
import time { Date, DayNumber }
import server/http { Anyone, Request, Response }
import server/verbs { Verbs }
import /src/access { Hydrologist }
import /src/hydro/days { FillFlow }
import /src/state { database, Explanation, Fill, StationId }
import ./wire { RecordDate }

pub fn add_routes(edit router: http.Router<Text>) {
  // The list has no pages, so a long one takes longer than a request is usually allowed.
  router.with(http.Options { slow: :cut }, group => {
    group.read("GET /stations/:station/fills", list)
  })

  router.write("DELETE /stations/:station/fills", remove)
  router.with(http.Options { max_body: 500_000 }, group => {
    group.write("POST /stations/:station/fills", add)
  })
}

data SentFill is Json { date: RecordDate, flow_m3s: FillFlow }
type SentFills = List<SentFill> where it.size <= 1000
data Batch is Json { basis: Explanation, fills: SentFills }
data Receipt is Json { added: Int, replaced: Int }

fn bad_date(position: Int, take why: error.Error) -> error.Error {
  error.with_field(why, "fills[{position}].date")
}

// Saves all of the batch or none of it.
fn add(caller: Hydrologist, request: Request, station: StationId, batch: Batch) -> Response {
  database.write(request, caller, (state, tx) => {
    settings = state.station(station)
    var seen = Set<DayNumber>(), replaced = 0
    for i, sent in batch.fills {
      day = sent.date.day_number()
      if seen.has(day) { fail bad_date(i, error.bad_request("is given twice")) }
      if tx.now.seconds() < settings.start_of(day + 1) {
        fail bad_date(i, error.bad_request("hasn't ended at the station"))
      }

      seen.add(day)
      if state.fills.has((station, day)) { replaced += 1 }
      state.fills.put((station, day), Fill { flow: sent.flow_m3s, basis: batch.basis })
    }

    http.json_of(200, Receipt { added: batch.fills.size - replaced, replaced })
  })
}

data FillView is Json { date: Date, flow_m3s: FillFlow, basis: Text }
data FillList is Json { fills: List<FillView> }

fn view(day: DayNumber, fill: Fill) -> FillView {
  FillView { date: Date.from_day_number(day), flow_m3s: fill.flow, basis: fill.basis }
}

// The JSON is written inside the read, which lets other requests have their turns.
fn list(_: Anyone, request: Request, station: StationId) -> Response {
  database.read(request, state => {
    state.check_station_exists(station)
    fills = state.fills.all().under(station).map(row => view(row.key().1, row.value()))
    http.json_of(200, FillList { fills })
  })
}

data Dates is http.Query { from: RecordDate, to: RecordDate }
data Removal is Json { removed: Int }

fn remove(caller: Hydrologist, request: Request, station: StationId, dates: Dates) -> Response {
  (first, last) = (dates.from.day_number(), dates.to.day_number())
  error.check(first <= last, "from is after to")
  database.write(request, caller, (state, _) => {
    state.check_station_exists(station)
    keys = state.fills.all().from((station, first)).through((station, last)).keys()
    for key in keys { state.fills.remove(key) }
    http.json_of(200, Removal { removed: keys.size })
  })
}
