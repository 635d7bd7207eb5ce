// The heights that loggers post.
import error
import json { Json, RawJson }
import time { Timestamp }
import server/http { Anyone, Request, Response, SignedIn }
import server/verbs { Verbs }
import /src/access { Hydrologist }
import /src/hydro/gauge { Gauge }
import /src/hydro/units { Flow, Height, Offset, Reading }
import /src/record
import /src/state { database, Station, StationId }
import ./logged { Logged }
import ./wire

// The most heights that one request adds, lists or removes.
const batch_size = 10_000

pub fn add_routes(edit router: http.Router<Text>) {
  router.read("GET /stations/:station/heights", list)
  router.write("DELETE /stations/:station/heights", remove)

  // A logger may hang up without waiting for the reply, and never send the batch again.
  router.with(http.Options { max_body: 2_000_000, slow: :finish }, group => {
    group.write("POST /stations/:station/heights", add)
  })
}

data SentHeight is Json { at: Timestamp, height_m: RawJson }
type SentHeights = List<SentHeight> where it.size <= batch_size
data Batch is Json { heights: SentHeights }
data Receipt is Json { added: Int, already_recorded: Int, skipped: List<Timestamp> }

// Fails if one of them isn't a number, a string or null.
fn Batch.logged(self) -> List<Logged> {
  List.filled_by(@heights.size, i => {
    Logged.of(@heights[i].height_m) else fail error.with_field(
      error.bad_request("must be a number, a string or null"),
      "heights[{i}].height_m",
    )
  })
}

// Skips the heights that are unreadable or outside the station's range, and saves all of the rest
// or none. It's safe to send a batch again.
fn add(caller: SignedIn<Text>, request: Request, station: StationId, batch: Batch) -> Response {
  values = batch.logged()
  database.write(request, caller, (state, tx) => {
    Station { min_height, max_height, .. } = state.station(station)
    access.permit_heights(state, tx, station)

    var added = 0, skipped = List<Timestamp>()
    for i, sent in batch.heights {
      at = wire.measured_at(sent.at, tx.now)
      height = values[i].rounded_within(min_height, max_height) else {
        skipped.push(wire.timestamp(at))
        continue
      }

      match state.heights.get((station, at)) {
        none => {
          state.heights.insert((station, at), height)
          added += 1
        }
        some(recorded) => if recorded != height {
          fail error.conflict(
            "there's another height for {sent.at.moment()}",
            code: "height_differs",
          )
        }
      }
    }

    already_recorded = batch.heights.size - added - skipped.size
    http.json_of(200, Receipt { added, already_recorded, skipped })
  })
}

type PageSize = Int where 1 <= it <= batch_size

data Wanted is http.Query {
  from: Timestamp?,
  to: Timestamp?,
  cursor: Text = "",
  limit: PageSize = 1000,
}

// The flow and its curve are null for a height that's set aside, or is from before the first curve.
data HeightView {
  at: Timestamp,
  height_m: Height,
  correction_m: Offset,
  curve_from: Timestamp?,
  flow_m3s: Flow?,
  estimated: Bool,
  provisional: Bool,
  set_aside: Bool,
}

HeightView is Json { writes_null = true }

fn view(gauge: Gauge, reading: Reading) -> HeightView {
  claim result.at == wire.timestamp(reading.at), result.height_m == reading.height
  claim result.correction_m == gauge.drift.correction(reading.at).offset
  claim result.provisional == gauge.drift.correction(reading.at).is_provisional
  claim result.set_aside == gauge.set_asides.has(reading.at)
  claim if result.set_aside {
    result.flow_m3s is none and result.curve_from is none and not result.estimated
  }

  claim match gauge.convert(reading) {
    some(sample) => result.flow_m3s == sample.flow
      and result.curve_from == wire.timestamp(sample.curve_from)
      and result.estimated == sample.labels.is_estimate
    none => result.flow_m3s is none and result.curve_from is none and not result.estimated
  }

  correction = gauge.drift.correction(reading.at)
  sample = gauge.convert(reading)
  HeightView {
    at: wire.timestamp(reading.at),
    height_m: reading.height,
    correction_m: correction.offset,
    curve_from: sample.map(it => wire.timestamp(it.curve_from)),
    flow_m3s: sample?.flow,
    estimated: sample?.labels.is_estimate == true,
    provisional: correction.is_provisional,
    set_aside: gauge.set_asides.has(reading.at),
  }
}

data HeightPage { heights: List<HeightView>, next: Text? }
HeightPage is Json { writes_null = true }

fn list(_: Anyone, request: Request, station: StationId, wanted: Wanted) -> HeightPage {
  database.read(request, state => {
    gauge = record.open(state, station).gauge()
    var rows = state.heights.all().under(station)
    if wanted.from is some(from) { rows = rows.from((station, wire.instant(from))) }
    if wanted.to is some(to) { rows = rows.through((station, wire.instant(to))) }
    page = rows.page(wanted.cursor, wanted.limit, ((_, at), height) => {
      view(gauge, Reading { at, height })
    })

    HeightPage { heights: page.items, next: page.next }
  })
}

data Stretch is http.Query { from: Timestamp, to: Timestamp }
data Removal is Json { removed: Int, more: Bool }

// Removes heights for good, where a set-aside would keep them. If `more` is true, the same request
// removes the next batch.
fn remove(caller: Hydrologist, request: Request, station: StationId, stretch: Stretch) -> Response {
  (from, to) = (wire.instant(stretch.from), wire.instant(stretch.to))
  error.check(from <= to, "from is after to")
  database.write(request, caller, (state, _) => {
    state.check_station_exists(station)
    keys =
      state.heights.all().from((station, from)).through((station, to)).limit(batch_size + 1).keys()
    doomed = keys.first_items(batch_size)
    for key in doomed { state.heights.remove(key) }
    http.json_of(200, Removal { removed: doomed.size, more: keys.size > doomed.size })
  })
}
