// The highest storm peaks.
import json { Json }
import time { Timestamp }
import server/http { Anyone, Request }
import server/verbs { Verbs }
import /src/hydro/peaks { Peak, Reach }
import /src/hydro/units { Flow }
import /src/record
import /src/routes/wire
import /src/state { database, StationId }
import ./common { Dates, Limit }

pub fn add_route(edit router: http.Router<Text>) {
  router.read("GET /stations/:station/peaks", list)
}

data Storms is http.Query { storm_days: Reach = 2, limit: Limit = 10 }

data PeakView is Json {
  at: Timestamp,
  flow_m3s: Flow,
  near_gap: Bool,
  estimated: Bool,
  provisional: Bool,
}

data PeakList is Json { peaks: List<PeakView> }

fn peak_view(peak: Peak) -> PeakView {
  claim result.at == wire.timestamp(peak.sample.at), result.flow_m3s == peak.sample.flow
  claim result.near_gap == peak.is_near_gap
  claim result.estimated == peak.sample.labels.is_estimate
  claim result.provisional == peak.sample.labels.is_provisional

  PeakView {
    at: wire.timestamp(peak.sample.at),
    flow_m3s: peak.sample.flow,
    near_gap: peak.is_near_gap,
    estimated: peak.sample.labels.is_estimate,
    provisional: peak.sample.labels.is_provisional,
  }
}

fn list(_: Anyone, request: Request, station: StationId, dates: Dates, storms: Storms) -> PeakList {
  database.read(request, state => {
    opened = record.open(state, station)
    (first, last) = dates.span(opened) else return PeakList { peaks: [] }
    reach = storms.storm_days
    found = peaks.find(opened.days(first - reach, last + reach), reach)
    PeakList { peaks: found.first_items(storms.limit).map(peak => peak_view(peak)) }
  })
}
