// Each day's flows, volume and coverage.
import json { Json }
import time { Date }
import server/http { Anyone, Request, Response }
import server/verbs { Verbs }
import /src/hydro/days { Day, day_seconds }
import /src/hydro/totals
import /src/hydro/units { CubicMeters, Flow, Percent }
import /src/record
import /src/state { database, StationId }
import ./common { Dates, percent_of, Share }

pub fn add_route(edit router: http.Router<Text>) {
  router.read("GET /stations/:station/days", list)
}

data DayView {
  date: Date,
  mean_m3s: Flow?,
  min_m3s: Flow?,
  max_m3s: Flow?,
  measured_volume_m3: CubicMeters?,
  coverage_percent: Share,
  well_covered: Bool,
  estimated: Bool,
  provisional: Bool,
  filled: Bool,
  filled_volume_m3: CubicMeters,
  total_volume_m3: CubicMeters?,
  total_mean_m3s: Flow?,
}

DayView is Json { writes_null = true }
data DayList is Json { days: List<DayView> }

fn day_view(day: Day, min_coverage: Percent) -> DayView {
  claim result.date == Date.from_day_number(day.number)
  claim result.mean_m3s == day.water.mean(), result.measured_volume_m3 == day.water.volume()
  claim result.min_m3s == day.lowest?.flow, result.max_m3s == day.highest?.flow
  claim result.coverage_percent == percent_of(day.water.seconds, 86_400)
  claim result.well_covered == day.has_coverage(min_coverage)
  claim result.estimated == day.labels().is_estimate,
    result.provisional == day.labels().is_provisional
  claim if totals.of([day]) returns total {
    result.filled == total.is_filled
      and result.filled_volume_m3 == total.filled_volume
      and result.total_volume_m3 == total.volume
      and result.total_mean_m3s == total.mean
  }

  (labels, total) = (day.labels(), totals.of([day]))
  DayView {
    date: Date.from_day_number(day.number),
    mean_m3s: day.water.mean(),
    min_m3s: day.lowest?.flow,
    max_m3s: day.highest?.flow,
    measured_volume_m3: day.water.volume(),
    coverage_percent: percent_of(day.water.seconds, day_seconds),
    well_covered: day.is_well_covered(min_coverage),
    estimated: labels.is_estimate,
    provisional: labels.is_provisional,
    filled: total.is_filled,
    filled_volume_m3: total.filled_volume,
    total_volume_m3: total.volume,
    total_mean_m3s: total.mean,
  }
}

// The JSON is written inside the read, since that of 300 years could pass the CPU limit outside it.
fn list(_: Anyone, request: Request, station: StationId, dates: Dates) -> Response {
  database.read(request, state => {
    opened = record.open(state, station)
    views = dates.days(opened).map(day => day_view(day, opened.min_coverage()))
    http.json_of(200, DayList { days: views })
  })
}
