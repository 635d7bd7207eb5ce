// Each season's volume.
import json { Json }
import time { Date }
import server/http { Anyone, Request }
import server/verbs { Verbs }
import /src/hydro/days { Day, day_seconds }
import /src/hydro/seasons
import /src/hydro/totals
import /src/hydro/units { CubicMeters, Flow }
import /src/record
import /src/state { database, StationId }
import ./common { are_labels_of, Dates, percent_of, Share }

pub fn add_route(edit router: http.Router<Text>) {
  router.read("GET /stations/:station/seasons", list)
}

data Starts is http.Query { start: List<seasons.Start> = [] }

// The measured volume is only all of the season's if its coverage is 100.
data SeasonView {
  from: Date,
  to: Date,
  measured_volume_m3: CubicMeters?,
  mean_m3s: Flow?,
  coverage_percent: Share,
  estimated: Bool,
  provisional: Bool,
  filled: Bool,
  filled_volume_m3: CubicMeters,
  total_volume_m3: CubicMeters?,
  total_mean_m3s: Flow?,
  days_missing: Int,
}

SeasonView is Json { writes_null = true }
data SeasonList is Json { seasons: List<SeasonView> }

fn season_view(within: [Day]) -> SeasonView {
  claim result.from == Date.from_day_number(within[0].number)
  claim result.to == Date.from_day_number(within[within.size - 1].number)
  claim result.measured_volume_m3 == days.water_of(within).volume()
  claim result.mean_m3s == days.water_of(within).mean()
  claim result.coverage_percent == percent_of(days.water_of(within).seconds, within.size * 86_400)
  claim are_labels_of(result.estimated, result.provisional, within)
  claim if totals.of(within) returns total {
    result.filled == total.is_filled
      and result.filled_volume_m3 == total.filled_volume
      and result.total_volume_m3 == total.volume
      and result.total_mean_m3s == total.mean
      and result.days_missing == total.days_missing
  }

  (water, total) = (days.water_of(within), totals.of(within))
  SeasonView {
    from: Date.from_day_number(within[0].number),
    to: Date.from_day_number(within[within.size - 1].number),
    measured_volume_m3: water.volume(),
    mean_m3s: water.mean(),
    coverage_percent: percent_of(water.seconds, within.size * day_seconds),
    estimated: water.labels.is_estimate,
    provisional: water.labels.is_provisional,
    filled: total.is_filled,
    filled_volume_m3: total.filled_volume,
    total_volume_m3: total.volume,
    total_mean_m3s: total.mean,
    days_missing: total.days_missing,
  }
}

fn list(
  _: Anyone,
  request: Request,
  station: StationId,
  dates: Dates,
  wanted: Starts,
) -> SeasonList {
  starts = if wanted.start.is_empty() { seasons.four } else { wanted.start }
  database.read(request, state => {
    opened = record.open(state, station)
    (first, last) = dates.span(opened) else return SeasonList { seasons: [] }
    found = seasons.covering(starts, first, last)
    origin = found[0].first
    all_days = opened.days(origin, found[found.size - 1].last)
    SeasonList {
      seasons: found.map(it => season_view(all_days[it.first - origin..it.last - origin + 1])),
    }
  })
}
