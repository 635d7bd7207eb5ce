// The figures that are worked out from a station's days. Anyone may read them.
import error
import json { Json }
import time { Date, DayNumber, Timestamp }
import server/http { Anyone, Request, Response }
import server/verbs { Verbs }
import /src/hydro/days { Day, day_seconds }
import /src/hydro/exceedance { Counting }
import /src/hydro/lows { Length }
import /src/hydro/peaks { Peak, Reach }
import /src/hydro/seasons
import /src/hydro/totals
import /src/hydro/units { CubicMeters, Cumecs, Flow, Percent }
import /src/record { Record }
import /src/state { database, StationId }
import ./wire { RecordDate }

pub fn add_routes(edit router: http.Router<Text>) {
  // A report on a few million heights takes longer than a request is usually allowed.
  router.with(http.Options { slow: :cut }, group => {
    group.read("GET /stations/:station/days", list_days)
    group.read("GET /stations/:station/low-flows", list_low_flows)
    group.read("GET /stations/:station/seasons", list_seasons)
    group.read("GET /stations/:station/peaks", list_peaks)
    group.read("GET /stations/:station/exceedance", show_exceedance)
  })
}

// Both ends are included. One that's left out is the station's first or last day with a height or
// a fill.
data Dates is http.Query { from: RecordDate?, to: RecordDate? }

// Returns the first and last days to report on, or none if there aren't any.
fn Dates.span(self, station: Record) -> (DayNumber, DayNumber)? {
  if @from is some(from) and @to is some(to) { error.check(from <= to, "from is after to") }
  recorded = station.span()
  first = try (@from.map(date => date.day_number()) else recorded.map(span => span.0))
  last = try (@to.map(date => date.day_number()) else recorded.map(span => span.1))
  if first <= last { (first, last) } else { none }
}

fn Dates.days(self, station: Record) -> List<Day> {
  (first, last) = @span(station) else return []
  station.days(first, last)
}

type Share = Decimal(2)

// This rounds down, so that 100 means that nothing is missing.
fn percent_of(part: Int, whole: Int) -> Share {
  require part >= 0, whole > 0
  claim result.units * whole <= part * 10_000 < (result.units + 1) * whole

  Share.units(part * 10_000 / whole)
}

// Whether these are the labels of a figure that's made from the water of all these days.
spec fn are_labels_of(estimated: Bool, provisional: Bool, within: [Day]) -> Bool {
  estimated == within.any(day => day.water.labels.is_estimate)
    and provisional == within.any(day => day.water.labels.is_provisional)
}

data DayView {
  date: Date,
  mean_m3s: Flow?,
  min_m3s: Flow?,
  max_m3s: Flow?,
  measured_volume_m3: CubicMeters?,
  coverage_percent: Share,
  well_covered: Bool,
  estimated: Bool,
  provisional: Bool,
  filled: Bool,
  filled_volume_m3: CubicMeters,
  total_volume_m3: CubicMeters?,
  total_mean_m3s: Flow?,
}

DayView is Json { writes_null = true }
data DayList is Json { days: List<DayView> }

fn day_view(day: Day, min_coverage: Percent) -> DayView {
  claim result.date == Date.from_day_number(day.number)
  claim result.mean_m3s == day.water.mean(), result.measured_volume_m3 == day.water.volume()
  claim result.min_m3s == day.lowest?.flow, result.max_m3s == day.highest?.flow
  claim result.coverage_percent == percent_of(day.water.seconds, 86_400)
  claim result.well_covered == day.has_coverage(min_coverage)
  claim result.estimated == day.labels().is_estimate,
    result.provisional == day.labels().is_provisional
  claim if totals.of([day]) returns total {
    result.filled == total.is_filled
      and result.filled_volume_m3 == total.filled_volume
      and result.total_volume_m3 == total.volume
      and result.total_mean_m3s == total.mean
  }

  (labels, total) = (day.labels(), totals.of([day]))
  DayView {
    date: Date.from_day_number(day.number),
    mean_m3s: day.water.mean(),
    min_m3s: day.lowest?.flow,
    max_m3s: day.highest?.flow,
    measured_volume_m3: day.water.volume(),
    coverage_percent: percent_of(day.water.seconds, day_seconds),
    well_covered: day.is_well_covered(min_coverage),
    estimated: labels.is_estimate,
    provisional: labels.is_provisional,
    filled: total.is_filled,
    filled_volume_m3: total.filled_volume,
    total_volume_m3: total.volume,
    total_mean_m3s: total.mean,
  }
}

// The JSON is written inside the read, since that of 300 years could pass the CPU limit outside it.
fn list_days(_: Anyone, request: Request, station: StationId, dates: Dates) -> Response {
  database.read(request, state => {
    opened = record.open(state, station)
    views = dates.days(opened).map(day => day_view(day, opened.min_coverage()))
    http.json_of(200, DayList { days: views })
  })
}

type Limit = Int where 1 <= it <= 1000
data Top is http.Query { limit: Limit = 10 }

data SpellView is Json {
  from: Date,
  to: Date,
  mean_m3s: Flow,
  estimated: Bool,
  provisional: Bool,
  filled: Bool,
}

data LowFlows is Json { driest_days: List<SpellView>, driest_weeks: List<SpellView> }

spec fn SpellView.shows(self, within: [Day], total: Int) -> Bool {
  within.size > 0
    and @from == Date.from_day_number(within[0].number)
    and @to == Date.from_day_number(within[within.size - 1].number)
    and -within.size <= 2 * (@mean_m3s.units * within.size - total) <= within.size
    and are_labels_of(@estimated, @provisional, within)
    and @filled == within.any(day => lows.counts_at_total(day))
}

fn spell_view(within: [Day], total: Int) -> SpellView {
  claim result.shows(within, total)

  labels = days.water_of(within).labels
  SpellView {
    from: Date.from_day_number(within[0].number),
    to: Date.from_day_number(within[within.size - 1].number),
    mean_m3s: Cumecs.units(total).div(within.size, :half_up),
    estimated: labels.is_estimate,
    provisional: labels.is_provisional,
    filled: lows.is_filled(within),
  }
}

fn driest(all_days: [Day], length: Length, min_coverage: Percent, limit: Limit) -> List<SpellView> {
  claim if lows.driest(all_days, length, min_coverage, limit) returns spells {
    result.size == spells.size and every i, spell in spells {
      result[i].shows(all_days[spell.start..spell.start + length], spell.total)
    }
  }

  lows.driest(all_days, length, min_coverage, limit)
    .map(spell => spell_view(all_days[spell.start..spell.start + length], spell.total))
}

fn list_low_flows(
  _: Anyone,
  request: Request,
  station: StationId,
  dates: Dates,
  top: Top,
) -> LowFlows {
  database.read(request, state => {
    opened = record.open(state, station)
    all_days = dates.days(opened)
    LowFlows {
      driest_days: driest(all_days, 1, opened.min_coverage(), top.limit),
      driest_weeks: driest(all_days, 7, opened.min_coverage(), top.limit),
    }
  })
}

data Starts is http.Query { start: List<seasons.Start> = [] }

// The measured volume is only all of the season's if its coverage is 100.
data SeasonView {
  from: Date,
  to: Date,
  measured_volume_m3: CubicMeters?,
  mean_m3s: Flow?,
  coverage_percent: Share,
  estimated: Bool,
  provisional: Bool,
  filled: Bool,
  filled_volume_m3: CubicMeters,
  total_volume_m3: CubicMeters?,
  total_mean_m3s: Flow?,
  days_missing: Int,
}

SeasonView is Json { writes_null = true }
data SeasonList is Json { seasons: List<SeasonView> }

fn season_view(within: [Day]) -> SeasonView {
  claim result.from == Date.from_day_number(within[0].number)
  claim result.to == Date.from_day_number(within[within.size - 1].number)
  claim result.measured_volume_m3 == days.water_of(within).volume()
  claim result.mean_m3s == days.water_of(within).mean()
  claim result.coverage_percent == percent_of(days.water_of(within).seconds, within.size * 86_400)
  claim are_labels_of(result.estimated, result.provisional, within)
  claim if totals.of(within) returns total {
    result.filled == total.is_filled
      and result.filled_volume_m3 == total.filled_volume
      and result.total_volume_m3 == total.volume
      and result.total_mean_m3s == total.mean
      and result.days_missing == total.days_missing
  }

  (water, total) = (days.water_of(within), totals.of(within))
  SeasonView {
    from: Date.from_day_number(within[0].number),
    to: Date.from_day_number(within[within.size - 1].number),
    measured_volume_m3: water.volume(),
    mean_m3s: water.mean(),
    coverage_percent: percent_of(water.seconds, within.size * day_seconds),
    estimated: water.labels.is_estimate,
    provisional: water.labels.is_provisional,
    filled: total.is_filled,
    filled_volume_m3: total.filled_volume,
    total_volume_m3: total.volume,
    total_mean_m3s: total.mean,
    days_missing: total.days_missing,
  }
}

fn list_seasons(
  _: Anyone,
  request: Request,
  station: StationId,
  dates: Dates,
  wanted: Starts,
) -> SeasonList {
  starts = if wanted.start.is_empty() { seasons.four } else { wanted.start }
  database.read(request, state => {
    opened = record.open(state, station)
    (first, last) = dates.span(opened) else return SeasonList { seasons: [] }
    found = seasons.covering(starts, first, last)
    origin = found[0].first
    all_days = opened.days(origin, found[found.size - 1].last)
    SeasonList {
      seasons: found.map(it => season_view(all_days[it.first - origin..it.last - origin + 1])),
    }
  })
}

data Storms is http.Query { storm_days: Reach = 2, limit: Limit = 10 }

data PeakView is Json {
  at: Timestamp,
  flow_m3s: Flow,
  near_gap: Bool,
  estimated: Bool,
  provisional: Bool,
}

data PeakList is Json { peaks: List<PeakView> }

fn peak_view(peak: Peak) -> PeakView {
  claim result.at == wire.timestamp(peak.sample.at), result.flow_m3s == peak.sample.flow
  claim result.near_gap == peak.is_near_gap
  claim result.estimated == peak.sample.labels.is_estimate
  claim result.provisional == peak.sample.labels.is_provisional

  PeakView {
    at: wire.timestamp(peak.sample.at),
    flow_m3s: peak.sample.flow,
    near_gap: peak.is_near_gap,
    estimated: peak.sample.labels.is_estimate,
    provisional: peak.sample.labels.is_provisional,
  }
}

fn list_peaks(
  _: Anyone,
  request: Request,
  station: StationId,
  dates: Dates,
  storms: Storms,
) -> PeakList {
  database.read(request, state => {
    opened = record.open(state, station)
    (first, last) = dates.span(opened) else return PeakList { peaks: [] }
    reach = storms.storm_days
    found = peaks.find(opened.days(first - reach, last + reach), reach)
    PeakList { peaks: found.first_items(storms.limit).map(peak => peak_view(peak)) }
  })
}

const usual_percents: List<Percent> = [1, 2, 5, 10, 20, 30, 40, 50, 60, 70, 80, 90, 95, 98, 99]

data Levels is http.Query {
  percent: List<Percent> = [],
  flow: List<Flow> = [],
  filled: Bool = false,
}

data PercentView is Json {
  percent: Int,
  flow_m3s: Flow,
  estimated: Bool,
  provisional: Bool,
  filled: Bool,
}

data FlowView is Json { flow_m3s: Flow, days: Int, percent: Share }

// Both lists are empty if no day counts.
data Exceedance is Json {
  days_counted: Int,
  days_left_out: Int,
  days_estimated: Int,
  days_filled: Int,
  by_percent: List<PercentView>,
  by_flow: List<FlowView>,
}

fn exceedance_view(
  all_days: [Day],
  counting: Counting,
  percents: [Percent],
  flows: [Flow],
) -> Exceedance {
  claim result.days_counted == all_days.count(day => counting.takes(day))
  claim result.days_counted + result.days_left_out == all_days.size
  claim result.days_estimated
    == all_days.count(day => counting.takes(day) and day.water.labels.is_estimate)
  claim result.days_filled == all_days.count(day => counting.takes_as_filled(day))
  claim result.by_percent.size == if result.days_counted == 0 { 0 } else { percents.size }
  claim result.by_flow.size == if result.days_counted == 0 { 0 } else { flows.size }
  claim if exceedance.rank(all_days, counting) returns ranking {
    every i, view in result.by_percent {
      view.percent == percents[i]
        and ranking.flow_reached(percents[i]) is some(found)
        and view.flow_m3s == found.flow
        and view.estimated == found.labels.is_estimate
        and view.provisional == found.labels.is_provisional
        and view.filled == found.is_filled
    }
  }

  claim every i, view in result.by_flow {
    view.flow_m3s == flows[i]
      and view.days == exceedance.count_reaching(all_days, counting, flows[i].units)
      and view.percent == percent_of(view.days, result.days_counted)
  }

  ranking = exceedance.rank(all_days, counting)
  counted = ranking.means.size
  Exceedance {
    days_counted: counted,
    days_left_out: all_days.size - counted,
    days_estimated: ranking.means.count(mean => mean.labels.is_estimate),
    days_filled: ranking.means.count(mean => mean.is_filled),
    by_percent: percents.filter_map(percent => {
      found = try ranking.flow_reached(percent)
      PercentView {
        percent,
        flow_m3s: found.flow,
        estimated: found.labels.is_estimate,
        provisional: found.labels.is_provisional,
        filled: found.is_filled,
      }
    }),
    by_flow: flows.filter_map(flow => {
      if counted == 0 { return none }
      reached = ranking.days_reaching(flow)
      FlowView { flow_m3s: flow, days: reached, percent: percent_of(reached, counted) }
    }),
  }
}

fn show_exceedance(
  _: Anyone,
  request: Request,
  station: StationId,
  dates: Dates,
  levels: Levels,
) -> Exceedance {
  percents = if levels.percent.is_empty() { usual_percents } else { levels.percent }
  database.read(request, state => {
    opened = record.open(state, station)
    counting = Counting { min_coverage: opened.min_coverage(), uses_fills: levels.filled }
    exceedance_view(dates.days(opened), counting, percents, levels.flow)
  })
}
