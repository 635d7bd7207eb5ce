// How often each flow is equaled or exceeded.
import json { Json }
import server/http { Anyone, Request }
import server/verbs { Verbs }
import /src/hydro/days { Day }
import /src/hydro/exceedance { Counting }
import /src/hydro/units { Flow, Percent }
import /src/record
import /src/state { database, StationId }
import ./common { Dates, percent_of, Share }

pub fn add_route(edit router: http.Router<Text>) {
  router.read("GET /stations/:station/exceedance", show)
}

const usual_percents: List<Percent> = [1, 2, 5, 10, 20, 30, 40, 50, 60, 70, 80, 90, 95, 98, 99]

data Levels is http.Query {
  percent: List<Percent> = [],
  flow: List<Flow> = [],
  filled: Bool = false,
}

data PercentView is Json {
  percent: Int,
  flow_m3s: Flow,
  estimated: Bool,
  provisional: Bool,
  filled: Bool,
}

data FlowView is Json { flow_m3s: Flow, days: Int, percent: Share }

// Both lists are empty if no day counts.
data Exceedance is Json {
  days_counted: Int,
  days_left_out: Int,
  days_estimated: Int,
  days_filled: Int,
  by_percent: List<PercentView>,
  by_flow: List<FlowView>,
}

fn exceedance_view(
  all_days: [Day],
  counting: Counting,
  percents: [Percent],
  flows: [Flow],
) -> Exceedance {
  claim result.days_counted == all_days.count(day => counting.takes(day))
  claim result.days_counted + result.days_left_out == all_days.size
  claim result.days_estimated
    == all_days.count(day => counting.takes(day) and day.water.labels.is_estimate)
  claim result.days_filled == all_days.count(day => counting.takes_as_filled(day))
  claim result.by_percent.size == if result.days_counted == 0 { 0 } else { percents.size }
  claim result.by_flow.size == if result.days_counted == 0 { 0 } else { flows.size }
  claim if exceedance.rank(all_days, counting) returns ranking {
    every i, view in result.by_percent {
      view.percent == percents[i]
        and ranking.flow_reached(percents[i]) is some(found)
        and view.flow_m3s == found.flow
        and view.estimated == found.labels.is_estimate
        and view.provisional == found.labels.is_provisional
        and view.filled == found.is_filled
    }
  }

  claim every i, view in result.by_flow {
    view.flow_m3s == flows[i]
      and view.days == exceedance.count_reaching(all_days, counting, flows[i].units)
      and view.percent == percent_of(view.days, result.days_counted)
  }

  ranking = exceedance.rank(all_days, counting)
  counted = ranking.means.size
  Exceedance {
    days_counted: counted,
    days_left_out: all_days.size - counted,
    days_estimated: ranking.means.count(mean => mean.labels.is_estimate),
    days_filled: ranking.means.count(mean => mean.is_filled),
    by_percent: percents.filter_map(percent => {
      found = try ranking.flow_reached(percent)
      PercentView {
        percent,
        flow_m3s: found.flow,
        estimated: found.labels.is_estimate,
        provisional: found.labels.is_provisional,
        filled: found.is_filled,
      }
    }),
    by_flow: flows.filter_map(flow => {
      if counted == 0 { return none }
      reached = ranking.days_reaching(flow)
      FlowView { flow_m3s: flow, days: reached, percent: percent_of(reached, counted) }
    }),
  }
}

fn show(
  _: Anyone,
  request: Request,
  station: StationId,
  dates: Dates,
  levels: Levels,
) -> Exceedance {
  percents = if levels.percent.is_empty() { usual_percents } else { levels.percent }
  database.read(request, state => {
    opened = record.open(state, station)
    counting = Counting { min_coverage: opened.min_coverage(), uses_fills: levels.filled }
    exceedance_view(dates.days(opened), counting, percents, levels.flow)
  })
}
