// The driest days and weeks.
import json { Json }
import time { Date }
import server/http { Anyone, Request }
import server/verbs { Verbs }
import /src/hydro/days { Day }
import /src/hydro/lows { Length }
import /src/hydro/units { Cumecs, Flow, Percent }
import /src/record
import /src/state { database, StationId }
import ./common { are_labels_of, Dates, Limit }

pub fn add_route(edit router: http.Router<Text>) {
  router.read("GET /stations/:station/low-flows", list)
}

data Top is http.Query { limit: Limit = 10 }

data SpellView is Json {
  from: Date,
  to: Date,
  mean_m3s: Flow,
  estimated: Bool,
  provisional: Bool,
  filled: Bool,
}

data LowFlows is Json { driest_days: List<SpellView>, driest_weeks: List<SpellView> }

spec fn SpellView.shows(self, within: [Day], sum_of_means: Int) -> Bool {
  within.size > 0
    and @from == Date.from_day_number(within[0].number)
    and @to == Date.from_day_number(within[within.size - 1].number)
    and -within.size <= 2 * (@mean_m3s.units * within.size - sum_of_means) <= within.size
    and are_labels_of(@estimated, @provisional, within)
    and @filled == within.any(day => lows.counts_at_total(day))
}

fn spell_view(within: [Day], sum_of_means: Int) -> SpellView {
  claim result.shows(within, sum_of_means)

  labels = days.water_of(within).labels
  SpellView {
    from: Date.from_day_number(within[0].number),
    to: Date.from_day_number(within[within.size - 1].number),
    mean_m3s: Cumecs.units(sum_of_means).div(within.size, :half_up),
    estimated: labels.is_estimate,
    provisional: labels.is_provisional,
    filled: lows.any_counts_at_total(within),
  }
}

fn driest(all_days: [Day], length: Length, min_coverage: Percent, limit: Limit) -> List<SpellView> {
  claim if lows.driest(all_days, length, min_coverage, limit) returns spells {
    result.size == spells.size and every i, spell in spells {
      result[i].shows(all_days[spell.start..spell.start + length], spell.sum)
    }
  }

  lows.driest(all_days, length, min_coverage, limit)
    .map(spell => spell_view(all_days[spell.start..spell.start + length], spell.sum))
}

fn list(_: Anyone, request: Request, station: StationId, dates: Dates, top: Top) -> LowFlows {
  database.read(request, state => {
    opened = record.open(state, station)
    all_days = dates.days(opened)
    LowFlows {
      driest_days: driest(all_days, 1, opened.min_coverage(), top.limit),
      driest_weeks: driest(all_days, 7, opened.min_coverage(), top.limit),
    }
  })
}
