// Posts made-up creeks, and compares their visits and all five reports with src/model.tests.
import json
import server/scenarios { Reply }
import /src/main { with_server }
import /src/model { Creek, ModelDay, Tags }
import ./helpers {
  add_station, date_text, dates_text, flow_text, hydrologist, meters_text, minute_text, post_fills,
  post_marks, post_neighbors, put_curve, read_mill, set_aside, units_at, visit_mill,
}
import ./visits { latest_visit, summary }

with scenarios

// Posts the visits first and the heights newest first, since the order mustn't matter.
fn post_creek(creek: Creek) {
  settings = json.object()
    .put("name", "Mill Creek")
    .put("utc_offset_minutes", creek.utc_offset)
    .put("max_gap_minutes", creek.max_gap)
    .put("min_coverage_percent", creek.min_coverage)
    .put("max_drift_m", F64(creek.max_drift) / 1e3)
    .finish()
  logger = add_station("mill", settings)
  for visit in creek.visits {
    flags = ["checked"].filter(_ => visit.is_checked) + ["logger_moved"].filter(_ => visit.is_move)
    expect visit_mill(visit.minute, visit.mm, flags).status() == 201
  }

  fills = creek.fills.map((day, ml) => (day, flow_text(ml)))
  expect post_fills(fills.map(it => (it.0, it.1[..]))).status() == 200
  for (from, to) in creek.set_asides { expect set_aside(from, to).status() == 201 }
  post_marks(logger, creek.heights.reversed())
  for table in creek.tables {
    points = table.points.map(((mm, flow)) => (meters_text(mm), flow_text(flow)))
    reply =
      put_curve(hydrologist(), minute_text(table.from), points.map(it => (it.0[..], it.1[..])))
    expect reply.status() == 201
  }
}

fn is_near(reply: Reply, path: Str, expected: F64, tolerance: F64) -> Bool {
  reply.json_at(path).to_float() is some(found) and (found - expected).abs() <= tolerance
}

// The program rounds a day's mean and a week's, each by up to half a unit.
fn is_flow(reply: Reply, path: Str, expected: F64) -> Bool {
  is_near(reply, path, expected, 1.02e-6)
}

fn tags_at(reply: Reply, path: Str) -> Tags {
  Tags {
    is_estimate: reply.json_at("{path}.estimated") == "true",
    is_provisional: reply.json_at("{path}.provisional") == "true",
  }
}

fn expect_totals(reply: Reply, path: Str, within: [ModelDay]) {
  expect reply.json_at("{path}.filled") == "{within.any(day => day.filled_minutes > 0)}"
  filled = within.sum(day => day.filled_cubic_meters)
  expect is_near(reply, "{path}.filled_volume_m3", filled, 0.051)
  totals = within.filter_map(day => day.total())
  if totals.size < within.size {
    expect reply.json_at("{path}.total_volume_m3") == "null"
    expect reply.json_at("{path}.total_mean_m3s") == "null"
  } else {
    expect is_near(reply, "{path}.total_volume_m3", totals.sum(), 0.051)
    expect is_flow(reply, "{path}.total_mean_m3s", totals.sum() / F64(86_400 * within.size))
  }
}

// Returns the mean that's served for each day that counts. Ties are decided by those, so the other
// reports are compared with them exactly.
fn expect_days(creek: Creek, days: [ModelDay]) -> List<Int?> {
  listed = read_mill("days?{dates_text(0, days.size - 1)}")
  expect listed.int_at("days.size") == days.size
  for i, day in days {
    expect listed.text_at("days.{i}.date") == date_text(i)
    expect is_near(listed, "days.{i}.coverage_percent", F64(day.minutes) / 14.4, 0.01)
    expect listed.json_at("days.{i}.well_covered") == "{creek.counts(day)}"
    expect units_at(listed, "days.{i}.min_m3s") == day.lowest?.flow
    expect units_at(listed, "days.{i}.max_m3s") == day.highest?.flow
    expect tags_at(listed, "days.{i}")
      == model.merged([day.tags, day.lowest?.tags else Tags {}, day.highest?.tags else Tags {}])
    expect_totals(listed, "days.{i}", [day])
    if day.minutes == 0 {
      expect listed.json_at("days.{i}.mean_m3s") == "null"
      expect listed.json_at("days.{i}.measured_volume_m3") == "null"
    } else {
      expect is_flow(listed, "days.{i}.mean_m3s", day.mean())
      expect is_near(listed, "days.{i}.measured_volume_m3", day.cubic_meters, 0.051)
    }
  }

  List.filled_by(days.size, i => if creek.counts(days[i]) {
    units_at(listed, "days.{i}.mean_m3s")
  } else {
    none
  })
}

// The dates asked for only touch these three seasons.
fn expect_seasons(days: [ModelDay]) {
  listed = read_mill("seasons?{dates_text(2, 10)}&start=06-02&start=06-06&start=06-11&start=06-13")
  expect listed.int_at("seasons.size") == 3
  for i, (first, last) in [(1, 4), (5, 9), (10, 11)] {
    (path, within) = ("seasons.{i}", days[first..last + 1])
    (minutes, volume) = (within.sum(day => day.minutes), within.sum(day => day.cubic_meters))
    expect listed.text_at("{path}.from") == date_text(first)
    expect listed.text_at("{path}.to") == date_text(last)
    expect is_near(listed, "{path}.coverage_percent", F64(minutes) / F64(within.size) / 14.4, 0.01)
    expect tags_at(listed, path) == model.merged(within.map(day => day.tags))
    expect_totals(listed, path, within)
    expect listed.int_at("{path}.days_missing") == within.count(day => day.total() is none)
    if minutes == 0 {
      expect listed.json_at("{path}.measured_volume_m3") == "null"
    } else {
      expect is_near(listed, "{path}.measured_volume_m3", volume, 0.051)
      expect is_flow(listed, "{path}.mean_m3s", volume / F64(60 * minutes))
    }
  }
}

fn expect_low_flows(creek: Creek, days: [ModelDay], measured: [Int?]) {
  shown = read_mill("days?{dates_text(0, days.size - 1)}")
  means = List.filled_by(days.size, i => {
    measured[i].map(mean => max(mean, units_at(shown, "days.{i}.total_mean_m3s") else mean))
  })

  listed = read_mill("low-flows?{dates_text(0, days.size - 1)}&limit=100")
  for (list, length) in [("driest_days", 1), ("driest_weeks", 7)] {
    starts = model.driest(means, length)
    expect listed.int_at("{list}.size") == starts.size
    for i, start in starts {
      (path, within) = ("{list}.{i}", days[start..start + length])
      expect listed.text_at("{path}.from") == date_text(start)
      expect listed.text_at("{path}.to") == date_text(start + length - 1)
      expect is_flow(
        listed,
        "{path}.mean_m3s",
        within.sum(day => day.low_flow_mean()) / F64(length),
      )
      expect listed.json_at("{path}.filled")
        == "{means[start..start + length] != measured[start..start + length]}"
      expect tags_at(listed, path) == model.merged(within.map(day => day.tags))
    }

    if creek.spell_means(days, length).first() is some(record) {
      expect is_flow(listed, "{list}.0.mean_m3s", record)
    }
  }
}

fn expect_exceedance(days: [ModelDay], measured: [Int?], uses_fills: Bool) {
  listed = read_mill("days?{dates_text(0, days.size - 1)}")
  var means = copy measured, filled = List<Int?>()
  for i, day in days {
    if uses_fills and day.filled_minutes > 0 {
      means[i] = units_at(listed, "days.{i}.total_mean_m3s")
      filled.push(means[i])
    }
  }

  (percents, counted) = ([1, 25, 50, 90, 100], means.filter_map(mean => mean))
  levels = percents.map(it => "&percent={it}") + counted.map(ml => "&flow={flow_text(ml)}")
  found =
    read_mill("exceedance?{dates_text(0, days.size - 1)}&filled={uses_fills}{levels.join("")}")
  tags = List.filled_by(days.size, i => (means[i], days[i].tags))
  expect found.int_at("days_counted") == counted.size
  expect found.int_at("days_left_out") == days.size - counted.size
  expect found.int_at("days_estimated") == tags.count(it => it.0 is not none and it.1.is_estimate)
  expect found.int_at("days_filled") == filled.size
  for i, level in counted {
    expect found.int_at("by_flow.{i}.days") == counted.count(mean => mean >= level)
  }

  for i, percent in percents {
    reached =
      counted.filter(level => counted.count(mean => mean >= level) * 100 >= percent * counted.size)
    flow = reached.max() else break
    expect units_at(found, "by_percent.{i}.flow_m3s") == flow
    expect found.json_at("by_percent.{i}.filled") == "{filled.has(flow)}"
    expect tags_at(found, "by_percent.{i}")
      == model.merged(tags.filter(it => it.0 == flow).map(it => it.1))
  }
}

fn expect_peaks(creek: Creek, days: [ModelDay], storm_days: Int) {
  listed = read_mill("peaks?{dates_text(1, days.size - 2)}&storm_days={storm_days}")
  peaks = creek.peaks(1, days.size - 2, storm_days)
  expect listed.int_at("peaks.size") == peaks.size
  for i, peak in peaks {
    is_near_gap = days[peak.day - 1..peak.day + 2].any(day => day.minutes < 1440)
    expect listed.text_at("peaks.{i}.at") == minute_text(peak.minute)
    expect units_at(listed, "peaks.{i}.flow_m3s") == peak.flow
    expect listed.json_at("peaks.{i}.near_gap") == "{is_near_gap}"
    expect tags_at(listed, "peaks.{i}") == peak.tags
  }
}

fn expect_visits(creek: Creek) {
  listed = hydrologist().get("/stations/mill/visits")
  for i, finding in creek.findings() {
    expect units_at(listed, "visits.{i}.correction_m") == finding.error
    expect listed.json_at("visits.{i}.doubtful") == "{finding.is_doubtful}"
  }

  latest = latest_visit(hydrologist())
  if creek.findings().max_by(it => it.minute) is some(last) {
    correction = last.error.map(mm => meters_text(mm)) else "null"
    expect summary(latest) == "{minute_text(last.minute)[..10]} {correction} {last.is_doubtful}"
  } else {
    expect latest == "null"
  }
}

// With no dates, a report runs from the station's first day with a height or a fill to its last.
fn expect_default_dates(creek: Creek) {
  logged = creek.heights.map(mark => (mark.minute + creek.utc_offset).floor_div(1440))
  on = (logged + creek.fills.keys()).sorted()
  listed = read_mill("days")
  expect listed.text_at("days.0.date") == date_text(on[0])
  expect listed.int_at("days.size") == on[on.size - 1] - on[0] + 1
}

test "the reports agree with a plain model" (seed: u64) {
  set_time_limit(120s)
  posted = model.make_creek(seed)
  creek = posted.without_set_asides()
  days = creek.days()
  with_server(() => {
    post_neighbors()
    post_creek(posted)
    expect_visits(creek)
    means = expect_days(creek, days)
    expect_seasons(days)
    expect_low_flows(creek, days, means)
    for uses_fills in [false, true] { expect_exceedance(days, means, uses_fills) }
    for storm_days in 1..=3 { expect_peaks(creek, days, storm_days) }
    expect_default_dates(posted)
  })
}
