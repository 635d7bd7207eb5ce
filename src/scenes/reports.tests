// The reports on seasons, low flows and exceedance, and the reports' defaults. fills.tests has
// what a fill does to them.
import server/scenarios
import /src/main { with_server }
import ./helpers { column, hourly, post_marks, rated_mill, read_mill }

with scenarios

test "a season's volume is the water that was measured in it" {
  with_server(() => {
    logger = rated_mill()
    expect read_mill("seasons").int_at("seasons.size") == 0
    post_marks(logger, hourly("2026-05-31", 73, hour => if hour == 0 { 2500 } else { 1000 }))

    four = read_mill("seasons?to=2026-09-01")
    expect column(four, "seasons", "from") == `"2026-03-01" "2026-06-01" "2026-09-01"`
    expect column(four, "seasons", "measured_volume_m3") == "108000.0 172800.0 null"
    expect column(four, "seasons", "coverage_percent") == "1.08 2.17 0.00"
    expect column(four, "seasons", "estimated") == "true false false"

    expect read_mill("seasons?start=10-01").json_at("seasons")
      == `[{"from":"2025-10-01","to":"2026-09-30",`
        + `"measured_volume_m3":280800.0,"mean_m3s":1.083333,"coverage_percent":0.82,"estimated":true,"provisional":true,`
        + `"filled":false,"filled_volume_m3":0.0,"total_volume_m3":null,"total_mean_m3s":null,"days_missing":362}]`
    expect read_mill("seasons?start=02-29").status() == 400
  })
}

test "a day with too little coverage never sets a low-flow record" {
  with_server(() => {
    logger = rated_mill()

    // A week at one meter is followed by a day on which the creek looks dry, for just 20 hours.
    post_marks(logger, hourly("2026-08-01", 7 * 24, hour => if hour == 30 { 2100 } else { 1000 }))
    post_marks(logger, hourly("2026-08-08", 21, _ => 0))
    lows = read_mill("low-flows?limit=1")
    expect column(lows, "driest_days", "from") == `"2026-08-07"`
    expect lows.json_at("driest_weeks")
      == `[{"from":"2026-08-01","to":"2026-08-07",`
        + `"mean_m3s":1.049405,"estimated":true,"provisional":true,"filled":false}]`
    expect read_mill("low-flows?from=2026-08-02").int_at("driest_weeks.size") == 0

    // The rest of that day arrives.
    post_marks(logger, hourly("2026-08-08", 24, _ => 0))
    later = read_mill("low-flows?limit=1")
    expect column(later, "driest_days", "from") == `"2026-08-08"`
    expect column(later, "driest_weeks", "from") == `"2026-08-02"`
  })
}

test "exceedance counts the well covered days" {
  with_server(() => {
    logger = rated_mill()
    expect read_mill("exceedance?flow=1").body
      == `{"days_counted":0,"days_left_out":0,"days_estimated":0,"days_filled":0,"by_percent":[],"by_flow":[]}`

    post_marks(logger, hourly("2026-06-01", 25, _ => 500))
    post_marks(logger, hourly("2026-06-03", 25, _ => 2500))
    post_marks(logger, hourly("2026-06-05", 25, _ => 1000))
    post_marks(logger, hourly("2026-06-07", 12, _ => 0))
    found = read_mill("exceedance?percent=10&percent=50&percent=100&flow=1&flow=20")
    expect found.int_at("days_counted") == 3 and found.int_at("days_left_out") == 4
    expect found.int_at("days_estimated") == 1
    expect column(found, "by_percent", "flow_m3s") == "13.000000 1.000000 0.500000"
    expect column(found, "by_percent", "estimated") == "true false false"
    expect column(found, "by_flow", "percent") == "66.66 0.00"
    expect read_mill("exceedance").int_at("by_percent.size") == 15
    expect read_mill("exceedance?percent=0").status() == 400
  })
}

test "the reports have the defaults that README.md gives, and use the station's own coverage" {
  with_server(() => {
    // One height each noon covers just half of the first day. The creek repeats every eight days.
    logger = rated_mill(`{"name":"a","max_gap_minutes":1440,"min_coverage_percent":50}`)
    pattern = [900, 100, 800, 100, 100, 700, 100, 100]
    post_marks(logger, hourly("2026-06-01", 96 * 24, hour => {
      if hour % 24 == 12 { pattern[hour / 24 % 8] } else { none }
    }))

    lows = read_mill("low-flows")
    expect lows.int_at("driest_days.size") == 10 and lows.int_at("driest_weeks.size") == 10
    expect read_mill("low-flows?to=2026-06-07").int_at("driest_weeks.size") == 1
    expect read_mill("peaks").int_at("peaks.size") == 10
    expect column(read_mill("peaks?from=2026-06-09&to=2026-06-16"), "peaks", "flow_m3s")
      == "0.900000 0.700000"
    expect column(read_mill("exceedance"), "by_percent", "percent")
      == "1 2 5 10 20 30 40 50 60 70 80 90 95 98 99"
  })
}
