// Filling gaps, and what that does to the reports.
import tasks
import server/scenarios { Reply, TestClient, anonymous, kill, start, wait }
import /src/main { with_server }
import ./helpers {
  add_station, column, date_text, dates_text, fills_body, four_days, hourly, hydrologist, june_11,
  june_1_to_4, june_3, june_5, marks_every, minute_text, plain_mill, post_fills, post_marks,
  post_neighbors, read_mill, row, set_aside, steady_creek, undo_set_aside, volunteer,
}
import ./set_asides { expect_ice_is_driest, ice_from, ice_to, iced_creek }

with scenarios

fn remove_fills(dates: Str) -> Reply { hydrologist().delete("/stations/mill/fills?{dates}") }

test "a hydrologist adds, replaces and removes fills, and anyone lists them" {
  with_server(() => {
    for reply in [post_fills([(0, "1")]), read_mill("fills"), remove_fills(june_1_to_4)] {
      expect reply.status() == 404
    }

    post_neighbors()
    logger = add_station("mill")
    expect post_fills([(2, "1.5"), (0, "0")], "Dry").body == `{"added":2,"replaced":0}`
    expect post_fills([(1, "1"), (2, "1")], "Rain").body == `{"added":1,"replaced":1}`
    for (client, status) in [(logger, 403), (volunteer("val"), 403), (anonymous(), 401)] {
      expect client.post("/stations/mill/fills", fills_body([(0, "1")])).status() == status
      expect client.delete("/stations/mill/fills?{june_1_to_4}").status() == status
      expect client.get("/stations/mill/fills").json_at("fills")
        == `[{"date":"2026-06-01","flow_m3s":0.000000,"basis":"Dry"},`
          + `{"date":"2026-06-02","flow_m3s":1.000000,"basis":"Rain"},`
          + `{"date":"2026-06-03","flow_m3s":1.000000,"basis":"Rain"}]`
    }

    for dates in ["", "from=2026-06-01", "to=2026-06-04", "from=2026-06-02&to=2026-06-01"] {
      expect remove_fills(dates).status() == 400
    }

    expect remove_fills("from=2026-06-02&to=2026-06-30").body == `{"removed":2}`
    expect remove_fills("from=2026-06-01&to=2026-06-01").body == `{"removed":1}`
    expect remove_fills("from=1900-01-01&to=2199-12-31").body == `{"removed":0}`
  })
}

test "any fault refuses a whole batch of fills" {
  with_server(() => {
    _ = add_station("mill")
    (future, past) = (63_036, -46_173)
    expect date_text(future) == "2199-01-01" and date_text(past) == "1899-12-31"
    faults = [(future, "1"), (past, "1"), (0, "1"), (1, "-1"), (1, "10000.000001"), (1, "null")]
    for fault in faults { expect post_fills([(0, "1"), fault]).status() == 400 }
    for size in [0, 2001] {
      expect post_fills([(0, "1")], "a".repeat(size)).status() == 400
    }

    expect hydrologist().post("/stations/mill/fills", `{"fills":[]}`).status() == 400

    many = List.filled_by(1001, i => (-i, "10000"))
    expect post_fills(many).status() == 400
    expect read_mill("fills").int_at("fills.size") == 0
    expect post_fills(many[..1000], "a".repeat(2000)).int_at("added") == 1000
  })
}

test "a day can be filled once it has ended at its station" {
  (offset, hours_left) = each((840, 1), (0, 15), (-720, 27))
  with_server(() => {
    _ = add_station("mill", "\{\"name\":\"a\",\"utc_offset_minutes\":{offset}}")
    march_1 = [(273, "1")]
    wait(1h * hours_left - 1m)
    expect post_fills(march_1).text_at("message") == "fills[0].date: hasn't ended at the station"
    wait(1m)
    expect post_fills(march_1).status() == 200
  })
}

test "when two batches of fills are sent at once, one replaces the other whole" {
  with_server(() => {
    _ = add_station("mill")
    flows = ["1.000000", "2.000000"]
    replaced = simulate(only: [], () => {
      tasks.map_index(2, i => post_fills([(0, flows[i]), (1, flows[i])]).int_at("replaced"))
    })

    expect replaced.has(0)
    last = flows[replaced.find(2) else panic("neither replaced the other")]
    expect column(read_mill("fills"), "fills", "flow_m3s") == "{last} {last}"
  })
}

test "whatever fails, fills are saved all together or not at all, and accepted ones are kept" {
  with_server(() => {
    _ = add_station("mill")
    reply = simulate(() => post_fills([(0, "1"), (1, "2")]))
    saved = read_mill("fills").int_at("fills.size")
    expect saved == 2 or (saved == 0 and reply.end is not :status(200))
  })
}

const total_fields = ["filled", "filled_volume_m3", "total_volume_m3", "total_mean_m3s"]

// Some fields of a season of June 1 through 4.
fn of_season(fields: [Str]) -> Text {
  listed = read_mill("seasons?{june_1_to_4}&start=06-01&start=06-05")
  fields.map(field => column(listed, "seasons", field)).join(" ")
}

const ice_fills: [(Int, Str); 3] = [(1, "2"), (2, "0.1"), (3, "9")]

test "fills finish a season, and make no peak or low-flow record of its poorly covered days" {
  with_server(() => {
    post_marks(plain_mill(), iced_creek())
    _ = set_aside(ice_from, ice_to)
    for day in [1, 2] {
      expect row(four_days(), "days.{day}", total_fields) == "false 0.0 null null"
    }

    expect of_season(total_fields) == "false 0.0 null null"
    expect of_season(["measured_volume_m3", "days_missing"]) == "108000.0 2"
    lows = read_mill("low-flows?{june_1_to_4}").body

    expect post_fills(ice_fills).int_at("added") == 3
    for _ in 0..2 {
      expect row(four_days(), "days.1", total_fields) == "true 129600.0 140400.0 1.625000"
      expect row(four_days(), "days.2", total_fields) == "true 6480.0 17280.0 0.200000"
      expect row(four_days(), "days.3", total_fields) == "false 0.0 43200.0 0.500000"
      expect of_season(total_fields) == "true 136080.0 244080.0 0.706250"
      expect of_season(["measured_volume_m3", "days_missing", "coverage_percent"])
        == "108000.0 0 62.50"
      expect read_mill("low-flows?{june_1_to_4}").body == lows
      expect read_mill("peaks?{june_1_to_4}").int_at("peaks.size") == 0
      kill()
      start([])
    }

    _ = undo_set_aside(minute_text(ice_from))
    expect_ice_is_driest()
    expect column(four_days(), "days", "filled") == "false false false false"
    expect of_season(["filled", "total_volume_m3"]) == "false 108450.0"
    expect read_mill("fills").int_at("fills.size") == 3
  })
}

// The 5th is the driest day by its measured water, but has a gap of 135 minutes.
fn post_dry_day_with_gap(logger: TestClient) {
  marks = marks_every(15, june_11, minute => if 0 <= minute - june_5 <= 1440 { 400 } else { 500 })
  post_marks(logger, marks.filter(mark => not (735 <= mark.minute - june_5 <= 840)))
}

test "a filled day counts in low flows at its total mean, if that's the higher" {
  (fill, date, day_mean, week_mean, filled) = each(
    ("20", "2026-06-04", "0.499479", "0.748065", ["false", "true"]),
    ("0.72", "2026-06-05", "0.430000", "0.489851", ["true", "true"]),
    ("0", "2026-06-05", "0.400000", "0.485565", ["false", "false"]),

    // The first of these adds too little to show in the total mean.
    ("0.400005", "2026-06-05", "0.400000", "0.485565", ["false", "false"]),
    ("0.400006", "2026-06-05", "0.400001", "0.485566", ["true", "true"]),
  )
  with_server(() => {
    post_dry_day_with_gap(plain_mill())
    _ = post_fills([(4, fill)])
    lows = read_mill("low-flows?{dates_text(0, 6)}")
    expect lows.text_at("driest_days.0.from") == date
    expect lows.json_at("driest_days.0.mean_m3s") == day_mean
    expect column(lows, "driest_weeks", "mean_m3s") == week_mean
    expect lows.json_at("driest_days.0.filled") == filled[0]
    expect lows.json_at("driest_weeks.0.filled") == filled[1]
  })
}

test "no fill lets a day with too little coverage into the low flows" {
  fill = each("20", "0.72", "0")
  with_server(() => {
    post_dry_day_with_gap(plain_mill(`{"name":"a","min_coverage_percent":91}`))
    _ = post_fills([(4, fill)])
    lows = read_mill("low-flows?{dates_text(0, 6)}")
    expect lows.int_at("driest_days.size") == 6 and not lows.contains("2026-06-05")
    expect lows.int_at("driest_weeks.size") == 0
  })
}

test "a fill gives way to heights that arrive late" {
  with_server(() => {
    logger = plain_mill()
    post_marks(logger, steady_creek().filter(mark => not (1440 < mark.minute < june_3)))
    _ = post_fills([(1, "2")])
    fields = ["mean_m3s", "measured_volume_m3", "filled", "filled_volume_m3", "total_volume_m3"]
    expect row(four_days(), "days.1", fields) == "null null true 172800.0 172800.0"
    post_marks(logger, steady_creek().filter(mark => mark.minute <= 2160))
    expect row(four_days(), "days.1", fields) == "0.500000 21600.0 true 86400.0 108000.0"
    post_marks(logger, steady_creek())
    expect row(four_days(), "days.1", fields) == "0.500000 43200.0 false 0.0 43200.0"
  })
}

test "a fill stays with its date when the station's days begin at another time" {
  with_server(() => {
    post_marks(plain_mill(), hourly("2026-06-01", 25, _ => 500))
    _ = post_fills([(1, "2")])
    expect column(read_mill("days"), "days", "total_volume_m3") == "43200.0 172800.0"

    _ = hydrologist().put("/stations/mill", `{"name":"Mill Creek","utc_offset_minutes":360}`)
    listed = read_mill("days")
    expect column(listed, "days", "coverage_percent") == "75.00 25.00"
    expect row(listed, "days.0", total_fields) == "false 0.0 null null"
    expect row(listed, "days.1", total_fields) == "true 129600.0 140400.0 1.625000"
    expect post_fills([(1, "2")]).body == `{"added":0,"replaced":1}`
  })
}

test "a station with only fills has days and totals, but no driest day" {
  with_server(() => {
    _ = plain_mill()
    _ = post_fills([(0, "0"), (2, "1.5")])
    expect column(read_mill("days"), "days", "date") == `"2026-06-01" "2026-06-02" "2026-06-03"`
    expect column(read_mill("days"), "days", "total_volume_m3") == "0.0 null 129600.0"
    expect read_mill("low-flows").int_at("driest_days.size") == 0
  })
}

test "exceedance counts filled days only when it's asked to" {
  with_server(() => {
    post_marks(plain_mill(), iced_creek())
    _ = set_aside(ice_from, ice_to)
    _ = post_fills(ice_fills)
    for (more, counts, flows, filled) in [
      ("", [2, 2, 0], "0.500000 0.500000 0.500000", "false false false"),
      ("&filled=true", [4, 0, 2], "1.625000 0.500000 0.200000", "true false true"),
    ] {
      found = read_mill("exceedance?{june_1_to_4}&percent=25&percent=50&percent=100{more}")
      expect ["days_counted", "days_left_out", "days_filled"].map(it => found.int_at(it)) == counts
      expect column(found, "by_percent", "flow_m3s") == flows
      expect column(found, "by_percent", "filled") == filled
    }

    expect read_mill("exceedance?filled=maybe").status() == 400
  })
}
