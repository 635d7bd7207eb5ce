// Setting heights aside, and what that does to visits and reports.
import json
import tasks
import server/scenarios { anonymous }
import /src/main { with_server }
import /src/model { Mark }
import ./helpers {
  add_station, bent, column, four_days, hourly, hydrologist, june_1_to_4, june_3, june_5,
  marks_every, meters_text, Minute, minute_text, noon, of_heights, one_pm, plain_mill, post_heights,
  post_marks, post_neighbors, post_visit, put_curve, put_set_aside, read_mill, row, set_aside,
  two_pm, undo_set_aside, visit_mill, visits_column, volunteer,
}

with scenarios

test "a hydrologist adds, replaces and undoes set-asides, and anyone lists them" {
  with_server(() => {
    expect put_set_aside(hydrologist(), noon, noon).status() == 404
    expect read_mill("set-asides").status() == 404

    post_neighbors()
    (logger, end) = (add_station("mill"), "2199-12-31T23:59:59Z")
    expect put_set_aside(hydrologist(), two_pm, end).status() == 201
    expect put_set_aside(hydrologist(), noon, noon).status() == 201
    expect put_set_aside(hydrologist(), "2026-06-01T05:00:00-07:00", one_pm, "Silt").status() == 200
    for (client, status) in [(logger, 403), (volunteer("val"), 403), (anonymous(), 401)] {
      expect put_set_aside(client, noon, noon).status() == status
      expect client.delete("/stations/mill/set-asides/{noon}").status() == status
      expect client.get("/stations/mill/set-asides").json_at("set_asides")
        == `[{"from":"2026-06-01T12:00:00Z","to":"2026-06-01T13:00:00Z","reason":"Silt"},`
          + `{"from":"2026-06-01T14:00:00Z","to":"2199-12-31T23:59:59Z","reason":"Ice"}]`
    }

    expect undo_set_aside(one_pm).status() == 404
    for status in [204, 404] { expect undo_set_aside(noon).status() == status }
    expect column(read_mill("set-asides"), "set_asides", "reason") == `"Ice"`
  })
}

test "a set-aside needs a reason, and can't end before it begins" {
  with_server(() => {
    _ = add_station("mill")
    expect put_set_aside(hydrologist(), noon, "2026-06-01T11:59:59Z").status() == 400
    expect put_set_aside(hydrologist(), noon, "2200-01-01T00:00:00Z").status() == 400
    for reason in [Text(""), "é".repeat(1000) + "."] {
      expect put_set_aside(hydrologist(), noon, one_pm, reason).status() == 400
    }

    for body in [`{"to":"2026-06-01T13:00:00Z"}`, `{"reason":"Ice"}`] {
      expect hydrologist().put("/stations/mill/set-asides/{noon}", body).status() == 400
    }

    expect put_set_aside(hydrologist(), noon, one_pm, "é".repeat(1000)).status() == 201
  })
}

type FewMinutes = Int where 0 <= it <= 4
type Attempts = List<(Minute, FewMinutes)> where it.size <= 8

test "a set-aside is refused just if it shares an instant with one that it doesn't replace" (
  attempts: Attempts,
) {
  set_time_limit(120s)
  with_server(() => {
    _ = add_station("mill")
    var saved = Map<Int, Int>()
    for (from, length) in attempts {
      to = from + length
      is_shared = saved.any((first, last) => first != from and max(first, from) <= min(last, to))
      expect set_aside(from, to).status()
        == if is_shared { 409 } else if saved.has(from) { 200 } else { 201 }
      if not is_shared { saved[from] = to }
    }

    expect column(read_mill("set-asides"), "set_asides", "to")
      == saved.keys().sorted().map(from => json.quote(minute_text(saved[from]))).join(" ")
  })
}

test "when two set-asides that overlap are sent at once, just one is saved" {
  with_server(() => {
    _ = add_station("mill")
    statuses = simulate(only: [], () => tasks.map_index(2, i => set_aside(i, i + 1).status()))
    expect statuses.has(409)
    winner = statuses.find(201) else panic("neither was saved")
    expect column(read_mill("set-asides"), "set_asides", "from") == json.quote(minute_text(winner))
  })
}

// The logger is iced in from 06:15 on the 2nd through 17:45 on the 3rd.
pub const ice_from = 1815
pub const ice_to = 3945

pub fn iced_creek() -> List<Mark> {
  marks_every(15, june_5, minute => if ice_from <= minute <= ice_to { 0 } else { 500 })
}

fn driest_days(field: Str) -> Text {
  column(read_mill("low-flows?{june_1_to_4}"), "driest_days", field)
}

pub fn expect_ice_is_driest() {
  expect driest_days("from").starts_with(`"2026-06-02"`)
  expect driest_days("mean_m3s").starts_with("0.127604 ")
}

test "an iced stretch that's set aside is kept, and sets no record until that's undone" {
  with_server(() => {
    post_marks(plain_mill(), iced_creek())
    expect_ice_is_driest()
    paths = ["low-flows", "days", "seasons", "peaks", "exceedance", "heights"]
    before = paths.map(path => read_mill(path).body)

    expect set_aside(ice_from, ice_to).status() == 201
    expect of_heights("height_m") == iced_creek().map(mark => meters_text(mark.mm))
    expect of_heights("set_aside").count(it => it == "true") == 143
    for field in ["flow_m3s", "curve_from"] {
      expect of_heights(field).map(it => "{it == "null"}") == of_heights("set_aside")
    }

    expect column(four_days(), "days", "mean_m3s") == "0.500000 0.500000 0.500000 0.500000"
    expect column(four_days(), "days", "coverage_percent") == "100.00 25.00 25.00 100.00"
    expect driest_days("from") == `"2026-06-01" "2026-06-04"`
    expect driest_days("mean_m3s") == "0.500000 0.500000"

    expect undo_set_aside(minute_text(ice_from)).status() == 204
    for i, path in paths { expect read_mill(path).body == before[i] }
  })
}

test "a visit isn't compared with a height that's set aside" {
  with_server(() => {
    post_marks(plain_mill(), iced_creek())
    for minute in [0, june_5] { _ = visit_mill(minute, 500) }
    _ = visit_mill(june_3, 500, ["checked"])
    expect visits_column("correction_m") == "0.000 0.500 0.000"
    expect visits_column("doubtful") == "false false true"

    _ = set_aside(ice_from, ice_to)
    expect visits_column("correction_m") == "0.000 null 0.000"
    expect visits_column("doubtful") == "false false false"
    expect of_heights("flow_m3s")
      == iced_creek().map(mark => Text(if mark.mm == 0 { "null" } else { "0.500000" }))
    expect not of_heights("provisional").has("true")
  })
}

test "a move still splits the record while its visit is in a set-aside" {
  with_server(() => {
    post_marks(plain_mill(), hourly("2026-06-01", 13, hour => if hour < 6 { 500 } else { 800 }))
    _ = set_aside(240, 480)
    _ = visit_mill(0, 520)
    _ = visit_mill(360, 520, ["logger_moved"])
    expect visits_column("correction_m") == "0.020 null"
    flows = of_heights("flow_m3s")
    expect flows[3] == "0.520000" and flows[9] == "0.800000"

    third = visit_mill(720, 520)
    expect third.json_at("correction_m") == "-0.280" and third.json_at("doubtful") == "false"
    for item in ["heights.3", "heights.9"] {
      expect row(read_mill("heights"), item, ["flow_m3s", "provisional"]) == "0.520000 true"
    }
  })
}

test "a spike that's set aside before it's posted is saved, and is bridged like a short gap" {
  spike = each(9000, 11_000)  // The second is beyond the curve.
  with_server(() => {
    (logger, at) = (plain_mill(), 2160)
    expect set_aside(at, at).status() == 201
    post_marks(logger, marks_every(15, june_5, minute => if minute == at { spike } else { 500 }))
    expect column(four_days(), "days", "coverage_percent") == "100.00 100.00 100.00 100.00"
    expect column(four_days(), "days", "max_m3s") == "0.500000 0.500000 0.500000 0.500000"
    expect read_mill("peaks").int_at("peaks.size") == 0
    expect not of_heights("estimated").has("true")

    expect post_heights(logger, [(minute_text(at), meters_text(spike))]).int_at("already_recorded")
      == 1
    expect post_heights(logger, [(minute_text(at), "0.5")]).status() == 409
    expect set_aside(at - 60, at).status() == 409
    expect put_set_aside(hydrologist(), minute_text(at - 60), "2026-06-02T11:59:59Z").status()
      == 201
  })
}

test "a peak rose from the last height that isn't set aside, however many set-asides lie between" {
  (first, between) = each((500, 9000), (3000, 0))
  with_server(() => {
    post_marks(
      plain_mill(),
      List.filled_by(11, day => Mark {
        minute: 1440 * day,
        mm: if day == 0 { first } else if day < 10 { between } else { 2000 },
      }),
    )

    for day in [1, 4, 7] { _ = set_aside(1440 * day, 1440 * (day + 2)) }
    for path in ["peaks", "peaks?from=2026-06-11"] {
      expect column(read_mill(path), "peaks", "flow_m3s")
        == if first < 2000 { "2.000000" } else { "" }
    }
  })
}

test "a visit uses a height that's a second outside a set-aside, up to 60 minutes away" {
  (at, correction) = each(
    ("2026-06-01T10:59:59Z", "null"),
    ("2026-06-01T11:00:00Z", "0.100"),
    ("2026-06-01T13:00:00Z", "0.100"),
    ("2026-06-01T13:00:01Z", "null"),
  )
  with_server(() => {
    logger = plain_mill(`{"name":"a","max_gap_minutes":1}`)
    (from, to) = ("2026-06-01T11:00:01Z", "2026-06-01T12:59:59Z")
    _ = post_heights(logger, [(at, "0.4"), (from, "0"), (noon, "0"), (to, "0")])
    _ = put_set_aside(hydrologist(), from, to)
    expect post_visit(hydrologist(), noon, "0.5").json_at("correction_m") == correction
  })
}

test "all of time can be set aside, and its heights still give the default dates" {
  with_server(() => {
    first = "1900-01-01T00:00:00Z"
    _ = post_heights(add_station("mill"), [(first, "1"), ("1900-01-02T00:00:00Z", "1")])
    _ = put_curve(hydrologist(), first, bent)
    expect column(read_mill("days"), "days", "max_m3s") == "1.000000 1.000000"
    _ = put_set_aside(hydrologist(), first, "2199-12-31T23:59:59Z")
    expect column(read_mill("days"), "days", "max_m3s") == "null null"
    expect post_visit(hydrologist(), first, "1").json_at("correction_m") == "null"
  })
}
