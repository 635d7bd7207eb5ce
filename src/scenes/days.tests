// The report on days.
import server/scenarios { anonymous }
import /src/main { with_server }
import /src/model { Mark }
import ./helpers {
  column, hourly, hydrologist, plain_mill, post_heights, post_marks, rated_mill, read_mill, row,
}

with scenarios

test "heights are converted before they're averaged" {
  with_server(() => {
    // The mean height is 1 meter, whose flow is only 1.
    post_marks(rated_mill(), hourly("2026-06-01", 25, hour => if hour % 2 == 0 { 0 } else { 2000 }))

    expect read_mill("days").json_at("days.0")
      == `{"date":"2026-06-01","mean_m3s":4.500000,`
        + `"min_m3s":0.000000,"max_m3s":9.000000,"measured_volume_m3":388800.0,`
        + `"coverage_percent":100.00,"well_covered":true,"estimated":false,"provisional":true,`
        + `"filled":false,"filled_volume_m3":0.0,"total_volume_m3":388800.0,"total_mean_m3s":4.500000}`
  })
}

test "days begin at the station's midnight, and one with no heights has no flow" {
  with_server(() => {
    logger = rated_mill(`{"name":"Mill Creek","utc_offset_minutes":-360}`)
    expect read_mill("days").int_at("days.size") == 0

    post_marks(logger, hourly("2026-06-01", 31, hour => if hour == 0 { 2500 } else { 1000 }))

    expect column(read_mill("days"), "days", "date") == `"2026-05-31" "2026-06-01" "2026-06-02"`
    listed = read_mill("days?from=2026-05-30&to=2026-06-01")
    expect column(listed, "days", "mean_m3s") == "null 2.000000 1.000000"
    expect column(listed, "days", "coverage_percent") == "0.00 25.00 100.00"
    expect column(listed, "days", "well_covered") == "false false true"
    expect column(listed, "days", "estimated") == "false true false"

    expect read_mill("days?from=2026-07-01").int_at("days.size") == 0
    expect read_mill("days?from=2026-06-02&to=2026-06-01").status() == 400
    expect read_mill("days?to=2200-01-01").status() == 400
    expect anonymous().get("/stations/pond/days").status() == 404
  })
}

test "a stretch of just the longest gap counts, even with one second of it in the day" {
  with_server(() => {
    _ = post_heights(rated_mill(), [
      ("2026-05-31T22:00:01Z", "1"),
      ("2026-06-01T00:00:01Z", "1"),
      ("2026-06-01T23:59:59Z", "1"),
      ("2026-06-02T01:59:59Z", "1"),
    ])
    expect column(read_mill("days"), "days", "measured_volume_m3") == "7199.0 2.0 7199.0"
  })
}

test "a day's lowest or highest flow is labeled even if it's a lone reading beyond the curve" {
  (mm, extreme, flow) = each((-100, "min_m3s", "0.000000"), (2500, "max_m3s", "13.000000"))
  with_server(() => {
    post_marks(rated_mill(), hourly("2026-06-01", 5, hour => [1000, 1000, none, none, mm][hour]))
    day = read_mill("days")
    expect column(day, "days", "mean_m3s") == "1.000000" and column(day, "days", extreme) == flow
    expect column(day, "days", "estimated") == "true"
  })
}

const flow_fields = ["mean_m3s", "min_m3s", "max_m3s"]

fn listed_peaks() -> Text {
  listed = read_mill("peaks")
  "{column(listed, "peaks", "flow_m3s")} at {column(listed, "peaks", "at")}"
}

test "a flood that arrives at midnight is the highest flow of the day before" {
  with_server(() => {
    post_marks(plain_mill(), hourly("2026-06-01", 49, hour => if hour < 24 { 500 } else { 9000 }))
    expect row(read_mill("days"), "days.0", flow_fields) == "0.677083 0.500000 9.000000"
    expect listed_peaks() == `9.000000 at "2026-06-02T00:00:00Z"`
  })
}

test "rounding doesn't take the mean above the highest on a day with one second covered" {
  with_server(() => {
    // The flow at midnight is 0.50000028, and the mean of the next second is 0.50000014.
    _ = post_heights(plain_mill(), [
      ("2026-06-01T23:00:01Z", "0.501"),
      ("2026-06-02T00:00:01Z", "0.5"),
    ])
    expect row(read_mill("days"), "days.1", flow_fields) == "0.500000 0.500000 0.500000"
  })
}

test "the flow at midnight counts for both days, unless it's in a gap, and is never a peak" {
  with_server(() => {
    post_marks(
      plain_mill(),
      List.filled_by(48, hour => {
        Mark { minute: 60 * hour + 30, mm: if hour < 24 { 500 } else { 9000 } }
      }),
    )

    expect column(read_mill("days"), "days", "max_m3s") == "4.750000 9.000000"
    expect column(read_mill("days"), "days", "min_m3s") == "0.500000 4.750000"
    expect listed_peaks() == `9.000000 at "2026-06-02T00:30:00Z"`

    stretch = "from=2026-06-02T00:30:00Z&to=2026-06-02T01:30:00Z"
    expect hydrologist().delete("/stations/mill/heights?{stretch}").int_at("removed") == 2
    expect column(read_mill("days"), "days", "max_m3s") == "0.500000 9.000000"
    expect column(read_mill("days"), "days", "min_m3s") == "0.500000 9.000000"
  })
}
