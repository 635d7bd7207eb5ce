// Rating curves, and the flows that they give heights.
import server/scenarios
import /src/main { with_server }
import ./helpers {
  add_station, bent, column, hydrologist, new_year, noon, one_pm, plain_mill, post_heights,
  put_curve, read_mill, row, two_pm, volunteer,
}

with scenarios

test "a hydrologist adds, replaces and removes curves" {
  with_server(() => {
    logger = add_station("mill")
    expect put_curve(hydrologist(), noon, bent).status() == 201
    expect put_curve(hydrologist(), new_year, bent).status() == 201
    expect put_curve(hydrologist(), noon, [("0", "0"), ("1", "2.5")]).status() == 200

    listed = read_mill("curves")
    expect listed.text_at("curves.0.from") == new_year
    expect listed.json_at("curves.1.points.1") == `{"height_m":1.000,"flow_m3s":2.500000}`

    for other in [logger, volunteer("val")] {
      expect put_curve(other, noon, bent).status() == 403
      expect other.delete("/stations/mill/curves/{noon}").status() == 403
    }

    expect hydrologist().delete("/stations/mill/curves/{noon}").status() == 204
    expect hydrologist().delete("/stations/mill/curves/{noon}").status() == 404
    expect read_mill("curves").int_at("curves.size") == 1
  })
}

test "a table that isn't a curve is refused" {
  with_server(() => {
    expect put_curve(hydrologist(), noon, bent).status() == 404
    _ = add_station("mill")
    expect put_curve(hydrologist(), noon, []).status() == 400
    expect put_curve(hydrologist(), noon, [("1", "1")]).status() == 400
    expect put_curve(hydrologist(), noon, [("1", "1"), ("1", "2")]).status() == 400
    expect put_curve(hydrologist(), noon, [("2", "2"), ("1", "1")]).status() == 400
    expect put_curve(hydrologist(), noon, [("1", "2"), ("2", "1")]).status() == 400
    expect put_curve(hydrologist(), noon, [("1", "-1"), ("2", "1")]).status() == 400
    expect put_curve(hydrologist(), noon, [("1", "1"), ("2", "10000.000001")]).status() == 400
    expect put_curve(hydrologist(), "2200-01-01T00:00:00Z", bent).status() == 400

    // A flat stretch is allowed.
    flat = [("1", "10000"), ("2", "10000")]
    expect put_curve(hydrologist(), "2199-12-31T23:59:59Z", flat).status() == 201
  })
}

test "each height uses the curve in force when it was measured, whenever that was posted" {
  with_server(() => {
    logger = add_station("mill")
    just_before = "2026-06-01T13:59:59Z"
    _ = post_heights(logger, [(noon, "1"), (one_pm, "1"), (just_before, "1"), (two_pm, "1")])
    expect column(read_mill("heights"), "heights", "flow_m3s") == "null null null null"

    // The newest curve is posted first, and the last one hasn't begun.
    _ = put_curve(hydrologist(), two_pm, [("0", "0"), ("2", "6")])
    _ = put_curve(hydrologist(), one_pm, bent)
    _ = put_curve(hydrologist(), "2100-01-01T00:00:00Z", [("0", "50"), ("2", "60")])
    listed = read_mill("heights")
    expect column(listed, "heights", "flow_m3s") == "null 1.000000 1.000000 3.000000"
    expect listed.text_at("heights.2.curve_from") == one_pm

    _ = hydrologist().delete("/stations/mill/curves/{two_pm}")
    expect column(read_mill("heights"), "heights", "flow_m3s") == "null 1.000000 1.000000 1.000000"
  })
}

test "flow changes evenly from one height to the next, even across a change of curve" {
  with_server(() => {
    _ = post_heights(plain_mill(), [(noon, "1"), (one_pm, "1")])
    _ = put_curve(hydrologist(), "2026-06-01T12:15:00Z", [("0", "0"), ("10", "30")])
    expect row(read_mill("days"), "days.0", [
      "min_m3s", "mean_m3s", "max_m3s", "measured_volume_m3",
    ]) == "1.000000 2.000000 3.000000 7200.0"

    peaks = read_mill("peaks")
    expect peaks.int_at("peaks.size") == 1 and peaks.text_at("peaks.0.at") == one_pm
    expect row(peaks, "peaks.0", ["flow_m3s", "near_gap"]) == "3.000000 true"
  })
}

test "a flow from beyond the curve is labeled as an estimate" {
  with_server(() => {
    _ = post_heights(add_station("mill"), [(noon, "-0.1"), (one_pm, "2"), (two_pm, "2.5")])
    _ = put_curve(hydrologist(), new_year, bent)
    listed = read_mill("heights")
    expect column(listed, "heights", "flow_m3s") == "0.000000 9.000000 13.000000"
    expect column(listed, "heights", "estimated") == "true false true"
  })
}
