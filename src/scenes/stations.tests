// A station's settings, and that its rows are its own.
import server/scenarios { anonymous, kill, power_loss, start }
import /src/main { with_server }
import ./helpers {
  add_station, bent, column, first_key_id, hourly, hydrologist, new_year, noon, one_pm, plain_mill,
  post_heights, post_marks, post_neighbors, post_visit, put_curve, rated_mill, read_mill, two_pm,
  volunteer, with_token,
}

with scenarios

test "a hydrologist sets up a station, which survives a crash" {
  with_server(() => {
    body = `{"name":"Mill Creek"}`
    expect anonymous().put("/stations/mill", body).status() == 401
    expect with_token("eve", "not-the-right-token").put("/stations/mill", body).status() == 401

    created = hydrologist().put("/stations/mill", body)
    expect created.status() == 201
    expect created.int_at("max_gap_minutes") == 120 and created.int_at("min_coverage_percent") == 90

    kill()
    start([])
    expect anonymous().get("/stations").text_at("stations.0.name") == "Mill Creek"
    expect hydrologist().put("/stations/mill", `{"name":"Mill Race"}`).status() == 200
    expect anonymous().get("/stations/mill").text_at("name") == "Mill Race"
    expect anonymous().get("/stations/pond").status() == 404
  })
}

test "a station's id is 1 to 64 lower-case letters, digits and hyphens" {
  with_server(() => {
    expect hydrologist().put("/stations/{"az-09-ok".repeat(8)}", `{"name":"a"}`).status() == 201
    for id in ["a".repeat(65), "Mill", "mill_2"] {
      expect hydrologist().put("/stations/{id}", `{"name":"a"}`).status() == 404
    }
  })
}

test "a station's settings have to make sense" {
  with_server(() => {
    for body in [
      `{"name":""}`,
      `{"name":"a","min_coverage_percent":0}`,
      `{"name":"a","max_gap_minutes":0}`,
      `{"name":"a","utc_offset_minutes":900}`,
      `{"name":"a","max_drift_m":0}`,
      `{"name":"a","max_drift_m":200.001}`,
      `{"name":"a","min_height_m":-100.001}`,
      `{"name":"a","max_height_m":100.001}`,
      `{"name":"a","min_height_m":100}`,
      `{"name":"a","min_height_m":2,"max_height_m":1}`,
    ] {
      expect hydrologist().put("/stations/mill", body).status() == 400
    }

    expect hydrologist().put("/stations/Mill%20Creek", `{"name":"a"}`).status() == 404
  })
}

test "a ruler reading, a curve or a setting takes three decimals at most" {
  with_server(() => {
    _ = plain_mill()
    expect post_visit(hydrologist(), noon, "0.5004").status() == 400
    expect put_curve(hydrologist(), noon, [("0", "0"), ("0.5004", "1")]).status() == 400
    for setting in ["min_height_m", "max_height_m", "max_drift_m"] {
      expect hydrologist().put("/stations/mill", "\{\"name\":\"a\",\"{setting}\":0.5004}").status()
        == 400
    }
  })
}

test "a station's new settings replace all of the old, and apply to its whole record" {
  with_server(() => {
    old_settings =
      `{"name":"a","utc_offset_minutes":60,"max_gap_minutes":59,"min_coverage_percent":1,`
        + `"max_drift_m":200,"min_height_m":0,"max_height_m":1}`
    post_marks(rated_mill(old_settings), hourly("2026-06-01", 7, _ => 1000))
    expect column(read_mill("days"), "days", "coverage_percent") == "0.00"

    expect hydrologist().put("/stations/mill", `{"name":"b"}`).body
      == `{"id":"mill","name":"b","utc_offset_minutes":0,"max_gap_minutes":120,`
        + `"min_coverage_percent":90,"max_drift_m":0.100,"min_height_m":-100.000,"max_height_m":100.000,`
        + `"latest_visit":null}`
    expect column(read_mill("days"), "days", "coverage_percent") == "25.00"
    expect column(read_mill("days"), "days", "well_covered") == "false"
  })
}

test "heights and visits outlast their keys, their curve, new settings and a power failure" {
  with_server(() => {
    (logger, val) = (rated_mill(), volunteer("val"))
    _ = post_heights(logger, [(noon, "0.1"), (one_pm, "0.2")])
    _ = post_visit(val, noon, "0.4", ["checked"])
    for _ in 0..2 {
      id = first_key_id()
      expect hydrologist().delete("/keys/{id}").status() == 204
    }

    expect hydrologist().delete("/stations/mill/curves/2000-01-01T00:00:00Z").status() == 204
    expect hydrologist().put("/stations/mill", `{"name":"Mill Race"}`).status() == 200
    power_loss()
    start([])
    expect column(read_mill("heights"), "heights", "height_m") == "0.100 0.200"
    expect column(read_mill("heights"), "heights", "correction_m") == "0.300 0.300"
    expect column(hydrologist().get("/stations/mill/visits"), "visits", "observer") == `"val"`
    expect post_heights(logger, [(two_pm, "0.3")]).status() == 401
    expect post_visit(val, one_pm, "0.4").status() == 401
  })
}

test "a station's record doesn't use another's heights or curves" {
  with_server(() => {
    _ = add_station("mill")
    for neighbor in ["mil", "mill-2"] {
      body = `{"heights":[{"at":"2026-06-01T12:01:00Z","height_m":1}]}`
      _ = add_station(neighbor).post("/stations/{neighbor}/heights", body)
    }

    _ = put_curve(hydrologist(), new_year, bent)
    expect post_visit(hydrologist(), noon, "0.5").json_at("correction_m") == "null"
    expect read_mill("heights?from={noon}").int_at("heights.size") == 0
    expect anonymous().get("/stations/mil/heights").json_at("heights.0.flow_m3s") == "null"
  })
}

test "a removal takes only its own station's rows, and only those asked for" {
  with_server(() => {
    (logger, at) = (add_station("mill"), "2026-06-05T12:00:30Z")
    post_neighbors()
    _ = post_heights(logger, [(noon, "0.1"), (one_pm, "0.2"), (two_pm, "0.3")])
    expect hydrologist().delete("/stations/mill/curves/{at}").status() == 404
    expect hydrologist().delete("/stations/mill/visits/{at}").status() == 404
    expect read_mill("curves").int_at("curves.size") == 0
    expect hydrologist().get("/stations/mill/visits").int_at("visits.size") == 0

    expect hydrologist().delete("/stations/mill/heights?from={two_pm}&to={noon}").status() == 400
    _ = hydrologist().delete("/stations/mill/heights?from={one_pm}&to={one_pm}")
    expect column(read_mill("heights"), "heights", "height_m") == "0.100 0.300"

    // A removed height can be posted again, with another value.
    expect post_heights(logger, [(one_pm, "0.25")]).int_at("added") == 1
    everything = "from=1900-01-01T00:00:00Z&to=2199-12-31T23:59:59Z"
    expect hydrologist().delete("/stations/mill/heights?{everything}").int_at("removed") == 3
    for id in ["mil", "mill-2"] {
      expect anonymous().get("/stations/{id}/heights").int_at("heights.size") == 3
    }
  })
}
