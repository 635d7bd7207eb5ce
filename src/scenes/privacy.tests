// What strangers and loggers can't learn about visits and keys.
import server/scenarios { anonymous }
import server/two_worlds
import /src/main { with_server }
import ./helpers {
  add_station, first_key_id, hourly, hydrologist, post_heights, post_marks, post_noted_visit,
  rated_mill, today, volunteer, with_token,
}

with scenarios

test "a stranger, a logger or a revoked volunteer reads stations without their latest visits" {
  with_server(() => {
    val = volunteer("val")
    id = first_key_id()
    logger = add_station("mill")
    _ = post_heights(logger, [(today, "0.5")])
    _ = post_noted_visit(val, "The gate's code is 1234")
    expect val.get("/stations/mill").text_at("latest_visit.note") == "The gate's code is 1234"
    expect hydrologist().delete("/keys/{id}").status() == 204

    mill = `{"id":"mill","name":"A creek","utc_offset_minutes":0,"max_gap_minutes":120,`
      + `"min_coverage_percent":90,"max_drift_m":0.100,"min_height_m":-100.000,"max_height_m":100.000}`
    for client in [anonymous(), logger, val, with_token("eve", "not-the-right-token")] {
      expect client.get("/stations/mill").body == mill
      expect client.get("/stations").body == `{"stations":[` + mill + "]}"
    }
  })
}

test "a visit's correction is public, but not its observer or its note" {
  set_time_limit(5m)

  // It would make up a height from 2000, so the scene has the logger post its own.
  two_worlds.run(with_server, except: ["POST /stations/:station/heights"], worlds => {
    logger = rated_mill(`{"name":"Mill Creek","min_coverage_percent":1}`)
    (val, wes) = (volunteer("val"), volunteer("wes"))
    post_marks(logger, hourly("2027-03-01", 2, hour => [500, 2000][hour]))
    _ = worlds.secretly_either(
      owner: hydrologist(),
      outsiders: [logger, anonymous()],
      () => post_noted_visit(val, "The gate's code is 1234"),
      () => post_noted_visit(wes, ""),
    )
    expect post_heights(logger, [("2027-03-01T02:00:00Z", "0.5")]).status() == 200
    expect post_heights(logger, [(today, "0.6")]).status() == 409
    expect logger.delete("/stations/mill/visits/{today}").status() == 403
    expect post_noted_visit(logger, "").status() == 403
  })
}

test "a logger or a stranger can't tell that there's a visit, if it corrects nothing" {
  set_time_limit(5m)

  // A height from around that time is meant to be corrected by the visit, which then shows.
  two_worlds.run(with_server, except: ["POST /stations/:station/heights"], worlds => {
    (logger, val) = (rated_mill(), volunteer("val"))
    _ = worlds.secretly(
      owner: val,
      outsiders: [logger, anonymous()],
      () => post_noted_visit(val, "The logger is missing"),
    )
    expect logger.delete("/stations/mill/visits/{today}").status() == 403
    expect post_noted_visit(logger, "").status() == 403
  })
}

test "only a hydrologist can tell who has a key" {
  set_time_limit(5m)
  two_worlds.run(with_server, worlds => {
    (logger, val) = (rated_mill(), volunteer("val"))
    _ = worlds.secretly(
      owner: hydrologist(),
      outsiders: [logger, val, anonymous()],
      () => hydrologist().post("/keys", `{"name":"Wes Hidden","role":"volunteer"}`),
    )
  })
}
