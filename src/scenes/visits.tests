// Posting and withdrawing visits, and each station's latest one.
import json
import tasks
import server/scenarios { TestClient, kill, start }
import /src/main { with_server }
import ./helpers {
  add_station, column, hydrologist, noon, one_pm, post_heights, post_marks, post_noted_visit,
  post_visit, put_set_aside, read_mill, steady_creek, undo_set_aside, volunteer,
}

with scenarios

test "a visit can be sent again, but can't overwrite another" {
  with_server(() => {
    _ = add_station("mill")
    val = volunteer("val")
    expect post_visit(val, noon, "0.4").status() == 201
    expect post_visit(val, noon, "0.4").status() == 200
    expect post_visit(val, noon, "0.5").status() == 409
    expect post_visit(volunteer("wes"), noon, "0.4").status() == 409
    expect post_visit(val, "2027-03-02T00:00:00Z", "0.4").status() == 400
    expect post_visit(hydrologist(), one_pm, "0.6").status() == 201

    listed = val.get("/stations/mill/visits")
    expect column(listed, "visits", "ruler_m") == "0.400 0.600"
    expect column(listed, "visits", "observer") == `"val" "hana"`
  })
}

test "a visit keeps its note, and another note is another visit" {
  with_server(() => {
    _ = add_station("mill")
    val = volunteer("val")
    expect post_noted_visit(val, "Ice on the ruler").status() == 201
    expect post_noted_visit(val, "No ice").status() == 409
    expect post_noted_visit(volunteer("val"), "Ice on the ruler").status() == 409
    expect val.get("/stations/mill/visits").text_at("visits.0.note") == "Ice on the ruler"
  })
}

test "when two volunteers post a visit for the same time, just one is saved" {
  with_server(() => {
    _ = add_station("mill")
    clients = [volunteer("val"), volunteer("wes")]
    statuses = simulate(only: [], () => {
      tasks.map_index(2, i => post_visit(clients[i], noon, "0.4").status())
    })

    expect statuses.has(409)
    winner = statuses.find(201) else panic("neither was saved")
    expect hydrologist().get("/stations/mill/visits").text_at("visits.0.observer")
      == ["val", "wes"][winner]
  })
}

test "visits are for people, and only the observer or a hydrologist withdraws one" {
  with_server(() => {
    (logger, val, wes) = (add_station("mill"), volunteer("val"), volunteer("wes"))
    expect post_visit(logger, noon, "0.4").status() == 403
    expect logger.get("/stations/mill/visits").status() == 403
    expect read_mill("visits").status() == 401

    path = "/stations/mill/visits/{noon}"
    for withdrawer in [val, hydrologist()] {
      expect post_visit(val, noon, "0.4").status() == 201
      expect wes.delete(path).status() == 403 and logger.delete(path).status() == 403
      expect withdrawer.delete(path).status() == 204
      expect withdrawer.delete(path).status() == 404
    }
  })
}

// Returns a station's latest visit as JSON, once it has checked that both routes give this
// volunteer and a hydrologist the last entry in the station's list of visits.
pub fn latest_visit(reader: TestClient, id: Str = "mill") -> Text {
  listed = reader.get("/stations/{id}/visits")
  count = listed.int_at("visits.size")
  last: Text = if count == 0 { "null" } else { listed.json_at("visits.{count - 1}") }
  for client in [reader, hydrologist()] {
    all = client.get("/stations")
    at = column(all, "stations", "id").words().list().find("\"{id}\"") else panic("it isn't listed")
    expect all.json_at("stations.{at}.latest_visit") == last
    expect client.get("/stations/{id}").json_at("latest_visit") == last
  }

  last
}

// A visit's date, its correction and whether it's doubtful, and then any other fields.
pub fn summary(visit: Str, more: [Str] = []) -> Text {
  parsed = json.parse(visit)
  var shown: Text = parsed.at("at").text()[..10]
  for field in ["correction_m", "doubtful"] + more { shown += " {parsed.at(field).json()}" }
  shown
}

fn june_noon(day: Int) -> Text { "2026-06-{day.zero_pad(2)}T12:00:00Z" }

test "a station's latest visit follows its visits, settings, set-asides and heights" {
  with_server(() => {
    (logger, _) = (add_station("mill"), add_station("mill-2"))
    (north, south) = (volunteer("North crew"), volunteer("South crew"))
    post_marks(logger, steady_creek())

    // It starts as null, and isn't a setting.
    expect latest_visit(south) == "null" and latest_visit(south, "mill-2") == "null"
    expect hydrologist().put("/stations/mill", `{"name":"Mill","latest_visit":null}`).status()
      == 400

    // It's the one with the latest time, and not the last to be posted.
    leaves = `{"at":"2026-06-02T12:00:00Z","ruler_m":0.52,"note":"Leaves on the ruler"}`
    _ = north.post("/stations/mill/visits", leaves)
    _ = post_visit(south, june_noon(1), "0.51")
    expect latest_visit(south)
      == `{"at":"2026-06-02T12:00:00Z","ruler_m":0.520,"correction_m":0.020,"doubtful":false,`
        + `"checked":false,"logger_moved":false,"observer":"North crew","note":"Leaves on the ruler"}`
    expect latest_visit(south, "mill-2") == "null"

    // It may be doubtful, and a PUT's reply judges it by the settings that were just sent.
    _ = post_visit(north, june_noon(3), "0.7")
    expect summary(latest_visit(south)) == "2026-06-03 0.200 true"
    for (max_drift, is_doubtful) in [("0.18", false), ("0.179", true)] {
      reply = hydrologist().put("/stations/mill", `{"name":"Mill","max_drift_m":` + max_drift + "}")
      expect summary(reply.json_at("latest_visit")) == "2026-06-03 0.200 {is_doubtful}"
      expect reply.json_at("latest_visit") == latest_visit(south)
    }

    // It's still the latest while it can't be compared.
    _ = put_set_aside(hydrologist(), "2026-06-03T06:00:00Z", "2026-06-03T18:00:00Z")
    expect summary(latest_visit(south)) == "2026-06-03 null false"
    _ = undo_set_aside("2026-06-03T06:00:00Z")
    expect summary(latest_visit(south)) == "2026-06-03 0.200 true"

    // A late height gives it a correction.
    _ = post_visit(south, june_noon(6), "0.5", ["logger_moved"])
    expect summary(latest_visit(south), ["logger_moved"]) == "2026-06-06 null false true"
    _ = post_heights(logger, [("2026-06-06T12:00:00Z", "0.9")])
    at_mill = latest_visit(south)
    expect summary(at_mill) == "2026-06-06 -0.400 false"

    // Each station has its own, which outlasts a restart.
    checked = `{"at":"2026-06-07T12:00:00Z","ruler_m":0.3,"checked":true}`
    _ = north.post("/stations/mill-2/visits", checked)
    at_mill_2 = latest_visit(south, "mill-2")
    expect summary(at_mill_2, ["checked"]) == "2026-06-07 null false true"
    expect latest_visit(south) == at_mill
    kill()
    start([])
    expect latest_visit(south) == at_mill and latest_visit(south, "mill-2") == at_mill_2

    // A withdrawal brings back the visit before.
    for (withdrawn, left) in [
      (6, `2026-06-03 0.200 true "North crew"`),
      (3, `2026-06-02 0.020 false "North crew"`),
      (2, `2026-06-01 0.010 false "South crew"`),
    ] {
      _ = hydrologist().delete("/stations/mill/visits/{june_noon(withdrawn)}")
      expect summary(latest_visit(south), ["observer"]) == left
      expect latest_visit(south, "mill-2") == at_mill_2
    }

    _ = hydrologist().delete("/stations/mill/visits/{june_noon(1)}")
    expect latest_visit(south) == "null" and latest_visit(south, "mill-2") == at_mill_2
  })
}

test "a latest visit that's read as it's withdrawn is wholly from before that, or after" {
  with_server(() => {
    (logger, val) = (add_station("mill"), volunteer("val"))
    for (day, ruler) in [(1, "0.7"), (2, "0.52")] {
      at = june_noon(day)
      _ = post_heights(logger, [(at, "0.5")])
      _ = post_visit(val, at, ruler)
    }

    replies = simulate(only: [], () => tasks.map_index(3, i => match i {
      0 => val.get("/stations/mill")
      1 => hydrologist().put("/stations/mill", `{"name":"Mill"}`)
      else => val.delete("/stations/mill/visits/{june_noon(2)}")
    }))

    (before, after) = ("2026-06-02 0.020 false", "2026-06-01 0.200 true")
    for reply in replies[..2] {
      expect [before, after].has(summary(reply.json_at("latest_visit")))
    }

    expect summary(latest_visit(val)) == after
  })
}
