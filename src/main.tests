// These tests run the real server on a simulated network, disk and clock. The clock starts on
// 2027-03-01.
import json
import tasks
import time
import server/access_test { Customer }
import server/request_search
import server/scenarios { Reply, TestClient, anonymous, as_user, kill, power_loss, start, wait }
import server/two_worlds
import ./model { Creek, Mark, ModelDay, Tags }

with scenarios

const hydrologist_token = "a-long-token-for-tests"

fn with_server(scene: fn()) {
  scenarios.run(main, settings: ["HYDROLOGISTS=hana:{hydrologist_token}"], scene)
}

fn with_token(name: Str, token: Str) -> TestClient {
  as_user(name).with_header("authorization", "Bearer {token}")
}

fn hydrologist() -> TestClient { with_token("hana", hydrologist_token) }

test "a hydrologist sets up a station, which survives a crash" {
  with_server(() => {
    body = `{"name":"Mill Creek"}`
    expect anonymous().put("/stations/mill", body).status() == 401
    expect with_token("eve", "not-the-right-token").put("/stations/mill", body).status() == 401

    created = hydrologist().put("/stations/mill", body)
    expect created.status() == 201
    expect created.int_at("max_gap_minutes") == 120 and created.int_at("min_coverage_percent") == 90

    kill()
    start([])
    expect anonymous().get("/stations").text_at("stations.0.name") == "Mill Creek"
    expect hydrologist().put("/stations/mill", `{"name":"Mill Race"}`).status() == 200
    expect anonymous().get("/stations/mill").text_at("name") == "Mill Race"
    expect anonymous().get("/stations/pond").status() == 404
  })
}

test "a station's id is 1 to 64 lower-case letters, digits and hyphens" {
  with_server(() => {
    expect hydrologist().put("/stations/{"az-09-ok".repeat(8)}", `{"name":"a"}`).status() == 201
    for id in ["a".repeat(65), "Mill", "mill_2"] {
      expect hydrologist().put("/stations/{id}", `{"name":"a"}`).status() == 404
    }
  })
}

test "a station's settings have to make sense" {
  with_server(() => {
    for body in [
      `{"name":""}`,
      `{"name":"a","min_coverage_percent":0}`,
      `{"name":"a","max_gap_minutes":0}`,
      `{"name":"a","utc_offset_minutes":900}`,
      `{"name":"a","max_drift_m":0}`,
      `{"name":"a","max_drift_m":200.001}`,
      `{"name":"a","min_height_m":-100.001}`,
      `{"name":"a","max_height_m":100.001}`,
      `{"name":"a","min_height_m":100}`,
      `{"name":"a","min_height_m":2,"max_height_m":1}`,
    ] {
      expect hydrologist().put("/stations/mill", body).status() == 400
    }

    expect hydrologist().put("/stations/Mill%20Creek", `{"name":"a"}`).status() == 404
  })
}

fn issue_key(name: Str, body: Str) -> TestClient {
  with_token(name, hydrologist().post("/keys", body).text_at("token"))
}

fn first_key_id() -> Text { hydrologist().get("/keys").text_at("keys.0.id") }

fn volunteer(name: Str) -> TestClient {
  issue_key(name, json.object().put("name", name).put("role", "volunteer").finish())
}

// Sets up a station, and returns its logger.
fn add_station(id: Str, settings: Str = `{"name":"A creek"}`) -> TestClient {
  expect hydrologist().put("/stations/{id}", settings).status() == 201
  issue_key(id, json.object().put("name", id).put("role", "logger").put("station", id).finish())
}

test "a key's token is shown once, and works until it's revoked" {
  with_server(() => {
    issued = hydrologist().post("/keys", `{"name":"Val","role":"volunteer"}`)
    val = with_token("val", issued.text_at("token"))
    listed = hydrologist().get("/keys")
    expect listed.text_at("keys.0.name") == "Val" and not listed.contains(issued.text_at("token"))

    // 403 means that she's known, and isn't a hydrologist.
    expect val.get("/keys").status() == 403
    expect hydrologist().delete("/keys/{issued.text_at("id")}").status() == 204
    expect val.get("/keys").status() == 401
    expect hydrologist().delete("/keys/{issued.text_at("id")}").status() == 404
  })
}

test "only a hydrologist manages stations and keys" {
  with_server(() => {
    for client in [add_station("mill"), volunteer("val")] {
      id = first_key_id()
      expect client.put("/stations/mill", `{"name":"Mine"}`).status() == 403
      expect client.post("/keys", `{"name":"Eve","role":"volunteer"}`).status() == 403
      expect client.delete("/keys/{id}").status() == 403
    }
  })
}

test "a logger's key is for a station that exists" {
  with_server(() => {
    _ = add_station("mill")
    for body in [
      `{"name":"a","role":"logger"}`,
      `{"name":"a","role":"logger","station":"pond"}`,
      `{"name":"a","role":"volunteer","station":"mill"}`,
      `{"name":"a","role":"hydrologist"}`,
    ] {
      expect hydrologist().post("/keys", body).status() == 400
    }

    listed = hydrologist().get("/keys")
    id = listed.json_at("keys.0.id")
    expect listed.json_at("keys")
      == `[{"id":` + id + `,"name":"mill","role":"logger","station":"mill"}]`
  })
}

// Posts pairs of a time and a height to "mill", just as they're written.
fn post_heights(client: TestClient, heights: [(Text, Text)]) -> Reply {
  items = heights.map(((at, height)) => "\{\"at\":\"{at}\",\"height_m\":{height}}")
  client.post("/stations/mill/heights", "\{\"heights\":[{items.join(",")}]}")
}

fn read_mill(path: Str) -> Reply { anonymous().get("/stations/mill/{path}") }

const noon = "2026-06-01T12:00:00Z"
const one_pm = "2026-06-01T13:00:00Z"
const two_pm = "2026-06-01T14:00:00Z"

test "heights are listed in order of time, a page at a time" {
  with_server(() => {
    logger = add_station("mill")
    sent =
      post_heights(logger, [(two_pm, "0.3"), ("2026-06-01T05:00:00-07:00", "0.1"), (one_pm, "0.2")])
    expect sent.int_at("added") == 3

    first = read_mill("heights?limit=2")
    expect first.text_at("heights.0.at") == noon and first.json_at("heights.1.height_m") == "0.200"
    rest = read_mill("heights?limit=2&cursor={first.text_at("next")}")
    expect rest.text_at("heights.0.at") == two_pm and rest.json_at("next") == "null"
    expect read_mill("heights?from={one_pm}&to={one_pm}").int_at("heights.size") == 1
  })
}

test "a batch can be sent again, but can't overwrite a height" {
  with_server(() => {
    logger = add_station("mill")
    _ = post_heights(logger, [(noon, "0.1")])
    again = post_heights(logger, [(noon, "0.100"), (one_pm, "0.2")])
    expect again.int_at("added") == 1 and again.int_at("already_recorded") == 1

    expect post_heights(logger, [(two_pm, "0.3"), (noon, "0.5")]).status() == 409
    expect post_heights(logger, [(two_pm, "0.3"), (two_pm, "0.4")]).status() == 409
    expect read_mill("heights").int_at("heights.size") == 2
  })
}

test "a height from the future, or one that can't be real, isn't saved" {
  with_server(() => {
    logger = add_station("mill")
    expect post_heights(logger, [("2027-03-01T09:30:00Z", "0.1")]).status() == 200
    expect post_heights(logger, [("2027-03-01T10:30:00Z", "0.1")]).status() == 400
    expect post_heights(logger, [("1899-12-31T23:59:59Z", "0.1")]).status() == 400
    expect post_heights(logger, [("2026-06-01T12:00:00", "0.1")]).status() == 400
    expect post_heights(logger, [(noon, "-9999")]).int_at("skipped.size") == 1
    for bad in ["true", "false", "[0.5]", `{}`] {
      refused = post_heights(logger, [(one_pm, "0.1"), (noon, bad)])
      expect refused.status() == 400 and refused.text_at("field") == "heights[1].height_m"
    }

    expect post_heights(logger, [(noon, "true")]).text_at("message")
      == "heights[0].height_m: must be a number, a string or null"
    expect read_mill("heights").int_at("heights.size") == 1
    expect post_heights(logger, [(noon, `"0.5"`), (one_pm, "5e-1")]).int_at("added") == 2
  })
}

test "a height may be at each limit, and a time that's past one refuses its whole batch" {
  with_server(() => {
    logger = add_station("mill")
    for height in ["0", "-9999"] {
      expect post_heights(logger, [(noon, "0.1"), ("2027-03-01T10:01:00Z", height)]).status() == 400
    }

    expect post_heights(logger, [(one_pm, "100.001"), ("2026-06-01T05:00:00.5-07:00", "-100.001")])
        .json_at("skipped")
      == json.encode([one_pm, noon])

    limits: List<(Text, Text)> = [
      ("1900-01-01T00:00:00.9Z", "-100"),
      ("2027-03-01T10:00:00Z", "100"),
    ]
    expect post_heights(logger, limits).status() == 200
    listed = read_mill("heights")
    expect column(listed, "heights", "at") == `"1900-01-01T00:00:00Z" "2027-03-01T10:00:00Z"`
    expect column(listed, "heights", "height_m") == "-100.000 100.000"
  })
}

test "a logger posts only to its own station, and only a hydrologist removes heights" {
  with_server(() => {
    logger = add_station("mill")
    for other in [add_station("pond"), volunteer("val")] {
      expect post_heights(other, [(noon, "0.1")]).status() == 403
    }

    expect post_heights(hydrologist(), [(noon, "0.1"), (one_pm, "0.2"), (two_pm, "0.3")]).status()
      == 200
    path = "/stations/mill/heights?from={noon}&to={one_pm}"
    expect logger.delete(path).status() == 403
    expect hydrologist().delete("/stations/mill/heights").status() == 400
    expect hydrologist().delete(path).body == `{"removed":2,"more":false}`
    expect read_mill("heights").text_at("heights.0.at") == two_pm
  })
}

test "when two batches disagree about a height, just one is saved" {
  with_server(() => {
    logger = add_station("mill")
    heights = ["0.100", "0.200"]
    statuses = simulate(only: [], () => {
      tasks.map_index(2, i => post_heights(logger, [(noon, heights[i])]).status())
    })

    expect statuses.has(409)
    winner = statuses.find(200) else panic("neither was saved")
    expect read_mill("heights").json_at("heights.0.height_m") == heights[winner]
  })
}

test "whatever fails, a batch is saved whole or not at all, and an accepted one is kept" {
  with_server(() => {
    logger = add_station("mill")
    batch: List<(Text, Text)> = [(noon, "0.1"), (one_pm, "0.2")]
    reply = simulate(() => post_heights(logger, batch))
    saved = read_mill("heights").int_at("heights.size")
    expect saved == 2 or (saved == 0 and reply.end is not :status(200))
    expect post_heights(logger, batch).int_at("added") == 2 - saved
  })
}

// Gives "mill" a curve, from pairs of a height and a flow.
fn put_curve(client: TestClient, from: Str, points: [(Str, Str)]) -> Reply {
  items = points.map(((height, flow)) => "\{\"height_m\":{height},\"flow_m3s\":{flow}}")
  client.put("/stations/mill/curves/{from}", "\{\"points\":[{items.join(",")}]}")
}

const new_year = "2026-01-01T00:00:00Z"

// The flow is 1 at a meter, and rises steeply above that.
const bent: [(Str, Str); 3] = [("0", "0"), ("1", "1"), ("2", "9")]

test "a hydrologist adds, replaces and removes curves" {
  with_server(() => {
    logger = add_station("mill")
    expect put_curve(hydrologist(), noon, bent).status() == 201
    expect put_curve(hydrologist(), new_year, bent).status() == 201
    expect put_curve(hydrologist(), noon, [("0", "0"), ("1", "2.5")]).status() == 200

    listed = read_mill("curves")
    expect listed.text_at("curves.0.from") == new_year
    expect listed.json_at("curves.1.points.1") == `{"height_m":1.000,"flow_m3s":2.500000}`

    for other in [logger, volunteer("val")] {
      expect put_curve(other, noon, bent).status() == 403
      expect other.delete("/stations/mill/curves/{noon}").status() == 403
    }

    expect hydrologist().delete("/stations/mill/curves/{noon}").status() == 204
    expect hydrologist().delete("/stations/mill/curves/{noon}").status() == 404
    expect read_mill("curves").int_at("curves.size") == 1
  })
}

test "a table that isn't a curve is refused" {
  with_server(() => {
    expect put_curve(hydrologist(), noon, bent).status() == 404
    _ = add_station("mill")
    expect put_curve(hydrologist(), noon, []).status() == 400
    expect put_curve(hydrologist(), noon, [("1", "1")]).status() == 400
    expect put_curve(hydrologist(), noon, [("1", "1"), ("1", "2")]).status() == 400
    expect put_curve(hydrologist(), noon, [("2", "2"), ("1", "1")]).status() == 400
    expect put_curve(hydrologist(), noon, [("1", "2"), ("2", "1")]).status() == 400
    expect put_curve(hydrologist(), noon, [("1", "-1"), ("2", "1")]).status() == 400
    expect put_curve(hydrologist(), noon, [("1", "1"), ("2", "10000.000001")]).status() == 400
    expect put_curve(hydrologist(), "2200-01-01T00:00:00Z", bent).status() == 400

    // A flat stretch is allowed.
    flat = [("1", "10000"), ("2", "10000")]
    expect put_curve(hydrologist(), "2199-12-31T23:59:59Z", flat).status() == 201
  })
}

// Returns one field of each item of a list, as JSON, with spaces between.
fn column(reply: Reply, list: Str, field: Str) -> Text {
  List.filled_by(reply.int_at("{list}.size"), i => reply.json_at("{list}.{i}.{field}")).join(" ")
}

// Returns some fields of one item, as JSON, with spaces between.
fn row(reply: Reply, item: Str, fields: [Str]) -> Text {
  fields.map(field => reply.json_at("{item}.{field}")).join(" ")
}

test "each height uses the curve in force when it was measured, whenever that was posted" {
  with_server(() => {
    logger = add_station("mill")
    just_before = "2026-06-01T13:59:59Z"
    _ = post_heights(logger, [(noon, "1"), (one_pm, "1"), (just_before, "1"), (two_pm, "1")])
    expect column(read_mill("heights"), "heights", "flow_m3s") == "null null null null"

    // The newest curve is posted first, and the last one hasn't begun.
    _ = put_curve(hydrologist(), two_pm, [("0", "0"), ("2", "6")])
    _ = put_curve(hydrologist(), one_pm, bent)
    _ = put_curve(hydrologist(), "2100-01-01T00:00:00Z", [("0", "50"), ("2", "60")])
    listed = read_mill("heights")
    expect column(listed, "heights", "flow_m3s") == "null 1.000000 1.000000 3.000000"
    expect listed.text_at("heights.2.curve_from") == one_pm

    _ = hydrologist().delete("/stations/mill/curves/{two_pm}")
    expect column(read_mill("heights"), "heights", "flow_m3s") == "null 1.000000 1.000000 1.000000"
  })
}

test "a flow from beyond the curve is labeled as an estimate" {
  with_server(() => {
    _ = post_heights(add_station("mill"), [(noon, "-0.1"), (one_pm, "2"), (two_pm, "2.5")])
    _ = put_curve(hydrologist(), new_year, bent)
    listed = read_mill("heights")
    expect column(listed, "heights", "flow_m3s") == "0.000000 9.000000 13.000000"
    expect column(listed, "heights", "estimated") == "true false true"
  })
}

// Each of `flags` is sent as true.
fn post_visit(client: TestClient, at: Str, ruler: Str, flags: [Str] = []) -> Reply {
  more = flags.map(flag => ",\"{flag}\":true").join("")
  client.post("/stations/mill/visits", "\{\"at\":\"{at}\",\"ruler_m\":{ruler}{more}}")
}

test "a visit can be sent again, but can't overwrite another" {
  with_server(() => {
    _ = add_station("mill")
    val = volunteer("val")
    expect post_visit(val, noon, "0.4").status() == 201
    expect post_visit(val, noon, "0.4").status() == 200
    expect post_visit(val, noon, "0.5").status() == 409
    expect post_visit(volunteer("wes"), noon, "0.4").status() == 409
    expect post_visit(val, "2027-03-02T00:00:00Z", "0.4").status() == 400
    expect post_visit(hydrologist(), one_pm, "0.6").status() == 201

    listed = val.get("/stations/mill/visits")
    expect column(listed, "visits", "ruler_m") == "0.400 0.600"
    expect column(listed, "visits", "observer") == `"val" "hana"`
  })
}

test "a visit keeps its note, and another note is another visit" {
  with_server(() => {
    _ = add_station("mill")
    val = volunteer("val")
    expect post_noted_visit(val, "Ice on the ruler").status() == 201
    expect post_noted_visit(val, "No ice").status() == 409
    expect post_noted_visit(volunteer("val"), "Ice on the ruler").status() == 409
    expect val.get("/stations/mill/visits").text_at("visits.0.note") == "Ice on the ruler"
  })
}

test "when two volunteers post a visit for the same time, just one is saved" {
  with_server(() => {
    _ = add_station("mill")
    clients = [volunteer("val"), volunteer("wes")]
    statuses = simulate(only: [], () => {
      tasks.map_index(2, i => post_visit(clients[i], noon, "0.4").status())
    })

    expect statuses.has(409)
    winner = statuses.find(201) else panic("neither was saved")
    expect hydrologist().get("/stations/mill/visits").text_at("visits.0.observer")
      == ["val", "wes"][winner]
  })
}

test "visits are for people, and only the observer or a hydrologist withdraws one" {
  with_server(() => {
    (logger, val, wes) = (add_station("mill"), volunteer("val"), volunteer("wes"))
    expect post_visit(logger, noon, "0.4").status() == 403
    expect logger.get("/stations/mill/visits").status() == 403
    expect read_mill("visits").status() == 401

    path = "/stations/mill/visits/{noon}"
    for withdrawer in [val, hydrologist()] {
      expect post_visit(val, noon, "0.4").status() == 201
      expect wes.delete(path).status() == 403 and logger.delete(path).status() == 403
      expect withdrawer.delete(path).status() == 204
      expect withdrawer.delete(path).status() == 404
    }
  })
}

test "drift is spread between visits, even if the heights arrive after them" {
  with_server(() => {
    (logger, val) = (add_station("mill"), volunteer("val"))
    _ = put_curve(hydrologist(), new_year, bent)
    expect post_visit(val, noon, "0.5").json_at("correction_m") == "null"
    _ = post_visit(val, two_pm, "0.7", ["checked"])

    // The logger wasn't recording at this visit, so it says nothing about drift.
    _ = post_visit(val, "2026-06-05T00:00:00Z", "1.5")
    _ = post_heights(logger, [
      (noon, "0.5"),
      (one_pm, "0.5"),
      (two_pm, "0.5"),
      ("2026-06-01T15:00:00Z", "1.9"),
    ])
    expect column(val.get("/stations/mill/visits"), "visits", "correction_m") == "0.000 0.200 null"

    listed = read_mill("heights")
    expect column(listed, "heights", "correction_m") == "0.000 0.100 0.200 0.200"
    expect column(listed, "heights", "flow_m3s") == "0.500000 0.600000 0.700000 9.800000"
    expect column(listed, "heights", "provisional") == "false false false true"

    // It's the corrected height that is beyond the curve.
    expect column(listed, "heights", "estimated") == "false false false true"

    _ = val.delete("/stations/mill/visits/{two_pm}")
    expect column(read_mill("heights"), "heights", "correction_m") == "0.000 0.000 0.000 0.000"
  })
}

test "a logger's move is confined by a visit at or beyond the height on each side of it" {
  // The logger is moved between its heights at minutes 600 and 615.
  (before, after) = (each(600, 590), each(615, 625))
  with_server(() => {
    marks = marks_every(15, 1440, minute => if minute <= 600 { 500 } else { 800 })
    post_marks(rated_mill(), marks)
    for minute in [0, before, after, 1440] {
      expect post_visit(hydrologist(), minute_text(minute), "0.5", ["checked"]).status() == 201
    }

    listed = read_mill("heights")
    for i, mark in marks {
      if not (before < mark.minute < after) {
        expect units_at(listed, "heights.{i}.flow_m3s") == 500_000
      }
    }
  })
}

test "a station's record doesn't use another's heights or curves" {
  with_server(() => {
    _ = add_station("mill")
    for neighbor in ["mil", "mill-2"] {
      body = `{"heights":[{"at":"2026-06-01T12:01:00Z","height_m":1}]}`
      _ = add_station(neighbor).post("/stations/{neighbor}/heights", body)
    }

    _ = put_curve(hydrologist(), new_year, bent)
    expect post_visit(hydrologist(), noon, "0.5").json_at("correction_m") == "null"
    expect read_mill("heights?from={noon}").int_at("heights.size") == 0
    expect anonymous().get("/stations/mil/heights").json_at("heights.0.flow_m3s") == "null"
  })
}

test "a removal takes only its own station's rows, and only those asked for" {
  with_server(() => {
    (logger, at) = (add_station("mill"), "2026-06-05T12:00:30Z")
    post_neighbors()
    _ = post_heights(logger, [(noon, "0.1"), (one_pm, "0.2"), (two_pm, "0.3")])
    expect hydrologist().delete("/stations/mill/curves/{at}").status() == 404
    expect hydrologist().delete("/stations/mill/visits/{at}").status() == 404
    expect read_mill("curves").int_at("curves.size") == 0
    expect hydrologist().get("/stations/mill/visits").int_at("visits.size") == 0

    expect hydrologist().delete("/stations/mill/heights?from={two_pm}&to={noon}").status() == 400
    _ = hydrologist().delete("/stations/mill/heights?from={one_pm}&to={one_pm}")
    expect column(read_mill("heights"), "heights", "height_m") == "0.100 0.300"

    // A removed height can be posted again, with another value.
    expect post_heights(logger, [(one_pm, "0.25")]).int_at("added") == 1
    everything = "from=1900-01-01T00:00:00Z&to=2199-12-31T23:59:59Z"
    expect hydrologist().delete("/stations/mill/heights?{everything}").int_at("removed") == 3
    for id in ["mil", "mill-2"] {
      expect anonymous().get("/stations/{id}/heights").int_at("heights.size") == 3
    }
  })
}

// A height for each of `count` hours from the start of a day in UTC, unless `mm_at` gives none.
fn hourly(date: Str, count: Int, mm_at: fn(Int) -> Int?) -> List<Mark> {
  midnight = time.parse("{date}T00:00:00Z") else panic("that isn't a date")
  first = (midnight.seconds() - minute_zero) / 60
  var marks = List<Mark>()
  for hour in 0..count {
    if mm_at(hour) is some(mm) { marks.push(Mark { minute: first + 60 * hour, mm }) }
  }

  marks
}

// Sets up "mill" with the curve `bent`, and returns its logger.
fn rated_mill(settings: Str = `{"name":"Mill Creek"}`) -> TestClient {
  logger = add_station("mill", settings)
  _ = put_curve(hydrologist(), "2000-01-01T00:00:00Z", bent)
  logger
}

test "heights are converted before they're averaged" {
  with_server(() => {
    // The mean height is 1 meter, whose flow is only 1.
    post_marks(rated_mill(), hourly("2026-06-01", 25, hour => if hour % 2 == 0 { 0 } else { 2000 }))

    expect read_mill("days").json_at("days.0")
      == `{"date":"2026-06-01","mean_m3s":4.500000,`
        + `"min_m3s":0.000000,"max_m3s":9.000000,"measured_volume_m3":388800.0,`
        + `"coverage_percent":100.00,"well_covered":true,"estimated":false,"provisional":true,`
        + `"filled":false,"filled_volume_m3":0.0,"total_volume_m3":388800.0,"total_mean_m3s":4.500000}`
  })
}

test "days begin at the station's midnight, and one with no heights has no flow" {
  with_server(() => {
    logger = rated_mill(`{"name":"Mill Creek","utc_offset_minutes":-360}`)
    expect read_mill("days").int_at("days.size") == 0

    post_marks(logger, hourly("2026-06-01", 31, hour => if hour == 0 { 2500 } else { 1000 }))

    expect column(read_mill("days"), "days", "date") == `"2026-05-31" "2026-06-01" "2026-06-02"`
    listed = read_mill("days?from=2026-05-30&to=2026-06-01")
    expect column(listed, "days", "mean_m3s") == "null 2.000000 1.000000"
    expect column(listed, "days", "coverage_percent") == "0.00 25.00 100.00"
    expect column(listed, "days", "well_covered") == "false false true"
    expect column(listed, "days", "estimated") == "false true false"

    expect read_mill("days?from=2026-07-01").int_at("days.size") == 0
    expect read_mill("days?from=2026-06-02&to=2026-06-01").status() == 400
    expect read_mill("days?to=2200-01-01").status() == 400
    expect anonymous().get("/stations/pond/days").status() == 404
  })
}

test "heights and visits outlast their keys, their curve, new settings and a power failure" {
  with_server(() => {
    (logger, val) = (rated_mill(), volunteer("val"))
    _ = post_heights(logger, [(noon, "0.1"), (one_pm, "0.2")])
    _ = post_visit(val, noon, "0.4", ["checked"])
    for _ in 0..2 {
      id = first_key_id()
      expect hydrologist().delete("/keys/{id}").status() == 204
    }

    expect hydrologist().delete("/stations/mill/curves/2000-01-01T00:00:00Z").status() == 204
    expect hydrologist().put("/stations/mill", `{"name":"Mill Race"}`).status() == 200
    power_loss()
    start([])
    expect column(read_mill("heights"), "heights", "height_m") == "0.100 0.200"
    expect column(read_mill("heights"), "heights", "correction_m") == "0.300 0.300"
    expect column(hydrologist().get("/stations/mill/visits"), "visits", "observer") == `"val"`
    expect post_heights(logger, [(two_pm, "0.3")]).status() == 401
    expect post_visit(val, one_pm, "0.4").status() == 401
  })
}

test "a station's new settings replace all of the old, and apply to its whole record" {
  with_server(() => {
    old_settings =
      `{"name":"a","utc_offset_minutes":60,"max_gap_minutes":59,"min_coverage_percent":1,`
        + `"max_drift_m":200,"min_height_m":0,"max_height_m":1}`
    post_marks(rated_mill(old_settings), hourly("2026-06-01", 7, _ => 1000))
    expect column(read_mill("days"), "days", "coverage_percent") == "0.00"

    expect hydrologist().put("/stations/mill", `{"name":"b"}`).body
      == `{"id":"mill","name":"b","utc_offset_minutes":0,"max_gap_minutes":120,`
        + `"min_coverage_percent":90,"max_drift_m":0.100,"min_height_m":-100.000,"max_height_m":100.000,`
        + `"latest_visit":null}`
    expect column(read_mill("days"), "days", "coverage_percent") == "25.00"
    expect column(read_mill("days"), "days", "well_covered") == "false"
  })
}

test "a stretch of just the longest gap counts, even with one second of it in the day" {
  with_server(() => {
    _ = post_heights(rated_mill(), [
      ("2026-05-31T22:00:01Z", "1"),
      ("2026-06-01T00:00:01Z", "1"),
      ("2026-06-01T23:59:59Z", "1"),
      ("2026-06-02T01:59:59Z", "1"),
    ])
    expect column(read_mill("days"), "days", "measured_volume_m3") == "7199.0 2.0 7199.0"
  })
}

test "a day's lowest or highest flow is labeled even if it's a lone reading beyond the curve" {
  (mm, extreme, flow) = each((-100, "min_m3s", "0.000000"), (2500, "max_m3s", "13.000000"))
  with_server(() => {
    post_marks(rated_mill(), hourly("2026-06-01", 5, hour => [1000, 1000, none, none, mm][hour]))
    day = read_mill("days")
    expect column(day, "days", "mean_m3s") == "1.000000" and column(day, "days", extreme) == flow
    expect column(day, "days", "estimated") == "true"
  })
}

test "a day with too little coverage never sets a low-flow record" {
  with_server(() => {
    logger = rated_mill()

    // A week at one meter is followed by a day on which the creek looks dry, for just 20 hours.
    post_marks(logger, hourly("2026-08-01", 7 * 24, hour => if hour == 30 { 2100 } else { 1000 }))
    post_marks(logger, hourly("2026-08-08", 21, _ => 0))
    lows = read_mill("low-flows?limit=1")
    expect column(lows, "driest_days", "from") == `"2026-08-07"`
    expect lows.json_at("driest_weeks")
      == `[{"from":"2026-08-01","to":"2026-08-07",`
        + `"mean_m3s":1.049405,"estimated":true,"provisional":true,"filled":false}]`
    expect read_mill("low-flows?from=2026-08-02").int_at("driest_weeks.size") == 0

    // The rest of that day arrives.
    post_marks(logger, hourly("2026-08-08", 24, _ => 0))
    later = read_mill("low-flows?limit=1")
    expect column(later, "driest_days", "from") == `"2026-08-08"`
    expect column(later, "driest_weeks", "from") == `"2026-08-02"`
  })
}

test "a season's volume is the water that was measured in it" {
  with_server(() => {
    logger = rated_mill()
    expect read_mill("seasons").int_at("seasons.size") == 0
    post_marks(logger, hourly("2026-05-31", 73, hour => if hour == 0 { 2500 } else { 1000 }))

    four = read_mill("seasons?to=2026-09-01")
    expect column(four, "seasons", "from") == `"2026-03-01" "2026-06-01" "2026-09-01"`
    expect column(four, "seasons", "measured_volume_m3") == "108000.0 172800.0 null"
    expect column(four, "seasons", "coverage_percent") == "1.08 2.17 0.00"
    expect column(four, "seasons", "estimated") == "true false false"

    expect read_mill("seasons?start=10-01").json_at("seasons")
      == `[{"from":"2025-10-01","to":"2026-09-30",`
        + `"measured_volume_m3":280800.0,"mean_m3s":1.083333,"coverage_percent":0.82,"estimated":true,"provisional":true,`
        + `"filled":false,"filled_volume_m3":0.0,"total_volume_m3":null,"total_mean_m3s":null,"days_missing":362}]`
    expect read_mill("seasons?start=02-29").status() == 400
  })
}

test "a storm's peak is its highest reading, whichever dates are asked for" {
  with_server(() => {
    post_marks(
      rated_mill(),
      hourly("2026-11-01", 10 * 24, hour => match hour {
        47 => 2500
        48..=60 => 1500
        230 => 2000
        else => 1000
      }),
    )

    listed = read_mill("peaks")
    expect column(listed, "peaks", "at") == `"2026-11-02T23:00:00Z" "2026-11-10T14:00:00Z"`
    expect column(listed, "peaks", "flow_m3s") == "13.000000 9.000000"
    expect column(listed, "peaks", "estimated") == "true false"
    expect column(listed, "peaks", "near_gap") == "false true"
    expect column(read_mill("peaks?limit=1"), "peaks", "flow_m3s") == "13.000000"
    expect column(read_mill("peaks?storm_days=8"), "peaks", "flow_m3s") == "13.000000"

    // The first storm's tail is on this day, and isn't a peak.
    expect column(read_mill("peaks?from=2026-11-03"), "peaks", "flow_m3s") == "9.000000"
  })
}

test "an outage doesn't make a second storm of the first one's tail" {
  with_server(() => {
    // The creek peaks on the 2nd and then only falls. The logger is out on the 4th and the 5th.
    post_marks(
      rated_mill(),
      hourly("2026-11-01", 8 * 24, hour => match hour {
        0..=23 => 200
        72..=119 => none
        else => 1024 - hour
      }),
    )

    expect column(read_mill("peaks"), "peaks", "at") == `"2026-11-02T00:00:00Z"`
    expect read_mill("peaks?from=2026-11-05").int_at("peaks.size") == 0
  })
}

test "a record that begins steady or falling doesn't begin with a peak" {
  steady_hours = each(1, 30)
  with_server(() => {
    marks = hourly("2026-11-01", 4 * 24, hour => if hour < steady_hours { 1000 } else { 900 })
    post_marks(rated_mill(), marks)

    expect column(read_mill("peaks"), "peaks", "at") == ""
  })
}

test "a flood that rose during an outage is a peak, even with just one height" {
  with_server(() => {
    _ = post_heights(rated_mill(), [
      ("2026-01-01T00:00:00Z", "0.2"),
      ("2026-11-10T00:00:00Z", "2"),
      ("2026-11-20T00:00:00Z", "0.2"),
    ])
    listed = read_mill("peaks?from=2026-11-10")
    expect column(listed, "peaks", "flow_m3s") == "9.000000"
    expect column(listed, "peaks", "near_gap") == "true"
  })
}

test "exceedance counts the well covered days" {
  with_server(() => {
    logger = rated_mill()
    expect read_mill("exceedance?flow=1").body
      == `{"days_counted":0,"days_left_out":0,"days_estimated":0,"days_filled":0,"by_percent":[],"by_flow":[]}`

    post_marks(logger, hourly("2026-06-01", 25, _ => 500))
    post_marks(logger, hourly("2026-06-03", 25, _ => 2500))
    post_marks(logger, hourly("2026-06-05", 25, _ => 1000))
    post_marks(logger, hourly("2026-06-07", 12, _ => 0))
    found = read_mill("exceedance?percent=10&percent=50&percent=100&flow=1&flow=20")
    expect found.int_at("days_counted") == 3 and found.int_at("days_left_out") == 4
    expect found.int_at("days_estimated") == 1
    expect column(found, "by_percent", "flow_m3s") == "13.000000 1.000000 0.500000"
    expect column(found, "by_percent", "estimated") == "true false false"
    expect column(found, "by_flow", "percent") == "66.66 0.00"
    expect read_mill("exceedance").int_at("by_percent.size") == 15
    expect read_mill("exceedance?percent=0").status() == 400
  })
}

test "the reports have the defaults that README.md gives, and use the station's own coverage" {
  with_server(() => {
    // One height each noon covers just half of the first day. The creek repeats every eight days.
    logger = rated_mill(`{"name":"a","max_gap_minutes":1440,"min_coverage_percent":50}`)
    pattern = [900, 100, 800, 100, 100, 700, 100, 100]
    post_marks(logger, hourly("2026-06-01", 96 * 24, hour => {
      if hour % 24 == 12 { pattern[hour / 24 % 8] } else { none }
    }))

    lows = read_mill("low-flows")
    expect lows.int_at("driest_days.size") == 10 and lows.int_at("driest_weeks.size") == 10
    expect read_mill("low-flows?to=2026-06-07").int_at("driest_weeks.size") == 1
    expect read_mill("peaks").int_at("peaks.size") == 10
    expect column(read_mill("peaks?from=2026-06-09&to=2026-06-16"), "peaks", "flow_m3s")
      == "0.900000 0.700000"
    expect column(read_mill("exceedance"), "by_percent", "percent")
      == "1 2 5 10 20 30 40 50 60 70 80 90 95 98 99"
  })
}

// Tests count minutes and days from 2026-06-01T00:00Z, which is this many seconds after 1970.
const minute_zero = 1_780_272_000

fn minute_text(minute: Int) -> Text {
  "{Moment.from_seconds(minute_zero + 60 * minute)}".replace(".000Z", "Z")
}

fn meters_text(mm: Int) -> Text { (F64(mm) / 1e3).to_fixed(3) }

fn flow_text(ml: Int) -> Text { (F64(ml) / 1e6).to_fixed(6) }

// Posts the visits first and the heights newest first, since the order mustn't matter.
fn post_creek(creek: Creek) {
  settings = json.object()
    .put("name", "Mill Creek")
    .put("utc_offset_minutes", creek.utc_offset)
    .put("max_gap_minutes", creek.max_gap)
    .put("min_coverage_percent", creek.min_coverage)
    .put("max_drift_m", F64(creek.max_drift) / 1e3)
    .finish()
  logger = add_station("mill", settings)
  for visit in creek.visits {
    flags = ["checked"].filter(_ => visit.is_checked) + ["logger_moved"].filter(_ => visit.is_move)
    expect visit_mill(visit.minute, visit.mm, flags).status() == 201
  }

  fills = creek.fills.map((day, ml) => (day, flow_text(ml)))
  expect post_fills(fills.map(it => (it.0, it.1[..]))).status() == 200
  for (from, to) in creek.set_asides { expect set_aside(from, to).status() == 201 }
  post_marks(logger, creek.heights.reversed())
  for table in creek.tables {
    points = table.points.map(((mm, flow)) => (meters_text(mm), flow_text(flow)))
    reply =
      put_curve(hydrologist(), minute_text(table.from), points.map(it => (it.0[..], it.1[..])))
    expect reply.status() == 201
  }
}

// Stations whose rows are stored on each side of "mill"'s, and mustn't reach its reports.
fn post_neighbors() {
  for id in ["mil", "mill-2"] {
    (logger, path, at) = (add_station(id), "/stations/{id}", "2026-06-05T12:00:30Z")
    curve = `{"points":[{"height_m":0,"flow_m3s":50},{"height_m":1,"flow_m3s":60}]}`
    expect hydrologist().put("{path}/curves/{at}", curve).status() == 201
    expect hydrologist().post("{path}/visits", "\{\"at\":\"{at}\",\"ruler_m\":9}").status() == 201
    ice = `{"to":"2026-06-30T00:00:00Z","reason":"Ice"}`
    expect hydrologist().put("{path}/set-asides/2026-05-15T00:00:00Z", ice).status() == 201
    fills = fills_body([(-40, "70"), (4, "70"), (40, "70")])
    expect hydrologist().post("{path}/fills", fills).status() == 200
    for time in ["2026-05-01T00:00:00Z", at, "2026-07-01T00:00:00Z"] {
      body = "\{\"heights\":[\{\"at\":\"{time}\",\"height_m\":5}]}"
      expect logger.post("{path}/heights", body).status() == 200
    }
  }
}

// The program rounds a day's mean and a week's, each by up to half a unit.
fn is_flow(reply: Reply, path: Str, expected: F64) -> Bool {
  is_near(reply, path, expected, 1.02e-6)
}

fn is_near(reply: Reply, path: Str, expected: F64, tolerance: F64) -> Bool {
  reply.json_at(path).to_float() is some(found) and (found - expected).abs() <= tolerance
}

// Returns a figure in its smallest unit, which is milliliters a second or millimeters, or none for
// a null.
fn units_at(reply: Reply, path: Str) -> Int? { reply.json_at(path).replace(".", "").to_int() }

fn tags_at(reply: Reply, path: Str) -> Tags {
  Tags {
    is_estimate: reply.json_at("{path}.estimated") == "true",
    is_provisional: reply.json_at("{path}.provisional") == "true",
  }
}

fn date_text(day: Int) -> Text { minute_text(day * 1440)[..10] }

fn dates_text(first: Int, last: Int) -> Text { "from={date_text(first)}&to={date_text(last)}" }

fn expect_totals(reply: Reply, path: Str, within: [ModelDay]) {
  expect reply.json_at("{path}.filled") == "{within.any(day => day.filled_minutes > 0)}"
  filled = within.sum(day => day.filled_cubic_meters)
  expect is_near(reply, "{path}.filled_volume_m3", filled, 0.051)
  totals = within.filter_map(day => day.total())
  if totals.size < within.size {
    expect reply.json_at("{path}.total_volume_m3") == "null"
    expect reply.json_at("{path}.total_mean_m3s") == "null"
  } else {
    expect is_near(reply, "{path}.total_volume_m3", totals.sum(), 0.051)
    expect is_flow(reply, "{path}.total_mean_m3s", totals.sum() / F64(86_400 * within.size))
  }
}

// Returns the mean that's served for each day that counts. Ties are decided by those, so the other
// reports are compared with them exactly.
fn expect_days(creek: Creek, days: [ModelDay]) -> List<Int?> {
  listed = read_mill("days?{dates_text(0, days.size - 1)}")
  expect listed.int_at("days.size") == days.size
  for i, day in days {
    expect listed.text_at("days.{i}.date") == date_text(i)
    expect is_near(listed, "days.{i}.coverage_percent", F64(day.minutes) / 14.4, 0.01)
    expect listed.json_at("days.{i}.well_covered") == "{creek.counts(day)}"
    expect units_at(listed, "days.{i}.min_m3s") == day.lowest?.flow
    expect units_at(listed, "days.{i}.max_m3s") == day.highest?.flow
    expect tags_at(listed, "days.{i}")
      == model.merged([day.tags, day.lowest?.tags else Tags {}, day.highest?.tags else Tags {}])
    expect_totals(listed, "days.{i}", [day])
    if day.minutes == 0 {
      expect listed.json_at("days.{i}.mean_m3s") == "null"
      expect listed.json_at("days.{i}.measured_volume_m3") == "null"
    } else {
      expect is_flow(listed, "days.{i}.mean_m3s", day.mean())
      expect is_near(listed, "days.{i}.measured_volume_m3", day.cubic_meters, 0.051)
    }
  }

  List.filled_by(days.size, i => if creek.counts(days[i]) {
    units_at(listed, "days.{i}.mean_m3s")
  } else {
    none
  })
}

// The dates asked for only touch these three seasons.
fn expect_seasons(days: [ModelDay]) {
  listed = read_mill("seasons?{dates_text(2, 10)}&start=06-02&start=06-06&start=06-11&start=06-13")
  expect listed.int_at("seasons.size") == 3
  for i, (first, last) in [(1, 4), (5, 9), (10, 11)] {
    (path, within) = ("seasons.{i}", days[first..last + 1])
    (minutes, volume) = (within.sum(day => day.minutes), within.sum(day => day.cubic_meters))
    expect listed.text_at("{path}.from") == date_text(first)
    expect listed.text_at("{path}.to") == date_text(last)
    expect is_near(listed, "{path}.coverage_percent", F64(minutes) / F64(within.size) / 14.4, 0.01)
    expect tags_at(listed, path) == model.merged(within.map(day => day.tags))
    expect_totals(listed, path, within)
    expect listed.int_at("{path}.days_missing") == within.count(day => day.total() is none)
    if minutes == 0 {
      expect listed.json_at("{path}.measured_volume_m3") == "null"
    } else {
      expect is_near(listed, "{path}.measured_volume_m3", volume, 0.051)
      expect is_flow(listed, "{path}.mean_m3s", volume / F64(60 * minutes))
    }
  }
}

fn expect_low_flows(creek: Creek, days: [ModelDay], measured: [Int?]) {
  shown = read_mill("days?{dates_text(0, days.size - 1)}")
  means = List.filled_by(days.size, i => {
    measured[i].map(mean => max(mean, units_at(shown, "days.{i}.total_mean_m3s") else mean))
  })

  listed = read_mill("low-flows?{dates_text(0, days.size - 1)}&limit=100")
  for (list, length) in [("driest_days", 1), ("driest_weeks", 7)] {
    starts = model.driest(means, length)
    expect listed.int_at("{list}.size") == starts.size
    for i, start in starts {
      (path, within) = ("{list}.{i}", days[start..start + length])
      expect listed.text_at("{path}.from") == date_text(start)
      expect listed.text_at("{path}.to") == date_text(start + length - 1)
      expect is_flow(
        listed,
        "{path}.mean_m3s",
        within.sum(day => day.low_flow_mean()) / F64(length),
      )
      expect listed.json_at("{path}.filled")
        == "{means[start..start + length] != measured[start..start + length]}"
      expect tags_at(listed, path) == model.merged(within.map(day => day.tags))
    }

    if creek.spell_means(days, length).first() is some(record) {
      expect is_flow(listed, "{list}.0.mean_m3s", record)
    }
  }
}

fn expect_exceedance(days: [ModelDay], measured: [Int?], uses_fills: Bool) {
  listed = read_mill("days?{dates_text(0, days.size - 1)}")
  var means = copy measured, filled = List<Int?>()
  for i, day in days {
    if uses_fills and day.filled_minutes > 0 {
      means[i] = units_at(listed, "days.{i}.total_mean_m3s")
      filled.push(means[i])
    }
  }

  (percents, counted) = ([1, 25, 50, 90, 100], means.filter_map(mean => mean))
  levels = percents.map(it => "&percent={it}") + counted.map(ml => "&flow={flow_text(ml)}")
  found =
    read_mill("exceedance?{dates_text(0, days.size - 1)}&filled={uses_fills}{levels.join("")}")
  tags = List.filled_by(days.size, i => (means[i], days[i].tags))
  expect found.int_at("days_counted") == counted.size
  expect found.int_at("days_left_out") == days.size - counted.size
  expect found.int_at("days_estimated") == tags.count(it => it.0 is not none and it.1.is_estimate)
  expect found.int_at("days_filled") == filled.size
  for i, level in counted {
    expect found.int_at("by_flow.{i}.days") == counted.count(mean => mean >= level)
  }

  for i, percent in percents {
    reached =
      counted.filter(level => counted.count(mean => mean >= level) * 100 >= percent * counted.size)
    flow = reached.max() else break
    expect units_at(found, "by_percent.{i}.flow_m3s") == flow
    expect found.json_at("by_percent.{i}.filled") == "{filled.has(flow)}"
    expect tags_at(found, "by_percent.{i}")
      == model.merged(tags.filter(it => it.0 == flow).map(it => it.1))
  }
}

fn expect_peaks(creek: Creek, days: [ModelDay], storm_days: Int) {
  listed = read_mill("peaks?{dates_text(1, days.size - 2)}&storm_days={storm_days}")
  peaks = creek.peaks(1, days.size - 2, storm_days)
  expect listed.int_at("peaks.size") == peaks.size
  for i, peak in peaks {
    is_near_gap = days[peak.day - 1..peak.day + 2].any(day => day.minutes < 1440)
    expect listed.text_at("peaks.{i}.at") == minute_text(peak.minute)
    expect units_at(listed, "peaks.{i}.flow_m3s") == peak.flow
    expect listed.json_at("peaks.{i}.near_gap") == "{is_near_gap}"
    expect tags_at(listed, "peaks.{i}") == peak.tags
  }
}

fn expect_visits(creek: Creek) {
  listed = hydrologist().get("/stations/mill/visits")
  for i, finding in creek.findings() {
    expect units_at(listed, "visits.{i}.correction_m") == finding.error
    expect listed.json_at("visits.{i}.doubtful") == "{finding.is_doubtful}"
  }

  latest = latest_visit(hydrologist())
  if creek.findings().max_by(it => it.minute) is some(last) {
    correction = last.error.map(mm => meters_text(mm)) else "null"
    expect summary(latest) == "{minute_text(last.minute)[..10]} {correction} {last.is_doubtful}"
  } else {
    expect latest == "null"
  }
}

// With no dates, a report runs from the station's first day with a height or a fill to its last.
fn expect_default_dates(creek: Creek) {
  logged = creek.heights.map(mark => (mark.minute + creek.utc_offset).floor_div(1440))
  on = (logged + creek.fills.keys()).sorted()
  listed = read_mill("days")
  expect listed.text_at("days.0.date") == date_text(on[0])
  expect listed.int_at("days.size") == on[on.size - 1] - on[0] + 1
}

test "the reports agree with a plain model" (seed: u64) {
  set_time_limit(120s)
  posted = model.make_creek(seed)
  creek = posted.without_set_asides()
  days = creek.days()
  with_server(() => {
    post_neighbors()
    post_creek(posted)
    expect_visits(creek)
    means = expect_days(creek, days)
    expect_seasons(days)
    expect_low_flows(creek, days, means)
    for uses_fills in [false, true] { expect_exceedance(days, means, uses_fills) }
    for storm_days in 1..=3 { expect_peaks(creek, days, storm_days) }
    expect_default_dates(posted)
  })
}

// A logger that reports after some hours, with a height in tenths of a meter.
type HoursLater = Int where 1 <= it <= 150
type Tenths = Int where 0 <= it <= 9
type PatchyRecord = List<(HoursLater, Tenths)> where it.size <= 12
type StormDays = Int where 1 <= it <= 3

test "whatever outages there are, each peak is a rise, and no clear rise is missed" (
  steps: PatchyRecord,
  curve_hour: HoursLater,
  from_hour: HoursLater,
  storm_days: StormDays,
) {
  set_time_limit(120s)
  marks = List.filled_by(steps.size, i => Mark {
    minute: 60 * steps[..i + 1].sum(step => step.0),
    mm: 100 * steps[i].1,
  })

  with_server(() => {
    post_neighbors()
    post_marks(add_station("mill"), marks)
    _ = put_curve(hydrologist(), minute_text(60 * curve_hour), bent)
    first_day = from_hour / 24
    peaks = read_mill("peaks?from={date_text(first_day)}&storm_days={storm_days}&limit=100")
    listed = List.filled_by(peaks.int_at("peaks.size"), i => peaks.text_at("peaks.{i}.at"))

    rated = marks.filter(mark => mark.minute >= 60 * curve_hour)
    for i, mark in rated {
      is_rise = i > 0 and rated[i - 1].mm < mark.mm
      near = rated.filter(it => (it.minute / 1440 - mark.minute / 1440).abs() <= storm_days)
      is_clear = near.all(it => it == mark or it.mm < mark.mm) and mark.minute / 1440 >= first_day
      if listed.has(minute_text(mark.minute)) {
        expect is_rise
      } else {
        expect not (is_rise and is_clear)
      }
    }
  })
}

// Sets up "mill" with a curve on which the flow equals the height, and returns its logger.
fn plain_mill(settings: Str = `{"name":"Mill Creek"}`) -> TestClient {
  logger = add_station("mill", settings)
  _ = put_curve(hydrologist(), new_year, [("0", "0"), ("10", "10")])
  logger
}

// Posts well-formed heights, which have to be accepted.
fn post_marks(logger: TestClient, marks: [Mark]) {
  heights = marks.map(mark => (minute_text(mark.minute), meters_text(mark.mm)))
  expect post_heights(logger, heights).status() == 200
}

// The minutes at which the 3rd, the 5th and the 11th of June begin.
const june_3 = 2880
const june_5 = 5760
const june_11 = 14_400

// Half a meter every 15 minutes, from the start of the 1st through the start of the 5th.
fn steady_creek() -> List<Mark> { marks_every(15, june_5, _ => 500) }

fn visit_mill(minute: Int, mm: Int, flags: [Str] = []) -> Reply {
  post_visit(hydrologist(), minute_text(minute), meters_text(mm), flags)
}

fn withdraw_visit(minute: Int) {
  expect hydrologist().delete("/stations/mill/visits/{minute_text(minute)}").status() == 204
}

fn visits_column(field: Str) -> Text {
  column(hydrologist().get("/stations/mill/visits"), "visits", field)
}

// The report on the days through June 4.
fn four_days() -> Reply { read_mill("days?to=2026-06-04") }

// Returns one field of each of "mill"'s heights, as JSON.
fn of_heights(field: Str) -> List<Text> {
  json.parse(read_mill("heights").body).at("heights").items().map(it => it.at(field).json())
}

fn expect_steady_flows() {
  expect of_heights("flow_m3s") == List.filled(385, Text("0.500000"))
  expect read_mill("low-flows").json_at("driest_days.0.mean_m3s") == "0.500000"
  expect read_mill("peaks").int_at("peaks.size") == 0
}

test "a mistyped ruler reading is doubtful, and changes no flow" {
  are_heights_first = each(true, false)
  with_server(() => {
    logger = plain_mill()
    if are_heights_first { post_marks(logger, steady_creek()) }
    for (minute, mm) in [(0, 500), (june_3, 50), (june_5, 500)] { _ = visit_mill(minute, mm) }
    if not are_heights_first { post_marks(logger, steady_creek()) }

    for _ in 0..2 {
      expect column(four_days(), "days", "mean_m3s") == "0.500000 0.500000 0.500000 0.500000"
      expect_steady_flows()
      expect not of_heights("provisional").has("true")
      expect visits_column("correction_m") == "0.000 -0.450 0.000"
      expect visits_column("doubtful") == "false true false"
      kill()
      start([])
    }
  })
}

test "a doubtful visit is confirmed by withdrawing it, and posting it again as checked" {
  with_server(() => {
    post_marks(plain_mill(), steady_creek())
    for minute in [0, june_5] { _ = visit_mill(minute, 500) }
    for status in [201, 200] {
      slip = visit_mill(june_3, 50)
      expect slip.status() == status and slip.json_at("doubtful") == "true"
    }

    expect visit_mill(june_3, 50, ["checked"]).status() == 409
    withdraw_visit(june_3)
    expect visit_mill(june_3, 50, ["checked"]).json_at("doubtful") == "false"
    expect visit_mill(june_3, 50).status() == 409
    expect visits_column("checked") == "false true false"
    expect visits_column("doubtful") == "false false true"
    expect column(four_days(), "days", "mean_m3s") == "0.387484 0.162484 0.050000 0.050000"
    expect column(four_days(), "days", "provisional") == "false false true true"
  })
}

test "a station's max_drift_m says which of its visits are doubtful" {
  with_server(() => {
    post_marks(plain_mill(), steady_creek())
    for (minute, mm) in [(0, 600), (june_3, 700), (june_5, 801)] { _ = visit_mill(minute, mm) }
    expect visits_column("doubtful") == "false false true"
    expect column(four_days(), "days", "mean_m3s").ends_with(" 0.700000")
    expect column(four_days(), "days", "provisional") == "false false true true"

    _ = hydrologist().put("/stations/mill", `{"name":"Mill Creek","max_drift_m":0.101}`)
    expect visits_column("doubtful") == "false false false"
    expect column(four_days(), "days", "mean_m3s").ends_with(" 0.775740")
    expect column(four_days(), "days", "provisional") == "false false false false"
  })
}

// Honest readings are from 0.5 to 0.55 m, so a slip is over 0.1 m from any of them.
type HonestMm = Int where 500 <= it <= 550
type SlipMm = Int where -100_000 <= it <= 100_000 and not (400 <= it <= 650)
type HonestVisits = List<(HoursLater, HonestMm)> where it.size <= 4
type Slips = List<(HoursLater, SlipMm)> where it.size <= 4

test "whichever ruler readings are far off, the record is as if they'd never been made" (
  honest: HonestVisits,
  slips: Slips,
) {
  set_time_limit(120s)
  with_server(() => {
    post_marks(plain_mill(), steady_creek())
    for (hour, mm) in honest { _ = visit_mill(30 * hour, mm) }
    paths = ["low-flows", "days", "peaks", "heights"]
    before = paths.map(path => read_mill(path).body)
    for (hour, mm) in slips { _ = visit_mill(30 * hour - 20, mm) }
    for i, path in paths { expect read_mill(path).body == before[i] }
  })
}

// A height every `step` minutes, from the start of the 1st through the minute `last`.
fn marks_every(step: Int, last: Int, mm_at: fn(Int) -> Int) -> List<Mark> {
  List.filled_by(last / step + 1, i => Mark { minute: step * i, mm: mm_at(step * i) })
}

test "a true ruler reading in a storm isn't taken for drift, even if it's checked" {
  is_checked = each(false, true)
  with_server(() => {
    storm =
      marks_every(60, june_11, minute => if 780 <= minute - june_5 <= 1080 { 500 } else { 100 })
    post_marks(plain_mill(), storm)
    for minute in [0, june_11] { _ = visit_mill(minute, 100) }
    _ = visit_mill(june_5 + 750, 210, ["checked"].filter(_ => is_checked))

    lows = read_mill("low-flows")
    expect lows.json_at("driest_days.0.mean_m3s") == "0.100000"
    expect lows.text_at("driest_days.0.from") == "2026-06-01"
    expect column(read_mill("seasons"), "seasons", "measured_volume_m3") == "95040.0"
    expect visits_column("correction_m") == "0.000 null 0.000"
    expect visits_column("doubtful") == "false false false"
    expect not of_heights("provisional").has("true")
  })
}

test "between heights that differ by over 0.03 m, only a visit at the time of one is compared" {
  with_server(() => {
    heights = [(720, 500), (780, 530), (840, 561), (900, 530)]
    post_marks(plain_mill(), heights.map(((minute, mm)) => Mark { minute, mm }))
    for (minute, mm) in [(750, 520), (780, 540), (870, 550)] { _ = visit_mill(minute, mm) }
    _ = post_visit(hydrologist(), "2026-06-01T13:00:01Z", "0.54")
    expect visits_column("correction_m") == "0.005 0.010 null null"

    _ = set_aside(840, 840)
    expect visits_column("correction_m") == "0.005 0.010 0.010 0.020"
  })
}

test "a moved logger changes no flow, if a visit says that it was moved" {
  with_server(() => {
    marks = marks_every(15, june_5, minute => if minute < june_3 + 735 { 500 } else { 800 })
    post_marks(plain_mill(), marks)
    for minute in [0, june_3 + 725, june_5] { _ = visit_mill(minute, 500) }
    expect visit_mill(june_3 + 730, 500, ["logger_moved"]).status() == 201
    expect visits_column("correction_m") == "0.000 0.000 -0.300 -0.300"
    expect visits_column("doubtful") == "false false false false"
    expect visits_column("logger_moved") == "false false true false"
    expect_steady_flows()
    expect not of_heights("provisional").has("true")
    expect column(four_days(), "days", "coverage_percent") == "100.00 100.00 100.00 100.00"
    expect visit_mill(june_3 + 730, 500).status() == 409

    // The heights before the move no longer have a visit on each side.
    withdraw_visit(june_3 + 725)
    expect_steady_flows()
    expect of_heights("provisional")
      == steady_creek().map(mark => "{0 < mark.minute <= june_3 + 720}")
  })
}

test "an hourly logger's move is corrected by a visit just before it and one just after" {
  with_server(() => {
    marks = marks_every(60, june_11, minute => if minute < june_5 + 780 { 500 } else { 200 })
    post_marks(plain_mill(), marks)
    for minute in [0, june_5 + 725] { _ = visit_mill(minute, 500) }
    _ = visit_mill(june_5 + 730, 500, ["logger_moved"])

    expect read_mill("low-flows").json_at("driest_days.0.mean_m3s") == "0.500000"
    expect visits_column("correction_m") == "0.000 0.000 0.300"
    expect visits_column("doubtful") == "false false false"
    expect of_heights("flow_m3s") == List.filled(marks.size, Text("0.500000"))
    expect of_heights("provisional") == marks.map(mark => "{mark.minute >= june_5 + 780}")
  })
}

test "in a gap, the nearest height stands in if it's within 60 minutes" {
  with_server(() => {
    post_marks(plain_mill(), [Mark { minute: 0, mm: 500 }, Mark { minute: 360, mm: 800 }])
    for (at, ruler) in [
      ("01:00:00", "0.51"),
      ("01:00:01", "0.51"),
      ("04:59:59", "0.82"),
      ("05:00:00", "0.82"),
    ] {
      _ = post_visit(hydrologist(), "2026-06-01T{at}Z", ruler)
    }

    expect visits_column("correction_m") == "0.010 null null 0.020"
  })
}

// The logger is moved some minutes after the last move, to where it reads this many centimeters.
type MinutesLater = Int where 1 <= it <= 200
type Centimeters = Int where 0 <= it <= 300
type Moves = List<(MinutesLater, Centimeters)> where it.size <= 5
type VisitTimes = List<MinutesLater> where it.size <= 5

test "however a logger is moved, a steady creek has a steady flow" (
  steps: Moves,
  visit_steps: VisitTimes,
) {
  set_time_limit(120s)
  moves = List.filled_by(steps.size, i => Mark {
    minute: steps[..i + 1].sum(step => step.0),
    mm: 10 * steps[i].1,
  })

  with_server(() => {
    marks = marks_every(15, june_5, at => moves.last_where(move => move.minute <= at)?.mm else 500)
    post_marks(plain_mill(), marks)
    for move in moves {
      expect visit_mill(move.minute, 500, ["logger_moved"]).status() == 201
    }

    for i in 0..visit_steps.size { _ = visit_mill(visit_steps[..i + 1].sum(), 500) }
    expect_steady_flows()
    expect not visits_column("doubtful").contains("true")
    expect column(four_days(), "days", "coverage_percent") == "100.00 100.00 100.00 100.00"
  })
}

type LoggingMinutes = Int where 1 <= it <= 60

test "if a logger reports at least hourly, a move at any time is corrected" (
  step: LoggingMinutes,
  moved: MinutesLater,
  moved_to: Centimeters,
  max_gap: MinutesLater,
) {
  set_time_limit(120s)

  // It reads 0.02 m low at first, so the visit before the move matters too.
  marks = List.filled_by(moved / step + 2, i => Mark {
    minute: step * i,
    mm: if step * i < moved { 480 } else { 10 * moved_to },
  })

  with_server(() => {
    post_marks(plain_mill("\{\"name\":\"a\",\"max_gap_minutes\":{max_gap}}"), marks)
    _ = visit_mill(moved - 1, 500)
    _ = visit_mill(moved, 500, ["logger_moved"])
    expect of_heights("flow_m3s") == List.filled(marks.size, Text("0.500000"))
  })
}

const up_to_3_m = `{"name":"Mill Creek","min_height_m":0,"max_height_m":3}`

test "a logger's -9999 doesn't cost the rest of its batch" {
  with_server(() => {
    expect post_heights(add_station("mill"), [(noon, "0.5"), (one_pm, "-9999")]).body
      == `{"added":1,"already_recorded":0,"skipped":["2026-06-01T13:00:00Z"]}`
  })
}

test "heights outside a station's range are skipped, and a conflict still refuses its batch" {
  with_server(() => {
    logger = plain_mill(up_to_3_m)
    batch: List<(Text, Text)> = [
      (minute_text(0), "0.5"),
      (minute_text(15), "-9999"),
      (minute_text(30), "-99.9"),
      (minute_text(45), "3"),
    ]
    skipped = `"skipped":["2026-06-01T00:15:00Z","2026-06-01T00:30:00Z"]}`
    expect post_heights(logger, batch).body == `{"added":2,"already_recorded":0,` + skipped
    expect post_heights(logger, batch).body == `{"added":0,"already_recorded":2,` + skipped
    expect post_heights(logger, [
      (minute_text(0), "0.6"),
      (minute_text(60), "-9999"),
      (minute_text(75), "0.5"),
    ]).status() == 409
    expect of_heights("height_m") == ["0.500", "3.000"]
  })
}

// Gives each height a time, an hour apart from the start of the 1st.
fn on_the_hour(heights: [Str]) -> List<(Text, Text)> {
  List.filled_by(heights.size, hour => (minute_text(60 * hour), Text(heights[hour])))
}

const from_10_cm_to_3_m = `{"name":"Mill Creek","min_height_m":0.1,"max_height_m":3}`

test "an unreadable height is skipped, and an over-precise one is rounded if it's in range" {
  with_server(() => {
    logger = plain_mill(from_10_cm_to_3_m)
    batch = on_the_hour([
      "0.5",
      `"NAN"`,
      "null",
      "0.5004",
      "0.5005",
      "0.30000000000000004",
      "3.0004",
      "0.0996",
    ])
    skipped = `"skipped":` + json.encode([1, 2, 6, 7].map(hour => minute_text(60 * hour))) + "}"
    expect post_heights(logger, batch).body == `{"added":4,"already_recorded":0,` + skipped
    saved = of_heights("height_m")
    expect saved == ["0.500", "0.500", "0.501", "0.300"]

    kill()
    start([])
    expect of_heights("height_m") == saved
    expect post_heights(logger, batch).body == `{"added":0,"already_recorded":4,` + skipped
    expect post_heights(logger, on_the_hour(["0.4996"])).int_at("already_recorded") == 1
    expect post_heights(logger, on_the_hour(["0.5005"])).status() == 409
    expect post_heights(logger, on_the_hour(["null"])).json_at("skipped")
      == `["2026-06-01T00:00:00Z"]`
    expect of_heights("height_m") == saved
  })
}

test "a half is rounded away from zero, and any other fault still refuses its batch" {
  with_server(() => {
    logger = plain_mill()
    batch = on_the_hour(["-0.0005", "-0.0004", "0.50049999999999999999", `"0.5005"`])
    expect post_heights(logger, batch).status() == 200

    no_height =
      `{"heights":[{"at":"2026-06-01T04:00:00Z","height_m":0.5},{"at":"2026-06-01T05:00:00Z"}]}`
    expect logger.post("/stations/mill/heights", no_height).status() == 400
    bad_time: List<(Text, Text)> = [
      ("2026-06-01T04:00:00Z", "0.5"),
      ("2199-01-01T00:00:00Z", `"NAN"`),
    ]
    expect post_heights(logger, bad_time).status() == 400
    expect of_heights("height_m") == ["-0.001", "0.000", "0.500", "0.501"]
  })
}

test "a height with a huge negative exponent is skipped if it's out of range, or saved as 0" {
  (settings, saved, skipped) = each(
    (from_10_cm_to_3_m, "0.500", `["2026-06-01T00:01:40Z"]`),
    (`{"name":"Mill Creek"}`, "0.500 0.000", "[]"),
  )
  with_server(() => {
    batch: List<(Text, Text)> = [
      ("2026-06-01T00:00:02Z", "0.5"),
      ("2026-06-01T00:01:40Z", "1e-1000000000000000"),
    ]
    reply = post_heights(plain_mill(settings), batch)
    expect reply.status() == 200 and reply.int_at("added") == saved.words().count()
    expect reply.json_at("skipped") == skipped and of_heights("height_m").join(" ") == saved
  })
}

test "a ruler reading, a curve or a setting takes three decimals at most" {
  with_server(() => {
    _ = plain_mill()
    expect post_visit(hydrologist(), noon, "0.5004").status() == 400
    expect put_curve(hydrologist(), noon, [("0", "0"), ("0.5004", "1")]).status() == 400
    for setting in ["min_height_m", "max_height_m", "max_drift_m"] {
      expect hydrologist().put("/stations/mill", "\{\"name\":\"a\",\"{setting}\":0.5004}").status()
        == 400
    }
  })
}

test "a new range leaves saved heights alone, and is for heights before their correction" {
  with_server(() => {
    logger = plain_mill()
    _ = post_heights(logger, [(minute_text(0), "-99.9"), (minute_text(15), "1")])
    _ = visit_mill(15, 5000, ["checked"])
    expect hydrologist().put("/stations/mill", up_to_3_m).status() == 200
    again = post_heights(logger, [
      (minute_text(0), "-99.9"),
      (minute_text(30), "-3"),
      (minute_text(45), "2"),
    ])
    expect again.int_at("skipped.size") == 2 and again.int_at("already_recorded") == 0
    expect of_heights("height_m") == ["-99.900", "1.000", "2.000"]
    expect of_heights("flow_m3s") == ["0.000000", "5.000000", "6.000000"]
  })
}

test "a batch that's posted as the range changes is judged by just one range" {
  with_server(() => {
    logger = plain_mill()
    replies = simulate(only: [], () => tasks.map_index(2, i => {
      if i == 0 {
        hydrologist().put("/stations/mill", up_to_3_m)
      } else {
        post_heights(logger, [
          (minute_text(0), "4"),
          (minute_text(15), "1"),
          (minute_text(30), "4"),
        ])
      }
    }))

    expect replies.all(reply => reply.status() == 200)
    was_narrowed = replies[1].int_at("skipped.size") == 2
    expect of_heights("height_m").join(" ")
      == if was_narrowed { "1.000" } else { "4.000 1.000 4.000" }
  })
}

// Ranges end at half meters, and rounding turns at half millimeters. So a number is drawn at one of
// those, or just off it.
type HalfMeters = Int where -4 <= it <= 4
type HalfMillimeters = Int where -3 <= it <= 3
type Sign = Int where -1 <= it <= 1
type Place = Int where 4 <= it <= 18
type WholeDigits = Int where 0 <= it <= 19
type Spelling = bare | quoted | padded

data Number {
  halves: HalfMeters,
  half_mms: HalfMillimeters,
  nudge: Sign,
  nudge_place: Place,
  whole_digits: WholeDigits,  // An exponent makes up for where this puts the point.
  spelling: Spelling,
}

// Exact values are counted in the 18th decimal place of a meter.
const exact_mm = 1_000_000_000_000_000

fn Number.exact(self) -> Int {
  (1000 * @halves + @half_mms) * (exact_mm / 2) + @nudge * Int(10).pow(18 - @nudge_place)
}

fn Number.as_json(self) -> Text {
  digits = @exact().abs().zero_pad(19)
  (whole, fraction) = (digits[..@whole_digits], digits[@whole_digits..])
  (sign, exponent) = (if @exact() < 0 { "-" } else { "+" }, 1 - @whole_digits)
  bare = "{sign.trim_prefix("+")}{whole.to_int() else 0}.{fraction}0e{exponent}"
  match @spelling {
    :bare => bare.trim_suffix("e0")
    :quoted => json.quote(bare.trim_suffix("e0"))
    :padded => json.quote("{sign}{whole}.{fraction}E{exponent.zero_pad(25)}")
  }
}

// What a logger sends, for one of a few times. A tiny number's exponent has that many digits.
type Minute = Int where 0 <= it <= 9
type CodeNumber = Int where 0 <= it < error_codes.size
type ExponentDigits = Int where 1 <= it <= 40

type Sent =
  | height(HalfMeters)
  | number(Number)
  | tiny(Sign, ExponentDigits)
  | code(CodeNumber)
  | garbled(Text, Text)

type SentBatch = List<(Minute, Sent)> where it.size <= 6
type SentBatches = List<SentBatch> where it.size <= 3

// Some aren't numbers, some have too many digits to be a height, and the last two are just past the
// widest range that's drawn.
const error_codes = [
  "null",
  `"NAN"`,
  `"-INF"`,
  `""`,
  `"\ud800"`,
  "-9999",
  "-99.9",
  "99.9999",
  "-6999.12345",
  "9.9e37",
  "-3.4028235E38",
  "1e9999999999999999999",
  "1e999",
  `"-9999"`,
  "2.0000000000000000001",
  "-2.001",
]

fn Sent.as_json(self) -> Text {
  match self {
    :height(halves) => meters_text(500 * halves)
    :number(number) => number.as_json()
    :tiny(sign, digits) => "{sign}e-{"9".repeat(digits)}"
    :code(i) => error_codes[i]
    :garbled(start, end) => json.quote("{start}?{end}")
  }
}

// Returns none for what isn't a height. For a tiny number, only its side of zero matters.
fn Sent.exact(self) -> Int? {
  match self {
    :height(halves) => 500 * halves * exact_mm
    :number(number) => number.exact()
    :tiny(sign, _) => Int(sign)
    :code(_) | :garbled(_, _) => none
  }
}

test "whatever a batch has, just its heights in range are saved, unless two disagree" (
  a: HalfMeters,
  b: HalfMeters,
  batches: SentBatches,
) {
  set_time_limit(120s)
  (low, high) = (500 * min(a, b), 500 * max(a, b))
  settings =
    "\{\"name\":\"a\",\"min_height_m\":{meters_text(low)},\"max_height_m\":{meters_text(high)}}"
  with_server(() => {
    if low == high {
      expect hydrologist().put("/stations/mill", settings).status() == 400
      return
    }

    logger = add_station("mill", settings)
    var saved = Map<Int, Int>()
    for batch in batches {
      var heights = List<(Text, Text)>()
      var skipped = List<Text>()
      var after = copy saved
      var disagree = false
      for (minute, sent) in batch {
        heights.push((minute_text(minute), sent.as_json()))
        if sent.exact() is some(exact) and low * exact_mm <= exact <= high * exact_mm {
          mm = (exact + exact.sign() * exact_mm / 2) / exact_mm
          if after.get_or_insert(minute, mm) != mm { disagree = true }
        } else {
          skipped.push(minute_text(minute))
        }
      }

      reply = post_heights(logger, heights)
      expect reply.status() == if disagree { 409 } else { 200 }
      if not disagree {
        added = after.size - saved.size
        expect reply.int_at("added") == added and reply.json_at("skipped") == json.encode(skipped)
        expect reply.int_at("already_recorded") == batch.size - added - skipped.size
        saved = after
      }

      expect of_heights("height_m")
        == saved.keys().sorted().map(minute => meters_text(saved[minute]))
    }
  })
}

const flow_fields = ["mean_m3s", "min_m3s", "max_m3s"]

fn listed_peaks() -> Text {
  listed = read_mill("peaks")
  "{column(listed, "peaks", "flow_m3s")} at {column(listed, "peaks", "at")}"
}

test "a flood that arrives at midnight is the highest flow of the day before" {
  with_server(() => {
    post_marks(plain_mill(), hourly("2026-06-01", 49, hour => if hour < 24 { 500 } else { 9000 }))
    expect row(read_mill("days"), "days.0", flow_fields) == "0.677083 0.500000 9.000000"
    expect listed_peaks() == `9.000000 at "2026-06-02T00:00:00Z"`
  })
}

test "rounding doesn't take the mean above the highest on a day with one second covered" {
  with_server(() => {
    // The flow at midnight is 0.50000028, and the mean of the next second is 0.50000014.
    _ = post_heights(plain_mill(), [
      ("2026-06-01T23:00:01Z", "0.501"),
      ("2026-06-02T00:00:01Z", "0.5"),
    ])
    expect row(read_mill("days"), "days.1", flow_fields) == "0.500000 0.500000 0.500000"
  })
}

test "the flow at midnight counts for both days, unless it's in a gap, and is never a peak" {
  with_server(() => {
    post_marks(
      plain_mill(),
      List.filled_by(48, hour => {
        Mark { minute: 60 * hour + 30, mm: if hour < 24 { 500 } else { 9000 } }
      }),
    )

    expect column(read_mill("days"), "days", "max_m3s") == "4.750000 9.000000"
    expect column(read_mill("days"), "days", "min_m3s") == "0.500000 4.750000"
    expect listed_peaks() == `9.000000 at "2026-06-02T00:30:00Z"`

    stretch = "from=2026-06-02T00:30:00Z&to=2026-06-02T01:30:00Z"
    expect hydrologist().delete("/stations/mill/heights?{stretch}").int_at("removed") == 2
    expect column(read_mill("days"), "days", "max_m3s") == "0.500000 9.000000"
    expect column(read_mill("days"), "days", "min_m3s") == "0.500000 9.000000"
  })
}

fn put_set_aside(client: TestClient, from: Str, to: Str, reason: Str = "Ice") -> Reply {
  body = json.object().put("to", to).put("reason", reason).finish()
  client.put("/stations/mill/set-asides/{from}", body)
}

fn undo_set_aside(from: Str) -> Reply { hydrologist().delete("/stations/mill/set-asides/{from}") }

test "a hydrologist adds, replaces and undoes set-asides, and anyone lists them" {
  with_server(() => {
    expect put_set_aside(hydrologist(), noon, noon).status() == 404
    expect read_mill("set-asides").status() == 404

    post_neighbors()
    (logger, end) = (add_station("mill"), "2199-12-31T23:59:59Z")
    expect put_set_aside(hydrologist(), two_pm, end).status() == 201
    expect put_set_aside(hydrologist(), noon, noon).status() == 201
    expect put_set_aside(hydrologist(), "2026-06-01T05:00:00-07:00", one_pm, "Silt").status() == 200
    for (client, status) in [(logger, 403), (volunteer("val"), 403), (anonymous(), 401)] {
      expect put_set_aside(client, noon, noon).status() == status
      expect client.delete("/stations/mill/set-asides/{noon}").status() == status
      expect client.get("/stations/mill/set-asides").json_at("set_asides")
        == `[{"from":"2026-06-01T12:00:00Z","to":"2026-06-01T13:00:00Z","reason":"Silt"},`
          + `{"from":"2026-06-01T14:00:00Z","to":"2199-12-31T23:59:59Z","reason":"Ice"}]`
    }

    expect undo_set_aside(one_pm).status() == 404
    for status in [204, 404] { expect undo_set_aside(noon).status() == status }
    expect column(read_mill("set-asides"), "set_asides", "reason") == `"Ice"`
  })
}

test "a set-aside needs a reason, and can't end before it begins" {
  with_server(() => {
    _ = add_station("mill")
    expect put_set_aside(hydrologist(), noon, "2026-06-01T11:59:59Z").status() == 400
    expect put_set_aside(hydrologist(), noon, "2200-01-01T00:00:00Z").status() == 400
    for reason in [Text(""), "é".repeat(1000) + "."] {
      expect put_set_aside(hydrologist(), noon, one_pm, reason).status() == 400
    }

    for body in [`{"to":"2026-06-01T13:00:00Z"}`, `{"reason":"Ice"}`] {
      expect hydrologist().put("/stations/mill/set-asides/{noon}", body).status() == 400
    }

    expect put_set_aside(hydrologist(), noon, one_pm, "é".repeat(1000)).status() == 201
  })
}

fn set_aside(from: Int, to: Int) -> Reply {
  put_set_aside(hydrologist(), minute_text(from), minute_text(to))
}

type FewMinutes = Int where 0 <= it <= 4
type Attempts = List<(Minute, FewMinutes)> where it.size <= 8

test "a set-aside is refused just if it shares an instant with one that it doesn't replace" (
  attempts: Attempts,
) {
  set_time_limit(120s)
  with_server(() => {
    _ = add_station("mill")
    var saved = Map<Int, Int>()
    for (from, length) in attempts {
      to = from + length
      is_shared = saved.any((first, last) => first != from and max(first, from) <= min(last, to))
      expect set_aside(from, to).status()
        == if is_shared { 409 } else if saved.has(from) { 200 } else { 201 }
      if not is_shared { saved[from] = to }
    }

    expect column(read_mill("set-asides"), "set_asides", "to")
      == saved.keys().sorted().map(from => json.quote(minute_text(saved[from]))).join(" ")
  })
}

test "when two set-asides that overlap are sent at once, just one is saved" {
  with_server(() => {
    _ = add_station("mill")
    statuses = simulate(only: [], () => tasks.map_index(2, i => set_aside(i, i + 1).status()))
    expect statuses.has(409)
    winner = statuses.find(201) else panic("neither was saved")
    expect column(read_mill("set-asides"), "set_asides", "from") == json.quote(minute_text(winner))
  })
}

// The logger is iced in from 06:15 on the 2nd through 17:45 on the 3rd.
const ice_from = 1815
const ice_to = 3945

fn iced_creek() -> List<Mark> {
  marks_every(15, june_5, minute => if ice_from <= minute <= ice_to { 0 } else { 500 })
}

const june_1_to_4 = "from=2026-06-01&to=2026-06-04"

fn driest_days(field: Str) -> Text {
  column(read_mill("low-flows?{june_1_to_4}"), "driest_days", field)
}

fn expect_ice_is_driest() {
  expect driest_days("from").starts_with(`"2026-06-02"`)
  expect driest_days("mean_m3s").starts_with("0.127604 ")
}

test "an iced stretch that's set aside is kept, and sets no record until that's undone" {
  with_server(() => {
    post_marks(plain_mill(), iced_creek())
    expect_ice_is_driest()
    paths = ["low-flows", "days", "seasons", "peaks", "exceedance", "heights"]
    before = paths.map(path => read_mill(path).body)

    expect set_aside(ice_from, ice_to).status() == 201
    expect of_heights("height_m") == iced_creek().map(mark => meters_text(mark.mm))
    expect of_heights("set_aside").count(it => it == "true") == 143
    for field in ["flow_m3s", "curve_from"] {
      expect of_heights(field).map(it => "{it == "null"}") == of_heights("set_aside")
    }

    expect column(four_days(), "days", "mean_m3s") == "0.500000 0.500000 0.500000 0.500000"
    expect column(four_days(), "days", "coverage_percent") == "100.00 25.00 25.00 100.00"
    expect driest_days("from") == `"2026-06-01" "2026-06-04"`
    expect driest_days("mean_m3s") == "0.500000 0.500000"

    expect undo_set_aside(minute_text(ice_from)).status() == 204
    for i, path in paths { expect read_mill(path).body == before[i] }
  })
}

test "a visit isn't compared with a height that's set aside" {
  with_server(() => {
    post_marks(plain_mill(), iced_creek())
    for minute in [0, june_5] { _ = visit_mill(minute, 500) }
    _ = visit_mill(june_3, 500, ["checked"])
    expect visits_column("correction_m") == "0.000 0.500 0.000"
    expect visits_column("doubtful") == "false false true"

    _ = set_aside(ice_from, ice_to)
    expect visits_column("correction_m") == "0.000 null 0.000"
    expect visits_column("doubtful") == "false false false"
    expect of_heights("flow_m3s")
      == iced_creek().map(mark => Text(if mark.mm == 0 { "null" } else { "0.500000" }))
    expect not of_heights("provisional").has("true")
  })
}

test "a spike that's set aside before it's posted is saved, and is bridged like a short gap" {
  spike = each(9000, 11_000)  // The second is beyond the curve.
  with_server(() => {
    (logger, at) = (plain_mill(), 2160)
    expect set_aside(at, at).status() == 201
    post_marks(logger, marks_every(15, june_5, minute => if minute == at { spike } else { 500 }))
    expect column(four_days(), "days", "coverage_percent") == "100.00 100.00 100.00 100.00"
    expect column(four_days(), "days", "max_m3s") == "0.500000 0.500000 0.500000 0.500000"
    expect read_mill("peaks").int_at("peaks.size") == 0
    expect not of_heights("estimated").has("true")

    expect post_heights(logger, [(minute_text(at), meters_text(spike))]).int_at("already_recorded")
      == 1
    expect post_heights(logger, [(minute_text(at), "0.5")]).status() == 409
    expect set_aside(at - 60, at).status() == 409
    expect put_set_aside(hydrologist(), minute_text(at - 60), "2026-06-02T11:59:59Z").status()
      == 201
  })
}

test "a peak rose from the last height that isn't set aside, however many set-asides lie between" {
  (first, between) = each((500, 9000), (3000, 0))
  with_server(() => {
    post_marks(
      plain_mill(),
      List.filled_by(11, day => Mark {
        minute: 1440 * day,
        mm: if day == 0 { first } else if day < 10 { between } else { 2000 },
      }),
    )

    for day in [1, 4, 7] { _ = set_aside(1440 * day, 1440 * (day + 2)) }
    for path in ["peaks", "peaks?from=2026-06-11"] {
      expect column(read_mill(path), "peaks", "flow_m3s")
        == if first < 2000 { "2.000000" } else { "" }
    }
  })
}

test "a visit uses a height that's a second outside a set-aside, up to 60 minutes away" {
  (at, correction) = each(
    ("2026-06-01T10:59:59Z", "null"),
    ("2026-06-01T11:00:00Z", "0.100"),
    ("2026-06-01T13:00:00Z", "0.100"),
    ("2026-06-01T13:00:01Z", "null"),
  )
  with_server(() => {
    logger = plain_mill(`{"name":"a","max_gap_minutes":1}`)
    (from, to) = ("2026-06-01T11:00:01Z", "2026-06-01T12:59:59Z")
    _ = post_heights(logger, [(at, "0.4"), (from, "0"), (noon, "0"), (to, "0")])
    _ = put_set_aside(hydrologist(), from, to)
    expect post_visit(hydrologist(), noon, "0.5").json_at("correction_m") == correction
  })
}

test "all of time can be set aside, and its heights still give the default dates" {
  with_server(() => {
    first = "1900-01-01T00:00:00Z"
    _ = post_heights(add_station("mill"), [(first, "1"), ("1900-01-02T00:00:00Z", "1")])
    _ = put_curve(hydrologist(), first, bent)
    expect column(read_mill("days"), "days", "max_m3s") == "1.000000 1.000000"
    _ = put_set_aside(hydrologist(), first, "2199-12-31T23:59:59Z")
    expect column(read_mill("days"), "days", "max_m3s") == "null null"
    expect post_visit(hydrologist(), first, "1").json_at("correction_m") == "null"
  })
}

// Each fill is a day, counted from 2026-06-01, and a flow, which is sent as it's written.
fn fills_body(fills: [(Int, Str)], basis: Str = "The next gauge") -> Text {
  items = fills.map(((day, flow)) => "\{\"date\":\"{date_text(day)}\",\"flow_m3s\":{flow}}")
  "\{\"basis\":{json.quote(basis)},\"fills\":[{items.join(",")}]}"
}

fn post_fills(fills: [(Int, Str)], basis: Str = "The next gauge") -> Reply {
  hydrologist().post("/stations/mill/fills", fills_body(fills, basis))
}

fn remove_fills(dates: Str) -> Reply { hydrologist().delete("/stations/mill/fills?{dates}") }

test "a hydrologist adds, replaces and removes fills, and anyone lists them" {
  with_server(() => {
    for reply in [post_fills([(0, "1")]), read_mill("fills"), remove_fills(june_1_to_4)] {
      expect reply.status() == 404
    }

    post_neighbors()
    logger = add_station("mill")
    expect post_fills([(2, "1.5"), (0, "0")], "Dry").body == `{"added":2,"replaced":0}`
    expect post_fills([(1, "1"), (2, "1")], "Rain").body == `{"added":1,"replaced":1}`
    for (client, status) in [(logger, 403), (volunteer("val"), 403), (anonymous(), 401)] {
      expect client.post("/stations/mill/fills", fills_body([(0, "1")])).status() == status
      expect client.delete("/stations/mill/fills?{june_1_to_4}").status() == status
      expect client.get("/stations/mill/fills").json_at("fills")
        == `[{"date":"2026-06-01","flow_m3s":0.000000,"basis":"Dry"},`
          + `{"date":"2026-06-02","flow_m3s":1.000000,"basis":"Rain"},`
          + `{"date":"2026-06-03","flow_m3s":1.000000,"basis":"Rain"}]`
    }

    for dates in ["", "from=2026-06-01", "to=2026-06-04", "from=2026-06-02&to=2026-06-01"] {
      expect remove_fills(dates).status() == 400
    }

    expect remove_fills("from=2026-06-02&to=2026-06-30").body == `{"removed":2}`
    expect remove_fills("from=2026-06-01&to=2026-06-01").body == `{"removed":1}`
    expect remove_fills("from=1900-01-01&to=2199-12-31").body == `{"removed":0}`
  })
}

test "any fault refuses a whole batch of fills" {
  with_server(() => {
    _ = add_station("mill")
    (future, past) = (63_036, -46_173)
    expect date_text(future) == "2199-01-01" and date_text(past) == "1899-12-31"
    faults = [(future, "1"), (past, "1"), (0, "1"), (1, "-1"), (1, "10000.000001"), (1, "null")]
    for fault in faults { expect post_fills([(0, "1"), fault]).status() == 400 }
    for size in [0, 2001] {
      expect post_fills([(0, "1")], "a".repeat(size)).status() == 400
    }

    expect hydrologist().post("/stations/mill/fills", `{"fills":[]}`).status() == 400

    many = List.filled_by(1001, i => (-i, "10000"))
    expect post_fills(many).status() == 400
    expect read_mill("fills").int_at("fills.size") == 0
    expect post_fills(many[..1000], "a".repeat(2000)).int_at("added") == 1000
  })
}

test "a day can be filled once it has ended at its station" {
  (offset, hours_left) = each((840, 1), (0, 15), (-720, 27))
  with_server(() => {
    _ = add_station("mill", "\{\"name\":\"a\",\"utc_offset_minutes\":{offset}}")
    march_1 = [(273, "1")]
    wait(1h * hours_left - 1m)
    expect post_fills(march_1).text_at("message") == "fills[0].date: hasn't ended at the station"
    wait(1m)
    expect post_fills(march_1).status() == 200
  })
}

test "when two batches of fills are sent at once, one replaces the other whole" {
  with_server(() => {
    _ = add_station("mill")
    flows = ["1.000000", "2.000000"]
    replaced = simulate(only: [], () => {
      tasks.map_index(2, i => post_fills([(0, flows[i]), (1, flows[i])]).int_at("replaced"))
    })

    expect replaced.has(0)
    last = flows[replaced.find(2) else panic("neither replaced the other")]
    expect column(read_mill("fills"), "fills", "flow_m3s") == "{last} {last}"
  })
}

test "whatever fails, fills are saved all together or not at all, and accepted ones are kept" {
  with_server(() => {
    _ = add_station("mill")
    reply = simulate(() => post_fills([(0, "1"), (1, "2")]))
    saved = read_mill("fills").int_at("fills.size")
    expect saved == 2 or (saved == 0 and reply.end is not :status(200))
  })
}

const total_fields = ["filled", "filled_volume_m3", "total_volume_m3", "total_mean_m3s"]

// Some fields of a season of June 1 through 4.
fn of_season(fields: [Str]) -> Text {
  listed = read_mill("seasons?{june_1_to_4}&start=06-01&start=06-05")
  fields.map(field => column(listed, "seasons", field)).join(" ")
}

const ice_fills: [(Int, Str); 3] = [(1, "2"), (2, "0.1"), (3, "9")]

test "fills finish a season, and make no peak or low-flow record of its poorly covered days" {
  with_server(() => {
    post_marks(plain_mill(), iced_creek())
    _ = set_aside(ice_from, ice_to)
    for day in [1, 2] {
      expect row(four_days(), "days.{day}", total_fields) == "false 0.0 null null"
    }

    expect of_season(total_fields) == "false 0.0 null null"
    expect of_season(["measured_volume_m3", "days_missing"]) == "108000.0 2"
    lows = read_mill("low-flows?{june_1_to_4}").body

    expect post_fills(ice_fills).int_at("added") == 3
    for _ in 0..2 {
      expect row(four_days(), "days.1", total_fields) == "true 129600.0 140400.0 1.625000"
      expect row(four_days(), "days.2", total_fields) == "true 6480.0 17280.0 0.200000"
      expect row(four_days(), "days.3", total_fields) == "false 0.0 43200.0 0.500000"
      expect of_season(total_fields) == "true 136080.0 244080.0 0.706250"
      expect of_season(["measured_volume_m3", "days_missing", "coverage_percent"])
        == "108000.0 0 62.50"
      expect read_mill("low-flows?{june_1_to_4}").body == lows
      expect read_mill("peaks?{june_1_to_4}").int_at("peaks.size") == 0
      kill()
      start([])
    }

    _ = undo_set_aside(minute_text(ice_from))
    expect_ice_is_driest()
    expect column(four_days(), "days", "filled") == "false false false false"
    expect of_season(["filled", "total_volume_m3"]) == "false 108450.0"
    expect read_mill("fills").int_at("fills.size") == 3
  })
}

// The 5th is the driest day by its measured water, but has a gap of 135 minutes.
fn post_dry_day_with_gap(logger: TestClient) {
  marks = marks_every(15, june_11, minute => if 0 <= minute - june_5 <= 1440 { 400 } else { 500 })
  post_marks(logger, marks.filter(mark => not (735 <= mark.minute - june_5 <= 840)))
}

test "a filled day counts in low flows at its total mean, if that's the higher" {
  (fill, date, day_mean, week_mean, filled) = each(
    ("20", "2026-06-04", "0.499479", "0.748065", ["false", "true"]),
    ("0.72", "2026-06-05", "0.430000", "0.489851", ["true", "true"]),
    ("0", "2026-06-05", "0.400000", "0.485565", ["false", "false"]),

    // The first of these adds too little to show in the total mean.
    ("0.400005", "2026-06-05", "0.400000", "0.485565", ["false", "false"]),
    ("0.400006", "2026-06-05", "0.400001", "0.485566", ["true", "true"]),
  )
  with_server(() => {
    post_dry_day_with_gap(plain_mill())
    _ = post_fills([(4, fill)])
    lows = read_mill("low-flows?{dates_text(0, 6)}")
    expect lows.text_at("driest_days.0.from") == date
    expect lows.json_at("driest_days.0.mean_m3s") == day_mean
    expect column(lows, "driest_weeks", "mean_m3s") == week_mean
    expect lows.json_at("driest_days.0.filled") == filled[0]
    expect lows.json_at("driest_weeks.0.filled") == filled[1]
  })
}

test "no fill lets a day with too little coverage into the low flows" {
  fill = each("20", "0.72", "0")
  with_server(() => {
    post_dry_day_with_gap(plain_mill(`{"name":"a","min_coverage_percent":91}`))
    _ = post_fills([(4, fill)])
    lows = read_mill("low-flows?{dates_text(0, 6)}")
    expect lows.int_at("driest_days.size") == 6 and not lows.contains("2026-06-05")
    expect lows.int_at("driest_weeks.size") == 0
  })
}

test "a fill gives way to heights that arrive late" {
  with_server(() => {
    logger = plain_mill()
    post_marks(logger, steady_creek().filter(mark => not (1440 < mark.minute < june_3)))
    _ = post_fills([(1, "2")])
    fields = ["mean_m3s", "measured_volume_m3", "filled", "filled_volume_m3", "total_volume_m3"]
    expect row(four_days(), "days.1", fields) == "null null true 172800.0 172800.0"
    post_marks(logger, steady_creek().filter(mark => mark.minute <= 2160))
    expect row(four_days(), "days.1", fields) == "0.500000 21600.0 true 86400.0 108000.0"
    post_marks(logger, steady_creek())
    expect row(four_days(), "days.1", fields) == "0.500000 43200.0 false 0.0 43200.0"
  })
}

test "a station with only fills has days and totals, but no driest day" {
  with_server(() => {
    _ = plain_mill()
    _ = post_fills([(0, "0"), (2, "1.5")])
    expect column(read_mill("days"), "days", "date") == `"2026-06-01" "2026-06-02" "2026-06-03"`
    expect column(read_mill("days"), "days", "total_volume_m3") == "0.0 null 129600.0"
    expect read_mill("low-flows").int_at("driest_days.size") == 0
  })
}

test "exceedance counts filled days only when it's asked to" {
  with_server(() => {
    post_marks(plain_mill(), iced_creek())
    _ = set_aside(ice_from, ice_to)
    _ = post_fills(ice_fills)
    for (more, counts, flows, filled) in [
      ("", [2, 2, 0], "0.500000 0.500000 0.500000", "false false false"),
      ("&filled=true", [4, 0, 2], "1.625000 0.500000 0.200000", "true false true"),
    ] {
      found = read_mill("exceedance?{june_1_to_4}&percent=25&percent=50&percent=100{more}")
      expect ["days_counted", "days_left_out", "days_filled"].map(it => found.int_at(it)) == counts
      expect column(found, "by_percent", "flow_m3s") == flows
      expect column(found, "by_percent", "filled") == filled
    }

    expect read_mill("exceedance?filled=maybe").status() == 400
  })
}

// Returns a station's latest visit as JSON, once it has checked that both routes give this
// volunteer and a hydrologist the last entry in the station's list of visits.
fn latest_visit(reader: TestClient, id: Str = "mill") -> Text {
  listed = reader.get("/stations/{id}/visits")
  count = listed.int_at("visits.size")
  last: Text = if count == 0 { "null" } else { listed.json_at("visits.{count - 1}") }
  for client in [reader, hydrologist()] {
    all = client.get("/stations")
    at = column(all, "stations", "id").words().list().find("\"{id}\"") else panic("it isn't listed")
    expect all.json_at("stations.{at}.latest_visit") == last
    expect client.get("/stations/{id}").json_at("latest_visit") == last
  }

  last
}

// A visit's date, its correction and whether it's doubtful, and then any other fields.
fn summary(visit: Str, more: [Str] = []) -> Text {
  parsed = json.parse(visit)
  var shown: Text = parsed.at("at").text()[..10]
  for field in ["correction_m", "doubtful"] + more { shown += " {parsed.at(field).json()}" }
  shown
}

fn june_noon(day: Int) -> Text { "2026-06-{day.zero_pad(2)}T12:00:00Z" }

test "a station's latest visit follows its visits, settings, set-asides and heights" {
  with_server(() => {
    (logger, _) = (add_station("mill"), add_station("mill-2"))
    (north, south) = (volunteer("North crew"), volunteer("South crew"))
    post_marks(logger, steady_creek())

    // It starts as null, and isn't a setting.
    expect latest_visit(south) == "null" and latest_visit(south, "mill-2") == "null"
    expect hydrologist().put("/stations/mill", `{"name":"Mill","latest_visit":null}`).status()
      == 400

    // It's the one with the latest time, and not the last to be posted.
    leaves = `{"at":"2026-06-02T12:00:00Z","ruler_m":0.52,"note":"Leaves on the ruler"}`
    _ = north.post("/stations/mill/visits", leaves)
    _ = post_visit(south, june_noon(1), "0.51")
    expect latest_visit(south)
      == `{"at":"2026-06-02T12:00:00Z","ruler_m":0.520,"correction_m":0.020,"doubtful":false,`
        + `"checked":false,"logger_moved":false,"observer":"North crew","note":"Leaves on the ruler"}`
    expect latest_visit(south, "mill-2") == "null"

    // It may be doubtful, and a PUT's reply judges it by the settings that were just sent.
    _ = post_visit(north, june_noon(3), "0.7")
    expect summary(latest_visit(south)) == "2026-06-03 0.200 true"
    for (max_drift, is_doubtful) in [("0.18", false), ("0.179", true)] {
      reply = hydrologist().put("/stations/mill", `{"name":"Mill","max_drift_m":` + max_drift + "}")
      expect summary(reply.json_at("latest_visit")) == "2026-06-03 0.200 {is_doubtful}"
      expect reply.json_at("latest_visit") == latest_visit(south)
    }

    // It's still the latest while it can't be compared.
    _ = put_set_aside(hydrologist(), "2026-06-03T06:00:00Z", "2026-06-03T18:00:00Z")
    expect summary(latest_visit(south)) == "2026-06-03 null false"
    _ = undo_set_aside("2026-06-03T06:00:00Z")
    expect summary(latest_visit(south)) == "2026-06-03 0.200 true"

    // A late height gives it a correction.
    _ = post_visit(south, june_noon(6), "0.5", ["logger_moved"])
    expect summary(latest_visit(south), ["logger_moved"]) == "2026-06-06 null false true"
    _ = post_heights(logger, [("2026-06-06T12:00:00Z", "0.9")])
    at_mill = latest_visit(south)
    expect summary(at_mill) == "2026-06-06 -0.400 false"

    // Each station has its own, which outlasts a restart.
    checked = `{"at":"2026-06-07T12:00:00Z","ruler_m":0.3,"checked":true}`
    _ = north.post("/stations/mill-2/visits", checked)
    at_mill_2 = latest_visit(south, "mill-2")
    expect summary(at_mill_2, ["checked"]) == "2026-06-07 null false true"
    expect latest_visit(south) == at_mill
    kill()
    start([])
    expect latest_visit(south) == at_mill and latest_visit(south, "mill-2") == at_mill_2

    // A withdrawal brings back the visit before.
    for (withdrawn, left) in [
      (6, `2026-06-03 0.200 true "North crew"`),
      (3, `2026-06-02 0.020 false "North crew"`),
      (2, `2026-06-01 0.010 false "South crew"`),
    ] {
      _ = hydrologist().delete("/stations/mill/visits/{june_noon(withdrawn)}")
      expect summary(latest_visit(south), ["observer"]) == left
      expect latest_visit(south, "mill-2") == at_mill_2
    }

    _ = hydrologist().delete("/stations/mill/visits/{june_noon(1)}")
    expect latest_visit(south) == "null" and latest_visit(south, "mill-2") == at_mill_2
  })
}

test "a latest visit that's read as it's withdrawn is wholly from before that, or after" {
  with_server(() => {
    (logger, val) = (add_station("mill"), volunteer("val"))
    for (day, ruler) in [(1, "0.7"), (2, "0.52")] {
      at = june_noon(day)
      _ = post_heights(logger, [(at, "0.5")])
      _ = post_visit(val, at, ruler)
    }

    replies = simulate(only: [], () => tasks.map_index(3, i => match i {
      0 => val.get("/stations/mill")
      1 => hydrologist().put("/stations/mill", `{"name":"Mill"}`)
      else => val.delete("/stations/mill/visits/{june_noon(2)}")
    }))

    (before, after) = ("2026-06-02 0.020 false", "2026-06-01 0.200 true")
    for reply in replies[..2] {
      expect [before, after].has(summary(reply.json_at("latest_visit")))
    }

    expect summary(latest_visit(val)) == after
  })
}

test "a stranger, a logger or a revoked volunteer reads stations without their latest visits" {
  with_server(() => {
    val = volunteer("val")
    id = first_key_id()
    logger = add_station("mill")
    _ = post_heights(logger, [(today, "0.5")])
    _ = post_noted_visit(val, "The gate's code is 1234")
    expect val.get("/stations/mill").text_at("latest_visit.note") == "The gate's code is 1234"
    expect hydrologist().delete("/keys/{id}").status() == 204

    mill = `{"id":"mill","name":"A creek","utc_offset_minutes":0,"max_gap_minutes":120,`
      + `"min_coverage_percent":90,"max_drift_m":0.100,"min_height_m":-100.000,"max_height_m":100.000}`
    for client in [anonymous(), logger, val, with_token("eve", "not-the-right-token")] {
      expect client.get("/stations/mill").body == mill
      expect client.get("/stations").body == `{"stations":[` + mill + "]}"
    }
  })
}

test "a key that's revoked while its request is arriving saves nothing" {
  with_server(() => {
    slow_logger = add_station("mill").with_slow_body(10s)
    id = first_key_id()
    statuses = tasks.map_index(2, i => {
      if i == 0 { return post_heights(slow_logger, [(noon, "1")]).status() }
      wait(5s)
      hydrologist().delete("/keys/{id}").status()
    })

    expect statuses == [401, 204] and read_mill("heights").int_at("heights.size") == 0
  })
}

// Gives the search a station with one of everything, and a client in each role.
fn set_up_station(name: Str) -> Customer {
  (logger, helper, path) = (add_station(name), volunteer(name), "/stations/{name}")
  curve = `{"points":[{"height_m":0,"flow_m3s":0},{"height_m":1,"flow_m3s":1}]}`
  heights = `{"heights":[{"at":"2026-06-01T12:00:00Z","height_m":1},{"at":"2026-06-01T13:00:00Z","height_m":2}]}`
  for round in 0..2 {
    _ = hydrologist().put("{path}/curves/{new_year}", curve)
    _ = logger.post("{path}/heights", heights)
    _ = helper.post("{path}/visits", `{"at":"2026-06-01T12:00:00Z","ruler_m":1}`)
    _ = hydrologist()
      .put("{path}/set-asides/{one_pm}", `{"to":"2026-06-01T14:00:00Z","reason":"Ice"}`)
    _ = hydrologist().post("{path}/fills", fills_body([(0, "1")]))
    if round > 0 { break }
    _ = hydrologist().delete("{path}/fills?{june_1_to_4}")
    _ = hydrologist().delete("{path}/set-asides/{one_pm}")
    _ = hydrologist().delete("{path}/curves/{new_year}")
    _ = hydrologist().delete("{path}/heights?from={noon}&to={noon}")
    _ = helper.delete("{path}/visits/{noon}")
  }

  Customer { people: [hydrologist(), logger, helper] }
}

test "no sequence of requests breaks a rule or gets a 500" (seed: request_search.Seed) {
  set_time_limit(5m)
  request_search.run(with_server, seed, set_up_station)
}

test "when a key is revoked as it posts, the batch is either saved or refused as a stranger's" {
  with_server(() => {
    logger = add_station("mill")
    id = first_key_id()
    statuses = simulate(only: [], () => tasks.map_index(2, i => {
      if i == 0 {
        hydrologist().delete("/keys/{id}").status()
      } else {
        post_heights(logger, [(noon, "1")]).status()
      }
    }))

    saved = read_mill("heights").int_at("heights.size")
    expect statuses == [204, if saved == 1 { 200 } else { 401 }]
  })
}

// two_worlds asks for many reports up to today, and can't hold them if the record began long ago.
const today = "2027-03-01T00:00:00Z"

fn post_noted_visit(client: TestClient, note: Str) -> Reply {
  body = json.object().put("at", today).put("ruler_m", 0.6).put("note", note).finish()
  client.post("/stations/mill/visits", body)
}

test "a visit's correction is public, but not its observer or its note" {
  set_time_limit(5m)

  // It would make up a height from 2000, so the scene has the logger post its own.
  two_worlds.run(with_server, except: ["POST /stations/:station/heights"], worlds => {
    logger = rated_mill(`{"name":"Mill Creek","min_coverage_percent":1}`)
    (val, wes) = (volunteer("val"), volunteer("wes"))
    post_marks(logger, hourly("2027-03-01", 2, hour => [500, 2000][hour]))
    _ = worlds.secretly_either(
      owner: hydrologist(),
      outsiders: [logger, anonymous()],
      () => post_noted_visit(val, "The gate's code is 1234"),
      () => post_noted_visit(wes, ""),
    )
    expect post_heights(logger, [("2027-03-01T02:00:00Z", "0.5")]).status() == 200
    expect post_heights(logger, [(today, "0.6")]).status() == 409
    expect logger.delete("/stations/mill/visits/{today}").status() == 403
    expect post_noted_visit(logger, "").status() == 403
  })
}

test "a logger or a stranger can't tell that there's a visit, if it corrects nothing" {
  set_time_limit(5m)

  // A height from around that time is meant to be corrected by the visit, which then shows.
  two_worlds.run(with_server, except: ["POST /stations/:station/heights"], worlds => {
    (logger, val) = (rated_mill(), volunteer("val"))
    _ = worlds.secretly(
      owner: val,
      outsiders: [logger, anonymous()],
      () => post_noted_visit(val, "The logger is missing"),
    )
    expect logger.delete("/stations/mill/visits/{today}").status() == 403
    expect post_noted_visit(logger, "").status() == 403
  })
}

test "only a hydrologist can tell who has a key" {
  set_time_limit(5m)
  two_worlds.run(with_server, worlds => {
    (logger, val) = (rated_mill(), volunteer("val"))
    _ = worlds.secretly(
      owner: hydrologist(),
      outsiders: [logger, val, anonymous()],
      () => hydrologist().post("/keys", `{"name":"Wes Hidden","role":"volunteer"}`),
    )
  })
}
