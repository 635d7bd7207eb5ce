// These tests run the real server on a simulated network, disk and clock. The clock starts on
// 2027-03-01.
import json
import server/scenarios { TestClient, anonymous, as_user, kill, start }

with scenarios

const hydrologist_token = "a-long-token-for-tests"

fn with_server(scene: fn()) {
  scenarios.run(main, settings: ["HYDROLOGISTS=hana:{hydrologist_token}"], scene)
}

fn with_token(name: Str, token: Str) -> TestClient {
  as_user(name).with_header("authorization", "Bearer {token}")
}

fn hydrologist() -> TestClient { with_token("hana", hydrologist_token) }

test "a hydrologist sets up a station, which survives a crash" {
  with_server(() => {
    body = `{"name":"Mill Creek"}`
    expect anonymous().put("/stations/mill", body).status() == 401
    expect with_token("eve", "not-the-right-token").put("/stations/mill", body).status() == 401

    created = hydrologist().put("/stations/mill", body)
    expect created.status() == 201
    expect created.int_at("max_gap_minutes") == 120 and created.int_at("min_coverage_percent") == 90

    kill()
    start([])
    expect anonymous().get("/stations").text_at("stations.0.name") == "Mill Creek"
    expect hydrologist().put("/stations/mill", `{"name":"Mill Race"}`).status() == 200
    expect anonymous().get("/stations/mill").text_at("name") == "Mill Race"
    expect anonymous().get("/stations/pond").status() == 404
  })
}

test "a station's settings have to make sense" {
  with_server(() => {
    for body in [
      `{"name":""}`,
      `{"name":"a","min_coverage_percent":0}`,
      `{"name":"a","max_gap_minutes":0}`,
      `{"name":"a","utc_offset_minutes":900}`,
    ] {
      expect hydrologist().put("/stations/mill", body).status() == 400
    }

    expect hydrologist().put("/stations/Mill%20Creek", `{"name":"a"}`).status() == 404
  })
}

fn issue_key(name: Str, body: Str) -> TestClient {
  with_token(name, hydrologist().post("/keys", body).text_at("token"))
}

fn volunteer(name: Str) -> TestClient {
  issue_key(name, json.object().put("name", name).put("role", "volunteer").finish())
}

// Sets up a station, and returns its logger.
fn add_station(id: Str, settings: Str = `{"name":"A creek"}`) -> TestClient {
  expect hydrologist().put("/stations/{id}", settings).status() == 201
  issue_key(id, json.object().put("name", id).put("role", "logger").put("station", id).finish())
}

test "a key's token is shown once, and works until it's revoked" {
  with_server(() => {
    issued = hydrologist().post("/keys", `{"name":"Val","role":"volunteer"}`)
    val = with_token("val", issued.text_at("token"))
    listed = hydrologist().get("/keys")
    expect listed.text_at("keys.0.name") == "Val" and not listed.contains(issued.text_at("token"))

    // 403 means that she's known, and isn't a hydrologist.
    expect val.get("/keys").status() == 403
    expect hydrologist().delete("/keys/{issued.text_at("id")}").status() == 204
    expect val.get("/keys").status() == 401
    expect hydrologist().delete("/keys/{issued.text_at("id")}").status() == 404
  })
}

test "only a hydrologist manages stations and keys" {
  with_server(() => {
    for client in [add_station("mill"), volunteer("val")] {
      id = hydrologist().get("/keys").text_at("keys.0.id")
      expect client.put("/stations/mill", `{"name":"Mine"}`).status() == 403
      expect client.post("/keys", `{"name":"Eve","role":"volunteer"}`).status() == 403
      expect client.delete("/keys/{id}").status() == 403
    }
  })
}

test "a logger's key is for a station that exists" {
  with_server(() => {
    _ = add_station("mill")
    for body in [
      `{"name":"a","role":"logger"}`,
      `{"name":"a","role":"logger","station":"pond"}`,
      `{"name":"a","role":"volunteer","station":"mill"}`,
      `{"name":"a","role":"hydrologist"}`,
    ] {
      expect hydrologist().post("/keys", body).status() == 400
    }
  })
}
