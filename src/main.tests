// These tests run the real server on a simulated network, disk and clock. The clock starts on
// 2027-03-01.
import server/scenarios { TestClient, anonymous, as_user, kill, start }

with scenarios

const hydrologist_token = "a-long-token-for-tests"

fn with_server(scene: fn()) {
  scenarios.run(main, settings: ["HYDROLOGISTS=hana:{hydrologist_token}"], scene)
}

fn with_token(name: Str, token: Str) -> TestClient {
  as_user(name).with_header("authorization", "Bearer {token}")
}

fn hydrologist() -> TestClient { with_token("hana", hydrologist_token) }

test "a hydrologist sets up a station, which survives a crash" {
  with_server(() => {
    body = `{"name":"Mill Creek"}`
    expect anonymous().put("/stations/mill", body).status() == 401
    expect with_token("eve", "not-the-right-token").put("/stations/mill", body).status() == 401

    created = hydrologist().put("/stations/mill", body)
    expect created.status() == 201
    expect created.int_at("max_gap_minutes") == 120 and created.int_at("min_coverage_percent") == 90

    kill()
    start([])
    expect hydrologist().put("/stations/mill", body).status() == 200
  })
}

test "a station's settings have to make sense" {
  with_server(() => {
    for body in [
      `{"name":""}`,
      `{"name":"a","min_coverage_percent":0}`,
      `{"name":"a","max_gap_minutes":0}`,
      `{"name":"a","utc_offset_minutes":900}`,
    ] {
      expect hydrologist().put("/stations/mill", body).status() == 400
    }

    expect hydrologist().put("/stations/Mill%20Creek", `{"name":"a"}`).status() == 404
  })
}
