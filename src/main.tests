// The scenes in scenes/ run the real server on a simulated network, disk and clock, and this file
// starts it for them. The clock starts on 2027-03-01.
import server/access_test { Customer }
import server/request_search
import server/scenarios
import ./scenes/helpers {
  add_station, fills_body, hydrologist, june_1_to_4, new_year, noon, one_pm, volunteer,
}

with scenarios

pub const hydrologist_token = "a-long-token-for-tests"

pub fn with_server(scene: fn()) {
  scenarios.run(main, settings: ["HYDROLOGISTS=hana:{hydrologist_token}"], scene)
}

// Gives the search a station with one of everything, and a client in each role.
fn set_up_station(name: Str) -> Customer {
  (logger, helper, path) = (add_station(name), volunteer(name), "/stations/{name}")
  curve = `{"points":[{"height_m":0,"flow_m3s":0},{"height_m":1,"flow_m3s":1}]}`
  heights = `{"heights":[{"at":"2026-06-01T12:00:00Z","height_m":1},{"at":"2026-06-01T13:00:00Z","height_m":2}]}`
  for round in 0..2 {
    _ = hydrologist().put("{path}/curves/{new_year}", curve)
    _ = logger.post("{path}/heights", heights)
    _ = helper.post("{path}/visits", `{"at":"2026-06-01T12:00:00Z","ruler_m":1}`)
    _ = hydrologist()
      .put("{path}/set-asides/{one_pm}", `{"to":"2026-06-01T14:00:00Z","reason":"Ice"}`)
    _ = hydrologist().post("{path}/fills", fills_body([(0, "1")]))
    if round > 0 { break }
    _ = hydrologist().delete("{path}/fills?{june_1_to_4}")
    _ = hydrologist().delete("{path}/set-asides/{one_pm}")
    _ = hydrologist().delete("{path}/curves/{new_year}")
    _ = hydrologist().delete("{path}/heights?from={noon}&to={noon}")
    _ = helper.delete("{path}/visits/{noon}")
  }

  Customer { people: [hydrologist(), logger, helper] }
}

test "no sequence of requests breaks a rule or gets a 500" (seed: request_search.Seed) {
  set_time_limit(5m)
  request_search.run(with_server, seed, set_up_station)
}
