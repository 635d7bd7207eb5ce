// What the scenes share: times, callers, requests, made-up records, and ways to read a reply. Most
// scenes have one station, "mill", and the helpers act on that one.
import json
import time
import server/scenarios { Reply, TestClient, anonymous, as_user }
import /src/main { hydrologist_token }
import /src/model { Mark }

// ---- Times and figures ----

pub const noon = "2026-06-01T12:00:00Z"
pub const one_pm = "2026-06-01T13:00:00Z"
pub const two_pm = "2026-06-01T14:00:00Z"
pub const new_year = "2026-01-01T00:00:00Z"

// two_worlds asks for many reports up to today, and can't hold them if the record began long ago.
pub const today = "2027-03-01T00:00:00Z"

// Tests count minutes and days from 2026-06-01T00:00Z, which is this many seconds after 1970.
const minute_zero = 1_780_272_000

// The minutes at which the 3rd, the 5th and the 11th of June begin.
pub const june_3 = 2880
pub const june_5 = 5760
pub const june_11 = 14_400

pub const june_1_to_4 = "from=2026-06-01&to=2026-06-04"

pub fn minute_text(minute: Int) -> Text {
  "{Moment.from_seconds(minute_zero + 60 * minute)}".replace(".000Z", "Z")
}

pub fn date_text(day: Int) -> Text { minute_text(day * 1440)[..10] }

pub fn dates_text(first: Int, last: Int) -> Text { "from={date_text(first)}&to={date_text(last)}" }

pub fn meters_text(mm: Int) -> Text { (F64(mm) / 1e3).to_fixed(3) }

pub fn flow_text(ml: Int) -> Text { (F64(ml) / 1e6).to_fixed(6) }

// These are for drawn inputs. There are few minutes, so that two steps often name the same one.
pub type Minute = Int where 0 <= it <= 9
pub type HoursLater = Int where 1 <= it <= 150

// ---- Callers and stations ----

pub fn with_token(name: Str, token: Str) -> TestClient {
  as_user(name).with_header("authorization", "Bearer {token}")
}

pub fn hydrologist() -> TestClient { with_token("hana", hydrologist_token) }

fn issue_key(name: Str, body: Str) -> TestClient {
  with_token(name, hydrologist().post("/keys", body).text_at("token"))
}

pub fn first_key_id() -> Text { hydrologist().get("/keys").text_at("keys.0.id") }

pub fn volunteer(name: Str) -> TestClient {
  issue_key(name, json.object().put("name", name).put("role", "volunteer").finish())
}

// Sets up a station, and returns its logger.
pub fn add_station(id: Str, settings: Str = `{"name":"A creek"}`) -> TestClient {
  expect hydrologist().put("/stations/{id}", settings).status() == 201
  issue_key(id, json.object().put("name", id).put("role", "logger").put("station", id).finish())
}

// The flow is 1 at a meter, and rises steeply above that.
pub const bent: [(Str, Str); 3] = [("0", "0"), ("1", "1"), ("2", "9")]

// Sets up "mill" with the curve `bent`, and returns its logger.
pub fn rated_mill(settings: Str = `{"name":"Mill Creek"}`) -> TestClient {
  logger = add_station("mill", settings)
  _ = put_curve(hydrologist(), "2000-01-01T00:00:00Z", bent)
  logger
}

// Sets up "mill" with a curve on which the flow equals the height, and returns its logger.
pub fn plain_mill(settings: Str = `{"name":"Mill Creek"}`) -> TestClient {
  logger = add_station("mill", settings)
  _ = put_curve(hydrologist(), new_year, [("0", "0"), ("10", "10")])
  logger
}

// Stations whose rows are stored on each side of "mill"'s, and mustn't reach its reports.
pub fn post_neighbors() {
  for id in ["mil", "mill-2"] {
    (logger, path, at) = (add_station(id), "/stations/{id}", "2026-06-05T12:00:30Z")
    curve = `{"points":[{"height_m":0,"flow_m3s":50},{"height_m":1,"flow_m3s":60}]}`
    expect hydrologist().put("{path}/curves/{at}", curve).status() == 201
    expect hydrologist().post("{path}/visits", "\{\"at\":\"{at}\",\"ruler_m\":9}").status() == 201
    ice = `{"to":"2026-06-30T00:00:00Z","reason":"Ice"}`
    expect hydrologist().put("{path}/set-asides/2026-05-15T00:00:00Z", ice).status() == 201
    fills = fills_body([(-40, "70"), (4, "70"), (40, "70")])
    expect hydrologist().post("{path}/fills", fills).status() == 200
    for time in ["2026-05-01T00:00:00Z", at, "2026-07-01T00:00:00Z"] {
      body = "\{\"heights\":[\{\"at\":\"{time}\",\"height_m\":5}]}"
      expect logger.post("{path}/heights", body).status() == 200
    }
  }
}

// ---- Writes ----

// Posts pairs of a time and a height to "mill", just as they're written.
pub fn post_heights(client: TestClient, heights: [(Text, Text)]) -> Reply {
  items = heights.map(((at, height)) => "\{\"at\":\"{at}\",\"height_m\":{height}}")
  client.post("/stations/mill/heights", "\{\"heights\":[{items.join(",")}]}")
}

// Posts well-formed heights, which have to be accepted.
pub fn post_marks(logger: TestClient, marks: [Mark]) {
  heights = marks.map(mark => (minute_text(mark.minute), meters_text(mark.mm)))
  expect post_heights(logger, heights).status() == 200
}

// Gives "mill" a curve, from pairs of a height and a flow.
pub fn put_curve(client: TestClient, from: Str, points: [(Str, Str)]) -> Reply {
  items = points.map(((height, flow)) => "\{\"height_m\":{height},\"flow_m3s\":{flow}}")
  client.put("/stations/mill/curves/{from}", "\{\"points\":[{items.join(",")}]}")
}

// Each of `flags` is sent as true.
pub fn post_visit(client: TestClient, at: Str, ruler: Str, flags: [Str] = []) -> Reply {
  more = flags.map(flag => ",\"{flag}\":true").join("")
  client.post("/stations/mill/visits", "\{\"at\":\"{at}\",\"ruler_m\":{ruler}{more}}")
}

pub fn visit_mill(minute: Int, mm: Int, flags: [Str] = []) -> Reply {
  post_visit(hydrologist(), minute_text(minute), meters_text(mm), flags)
}

pub fn post_noted_visit(client: TestClient, note: Str) -> Reply {
  body = json.object().put("at", today).put("ruler_m", 0.6).put("note", note).finish()
  client.post("/stations/mill/visits", body)
}

pub fn put_set_aside(client: TestClient, from: Str, to: Str, reason: Str = "Ice") -> Reply {
  body = json.object().put("to", to).put("reason", reason).finish()
  client.put("/stations/mill/set-asides/{from}", body)
}

pub fn set_aside(from: Int, to: Int) -> Reply {
  put_set_aside(hydrologist(), minute_text(from), minute_text(to))
}

pub fn undo_set_aside(from: Str) -> Reply {
  hydrologist().delete("/stations/mill/set-asides/{from}")
}

// Each fill is a day, counted from 2026-06-01, and a flow, which is sent as it's written.
pub fn fills_body(fills: [(Int, Str)], basis: Str = "The next gauge") -> Text {
  items = fills.map(((day, flow)) => "\{\"date\":\"{date_text(day)}\",\"flow_m3s\":{flow}}")
  "\{\"basis\":{json.quote(basis)},\"fills\":[{items.join(",")}]}"
}

pub fn post_fills(fills: [(Int, Str)], basis: Str = "The next gauge") -> Reply {
  hydrologist().post("/stations/mill/fills", fills_body(fills, basis))
}

// ---- Made-up records ----

// A height every `step` minutes, from the start of the 1st through the minute `last`.
pub fn marks_every(step: Int, last: Int, mm_at: fn(Int) -> Int) -> List<Mark> {
  List.filled_by(last / step + 1, i => Mark { minute: step * i, mm: mm_at(step * i) })
}

// Half a meter every 15 minutes, from the start of the 1st through the start of the 5th.
pub fn steady_creek() -> List<Mark> { marks_every(15, june_5, _ => 500) }

// A height for each of `count` hours from the start of a day in UTC, unless `mm_at` gives none.
pub fn hourly(date: Str, count: Int, mm_at: fn(Int) -> Int?) -> List<Mark> {
  midnight = time.parse("{date}T00:00:00Z") else panic("that isn't a date")
  first = (midnight.seconds() - minute_zero) / 60
  var marks = List<Mark>()
  for hour in 0..count {
    if mm_at(hour) is some(mm) { marks.push(Mark { minute: first + 60 * hour, mm }) }
  }

  marks
}

// ---- Reads ----

pub fn read_mill(path: Str) -> Reply { anonymous().get("/stations/mill/{path}") }

// The report on the days through June 4.
pub fn four_days() -> Reply { read_mill("days?to=2026-06-04") }

// Returns one field of each item of a list, as JSON, with spaces between.
pub fn column(reply: Reply, list: Str, field: Str) -> Text {
  List.filled_by(reply.int_at("{list}.size"), i => reply.json_at("{list}.{i}.{field}")).join(" ")
}

// Returns some fields of one item, as JSON, with spaces between.
pub fn row(reply: Reply, item: Str, fields: [Str]) -> Text {
  fields.map(field => reply.json_at("{item}.{field}")).join(" ")
}

// Returns one field of each of "mill"'s heights, as JSON.
pub fn of_heights(field: Str) -> List<Text> {
  json.parse(read_mill("heights").body).at("heights").items().map(it => it.at(field).json())
}

pub fn visits_column(field: Str) -> Text {
  column(hydrologist().get("/stations/mill/visits"), "visits", field)
}

// Returns a figure in its smallest unit, which is milliliters a second or millimeters, or none for
// a null.
pub fn units_at(reply: Reply, path: Str) -> Int? { reply.json_at(path).replace(".", "").to_int() }
