// Heights that are out of range, unreadable or over-precise.
import json
import tasks
import server/scenarios { kill, start }
import /src/main { with_server }
import ./helpers {
  add_station, hydrologist, meters_text, Minute, minute_text, noon, of_heights, one_pm, plain_mill,
  post_heights, visit_mill,
}

with scenarios

const up_to_3_m = `{"name":"Mill Creek","min_height_m":0,"max_height_m":3}`
const from_10_cm_to_3_m = `{"name":"Mill Creek","min_height_m":0.1,"max_height_m":3}`

// Gives each height a time, an hour apart from the start of the 1st.
fn on_the_hour(heights: [Str]) -> List<(Text, Text)> {
  List.filled_by(heights.size, hour => (minute_text(60 * hour), Text(heights[hour])))
}

test "a logger's -9999 doesn't cost the rest of its batch" {
  with_server(() => {
    expect post_heights(add_station("mill"), [(noon, "0.5"), (one_pm, "-9999")]).body
      == `{"added":1,"already_recorded":0,"skipped":["2026-06-01T13:00:00Z"]}`
  })
}

test "heights outside a station's range are skipped, and a conflict still refuses its batch" {
  with_server(() => {
    logger = plain_mill(up_to_3_m)
    batch: List<(Text, Text)> = [
      (minute_text(0), "0.5"),
      (minute_text(15), "-9999"),
      (minute_text(30), "-99.9"),
      (minute_text(45), "3"),
    ]
    skipped = `"skipped":["2026-06-01T00:15:00Z","2026-06-01T00:30:00Z"]}`
    expect post_heights(logger, batch).body == `{"added":2,"already_recorded":0,` + skipped
    expect post_heights(logger, batch).body == `{"added":0,"already_recorded":2,` + skipped
    expect post_heights(logger, [
      (minute_text(0), "0.6"),
      (minute_text(60), "-9999"),
      (minute_text(75), "0.5"),
    ]).status() == 409
    expect of_heights("height_m") == ["0.500", "3.000"]
  })
}

test "an unreadable height is skipped, and an over-precise one is rounded if it's in range" {
  with_server(() => {
    logger = plain_mill(from_10_cm_to_3_m)
    batch = on_the_hour([
      "0.5",
      `"NAN"`,
      "null",
      "0.5004",
      "0.5005",
      "0.30000000000000004",
      "3.0004",
      "0.0996",
    ])
    skipped = `"skipped":` + json.encode([1, 2, 6, 7].map(hour => minute_text(60 * hour))) + "}"
    expect post_heights(logger, batch).body == `{"added":4,"already_recorded":0,` + skipped
    saved = of_heights("height_m")
    expect saved == ["0.500", "0.500", "0.501", "0.300"]

    kill()
    start([])
    expect of_heights("height_m") == saved
    expect post_heights(logger, batch).body == `{"added":0,"already_recorded":4,` + skipped
    expect post_heights(logger, on_the_hour(["0.4996"])).int_at("already_recorded") == 1
    expect post_heights(logger, on_the_hour(["0.5005"])).status() == 409
    expect post_heights(logger, on_the_hour(["null"])).json_at("skipped")
      == `["2026-06-01T00:00:00Z"]`
    expect of_heights("height_m") == saved
  })
}

test "a half is rounded away from zero, and any other fault still refuses its batch" {
  with_server(() => {
    logger = plain_mill()
    batch = on_the_hour(["-0.0005", "-0.0004", "0.50049999999999999999", `"0.5005"`])
    expect post_heights(logger, batch).status() == 200

    no_height =
      `{"heights":[{"at":"2026-06-01T04:00:00Z","height_m":0.5},{"at":"2026-06-01T05:00:00Z"}]}`
    expect logger.post("/stations/mill/heights", no_height).status() == 400
    bad_time: List<(Text, Text)> = [
      ("2026-06-01T04:00:00Z", "0.5"),
      ("2199-01-01T00:00:00Z", `"NAN"`),
    ]
    expect post_heights(logger, bad_time).status() == 400
    expect of_heights("height_m") == ["-0.001", "0.000", "0.500", "0.501"]
  })
}

test "a bare NAN refuses its batch, and a number in quotes may have a plus but no space or comma" {
  with_server(() => {
    logger = plain_mill()
    expect post_heights(logger, on_the_hour(["0.5", "NAN"])).status() == 400
    expect of_heights("height_m") == []

    reply = post_heights(logger, on_the_hour([`"+.5"`, `" 0.5"`, `"0,5"`]))
    expect reply.status() == 200 and reply.int_at("added") == 1
    expect reply.json_at("skipped") == `["2026-06-01T01:00:00Z","2026-06-01T02:00:00Z"]`
    expect of_heights("height_m") == ["0.500"]
  })
}

test "a height with a huge negative exponent is skipped if it's out of range, or saved as 0" {
  (settings, saved, skipped) = each(
    (from_10_cm_to_3_m, "0.500", `["2026-06-01T00:01:40Z"]`),
    (`{"name":"Mill Creek"}`, "0.500 0.000", "[]"),
  )
  with_server(() => {
    batch: List<(Text, Text)> = [
      ("2026-06-01T00:00:02Z", "0.5"),
      ("2026-06-01T00:01:40Z", "1e-1000000000000000"),
    ]
    reply = post_heights(plain_mill(settings), batch)
    expect reply.status() == 200 and reply.int_at("added") == saved.words().count()
    expect reply.json_at("skipped") == skipped and of_heights("height_m").join(" ") == saved
  })
}

test "a new range leaves saved heights alone, and is for heights before their correction" {
  with_server(() => {
    logger = plain_mill()
    _ = post_heights(logger, [(minute_text(0), "-99.9"), (minute_text(15), "1")])
    _ = visit_mill(15, 5000, ["checked"])
    expect hydrologist().put("/stations/mill", up_to_3_m).status() == 200
    again = post_heights(logger, [
      (minute_text(0), "-99.9"),
      (minute_text(30), "-3"),
      (minute_text(45), "2"),
    ])
    expect again.int_at("skipped.size") == 2 and again.int_at("already_recorded") == 0
    expect of_heights("height_m") == ["-99.900", "1.000", "2.000"]
    expect of_heights("flow_m3s") == ["0.000000", "5.000000", "6.000000"]
  })
}

test "a batch that's posted as the range changes is judged by just one range" {
  with_server(() => {
    logger = plain_mill()
    replies = simulate(only: [], () => tasks.map_index(2, i => {
      if i == 0 {
        hydrologist().put("/stations/mill", up_to_3_m)
      } else {
        post_heights(logger, [
          (minute_text(0), "4"),
          (minute_text(15), "1"),
          (minute_text(30), "4"),
        ])
      }
    }))

    expect replies.all(reply => reply.status() == 200)
    was_narrowed = replies[1].int_at("skipped.size") == 2
    expect of_heights("height_m").join(" ")
      == if was_narrowed { "1.000" } else { "4.000 1.000 4.000" }
  })
}

// Ranges end at half meters, and rounding turns at half millimeters. So a number is drawn at one of
// those, or just off it.
type HalfMeters = Int where -4 <= it <= 4
type HalfMillimeters = Int where -3 <= it <= 3
type Sign = Int where -1 <= it <= 1
type Place = Int where 4 <= it <= 18
type WholeDigits = Int where 0 <= it <= 19
type Spelling = bare | quoted | padded

data Number {
  halves: HalfMeters,
  half_mms: HalfMillimeters,
  nudge: Sign,
  nudge_place: Place,
  whole_digits: WholeDigits,  // An exponent makes up for where this puts the point.
  spelling: Spelling,
}

// Exact values are counted in the 18th decimal place of a meter.
const exact_mm = 1_000_000_000_000_000

fn Number.exact(self) -> Int {
  (1000 * @halves + @half_mms) * (exact_mm / 2) + @nudge * Int(10).pow(18 - @nudge_place)
}

fn Number.as_json(self) -> Text {
  digits = @exact().abs().zero_pad(19)
  (whole, fraction) = (digits[..@whole_digits], digits[@whole_digits..])
  (sign, exponent) = (if @exact() < 0 { "-" } else { "+" }, 1 - @whole_digits)
  bare = "{sign.trim_prefix("+")}{whole.to_int() else 0}.{fraction}0e{exponent}"
  match @spelling {
    :bare => bare.trim_suffix("e0")
    :quoted => json.quote(bare.trim_suffix("e0"))
    :padded => json.quote("{sign}{whole}.{fraction}E{exponent.zero_pad(25)}")
  }
}

type CodeNumber = Int where 0 <= it < error_codes.size
type ExponentDigits = Int where 1 <= it <= 40

// What a logger sends. A tiny number's exponent has that many digits.
type Sent =
  | height(HalfMeters)
  | number(Number)
  | tiny(Sign, ExponentDigits)
  | code(CodeNumber)
  | garbled(Text, Text)

type SentBatch = List<(Minute, Sent)> where it.size <= 6
type SentBatches = List<SentBatch> where it.size <= 3

// Some aren't numbers, some have too many digits to be a height, and the last two are just past the
// widest range that's drawn.
const error_codes = [
  "null",
  `"NAN"`,
  `"-INF"`,
  `""`,
  `"\ud800"`,
  "-9999",
  "-99.9",
  "99.9999",
  "-6999.12345",
  "9.9e37",
  "-3.4028235E38",
  "1e9999999999999999999",
  "1e999",
  `"-9999"`,
  "2.0000000000000000001",
  "-2.001",
]

fn Sent.as_json(self) -> Text {
  match self {
    :height(halves) => meters_text(500 * halves)
    :number(number) => number.as_json()
    :tiny(sign, digits) => "{sign}e-{"9".repeat(digits)}"
    :code(i) => error_codes[i]
    :garbled(start, end) => json.quote("{start}?{end}")
  }
}

// Returns none for what isn't a height. For a tiny number, only its side of zero matters.
fn Sent.exact(self) -> Int? {
  match self {
    :height(halves) => 500 * halves * exact_mm
    :number(number) => number.exact()
    :tiny(sign, _) => Int(sign)
    :code(_) | :garbled(_, _) => none
  }
}

test "whatever a batch has, just its heights in range are saved, unless two disagree" (
  a: HalfMeters,
  b: HalfMeters,
  batches: SentBatches,
) {
  set_time_limit(120s)
  (low, high) = (500 * min(a, b), 500 * max(a, b))
  settings =
    "\{\"name\":\"a\",\"min_height_m\":{meters_text(low)},\"max_height_m\":{meters_text(high)}}"
  with_server(() => {
    if low == high {
      expect hydrologist().put("/stations/mill", settings).status() == 400
      return
    }

    logger = add_station("mill", settings)
    var saved = Map<Int, Int>()
    for batch in batches {
      var heights = List<(Text, Text)>()
      var skipped = List<Text>()
      var after = copy saved
      var disagree = false
      for (minute, sent) in batch {
        heights.push((minute_text(minute), sent.as_json()))
        if sent.exact() is some(exact) and low * exact_mm <= exact <= high * exact_mm {
          mm = (exact + exact.sign() * exact_mm / 2) / exact_mm
          if after.get_or_insert(minute, mm) != mm { disagree = true }
        } else {
          skipped.push(minute_text(minute))
        }
      }

      reply = post_heights(logger, heights)
      expect reply.status() == if disagree { 409 } else { 200 }
      if not disagree {
        added = after.size - saved.size
        expect reply.int_at("added") == added and reply.json_at("skipped") == json.encode(skipped)
        expect reply.int_at("already_recorded") == batch.size - added - skipped.size
        saved = after
      }

      expect of_heights("height_m")
        == saved.keys().sorted().map(minute => meters_text(saved[minute]))
    }
  })
}
