// How visits are compared with the logger, which of them count, and how they correct its heights.
import server/scenarios { kill, start }
import /src/main { with_server }
import /src/model { Mark }
import ./helpers {
  add_station, bent, column, four_days, HoursLater, hydrologist, june_11, june_3, june_5,
  marks_every, minute_text, new_year, noon, of_heights, one_pm, plain_mill, post_heights,
  post_marks, post_visit, put_curve, rated_mill, read_mill, set_aside, steady_creek, two_pm,
  units_at, visit_mill, visits_column, volunteer,
}
import ./visits { latest_visit, summary }

with scenarios

fn withdraw_visit(minute: Int) {
  expect hydrologist().delete("/stations/mill/visits/{minute_text(minute)}").status() == 204
}

fn expect_steady_flows() {
  expect of_heights("flow_m3s") == List.filled(385, Text("0.500000"))
  expect read_mill("low-flows").json_at("driest_days.0.mean_m3s") == "0.500000"
  expect read_mill("peaks").int_at("peaks.size") == 0
}

test "drift is spread between visits, even if the heights arrive after them" {
  with_server(() => {
    (logger, val) = (add_station("mill"), volunteer("val"))
    _ = put_curve(hydrologist(), new_year, bent)
    expect post_visit(val, noon, "0.5").json_at("correction_m") == "null"
    _ = post_visit(val, two_pm, "0.7", ["checked"])

    // The logger wasn't recording at this visit, so it says nothing about drift.
    _ = post_visit(val, "2026-06-05T00:00:00Z", "1.5")
    _ = post_heights(logger, [
      (noon, "0.5"),
      (one_pm, "0.5"),
      (two_pm, "0.5"),
      ("2026-06-01T15:00:00Z", "1.9"),
    ])
    expect column(val.get("/stations/mill/visits"), "visits", "correction_m") == "0.000 0.200 null"

    listed = read_mill("heights")
    expect column(listed, "heights", "correction_m") == "0.000 0.100 0.200 0.200"
    expect column(listed, "heights", "flow_m3s") == "0.500000 0.600000 0.700000 9.800000"
    expect column(listed, "heights", "provisional") == "false false false true"

    // It's the corrected height that is beyond the curve.
    expect column(listed, "heights", "estimated") == "false false false true"

    _ = val.delete("/stations/mill/visits/{two_pm}")
    expect column(read_mill("heights"), "heights", "correction_m") == "0.000 0.000 0.000 0.000"
  })
}

test "a true ruler reading in a storm isn't taken for drift, even if it's checked" {
  is_checked = each(false, true)
  with_server(() => {
    storm =
      marks_every(60, june_11, minute => if 780 <= minute - june_5 <= 1080 { 500 } else { 100 })
    post_marks(plain_mill(), storm)
    for minute in [0, june_11] { _ = visit_mill(minute, 100) }
    _ = visit_mill(june_5 + 750, 210, ["checked"].filter(_ => is_checked))

    lows = read_mill("low-flows")
    expect lows.json_at("driest_days.0.mean_m3s") == "0.100000"
    expect lows.text_at("driest_days.0.from") == "2026-06-01"
    expect column(read_mill("seasons"), "seasons", "measured_volume_m3") == "95040.0"
    expect visits_column("correction_m") == "0.000 null 0.000"
    expect visits_column("doubtful") == "false false false"
    expect not of_heights("provisional").has("true")
  })
}

test "between heights that differ by over 0.03 m, only a visit at the time of one is compared" {
  with_server(() => {
    heights = [(720, 500), (780, 530), (840, 561), (900, 530)]
    post_marks(plain_mill(), heights.map(((minute, mm)) => Mark { minute, mm }))
    for (minute, mm) in [(750, 520), (780, 540), (870, 550)] { _ = visit_mill(minute, mm) }
    _ = post_visit(hydrologist(), "2026-06-01T13:00:01Z", "0.54")
    expect visits_column("correction_m") == "0.005 0.010 null null"

    _ = set_aside(840, 840)
    expect visits_column("correction_m") == "0.005 0.010 0.010 0.020"
  })
}

test "in a gap, the nearest height stands in if it's within 60 minutes" {
  with_server(() => {
    post_marks(plain_mill(), [Mark { minute: 0, mm: 500 }, Mark { minute: 360, mm: 800 }])
    for (at, ruler) in [
      ("01:00:00", "0.51"),
      ("01:00:01", "0.51"),
      ("04:59:59", "0.82"),
      ("05:00:00", "0.82"),
    ] {
      _ = post_visit(hydrologist(), "2026-06-01T{at}Z", ruler)
    }

    expect visits_column("correction_m") == "0.010 null null 0.020"
  })
}

test "a visit loses its correction if a late height puts it on a steep line, but not in a gap" {
  with_server(() => {
    logger = plain_mill()
    _ = post_heights(logger, [(noon, "0.5")])
    _ = visit_mill(750, 520)
    expect summary(latest_visit(hydrologist())) == "2026-06-01 0.020 false"
    expect of_heights("flow_m3s") == ["0.520000"]

    _ = post_heights(logger, [(one_pm, "0.6")])
    expect summary(latest_visit(hydrologist())) == "2026-06-01 null false"
    expect of_heights("flow_m3s") == ["0.500000", "0.600000"]

    _ = hydrologist().put("/stations/mill", `{"name":"Mill Creek","max_gap_minutes":59}`)
    expect summary(latest_visit(hydrologist())) == "2026-06-01 0.020 false"
    expect of_heights("flow_m3s") == ["0.520000", "0.620000"]
  })
}

test "a mistyped ruler reading is doubtful, and changes no flow" {
  are_heights_first = each(true, false)
  with_server(() => {
    logger = plain_mill()
    if are_heights_first { post_marks(logger, steady_creek()) }
    for (minute, mm) in [(0, 500), (june_3, 50), (june_5, 500)] { _ = visit_mill(minute, mm) }
    if not are_heights_first { post_marks(logger, steady_creek()) }

    for _ in 0..2 {
      expect column(four_days(), "days", "mean_m3s") == "0.500000 0.500000 0.500000 0.500000"
      expect_steady_flows()
      expect not of_heights("provisional").has("true")
      expect visits_column("correction_m") == "0.000 -0.450 0.000"
      expect visits_column("doubtful") == "false true false"
      kill()
      start([])
    }
  })
}

test "a doubtful visit is confirmed by withdrawing it, and posting it again as checked" {
  with_server(() => {
    post_marks(plain_mill(), steady_creek())
    for minute in [0, june_5] { _ = visit_mill(minute, 500) }
    for status in [201, 200] {
      slip = visit_mill(june_3, 50)
      expect slip.status() == status and slip.json_at("doubtful") == "true"
    }

    expect visit_mill(june_3, 50, ["checked"]).status() == 409
    withdraw_visit(june_3)
    expect visit_mill(june_3, 50, ["checked"]).json_at("doubtful") == "false"
    expect visit_mill(june_3, 50).status() == 409
    expect visits_column("checked") == "false true false"
    expect visits_column("doubtful") == "false false true"
    expect column(four_days(), "days", "mean_m3s") == "0.387484 0.162484 0.050000 0.050000"
    expect column(four_days(), "days", "provisional") == "false false true true"
  })
}

test "a station's max_drift_m says which of its visits are doubtful" {
  with_server(() => {
    post_marks(plain_mill(), steady_creek())
    for (minute, mm) in [(0, 600), (june_3, 700), (june_5, 801)] { _ = visit_mill(minute, mm) }
    expect visits_column("doubtful") == "false false true"
    expect column(four_days(), "days", "mean_m3s").ends_with(" 0.700000")
    expect column(four_days(), "days", "provisional") == "false false true true"

    _ = hydrologist().put("/stations/mill", `{"name":"Mill Creek","max_drift_m":0.101}`)
    expect visits_column("doubtful") == "false false false"
    expect column(four_days(), "days", "mean_m3s").ends_with(" 0.775740")
    expect column(four_days(), "days", "provisional") == "false false false false"
  })
}

// Honest readings are from 0.5 to 0.55 m, so a slip is over 0.1 m from any of them.
type HonestMm = Int where 500 <= it <= 550
type SlipMm = Int where -100_000 <= it <= 100_000 and not (400 <= it <= 650)
type HonestVisits = List<(HoursLater, HonestMm)> where it.size <= 4
type Slips = List<(HoursLater, SlipMm)> where it.size <= 4

test "whichever ruler readings are far off, the record is as if they'd never been made" (
  honest: HonestVisits,
  slips: Slips,
) {
  set_time_limit(120s)
  with_server(() => {
    post_marks(plain_mill(), steady_creek())
    for (hour, mm) in honest { _ = visit_mill(30 * hour, mm) }
    paths = ["low-flows", "days", "peaks", "heights"]
    before = paths.map(path => read_mill(path).body)
    for (hour, mm) in slips { _ = visit_mill(30 * hour - 20, mm) }
    for i, path in paths { expect read_mill(path).body == before[i] }
  })
}

test "a logger's move is confined by a visit at or beyond the height on each side of it" {
  // The logger is moved between its heights at minutes 600 and 615.
  (before, after) = (each(600, 590), each(615, 625))
  with_server(() => {
    marks = marks_every(15, 1440, minute => if minute <= 600 { 500 } else { 800 })
    post_marks(rated_mill(), marks)
    for minute in [0, before, after, 1440] {
      expect post_visit(hydrologist(), minute_text(minute), "0.5", ["checked"]).status() == 201
    }

    listed = read_mill("heights")
    for i, mark in marks {
      if not (before < mark.minute < after) {
        expect units_at(listed, "heights.{i}.flow_m3s") == 500_000
      }
    }
  })
}

test "a moved logger changes no flow, if a visit says that it was moved" {
  with_server(() => {
    marks = marks_every(15, june_5, minute => if minute < june_3 + 735 { 500 } else { 800 })
    post_marks(plain_mill(), marks)
    for minute in [0, june_3 + 725, june_5] { _ = visit_mill(minute, 500) }
    expect visit_mill(june_3 + 730, 500, ["logger_moved"]).status() == 201
    expect visits_column("correction_m") == "0.000 0.000 -0.300 -0.300"
    expect visits_column("doubtful") == "false false false false"
    expect visits_column("logger_moved") == "false false true false"
    expect_steady_flows()
    expect not of_heights("provisional").has("true")
    expect column(four_days(), "days", "coverage_percent") == "100.00 100.00 100.00 100.00"
    expect visit_mill(june_3 + 730, 500).status() == 409

    // The heights before the move no longer have a visit on each side.
    withdraw_visit(june_3 + 725)
    expect_steady_flows()
    expect of_heights("provisional")
      == steady_creek().map(mark => "{0 < mark.minute <= june_3 + 720}")
  })
}

test "an hourly logger's move is corrected by a visit just before it and one just after" {
  with_server(() => {
    marks = marks_every(60, june_11, minute => if minute < june_5 + 780 { 500 } else { 200 })
    post_marks(plain_mill(), marks)
    for minute in [0, june_5 + 725] { _ = visit_mill(minute, 500) }
    _ = visit_mill(june_5 + 730, 500, ["logger_moved"])

    expect read_mill("low-flows").json_at("driest_days.0.mean_m3s") == "0.500000"
    expect visits_column("correction_m") == "0.000 0.000 0.300"
    expect visits_column("doubtful") == "false false false"
    expect of_heights("flow_m3s") == List.filled(marks.size, Text("0.500000"))
    expect of_heights("provisional") == marks.map(mark => "{mark.minute >= june_5 + 780}")
  })
}

// The logger is moved some minutes after the last move, to where it reads this many centimeters.
type MinutesLater = Int where 1 <= it <= 200
type Centimeters = Int where 0 <= it <= 300
type Moves = List<(MinutesLater, Centimeters)> where it.size <= 5
type VisitTimes = List<MinutesLater> where it.size <= 5

test "however a logger is moved, a steady creek has a steady flow" (
  steps: Moves,
  visit_steps: VisitTimes,
) {
  set_time_limit(120s)
  moves = List.filled_by(steps.size, i => Mark {
    minute: steps[..i + 1].sum(step => step.0),
    mm: 10 * steps[i].1,
  })

  with_server(() => {
    marks = marks_every(15, june_5, at => moves.last_where(move => move.minute <= at)?.mm else 500)
    post_marks(plain_mill(), marks)
    for move in moves {
      expect visit_mill(move.minute, 500, ["logger_moved"]).status() == 201
    }

    for i in 0..visit_steps.size { _ = visit_mill(visit_steps[..i + 1].sum(), 500) }
    expect_steady_flows()
    expect not visits_column("doubtful").contains("true")
    expect column(four_days(), "days", "coverage_percent") == "100.00 100.00 100.00 100.00"
  })
}

type LoggingMinutes = Int where 1 <= it <= 60

test "if a logger reports at least hourly, a move at any time is corrected" (
  step: LoggingMinutes,
  moved: MinutesLater,
  moved_to: Centimeters,
  max_gap: MinutesLater,
) {
  set_time_limit(120s)

  // It reads 0.02 m low at first, so the visit before the move matters too.
  marks = List.filled_by(moved / step + 2, i => Mark {
    minute: step * i,
    mm: if step * i < moved { 480 } else { 10 * moved_to },
  })

  with_server(() => {
    post_marks(plain_mill("\{\"name\":\"a\",\"max_gap_minutes\":{max_gap}}"), marks)
    _ = visit_mill(moved - 1, 500)
    _ = visit_mill(moved, 500, ["logger_moved"])
    expect of_heights("flow_m3s") == List.filled(marks.size, Text("0.500000"))
  })
}
