// These tests break each rule in `State.rules` on purpose. The routes never do, so nothing else
// would notice if a rule were weakened.
import ./access { hydrologist_role }
import ./hydro/rating { Point }

fn mill() -> Station {
  Station {
    name: "Mill",
    utc_offset_minutes: 0,
    max_gap_minutes: 120,
    min_coverage_percent: 90,
    min_height: 0,
    max_height: 3,
  }
}

fn visit_by(id: Str) -> Visit { Visit { ruler: 1, observer_id: id, observer: id, note: "" } }

// Returns those whom the rules let make this edit. Hana is a hydrologist.
fn who_may(make_edit: fn(edit State)) -> Text {
  var before = State {}
  before.stations.put("mill", mill())
  before.heights.put(("mill", 0), 1)
  before.visits.put(("mill", 0), visit_by("val"))
  before.set_asides.put(("mill", 10), SetAside { to: 20, reason: "Ice" })
  before.fills.put(("mill", 0), Fill { flow: 1, basis: "A guess" })
  for id in ["mill", "pond"] {
    before.keys.put(id, Key { name: id, holder: :logger(id), hash: id })
  }

  for id in ["val", "wes"] {
    before.keys.put(id, Key { name: id, holder: :volunteer, hash: id })
  }

  var after = copy before
  make_edit(edit after)
  ["hana", "mill", "pond", "val", "wes", ""]
    .filter(id => {
      var tx =
        saved_state.fake_tx(id, Moment.epoch(), if id == "hana" { hydrologist_role } else { 0 })
      saved_state.run_rules(before, after, edit tx)
      tx.broken_rule is none
    })
    .join(" ")
}

test "a height comes from its own logger, and is never overwritten" {
  expect who_may(state => state.heights.put(("mill", 1), 1)) == "hana mill"
  expect who_may(state => state.heights.put(("mill", 0), 2)) == ""
  expect who_may(state => state.heights.remove(("mill", 0))) == "hana"
}

test "a new height is within its station's range, and an old one needn't be" {
  (height, allowed): (Height, Str) =
    each((-0.001, ""), (0, "hana mill"), (3, "hana mill"), (3.001, ""))
  expect who_may(state => state.heights.put(("mill", 1), height)) == allowed
  expect who_may(state => state.heights.put(("pond", 1), height)) == ""
  expect who_may(state => state.stations.put("mill", Station { ..mill(), min_height: 2 })) == "hana"
}

test "a visit comes from its observer, and is never overwritten" {
  expect who_may(state => state.visits.put(("mill", 1), visit_by("wes"))) == "wes"
  expect who_may(state => state.visits.put(("mill", 1), visit_by("mill"))) == ""
  expect who_may(state => state.visits.put(("mill", 0), visit_by("wes"))) == ""
  expect who_may(state => state.visits.remove(("mill", 0))) == "hana val"
}

test "stations, curves and keys are for a hydrologist" {
  curve = Curve { points: [Point { height: 0, flow: 0 }, Point { height: 1, flow: 1 }] }
  expect who_may(state => state.curves.put(("mill", 0), curve)) == "hana"
  expect who_may(state => state.keys.remove("val")) == "hana"
  expect who_may(state => state.stations.put("pond", mill())) == "hana"
  expect who_may(state => state.stations.remove("mill")) == ""
}

test "set-asides are for a hydrologist, and a station's share no instant" {
  (from, to): (Instant, Instant) = (each(9, 10, 11, 20, 21), each(9, 10, 19, 20, 21))
  row = SetAside { to, reason: "Silt" }
  is_allowed = from <= to and (from == 10 or to < 10 or from > 20)
  expect who_may(state => state.set_asides.put(("mill", from), row))
    == if is_allowed { "hana" } else { "" }
  expect who_may(state => state.set_asides.put(("pond", 9), row)) == "hana"
  expect who_may(state => state.set_asides.remove(("mill", 10))) == "hana"
}

test "fills are for a hydrologist" {
  day: DayNumber = each(0, 1)
  expect who_may(state => state.fills.put(("mill", day), Fill { flow: 0, basis: "Dry" })) == "hana"
  expect who_may(state => state.fills.remove(("mill", 0))) == "hana"
}

// The store reads a field that an older release didn't save as its default.
test "an old station gets the default settings, and an old visit is checked" {
  station = Station {
    name: "Old",
    utc_offset_minutes: 0,
    max_gap_minutes: 120,
    min_coverage_percent: 90,
  }

  expect station.max_drift == 0.1 and station.min_height == -100 and station.max_height == 100
  expect visit_by("val").is_checked and not visit_by("val").was_logger_moved
}
