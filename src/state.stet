// The stored data, and the rules that every change to it has to pass.
import error
import time { DayNumber }
import server/saved_state { Tx }
import server/store
import ./access
import ./hydro/days { day_seconds, FillFlow }
import ./hydro/doubt { MaxDrift }
import ./hydro/rating { Curve }
import ./hydro/units { Height, Instant, Percent }

const id_characters = ascii_set("abcdefghijklmnopqrstuvwxyz0123456789-")

pub type StationId = Text where 1 <= it.size <= 64 and it.bytes.all(c => id_characters.has(c))
pub type Name = Text where 1 <= it.size <= 200
pub type UtcOffsetMinutes = Int where -720 <= it <= 840
pub type GapMinutes = Int where 1 <= it <= 1440

// The defaults are for stations that were saved before those fields existed, and so must never
// change. A PUT's defaults are separate, in routes/stations.stet.
pub data Station {
  name: Name,
  utc_offset_minutes: UtcOffsetMinutes,  // This says when the station's days begin.
  max_gap_minutes: GapMinutes,           // Nothing is known between heights that are further apart.
  min_coverage_percent: Percent,         // A day with less can't set a low-flow record.
  max_drift: MaxDrift = 0.1,             // A visit that shows more is doubtful.
  min_height: Height = -100,             // A height outside these is a logger's error code.
  max_height: Height = 100,
} where min_height < max_height

// The time at which this day begins at the station.
pub fn Station.start_of(self, day: Int) -> Int { day * day_seconds - @utc_offset_minutes * 60 }

pub fn Station.day_of(self, at: Instant) -> DayNumber {
  (at + @utc_offset_minutes * 60).floor_div(day_seconds)
}

pub type Note = Text where it.size <= 2000

// The observer's name is copied here, so that it outlasts their key.
pub data Visit {
  ruler: Height,
  observer_id: Text,
  observer: Text,
  note: Note,
  is_checked: Bool = true,  // This default is for visits that were saved before there was a flag.
  was_logger_moved: Bool = false,
}

// Why a hydrologist changed the record.
pub type Explanation = Text where 1 <= it.size <= 2000

// `to` is the last instant that's set aside.
pub data SetAside { to: Instant, reason: Explanation }

pub data Fill { flow: FillFlow, basis: Explanation }

// Whom a key was issued to. A logger belongs to one station, and a volunteer may visit any.
pub type Holder = logger(station: Text) | volunteer

// Only the hash of a key's token is kept.
pub data Key { name: Name, holder: Holder, hash: Text }
pub data KeyIndexes { hash: store.Index<Text> }

KeyIndexes is store.Indexes<Text, Key> {
  fn add_keys(edit self, _id: Text, key: Key) { @hash.add_unique(key.hash) }
}

pub type State {
  pub stations: store.Table<Text, Station> = store.Table(),

  // Heights are kept uncorrected, by station and time. Flows are never stored, so a curve or a
  // visit that's posted late applies to everything that it should.
  pub heights: store.Table<(Text, Instant), Height> = store.Table(),

  // By station, and the time from which the curve is in force.
  pub curves: store.Table<(Text, Instant), Curve> = store.Table(),

  // By station, and the time that the ruler was read.
  pub visits: store.Table<(Text, Instant), Visit> = store.Table(),

  // By station, and the first instant that's set aside.
  pub set_asides: store.Table<(Text, Instant), SetAside> = store.Table(),

  // By station, and the station's day.
  pub fills: store.Table<(Text, DayNumber), Fill> = store.Table(),

  // A key's id is the id of the caller who signs in with it.
  pub keys: store.Table<Text, Key, store.InMemory, KeyIndexes> = store.Table(),
}

pub State is store.Tables

pub const database = saved_state.Database<State>.new()

// Fails with 404 if there's no such station.
pub fn State.station(self, id: Str) -> Station { error.found(@stations.get(id)) }

pub fn State.check_station_exists(self, id: Str) { _ = @station(id) }

// Whether a set-aside that doesn't begin at `from` has any instant from then through `to`.
pub fn State.meets_another_set_aside(self, station: Str, from: Instant, to: Instant) -> Bool {
  // The others share no instant, so the last of them to begin is also the last to end.
  latest = @set_asides.all().under(station).through((station, to)).reversed().limit(2)
  latest.any(row => row.key().1 != from and row.value().to >= from)
}

pub State is saved_state.Stored {
  // A key may have been revoked since its request signed in.
  fn check_caller(self, user: saved_state.AppUser, _now: Moment) {
    if user.key_hash is not none and not @keys.has(user.id) {
      fail error.new(401, code: "key_revoked")
    }
  }

  fn rules(before: State, after: State, edit tx: Tx) {
    // A new table won't compile until it's listed here.
    State { stations, heights, curves, visits, set_asides, fills, keys } = after
    is_hydrologist = access.is_hydrologist(tx.role)

    stations_ok =
      stations.all_changes(before.stations, (_, _, now) => is_hydrologist and now is not none)
    kept_stations_ok =
      tx.keeps_rule("only a hydrologist sets up a station, and none is removed", stations_ok)
    proved require kept_stations_ok

    heights_ok = heights.all_changes(before.heights, ((station, _), was, now) => match (was, now) {
      (none, _) => is_hydrologist or access.is_logger_of(before, tx.user_id, station)
      (some(_), none) => is_hydrologist
      (some(_), some(_)) => false
    })

    kept_heights_ok = tx.keeps_rule(
      "a height comes from its own logger, and only a hydrologist removes it",
      heights_ok,
    )
    proved require kept_heights_ok

    // Heights that were saved before the range changed stay as they are.
    range_ok = heights.all_changes(before.heights, ((id, _), _, now) => match now {
      some(height) =>
        stations.get(id) is some(station) and station.min_height <= height <= station.max_height
      none => true
    })

    kept_range_ok = tx.keeps_rule("a new height is within its station's range", range_ok)
    proved require kept_range_ok

    curves_ok = curves.all_changes(before.curves, (_, _, _) => is_hydrologist)
    kept_curves_ok = tx.keeps_rule("only a hydrologist changes a curve", curves_ok)
    proved require kept_curves_ok

    visits_ok = visits.all_changes(before.visits, (_, was, now) => match (was, now) {
      (none, _) => (is_hydrologist or access.is_volunteer(before, tx.user_id))
        and now?.observer_id == tx.user_id
      (some(visit), none) => is_hydrologist or visit.observer_id == tx.user_id
      (some(_), some(_)) => false
    })

    kept_visits_ok = tx.keeps_rule(
      "a visit comes from its observer, and only they or a hydrologist withdraw it",
      visits_ok,
    )
    proved require kept_visits_ok

    set_asides_ok = set_asides.all_changes(before.set_asides, (_, _, _) => is_hydrologist)
    kept_set_asides_ok = tx.keeps_rule("only a hydrologist changes a set-aside", set_asides_ok)
    proved require kept_set_asides_ok

    apart_ok = set_asides.all_changes(before.set_asides, ((id, from), _, now) => match now {
      some(row) => from <= row.to and not after.meets_another_set_aside(id, from, row.to)
      none => true
    })

    tx.guard_rule("a set-aside runs forward, and shares no instant with another", apart_ok)

    fills_ok = fills.all_changes(before.fills, (_, _, _) => is_hydrologist)
    kept_fills_ok = tx.keeps_rule("only a hydrologist changes a fill", fills_ok)
    proved require kept_fills_ok

    keys_ok = keys.all_changes(before.keys, (_, _, _) => is_hydrologist)
    kept_keys_ok = tx.keeps_rule("only a hydrologist issues or revokes a key", keys_ok)
    proved require kept_keys_ok
  }
}
