// Who is calling, and what they may do.
import codec
import error
import server/auth
import server/config
import server/http
import server/saved_state { Tx }
import ./hydro/units { Instant }
import ./state { database, State }

// The role that sign-in gives a hydrologist.
pub const hydrologist_role = 1

pub type Hydrologist = http.Staff<Text>

// Hydrologists' tokens come from a setting. Everyone else has a key that a hydrologist issued.
pub fn sign_in(hydrologists: config.Tokens, request: http.SignInRequest) -> auth.SignIn<Text> {
  if auth.verify_token(request.bearer(), hydrologists) is some(proof) {
    return auth.by_proof(proof, hydrologist_role)
  }

  auth.by_hash(request.bearer(), hash => {
    (id, _) = database.state().keys.find(it => it.hash, codec.hex(hash)) else return :unknown
    :found(id, 0)
  })
}

pub fn is_hydrologist(role: Int) -> Bool { role >= hydrologist_role }

pub fn is_logger_of(state: State, user_id: Str, station: Str) -> Bool {
  state.keys.get(user_id) is some(key) and key.holder is :logger(own) and own == station
}

pub fn is_volunteer(state: State, user_id: Str) -> Bool {
  state.keys.get(user_id) is some(key) and key.holder is :volunteer
}

// Whether this caller may post and read visits. A logger may do neither, since its key is left in
// the field and visits have people's names.
fn is_observer(state: State, user_id: Str, role: Int) -> Bool {
  is_hydrologist(role) or is_volunteer(state, user_id)
}

// A hydrologist may post heights too, as from a logger's memory card.
pub fn permit_heights(state: State, tx: Tx, station: Str) {
  if not (is_hydrologist(tx.role) or is_logger_of(state, tx.user_id, station)) {
    fail error.forbidden("only this station's logger or a hydrologist may post its heights")
  }
}

pub fn permit_visits(state: State, user_id: Str, role: Int) {
  claim succeeds == (role >= hydrologist_role or state.keys.row(user_id)?.holder == :volunteer)

  if not is_observer(state, user_id, role) {
    fail error.forbidden("only a volunteer or a hydrologist may post or read visits")
  }
}

// Returns the name to save with this caller's visit, or fails if they may not post one.
pub fn observer_name(state: State, user_id: Str, role: Int) -> Text {
  claim succeeds == (role >= hydrologist_role or state.keys.row(user_id)?.holder == :volunteer)

  permit_visits(state, user_id, role)
  if is_hydrologist(role) { return user_id }
  state.keys.get(user_id)?.name else panic("a volunteer has a key")
}

// For a public route, which leaves visits out for the callers that `permit_visits` would refuse.
pub fn sees_visits(state: State, caller: http.PublicCaller<Text>?) -> Bool {
  claim result
    == (caller is some(who)
      and (who.role >= hydrologist_role or state.keys.row(who.id)?.holder == :volunteer))

  caller is some(known) and is_observer(state, known.id, known.role)
}

// A logger is refused before the visit is looked up, or a 404 would tell it when visits were made.
pub fn permit_withdrawal(state: State, tx: Tx, station: Str, at: Instant) {
  permit_visits(state, tx.user_id, tx.role)
  visit = error.found(state.visits.get((station, at)))
  if not (is_hydrologist(tx.role) or visit.observer_id == tx.user_id) {
    fail error.forbidden("only its observer or a hydrologist may withdraw a visit")
  }
}
