// Who is calling, and what they may do.
import codec
import error
import server/auth
import server/config
import server/http
import server/saved_state { Tx }
import ./hydro/units { Instant }
import ./state { database, hydrologist_role, State }

pub type Hydrologist = http.Staff<Text>

// Hydrologists' tokens come from a setting. Everyone else has a key that a hydrologist issued.
pub fn sign_in(hydrologists: config.Tokens, request: http.SignInRequest) -> auth.SignIn<Text> {
  if auth.verify_token(request.bearer(), hydrologists) is some(proof) {
    return auth.by_proof(proof, hydrologist_role)
  }

  auth.by_hash(request.bearer(), hash => {
    (id, _) = database.state().keys.find(it => it.hash, codec.hex(hash)) else return :unknown
    :found(id, 0)
  })
}

fn is_hydrologist(tx: Tx) -> Bool { tx.role >= hydrologist_role }

// A hydrologist may post heights too, as from a logger's memory card.
pub fn permit_heights(state: State, tx: Tx, station: Str) {
  if not (is_hydrologist(tx) or state.is_logger_of(tx.user_id, station)) {
    fail error.forbidden("only this station's logger or a hydrologist may post its heights")
  }
}

// Returns the name of a person who may post and read visits. A logger may do neither, since its key
// is left in the field and visits have people's names.
pub fn observer_name(state: State, user_id: Str, role: Int) -> Text {
  claim succeeds == (role >= hydrologist_role or state.keys.row(user_id)?.holder == :volunteer)

  if role >= hydrologist_role { return user_id }
  if state.keys.get(user_id) is some(key) and key.holder is :volunteer { return key.name }
  fail error.forbidden("only a volunteer or a hydrologist may post or read visits")
}

// For a public route, which leaves visits out for the callers that `observer_name` would refuse.
pub fn sees_visits(state: State, caller: http.PublicCaller<Text>?) -> Bool {
  claim result
    == (caller is some(who)
      and (who.role >= hydrologist_role or state.keys.row(who.id)?.holder == :volunteer))

  caller is some(known) and (known.role >= hydrologist_role or state.is_volunteer(known.id))
}

// A logger is refused before the visit is looked up, or a 404 would tell it when visits were made.
pub fn permit_withdrawal(state: State, tx: Tx, station: Str, at: Instant) {
  _ = observer_name(state, tx.user_id, tx.role)
  visit = error.found(state.visits.get((station, at)))
  if not (is_hydrologist(tx) or visit.observer_id == tx.user_id) {
    fail error.forbidden("only its observer or a hydrologist may withdraw a visit")
  }
}
