// Who is calling, and what they may do.
import codec
import server/auth
import server/config
import server/http
import ./state { database, hydrologist_role }

pub type Hydrologist = http.Staff<Text>

// Hydrologists' tokens come from a setting. Everyone else has a key that a hydrologist issued.
pub fn sign_in(hydrologists: config.Tokens, request: http.SignInRequest) -> auth.SignIn<Text> {
  if auth.verify_token(request.bearer(), hydrologists) is some(proof) {
    return auth.by_proof(proof, hydrologist_role)
  }

  auth.by_hash(request.bearer(), hash => {
    (id, _) = database.state().keys.find(it => it.hash, codec.hex(hash)) else return :unknown
    :found(id, 0)
  })
}
