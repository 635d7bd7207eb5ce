// Who is calling, and what they may do.
import server/auth
import server/config
import server/http
import ./state { hydrologist_role }

pub type Hydrologist = http.Staff<Text>

pub fn sign_in(hydrologists: config.Tokens, request: http.SignInRequest) -> auth.SignIn<Text> {
  auth.by_proof(auth.verify_token(request.bearer(), hydrologists), hydrologist_role)
}
