// Who is calling. Supervisors have tokens from the setting SUPERVISOR_TOKENS.
import server/auth
import server/config
import server/http

pub const supervisor_role = 1

pub fn sign_in(supervisors: config.Tokens, request: http.SignInRequest) -> auth.SignIn<Text> {
  auth.by_proof(auth.verify_token(request.bearer(), supervisors), supervisor_role)
}
