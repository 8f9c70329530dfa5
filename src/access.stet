// Who may do what.
import server/auth
import server/config
import server/http

pub const adviser_role = 1

pub fn sign_in(advisers: config.Tokens, request: http.SignInRequest) -> auth.SignIn<Text> {
  auth.by_proof(auth.verify_token(request.bearer(), advisers), adviser_role)
}
