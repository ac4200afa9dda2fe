// Who is calling. Engineers and release managers have tokens, which the operator sets.
import server/auth
import server/config
import server/http

const engineer_role = 0

// A route that takes `http.Staff` is for release managers only.
pub const manager_role = 1

pub type Tokens { engineers: config.Tokens, managers: config.Tokens }

pub fn Tokens.from_env() -> Tokens {
  engineers = config.tokens_from_env("ENGINEER_TOKENS")
  managers = config.tokens_from_env("MANAGER_TOKENS")
  if engineers.overlaps(managers) {
    fail config.invalid("ENGINEER_TOKENS", "it can't have a token that's also in MANAGER_TOKENS")
  }

  Tokens { engineers, managers }
}

pub fn Tokens.sign_in(self, request: http.SignInRequest) -> auth.SignIn<Text> {
  if auth.verify_token(request.bearer(), @managers) is some(manager) {
    return auth.by_proof(manager, manager_role)
  }

  auth.by_proof(auth.verify_token(request.bearer(), @engineers), engineer_role)
}
