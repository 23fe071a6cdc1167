// Who is calling. Build systems are the server's staff, and may write. Team members may only read.
import settings
import server/auth
import server/config
import server/http

const team_role = 0
pub const build_role = 1

pub type Tokens { build: config.Tokens, team: config.Tokens }

pub fn tokens_from_settings() -> Tokens {
  build = config.tokens_from_env("BUILD_TOKENS")
  team = config.tokens_from_env("TEAM_TOKENS")
  if team.overlaps(build) {
    fail settings.invalid("TEAM_TOKENS", "overlaps with BUILD_TOKENS")
  }

  Tokens { build, team }
}

pub fn sign_in(tokens: Tokens, request: http.SignInRequest) -> auth.SignIn<Text> {
  if auth.verify_token(request.bearer(), tokens.build) is some(proof) {
    return auth.by_proof(proof, build_role)
  }

  auth.by_proof(auth.verify_token(request.bearer(), tokens.team), team_role)
}
