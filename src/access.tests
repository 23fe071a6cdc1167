import system { FakeEnv }

test "a team member's token can't also be a build system's" with Env = FakeEnv {} {
  Env.vars["BUILD_TOKENS"] = "ci:token-of-the-build-system"
  Env.vars["TEAM_TOKENS"] = "ann:token-of-a-team-member"
  expect tokens_from_settings() succeeds
  Env.vars["TEAM_TOKENS"] = "ann:token-of-a-team-member,bo:token-of-the-build-system"
  expect tokens_from_settings() fails
}
