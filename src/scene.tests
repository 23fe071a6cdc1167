// Helpers for tests that run the real server on a simulated network, disk and clock.
import server/scenarios { Reply, TestClient, as_user }
import ./main

const build_token = "token-of-the-build-system"
const team_token = "token-of-a-team-member"

pub fn with_server(scene: fn()) {
  settings = ["BUILD_TOKENS=ci:{build_token}", "TEAM_TOKENS=ann:{team_token}"]
  scenarios.run(main.main, settings: settings, scene)
}

pub fn builder() -> TestClient {
  as_user("ci").with_header("authorization", "Bearer {build_token}")
}

pub fn member() -> TestClient {
  as_user("ann").with_header("authorization", "Bearer {team_token}")
}

// Runs a scene on a server that has the project "shop", whose changes go through staging.
pub fn with_shop(scene: fn()) {
  with_server(() => {
    pipeline = `{"stages":["staging"],"production":"production"}`
    expect builder().put("/projects/shop", pipeline).status() == 201
    scene()
  })
}

pub fn is_refused(reply: Reply, status: Int, code: Str) -> Bool {
  reply.status() == status and reply.text_at("error") == code
}
