import server/scenarios { anonymous, kill, start }
import ./scene {
  builder, commit, deploy, get, is_refused, member, post_deployment, with_server, with_shop,
}

with scenarios

test "a project survives a crash" {
  with_shop(() => {
    kill()
    start([])
    expect member().get("/projects").json_at("projects")
      == `[{"name":"shop","stages":["staging"],"production":"production"}]`
  })
}

test "a project's stages can change, but not its production" {
  with_shop(() => {
    longer = `{"stages":["test","staging"],"production":"production"}`
    expect builder().put("/projects/shop", longer).status() == 200
    moved = builder().put("/projects/shop", `{"production":"staging"}`)
    expect is_refused(moved, 409, "production_is_fixed")
    expect member().get("/projects").json_at("projects.0.stages") == `["test","staging"]`
  })
}

test "a stage that's dropped keeps its deployments, and takes no new ones" {
  with_shop(() => {
    commit("a", [], 0)
    deploy("s1", "a", 10, "staging")
    deploy("d1", "a", 30)
    expect builder().put("/projects/shop", `{"production":"production"}`).status() == 200
    expect get("deployments/s1").json_at("introduced") == `["a"]`
    expect get("commits/a").json_at("lead_time.stages")
      == `[{"environment":"production","seconds":1800}]`
    expect post_deployment("s1", "a", 10, "staging").status() == 200
    expect is_refused(post_deployment("s2", "a", 11, "staging"), 422, "unknown_environment")
  })
}

test "environments have plain names, and each is listed once" {
  with_server(() => {
    twice = builder().put("/projects/shop", `{"stages":["live"],"production":"live"}`)
    expect is_refused(twice, 400, "repeated_environment")
    for name in ["", "a/b", "..", "a b", "é", "a".repeat(201)] {
      expect builder().put("/projects/shop", "\{\"production\":\"{name}\"}").status() == 400
    }
  })
}

test "only a build system writes, and a stranger can't read" {
  with_shop(() => {
    expect member().put("/projects/blog", `{"production":"live"}`).status() == 403
    expect anonymous().put("/projects/blog", `{"production":"live"}`).status() == 401
    expect anonymous().get("/projects").status() == 401
    forger = anonymous().with_header("authorization", "Bearer [REDACTED]")
    expect forger.get("/projects").status() == 401
    expect builder().get("/projects").int_at("projects.size") == 1
    expect anonymous().get("/healthz").status() == 200
  })
}
