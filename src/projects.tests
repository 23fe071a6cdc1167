import json
import server/scenarios { anonymous, kill, start }
import ./scene {
  builder, clock, commit, deploy, get, is_refused, member, post_deployment, standing, waits,
  with_b_waiting, with_server, with_shop,
}

with scenarios

test "a project survives a crash" {
  with_shop(() => {
    kill()
    start([])
    expect member().get("/projects").json_at("projects")
      == `[{"name":"shop","stages":["staging"],"production":"production"}]`
  })
}

test "a project's stages can change, but not its production" {
  with_shop(() => {
    longer = `{"stages":["test","staging"],"production":"production"}`
    expect builder().put("/projects/shop", longer).status() == 200
    moved = builder().put("/projects/shop", `{"production":"staging"}`)
    expect is_refused(moved, 409, "production_is_fixed")
    expect member().get("/projects").json_at("projects.0.stages") == `["test","staging"]`
  })
}

test "a stage that's dropped keeps its deployments, and takes no new ones" {
  with_shop(() => {
    commit("a", [], 0)
    deploy("s1", "a", 10, "staging")
    deploy("d1", "a", 30)
    expect builder().put("/projects/shop", `{"production":"production"}`).status() == 200
    expect get("deployments/s1").json_at("introduced") == `["a"]`
    expect get("commits/a").json_at("lead_time.stages")
      == `[{"environment":"production","seconds":1800}]`
    expect post_deployment("s1", "a", 10, "staging").status() == 200
    expect is_refused(post_deployment("s2", "a", 11, "staging"), 422, "unknown_environment")
  })
}

fn set_stages(stages: [Text]) -> Int {
  body = json.object().put("stages", stages).put("production", "production")
  builder().put("/projects/shop", body.finish()).status()
}

test "when stages are reordered, a change's waits follow and its lead time stays" {
  with_b_waiting(() => {
    expect set_stages(["qa", "staging"]) == 200
    deploy("q1", "b", clock("10:00"), "qa")
    deploy("s1", "b", clock("12:00"), "staging")
    deploy("d2", "b", clock("15:00"))
    expect waits("b") == "qa:3600 staging:7200 production:10800"

    expect set_stages(["staging", "qa"]) == 200
    expect waits("b") == "staging:10800 qa:null production:10800" and standing("b") == "live 21600"
  })
}

test "a project has up to 20 stages" {
  (count, status) = each((20, 200), (21, 400))
  with_shop(() => {
    expect set_stages(List.filled_by(count, n => "stage-{n}")) == status
  })
}

test "projects are listed with capitals first" {
  with_server(() => {
    for name in ["blog", "Zoo"] {
      expect builder().put("/projects/{name}", `{"production":"production"}`).status() == 201
    }

    list = member().get("/projects")
    expect list.text_at("projects.0.name") == "Zoo" and list.text_at("projects.1.name") == "blog"
  })
}

test "environments have plain names, and each is listed once" {
  with_server(() => {
    twice = builder().put("/projects/shop", `{"stages":["live"],"production":"live"}`)
    expect is_refused(twice, 400, "repeated_environment")
    for name in ["", "a/b", "..", "a b", "é", "a".repeat(201)] {
      expect builder().put("/projects/shop", "\{\"production\":\"{name}\"}").status() == 400
    }
  })
}

test "only a build system writes, and a stranger can't read" {
  with_shop(() => {
    expect member().put("/projects/blog", `{"production":"live"}`).status() == 403
    expect anonymous().put("/projects/blog", `{"production":"live"}`).status() == 401
    expect anonymous().get("/projects").status() == 401
    forger = anonymous().with_header("authorization", "Bearer [REDACTED]")
    expect forger.get("/projects").status() == 401
    expect builder().get("/projects").int_at("projects.size") == 1
    expect anonymous().get("/healthz").status() == 200
  })
}
