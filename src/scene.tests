// Helpers for tests that run the real server on a simulated network, disk and clock.
import json
import server/scenarios { Reply, TestClient, as_user }
import ./main

const build_token = "token-of-the-build-system"
const team_token = "token-of-a-team-member"

pub fn with_server(files: [(Str, [u8])] = [], scene: fn()) {
  settings = ["BUILD_TOKENS=ci:{build_token}", "TEAM_TOKENS=ann:{team_token}"]
  scenarios.run(main.main, settings: settings, files: files, scene)
}

pub fn builder() -> TestClient {
  as_user("ci").with_header("authorization", "Bearer {build_token}")
}

pub fn member() -> TestClient {
  as_user("ann").with_header("authorization", "Bearer {team_token}")
}

// Runs a scene on a server that has the project "shop", whose changes go through staging.
pub fn with_shop(scene: fn()) {
  with_server(() => {
    pipeline = `{"stages":["staging"],"production":"production"}`
    expect builder().put("/projects/shop", pipeline).status() == 201
    scene()
  })
}

// The same, but "shop" has no stages. It has the commits `a` and `b`, and `d1`, which released `a`.
pub fn with_first_release(scene: fn()) {
  with_server(() => {
    expect builder().put("/projects/shop", `{"production":"production"}`).status() == 201
    commits: List<Text> = [
      `{"id":"a","parents":[],"committed_at":"2026-03-02T09:00:00Z"}`,
      `{"id":"b","parents":["a"],"committed_at":"2026-03-02T11:00:00Z"}`,
    ]

    expect post_commits(commits).status() == 200
    expect post_deployment_at("d1", "a", "2026-03-02T10:00:00Z").status() == 201
    scene()
  })
}

// A time of day such as "09:00", on the day of `with_first_release`. It's in the minutes of `at`.
pub fn clock(time: Str) -> Int {
  day = (Moment.from_seconds(1_772_409_600) - at(0)).seconds() / 60
  day
    + (time[..2].to_int() else panic("no hour")) * 60
    + (time[3..].to_int() else panic("no minute"))
}

// Runs a scene on `with_shop`'s project, once `d1` has released the commit `a`.
pub fn with_a_released(scene: fn()) {
  with_shop(() => {
    commit("a", [], clock("08:00"))
    deploy("d1", "a", clock("08:30"))
    scene()
  })
}

// The ids in a list of changes, as in "b c".
pub fn listed(path: Str) -> Text {
  reply = get(path)
  List.filled_by(reply.int_at("changes.size"), n => reply.text_at("changes.{n}.id")).join(" ")
}

// A change's status and its lead time, as in "live 7200" or "waiting pending".
pub fn standing(id: Str) -> Text {
  reply = get("commits/{id}")
  kind = reply.text_at("lead_time.status")
  lead_time = if kind == "measured" { reply.json_at("lead_time.seconds") } else { kind }
  "{reply.text_at("status")} {lead_time}"
}

pub fn is_refused(reply: Reply, status: Int, code: Str) -> Bool {
  reply.status() == status and reply.text_at("error") == code
}

// The time, so many minutes into the day before a scene starts.
pub fn at(minutes: Int) -> Moment { Moment.from_seconds(1_803_772_800 + minutes * 60) }

pub fn post(path: Str, body: Str) -> Reply { builder().post("/projects/shop/{path}", body) }

pub fn commit_json(id: Str, parents: [Text], minutes: Int) -> Text {
  json.object().put("id", id).put("parents", parents).put("committed_at", at(minutes)).finish()
}

pub fn post_commits(commits: [Text]) -> Reply {
  post("commits", "\{\"commits\":[{commits.join(",")}]}")
}

pub fn commit(id: Str, parents: [Text], minutes: Int) {
  expect post_commits([commit_json(id, parents, minutes)]).status() == 200
}

// Each pair is a commit and its original.
pub fn post_copies(pairs: [(Text, Text)]) -> Reply {
  entries = pairs.map(it => json.object().put("commit", it.0).put("original", it.1).finish())
  post("copies", "\{\"copies\":[{entries.join(",")}]}")
}

pub fn post_marks(commits: [Text], is_abandoned: Bool, minutes: Int) -> Reply {
  body = json.object().put("commits", commits).put("abandoned", is_abandoned)
  post("abandonments", body.put("at", at(minutes)).finish())
}

pub fn get(path: Str) -> Reply { member().get("/projects/shop/{path}") }

pub fn post_deployment(
  id: Str,
  head: Str,
  minutes: Int,
  environment: Str = "production",
  status: Str = "succeeded",
) -> Reply {
  body = json.object().put("id", id).put("environment", environment).put("commit", head)
  post("deployments", body.put("status", status).put("finished_at", at(minutes)).finish())
}

// For a time that `at` can't give, in RFC 3339.
pub fn post_deployment_at(id: Str, head: Str, time: Str, status: Str = "succeeded") -> Reply {
  body = json.object().put("id", id).put("environment", "production").put("commit", head)
  post("deployments", body.put("status", status).put("finished_at", time).finish())
}

pub fn deploy(
  id: Str,
  head: Str,
  minutes: Int,
  environment: Str = "production",
  status: Str = "succeeded",
) {
  expect post_deployment(id, head, minutes, environment, status).status() == 201
}

pub fn delete_deployment(id: Str) -> Reply { builder().delete("/projects/shop/deployments/{id}") }

pub fn withdraw(id: Str) {
  reply = delete_deployment(id)
  expect reply.status() == 200 and reply.body == "\{\"id\":\"{id}\",\"withdrawn\":true}"
}

pub fn post_rollback(id: Str, deployment: Str, restores: Str, minutes: Int) -> Reply {
  body = json.object().put("id", id).put("deployment", deployment).put("restores", restores)
  post("rollbacks", body.put("finished_at", at(minutes)).finish())
}

pub fn roll_back(id: Str, deployment: Str, restores: Str, minutes: Int) {
  expect post_rollback(id, deployment, restores, minutes).status() == 201
}

pub fn post_incident(id: Str, start: Int, cause: Str? = none, end: Int? = none) -> Reply {
  var body = json.object().put("id", id).put("started_at", at(start))
  if cause is some(deployment) { body = body.put("deployment", deployment) }
  if end is some(minutes) { body = body.put("resolved_at", at(minutes)) }
  post("incidents", body.finish())
}
