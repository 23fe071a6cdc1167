// Helpers for tests that run the real server on a simulated network, disk and clock.
import json
import server/scenarios { Reply, TestClient, as_user }
import ./main

const build_token = "token-of-the-build-system"
const team_token = "token-of-a-team-member"

pub fn with_server(files: [(Str, [u8])] = [], scene: fn()) {
  settings = ["BUILD_TOKENS=ci:{build_token}", "TEAM_TOKENS=ann:{team_token}"]
  scenarios.run(main.main, settings: settings, files: files, scene)
}

pub fn builder() -> TestClient {
  as_user("ci").with_header("authorization", "Bearer {build_token}")
}

pub fn member() -> TestClient {
  as_user("ann").with_header("authorization", "Bearer {team_token}")
}

// Runs a scene on a server that has the project "shop", whose changes go through staging.
pub fn with_shop(scene: fn()) {
  with_server(() => {
    pipeline = `{"stages":["staging"],"production":"production"}`
    expect builder().put("/projects/shop", pipeline).status() == 201
    scene()
  })
}

// Runs a scene on `with_shop`'s project, once `d1` has released the commit `a`.
pub fn with_a_released(scene: fn()) {
  with_shop(() => {
    commit("a", [], clock("08:00"))
    deploy("d1", "a", clock("08:30"))
    scene()
  })
}

// The same, and `a` has the child `b`, which hasn't been deployed.
pub fn with_b_waiting(scene: fn()) {
  with_a_released(() => {
    commit("b", ["a"], clock("09:00"))
    scene()
  })
}

// The ids in a list of changes, as in "b c".
pub fn listed(path: Str) -> Text {
  reply = get(path)
  List.filled_by(reply.int_at("changes.size"), n => reply.text_at("changes.{n}.id")).join(" ")
}

// A change's status and its lead time, as in "live 7200" or "waiting pending".
pub fn standing(id: Str) -> Text {
  reply = get("commits/{id}")
  kind = reply.text_at("lead_time.status")
  lead_time = if kind == "measured" { reply.json_at("lead_time.seconds") } else { kind }
  "{reply.text_at("status")} {lead_time}"
}

// A change's wait for each environment, as in "staging:null production:600".
pub fn waits(id: Str) -> Text {
  reply = get("commits/{id}")
  entries = List.filled_by(reply.int_at("lead_time.stages.size"), n => {
    stage = "lead_time.stages.{n}"
    "{reply.text_at("{stage}.environment")}:{reply.json_at("{stage}.seconds")}"
  })

  entries.join(" ")
}

// A report's count of lead times, and their median.
pub fn measured(path: Str = "report") -> (Int, Int) {
  report = get(path)
  (report.int_at("lead_time.measured.count"), report.int_at("lead_time.measured.median_seconds"))
}

// The status and the body of each of the project's lists, and of these commits and deployments.
pub fn all_reads(
  commits: [Text] = ["a", "b"],
  deployments: [Text] = ["d1", "d2", "d3"],
) -> List<(Int, Text)> {
  lists: List<Text> = [
    "report", "waiting", "abandoned", "failures", "deployments", "missing-commits",
  ]

  paths = lists
    + commits.map<Text>(id => "commits/{id}")
    + deployments.map<Text>(id => "deployments/{id}")
  paths.map(path => {
    reply = get(path)
    (reply.status(), reply.body)
  })
}

pub fn is_refused(reply: Reply, status: Int, code: Str) -> Bool {
  reply.status() == status and reply.text_at("error") == code
}

// The time, so many minutes into the day before a scene starts.
pub fn at(minutes: Int) -> Moment { Moment.from_seconds(1_803_772_800 + minutes * 60) }

// A time of day such as "09:00", on 2026-01-01.
pub fn clock(time: Str) -> Moment {
  hours = time[..2].to_int() else panic("no hour")
  minutes = time[3..].to_int() else panic("no minute")
  Moment.from_seconds(1_767_225_600) + 1h * hours + 1m * minutes
}

// What a build system sends for a time that was never set.
pub const unset = "1970-01-01T00:00:00Z"

// Each helper takes a time in any of these forms. A number is short for `at` of that number. Text
// is sent as it's written, for a test of an offset or a fraction of a second.
pub trait Time { in_rfc_3339(self) -> Text }

pub Moment is Time {
  fn in_rfc_3339(self) -> Text { "{self}" }
}

pub Int is Time {
  fn in_rfc_3339(self) -> Text { "{at(self)}" }
}

pub Str is Time {
  fn in_rfc_3339(self) -> Text { self }
}

pub Text is Time {
  fn in_rfc_3339(self) -> Text { self }
}

pub fn post(path: Str, body: Str) -> Reply { builder().post("/projects/shop/{path}", body) }

pub fn commit_json(id: Str, parents: [Text], time: any Time) -> Text {
  json.object()
    .put("id", id)
    .put("parents", parents)
    .put("committed_at", time.in_rfc_3339())
    .finish()
}

pub fn post_commits(commits: [Text]) -> Reply {
  post("commits", "\{\"commits\":[{commits.join(",")}]}")
}

pub fn post_commit(id: Str, parents: [Text], time: any Time) -> Reply {
  post_commits([commit_json(id, parents, time)])
}

pub fn commit(id: Str, parents: [Text], time: any Time) {
  expect post_commit(id, parents, time).status() == 200
}

// Each pair is a commit and its original.
pub fn post_copies(pairs: [(Text, Text)]) -> Reply {
  entries = pairs.map(it => json.object().put("commit", it.0).put("original", it.1).finish())
  post("copies", "\{\"copies\":[{entries.join(",")}]}")
}

pub fn post_marks(commits: [Text], is_abandoned: Bool, time: any Time) -> Reply {
  body = json.object().put("commits", commits).put("abandoned", is_abandoned)
  post("abandonments", body.put("at", time.in_rfc_3339()).finish())
}

pub fn get(path: Str) -> Reply { member().get("/projects/shop/{path}") }

pub fn post_deployment(
  id: Str,
  head: Str,
  time: any Time,
  environment: Str = "production",
  status: Str = "succeeded",
) -> Reply {
  body = json.object().put("id", id).put("environment", environment).put("commit", head)
  post("deployments", body.put("status", status).put("finished_at", time.in_rfc_3339()).finish())
}

pub fn deploy(
  id: Str,
  head: Str,
  time: any Time,
  environment: Str = "production",
  status: Str = "succeeded",
) {
  expect post_deployment(id, head, time, environment, status).status() == 201
}

pub fn delete_deployment(id: Str) -> Reply { builder().delete("/projects/shop/deployments/{id}") }

pub fn withdraw(id: Str) {
  reply = delete_deployment(id)
  expect reply.status() == 200 and reply.body == "\{\"id\":\"{id}\",\"withdrawn\":true}"
}

pub fn post_rollback(id: Str, deployment: Str, restores: Str, time: any Time) -> Reply {
  body = json.object().put("id", id).put("deployment", deployment).put("restores", restores)
  post("rollbacks", body.put("finished_at", time.in_rfc_3339()).finish())
}

pub fn roll_back(id: Str, deployment: Str, restores: Str, time: any Time) {
  expect post_rollback(id, deployment, restores, time).status() == 201
}

pub fn post_incident<T: Time>(id: Str, start: T, cause: Str? = none, end: T? = none) -> Reply {
  var body = json.object().put("id", id).put("started_at", start.in_rfc_3339())
  if cause is some(deployment) { body = body.put("deployment", deployment) }
  if end is some(time) { body = body.put("resolved_at", time.in_rfc_3339()) }
  post("incidents", body.finish())
}
