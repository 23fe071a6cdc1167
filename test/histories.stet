// Helpers for the scripts that post long histories, with hashes for ids.
import codec
import json
import sha256
import web
import ./run { Batch, Commit, batch_size, send }

// 2026-01-01T00:00:00Z
pub const midnight = Moment.from_seconds(1_767_225_600)

// Ids that began alike would take less room in the store than real ones do.
pub fn id_of(n: Int) -> Text { codec.hex(sha256.sha256("{n}")[..20]) }

pub fn commit(n: Int, parents: [Int], committed_at: Moment) -> Commit {
  Commit { id: id_of(n), parents: parents.map(id_of), committed_at, title: "a".repeat(60) }
}

// A line has a commit each minute, and its last is at midnight.
pub fn date_in_line(n: Int, length: Int) -> Moment { midnight - 1m * (length - 1 - n) }

pub fn commit_in_line(n: Int, length: Int) -> Commit {
  parents: List<Int> = if n == 0 { [] } else { [n - 1] }
  commit(n, parents, date_in_line(n, length))
}

pub fn set_up(api: web.Client, project: Str, stages: [Text]) {
  pipeline = json.object().put("stages", stages).put("production", "production")
  send(api, "PUT", "/projects/{project}", pipeline.finish())
}

pub fn post_batch(api: web.Client, project: Str, take commits: List<Commit>) {
  send(api, "POST", "/projects/{project}/commits", json.encode(Batch { commits }))
}

// Posts the commits that `commit_at` gives for the numbers below `count`.
pub fn post_commits(api: web.Client, project: Str, count: Int, commit_at: fn(Int) -> Commit?) {
  for first in 0..count by batch_size {
    numbers = List.filled_by<Int>(min(batch_size, count - first), at => first + at)
    post_batch(api, project, numbers.filter_map(commit_at))
  }
}

// The deployment's id is its environment and the commit's number, as in "staging-7".
pub fn deploy(api: web.Client, project: Str, environment: Str, n: Int, finished_at: Moment) {
  body = json.object().put("id", "{environment}-{n}").put("environment", environment)
  deployment = body.put("commit", id_of(n)).put("status", "succeeded")
  send(
    api,
    "POST",
    "/projects/{project}/deployments",
    deployment.put("finished_at", finished_at).finish(),
  )
}
