// Makes records and posts them to the built server. A script refers to each commit by a number.
import codec
import json { Json }
import sha256
import web
import ./reads { check }

pub const batch_size = 1_000

// A hash of 40 characters. Ids that began alike would take less room in the store than real ones.
pub fn id_of(n: Int) -> Text { codec.hex(sha256.sha256("{n}")[..20]) }

// The longest id that's allowed.
pub fn long_id_of(n: Int) -> Text { id_of(n).repeat(5) }

// Minute 0 is in 2020, so the first three million are in the past.
pub fn minute(n: Int) -> Moment { Moment.from_seconds(1_600_000_000 + n * 60) }

pub data Commit is Json { id: Text, parents: List<Text>, committed_at: Moment, title: Text }

// It's dated at the minute of its number.
pub fn commit(n: Int, parents: [Int]) -> Commit {
  Commit {
    id: id_of(n),
    parents: parents.map(id_of),
    committed_at: minute(n),
    title: "a".repeat(60),
  }
}

pub fn commit_in_line(n: Int) -> Commit {
  parents: List<Int> = if n == 0 { [] } else { [n - 1] }
  commit(n, parents)
}

pub data Pair is Json { commit: Text, original: Text }

pub fn pair(copied: Int, original: Int) -> Pair {
  Pair { commit: id_of(copied), original: id_of(original) }
}

pub fn request(method: Str, body: Str) -> web.Request {
  web.Request { method, body: :bytes("application/json", body.bytes) }
}

// Returns the status, and fails unless it's a success.
fn post(api: web.Client, project: Str, records: Str, body: Str) -> Int {
  api.request("/projects/{project}/{records}", request("POST", body)).status
}

pub fn set_up(api: web.Client, project: Str, stages: [Text]) {
  body = json.object().put("stages", stages).put("production", "production")
  _ = api.request("/projects/{project}", request("PUT", body.finish()))
}

// Gives `post_one` the numbers from `start` up to `end`.
fn in_batches<E>(start: Int, end: Int, post_one: fn([Int]) fails E) {
  for first in start..end by batch_size {
    post_one(List.filled_by<Int>(min(batch_size, end - first), at => first + at))
  }
}

pub fn post_batch(api: web.Client, project: Str, commits: [Commit]) {
  _ = post(api, project, "commits", json.object().put("commits", commits).finish())
}

// Posts the commits that `at` gives for the numbers from `start` up to `end`.
pub fn post_commits(api: web.Client, project: Str, start: Int, end: Int, at: fn(Int) -> Commit?) {
  in_batches(start, end, numbers => post_batch(api, project, numbers.filter_map(at)))
}

pub fn copies_json(pairs: [Pair]) -> Text { json.object().put("copies", pairs).finish() }

// Likewise for pairs.
pub fn post_pairs(api: web.Client, project: Str, start: Int, end: Int, at: fn(Int) -> Pair) {
  in_batches(start, end, numbers => _ = post(api, project, "copies", copies_json(numbers.map(at))))
}

// Marks the commits whose ids `at` gives for the numbers below `count`.
pub fn abandon(api: web.Client, project: Str, count: Int, at: fn(Int) -> Text) {
  in_batches(0, count, numbers => {
    body = json.object().put("commits", numbers.map(at)).put("abandoned", true)
    _ = post(api, project, "abandonments", body.put("at", minute(0)).finish())
  })
}

// Posts a new success of commit `n`. Unless it's given an id, that's as in "staging-7".
pub fn deploy(
  api: web.Client,
  project: Str,
  environment: Str,
  n: Int,
  finished_at: Moment,
  id: Str? = none,
) {
  body = json.object()
    .put("id", id else "{environment}-{n}")
    .put("environment", environment)
    .put("commit", id_of(n))
    .put("status", "succeeded")
    .put("finished_at", finished_at)
  check("a new deployment's status", post(api, project, "deployments", body.finish()), 201)
}

// Deploys commit `n` to production, a minute after it was made.
pub fn release(api: web.Client, project: Str, n: Int, id: Str? = none) {
  deploy(api, project, "production", n, minute(n + 1), id)
}
