// Runs the built server on long histories of squashes, copies of copies and abandoned commits.
import json { Json }
import web
import ./crowd { release }
import ./run { Batch, Commit, batch_size, minute, send }
import ./helpers/program { check_peak_memory }
import ./helpers/reads { check }

pub data Pair is Json { commit: Text, original: Text }
pub data Pairs is Json { copies: List<Pair> }
pub data Marks is Json { commits: List<Text>, abandoned: Bool, at: Moment }

// Gives `post` the numbers from `start` up to `end`.
fn in_batches<E>(start: Int, end: Int, post: fn([Int]) fails E) {
  for first in start..end by batch_size {
    post(List.filled_by<Int>(min(batch_size, end - first), at => first + at))
  }
}

// Sets up a project whose commit 0 is released.
pub fn set_up(api: web.Client, project: Str) {
  send(api, "PUT", "/projects/{project}", `{"stages":["staging"],"production":"production"}`)
  post_commits(api, project, 0, 1, _ => 0)
  release(api, project, "first", 0)
}

fn post_commits(api: web.Client, project: Str, start: Int, end: Int, parent_of: fn(Int) -> Int) {
  in_batches(start, end, numbers => {
    commits = numbers.map(n => {
      parents: List<Text> = if n == 0 { [] } else { [parent_of(n).hex(40)] }
      Commit { id: n.hex(40), parents, committed_at: minute(n), title: "a".repeat(60) }
    })

    send(api, "POST", "/projects/{project}/commits", json.encode(Batch { commits }))
  })
}

// `pair_at` gives a commit and its original.
fn post_pairs(api: web.Client, project: Str, start: Int, end: Int, pair_at: fn(Int) -> (Int, Int)) {
  in_batches(start, end, numbers => {
    copies = numbers.map(n => {
      (commit, original) = pair_at(n)
      Pair { commit: commit.hex(40), original: original.hex(40) }
    })

    send(api, "POST", "/projects/{project}/copies", json.encode(Pairs { copies }))
  })
}

// Marks the commits from 0 up to `count`.
pub fn abandon(api: web.Client, project: Str, count: Int) {
  in_batches(0, count, numbers => {
    marks = Marks { commits: numbers.map(n => n.hex(40)), abandoned: true, at: minute(0) }
    send(api, "POST", "/projects/{project}/abandonments", json.encode(marks))
  })
}

// Adds the squashes after the first `start`, up to `end` in all. Every third commit is a squash of
// the two before it, and every 500th squash is released.
pub fn post_squashes(api: web.Client, project: Str, start: Int, end: Int) {
  post_commits(api, project, 3 * start + 1, 3 * end + 1, n => if n % 3 == 0 {
    n - 3
  } else {
    n - 1
  })

  post_pairs(api, project, 2 * start, 2 * end, n => (n / 2 * 3 + 3, n / 2 * 3 + 1 + n % 2))
  for n in start + 500..=end by 500 { release(api, project, "d{n}", 3 * n) }
}

pub fn check_report(api: web.Client, project: Str, measured: Int, abandoned: Int) {
  report = api.get("/projects/{project}/report").json()
  check(
    "the count of lead times",
    report.at("lead_time").at("measured").at("count").int(),
    measured,
  )
  check("the count of waiting changes", report.at("not_live").at("waiting").int(), 0)
  check("the count of abandoned changes", report.at("not_live").at("abandoned").int(), abandoned)
}

// Each commit after 1 is a copy of the one before.
fn check_chain(api: web.Client, project: Str, is_newest_first: Bool) {
  length = 100_000
  set_up(api, project)
  post_commits(api, project, 1, length + 1, _ => 0)
  post_pairs(api, project, 0, length - 1, n => {
    commit = if is_newest_first { length - n } else { n + 2 }
    (commit, commit - 1)
  })

  closing = json.encode(Pairs { copies: [Pair { commit: 1.hex(40), original: length.hex(40) }] })
  request = web.Request { method: "POST", body: :bytes("application/json", closing.bytes) }
  :response(reply) = api.send("/projects/{project}/copies", request) else panic("no reply came")
  check("the status of a pair that closes the chain", reply.status, 409)

  release(api, project, "d2", length)
  contents = api.get("/projects/{project}/deployments/d2").json()
  if contents.at("introduced").decode<List<Text>>() != [1.hex(40)] {
    panic("the chain's last copy should introduce just its first original")
  }
}

fn main() {
  api = program.connect()
  server = program.start()
  check_chain(api, "chain", false)
  check_chain(api, "reversed-chain", true)

  // The last 100 squashes aren't released.
  set_up(api, "squashes")
  post_squashes(api, "squashes", 0, 30_100)
  abandon(api, "squashes", 90_301)
  check_report(api, "squashes", 60_001, 200)

  check_peak_memory(server, 600)
  program.kill(server)
}
