// Runs the built server on a long history, for what a simulation can't show: real sockets and
// files, speed and memory.
import exec
import json { Json }
import web
import ./helpers/program
import ./helpers/reads { check }

pub data Commit is Json { id: Text, parents: List<Text>, committed_at: Moment, title: Text }
pub data Batch is Json { commits: List<Commit> }

data Deployment is Json {
  id: Text,
  environment: Text,
  commit: Text,
  status: Text,
  finished_at: Moment,
}

const commit_count = 100_000
pub const batch_size = 1_000

pub fn send(api: web.Client, method: Str, path: Url, body: Str) {
  request = web.Request { method, body: :bytes("application/json", body.bytes) }
  _ = api.request(path, request)
}

pub fn minute(n: Int) -> Moment { Moment.from_seconds(1_600_000_000 + n * 60) }
fn id_of(n: Int) -> Text { n.hex(40) }

// A commit each minute, which merges a branch that's never posted. The first batch that's sent has
// the longest titles and comes close to the largest body.
fn post_commits_newest_first(api: web.Client) {
  for batch in reverse 0..commit_count / batch_size {
    is_largest = batch == commit_count / batch_size - 1
    commits = List.filled_by(batch_size, at => {
      n = batch * batch_size + at
      var parents: List<Text> = ["branch-{n}"]
      for back in 1..=min(n, if is_largest { 19 } else { 1 }) { parents.push(id_of(n - back)) }
      title = "a".repeat(if is_largest { 1_000 } else { 60 })
      Commit { id: id_of(n), parents, committed_at: minute(n), title }
    })

    send(api, "POST", "/projects/shop/commits", json.encode(Batch { commits }))
  }
}

// Every hundredth commit is staged at once, and released half a minute later.
fn post_deployments(api: web.Client) {
  for n in 99..commit_count by 100 {
    for (environment, delay) in [("staging", 0s), ("production", 30s)] {
      deployment = Deployment {
        id: "{environment}-{n}",
        environment,
        commit: id_of(n),
        status: "succeeded",
        finished_at: minute(n) + delay,
      }

      send(api, "POST", "/projects/shop/deployments", json.encode(deployment))
    }
  }
}

// Each of these would have delivered the whole history before it was written.
fn withdraw_dry_runs(api: web.Client) {
  for n in 0..100 {
    dry_run = Deployment {
      id: "dry-run-{n}",
      environment: "production",
      commit: id_of(commit_count - 1),
      status: "succeeded",
      finished_at: minute(n),
    }

    send(api, "POST", "/projects/shop/deployments", json.encode(dry_run))
  }

  for n in 0..100 {
    send(api, "DELETE", "/projects/shop/deployments/dry-run-{n}", "")
  }
}

fn check_reads(api: web.Client) {
  report = api.get("/projects/shop/report").json()
  measured = report.at("lead_time").at("measured")
  check("the count of lead times", measured.at("count").int(), commit_count)
  check("the longest lead time", measured.at("max_seconds").int(), 99 * 60 + 30)
  check("the count of failed releases", report.at("releases").at("failed").int(), 1)

  check("the waiting list", api.get("/projects/shop/waiting").json().at("total").int(), 99_900)
  missing = api.get("/projects/shop/missing-commits").json()
  check("the count of missing commits", missing.at("total").int(), commit_count)
  failure = api.get("/projects/shop/failures").json().at("failures").item(0).tree()
  check("the recovery time", failure.at("recovery_seconds").int(), 30)
}

// Only the main line was imported, so the first deployments carry all of its missing branches at
// once. The newest commit is left waiting.
fn check_import(api: web.Client) {
  stages = List.filled_by<Text>(20, n => "stage-{n}")
  project = json.object().put("stages", stages).put("production", "production")
  send(api, "PUT", "/projects/import", project.finish())
  for first in 0..commit_count by batch_size {
    commits = List.filled_by(batch_size, at => {
      n = first + at
      parents: List<Text> = if n == 0 { [] } else { [id_of(n - 1), "branch-{n}"] }
      Commit { id: id_of(n), parents, committed_at: minute(n), title: "" }
    })

    send(api, "POST", "/projects/import/commits", json.encode(Batch { commits }))
  }

  for environment in stages + ["production"] {
    deployment = Deployment {
      id: environment,
      environment,
      commit: id_of(commit_count - 2),
      status: "succeeded",
      finished_at: minute(commit_count),
    }

    send(api, "POST", "/projects/import/deployments", json.encode(deployment))
  }

  not_live = api.get("/projects/import/report").json().at("not_live").tree()
  check("the count of waiting changes", not_live.at("waiting").int(), 1)
}

fn main() {
  api = program.connect(timeout: 10s)
  var server = program.start()
  send(api, "PUT", "/projects/shop", `{"stages":["staging"],"production":"production"}`)
  post_commits_newest_first(api)
  post_deployments(api)
  withdraw_dry_runs(api)

  rollback = json.object()
    .put("id", "r1")
    .put("finished_at", minute(commit_count))
    .put("deployment", "production-{commit_count - 1}")
    .put("restores", "production-99")
  send(api, "POST", "/projects/shop/rollbacks", rollback.finish())

  // It's all really on the disk.
  program.kill(server)
  server = program.start()
  check_reads(api)
  check_import(api)
  if exec.stop(server, :term, 10s) is not :exited(0) { panic("the server didn't stop cleanly") }
}
