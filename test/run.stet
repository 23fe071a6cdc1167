// Runs the built server on a long history, for what a simulation can't show: real sockets and
// files, speed and memory.
import exec
import json
import web
import ./helpers/program
import ./helpers/reads { check, check_figures }
import ./helpers/records {
  Commit, batch_size, commit, deploy, minute, post_commits, request, set_up,
}

const commit_count = 100_000

// Its parents are a branch that's never posted, and the `count` commits before it.
fn merge(n: Int, count: Int) -> Commit {
  earlier = List.filled_by<Int>(min(n, count), back => n - 1 - back)
  commit(n, [commit_count + n] + earlier)
}

// The first batch that's sent has the longest titles and comes close to the largest body.
fn post_commits_newest_first(api: web.Client) {
  newest = commit_count - batch_size
  title = "a".repeat(1_000)
  post_commits(api, "shop", newest, commit_count, n => Commit { ..merge(n, 19), title })
  for batch in reverse 0..newest / batch_size {
    post_commits(api, "shop", batch * batch_size, (batch + 1) * batch_size, n => merge(n, 1))
  }
}

// Every hundredth commit is staged at once, and released half a minute later.
fn post_deployments(api: web.Client) {
  for n in 99..commit_count by 100 {
    deploy(api, "shop", "staging", n, minute(n))
    deploy(api, "shop", "production", n, minute(n) + 30s)
  }
}

// Each of these would have delivered the whole history before it was written.
fn withdraw_dry_runs(api: web.Client) {
  for n in 0..100 {
    deploy(api, "shop", "production", commit_count - 1, minute(n), "dry-run-{n}")
  }

  for n in 0..100 {
    _ = api.request("/projects/shop/deployments/dry-run-{n}", request("DELETE", ""))
  }
}

fn check_reads(api: web.Client) {
  check_figures(api.get("/projects/shop/report").json(), [
    ("lead_time.measured.count", commit_count),
    ("lead_time.measured.max_seconds", 99 * 60 + 30),
    ("releases.failed", 1),
  ])

  check_figures(api.get("/projects/shop/waiting").json(), [("total", 99_900)])
  check_figures(api.get("/projects/shop/missing-commits").json(), [("total", commit_count)])
  failure = api.get("/projects/shop/failures").json().at("failures").item(0).tree()
  check("the recovery time", failure.at("recovery_seconds").int(), 30)
}

// Only the main line was imported, so the first deployments carry all of its missing branches at
// once. The newest commit is left waiting.
fn check_import(api: web.Client) {
  stages = List.filled_by<Text>(20, n => "stage-{n}")
  set_up(api, "import", stages)
  post_commits(api, "import", 0, commit_count, n => merge(n, 1))
  for environment in stages + ["production"] {
    deploy(api, "import", environment, commit_count - 2, minute(commit_count))
  }

  check_figures(api.get("/projects/import/report").json(), [("not_live.waiting", 1)])
}

fn main() {
  api = program.connect(timeout: 10s)
  var server = program.start()
  set_up(api, "shop", ["staging"])
  post_commits_newest_first(api)
  post_deployments(api)
  withdraw_dry_runs(api)

  rollback = json.object()
    .put("id", "r1")
    .put("finished_at", minute(commit_count))
    .put("deployment", "production-{commit_count - 1}")
    .put("restores", "production-99")
  _ = api.request("/projects/shop/rollbacks", request("POST", rollback.finish()))

  // It's all really on the disk.
  program.kill(server)
  server = program.start()
  check_reads(api)
  check_import(api)
  if exec.stop(server, :term, 10s) is not :exited(0) { panic("the server didn't stop cleanly") }
}
