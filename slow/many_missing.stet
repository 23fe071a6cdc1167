// A million commits that were imported without their merged branches are read in seconds.
// This takes about a minute and a half, and 2 GB. README.md says how to run it.
import web
import /test/helpers/program
import /test/helpers/reads { check_figures, read_quickly }
import /test/helpers/records { Commit, commit, deploy, id_of, minute, post_commits, set_up }

// The commits of the main line have the lowest numbers. Each merges a branch that's never posted.
const first_side_commit = 1_000_000
const first_missing = 2_000_000

fn merge(n: Int) -> Commit {
  parents: List<Int> = if n == 0 { [] } else { [n - 1, first_missing + n] }
  commit(n, parents)
}

// A commit that's never merged branches from each of the main line's.
fn check_side_commits(api: web.Client) {
  length = 500_000
  set_up(api, "sides", ["staging"])
  post_commits(api, "sides", 0, length, n => merge(n))
  post_commits(api, "sides", 0, length, n => {
    Commit { ..commit(first_side_commit + n, [n]), committed_at: minute(n) + 30s }
  })

  deploy(api, "sides", "production", length - 1, minute(length - 1) + 1h)
  deploy(api, "sides", "staging", length - 1, minute(length - 1) + 30m)
  check_figures(read_quickly(api, "/projects/sides/report"), [
    ("lead_time.measured.count", 500_000),
    ("lead_time.measured.median_seconds", 15_003_570),
    ("lead_time.measured.max_seconds", 30_003_540),
    ("lead_time.unknown", 499_999),
    ("lead_time.releases_unknown", 1),
    ("not_live.waiting", 1),
    ("not_live.unknown", 499_999),
  ])

  check_figures(read_quickly(api, "/projects/sides/waiting"), [("total", 500_000)])
  check_figures(read_quickly(api, "/projects/sides/missing-commits"), [("total", 499_999)])
  oldest = read_quickly(api, "/projects/sides/commits/{id_of(first_side_commit)}")
  if oldest.at("status").text() != "unknown" { panic("a missing commit may hide the oldest") }
}

fn check_half_deployed(api: web.Client) {
  length = 1_000_000
  set_up(api, "half", ["staging"])
  post_commits(api, "half", 0, length, n => merge(n))
  deploy(api, "half", "production", 500_000, minute(length - 1) + 1h)
  check_figures(read_quickly(api, "/projects/half/report"), [
    ("lead_time.measured.count", 500_001),
    ("lead_time.unknown", 0),
    ("not_live.waiting", 499_999),
    ("not_live.unknown", 0),
  ])
}

fn main() {
  api = program.connect()
  server = program.start()
  check_side_commits(api)
  check_half_deployed(api)
  program.kill(server)
}
