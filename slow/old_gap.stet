// A history that's close to the longest that can be read can still have its old gaps filled.
// Its name and ids are the longest allowed. This takes about three minutes and 8 GB.
// README.md says how to run it, and why the later gap can get 422 `over_cpu` on a slower machine.
import web
import /test/helpers/program
import /test/helpers/reads { check }
import /test/helpers/records { Commit, long_id_of, minute, post_batch, post_commits, set_up }

const commit_count = 2_000_000

// This has too many ancestors to look through, so filling it looks through all that came after it.
const later_gap = 130_002

const project = "s".repeat(200)

// Its parents are the two commits before it.
fn long_commit(n: Int) -> Commit {
  parents = List.filled_by<Text>(min(n, 2), back => long_id_of(n - 1 - back))
  Commit { id: long_id_of(n), parents, committed_at: minute(n), title: "" }
}

fn count_missing(api: web.Client) -> Int {
  api.get("/projects/{project}/missing-commits").json().at("total").int()
}

fn main() {
  api = program.connect(timeout: 60s)
  server = program.start()
  set_up(api, project, [])
  post_batch(api, project, [long_commit(0)])
  post_commits(api, project, 2, commit_count + 2, n => {
    if n == later_gap { none } else { long_commit(n) }
  })

  check("the count of missing commits", count_missing(api), 2)
  post_batch(api, project, [long_commit(later_gap)])
  check("the count of missing commits", count_missing(api), 1)
  post_batch(api, project, [long_commit(1)])
  check("the count of missing commits", count_missing(api), 0)
  program.kill(server)
}
