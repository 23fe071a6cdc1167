// Has a crowd on slow connections ask for each kind of large reply, and watches the server's
// memory.
import tasks
import web
import ./helpers/crowds { read_slowly }
import ./helpers/program { check_peak_memory }
import ./helpers/records {
  Commit, Pair, abandon, batch_size, commit, id_of, long_id_of, post_batch, post_commits,
  post_pairs, release, set_up,
}

// Each of these titles takes 6 KB in JSON. Half of the commits are abandoned.
fn post_long_titles(api: web.Client) {
  set_up(api, "titles", [])
  title = "\u{1}".repeat(1_000)
  for first in 0..2_000 by 250 {
    post_commits(api, "titles", first, first + 250, n => Commit { ..commit(n, []), title })
  }

  abandon(api, "titles", 1_000, id_of)
}

// Commit 0 is deployed, and is a copy of all the others.
fn post_long_ids(api: web.Client) {
  set_up(api, "ids", [])
  post_batch(api, "ids", [commit(0, [])])
  post_commits(api, "ids", 0, 25_000, n => Commit { ..commit(0, []), id: long_id_of(n) })
  post_pairs(api, "ids", 0, 25_000, n => Pair { commit: id_of(0), original: long_id_of(n) })
  release(api, "ids", 0)
}

// Large batches and short replies get through meanwhile.
fn use_other_project(api: web.Client, until: MonotonicTime) {
  set_up(api, "other", [])
  title = "a".repeat(1_000)
  commits = List.filled_by(batch_size, n => Commit { ..commit(n, []), title })
  while Clock.monotonic() < until {
    post_batch(api, "other", commits)
    _ = api.get("/projects/other/report")
    _ = tasks.sleep(500ms)
  }
}

fn main() {
  api = program.connect()
  server = program.start()
  post_long_titles(api)
  post_long_ids(api)
  paths: List<Url> = [
    "/projects/titles/waiting?limit=1000",
    "/projects/titles/abandoned?limit=1000",
    "/projects/ids/deployments/production-0",
    "/projects/ids/commits/{id_of(0)}",
  ]

  // Together, their replies would take 1.8 GB.
  answers = paths.map(path => api.get(path).body)
  hurry_at = Clock.monotonic() + 15s
  (answered, _) = tasks.all(
    () => tasks.map_index(320, n => read_slowly(api, paths[n % 4], answers[n % 4], hurry_at)),
    () => use_other_project(api, hurry_at),
  )

  if answered.count(it => it) < 20 { panic("too few readers were answered") }
  check_peak_memory(server, 700)
  program.kill(server)
}
