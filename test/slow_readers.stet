// Has a crowd on slow connections ask for each kind of large reply, and watches the server's
// memory.
import json
import tasks
import web
import ./histories { commit, deploy, id_of, midnight, post_batch, post_commits, set_up }
import ./rework { Marks, Pair, Pairs }
import ./run { Commit, batch_size, send }
import ./helpers/program { check_peak_memory }
import ./helpers/reads { read_slowly }

// Each of these titles takes 6 KB in JSON. Half of the commits are abandoned.
fn post_long_titles(api: web.Client) {
  set_up(api, "titles", [])
  title = "\u{1}".repeat(1_000)
  for first in 0..2_000 by 250 {
    commits = List.filled_by(250, at => Commit { ..commit(first + at, [], midnight), title })
    post_batch(api, "titles", commits)
  }

  marks = Marks { commits: List.filled_by(1_000, n => id_of(n)), abandoned: true, at: midnight }
  send(api, "POST", "/projects/titles/abandonments", json.encode(marks))
}

// Commit 0 is deployed, and is a copy of all the others.
fn post_long_ids(api: web.Client) {
  set_up(api, "ids", [])
  post_commits(api, "ids", 1, n => commit(n, [], midnight))
  for first in 0..25_000 by batch_size {
    commits = List.filled_by(batch_size, at => {
      Commit { ..commit(0, [], midnight), id: id_of(first + at).repeat(5) }
    })

    post_batch(api, "ids", commits)
    copies = commits.map(it => Pair { commit: id_of(0), original: it.id })
    send(api, "POST", "/projects/ids/copies", json.encode(Pairs { copies }))
  }

  deploy(api, "ids", "production", 0, midnight)
}

// Large batches and short replies get through meanwhile.
fn use_other_project(api: web.Client, until: MonotonicTime) {
  set_up(api, "other", [])
  title = "a".repeat(1_000)
  commits = List.filled_by(batch_size, n => Commit { ..commit(n, [], midnight), title })
  while Clock.monotonic() < until {
    post_batch(api, "other", copy commits)
    _ = api.get("/projects/other/report")
    _ = tasks.sleep(500ms)
  }
}

fn main() {
  api = program.connect()
  server = program.start()
  post_long_titles(api)
  post_long_ids(api)
  paths: List<Url> = [
    "/projects/titles/waiting?limit=1000",
    "/projects/titles/abandoned?limit=1000",
    "/projects/ids/deployments/production-0",
    "/projects/ids/commits/{id_of(0)}",
  ]

  // Together, their replies would take 1.8 GB.
  answers = paths.map(path => api.get(path).body)
  hurry_at = Clock.monotonic() + 15s
  (answered, _) = tasks.all(
    () => tasks.map_index(320, n => read_slowly(api, paths[n % 4], answers[n % 4], hurry_at)),
    () => use_other_project(api, hurry_at),
  )

  if answered.count(it => it) < 20 { panic("too few readers were answered") }
  check_peak_memory(server, 700)
  program.kill(server)
}
