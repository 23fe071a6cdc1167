// Runs the built server on long histories of squashes, copies of copies and abandoned commits.
import web
import ./helpers/histories { check_squashes, post_squashes, release_root }
import ./helpers/program { check_peak_memory }
import ./helpers/reads { check }
import ./helpers/records {
  abandon, commit, copies_json, id_of, pair, post_commits, post_pairs, release, request,
}

// Each commit after 1 is a copy of the one before.
fn check_chain(api: web.Client, project: Str, is_newest_first: Bool) {
  length = 100_000
  release_root(api, project)
  post_commits(api, project, 1, length + 1, n => commit(n, [0]))
  post_pairs(api, project, 0, length - 1, n => {
    newer = if is_newest_first { length - n } else { n + 2 }
    pair(newer, newer - 1)
  })

  closing = request("POST", copies_json([pair(1, length)]))
  :response(reply) = api.send("/projects/{project}/copies", closing) else panic("no reply came")
  check("the status of a pair that closes the chain", reply.status, 409)

  release(api, project, length)
  contents = api.get("/projects/{project}/deployments/production-{length}").json()
  if contents.at("introduced").decode<List<Text>>() != [id_of(1)] {
    panic("the chain's last copy should introduce just its first original")
  }
}

fn main() {
  api = program.connect()
  server = program.start()
  check_chain(api, "chain", false)
  check_chain(api, "reversed-chain", true)

  // The last 100 squashes aren't released.
  release_root(api, "squashes")
  post_squashes(api, "squashes", 0, 30_100)
  abandon(api, "squashes", 90_301, id_of)
  check_squashes(api, "squashes", 60_001, 200)

  check_peak_memory(server, 600)
  program.kill(server)
}
