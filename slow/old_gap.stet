// A history that's close to the longest that can be read can still have its old gaps filled.
// Its name and ids are the longest allowed. This takes about three minutes and 8 GB.
// README.md says how to run it.
import json
import web
import /test/run { Batch, Commit, batch_size, minute, send }
import /test/helpers/program
import /test/helpers/reads { check }

const commit_count = 2_000_000

// This has too many ancestors to look through, so filling it looks through all that came after it.
const later_gap = 130_002

// Like real hashes, these are scattered through the store.
fn id_of(n: Int) -> Text { (n * 2_654_435_761 % 4_294_967_296).hex(40).repeat(5) }
const project = "s".repeat(200)

fn post_commits(api: web.Client, first: Int, count: Size) {
  commits = List.filled_by(count, at => {
    n = first + at
    parents = List.filled_by<Text>(min(n, 2), back => id_of(n - 1 - back))
    Commit { id: id_of(n), parents, committed_at: minute(n), title: "" }
  })

  send(api, "POST", "/projects/{project}/commits", json.encode(Batch { commits }))
}

fn count_missing(api: web.Client) -> Int {
  api.get("/projects/{project}/missing-commits").json().at("total").int()
}

fn main() {
  api = program.connect(timeout: 60s)
  server = program.start()
  send(api, "PUT", "/projects/{project}", `{"production":"production"}`)
  post_commits(api, 0, 1)
  for first in 2..commit_count by batch_size {
    skipped = Int(first == later_gap)
    post_commits(api, first + skipped, batch_size - skipped)
  }

  check("the count of missing commits", count_missing(api), 2)
  post_commits(api, later_gap, 1)
  check("the count of missing commits", count_missing(api), 1)
  post_commits(api, 1, 1)
  check("the count of missing commits", count_missing(api), 0)
  program.kill(server)
}
