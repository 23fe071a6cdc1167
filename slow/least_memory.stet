// Two million commits, with a million pairs and a million marks, are read with just the memory that
// README.md gives them. This takes about three minutes. README.md says how to run it.
import json
import web
import /test/histories {
  commit, commit_in_line, date_in_line, deploy, id_of, midnight, post_batch, post_commits, set_up,
}
import /test/rework { Marks, Pair, Pairs }
import /test/run { send }
import /test/helpers/program { check_peak_memory }
import /test/helpers/reads { check_figures }

const length = 2_000_000
const left_out = [48, 480, 4_800]

// Every fourth commit is a squash of the two before it, which are marked.
fn post_squashes(api: web.Client) {
  post_commits(api, "long", length, n => {
    if left_out.has(n) { return none }
    if n % 4 == 3 { commit(n, [n - 3], date_in_line(n, length)) } else { commit_in_line(n, length) }
  })

  for first in 0..length by 2_000 {
    copies = List.filled_by(1_000, at => {
      squash = first + at / 2 * 4 + 3
      Pair { commit: id_of(squash), original: id_of(squash - 1 - at % 2) }
    })

    send(api, "POST", "/projects/long/copies", json.encode(Pairs { copies }))
    marks = Marks {
      commits: copies.map<Text>(pair => pair.original),
      abandoned: true,
      at: midnight,
    }

    send(api, "POST", "/projects/long/abandonments", json.encode(marks))
  }
}

fn main() {
  api = program.connect()
  server = program.start("3000000000")
  stages: List<Text> = ["dev", "qa", "staging"]
  set_up(api, "long", stages)
  post_squashes(api)
  environments = stages + ["production"]
  for n in 499..length by 500 {
    for turn, environment in environments {
      deploy(api, "long", environment, n, date_in_line(n, length) + 10m * (turn + 1))
    }
  }

  for _ in 0..3 {
    check_figures(api.get("/projects/long/report").json(), [
      ("lead_time.measured.count", 1_499_413),
      ("lead_time.unknown", 584),
    ])

    _ = api.get("/projects/long/waiting")
  }

  post_batch(api, "long", left_out.map(n => commit_in_line(n, length)))
  check_figures(api.get("/projects/long/report").json(), [("lead_time.measured.count", 1_500_000)])
  check_peak_memory(server, 3_000)
  program.kill(server)
}
