// Two million commits, with a million pairs and a million marks, are read with just the memory that
// README.md gives them. This takes about three minutes. README.md says how to run it.
import web
import /test/helpers/program { check_peak_memory }
import /test/helpers/reads { check_figures }
import /test/helpers/records {
  Pair, abandon, commit, commit_in_line, deploy, minute, pair, post_batch, post_commits, post_pairs,
  set_up,
}

const length = 2_000_000
const left_out = [48, 480, 4_800]

// Every fourth commit is a squash of the two before it, which are marked.
fn post_history(api: web.Client) {
  post_commits(api, "long", 0, length, n => {
    if left_out.has(n) { return none }
    if n % 4 == 3 { commit(n, [n - 3]) } else { commit_in_line(n) }
  })

  post_pairs(api, "long", 0, length / 2, squashed)
  abandon(api, "long", length / 2, n => squashed(n).original)
}

fn squashed(n: Int) -> Pair {
  squash = n / 2 * 4 + 3
  pair(squash, squash - 1 - n % 2)
}

fn main() {
  api = program.connect()
  server = program.start("3000000000")
  stages: List<Text> = ["dev", "qa", "staging"]
  set_up(api, "long", stages)
  post_history(api)
  environments = stages + ["production"]
  for n in 499..length by 500 {
    for turn, environment in environments {
      deploy(api, "long", environment, n, minute(n) + 10m * (turn + 1))
    }
  }

  for _ in 0..3 {
    check_figures(api.get("/projects/long/report").json(), [
      ("lead_time.measured.count", 1_499_413),
      ("lead_time.unknown", 584),
    ])

    _ = api.get("/projects/long/waiting")
  }

  post_batch(api, "long", left_out.map(commit_in_line))
  check_figures(api.get("/projects/long/report").json(), [("lead_time.measured.count", 1_500_000)])
  check_peak_memory(server, 3_000)
  program.kill(server)
}
