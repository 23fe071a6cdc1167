// Eighty people on slow connections read a deployment of a million commits, within README.md's 2
// GB. This takes about seven minutes. README.md says how to run it.
import tasks
import web
import /test/helpers/crowds { read_slowly }
import /test/helpers/program { check_peak_memory }
import /test/helpers/reads { read_quickly }
import /test/helpers/records { commit_in_line, deploy, minute, post_commits, set_up }

const length = 1_000_000

fn main() {
  api = program.connect()
  var server = program.start()
  set_up(api, "long", [])
  post_commits(api, "long", 0, length, n => commit_in_line(n))
  deploy(api, "long", "production", length - 1, minute(length - 1) + 1h)
  path: Url = "/projects/long/deployments/production-{length - 1}"
  answer = api.request(path, web.Request { max_body: 50_000_000 }).body

  // One slow reader shuts nobody out, even of the same reply.
  (is_answered, _) = tasks.all(
    () => read_slowly(api, path, answer, Clock.monotonic() + 20s),
    () => {
      _ = tasks.sleep(8s)
      _ = read_quickly(api, "/projects/long/report")
      _ = api.request(path, web.Request { max_body: answer.size })
    },
  )

  if not is_answered { panic("a lone reader was turned away") }

  // The first of these readers have the time to read all of it slowly.
  read_in_slow_crowd(api, path, answer, 4m)
  check_peak_memory(server, 2_000)

  // With just that much memory, none gets 507.
  program.kill(server)
  server = program.start("2000000000")
  read_in_slow_crowd(api, path, answer, 1m)
  program.kill(server)
}

fn read_in_slow_crowd(api: web.Client, path: Url, answer: [u8], length_of_time: Duration) {
  hurry_at = Clock.monotonic() + length_of_time
  answered = tasks.map_index(80, _ => read_slowly(api, path, answer, hurry_at))
  if not answered.has(true) { panic("every reader was turned away") }
}
