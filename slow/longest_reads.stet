// Crowds read a million commits, and lone readers two million, within README.md's bound on memory.
// This takes about five minutes and 3 GB. README.md says how to run it.
import /test/helpers/crowds { read_in_crowd }
import /test/helpers/histories { grow_line }
import /test/helpers/program { check_peak_memory }

fn main() {
  api = program.connect()
  server = program.start()
  grow_line(api, "small", 0, 1_000)
  grow_line(api, "long", 0, 1_000_000)
  for count in [40, 80] {
    read_in_crowd(api, ["/projects/long/report"], count)
    check_peak_memory(server, 2_000)
  }

  grow_line(api, "long", 1_000_000, 2_000_000)
  for list in ["report", "waiting", "failures"] {
    for _ in 0..10 { _ = api.get("/projects/long/{list}") }
  }

  read_in_crowd(api, ["/projects/long/report"], 200)
  check_peak_memory(server, 3_000)
  program.kill(server)
}
