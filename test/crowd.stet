// Has a crowd read a long history from the built server, and watches the server's memory.
import ./helpers/crowds { read_in_crowd }
import ./helpers/histories { grow_line }
import ./helpers/program { check_peak_memory }

fn main() {
  api = program.connect()
  server = program.start()
  grow_line(api, "small", 0, 1_000)
  grow_line(api, "long", 0, 250_000)
  read_in_crowd(api, ["/projects/long/report"], 40)

  // That's twice what the server takes with one reader.
  check_peak_memory(server, 600)
  program.kill(server)
}
