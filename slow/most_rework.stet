// Long histories of squashes are read within README.md's bound on memory, with their pairs and
// marks. This takes about two minutes and 3 GB. README.md says how to run it.
import /test/helpers/crowds { read_in_crowd }
import /test/helpers/histories { check_squashes, grow_line, post_squashes, release_root }
import /test/helpers/program { check_peak_memory }
import /test/helpers/records { abandon, id_of }

fn main() {
  api = program.connect()
  server = program.start()
  grow_line(api, "small", 0, 1_000)

  // That's a million and a half commits, and a million pairs.
  release_root(api, "long")
  post_squashes(api, "long", 0, 500_000)
  check_squashes(api, "long", 1_000_001, 0)
  check_peak_memory(server, 3_000)

  // Then it's two million commits, which are all marked, and a third more pairs.
  post_squashes(api, "long", 500_000, 666_666)
  abandon(api, "long", 1_999_999, id_of)
  check_squashes(api, "long", 1_333_001, 332)
  read_in_crowd(api, ["/projects/long/report", "/projects/long/abandoned"], 200)
  check_peak_memory(server, 3_000)
  program.kill(server)
}
