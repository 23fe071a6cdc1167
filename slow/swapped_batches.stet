// A million commits whose batches are a few places out of order import about as fast as in order.
// This takes about three minutes and 3 GB. README.md says how to run it.
import tasks
import web
import /test/helpers/program
import /test/helpers/reads { check_figures, read_quickly }
import /test/helpers/records { batch_size, commit_in_line, deploy, minute, post_commits, set_up }

const length = 1_000_000
const batch_count = length / batch_size

type Posting = in_order | swapped | by_four_workers

// Returns how long it took, and panics once that's over `limit`.
fn import_line(
  api: web.Client,
  is_newest_first: Bool,
  posting: Posting,
  limit: Duration,
) -> Duration {
  project = "{posting.name}-{is_newest_first}"
  set_up(api, project, ["staging"])
  start = Clock.monotonic()
  _ = tasks.map_index(
    batch_count,
    max_tasks: if posting is :by_four_workers { 4 } else { 1 },
    turn => {
      place = if posting is :swapped and turn % 4 < 2 { turn ^ 1 } else { turn }
      first = (if is_newest_first { batch_count - 1 - place } else { place }) * batch_size
      post_commits(api, project, first, first + batch_size, n => commit_in_line(n))
      if Clock.monotonic() - start > limit { panic("{project} took over {limit}") }
    },
  )

  taken = Clock.monotonic() - start
  Console.print("{project} took {taken}")
  check_figures(read_quickly(api, "/projects/{project}/missing-commits"), [("total", 0)])
  deploy(api, project, "production", length - 1, minute(length - 1) + 1h)
  check_figures(read_quickly(api, "/projects/{project}/report"), [
    ("lead_time.measured.count", length),
    ("lead_time.measured.median_seconds", 30_003_570),
    ("lead_time.measured.max_seconds", 60_003_540),
  ])

  taken
}

fn main() {
  api = program.connect()
  server = program.start()
  for is_newest_first in [true, false] {
    usual = import_line(api, is_newest_first, :in_order, 5m)
    _ = import_line(api, is_newest_first, :swapped, usual * 3)
    _ = import_line(api, is_newest_first, :by_four_workers, usual * 3)
  }

  program.kill(server)
}
