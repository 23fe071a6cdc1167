// The long histories that more than one script posts.
import web
import ./reads { check_figures }
import ./records { commit, commit_in_line, pair, post_commits, post_pairs, release, set_up }

// Adds the commits from `start` up to `end` to a project's one line, with a release every 500.
pub fn grow_line(api: web.Client, project: Str, start: Int, end: Int) {
  set_up(api, project, [])
  post_commits(api, project, start, end, n => commit_in_line(n))
  for n in start + 499..end by 500 { release(api, project, n) }
}

// Sets up a project with one stage, whose commit 0 is released.
pub fn release_root(api: web.Client, project: Str) {
  set_up(api, project, ["staging"])
  post_commits(api, project, 0, 1, n => commit_in_line(n))
  release(api, project, 0)
}

// Adds the squashes after the first `start`, up to `end` in all, on top of that root. Every third
// commit is a squash of the two before it, and every 500th squash is released.
pub fn post_squashes(api: web.Client, project: Str, start: Int, end: Int) {
  post_commits(api, project, 3 * start + 1, 3 * end + 1, n => {
    if n % 3 == 0 { commit(n, [n - 3]) } else { commit_in_line(n) }
  })

  post_pairs(api, project, 2 * start, 2 * end, n => pair(n / 2 * 3 + 3, n / 2 * 3 + 1 + n % 2))
  for n in start + 500..=end by 500 { release(api, project, 3 * n) }
}

// Each change is either measured or abandoned, so none is waiting.
pub fn check_squashes(api: web.Client, project: Str, measured: Int, abandoned: Int) {
  check_figures(api.get("/projects/{project}/report").json(), [
    ("lead_time.measured.count", measured),
    ("not_live.waiting", 0),
    ("not_live.abandoned", abandoned),
  ])
}
