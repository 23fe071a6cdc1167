// Has a crowd read a long history from the built server, and watches the server's memory.
import json
import tasks
import web
import ./run { Batch, Commit, batch_size, minute, send }
import ./helpers/program { check_peak_memory }
import ./helpers/reads { check, gets_answer }

pub fn release(api: web.Client, project: Str, id: Str, commit: Int) {
  body = json.object().put("id", id).put("environment", "production").put("commit", commit.hex(40))
  deployment = body.put("status", "succeeded").put("finished_at", minute(commit + 1)).finish()
  reply = api.post("/projects/{project}/deployments", :bytes("application/json", deployment.bytes))
  check("a new deployment's status", reply.status, 201)
}

// Adds the commits from `start` up to `end` to a project's one line, with a release every 500.
pub fn grow_line(api: web.Client, project: Str, start: Int, end: Int) {
  send(api, "PUT", "/projects/{project}", `{"production":"production"}`)
  for first in start..end by batch_size {
    commits = List.filled_by(batch_size, at => {
      n = first + at
      parents: List<Text> = if n == 0 { [] } else { [(n - 1).hex(40)] }
      Commit { id: n.hex(40), parents, committed_at: minute(n), title: "a".repeat(60) }
    })

    send(api, "POST", "/projects/{project}/commits", json.encode(Batch { commits }))
  }

  for n in start + 499..end by 500 { release(api, project, "d{n}", n) }
}

// Sends `count` readers at once, spread over `paths`. Meanwhile it uses the project "small".
pub fn read_in_crowd(api: web.Client, paths: [Url], count: Int) {
  answers = paths.map(path => api.get(path).body)
  (answered, _) = tasks.all(
    () => tasks.map_index(
      count,
      n => gets_answer(api, paths[n % paths.size], answers[n % paths.size]),
    ),
    () => use_small_project(api, "crowd-of-{count}"),
  )

  if not answered.has(true) { panic("every reader was turned away") }
}

fn use_small_project(api: web.Client, id_prefix: Str) {
  for n in 0..10 {
    _ = tasks.sleep(300ms)
    release(api, "small", "{id_prefix}-{n}", 999)
    _ = api.get("/projects/small/report")
  }
}

fn main() {
  api = program.connect()
  server = program.start()
  grow_line(api, "small", 0, 1_000)
  grow_line(api, "long", 0, 250_000)
  read_in_crowd(api, ["/projects/long/report"], 40)

  // That's twice what the server takes with one reader.
  check_peak_memory(server, 600)
  program.kill(server)
}
