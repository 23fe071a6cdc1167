// Has a crowd read a long history from the built server, and watches the server's memory.
import exec
import io
import json
import settings
import tasks
import web
import ./run { Batch, Commit, batch_size, check, minute, send }

pub fn connect() -> web.Client {
  url = settings.url("URL") else panic("URL isn't set")
  web.Client { site: web.site(url), auth: web.bearer_from_secret(run.token, url), timeout: 3m }
}

pub fn release(api: web.Client, project: Str, id: Str, commit: Int) {
  body = json.object().put("id", id).put("environment", "production").put("commit", commit.hex(40))
  deployment = body.put("status", "succeeded").put("finished_at", minute(commit + 1)).finish()
  reply = api.post("/projects/{project}/deployments", :bytes("application/json", deployment.bytes))
  check("a new deployment's status", reply.status, 201)
}

// Adds the commits from `start` up to `end` to a project's one line, with a release every 500.
pub fn grow_line(api: web.Client, project: Str, start: Int, end: Int) {
  send(api, "PUT", "/projects/{project}", `{"production":"production"}`)
  for first in start..end by batch_size {
    commits = List.filled_by(batch_size, at => {
      n = first + at
      parents: List<Text> = if n == 0 { [] } else { [(n - 1).hex(40)] }
      Commit { id: n.hex(40), parents, committed_at: minute(n), title: "a".repeat(60) }
    })

    send(api, "POST", "/projects/{project}/commits", json.encode(Batch { commits }))
  }

  for n in start + 499..end by 500 { release(api, project, "d{n}", n) }
}

// Whether a reader got `answer`. The only other thing that it may be told is to try again.
fn gets_answer(api: web.Client, path: Url, answer: [u8]) -> Bool {
  :response(reply) = api.send(path, web.Request {}) else panic("a reader got no reply")
  if reply.status is 429 | 503 and reply.header("retry-after") is not none { return false }
  check("a reader's status", reply.status, 200)
  if reply.body != answer { panic("a reader's answer isn't what a lone read gives") }
  true
}

// Sends `count` readers at once, spread over `paths`. Meanwhile it uses the project "small".
pub fn read_in_crowd(api: web.Client, paths: [Url], count: Int) {
  answers = paths.map(path => api.get(path).body)
  (answered, _) = tasks.all(
    () => tasks.map_index(
      count,
      n => gets_answer(api, paths[n % paths.size], answers[n % paths.size]),
    ),
    () => use_small_project(api, "crowd-of-{count}"),
  )

  if not answered.has(true) { panic("every reader was turned away") }
}

fn use_small_project(api: web.Client, id_prefix: Str) {
  for n in 0..10 {
    _ = tasks.sleep(300ms)
    release(api, "small", "{id_prefix}-{n}", 999)
    _ = api.get("/projects/small/report")
  }
}

// Reads at 200 KB/s until `hurry_at`, and then at full speed. It tries again 10 s after a 503, and
// returns whether it got `answer` by then.
pub fn read_slowly(api: web.Client, path: Url, answer: [u8], hurry_at: MonotonicTime) -> Bool {
  while Clock.monotonic() < hurry_at {
    var call = api.open(path, web.Request { max_body: answer.size }) catch e {
      :response(refusal) = e else panic("a slow reader got no reply")
      check("a slow reader's status", refusal.status, 503)
      if refusal.json().at("error").text() != "busy" or refusal.header("retry-after") is none {
        panic("a slow reader wasn't told that the server is busy")
      }

      _ = tasks.sleep(min(10s, hurry_at - Clock.monotonic()))
      continue
    }

    var piece = List<u8>(), received = 0
    while call.next(edit piece) {
      if not answer[received..].starts_with(piece) { panic("a slow reader's answer is wrong") }
      received += piece.size
      _ = tasks.sleep(min(5us * piece.size, hurry_at - Clock.monotonic()))
    }

    check("the size of a slow reader's answer", received, answer.size)
    return true
  }

  false
}

pub fn check_peak_memory(server: exec.Child, max_megabytes: Int) {
  status = io.read_text("/proc/{Exec.pid(server)}/status")
  (_, rest) = status.cut_text("VmHWM:")
  kibibytes = (rest else "").words().first()?.to_int() else panic("Linux gives the peak memory")
  megabytes = kibibytes * 1_024 / 1_000_000
  Console.print("the server has taken {megabytes} MB")
  if megabytes > max_megabytes {
    panic("the server took {megabytes} MB, which is over {max_megabytes}")
  }
}

fn main() {
  api = connect()
  server = run.start()
  grow_line(api, "small", 0, 1_000)
  grow_line(api, "long", 0, 250_000)
  read_in_crowd(api, ["/projects/long/report"], 40)

  // That's twice what the server takes with one reader.
  check_peak_memory(server, 600)
  _ = exec.stop(server, :kill, 0s)
}
