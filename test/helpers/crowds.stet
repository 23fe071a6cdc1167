// Readers who come in crowds, or on slow connections.
import tasks
import web
import ./reads { check }
import ./records { release }

// Whether a reader got `answer`. The only other thing that it may be told is to try again.
fn gets_answer(api: web.Client, path: Url, answer: [u8]) -> Bool {
  :response(reply) = api.send(path, web.Request {}) else panic("a reader got no reply")
  if reply.status is 429 | 503 and reply.header("retry-after") is not none { return false }
  check("a reader's status", reply.status, 200)
  if reply.body != answer { panic("a reader's answer isn't what a lone read gives") }
  true
}

// Sends `count` readers at once, spread over `paths`. Meanwhile it uses the project "small", which
// has to be a line of 1,000 commits.
pub fn read_in_crowd(api: web.Client, paths: [Url], count: Int) {
  answers = paths.map(path => api.get(path).body)
  (answered, _) = tasks.all(
    () => tasks.map_index(
      count,
      n => gets_answer(api, paths[n % paths.size], answers[n % paths.size]),
    ),
    () => use_small_project(api, "crowd-of-{count}"),
  )

  if not answered.has(true) { panic("every reader was turned away") }
}

fn use_small_project(api: web.Client, id_prefix: Str) {
  for n in 0..10 {
    _ = tasks.sleep(300ms)
    release(api, "small", 999, id: "{id_prefix}-{n}")
    _ = api.get("/projects/small/report")
  }
}

// Reads at 200 KB/s until `hurry_at`, and then at full speed. It tries again 10 s after a 503, and
// returns whether it got `answer` by then.
pub fn read_slowly(api: web.Client, path: Url, answer: [u8], hurry_at: MonotonicTime) -> Bool {
  while Clock.monotonic() < hurry_at {
    var call = api.open(path, web.Request { max_body: answer.size }) catch e {
      :response(refusal) = e else panic("a slow reader got no reply")
      check("a slow reader's status", refusal.status, 503)
      if refusal.json().at("error").text() != "busy" or refusal.header("retry-after") is none {
        panic("a slow reader wasn't told that the server is busy")
      }

      _ = tasks.sleep(min(10s, hurry_at - Clock.monotonic()))
      continue
    }

    var piece = List<u8>(), received = 0
    while call.next(edit piece) {
      if not answer[received..].starts_with(piece) { panic("a slow reader's answer is wrong") }
      received += piece.size
      _ = tasks.sleep(min(5us * piece.size, hurry_at - Clock.monotonic()))
    }

    check("the size of a slow reader's answer", received, answer.size)
    return true
  }

  false
}
