// Reads from the built server, and checks what it answers.
import json
import tasks
import web

pub fn check(what: Str, found: Int, expected: Int) {
  if found != expected { panic("{what} is {found}, and not {expected}") }
}

// Checks some of a reply's numbers. Each has its path, as in "not_live.waiting".
pub fn check_figures(reply: json.Doc, expected: [(Str, Int)]) {
  for (path, figure) in expected {
    var node = reply.root()
    for name in path.split('.') { node = node.at(name) }
    check(path, node.int(), figure)
  }
}

// Makes a read, which has to take at most 10 s.
pub fn read_quickly(api: web.Client, path: Url) -> json.Doc {
  start = Clock.monotonic()
  reply = api.get(path)
  length = Clock.monotonic() - start
  if length > 10s { panic("a read took {length}") }
  reply.json()
}

// Whether a reader got `answer`. The only other thing that it may be told is to try again.
pub fn gets_answer(api: web.Client, path: Url, answer: [u8]) -> Bool {
  :response(reply) = api.send(path, web.Request {}) else panic("a reader got no reply")
  if reply.status is 429 | 503 and reply.header("retry-after") is not none { return false }
  check("a reader's status", reply.status, 200)
  if reply.body != answer { panic("a reader's answer isn't what a lone read gives") }
  true
}

// Reads at 200 KB/s until `hurry_at`, and then at full speed. It tries again 10 s after a 503, and
// returns whether it got `answer` by then.
pub fn read_slowly(api: web.Client, path: Url, answer: [u8], hurry_at: MonotonicTime) -> Bool {
  while Clock.monotonic() < hurry_at {
    var call = api.open(path, web.Request { max_body: answer.size }) catch e {
      :response(refusal) = e else panic("a slow reader got no reply")
      check("a slow reader's status", refusal.status, 503)
      if refusal.json().at("error").text() != "busy" or refusal.header("retry-after") is none {
        panic("a slow reader wasn't told that the server is busy")
      }

      _ = tasks.sleep(min(10s, hurry_at - Clock.monotonic()))
      continue
    }

    var piece = List<u8>(), received = 0
    while call.next(edit piece) {
      if not answer[received..].starts_with(piece) { panic("a slow reader's answer is wrong") }
      received += piece.size
      _ = tasks.sleep(min(5us * piece.size, hurry_at - Clock.monotonic()))
    }

    check("the size of a slow reader's answer", received, answer.size)
    return true
  }

  false
}
