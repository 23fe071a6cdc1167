// Reads from the built server, and checks what it answers.
import json
import web

pub fn check(what: Str, found: Int, expected: Int) {
  if found != expected { panic("{what} is {found}, and not {expected}") }
}

// Checks some of a reply's numbers. Each has its path, as in "not_live.waiting".
pub fn check_figures(reply: json.Doc, expected: [(Str, Int)]) {
  for (path, figure) in expected {
    var node = reply.root()
    for name in path.split('.') { node = node.at(name) }
    check(path, node.int(), figure)
  }
}

// Makes a read, which has to take at most 10 s.
pub fn read_quickly(api: web.Client, path: Url) -> json.Doc {
  start = Clock.monotonic()
  reply = api.get(path)
  length = Clock.monotonic() - start
  if length > 10s { panic("a read took {length}") }
  reply.json()
}
