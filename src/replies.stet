// Sends the replies to reads. A reply stays in memory until its reader has taken all of it, so only
// so many can be on their way. The server library's `max_body_memory` won't do for that, since it
// makes room by cutting off slow readers.
import error
import server/http { Response, Stream }
import server/slots

// Each takes some memory, even if it's idle. README.md's bound rests on these two.
pub const max_connections = 10_000
const max_unsent_bytes = 200_000_000

// A connection's own buffers take this much, so a reply that fits in them is always sent.
const piece_size = 65_536

// A reader who takes nothing for this long is cut off. TCP can hide a few hundred kilobytes of
// progress, so the usual minute would cut off one who reads steadily at 5 KB/s.
pub const longest_silence = 10m

const retry_after = 10s

pub fn busy() -> error.Error {
  error.with_retry_after(error.unavailable("too many reads are waiting", code: "busy"), retry_after)
}

// Sends all of a JSON reply, however long that takes, or fails with 503 before it begins.
pub fn send(edit out: Stream, take reply: Response) {
  size = body_of(reply).size
  if size <= piece_size { return out.send(reply) }
  with_room_for(size, () => out.send_with(http.json(reply.status, ""), to => {
    to.set_length(size)
    for piece in body_of(reply).chunks(piece_size) { to.add(piece) }
  }))
}

fn body_of(reply: Response) -> [u8] { reply.bytes() else panic("a JSON reply is in memory") }

// It doesn't wait for room, since the reply would take its memory meanwhile. None counts for more
// than half, so that one slow reader can't shut the others out.
fn with_room_for(size: Size, send_it: fn() fails error.Error) {
  share = min(size, max_unsent_bytes / 2)
  slots.run_when_free_by_size("replies", share, max_unsent_bytes, 0s, send_it) else fail busy()
}
