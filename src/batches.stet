// What the routes for batches of commits, pairs and marks have in common.
import json { Json }
import server/http

pub const max_entries = 1_000
pub const route_options = http.Options { max_body: 2_000_000 }

// For a batch that could close a cycle. Ruling that out may have to look through all of a project's
// pairs, or all the commits after an old gap. README.md says which histories may need more time.
pub const cycle_check_options = http.Options { ..route_options, cpu: 20s }

data Receipt is Json { added: Int, already_known: Int }

// The reply to a batch of `size` entries, of which `added` were new.
pub fn receipt(size: Size, added: Int) -> http.Response {
  http.json_of(200, Receipt { added, already_known: size - added })
}
