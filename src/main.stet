// A service that matches commits to the deployments that first carried them. README.md describes
// its API, and NOTES.md lists the rules that must always hold.

import cores
import settings
import system
import server/config
import server/http
import server/saved_state
import server/slots
import ./abandonments
import ./access
import ./commits
import ./copies
import ./deployments
import ./incidents
import ./period_routes
import ./projects
import ./queries
import ./readers
import ./replies
import ./rollbacks
import ./state { database }
import ./waiting

fn add_routes(edit router: http.Router<Text>) {
  projects.add_routes(edit router)
  commits.add_routes(edit router)
  copies.add_routes(edit router)
  abandonments.add_routes(edit router)
  deployments.add_routes(edit router)
  rollbacks.add_routes(edit router)
  incidents.add_routes(edit router)
  waiting.add_routes(edit router)
  period_routes.add_routes(edit router)
}

pub fn main() {
  // Only a build system can call a route that writes, and only a caller with a token any other.
  claim before http.Router.adds(_, route, _) {
    route.entry is :staff
      or (not route.writes and (route.entry is :credential or route.text == "GET /healthz"))
  }

  // A read is a stream, so that `replies.send` can count its reply's memory until it has been sent.
  claim before http.Router.adds(_, route, is_stream) {
    is_stream or route.writes or route.text == "GET /healthz"
  }

  system.private_file_modes()  // so that this machine's other users can't read what it saves
  host = settings.host("HOST") else "127.0.0.1"
  port = settings.port("PORT") else 8080
  tokens = access.tokens_from_settings()
  http_config = http.Config {
    max_body: 65_536,
    // Filling an old gap looks through a history, so a write gets as much as a read.
    memory: readers.max_memory,
    max_connections: replies.max_connections,
    write_timeout: replies.longest_silence,
    staff_role: access.build_role,
  }

  // Check the settings first, since opening the data may upgrade it, and that can't be undone.
  http_config.validate(host)
  with saved_state.Store = database.open(), slots.Slots = slots.SlotTable.new() {
    cores.each(config.core_count(port), _ => {
      http.serve(
        host,
        port,
        http_config,
        request => access.sign_in(tokens, request),
        http.coded_errors,
        router => {
          add_routes(edit router)
          router.health("/healthz", () => true)
        },
        store: database.upkeep(),
        order: queries.KnownNamesOnly {},
      )
    })
  }
}
