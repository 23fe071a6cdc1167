// The route that marks commits as abandoned, as when their branch is closed, or as reopened.
import error
import json { Json }
import server/http { Request, Response, Staff }
import server/verbs { Verbs }
import ./commits { Receipt }
import ./facts { Id }
import ./state { database }

pub fn add_routes(edit router: http.Router<Text>) {
  router.with(http.Options { max_body: 2_000_000 }, group => {
    group.write("POST /projects/:project/abandonments", add)
  })
}

type Ids = List<Id> where it.size <= 1_000
data Batch is Json { commits: Ids, abandoned: Bool, at: Moment }

fn add(caller: Staff<Text>, request: Request, project: Str, batch: Batch) -> Response {
  database.write(request, caller, (state, tx) => {
    _ = state.project(project)
    facts.check_not_too_long_ago(batch.at)
    facts.check_has_happened(batch.at, tx.now)
    var added = 0
    for position, id in batch.commits {
      if not state.commits.has((project, id)) {
        fail error.new(422, "commits[{position}] hasn't been posted", code: "unknown_commit")
      }

      if state.marks.has((project, id, batch.at, batch.abandoned)) { continue }
      state.marks.insert((project, id, batch.at, batch.abandoned), ())
      added += 1
    }

    http.json_of(200, Receipt { added, already_known: batch.commits.size - added })
  })
}
