// The route that marks commits as abandoned, as when their branch is closed, or as reopened.
import error
import json { Json }
import server/http { Request, Response, Staff }
import server/store
import server/verbs { Verbs }
import ./batches
import ./facts { Id }
import ./state { database, MarkKey }

pub fn add_routes(edit router: http.Router<Text>) {
  router.with(batches.route_options, group => {
    group.write("POST /projects/:project/abandonments", add)
  })
}

type Ids = List<Id> where it.size <= batches.max_entries
data Batch is Json { commits: Ids, abandoned: Bool, at: Moment }

fn add(caller: Staff<Text>, request: Request, project: Str, batch: Batch) -> Response {
  database.write(request, caller, (state, tx) => {
    _ = state.project(project)
    facts.check_not_too_long_ago(batch.at)
    facts.check_has_happened(batch.at, tx.now)
    if batch.commits.find_where(id => not state.commits.has((project, id))) is some(position) {
      fail error.new(422, "commits[{position}] hasn't been posted", code: "unknown_commit")
    }

    added = save(edit state.marks, project, batch)
    batches.receipt(batch.commits.size, added)
  })
}

// Returns how many of the marks are new. The claim is a step in the proof that this route keeps the
// rules in `guard_marks`. The prover follows the loops that save commits and pairs by itself, but
// finds no proof for this one, even if it's written in the route as they are.
fn save(edit marks: store.Table<MarkKey, ()>, project: Str, batch: Batch) -> Int {
  claim every key: MarkKey {
    marks.row(key) == (old marks).row(key)
      or ((old marks).row(key) is none
        and key.0 == project
        and batch.commits.has(key.1)
        and key.2 == batch.at)
  }

  var added = 0
  for id in batch.commits {
    mark: MarkKey = (project, id, batch.at, batch.abandoned)
    if marks.has(mark) { continue }
    marks.insert(mark, ())
    added += 1
  }

  added
}
