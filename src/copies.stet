// The route that says which commits carry the work of others, as a squash or a cherry-pick does.
import error
import json { Json }
import server/http { Request, Response, Staff }
import server/verbs { Verbs }
import ./batches
import ./cycles
import ./facts { Id }
import ./state { database }

pub fn add_routes(edit router: http.Router<Text>) {
  router.with(batches.cycle_check_options, group => {
    group.write("POST /projects/:project/copies", add)
  })
}

data NewPair is Json { commit: Id, original: Id }
type NewPairs = List<NewPair> where it.size <= batches.max_entries
data Batch is Json { copies: NewPairs }

fn add(caller: Staff<Text>, request: Request, project: Str, batch: Batch) -> Response {
  database.write(request, caller, (state, _) => {
    _ = state.project(project)
    var added = 0
    for position, pair in batch.copies {
      if not state.commits.has((project, pair.commit))
          or not state.commits.has((project, pair.original)) {
        fail error.new(
          422,
          "copies[{position}] names a commit that hasn't been posted",
          code: "unknown_commit",
        )
      }

      if state.pairs.has((project, pair.commit, pair.original)) { continue }
      state.pairs.insert((project, pair.commit, pair.original), ())
      added += 1
    }

    batches.receipt(batch.copies.size, added)
  }) catch error.Error(e) {
    fail cycles.with_code(e)
  }
}
