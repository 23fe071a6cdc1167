// The route that takes rollbacks.
import error
import json { Json }
import server/http { Request, Response, Staff }
import server/verbs { Verbs }
import ./calendar { ShownTime }
import ./facts { Id, Rollback }
import ./state { database }

pub fn add_routes(edit router: http.Router<Text>) {
  router.write("POST /projects/:project/rollbacks", add)
}

data NewRollback is Json { id: Id, deployment: Id, restores: Id, finished_at: Moment }
data RollbackJson is Json { id: Id, deployment: Id, restores: Id, finished_at: ShownTime }

fn add(caller: Staff<Text>, request: Request, project: Str, new: NewRollback) -> Response {
  NewRollback { id, deployment, restores, finished_at } = new
  rollback = Rollback { deployment, restores, finished_at }
  shown = RollbackJson { id, deployment, restores, finished_at: calendar.shown(finished_at) }
  database.write(request, caller, (state, tx) => {
    _ = state.project(project)
    if state.rollbacks.get((project, id)) is some(known) {
      if known == rollback { return http.json_of(200, shown) }
      fail error.conflict("another rollback has that id", code: "already_recorded")
    }

    facts.check_not_too_long_ago(finished_at)
    undone = state.named_deployment(project, deployment)
    restored = state.named_deployment(project, restores)
    if not rollback.fits(undone, restored) {
      fail error.new(
        422,
        "a rollback follows its deployment, and restores an earlier success in that environment",
        code: "impossible_rollback",
      )
    }

    facts.check_has_happened(finished_at, tx.now)
    state.rollbacks.insert((project, id), rollback)
    http.json_of(201, shown)
  })
}
