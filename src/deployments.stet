// The routes for deployments.
import error
import format
import json { Json }
import server/http { Request, Response, SignedIn, Staff, Stream }
import server/verbs { Verbs }
import ./calendar { ShownTime }
import ./contents { Contents }
import ./cursors
import ./facts { Deployment, Id, Status }
import ./paging { CursorPage }
import ./readers
import ./replies
import ./state { database, RecordKey }

pub fn add_routes(edit router: http.Router<Text>) {
  router.write("POST /projects/:project/deployments", add)
  router.write("DELETE /projects/:project/deployments/:id", withdraw)
  router.stream("GET /projects/:project/deployments", list)
  router.with(readers.route_options, group => {
    group.stream("GET /projects/:project/deployments/:id", show)
  })
}

data NewDeployment is Json {
  id: Id,
  environment: Id,
  commit: Id,
  status: Status,
  finished_at: Moment,
}

data DeploymentJson is Json {
  id: Id,
  environment: Id,
  commit: Id,
  status: Status,
  finished_at: ShownTime,
}

fn to_json(id: Str, deployment: Deployment) -> DeploymentJson {
  Deployment { environment, commit, status, finished_at } = deployment
  DeploymentJson { id, environment, commit, status, finished_at: calendar.shown(finished_at) }
}

fn add(caller: Staff<Text>, request: Request, project: Str, new: NewDeployment) -> Response {
  NewDeployment { id, environment, commit, status, finished_at } = new
  deployment = Deployment { environment, commit, status, finished_at }
  database.write(request, caller, (state, tx) => {
    environments = state.project(project).environments()
    if state.posted_deployment(project, id) is some(known) {
      if known == deployment { return http.json_of(200, to_json(id, deployment)) }
      fail error.conflict("another deployment has that id", code: "already_recorded")
    }

    // A misspelled production would otherwise go unnoticed, and its changes would wait forever.
    if not environments.has(environment) {
      fail error.new(422, "the project has no such environment", code: "unknown_environment")
    }

    facts.check_not_too_long_ago(finished_at)
    facts.check_has_happened(finished_at, tx.now)
    state.deployments.insert((project, id), deployment)
    http.json_of(201, to_json(id, deployment))
  })
}

data Withdrawal is Json { id: Text, withdrawn: Bool }

fn withdraw(caller: Staff<Text>, request: Request, project: Str, id: Str) -> Response {
  database.write(request, caller, (state, _) => {
    _ = state.project(project)
    key: RecordKey = (project, id)
    if not state.withdrawn.has(key) {
      deployment = error.found(state.deployments.get(key))

      // Those records can't be taken back, and make no sense without it.
      if state.is_in_use(key) {
        fail error.conflict("a rollback or an incident names it", code: "deployment_in_use")
      }

      if cursors.lost_without(state, (project, deployment.finished_at, id)) is some(last) {
        state.past_cursors.put(last, ())
      }

      state.deployments.remove(key)
      state.withdrawn.insert(key, deployment)
    }

    http.json_of(200, Withdrawal { id, withdrawn: true })
  })
}

data DeploymentList { deployments: List<DeploymentJson>, next: Text? }
DeploymentList is Json { writes_null = true }

fn bad_cursor() -> error.Error {
  error.bad_request("no page of this list gives that cursor", code: "bad_cursor")
}

fn list(
  _: SignedIn<Text>,
  edit out: Stream,
  request: Request,
  project: Str,
  query: http.Later<CursorPage>,
) {
  wanted = query.read() catch e {
    fail if error.field_of(e) == "cursor" { bad_cursor() } else { e }
  }

  reply = database.read(request, state => {
    _ = state.project(project)
    var rest = state.deployments.all_by(it => it.time).under(project)
    if not wanted.cursor.is_empty() {
      place = cursors.place_of(state, project, wanted.cursor) else fail bad_cursor()
      rest = rest.before(place)
    }

    // The store's own cursors aren't used, since it takes a bad one for the start of the list.
    page = rest.reversed().page("", wanted.limit, ((_, id), row) => some(to_json(id, row)))
    last = if page.next is none { none } else { page.items.last() }
    next = last.map(it => cursors.after(project, it.id))
    http.json_of(200, DeploymentList { deployments: page.items, next })
  })

  replies.send(edit out, reply)
}

data DeploymentView is Json { deployment: DeploymentJson, contents: format.Flat<Contents> }

fn show(_: SignedIn<Text>, edit out: Stream, request: Request, project: Str, id: Str) {
  deployment = error.found(database.state().deployments.get((project, id)))
  readers.with_ledger(edit out, request, project, ledger => {
    // It may have been withdrawn while this read waited for its turn.
    position = error.found(ledger.deployments.find_where(it => it.id == id))
    contents = format.Flat(Contents(ledger, position))
    http.json_of(200, DeploymentView { deployment: to_json(id, deployment), contents })
  })
}
