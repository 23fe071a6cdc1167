// The routes for commits, which build systems may post in any order.
import error
import json { Json }
import server/http { Request, Response, SignedIn, Staff, Stream }
import server/verbs { Verbs }
import ./batches
import ./change_view { ChangeView, CopyView }
import ./cycles
import ./facts { Commit, Id, Parents, Title }
import ./paging { OffsetPage }
import ./pipeline { Pipeline }
import ./readers
import ./state { database, State }

pub fn add_routes(edit router: http.Router<Text>) {
  router.with(readers.route_options, group => {
    group.stream("GET /projects/:project/commits/:id", show)
    group.stream("GET /projects/:project/missing-commits", list_missing)
  })

  router.with(batches.cycle_check_options, group => {
    group.write("POST /projects/:project/commits", add)
  })
}

fn show(_: SignedIn<Text>, edit out: Stream, request: Request, project: Str, id: Str) {
  if not database.state().commits.has((project, id)) {
    fail error.not_found("there's no such commit")
  }

  readers.with_ledger(edit out, request, project, ledger => {
    number = ledger.history.number_of(id) else panic("the history has each commit")
    if ledger.lineage.is_copy[number] { return http.json_of(200, CopyView(ledger, number)) }
    http.json_of(200, ChangeView(Pipeline(ledger), number))
  })
}

data MissingList is Json { total: Size, ids: List<Text> }

fn list_missing(
  _: SignedIn<Text>,
  edit out: Stream,
  request: Request,
  project: Str,
  wanted: OffsetPage,
) {
  readers.with_ledger(edit out, request, project, ledger => {
    ids = ledger.history.missing_ids()
    page = paging.page(ids, wanted.offset, wanted.limit)
    http.json_of(200, MissingList { total: ids.size, ids: page })
  })
}

// `parents` has no default, since leaving it out would pass for the start of history.
data NewCommit is Json { id: Id, parents: Parents, committed_at: Moment, title: Title = "" }
type NewCommits = List<NewCommit> where it.size <= batches.max_entries
data Batch is Json { commits: NewCommits }

fn add(caller: Staff<Text>, request: Request, project: Str, batch: Batch) -> Response {
  database.write(request, caller, (state, _) => {
    _ = state.project(project)
    var added = 0
    for position, new in batch.commits {
      commit = Commit { parents: new.parents, committed_at: new.committed_at, title: new.title }
      if state.commits.get((project, new.id)) is some(known) {
        if known.agrees_with(commit) { continue }
        fail error.conflict(
          "commits[{position}] is already known, with other parents or another time",
          code: "already_recorded",
        )
      }

      state.commits.insert((project, new.id), commit)
      added += 1
    }

    batches.receipt(batch.commits.size, added)
  }) catch error.Error(e) {
    fail cycles.with_code(e)
  }
}
