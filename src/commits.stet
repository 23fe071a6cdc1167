// The routes for commits, which build systems may post in any order.
import error
import graph
import json { Json }
import server/http { Request, Response, SignedIn, Staff }
import server/verbs { Verbs }
import ./change_view { ChangeView }
import ./facts { Commit, Id, Parents, Title }
import ./ledger { Ledger }
import ./paging { OffsetPage }
import ./pipeline { Pipeline }
import ./state { database, State }

pub fn add_routes(edit router: http.Router<Text>) {
  router.read("GET /projects/:project/commits/:id", show)
  router.read("GET /projects/:project/missing-commits", list_missing)

  // Filling a gap in old history has to look through all that came after it.
  router.with(http.Options { max_body: 2_000_000, cpu: 5s }, group => {
    group.write("POST /projects/:project/commits", add)
  })
}

fn show(_: SignedIn<Text>, request: Request, project: Str, id: Str) -> ChangeView {
  database.read(request, state => {
    if not state.commits.has((project, id)) { fail error.not_found("there's no such commit") }
    ledger = Ledger(state, project)
    number = ledger.history.number_of(id) else panic("the history has each commit")
    ChangeView(Pipeline(ledger), number)
  })
}

data MissingList is Json { total: Size, ids: List<Text> }

fn list_missing(
  _: SignedIn<Text>,
  request: Request,
  project: Str,
  wanted: OffsetPage,
) -> MissingList {
  database.read(request, state => {
    ids = Ledger(state, project).history.missing_ids()
    MissingList { total: ids.size, ids: paging.page(ids, wanted.offset, wanted.limit) }
  })
}

// `parents` has no default, since leaving it out would pass for the start of history.
data NewCommit is Json { id: Id, parents: Parents, committed_at: Moment, title: Title = "" }
type NewCommits = List<NewCommit> where it.size <= 1_000
data Batch is Json { commits: NewCommits }
data Receipt is Json { added: Int, already_known: Int }

fn add(caller: Staff<Text>, request: Request, project: Str, batch: Batch) -> Response {
  database.write(request, caller, (state, _) => {
    _ = state.project(project)
    var added = List<Text>()
    for position, new in batch.commits {
      commit = Commit { parents: new.parents, committed_at: new.committed_at, title: new.title }
      if state.commits.get((project, new.id)) is some(known) {
        if known.agrees_with(commit) { continue }
        fail error.conflict(
          "commits[{position}] is already known, with other parents or another time",
          code: "already_recorded",
        )
      }

      state.commits.insert((project, new.id), commit)
      added.push(new.id)
    }

    if has_cycle_through(state, project, added) {
      fail error.conflict("a commit would be its own ancestor", code: "cycle")
    }

    http.json_of(200, Receipt { added: added.size, already_known: batch.commits.size - added.size })
  })
}

// A cycle through new commits could only go through their descendants, and they seldom have any but
// each other. Old history that's posted late does, but if it rests on no earlier batch, a cycle
// couldn't lead back to it from there.
fn has_cycle_through(state: State, project: Str, ids: [Text]) -> Bool {
  new = Set.of(ids)
  rests_on_earlier = ids.any(id => {
    commit = state.commits.get((project, id)) else panic("it was just added")
    commit.parents.any(parent => not new.has(parent) and state.commits.has((project, parent)))
  })

  var edges = List<(Text, Text)>()
  descendants = graph.reachable(ids, id => {
    var children =
      state.commits.all_with_key(it => it.parent, (project, id)).map(row => row.key().1)
    if not rests_on_earlier { children.retain(child => new.has(child)) }
    for child in children { edges.push((child, id)) }
    children
  })

  graph.dependency_order(descendants.keys(), edges) is :cycle(_)
}
