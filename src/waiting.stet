// The routes that list the changes that customers don't have.
import json { Json }
import server/http { Request, SignedIn, Stream }
import server/verbs { Verbs }
import ./change_view { ChangeView }
import ./ledger { Change }
import ./paging { OffsetPage }
import ./pipeline { Pipeline }
import ./readers

pub fn add_routes(edit router: http.Router<Text>) {
  router.with(readers.route_options, group => {
    group.stream("GET /projects/:project/waiting", list_waiting)
    group.stream("GET /projects/:project/abandoned", list_abandoned)
  })
}

data ChangeList is Json { total: Size, changes: List<ChangeView> }

fn ChangeList.new(pipeline: Pipeline, changes: [Change], wanted: OffsetPage) -> ChangeList {
  page = paging.page(changes, wanted.offset, wanted.limit)
  ChangeList { total: changes.size, changes: page.map(it => ChangeView(pipeline, it.number)) }
}

fn list_waiting(
  _: SignedIn<Text>,
  edit out: Stream,
  request: Request,
  project: Str,
  wanted: OffsetPage,
) {
  readers.with_ledger(edit out, request, project, ledger => {
    pipeline = Pipeline(ledger)
    http.json_of(200, ChangeList(pipeline, pipeline.waiting_list(), wanted))
  })
}

fn list_abandoned(
  _: SignedIn<Text>,
  edit out: Stream,
  request: Request,
  project: Str,
  wanted: OffsetPage,
) {
  readers.with_ledger(edit out, request, project, ledger => {
    pipeline = Pipeline(ledger)
    http.json_of(200, ChangeList(pipeline, pipeline.abandoned_list(), wanted))
  })
}
