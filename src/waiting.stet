// The route that lists the changes that customers don't have.
import json { Json }
import server/http { Request, SignedIn }
import server/verbs { Verbs }
import ./change_view { ChangeView }
import ./paging { OffsetPage }
import ./pipeline { Pipeline }
import ./readers

pub fn add_routes(edit router: http.Router<Text>) {
  router.with(readers.route_options, group => {
    group.read("GET /projects/:project/waiting", list)
  })
}

data WaitingList is Json { total: Size, changes: List<ChangeView> }

fn list(_: SignedIn<Text>, request: Request, project: Str, wanted: OffsetPage) -> WaitingList {
  readers.with_ledger(request, project, ledger => {
    pipeline = Pipeline(ledger)
    changes = pipeline.waiting_list()
    page = paging.page(changes, wanted.offset, wanted.limit)
    WaitingList { total: changes.size, changes: page.map(it => ChangeView(pipeline, it.number)) }
  })
}
