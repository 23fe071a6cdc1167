// The route that lists the changes that customers don't have.
import json { Json }
import server/http { Request, SignedIn }
import server/verbs { Verbs }
import ./change_view { ChangeView }
import ./ledger { Ledger }
import ./paging { OffsetPage }
import ./pipeline { Pipeline }
import ./state { database }

pub fn add_routes(edit router: http.Router<Text>) {
  router.read("GET /projects/:project/waiting", list)
}

data WaitingList is Json { total: Size, changes: List<ChangeView> }

fn list(_: SignedIn<Text>, request: Request, project: Str, wanted: OffsetPage) -> WaitingList {
  database.read(request, state => {
    pipeline = Pipeline(Ledger(state, project))
    changes = pipeline.waiting_list()
    page = paging.page(changes, wanted.offset, wanted.limit)
    WaitingList { total: changes.size, changes: page.map(it => ChangeView(pipeline, it.number)) }
  })
}
