// Refuses a query name that a request doesn't take. The server library would skip it, so a
// misspelled period would get the figures for all time.
import error
import format
import url
import server/http
import ./paging { CursorPage, OffsetPage }
import ./period_routes { WantedFailures, WantedPeriod }

const fields_of<T: http.Query>: List<Str> = format.names_of<T, http.InQuery>()

// Each read has the `http.Query` that its handler takes, which the router doesn't tell. A write
// takes no names.
table names_read_by(pattern: Str) -> [Str] {
  "/projects/:project/report"          => fields_of<WantedPeriod>
  "/projects/:project/failures"        => fields_of<WantedFailures>
  "/projects/:project/waiting"         => fields_of<OffsetPage>
  "/projects/:project/abandoned"       => fields_of<OffsetPage>
  "/projects/:project/missing-commits" => fields_of<OffsetPage>
  "/projects/:project/deployments"     => fields_of<CursorPage>
  else                                 => []
}

// The usual order of refusals, with this one after the caller's. The health check doesn't come
// here.
pub data KnownNamesOnly {}

pub KnownNamesOnly is http.Order<Text> {
  fn answer(self, edit arrived: http.Arrived<Text>, steps: http.OrderSteps<Text>) -> http.Response {
    arrived.require_path()
    route = arrived.require_route()
    taken: [Str] = if route.writes { [] } else { names_read_by(arrived.pattern(route)) }
    if first_unknown(arrived.request().target(), taken) is some(name) {
      arrived.require_caller()
      fail error.with_field(error.bad_request("this request doesn't take that query name"), name)
    }

    arrived.run(steps, route)
  }
}

fn first_unknown(target: Str, taken: [Str]) -> Text? {
  (_, query) = target.cut('?')
  url.parse_query(try query).first_where(param => not taken.has(param.name))?.name
}
