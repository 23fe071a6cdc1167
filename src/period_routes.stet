// The routes that report on a period of time.
import format
import json { Json }
import time
import server/http { Request, SignedIn, Stream }
import server/verbs { Verbs }
import ./calendar { ShownTime }
import ./failures { Failure, Kind }
import ./paging { OffsetPage }
import ./period { Period }
import ./pipeline { Pipeline }
import ./readers
import ./report { Report }

pub fn add_routes(edit router: http.Router<Text>) {
  router.with(readers.route_options, group => {
    group.stream("GET /projects/:project/report", show_report)
    group.stream("GET /projects/:project/failures", list_failures)
  })
}

pub data WantedPeriod is http.Query { from: Moment?, to: Moment? }

fn show_report(
  _: SignedIn<Text>,
  edit out: Stream,
  request: Request,
  project: Str,
  wanted: WantedPeriod,
) {
  period = Period(wanted.from, wanted.to)
  readers.with_ledger(edit out, request, project, ledger => {
    http.json_of(200, Report(Pipeline(ledger), period))
  })
}

pub data WantedFailures is http.Query {
  period: format.Flat<WantedPeriod>,
  page: format.Flat<OffsetPage>,
}

data FailureList is Json { total: Size, failures: List<FailureView> }

data FailureView {
  kind: Kind,
  incident: Text?,
  deployment: Text?,
  started_at: ShownTime,
  recovered_at: ShownTime?,
  recovery_seconds: time.Seconds?,
}

FailureView is Json { writes_null = true }

fn view(failure: Failure) -> FailureView {
  Failure { kind, incident, deployment, started_at, recovered_at } = failure
  recovery_seconds = failure.recovery_time()
  FailureView {
    kind,
    incident,
    deployment,
    started_at: calendar.shown(started_at),
    recovered_at: recovered_at.map(calendar.shown),
    recovery_seconds,
  }
}

fn list_failures(
  _: SignedIn<Text>,
  edit out: Stream,
  request: Request,
  project: Str,
  wanted: WantedFailures,
) {
  WantedPeriod { from, to } = wanted.period.value
  OffsetPage { offset, limit } = wanted.page.value
  period = Period(from, to)
  readers.with_ledger(edit out, request, project, ledger => {
    found = failures.in_period(ledger, period)
    page = paging.page(found, offset, limit)
    http.json_of(200, FailureList { total: found.size, failures: page.map(view) })
  })
}
