// What went wrong in production, and how long it took to recover. A release is a deployment to
// production, whether or not it succeeded.
import json { Json }
import ./ledger { Ledger }
import ./period { Period }

pub type Kind = incident | rollback | failed_deployment
pub Kind is Json

// `incident` and `deployment` are ids.
pub data Failure {
  kind: Kind,
  incident: Text?,
  deployment: Text?,
  started_at: Moment,
  recovered_at: Moment?,
}

pub fn Failure.recovery_time(self) -> Duration? { @recovered_at.map(end => end - @started_at) }

// Returns the failures that started in a period, oldest first.
pub fn in_period(ledger: Ledger, period: Period) -> List<Failure> {
  claim is_permutation(result, of_project(ledger).filter(failure => period.has(failure.started_at)))

  var failures = of_project(ledger)
  failures.retain(failure => period.has(failure.started_at))
  failures.sort_by(failure => failure.started_at)
  failures
}

// Each incident is a failure, and so is each failed release that no incident already stands for.
pub fn of_project(ledger: Ledger) -> List<Failure> {
  incidents = ledger.incidents.map(incident => Failure {
    kind: :incident,
    incident: incident.id,
    deployment: incident.cause.map<Text>(cause => ledger.deployments[cause].id),
    started_at: incident.started_at,
    recovered_at: incident.resolved_at,
  })

  incidents + releases_without_incident(ledger)
}

fn releases_without_incident(ledger: Ledger) -> List<Failure> {
  production = ledger.project.production
  blamed = Set.of(ledger.incidents.filter_map(incident => incident.cause))
  rollbacks = ledger.rollbacks.filter(rollback => rollback.environment == production)
  var first_undone_at = Map<Size, Moment>()
  for rollback in reverse rollbacks { first_undone_at[rollback.undone] = rollback.finished_at }

  var failures = List<Failure>(), next_success: Moment? = none
  for position, release in reverse ledger.deployments {
    if release.environment != production { continue }
    if release.status is :succeeded { next_success = release.finished_at }
    if blamed.has(position) { continue }

    started_at = release.finished_at
    (kind, recovered_at): (Kind, Moment?) = match release.status {
      :succeeded => (:rollback, first_undone_at.get(position) else continue)
      :failed => {
        next_rollback = rollbacks.get(rollbacks.partition_point(it => it.finished_at < started_at))
        (:failed_deployment, earlier_of(next_success, next_rollback?.finished_at))
      }
    }

    failures.push(Failure {
      kind,
      incident: none,
      deployment: release.id,
      started_at,
      recovered_at,
    })
  }

  failures.reversed()
}

fn earlier_of(a: Moment?, b: Moment?) -> Moment? {
  if a is some(first) and b is some(second) { min(first, second) } else { a else b }
}
