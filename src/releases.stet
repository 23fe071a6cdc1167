// The share of releases that failed.
import json { Json }
import ./ledger { Ledger }
import ./period { Period }

// A release with several causes of failure is under each, but is in `failed` once.
pub data Releases {
  total: Size,
  failed: Size,
  failed_share: F64?,  // none if there were no releases
  failed_to_deploy: Size,
  rolled_back: Size,
  caused_incident: Size,
}

pub Releases is Json { writes_null = true }

pub spec fn is_release_in(ledger: Ledger, period: Period, position: Int) -> Bool {
  ledger.deployments.get(position) is some(deployment)
    and deployment.environment == ledger.project.production
    and period.has(deployment.finished_at)
}

spec type Tally = total | failed | failed_to_deploy | rolled_back | caused_incident

spec fn is_under(ledger: Ledger, tally: Tally, position: Int) -> Bool {
  did_not_deploy =
    ledger.deployments.get(position) is some(deployment) and deployment.status is :failed
  was_undone = any rollback in ledger.rollbacks { rollback.undone == position }
  was_blamed = any incident in ledger.incidents {
    incident.cause is some(cause) and cause == position
  }

  match tally {
    :total => true
    :failed => did_not_deploy or was_undone or was_blamed
    :failed_to_deploy => did_not_deploy
    :rolled_back => was_undone
    :caused_incident => was_blamed
  }
}

// Counts a period's releases among the first `end` deployments.
spec fn count_of(ledger: Ledger, period: Period, tally: Tally, end: Int) -> Int {
  range_list(0, end).count(at => {
    is_release_in(ledger, period, at) and is_under(ledger, tally, at)
  })
}

pub spec fn Releases.are_counted(self, ledger: Ledger, period: Period) -> Bool {
  end = ledger.deployments.size
  @total == count_of(ledger, period, :total, end)
    and @failed == count_of(ledger, period, :failed, end)
    and @failed_to_deploy == count_of(ledger, period, :failed_to_deploy, end)
    and @rolled_back == count_of(ledger, period, :rolled_back, end)
    and @caused_incident == count_of(ledger, period, :caused_incident, end)
}

// A failure counts against its release's period, even if it came to light after that.
pub fn in_period(ledger: Ledger, period: Period) -> Releases {
  claim result.are_counted(ledger, period)

  // However much goes wrong, no more releases fail than were made.
  claim result.failed <= result.total

  undone = Set.of(ledger.rollbacks.map(rollback => rollback.undone))
  blamed = Set.of(ledger.incidents.filter_map(incident => incident.cause))
  var total = 0, failed = 0, failed_to_deploy = 0, rolled_back = 0, caused_incident = 0
  for position, deployment in ledger.deployments {
    invariant total == count_of(ledger, period, :total, position) and failed <= total
    invariant failed == count_of(ledger, period, :failed, position)
    invariant failed_to_deploy == count_of(ledger, period, :failed_to_deploy, position)
    invariant rolled_back == count_of(ledger, period, :rolled_back, position)
    invariant caused_incident == count_of(ledger, period, :caused_incident, position)

    if deployment.environment != ledger.project.production { continue }
    if not period.has(deployment.finished_at) { continue }

    total += 1
    if deployment.status is :failed { failed_to_deploy += 1 }
    if undone.has(position) { rolled_back += 1 }
    if blamed.has(position) { caused_incident += 1 }
    if deployment.status is :failed or undone.has(position) or blamed.has(position) { failed += 1 }
  }

  failed_share: F64? = if total == 0 { none } else { F64(failed) / F64(total) }
  Releases { total, failed, failed_share, failed_to_deploy, rolled_back, caused_incident }
}

pub spec fn Releases.is_sum_of(self, a: Releases, b: Releases) -> Bool {
  @total == a.total + b.total
    and @failed == a.failed + b.failed
    and @failed_to_deploy == a.failed_to_deploy + b.failed_to_deploy
    and @rolled_back == a.rolled_back + b.rolled_back
    and @caused_incident == a.caused_incident + b.caused_incident
}

pub proof fn periods_add_up(ledger: Ledger, whole: Period, earlier: Period, later: Period) {
  require whole.is_made_of(earlier, later)

  claim every tally: Tally {
    count_of(ledger, whole, tally, ledger.deployments.size)
      == count_of(ledger, earlier, tally, ledger.deployments.size)
        + count_of(ledger, later, tally, ledger.deployments.size)
  }
}
