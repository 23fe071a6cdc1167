// The share of releases that failed.
import json { Json }
import ./ledger { Ledger }
import ./period { Period }

// A release with several causes of failure is under each, but is in `failed` once.
pub data Releases {
  total: Size,
  failed: Size,
  failed_share: F64?,  // none if there were no releases
  failed_to_deploy: Size,
  rolled_back: Size,
  caused_incident: Size,
}

pub Releases is Json { writes_null = true }

spec fn is_release_in(ledger: Ledger, period: Period, position: Int) -> Bool {
  ledger.attempts.get(position) is some(attempt)
    and attempt.environment == ledger.project.production
    and period.has(attempt.finished_at)
}

spec fn has_failed(ledger: Ledger, position: Int) -> Bool {
  (ledger.attempts.get(position) is some(attempt) and attempt.status is :failed)
    or any reversal in ledger.reversals { reversal.undone == position }
    or any outage in ledger.outages { outage.cause is some(cause) and cause == position }
}

// A failure counts against its release's period, even if it came to light after that.
pub fn in_period(ledger: Ledger, period: Period) -> Releases {
  claim result.total
    == range_list(0, ledger.attempts.size).count(at => is_release_in(ledger, period, at))
  claim result.failed == range_list(0, ledger.attempts.size)
    .count(at => { is_release_in(ledger, period, at) and has_failed(ledger, at) })

  // However much goes wrong, no more releases fail than were made.
  claim result.failed <= result.total

  undone = Set.of(ledger.reversals.map(reversal => reversal.undone))
  blamed = Set.of(ledger.outages.filter_map(outage => outage.cause))
  var total = 0, failed = 0, failed_to_deploy = 0, rolled_back = 0, caused_incident = 0
  for position, attempt in ledger.attempts {
    if attempt.environment != ledger.project.production { continue }
    if not period.has(attempt.finished_at) { continue }

    total += 1
    if attempt.status is :failed { failed_to_deploy += 1 }
    if undone.has(position) { rolled_back += 1 }
    if blamed.has(position) { caused_incident += 1 }
    if attempt.status is :failed or undone.has(position) or blamed.has(position) { failed += 1 }
  }

  failed_share: F64? = if total == 0 { none } else { F64(failed) / F64(total) }
  Releases { total, failed, failed_share, failed_to_deploy, rolled_back, caused_incident }
}
