// Which deployment first carried each commit to an environment.
import ./ledger { Attempt, Ledger }

// Whether, by the ancestry that was posted, a deployment brought a commit to an environment.
pub spec fn carries(ledger: Ledger, attempt: Attempt, environment: Str, commit: Int) -> Bool {
  attempt.status is :succeeded
    and attempt.environment == environment
    and ledger.history.ancestry.contains(attempt.head, commit)
}

// Returns, for each commit, the first deployment that's known to have carried it there.
pub fn first_carriers(ledger: Ledger, environment: Str) -> List<Size?> {
  claim result.size == ledger.history.ancestry.parents.size
  claim every commit in 0..result.size {
    if result[commit] is some(first) {
      first < ledger.attempts.size and carries(ledger, ledger.attempts[first], environment, commit)
    }
  }

  // No delivery is overlooked, and a redeployment never takes the place of an earlier one.
  claim every commit in 0..result.size {
    every attempt in ledger.attempts {
      if carries(ledger, attempt, environment, commit) {
        result[commit] is some(first) and ledger.attempts[first].finished_at <= attempt.finished_at
      }
    }
  }

  heads = ledger.attempts.map<Size?>(attempt => {
    if attempt.succeeded_in(environment) { attempt.head } else { none }
  })

  ledger.history.ancestry.first_containing(heads)
}
