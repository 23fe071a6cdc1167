// Which deployment first carried each commit to an environment.
import ./gaps { Gap }
import ./ledger { Attempt, Ledger }

// `by` has the deployment's position in the ledger.
pub type Arrival = not_yet | by(Size) | unknown

pub type Arrivals {
  pub readonly carriers: List<Size?>,  // see `first_carriers`
  pub readonly gaps: List<Gap>,

  // Whether a commit may have come sooner than `carriers` says, under a missing one.
  is_doubtful: List<Bool>,
}

pub fn Arrivals.new(ledger: Ledger, environment: Str) -> Arrivals {
  claim are_first_carriers(ledger, environment, result.carriers)

  carriers = first_carriers(ledger, environment)
  found = gaps.find(ledger, carriers)
  is_doubtful = gaps.may_hide(ledger.history, found, commit => {
    carrier = carriers[commit] else return found.size
    found.partition_point(gap => gap.carrier < carrier)
  })

  Arrivals { carriers, gaps: found, is_doubtful }
}

pub fn Arrivals.of(self, commit: Size) -> Arrival {
  if @is_doubtful[commit] { return :unknown }
  :by(@carriers[commit] else return :not_yet)
}

// Whether, by the ancestry that was posted, a deployment brought a commit to an environment.
pub spec fn carries(ledger: Ledger, attempt: Attempt, environment: Str, commit: Int) -> Bool {
  attempt.status is :succeeded
    and attempt.environment == environment
    and ledger.history.ancestry.contains(attempt.head, commit)
}

// Each commit's entry is a deployment that carries it. No delivery is overlooked, and a
// redeployment never takes the place of an earlier one.
pub spec fn are_first_carriers(ledger: Ledger, environment: Str, carriers: [Size?]) -> Bool {
  carriers.size == ledger.history.ancestry.parents.size
    and every commit in 0..carriers.size {
      if carriers[commit] is some(first) {
        first < ledger.attempts.size
          and carries(ledger, ledger.attempts[first], environment, commit)
      }
    }
    and every commit in 0..carriers.size {
      every attempt in ledger.attempts {
        if carries(ledger, attempt, environment, commit) {
          carriers[commit] is some(first)
            and ledger.attempts[first].finished_at <= attempt.finished_at
        }
      }
    }
}

// Returns, for each commit, the first deployment that's known to have carried it there.
fn first_carriers(ledger: Ledger, environment: Str) -> List<Size?> {
  claim are_first_carriers(ledger, environment, result)

  heads = ledger.attempts.map<Size?>(attempt => {
    if attempt.succeeded_in(environment) { attempt.head } else { none }
  })

  ledger.history.ancestry.first_containing(heads)
}
