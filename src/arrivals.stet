// Which deployment first carried each commit to an environment.
import ./ancestry { is_at_most }
import ./gaps { Gap, could_hide }
import ./ledger { Deployment, Ledger }

// `by` has the deployment's position in the ledger.
pub type Arrival = not_yet | by(Size) | unknown

pub type Arrivals {
  pub readonly carriers: List<Size?>,  // see `first_carriers`
  pub readonly gaps: List<Gap>,

  // Whether a commit may have come sooner than `carriers` says, under a missing one.
  is_doubtful: List<Bool>,
}

pub fn Arrivals.new(ledger: Ledger, environment: Str) -> Arrivals {
  claim result.are_true_of(ledger, environment)

  carriers = first_carriers(ledger, environment)
  found = gaps.find(ledger, carriers)
  counts = carriers.map<Size>(first => {
    carrier = first else return found.size
    found.partition_point(gap => gap.carrier < carrier)
  })

  is_doubtful = gaps.may_hide(ledger, found, counts)
  prove every commit in 0..carriers.size {
    is_doubtful[commit] == may_have_come_unseen(ledger, environment, commit)
  } by {
    doubt_is_by_earlier_gaps(ledger, environment, carriers, found, commit)
  }

  Arrivals { carriers, gaps: found, is_doubtful }
}

pub spec fn Arrivals.are_true_of(self, ledger: Ledger, environment: Str) -> Bool {
  are_first_carriers(ledger, environment, @carriers)
    and gaps.are_all_found(ledger, @carriers, @gaps)
    and @is_doubtful.size == @carriers.size
    and every commit in 0..@carriers.size {
      @is_doubtful[commit] == may_have_come_unseen(ledger, environment, commit)
    }
}

pub fn Arrivals.of(self, commit: Size) -> Arrival {
  if @is_doubtful[commit] { return :unknown }
  :by(@carriers[commit] else return :not_yet)
}

// Whether, by the ancestry that was posted, a deployment brought a commit or a copy of it to an
// environment.
pub spec fn carries(ledger: Ledger, deployment: Deployment, environment: Str, commit: Int) -> Bool {
  deployment.status is :succeeded
    and deployment.environment == environment
    and ledger.contains(deployment.head, commit)
}

// Whether none of the first `count` deployments did.
pub spec fn is_absent_before(ledger: Ledger, environment: Str, commit: Int, count: Int) -> Bool {
  every position, deployment in ledger.deployments {
    if position < count { not carries(ledger, deployment, environment, commit) }
  }
}

// A missing commit that could hide this one got there before this one is known to have.
pub spec fn may_have_come_unseen(ledger: Ledger, environment: Str, commit: Int) -> Bool {
  any position, deployment in ledger.deployments {
    is_absent_before(ledger, environment, commit, position + 1)
      and any gap in 0..ledger.history.commits.size {
        carries(ledger, deployment, environment, gap)
          and could_hide(ledger, environment, gap, commit)
      }
  }
}

// Each commit's entry is a deployment that carries it. No delivery is overlooked, and a
// redeployment never takes the place of an earlier one.
pub spec fn are_first_carriers(ledger: Ledger, environment: Str, carriers: [Size?]) -> Bool {
  carriers.size == ledger.history.ancestry.parents.size
    and every commit in 0..carriers.size {
      if carriers[commit] is some(first) {
        first < ledger.deployments.size
          and carries(ledger, ledger.deployments[first], environment, commit)
      }
    }
    and every commit in 0..carriers.size {
      every position, deployment in ledger.deployments {
        if carries(ledger, deployment, environment, commit) {
          carriers[commit] is some(first)
            and first <= position
            and ledger.deployments[first].finished_at <= deployment.finished_at
        }
      }
    }
}

// Returns, for each commit, the first deployment that's known to have carried it there.
fn first_carriers(ledger: Ledger, environment: Str) -> List<Size?> {
  claim are_first_carriers(ledger, environment, result)
  claim ledger.lineage.puts_originals_first(result)

  heads = ledger.deployments.map<Size?>(deployment => {
    if deployment.succeeded_in(environment) { deployment.head } else { none }
  })

  ledger.first_containing(heads)
}

// A gap's first deployment is its earliest, so a change's date needs comparing with that one alone.
pub proof fn first_deployment_decides(
  ledger: Ledger,
  environment: Str,
  carriers: [Size?],
  gap: Gap,
  commit: Int,
) {
  require are_first_carriers(ledger, environment, carriers), gaps.is_found(ledger, carriers, gap)

  claim could_hide(ledger, environment, gap.commit, commit) == gap.may_cover(ledger, commit)
}

proof fn doubt_is_by_earlier_gaps(
  ledger: Ledger,
  environment: Str,
  carriers: [Size?],
  found: [Gap],
  commit: Size,
) {
  require are_first_carriers(ledger, environment, carriers),
    gaps.are_all_found(ledger, carriers, found)
  require commit < carriers.size

  claim may_have_come_unseen(ledger, environment, commit) == any gap in found {
    not is_at_most(carriers[commit], gap.carrier) and gap.may_cover(ledger, commit)
  }
}
