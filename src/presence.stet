// Which commits an environment is running now.
import ./arrivals { Arrivals }
import ./gaps { could_hide }
import ./ledger { Ledger }

pub type Presence = live | waiting | unknown

// No deployment succeeded there after that time, and no rollback was made.
pub spec fn is_quiet_after(ledger: Ledger, environment: Str, time: Moment) -> Bool {
  every deployment in ledger.deployments {
    if deployment.status is :succeeded and deployment.environment == environment {
      deployment.finished_at <= time
    }
  }
    and every rollback in ledger.rollbacks {
      if rollback.environment == environment { rollback.finished_at <= time }
    }
}

// Returns the deployment that an environment is running. If a rollback and a deployment finish at
// the same time, the rollback is taken to be the later. So is the one of two rollbacks that goes
// further back, since a rollback can't go forward.
pub fn running(ledger: Ledger, environment: Str) -> Size? {
  claim if result is none {
    every deployment in ledger.deployments {
      deployment.status is :failed or deployment.environment != environment
    }
  }

  // Either the last thing that happened was a rollback to it, or it was itself.
  claim if result is some(position) {
    any rollback in ledger.rollbacks {
      rollback.environment == environment
        and rollback.restored == position
        and is_quiet_after(ledger, environment, rollback.finished_at)
    }
      or (ledger.deployments.get(position) is some(deployment)
        and deployment.status is :succeeded
        and deployment.environment == environment
        and is_quiet_after(ledger, environment, deployment.finished_at)
        and every rollback in ledger.rollbacks {
          if rollback.environment == environment { rollback.finished_at < deployment.finished_at }
        })
  }

  // What a rollback removed stays out until something later happens there.
  claim every rollback in ledger.rollbacks {
    if rollback.environment == environment
        and is_quiet_after(ledger, environment, rollback.finished_at)
        and result is some(position) {
      position <= rollback.restored
    }
  }

  latest =
    try ledger.deployments.find_last_where(deployment => deployment.succeeded_in(environment))
  rollbacks = ledger.rollbacks.filter(rollback => rollback.environment == environment)
  if rollbacks.max_by(rollback => (rollback.finished_at, -rollback.restored)) is some(last)
      and last.finished_at >= ledger.deployments[latest].finished_at {
    return last.restored
  }

  latest
}

// Whether, by the ancestry that was posted, what the environment is running contains a commit or
// a copy of it.
pub spec fn is_live(ledger: Ledger, environment: Str, commit: Int) -> Bool {
  running(ledger, environment) is some(position)
    and ledger.deployments.get(position) is some(deployment)
    and ledger.contains(deployment.head, commit)
}

// What the environment is running has a missing commit that could hide this one.
pub spec fn may_be_live_unseen(ledger: Ledger, environment: Str, commit: Int) -> Bool {
  running(ledger, environment) is some(position)
    and ledger.deployments.get(position) is some(deployment)
    and any gap in 0..ledger.history.commits.size {
      ledger.contains(deployment.head, gap) and could_hide(ledger, environment, gap, commit)
    }
}

pub spec fn is_right_about_unknown(ledger: Ledger, environment: Str, presence: [Presence]) -> Bool {
  every commit in 0..presence.size {
    (presence[commit] is :unknown)
      == (not is_live(ledger, environment, commit)
        and may_be_live_unseen(ledger, environment, commit))
  }
}

pub spec fn is_right_about_live(ledger: Ledger, environment: Str, presence: [Presence]) -> Bool {
  presence.size == ledger.history.ancestry.parents.size and every commit in 0..presence.size {
    (presence[commit] is :live) == is_live(ledger, environment, commit)
  }
}

// Returns each commit's presence.
pub fn of_commits(ledger: Ledger, environment: Str, arrived: Arrivals) -> List<Presence> {
  proved require arrived.are_true_of(ledger, environment)

  claim is_right_about_live(ledger, environment, result)
  claim is_right_about_unknown(ledger, environment, result)

  head = running(ledger, environment).map(position => ledger.deployments[position].head)
  contained = ledger.first_containing([head])
  live_gaps = arrived.gaps.filter(gap => contained[gap.commit] is not none)
  counts = contained.map<Size>(first => if first is none { live_gaps.size } else { 0 })
  is_doubtful = gaps.may_hide(ledger, live_gaps, counts)

  prove every commit in 0..contained.size {
    if contained[commit] is none {
      is_doubtful[commit] == may_be_live_unseen(ledger, environment, commit)
    }
  } by {
    prove every gap in arrived.gaps {
      could_hide(ledger, environment, gap.commit, commit) == gap.may_cover(ledger, commit)
    } by {
      arrivals.first_deployment_decides(ledger, environment, arrived.carriers, gap, commit)
    }

    prove every gap in 0..contained.size {
      if could_hide(ledger, environment, gap, commit) and contained[gap] is not none {
        any found in live_gaps { found.commit == gap }
      }
    }
  }

  List.filled_by<Presence>(contained.size, commit => {
    if contained[commit] is not none {
      :live
    } else if is_doubtful[commit] {
      :unknown
    } else {
      :waiting
    }
  })
}
