// Which changes a deployment introduced to its environment.
import json { Json }
import ./arrivals { Arrivals, carries, is_absent_before, may_have_come_unseen }
import ./ledger { Ledger }

// With `unknown`, the deployment may have introduced more than is listed as `introduced`.
pub type Certainty = known | unknown

pub data Contents is Json {
  ancestry: Certainty,
  introduced: List<Text>,

  // It contains these, but so may an earlier deployment.
  possibly_introduced: List<Text>,
  missing_commits: List<Text>,
}

// By the ancestry that was posted, this deployment was the first to bring a commit to its
// environment.
pub spec fn is_first_to_carry(ledger: Ledger, position: Int, commit: Int) -> Bool {
  ledger.deployments.get(position) is some(deployment)
    and carries(ledger, deployment, deployment.environment, commit)
    and is_absent_before(ledger, deployment.environment, commit, position)
}

// It's also a change, and no missing commit can have brought it sooner.
pub spec fn is_known_to_introduce(ledger: Ledger, position: Int, commit: Int) -> Bool {
  is_first_to_carry(ledger, position, commit)
    and ledger.is_change(commit)
    and ledger.deployments.get(position) is some(deployment)
    and not may_have_come_unseen(ledger, deployment.environment, commit)
}

pub spec fn is_fully_known(ledger: Ledger, position: Int) -> Bool {
  every commit in 0..ledger.history.commits.size {
    if is_first_to_carry(ledger, position, commit) and not ledger.is_copy(commit) {
      is_known_to_introduce(ledger, position, commit)
    }
  }
}

// `position` is the deployment's, in the ledger.
pub fn Contents.new(ledger: Ledger, position: Size) -> Contents {
  claim every commit, id in ledger.history.ids {
    result.introduced.has(id) == is_known_to_introduce(ledger, position, commit)
  }

  claim every id in result.introduced { ledger.history.ids.has(id) }
  claim result.introduced.all_distinct(id => id)
  claim (result.ancestry is :known) == is_fully_known(ledger, position)

  history = ledger.history
  arrivals = Arrivals(ledger, ledger.deployments[position].environment)
  prove every commit in 0..history.commits.size {
    (arrivals.carriers[commit] == some(position)) == is_first_to_carry(ledger, position, commit)
  }

  carried = ledger.changes_where(commit => arrivals.carriers[commit] == position)
  var introduced = List<Text>(), possibly_introduced = List<Text>()
  for done, change in carried {
    invariant every commit, id in history.ids {
      introduced.has(id)
        == (is_known_to_introduce(ledger, position, commit)
          and any at in 0..done { carried[at].number == commit })
    }

    invariant every id in introduced { history.ids.has(id) }
    invariant introduced.all_distinct(id => id)
    invariant possibly_introduced.is_empty()
      == every at in 0..done { is_known_to_introduce(ledger, position, carried[at].number) }

    id = history.ids[change.number]
    is_certain = arrivals.of(change.number) is :by(_)
    prove is_certain == is_known_to_introduce(ledger, position, change.number)
    prove not introduced.has(id)
    if is_certain { introduced.push(id) } else { possibly_introduced.push(id) }
  }

  missing = arrivals.gaps.filter(gap => gap.carrier == position)
  prove missing.is_empty() == every commit in 0..history.commits.size {
    if is_first_to_carry(ledger, position, commit) { not history.is_missing(commit) }
  }

  Contents {
    ancestry: if missing.is_empty() and possibly_introduced.is_empty() { :known } else { :unknown },
    introduced,
    possibly_introduced,
    missing_commits: missing.map<Text>(gap => history.ids[gap.commit]).sorted(),
  }
}

// Returns, for each deployment, whether it's to this environment and its `ancestry` is unknown.
pub fn have_unknown_ancestry(ledger: Ledger, environment: Str, arrived: Arrivals) -> List<Bool> {
  proved require arrived.are_true_of(ledger, environment)

  claim result.size == ledger.deployments.size
  claim every position, deployment in ledger.deployments {
    result[position]
      == (deployment.environment == environment and not is_fully_known(ledger, position))
  }

  var is_unknown = List.filled(ledger.deployments.size, false)
  for commit, carrier in arrived.carriers {
    position = carrier else continue
    if ledger.lineage.is_copy[commit] { continue }
    if ledger.history.commits[commit] is none or arrived.of(commit) is :unknown {
      is_unknown[position] = true
    }
  }

  is_unknown
}
