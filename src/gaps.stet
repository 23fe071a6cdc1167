// Missing ancestry. When a commit that nobody posted is deployed, it may have others under it. But
// it can't have its own descendants there, nor a commit that was made after it was deployed.
import ./ancestry { Span, is_at_most }
import ./arrivals { carries }
import ./history { History }
import ./ledger { Ledger }

// A missing commit, and the first deployment that's known to have carried it to some environment.
pub data Gap { commit: Size, carrier: Size, deployed_at: Moment }

// Whether `gap` may have a commit or any copy of it under it.
pub spec fn could_hide(ledger: Ledger, environment: Str, gap: Int, commit: Int) -> Bool {
  any holder in 0..ledger.history.commits.size {
    ledger.lineage.holds(holder, commit) and could_be_over(ledger, environment, gap, holder)
  }
}

// Whether `gap` is a missing commit that was deployed there, and may have a posted `commit` under
// it.
pub spec fn could_be_over(ledger: Ledger, environment: Str, gap: Int, commit: Int) -> Bool {
  ledger.history.is_missing(gap)
    and ledger.history.date_of(commit) is some(date)
    and not ledger.history.ancestry.contains(commit, gap)
    and any deployment in ledger.deployments { carries(ledger, deployment, environment, gap) }
    and every deployment in ledger.deployments {
      if carries(ledger, deployment, environment, gap) { date <= deployment.finished_at }
    }
}

// These are just the missing commits that have a carrier, in the order that they were deployed.
pub spec fn are_all_found(ledger: Ledger, carriers: [Size?], gaps: [Gap]) -> Bool {
  every gap in gaps { is_found(ledger, carriers, gap) }
    and every commit, carrier in carriers {
      if ledger.history.is_missing(commit) and carrier is not none {
        any gap in gaps { gap.commit == commit }
      }
    }
    and every later in 0..gaps.size {
      every earlier in 0..later { gaps[earlier].carrier <= gaps[later].carrier }
    }
    and are_in_time_order(gaps)
}

pub spec fn is_found(ledger: Ledger, carriers: [Size?], gap: Gap) -> Bool {
  ledger.history.is_missing(gap.commit)
    and gap.commit < carriers.size
    and carriers[gap.commit] == some(gap.carrier)
    and gap.carrier < ledger.deployments.size
    and gap.deployed_at == ledger.deployments[gap.carrier].finished_at
}

pub spec fn are_in_time_order(gaps: [Gap]) -> Bool {
  every later in 0..gaps.size {
    every earlier in 0..later { gaps[earlier].deployed_at <= gaps[later].deployed_at }
  }
}

// What `could_hide` comes to, for a gap that was found.
pub spec fn Gap.may_cover(self, ledger: Ledger, commit: Int) -> Bool {
  any holder in 0..ledger.history.commits.size {
    ledger.lineage.holds(holder, commit) and @may_be_over(ledger.history, holder)
  }
}

pub spec fn Gap.may_be_over(self, history: History, commit: Int) -> Bool {
  history.date_of(commit) is some(date)
    and date <= @deployed_at
    and not history.ancestry.contains(commit, @commit)
}

// Returns the gaps in the order that they were deployed. `carriers` is by commit.
pub fn find(ledger: Ledger, carriers: [Size?]) -> List<Gap> {
  claim are_all_found(ledger, carriers, result)

  var gaps = List<Gap>()
  for commit, posted in ledger.history.commits {
    invariant every done in 0..commit {
      if ledger.history.is_missing(done) and done < carriers.size and carriers[done] is not none {
        any gap in gaps { gap.commit == done }
      }
    }

    if posted is none and carriers[commit] is some(carrier) {
      gaps.push(Gap { commit, carrier, deployed_at: ledger.deployments[carrier].finished_at })
    }
  }

  gaps.sort_by_int(gap => gap.carrier)
  gaps
}

// Returns, for each posted commit, whether it or a copy could be under one of the first
// `counts[commit]` of `gaps`, which are in the order that they were deployed.
pub fn may_hide(ledger: Ledger, gaps: [Gap], counts: [Size]) -> List<Bool> {
  proved require are_in_time_order(gaps) and counts.size == ledger.history.commits.size

  // A copy is tested once, so that has to be against all the gaps that matter to its originals.
  proved require every commit in 0..counts.size {
    every holder in 0..counts.size {
      if ledger.lineage.holds(holder, commit) { counts[commit] <= counts[holder] }
    }
  }

  claim result.size == counts.size
  claim every commit in 0..result.size {
    result[commit] == any at, gap in gaps { gap.may_cover(ledger, commit) and at < counts[commit] }
  }

  first = ledger.lineage.least_of_holders(first_over(ledger.history, gaps, counts))
  List.filled_by(first.size, commit => { first[commit] is some(at) and at < counts[commit] })
}

// Returns, for each posted commit, the first of those gaps that the commit itself could be under.
fn first_over(history: History, gaps: [Gap], counts: [Size]) -> List<Size?> {
  proved require are_in_time_order(gaps) and counts.size == history.commits.size

  claim result.size == counts.size
  claim every commit in 0..result.size {
    if result[commit] is some(at) { at < gaps.size and gaps[at].may_be_over(history, commit) }
  }

  claim every commit in 0..result.size {
    every at, gap in gaps {
      if gap.may_be_over(history, commit) and at < counts[commit] { is_at_most(result[commit], at) }
    }
  }

  spans = List.filled_by(history.commits.size, number => match history.commits[number] {
    some(commit) => Span {
      start: gaps.partition_point(gap => gap.deployed_at < commit.committed_at),
      end: counts[number],
    }
    none => Span { start: 0, end: 0 }
  })

  history.ancestry.first_lacking(gaps.map(gap => gap.commit), spans)
}
