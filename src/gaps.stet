// Missing ancestry. When a commit that nobody posted is deployed, it may have others under it. But
// it can't have its own descendants there, nor a commit that was made after it was deployed.
import ./ancestry { Span }
import ./arrivals { carries }
import ./history { History }
import ./ledger { Ledger }

// A missing commit, and the first deployment that's known to have carried it to some environment.
pub data Gap { commit: Size, carrier: Size, deployed_at: Moment }

// Whether `gap` is a missing commit that was deployed there, and may have a posted `commit` under
// it.
pub spec fn could_hide(ledger: Ledger, environment: Str, gap: Int, commit: Int) -> Bool {
  ledger.history.is_missing(gap)
    and ledger.history.date_of(commit) is some(date)
    and not ledger.history.ancestry.contains(commit, gap)
    and any attempt in ledger.attempts { carries(ledger, attempt, environment, gap) }
    and every attempt in ledger.attempts {
      if carries(ledger, attempt, environment, gap) { date <= attempt.finished_at }
    }
}

// These are just the missing commits that have a carrier, in the order that they were deployed.
pub spec fn are_all_found(ledger: Ledger, carriers: [Size?], gaps: [Gap]) -> Bool {
  every gap in gaps { is_found(ledger, carriers, gap) }
    and every commit, carrier in carriers {
      if ledger.history.is_missing(commit) and carrier is not none {
        any gap in gaps { gap.commit == commit }
      }
    }
    and every later in 0..gaps.size {
      every earlier in 0..later { gaps[earlier].carrier <= gaps[later].carrier }
    }
    and are_in_time_order(gaps)
}

pub spec fn is_found(ledger: Ledger, carriers: [Size?], gap: Gap) -> Bool {
  ledger.history.is_missing(gap.commit)
    and gap.commit < carriers.size
    and carriers[gap.commit] == some(gap.carrier)
    and gap.carrier < ledger.attempts.size
    and gap.deployed_at == ledger.attempts[gap.carrier].finished_at
}

pub spec fn are_in_time_order(gaps: [Gap]) -> Bool {
  every later in 0..gaps.size {
    every earlier in 0..later { gaps[earlier].deployed_at <= gaps[later].deployed_at }
  }
}

// What `could_hide` comes to, for a gap that was found.
pub spec fn Gap.may_cover(self, history: History, commit: Int) -> Bool {
  history.date_of(commit) is some(date)
    and date <= @deployed_at
    and not history.ancestry.contains(commit, @commit)
}

// Returns the gaps in the order that they were deployed. `carriers` is by commit.
pub fn find(ledger: Ledger, carriers: [Size?]) -> List<Gap> {
  claim are_all_found(ledger, carriers, result)

  var gaps = List<Gap>()
  for commit, posted in ledger.history.commits {
    invariant every done in 0..commit {
      if ledger.history.is_missing(done) and done < carriers.size and carriers[done] is not none {
        any gap in gaps { gap.commit == done }
      }
    }

    if posted is none and carriers[commit] is some(carrier) {
      gaps.push(Gap { commit, carrier, deployed_at: ledger.attempts[carrier].finished_at })
    }
  }

  gaps.sort_by_int(gap => gap.carrier)
  gaps
}

// Returns, for each posted commit, whether it could be under one of the first `count(commit)` of
// `gaps`, which are in the order that they were deployed.
pub fn may_hide(history: History, gaps: [Gap], count: fn(Size) -> Size) -> List<Bool> {
  proved require are_in_time_order(gaps)

  claim result.size == history.commits.size
  claim every commit in 0..result.size {
    result[commit] == any at, gap in gaps { gap.may_cover(history, commit) and at < count(commit) }
  }

  spans = List.filled_by(history.commits.size, number => match history.commits[number] {
    some(commit) => Span {
      start: gaps.partition_point(gap => gap.deployed_at < commit.committed_at),
      end: count(number),
    }
    none => Span { start: 0, end: 0 }
  })

  lacking = history.ancestry.first_lacking(gaps.map(gap => gap.commit), spans)
  lacking.map(first => first is not none)
}
