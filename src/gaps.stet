// Missing ancestry. When a commit that nobody posted is deployed, it may have others under it. But
// it can't have its own descendants there, nor a commit that was made after it was deployed.
import ./ancestry { Span }
import ./history { History }
import ./ledger { Ledger }

// A missing commit, and the first deployment that's known to have carried it to some environment.
pub data Gap { commit: Size, carrier: Size, deployed_at: Moment }

// Returns the gaps in the order that they were deployed. `carriers` is by commit.
pub fn find(ledger: Ledger, carriers: [Size?]) -> List<Gap> {
  var gaps = List<Gap>()
  for commit, posted in ledger.history.commits {
    if posted is none and carriers[commit] is some(carrier) {
      gaps.push(Gap { commit, carrier, deployed_at: ledger.attempts[carrier].finished_at })
    }
  }

  gaps.sort_by_int(gap => gap.carrier)
  gaps
}

// Returns, for each posted commit, whether it could be under one of the first `count(commit)` of
// `gaps`, which are in the order that they were deployed.
pub fn may_hide(history: History, gaps: [Gap], count: fn(Size) -> Size) -> List<Bool> {
  spans = List.filled_by(history.commits.size, number => match history.commits[number] {
    some(commit) => Span {
      start: gaps.partition_point(gap => gap.deployed_at < commit.committed_at),
      end: count(number),
    }
    none => Span { start: 0, end: 0 }
  })

  descends = history.ancestry.contains_all(gaps.map(gap => gap.commit), spans)
  descends.map(descends_from_all => not descends_from_all)
}
