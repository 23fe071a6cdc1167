// Which commits carry the work of which. This is apart from ancestry: a copy doesn't bring its
// original's ancestors, and may even be one of them.
import graph
import ./ancestry { is_at_most }
import ./history

// `commit` is a copy of `original`. Both are commits' numbers.
pub data Pair { commit: Size, original: Size }

// `ranks` and `is_copy` are by commit.
pub type Lineage {
  pub readonly pairs: List<Pair>,
  pub readonly ranks: List<Size>,
  pub readonly is_copy: List<Bool>,
}
  // A copy ranks above its originals, and the pairs go from the highest copy down.
  claim every pair in @pairs {
    pair.commit < @ranks.size
      and pair.original < @ranks.size
      and @ranks[pair.original] < @ranks[pair.commit] < @ranks.size
  }
  claim every later in 0..@pairs.size {
    every earlier in 0..later {
      @ranks[@pairs[earlier].commit] >= @ranks[@pairs[later].commit]
    }
  }
  claim @is_copy.size == @ranks.size and every commit in 0..@is_copy.size {
    @is_copy[commit] == any pair in @pairs { pair.commit == commit }
  }

// A commit's work is held by itself, by its copies, by theirs, and so on.
pub spec fn Lineage.holds(self, holder: Int, commit: Int) -> Bool {
  decreases if 0 <= commit < @ranks.size { max(@ranks.size - @ranks[commit], 0) } else { 0 }

  claim if result { 0 <= holder < @ranks.size }
  claim if result and holder != commit {
    (any pair in @pairs { pair.commit == holder })
      and any pair in @pairs { pair.original == commit }
  }

  if not 0 <= commit < @ranks.size { return false }
  holder == commit or any pair in @pairs { pair.original == commit and @holds(holder, pair.commit) }
}

pub fn Lineage.new(commit_count: Size, take pairs: List<Pair>) -> Lineage {
  claim result.is_copy.size == commit_count
  claim every pair in old pairs { result.pairs.has(pair) }
  claim every pair in result.pairs { (old pairs).has(pair) }

  ranks = rank(commit_count, pairs)
  pairs.sort_by_int(pair => -ranks[pair.commit])
  var is_copy = List.filled(commit_count, false)
  for pair in pairs { is_copy[pair.commit] = true }

  Lineage { pairs, ranks, is_copy }
}

fn rank(commit_count: Size, pairs: [Pair]) -> List<Size> {
  claim result.size == commit_count
  claim every pair in pairs {
    pair.commit < result.size
      and pair.original < result.size
      and result[pair.original] < result[pair.commit] < result.size
  }

  edges = pairs.map<(Int, Int)>(pair => (pair.commit, pair.original))
  links = graph.Graph.from_edges(commit_count, edges) else panic("each pair names two commits")
  order = links.reverse_toposort() catch _ { panic("a cycle is refused when it's posted") }
  history.inverse(order)
}

// Gives each commit the least of its own position and those of all its copies.
pub fn Lineage.least_of_holders(self, take positions: List<Size?>) -> List<Size?> {
  require positions.size == @ranks.size

  claim result.size == @ranks.size
  claim @are_from_holders(old positions, result)
  claim every commit in 0..result.size {
    every holder in 0..result.size {
      if @holds(holder, commit) and (old positions)[holder] is some(at) {
        is_at_most(result[commit], at)
      }
    }
  }

  claim @puts_originals_first(result)

  for done, pair in @pairs {
    // A commit's copies all come before it, so its own entry is final when it's passed on.
    invariant positions.size == @ranks.size and @are_from_holders(old positions, positions)
    invariant are_no_greater(positions, old positions) and @is_passed_on(positions, done)

    at = positions[pair.commit] else continue
    if not (positions[pair.original] is some(other) and other <= at) {
      positions[pair.original] = at
    }
  }

  prove every commit in 0..positions.size {
    every holder in 0..positions.size {
      if @holds(holder, commit) and positions[holder] is some(at) {
        is_at_most(positions[commit], at)
      }
    }
  } by {
    @reaches_originals(positions, holder, commit)
  }

  positions
}

// No commit's position is after that of a copy.
pub spec fn Lineage.puts_originals_first(self, positions: [Size?]) -> Bool {
  every commit in 0..positions.size {
    every holder in 0..positions.size {
      if @holds(holder, commit) and positions[holder] is some(at) {
        is_at_most(positions[commit], at)
      }
    }
  }
}

pub spec fn Lineage.are_from_holders(self, own: [Size?], least: [Size?]) -> Bool {
  every commit in 0..least.size {
    if least[commit] is some(at) {
      any holder in 0..own.size { @holds(holder, commit) and own[holder] == some(at) }
    }
  }
}

spec fn are_no_greater(least: [Size?], own: [Size?]) -> Bool {
  least.size == own.size and every commit in 0..own.size {
    if own[commit] is some(at) { is_at_most(least[commit], at) }
  }
}

// In each of the first `count` pairs, the original's position is at most the copy's.
spec fn Lineage.is_passed_on(self, positions: [Size?], count: Int) -> Bool {
  positions.size == @ranks.size and every done, pair in @pairs {
    if done < count and positions[pair.commit] is some(at) {
      is_at_most(positions[pair.original], at)
    }
  }
}

proof fn Lineage.reaches_originals(self, positions: [Size?], holder: Size, commit: Size) {
  require @is_passed_on(positions, @pairs.size), holder < @ranks.size, commit < @ranks.size
  decreases max(@ranks.size - @ranks[commit], 0)

  claim if @holds(holder, commit) and positions[holder] is some(at) {
    is_at_most(positions[commit], at)
  }

  prove every pair in @pairs {
    if pair.original == commit and @holds(holder, pair.commit) and positions[holder] is some(at) {
      is_at_most(positions[pair.commit], at)
    }
  } by {
    @reaches_originals(positions, holder, pair.commit)
  }
}
