// The longest line of commits, which most work branches from and is merged into. A branch contains
// all that was merged before it left the line, which can be told without a walk.
import ./ancestry { Ancestry, is_at_most }

// Each list is by commit, and has positions on the line, which starts with its oldest commit.
pub type Trunk {
  merged_at: List<Size?>,       // the first that contains the commit
  branched_before: List<Size>,  // The commit contains all that are before this one.
}

pub spec fn Trunk.is_true_of(self, ancestry: Ancestry) -> Bool {
  every head, end in @branched_before {
    every commit, merge in @merged_at {
      if is_at_most(merge, end - 1) { ancestry.contains(head, commit) }
    }
  }
}

pub fn Trunk.new(ancestry: Ancestry) -> Trunk {
  claim result.is_true_of(ancestry)

  line = longest_line(ancestry).reversed()
  merged_at = ancestry.first_containing(line.map<Size?>(commit => commit))
  branched_before = count_contained(ancestry, line)
  prove every head, end in branched_before {
    every commit, merge in merged_at {
      if is_at_most(merge, end - 1) { ancestry.contains(head, commit) }
    }
  } by {
    if merge is some(at) { ancestry.is_transitive(head, line[at], commit) }
  }

  Trunk { merged_at, branched_before }
}

// Returns, for each of `heads`, whether it branched after all of `commits` were merged.
pub fn Trunk.branched_after(self, commits: [Size], heads: [Size]) -> List<Bool> {
  claim result.size == heads.size
  claim every ancestry: Ancestry {
    every at, head in heads {
      if @is_true_of(ancestry) and result[at] {
        every commit in commits { ancestry.contains(head, commit) }
      }
    }
  }

  var last: Size = 0
  for done, commit in commits {
    invariant every at in 0..done {
      commits[at] < @merged_at.size and is_at_most(@merged_at[commits[at]], last)
    }

    merge = @merged_at[commit] else return List.filled(heads.size, false)
    last = max(last, merge)
  }

  heads.map(head => last < @branched_before[head])
}

// Returns it newest first.
fn longest_line(ancestry: Ancestry) -> List<Size> {
  claim every older in 0..result.size {
    every newer in 0..=older { ancestry.contains(result[newer], result[older]) }
  }

  var depths = List<Int>()
  for parents in ancestry.parents {
    var depth = 0
    for parent in parents { depth = max(depth, depths[parent] + 1) }
    depths.push(depth)
  }

  var line = List<Size>(), commit: Size = depths.find_max_by(depth => depth) else return []
  loop {
    line.push(commit)
    commit = ancestry.parents[commit].max_by(parent => depths[parent]) else return line
  }
}

// Returns, for each commit, how many of the line's commits it contains.
fn count_contained(ancestry: Ancestry, line: [Size]) -> List<Size> {
  proved require every newer in 0..line.size {
    every older in 0..=newer { ancestry.contains(line[newer], line[older]) }
  }

  claim are_contained(ancestry, line, result)

  var counts = List<Size>.filled(ancestry.parents.size, 0)
  for at, commit in line { counts[commit] = at + 1 }

  for child, parents in ancestry.parents {
    for parent in parents {
      prove every commit in line {
        if ancestry.contains(parent, commit) { ancestry.contains(child, commit) }
      } by {
        ancestry.through_parents(child, commit)
      }

      counts[child] = max(counts[child], counts[parent])
    }
  }

  counts
}

spec fn are_contained(ancestry: Ancestry, line: [Size], counts: [Size]) -> Bool {
  every head, count in counts { ancestry.contains_span(head, line, 0, count) }
}
