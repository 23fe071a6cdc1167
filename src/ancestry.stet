// Which commits contain which. Commits are numbered so that each comes after its parents, and then
// one pass over them answers a question for all of them at once.

pub data Ancestry { parents: List<List<Size>> }
  where every child in 0..parents.size {
    every parent in parents[child] { parent < child }
  }

// A commit contains itself, and the parents of every commit that it contains.
pub spec fn Ancestry.contains(self, head: Int, commit: Int) -> Bool {
  decreases @parents.size - commit

  if not 0 <= commit < @parents.size { return false }
  head == commit or any child in commit + 1..@parents.size {
    @parents[child].has(commit) and @contains(head, child)
  }
}

// Returns, for each commit, the position of the first of `heads` that contains it. A head that's
// none contains nothing.
pub fn Ancestry.first_containing(self, heads: [Size?]) -> List<Size?> {
  require every head in heads {
    if head is some(commit) { commit < @parents.size }
  }

  claim result.size == @parents.size
  claim every commit in 0..result.size {
    if result[commit] is some(at) {
      at < heads.size and heads[at] is some(head) and @contains(head, commit)
    }
  }

  claim every commit in 0..result.size {
    every at in 0..heads.size {
      if heads[at] is some(head) and @contains(head, commit) { is_at_most(result[commit], at) }
    }
  }

  var first = List<Size?>.filled(@parents.size, none)
  for at, head in heads {
    if head is some(commit) and first[commit] is none { first[commit] = at }
  }

  for child in reverse 0..@parents.size {
    // A commit's children all come after it, so its own entry is final when it's passed down.
    invariant covers_heads(heads, first) and @is_passed_down(first, child)

    at = first[child] else continue
    for done, parent in @parents[child] {
      invariant first.size == @parents.size and @is_sound(heads, first)
      invariant covers_heads(heads, first) and @is_passed_down(first, child + 1)
      invariant first[child] == some(at)
      invariant every i in 0..done { is_at_most(first[@parents[child][i]], at) }

      if not (first[parent] is some(other) and other <= at) { first[parent] = at }
    }
  }

  prove every commit in 0..first.size {
    every at in 0..heads.size {
      if heads[at] is some(head) and @contains(head, commit) { is_at_most(first[commit], at) }
    }
  } by {
    @reaches_ancestors(heads, first, commit)
  }

  first
}

// The positions from `start` up to `end`, which are none if `end` isn't the larger.
pub data Span { start: Size, end: Size }

// Returns, for each commit, whether it contains all of the `targets` that are in its own span.
pub fn Ancestry.contains_all(self, targets: [Size], spans: [Span]) -> List<Bool> {
  require spans.size == @parents.size

  // Targets are tested 64 at a time, as the bits of a word. A commit waits for the first word of
  // its span, and goes on to the next only if it passes.
  var queues = List.filled(targets.size.ceil_div(64), List<Size>())
  for commit, span in spans {
    if span.start < span.end { queues[span.start / 64].push(commit) }
  }

  var has_all = List.filled(@parents.size, true)
  for word in 0..queues.size {
    queue = replace(edit queues[word], [])
    offset = word * 64
    contained = @contained_bits(targets[offset..].first_items(64), queue)
    for at, commit in queue {
      span = spans[commit]
      wanted = bits_below(span.end - offset) & ~bits_below(span.start - offset)
      if (contained[at] & wanted) != wanted {
        has_all[commit] = false
      } else if span.end > offset + 64 {
        queues[word + 1].push(commit)
      }
    }
  }

  has_all
}

// Returns, for each of `heads`, a word with a bit set for each of the `targets` that it contains.
fn Ancestry.contained_bits(self, targets: [Size], heads: [Size]) -> List<u64> {
  require 1 <= targets.size <= 64

  // Only the commits from the lowest target to the highest head can link the two.
  low = targets.min() else panic("there's a target")
  high = heads.max() else return []
  var bits = List.filled(max(high + 1 - low, 0), u64(0))
  for bit, target in targets {
    if target <= high { bits[target - low] |= u64(1) << bit }
  }

  for at in 0..bits.size {
    for parent in @parents[low + at] {
      if parent >= low { bits[at] |= bits[parent - low] }
    }
  }

  heads.map(head => if head >= low { bits[head - low] } else { 0 })
}

fn bits_below(end: Int) -> u64 {
  if end <= 0 { 0 } else if end >= 64 { u64.max_value() } else { (u64(1) << end) - 1 }
}

pub spec fn is_at_most(position: Size?, limit: Int) -> Bool { position is some(at) and at <= limit }

spec fn Ancestry.is_sound(self, heads: [Size?], first: [Size?]) -> Bool {
  every commit in 0..first.size {
    if first[commit] is some(at) {
      at < heads.size and heads[at] is some(head) and @contains(head, commit)
    }
  }
}

spec fn covers_heads(heads: [Size?], first: [Size?]) -> Bool {
  every at in 0..heads.size {
    if heads[at] is some(head) { head < first.size and is_at_most(first[head], at) }
  }
}

// No commit from `start` on is reached before its parents are.
spec fn Ancestry.is_passed_down(self, first: [Size?], start: Size) -> Bool {
  first.size == @parents.size and every child in start..first.size {
    if first[child] is some(at) {
      every parent in @parents[child] { is_at_most(first[parent], at) }
    }
  }
}

proof fn Ancestry.reaches_ancestors(self, heads: [Size?], first: [Size?], commit: Size) {
  require covers_heads(heads, first), @is_passed_down(first, 0), commit < first.size
  decreases first.size - commit

  claim every at in 0..heads.size {
    if heads[at] is some(head) and @contains(head, commit) { is_at_most(first[commit], at) }
  }

  prove every child in commit + 1..first.size {
    every at in 0..heads.size {
      if heads[at] is some(head) and @contains(head, child) { is_at_most(first[child], at) }
    }
  } by {
    @reaches_ancestors(heads, first, child)
  }
}
