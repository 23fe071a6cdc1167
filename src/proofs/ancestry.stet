// What the proofs of ancestry.stet need: the terms of its invariants, and lemmas.
part of ancestry

spec fn Ancestry.is_sound(self, heads: [Size?], first: [Size?]) -> Bool {
  every commit in 0..first.size {
    if first[commit] is some(at) {
      at < heads.size and heads[at] is some(head) and @contains(head, commit)
    }
  }
}

spec fn covers_heads(heads: [Size?], first: [Size?]) -> Bool {
  every at in 0..heads.size {
    if heads[at] is some(head) { head < first.size and is_at_most(first[head], at) }
  }
}

// No commit from `start` on is reached before its parents are.
spec fn Ancestry.is_passed_down(self, first: [Size?], start: Size) -> Bool {
  first.size == @parents.size and every child in start..first.size {
    if first[child] is some(at) {
      every parent in @parents[child] { is_at_most(first[parent], at) }
    }
  }
}

proof fn Ancestry.reaches_ancestors(self, heads: [Size?], first: [Size?], commit: Size) {
  require covers_heads(heads, first), @is_passed_down(first, 0), commit < first.size
  decreases first.size - commit

  claim every at in 0..heads.size {
    if heads[at] is some(head) and @contains(head, commit) { is_at_most(first[commit], at) }
  }

  prove every child in commit + 1..first.size {
    every at in 0..heads.size {
      if heads[at] is some(head) and @contains(head, child) { is_at_most(first[child], at) }
    }
  } by {
    @reaches_ancestors(heads, first, child)
  }
}

spec fn Ancestry.marks_contained(self, word: u64, head: Int, targets: [Size]) -> Bool {
  every k in 0..targets.size { has_bit(word, k) == @contains(head, targets[k]) }
}

pub proof fn Ancestry.comes_before(self, head: Int, commit: Int) {
  decreases @parents.size - commit

  claim if @contains(head, commit) { 0 <= commit <= head < @parents.size }

  if 0 <= commit < @parents.size {
    prove every child in commit + 1..@parents.size {
      if @contains(head, child) { child <= head < @parents.size }
    } by {
      @comes_before(head, child)
    }
  }
}

// `contains` goes up from the commit, and this says the same going down from the head.
pub proof fn Ancestry.through_parents(self, head: Int, commit: Int) {
  require 0 <= head < @parents.size
  decreases @parents.size - commit

  claim @contains(head, commit)
    == (head == commit or any parent in @parents[head] { @contains(parent, commit) })

  if 0 <= commit < @parents.size {
    prove every child in commit + 1..@parents.size {
      @contains(head, child)
        == (head == child or any parent in @parents[head] { @contains(parent, child) })
    } by {
      @through_parents(head, child)
    }
  }
}

pub proof fn Ancestry.is_transitive(self, head: Int, middle: Int, commit: Int) {
  decreases @parents.size - commit

  claim if @contains(head, middle) and @contains(middle, commit) { @contains(head, commit) }

  if 0 <= commit < @parents.size {
    prove every child in commit + 1..@parents.size {
      if @contains(head, middle) and @contains(middle, child) { @contains(head, child) }
    } by {
      @is_transitive(head, middle, child)
    }
  }
}

spec fn is_queued(queues: [List<Size>], word: Int, commit: Int) -> Bool {
  0 <= word < queues.size and any queued in queues[word] { queued == commit }
}

// Each commit that's queued for a word contains all of its span's targets before that word.
spec fn Ancestry.have_passed(self, targets: [Size], spans: [Span], queues: [List<Size>]) -> Bool {
  every word, queue in queues {
    every commit in queue {
      commit < spans.size and @contains_span(commit, targets, spans[commit].start, word * 64)
    }
  }
}

// A commit has passed the words before `word`, and is queued for the next one that its span has.
spec fn Ancestry.is_due(
  self,
  commit: Int,
  targets: [Size],
  span: Span,
  queues: [List<Size>],
  word: Int,
) -> Bool {
  @contains_span(commit, targets, span.start, word * 64)
    and is_queued(queues, max(word, span.start / 64), commit)
}
