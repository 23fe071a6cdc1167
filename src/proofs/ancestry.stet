// What the proofs of ancestry.stet need: the terms of its invariants, and lemmas.
part of ancestry

spec fn Ancestry.is_sound(self, heads: [Size?], first: [Size?]) -> Bool {
  every commit in 0..first.size {
    if first[commit] is some(at) {
      at < heads.size and heads[at] is some(head) and @contains(head, commit)
    }
  }
}

spec fn covers_heads(heads: [Size?], first: [Size?]) -> Bool {
  every at in 0..heads.size {
    if heads[at] is some(head) { head < first.size and is_at_most(first[head], at) }
  }
}

// No commit from `start` on is reached before its parents are.
spec fn Ancestry.is_passed_down(self, first: [Size?], start: Size) -> Bool {
  first.size == @parents.size and every child in start..first.size {
    if first[child] is some(at) {
      every parent in @parents[child] { is_at_most(first[parent], at) }
    }
  }
}

proof fn Ancestry.reaches_ancestors(self, heads: [Size?], first: [Size?], commit: Size) {
  require covers_heads(heads, first), @is_passed_down(first, 0), commit < first.size
  decreases first.size - commit

  claim every at in 0..heads.size {
    if heads[at] is some(head) and @contains(head, commit) { is_at_most(first[commit], at) }
  }

  prove every child in commit + 1..first.size {
    every at in 0..heads.size {
      if heads[at] is some(head) and @contains(head, child) { is_at_most(first[child], at) }
    }
  } by {
    @reaches_ancestors(heads, first, child)
  }
}

pub proof fn Ancestry.comes_before(self, head: Int, commit: Int) {
  decreases @parents.size - commit

  claim if @contains(head, commit) { 0 <= commit <= head < @parents.size }

  if 0 <= commit < @parents.size {
    prove every child in commit + 1..@parents.size {
      if @contains(head, child) { child <= head < @parents.size }
    } by {
      @comes_before(head, child)
    }
  }
}

// `contains` goes up from the commit, and this says the same going down from the head.
pub proof fn Ancestry.through_parents(self, head: Int, commit: Int) {
  require 0 <= head < @parents.size
  decreases @parents.size - commit

  claim @contains(head, commit)
    == (head == commit or any parent in @parents[head] { @contains(parent, commit) })

  if 0 <= commit < @parents.size {
    prove every child in commit + 1..@parents.size {
      @contains(head, child)
        == (head == child or any parent in @parents[head] { @contains(parent, child) })
    } by {
      @through_parents(head, child)
    }
  }
}

pub proof fn Ancestry.is_transitive(self, head: Int, middle: Int, commit: Int) {
  decreases @parents.size - commit

  claim if @contains(head, middle) and @contains(middle, commit) { @contains(head, commit) }

  if 0 <= commit < @parents.size {
    prove every child in commit + 1..@parents.size {
      if @contains(head, middle) and @contains(middle, child) { @contains(head, child) }
    } by {
      @is_transitive(head, middle, child)
    }
  }
}

// `found` is right for the targets before `word`, and if it isn't none, for all of them.
spec fn Ancestry.has_reached(
  self,
  commit: Int,
  targets: [Size],
  span: Span,
  found: Size?,
  word: Int,
) -> Bool {
  if found is none {
    @contains_span(commit, targets, span.start, min(span.end, word * 64))
  } else {
    @lacks_first(commit, targets, span, found)
  }
}

spec fn Ancestry.have_reached(
  self,
  targets: [Size],
  spans: [Span],
  lacking: [Size?],
  word: Int,
) -> Bool {
  lacking.size == spans.size
    and every commit, span in spans { @has_reached(commit, targets, span, lacking[commit], word) }
}

// `set` has the positions in `words` of the targets that `commit` contains.
spec fn Ancestry.is_set_of(
  self,
  commit: Int,
  targets: [Size],
  words: Words,
  sets: Subsets,
  set: Subset,
) -> Bool {
  sets.holds(words, set) and every at, target in targets {
    if words.covers(at) { sets.has(words, set, at) == @contains(commit, target) }
  }
}

// It has those before `end` whose target is `commit` itself.
spec fn is_own_set(
  commit: Int,
  targets: [Size],
  words: Words,
  end: Int,
  sets: Subsets,
  set: Subset,
) -> Bool {
  sets.holds(words, set) and every at, target in targets {
    if words.covers(at) { sets.has(words, set, at) == (at < end and target == commit) }
  }
}
