// Which commits contain which. Commits are numbered so that each comes after its parents, and then
// one pass over them answers a question for all of them at once.
part proofs/ancestry

import ./subsets { Subset, Subsets, Words, empty }

pub data Ancestry { parents: List<List<Size>> }
  where every child in 0..parents.size {
    every parent in parents[child] { parent < child }
  }

// A commit contains itself, and the parents of every commit that it contains.
pub spec fn Ancestry.contains(self, head: Int, commit: Int) -> Bool {
  decreases @parents.size - commit

  if not 0 <= commit < @parents.size { return false }
  head == commit or any child in commit + 1..@parents.size {
    @parents[child].has(commit) and @contains(head, child)
  }
}

// Returns, for each commit, the position of the first of `heads` that contains it. A head that's
// none contains nothing.
pub fn Ancestry.first_containing(self, heads: [Size?]) -> List<Size?> {
  require every head in heads {
    if head is some(commit) { commit < @parents.size }
  }

  claim result.size == @parents.size
  claim every commit in 0..result.size {
    if result[commit] is some(at) {
      at < heads.size and heads[at] is some(head) and @contains(head, commit)
    }
  }

  claim every commit in 0..result.size {
    every at in 0..heads.size {
      if heads[at] is some(head) and @contains(head, commit) { is_at_most(result[commit], at) }
    }
  }

  var first = List<Size?>.filled(@parents.size, none)
  for at, head in heads {
    if head is some(commit) and first[commit] is none { first[commit] = at }
  }

  for child in reverse 0..@parents.size {
    // A commit's children all come after it, so its own entry is final when it's passed down.
    invariant covers_heads(heads, first) and @is_passed_down(first, child)

    at = first[child] else continue
    for done, parent in @parents[child] {
      invariant first.size == @parents.size and @is_sound(heads, first)
      invariant covers_heads(heads, first) and @is_passed_down(first, child + 1)
      invariant first[child] == some(at)
      invariant every i in 0..done { is_at_most(first[@parents[child][i]], at) }

      if not (first[parent] is some(other) and other <= at) { first[parent] = at }
    }
  }

  prove every commit in 0..first.size {
    every at in 0..heads.size {
      if heads[at] is some(head) and @contains(head, commit) { is_at_most(first[commit], at) }
    }
  } by {
    @reaches_ancestors(heads, first, commit)
  }

  first
}

// Whether `head` contains each of the `targets` from `start` up to `end`.
pub spec fn Ancestry.contains_span(self, head: Int, targets: [Size], start: Int, end: Int) -> Bool {
  every at in 0..targets.size {
    if start <= at < end { @contains(head, targets[at]) }
  }
}

// The positions from `start` up to `end`, which are none if `end` isn't the larger.
pub data Span { start: Size, end: Size }

// `found` is the first position in the span whose target `head` doesn't contain, if there is one.
pub spec fn Ancestry.lacks_first(
  self,
  head: Int,
  targets: [Size],
  span: Span,
  found: Size?,
) -> Bool {
  at = found else return @contains_span(head, targets, span.start, span.end)
  span.start <= at < min(span.end, targets.size)
    and not @contains(head, targets[at])
    and @contains_span(head, targets, span.start, at)
}

// Returns, for each commit, the position of the first of the `targets` in its own span that it
// doesn't contain.
pub fn Ancestry.first_lacking(self, targets: [Size], spans: [Span]) -> List<Size?> {
  require spans.size == @parents.size
  require every span in spans { span.end <= targets.size }

  claim result.size == spans.size
  claim every commit, span in spans { @lacks_first(commit, targets, span, result[commit]) }

  var lacking = List<Size?>.filled(@parents.size, none)
  if targets.is_empty() { return lacking }
  words = Words { start: 0, end: targets.size.ceil_div(64) }
  @find_lacking(
    targets,
    spans,
    words,
    List.filled_by<Size>(spans.size, commit => commit),
    edit lacking,
  )
  lacking
}

// Targets are taken a part at a time, so that their sets fit in some tens of megabytes, whatever
// the history's shape.
const max_words = 1_024
const max_halves = 4_000_000

// Extends `lacking` from the targets before `words` to those in them. `commits` has all whose
// answer that may change.
fn Ancestry.find_lacking(
  self,
  targets: [Size],
  spans: [Span],
  words: Words,
  commits: [Size],
  edit lacking: List<Size?>,
) {
  decreases max(words.count(), 0)
  proved require spans.size == @parents.size and @have_reached(targets, spans, lacking, words.start)
  proved require every span in spans { span.end <= targets.size }
  proved require every commit in commits { commit < spans.size }
  proved require every commit, span in spans {
    if lacking[commit] is none and span.overlaps(words) { commits.has(commit) }
  }

  claim @have_reached(targets, spans, lacking, words.end)
  claim every commit, found in old lacking { found is none or lacking[commit] == found }

  asking = commits.filter(commit => lacking[commit] is none and spans[commit].overlaps(words))
  last = asking.max() else return
  if words.count() <= max_words
      and @contained_targets(targets, words, last) is some((sets, contained)) {
    for done, commit in asking {
      invariant every other, span in spans {
        @has_reached(other, targets, span, lacking[other], words.end)
          or any at in done..asking.size { asking[at] == other }
      }

      span = spans[commit]
      lacking[commit] = sets.first_absent(words, contained[commit], span.start, span.end)
    }
  } else {
    @find_lacking(targets, spans, words.lower(), asking, edit lacking)
    @find_lacking(targets, spans, words.upper(), asking, edit lacking)
  }
}

fn Span.overlaps(self, words: Words) -> Bool {
  max(@start, words.start * 64) < min(@end, words.end * 64)
}

// Returns, for each commit up to `last`, the positions in `words` of the targets that it contains.
// It's none if there are several words, and their sets take too much room.
fn Ancestry.contained_targets(
  self,
  targets: [Size],
  words: Words,
  last: Size,
) -> (Subsets, List<Subset>)? {
  proved require last < @parents.size

  claim result is not none or words.count() > 1
  claim if result is some((sets, contained)) {
    contained.size == last + 1
      and every commit, set in contained { @is_set_of(commit, targets, words, sets, set) }
  }

  var sets = Subsets(), contained = List.filled(last + 1, empty), lowest = last + 1
  for at in words.start * 64..min(words.end * 64, targets.size) {
    invariant contained.size == last + 1 and lowest <= last + 1
    invariant every commit, set in contained { is_own_set(commit, targets, words, at, sets, set) }

    target = targets[at]
    if target > last { continue }
    own = sets.single(words, at)
    contained[target] = sets.union(words, contained[target], own)
    lowest = min(lowest, target)
  }

  prove every commit in 0..lowest {
    every at, target in targets {
      if words.covers(at) { not @contains(commit, target) }
    }
  } by {
    @comes_before(commit, target)
  }

  for child in lowest..last + 1 {
    invariant every commit, set in contained {
      if commit < child {
        @is_set_of(commit, targets, words, sets, set)
      } else {
        is_own_set(commit, targets, words, targets.size, sets, set)
      }
    }

    var set = contained[child]
    for done, parent in @parents[child] {
      invariant sets.holds(words, set) and every at, target in targets {
        if words.covers(at) {
          sets.has(words, set, at)
            == (target == child or any i in 0..done { @contains(@parents[child][i], target) })
        }
      }

      set = sets.union(words, set, contained[parent])
    }

    prove every at, target in targets {
      if words.covers(at) { sets.has(words, set, at) == @contains(child, target) }
    } by {
      @through_parents(child, target)
    }

    contained[child] = set
    if sets.size() > max_halves and words.count() > 1 { return none }
  }

  (sets, contained)
}

pub spec fn is_at_most(position: Size?, limit: Int) -> Bool { position is some(at) and at <= limit }
