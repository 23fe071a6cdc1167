// Which commits contain which. Commits are numbered so that each comes after its parents, and then
// one pass over them answers a question for all of them at once.
part proofs/ancestry

import ./trunk { Trunk }

pub data Ancestry { parents: List<List<Size>> }
  where every child in 0..parents.size {
    every parent in parents[child] { parent < child }
  }

// A commit contains itself, and the parents of every commit that it contains.
pub spec fn Ancestry.contains(self, head: Int, commit: Int) -> Bool {
  decreases @parents.size - commit

  if not 0 <= commit < @parents.size { return false }
  head == commit or any child in commit + 1..@parents.size {
    @parents[child].has(commit) and @contains(head, child)
  }
}

// Returns, for each commit, the position of the first of `heads` that contains it. A head that's
// none contains nothing.
pub fn Ancestry.first_containing(self, heads: [Size?]) -> List<Size?> {
  require every head in heads {
    if head is some(commit) { commit < @parents.size }
  }

  claim result.size == @parents.size
  claim every commit in 0..result.size {
    if result[commit] is some(at) {
      at < heads.size and heads[at] is some(head) and @contains(head, commit)
    }
  }

  claim every commit in 0..result.size {
    every at in 0..heads.size {
      if heads[at] is some(head) and @contains(head, commit) { is_at_most(result[commit], at) }
    }
  }

  var first = List<Size?>.filled(@parents.size, none)
  for at, head in heads {
    if head is some(commit) and first[commit] is none { first[commit] = at }
  }

  for child in reverse 0..@parents.size {
    // A commit's children all come after it, so its own entry is final when it's passed down.
    invariant covers_heads(heads, first) and @is_passed_down(first, child)

    at = first[child] else continue
    for done, parent in @parents[child] {
      invariant first.size == @parents.size and @is_sound(heads, first)
      invariant covers_heads(heads, first) and @is_passed_down(first, child + 1)
      invariant first[child] == some(at)
      invariant every i in 0..done { is_at_most(first[@parents[child][i]], at) }

      if not (first[parent] is some(other) and other <= at) { first[parent] = at }
    }
  }

  prove every commit in 0..first.size {
    every at in 0..heads.size {
      if heads[at] is some(head) and @contains(head, commit) { is_at_most(first[commit], at) }
    }
  } by {
    @reaches_ancestors(heads, first, commit)
  }

  first
}

// Whether `head` contains each of the `targets` from `start` up to `end`.
pub spec fn Ancestry.contains_span(self, head: Int, targets: [Size], start: Int, end: Int) -> Bool {
  every at in 0..targets.size {
    if start <= at < end { @contains(head, targets[at]) }
  }
}

// The positions from `start` up to `end`, which are none if `end` isn't the larger.
pub data Span { start: Size, end: Size }

// `found` is the first position in the span whose target `head` doesn't contain, if there is one.
pub spec fn Ancestry.lacks_first(
  self,
  head: Int,
  targets: [Size],
  span: Span,
  found: Size?,
) -> Bool {
  at = found else return @contains_span(head, targets, span.start, span.end)
  span.start <= at < min(span.end, targets.size)
    and not @contains(head, targets[at])
    and @contains_span(head, targets, span.start, at)
}

// Returns, for each commit, the position of the first of the `targets` in its own span that it
// doesn't contain.
pub fn Ancestry.first_lacking(self, targets: [Size], spans: [Span]) -> List<Size?> {
  require spans.size == @parents.size
  require every span in spans { span.end <= targets.size }

  claim result.size == spans.size
  claim every commit, span in spans { @lacks_first(commit, targets, span, result[commit]) }

  // Targets are tested 64 at a time, as the bits of a word. A commit waits for the first word of
  // its span, and goes on to the next only if it passes.
  var queues = List.filled(targets.size.ceil_div(64), List<Size>())
  for commit, span in spans {
    if span.start < span.end { queues[span.start / 64].push(commit) }
  }

  var lacking = List<Size?>.filled(@parents.size, none)
  if spans.all(span => span.end <= span.start) { return lacking }

  trunk = Trunk(self)
  for word in 0..queues.size {
    invariant @have_passed(targets, spans, queues)
    invariant every commit, span in spans {
      lacking[commit] is none or @lacks_first(commit, targets, span, lacking[commit])
    }

    // A commit that lacks a target has either failed already, or is queued for a word still to
    // come.
    invariant every commit, span in spans {
      if lacking[commit] is none and not @contains_span(commit, targets, span.start, span.end) {
        @is_due(commit, targets, span, queues, word)
      }
    }

    queue = replace(edit queues[word], [])
    offset = word * 64
    contained = @contained_bits(trunk, targets[offset..].first_items(64), queue)
    for at, commit in queue {
      invariant every other, span in spans {
        if lacking[other] is none and not @contains_span(other, targets, span.start, span.end) {
          @is_due(other, targets, span, queues, word + 1)
            or (@contains_span(other, targets, span.start, offset)
              and span.start < offset + 64
              and any i in at..queue.size { queue[i] == other })
        }
      }

      span = spans[commit]

      if first_clear_bit(contained[at], span.start - offset, span.end - offset) is some(bit) {
        lacking[commit] = offset + bit
      } else if span.end > offset + 64 {
        queues[word + 1].push(commit)
      }
    }
  }

  lacking
}

// Returns, for each of `heads`, a word with a bit set for each of the `targets` that it contains.
fn Ancestry.contained_bits(self, trunk: Trunk, targets: [Size], heads: [Size]) -> List<u64> {
  require 1 <= targets.size <= 64
  proved require trunk.is_true_of(self)

  claim result.size == heads.size
  claim every at, head in heads { @marks_contained(result[at], head, targets) }

  // The walk is as long as its highest head, so commit 0 stands in for those that don't need it.
  has_all = trunk.branched_after(targets, heads)
  unsure = List.filled_by<Size>(heads.size, at => if has_all[at] { 0 } else { heads[at] })
  walked = @walk_bits(targets, unsure)
  List.filled_by(heads.size, at => if has_all[at] { bits_below(64) } else { walked[at] })
}

fn Ancestry.walk_bits(self, targets: [Size], heads: [Size]) -> List<u64> {
  require 1 <= targets.size <= 64

  claim result.size == heads.size
  claim every at, head in heads { @marks_contained(result[at], head, targets) }

  // Only the commits from the lowest target to the highest head can link the two.
  low = targets.min() else panic("there's a target")
  high = heads.max() else return []
  var bits = List.filled(max(high + 1 - low, 0), u64(0))
  for bit, target in targets {
    invariant every at in 0..bits.size {
      every k in 0..targets.size { has_bit(bits[at], k) == (k < bit and targets[k] == low + at) }
    }

    if target <= high { bits[target - low] |= u64(1) << bit }
  }

  for at in 0..bits.size {
    invariant every done in 0..at { @marks_contained(bits[done], low + done, targets) }

    var word = bits[at]
    for done, parent in @parents[low + at] {
      invariant every k in 0..targets.size {
        has_bit(word, k)
          == (targets[k] == low + at
            or any i in 0..done { @contains(@parents[low + at][i], targets[k]) })
      }

      prove every k in 0..targets.size {
        if @contains(parent, targets[k]) { parent >= low }
      } by {
        @comes_before(parent, targets[k])
      }

      if parent >= low { word |= bits[parent - low] }
    }

    prove every k in 0..targets.size { has_bit(word, k) == @contains(low + at, targets[k]) } by {
      @through_parents(low + at, targets[k])
    }

    bits[at] = word
  }

  prove every head in heads {
    every target in targets {
      if @contains(head, target) { head >= low }
    }
  } by {
    @comes_before(head, target)
  }

  heads.map(head => if head >= low { bits[head - low] } else { 0 })
}

// The first of a word's bits from `start` up to `end` that isn't set.
fn first_clear_bit(word: u64, start: Int, end: Int) -> Size? {
  claim if result is some(bit) { start <= bit < min(end, 64) and not has_bit(word, bit) }
  claim every k in 0..64 {
    if start <= k < (result else end) { has_bit(word, k) }
  }

  clear = bits_below(end) & ~bits_below(start) & ~word
  if clear == 0 { none } else { clear.trailing_zeros() }
}

fn bits_below(end: Int) -> u64 {
  claim every k in 0..64 { has_bit(result, k) == (k < end) }

  if end <= 0 { 0 } else if end >= 64 { u64.max_value() } else { (u64(1) << end) - 1 }
}

pub spec fn is_at_most(position: Size?, limit: Int) -> Bool { position is some(at) and at <= limit }
