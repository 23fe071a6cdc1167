import random
import tasks

// 1 and 2 branch from 0, 3 merges them, and 4 follows 2.
const diamond = Ancestry { parents: [[], [0], [0], [1, 2], [2]] }

test "a merge contains both of its branches" {
  expect diamond.first_containing([3]) == [0, 0, 0, 0, none]
}

test "the first head that contains a commit keeps it" {
  expect diamond.first_containing([1, none, 4, 3, 1]) == [0, 0, 2, 3, 2]
  expect diamond.first_containing([]) == [none, none, none, none, none]
}

test "a span of targets can cross words" {
  // Commit 200 + n has the parents n and 199 + n, so it contains the first n + 1 of 200 roots.
  parents = List.filled_by<List<Size>>(400, commit => {
    if commit < 200 { [] } else if commit == 200 { [0] } else { [commit - 200, commit - 1] }
  })

  roots = List.filled_by<Size>(200, root => root)
  span = Span { start: each(0, 1, 63, 64, 65, 199), end: each(0, 1, 63, 64, 65, 128, 129, 200) }
  lacking = Ancestry { parents }.first_lacking(roots, List.filled(400, span))
  for commit in 0..400 {
    (low, high) = if commit < 200 { (commit, commit + 1) } else { (0, commit - 199) }
    first = if low <= span.start < high { high } else { span.start }
    expect lacking[commit] == if first < span.end { Size.of(first) } else { none }
  }
}

test "each commit is tested against its own span" (seed: Int) {
  var rng = random.new(seed)
  ancestry = Ancestry {
    parents: List.filled_by<List<Size>>(300, commit => {
      if commit == 0 {
        []
      } else {
        List.filled_by<Size>(3, _ => max(commit - 1 - rng.below(5), 0))
      }
    }),
  }

  targets = List.filled_by<Size>(200, at => at + rng.below(20))
  spans = List.filled_by(300, _ => Span { start: rng.below(201), end: rng.below(201) })
  lacking = ancestry.first_lacking(targets, spans)
  for commit, span in spans {
    contained = ancestry.first_containing([commit])
    asked = targets[min(span.start, span.end)..span.end]
    first = asked.find_where(target => contained[target] is none)
    expect lacking[commit] == first.map<Size>(at => span.start + at)
  }
}

// Walking the history once for each 64 targets would take several times the limit.
test "a long line with many targets is quick, wherever commits branch from it" {
  var rng = random.new(each(0..3)), parents: List<List<Size>> = [[], []], tip: Size = 1

  // Nothing contains the first target. `asked` has branches, and where their targets end.
  var targets: List<Size> = [0], asked = List<(Size, Size)>()
  for step in reverse 0..200_000 {
    targets.push(parents.size)
    parents.push([])
    for _ in 0..rng.below(2) { parents.push([parents.size - 1]) }
    merged = parents.size - 1
    parents.push(if rng.below(2) == 0 { [tip, merged] } else { [merged, tip] })
    tip = parents.size - 1
    if step == 0 or rng.below(1_000) == 0 {
      asked.push((parents.size, targets.size))
      parents.push([tip])
    }
  }

  parents.push([])  // The newest commit isn't on the line.
  var spans = List.filled(parents.size, Span { start: 0, end: 0 })
  for (commit, end) in asked {
    spans[commit] = Span { start: rng.below(4), end: min(end + rng.below(2), targets.size) }
  }

  ancestry = Ancestry { parents }
  limits = tasks.Limits { cpu: :total(1s) }
  lacking = tasks.isolated(limits: limits, () => ancestry.first_lacking(targets, spans))
  for (commit, end) in asked {
    first: Size = if spans[commit].start == 0 { 0 } else { max(spans[commit].start, end) }
    expect (lacking[commit] is none) == (spans[commit].start > 0 and spans[commit].end <= end)
    expect (lacking[commit] else first) == first
  }
}
