import random
import tasks

// 1 and 2 branch from 0, 3 merges them, and 4 follows 2.
const diamond = Ancestry { parents: [[], [0], [0], [1, 2], [2]] }

test "a merge contains both of its branches" {
  expect diamond.first_containing([3]) == [0, 0, 0, 0, none]
}

test "the first head that contains a commit keeps it" {
  expect diamond.first_containing([1, none, 4, 3, 1]) == [0, 0, 2, 3, 2]
  expect diamond.first_containing([]) == [none, none, none, none, none]
}

test "a span of targets can cross words" {
  // Commit 200 + n has the parents n and 199 + n, so it contains the first n + 1 of 200 roots.
  parents = List.filled_by<List<Size>>(400, commit => {
    if commit < 200 { [] } else if commit == 200 { [0] } else { [commit - 200, commit - 1] }
  })

  roots = List.filled_by<Size>(200, root => root)
  span = Span { start: each(0, 1, 63, 64, 65, 199), end: each(0, 1, 63, 64, 65, 128, 129, 200) }
  lacking = Ancestry { parents }.first_lacking(roots, List.filled(400, span))
  for commit in 0..400 {
    (low, high) = if commit < 200 { (commit, commit + 1) } else { (0, commit - 199) }
    first = if low <= span.start < high { high } else { span.start }
    expect lacking[commit] == if first < span.end { Size.of(first) } else { none }
  }
}

test "each commit is tested against its own span" (seed: Int) {
  var rng = random.new(seed)
  ancestry = Ancestry {
    parents: List.filled_by<List<Size>>(300, commit => {
      if commit == 0 {
        []
      } else {
        List.filled_by<Size>(3, _ => max(commit - 1 - rng.below(5), 0))
      }
    }),
  }

  targets = List.filled_by<Size>(200, at => at + rng.below(20))
  spans = List.filled_by(300, _ => Span { start: rng.below(201), end: rng.below(201) })
  lacking = ancestry.first_lacking(targets, spans)
  expect_lacking(ancestry, targets, spans, lacking, List.filled_by<Size>(300, commit => commit))
}

// Walking the history once for each 64 targets would take several times the limit.
test "a long line with many targets is quick, wherever commits branch from it" {
  var rng = random.new(each(0..3)), parents: List<List<Size>> = [[], []], tip: Size = 1

  // Nothing contains the first target. `asked` has branches, and where their targets end.
  var targets: List<Size> = [0], asked = List<(Size, Size)>()
  for step in reverse 0..200_000 {
    targets.push(parents.size)
    parents.push([])
    for _ in 0..rng.below(2) { parents.push([parents.size - 1]) }
    merged = parents.size - 1
    parents.push(if rng.below(2) == 0 { [tip, merged] } else { [merged, tip] })
    tip = parents.size - 1
    if step == 0 or rng.below(1_000) == 0 {
      asked.push((parents.size, targets.size))
      parents.push([tip])
    }
  }

  parents.push([])  // The newest commit isn't on the line.
  var spans = List.filled(parents.size, Span { start: 0, end: 0 })
  for (commit, end) in asked {
    spans[commit] = Span { start: rng.below(4), end: min(end + rng.below(2), targets.size) }
  }

  ancestry = Ancestry { parents }
  limits = tasks.Limits { cpu: :total(1s) }
  lacking = tasks.isolated(limits: limits, () => ancestry.first_lacking(targets, spans))
  for (commit, end) in asked {
    first: Size = if spans[commit].start == 0 { 0 } else { max(spans[commit].start, end) }
    expect (lacking[commit] is none) == (spans[commit].start > 0 and spans[commit].end <= end)
    expect (lacking[commit] else first) == first
  }
}

// What's made beside a main line, each of whose commits merges a root of its own.
type Shape =
  | side_commits       // which are never merged
  | late_side_commits  // the same, but numbered after all of the line
  | merged_branches    // which left the line a while ago, and have roots too
  | longer_line        // which has no targets
  | second_line        // which has, and keeps merging the main line

// Returns a history and its roots, which are the targets.
fn grow(shape: Shape, length: Int, edit rng: random.Rng) -> (Ancestry, List<Size>) {
  var parents: List<List<Size>> = [[], []], roots = List<Size>()
  var line: List<Size> = [0], other: Size = 1
  for _ in 0..length {
    var merged: List<Size> = [line[line.size - 1], add_root(edit parents, edit roots)]
    match shape {
      :side_commits => _ = add(edit parents, [merged[0]])
      :late_side_commits => {}
      :merged_branches => {
        fork = line[max(line.size - 1 - rng.below(500), 0)]
        merged.push(add(edit parents, [fork, add_root(edit parents, edit roots)]))
      }
      :longer_line => other = add(edit parents, [add(edit parents, [other])])
      :second_line =>
        other = add(edit parents, [other, merged[0], add_root(edit parents, edit roots)])
    }

    rng.shuffle(edit merged)
    line.push(add(edit parents, merged))
  }

  if shape is :late_side_commits {
    for commit in line { _ = add(edit parents, [commit]) }
  }

  (Ancestry { parents }, roots)
}

fn add(edit parents: List<List<Size>>, take own: List<Size>) -> Size {
  parents.push(own)
  parents.size - 1
}

fn add_root(edit parents: List<List<Size>>, edit roots: List<Size>) -> Size {
  roots.push(parents.size)
  add(edit parents, [])
}

// Compares some commits' answers with a walk from each.
fn expect_lacking(
  ancestry: Ancestry,
  targets: [Size],
  spans: [Span],
  lacking: [Size?],
  commits: [Size],
) {
  for commit in commits {
    (span, contained) = (spans[commit], ancestry.first_containing([commit]))
    asked = targets[min(span.start, span.end)..span.end]
    first = asked.find_where(target => contained[target] is none)
    expect lacking[commit] == first.map<Size>(at => span.start + at)
  }
}

// Work that grew as the commits times the targets would take several times the limit.
test "a long history of any shape is quick, even if every commit is asked about every target" {
  set_time_limit(120s)
  var rng = random.new(0)
  (ancestry, targets) = grow(each(Shape.all), 300_000, edit rng)
  count = ancestry.parents.size
  spans = List.filled_by(count, _ => Span { start: rng.below(100), end: targets.size })
  limits = tasks.Limits { cpu: :total(4s) }
  lacking = tasks.isolated(limits: limits, () => ancestry.first_lacking(targets, spans))
  expect_lacking(ancestry, targets, spans, lacking, List.filled_by<Size>(20, _ => rng.below(count)))
}

// No two of these merges could share any part of their sets, which would take 250 MB.
test "many merges of lines whose targets alternate take little room" {
  set_time_limit(120s)
  var parents: List<List<Size>> = [[], [], []], targets = List<Size>()
  var tips: List<Size> = [0, 1, 2]
  for at in 0..60_000 {
    tips[at % 3] = add(edit parents, [tips[at % 3], add_root(edit parents, edit targets)])
  }

  merges = List.filled_by<Size>(16_000, _ => add(edit parents, [tips[0], tips[1]]))
  spans = List.filled_by(parents.size, commit => Span { start: commit * 4 % 60_000, end: 60_000 })
  ancestry = Ancestry { parents }
  limits = tasks.Limits { memory: 120 << 20 }
  lacking = tasks.isolated(limits: limits, () => ancestry.first_lacking(targets, spans))
  for commit in merges {
    expect lacking[commit] == Size.of(spans[commit].start / 3 * 3 + 2)
  }
}
