import random

test "unions have just their operands' positions" (seed: Int) {
  var rng = random.new(seed), sets = Subsets()
  start = rng.below(3)
  words = Words { start, end: start + 1 + rng.below(5) }
  (low, high) = (words.start * 64, words.end * 64)

  // Each set is beside a plain one. Long runs of positions fill whole words and halves.
  var made: List<(Subset, Set<Int>)> = [(empty, Set())]
  for _ in 0..20 {
    (first, second) = (made[rng.below(made.size)], made[rng.below(made.size)])
    var set = sets.union(words, first.0, second.0), plain = first.1.union(second.1)
    from = low + rng.below(high - low)
    for position in from..min(from + rng.below(2) * rng.below(150) + rng.below(2), high) {
      single = sets.single(words, position)
      set = sets.union(words, set, single)
      plain.add(position)
    }

    made.push((set, plain))
  }

  for (set, plain) in made {
    (from, to) = (rng.below(high + 10), rng.below(high + 10))
    var absent: Size? = none
    for position in reverse max(from, low)..min(to, high) {
      if not plain.has(position) { absent = position }
    }

    expect sets.first_absent(words, set, from, to) == absent
  }
}
