// Why adding halves to a `Subsets` changes none of the sets that it had.
part of subsets

proof fn stays_the_same(was: Subsets, now: Subsets, words: Words, set: Subset) {
  require was.all.size <= now.all.size, every at, halves in was.all { now.all[at] == halves }
  decreases max(words.count(), 0)

  claim if was.holds(words, set) {
    now.holds(words, set) and every position: Int {
      now.has(words, set, position) == was.has(words, set, position)
    }
  }

  if words.count() > 1 and set != empty and set != full and Int(set) <= was.all.size {
    stays_the_same(was, now, words.lower(), was.all[Int(set) - 1].lower)
    stays_the_same(was, now, words.upper(), was.all[Int(set) - 1].upper)
  }
}
