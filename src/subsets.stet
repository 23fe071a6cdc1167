// Sets of positions that share their parts, so that a union takes time and room only where its
// operands differ.
part proofs/subsets

// The positions that a set may have, 64 to a word.
pub data Words { start: Size, end: Size }

pub fn Words.count(self) -> Int { @end - @start }
pub fn Words.lower(self) -> Words { Words { start: @start, end: @middle() } }
pub fn Words.upper(self) -> Words { Words { start: @middle(), end: @end } }
fn Words.middle(self) -> Size { (@start + @end) / 2 }

pub spec fn Words.covers(self, position: Int) -> Bool { @start * 64 <= position < @end * 64 }

// For one word, these are the set's bits. For more, it's empty or full, or else the number of its
// halves in a `Subsets`, counting from 1.
pub type Subset = u64
pub const empty: Subset = 0
const full: Subset = u64.max_value()

data Halves { lower: Subset, upper: Subset }

pub type Subsets { all: List<Halves> = [] }

pub fn Subsets.new() -> Subsets { Subsets {} }

// How many pairs of halves it holds, at 16 bytes each.
pub fn Subsets.size(self) -> Size { @all.size }

// Whether `set` is one of its sets of positions in `words`.
pub spec fn Subsets.holds(self, words: Words, set: Subset) -> Bool {
  decreases max(words.count(), 0)

  if words.count() <= 1 or set == empty or set == full { return true }
  halves = @all.get(Int(set) - 1) else return false
  @holds(words.lower(), halves.lower) and @holds(words.upper(), halves.upper)
}

pub spec fn Subsets.has(self, words: Words, set: Subset, position: Int) -> Bool {
  decreases max(words.count(), 0)

  claim if result { words.covers(position) and set != empty }

  if set == empty or not words.covers(position) { return false }
  if set == full { return true }
  if words.count() <= 1 { return has_bit(set, position - words.start * 64) }
  halves = @all.get(Int(set) - 1) else return false
  @has(words.lower(), halves.lower, position) or @has(words.upper(), halves.upper, position)
}

// Each set that `was` held is still here, with the same positions.
pub spec fn Subsets.keeps(self, was: Subsets) -> Bool {
  every words: Words {
    every set: Subset {
      if was.holds(words, set) {
        @holds(words, set)
          and every position: Int { @has(words, set, position) == was.has(words, set, position) }
      }
    }
  }
}

// Returns the set of just one position.
pub fn Subsets.single(edit self, words: Words, position: Size) -> Subset {
  decreases max(words.count(), 0)
  proved require words.covers(position)

  claim @keeps(old self) and @holds(words, result)
  claim every other: Int { @has(words, result, other) == (other == position) }

  if words.count() <= 1 { return u64(1) << (position - words.start * 64) }
  if position < words.middle() * 64 {
    lower = @single(words.lower(), position)
    @join(words, Halves { lower, upper: empty })
  } else {
    upper = @single(words.upper(), position)
    @join(words, Halves { lower: empty, upper })
  }
}

pub fn Subsets.union(edit self, words: Words, a: Subset, b: Subset) -> Subset {
  decreases max(words.count(), 0)
  proved require @holds(words, a) and @holds(words, b)

  claim @keeps(old self) and @holds(words, result)
  claim every position: Int {
    @has(words, result, position)
      == ((old self).has(words, a, position) or (old self).has(words, b, position))
  }

  if words.count() <= 1 { return a | b }

  // Of two that are equal, the older is kept, so that they soon come to be the same one.
  (older, newer) = (min(a, b), max(a, b))
  if older == empty or older == newer or newer == full { return newer }
  (first, second) = (@all[Int(older) - 1], @all[Int(newer) - 1])
  lower = @union(words.lower(), first.lower, second.lower)
  upper = @union(words.upper(), first.upper, second.upper)
  both = Halves { lower, upper }
  if both == first { older } else if both == second { newer } else { @join(words, both) }
}

fn Subsets.join(edit self, words: Words, halves: Halves) -> Subset {
  require words.count() > 1
  proved require @holds(words.lower(), halves.lower) and @holds(words.upper(), halves.upper)

  claim @keeps(old self) and @holds(words, result)
  claim every position: Int {
    @has(words, result, position)
      == (@has(words.lower(), halves.lower, position)
        or @has(words.upper(), halves.upper, position))
  }

  if halves.lower == full and halves.upper == full { return full }
  @all.push(halves)
  prove every other: Words {
    every set: Subset {
      if (old self).holds(other, set) {
        @holds(other, set) and every position: Int {
          @has(other, set, position) == (old self).has(other, set, position)
        }
      }
    }
  } by {
    stays_the_same(old self, self, other, set)
  }

  u64(@all.size)
}

// Returns the first of the words' positions from `start` up to `end` that isn't in the set.
pub fn Subsets.first_absent(self, words: Words, set: Subset, start: Int, end: Int) -> Size? {
  decreases max(words.count(), 0)

  claim if result is some(first) {
    start <= first < end and words.covers(first) and not @has(words, set, first)
  }

  claim every position in start..(result else end) {
    if words.covers(position) { @has(words, set, position) }
  }

  offset = words.start * 64
  if set == full or min(end, words.end * 64) <= max(start, offset) { return none }
  if set == empty { return max(start, offset) }
  if words.count() <= 1 {
    return offset + try first_clear_bit(set, start - offset, end - offset)
  }

  halves = @all[Int(set) - 1]
  @first_absent(words.lower(), halves.lower, start, end)
    else @first_absent(words.upper(), halves.upper, start, end)
}

// The first of a word's bits from `start` up to `end` that isn't set.
fn first_clear_bit(word: u64, start: Int, end: Int) -> Size? {
  claim if result is some(bit) { start <= bit < min(end, 64) and not has_bit(word, bit) }
  claim every k in 0..64 {
    if start <= k < (result else end) { has_bit(word, k) }
  }

  clear = bits_below(end) & ~bits_below(start) & ~word
  if clear == 0 { none } else { clear.trailing_zeros() }
}

fn bits_below(end: Int) -> u64 {
  claim every k in 0..64 { has_bit(result, k) == (k < end) }

  if end <= 0 { 0 } else if end >= 64 { u64.max_value() } else { (u64(1) << end) - 1 }
}
