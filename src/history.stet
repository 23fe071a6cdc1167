// A project's commits, numbered so that each comes after its parents.
import graph
import ./ancestry { Ancestry }
import ./facts { Commit }

// Each list is by a commit's number.
pub type History {
  pub readonly ancestry: Ancestry,
  pub readonly ids: List<Text>,

  // This is none for a missing commit: one that a parent or a deployment names, but nobody posted.
  pub readonly commits: List<Commit?>,
  numbers: Map<Text, Size>,
}
  claim @commits.size == @ancestry.parents.size and @ids.size == @commits.size

pub spec fn History.is_missing(self, number: Int) -> Bool {
  0 <= number < @commits.size and @commits[number] is none
}

pub spec fn History.is_complete(self) -> Bool {
  every commit in @commits { commit is not none }
}

// This is none unless the commit was posted.
pub spec fn History.date_of(self, number: Int) -> Moment? {
  if 0 <= number < @commits.size and @commits[number] is some(commit) {
    commit.committed_at
  } else {
    none
  }
}

// `deployed` has the commits that deployments name.
pub fn History.new(take posted: List<(Text, Commit)>, deployed: [Text]) -> History {
  // Starting from the order of time keeps the numbers of related commits close together, which
  // `Ancestry.contains_all` needs to be fast.
  posted.sort_by_int(((_, commit)) => commit.committed_at.micros())

  var positions = Map<Text, Size>()
  for (id, _) in posted { _ = position_of(edit positions, id) }

  var edges = List<List<Int>>()
  for (_, commit) in posted {
    edges.push(commit.parents.map(parent => Int(position_of(edit positions, parent))))
  }

  for id in deployed { _ = position_of(edit positions, id) }
  edges.grow_to(positions.size, [])

  order = graph.Graph.of_lists(edges).reverse_toposort() catch _ {
    panic("a cycle is refused when it's posted")
  }

  var number_at = List<Size>.filled(order.size, 0)
  for number, position in order { number_at[position] = number }

  unordered_ids = positions.keys()
  ids: List<Text> = order.map(position => unordered_ids[position])
  for _, edit position in positions { position = number_at[position] }

  History {
    ancestry: Ancestry { parents: order.map(child => edges[child].map(at => number_at[at])) },
    ids,
    commits: order.map(position => posted.get(position)?.1),
    numbers: positions,
  }
}

// Gives an id the next position, unless it has one.
fn position_of(edit positions: Map<Text, Size>, id: Str) -> Size {
  next = positions.size
  positions.get_or_insert(id, next)
}

pub fn History.number_of(self, id: Str) -> Size? { @numbers.get(id) }

pub fn History.missing_ids(self) -> List<Text> {
  var missing = List<Text>()
  for number, posted in @commits {
    if posted is none { missing.push(@ids[number]) }
  }

  missing.sorted()
}

// A change is a commit that was posted.
pub data Change { number: Size, committed_at: Moment }

pub spec fn History.has_change(self, change: Change) -> Bool {
  @date_of(change.number) == some(change.committed_at)
}

pub spec fn is_oldest_first(changes: [Change]) -> Bool {
  every later in 0..changes.size {
    every earlier in 0..later { changes[earlier].committed_at <= changes[later].committed_at }
  }
}

// Returns the changes that pass a test, oldest first.
pub fn History.changes_where(self, is_wanted: fn(Size) -> Bool) -> List<Change> {
  claim every change in result { @has_change(change) and is_wanted(change.number) }
  claim every number in 0..@commits.size {
    @is_missing(number) or not is_wanted(number) or any change in result { change.number == number }
  }

  claim result.all_distinct(change => change.number)
  claim is_oldest_first(result)

  var changes = List<Change>()
  for number, posted in @commits {
    invariant every change in changes {
      change.number < number and @has_change(change) and is_wanted(change.number)
    }

    invariant changes.all_distinct(change => change.number)
    invariant every done in 0..number {
      @is_missing(done) or not is_wanted(done) or any change in changes { change.number == done }
    }

    if posted is some(commit) and is_wanted(number) {
      changes.push(Change { number, committed_at: commit.committed_at })
    }
  }

  changes.sort_by(change => (change.committed_at, @ids[change.number][..]))
  changes
}
