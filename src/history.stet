// A project's commits, numbered so that each comes after its parents.
part proofs/history

import graph
import ./ancestry { Ancestry }
import ./facts { Commit, Id }

// Each list is by a commit's number.
pub type History {
  pub readonly ancestry: Ancestry,
  pub readonly ids: List<Text>,

  // This is none for a missing commit: one that a parent or a deployment names, but nobody posted.
  pub readonly commits: List<Commit?>,
  numbers: Map<Text, Size>,
}
  claim @commits.size == @ancestry.parents.size and @ids.size == @commits.size

  // Ids and numbers match one to one.
  claim every number, id in @ids { @numbers.get(id) == some(number) }
  claim every id, number in @numbers { number < @ids.size and @ids[number] == id }

  // Each commit has just the parents that it was posted with.
  claim every number, parents in @ancestry.parents {
    are_parents_of(@commits[number], parents, @ids)
  }

pub spec fn are_parents_of(posted: Commit?, parents: [Size], ids: [Text]) -> Bool {
  commit = posted else return parents.is_empty()
  parents.size == commit.parents.size
    and every at, parent in parents { parent < ids.size and ids[parent] == commit.parents[at] }
}

pub spec fn History.is_missing(self, number: Int) -> Bool {
  0 <= number < @commits.size and @commits[number] is none
}

pub spec fn History.is_complete(self) -> Bool {
  every commit in @commits { commit is not none }
}

// This is none unless the commit was posted.
pub spec fn History.date_of(self, number: Int) -> Moment? {
  if 0 <= number < @commits.size and @commits[number] is some(commit) {
    commit.committed_at
  } else {
    none
  }
}

// The commit that was posted with this id, if any.
pub spec fn History.posted_as(self, id: Str) -> Commit? {
  if @number_of(id) is some(number) and number < @commits.size { @commits[number] } else { none }
}

// `deployed` has the commits that deployments name.
pub fn History.new(take posted: List<(Text, Commit)>, deployed: [Text]) -> History {
  proved require posted.all_distinct(((id, _)) => id)

  // No commit is lost, changed or made up.
  claim every (id, commit) in old posted { result.posted_as(id) == some(commit) }
  claim every number, found in result.commits {
    if found is some(commit) { (old posted).has((result.ids[number], commit)) }
  }

  // Starting from the order of time keeps the numbers of related commits close together, which
  // `Ancestry.first_lacking` needs to be fast.
  posted.sort_by_int(((_, commit)) => commit.committed_at.micros())

  (positions, edges) = link(posted, deployed)
  order = graph.Graph.of_lists(edges).reverse_toposort() catch _ {
    panic("a cycle is refused when it's posted")
  }

  renumber(posted, positions, edges, order)
}

// Gives each id a position, starting with those of `posted`, and lists each one's parents by
// theirs.
fn link(posted: [(Text, Commit)], deployed: [Text]) -> (Map<Text, Size>, List<List<Int>>) {
  proved require posted.all_distinct(((id, _)) => id)

  claim is_linked(posted, result.0, result.1)

  var positions = Map<Text, Size>()
  for done, (id, _) in posted {
    invariant is_in_order(positions) and positions.size == done
    invariant every at in 0..done { positions.keys()[at] == posted[at].0 }

    _ = position_of(edit positions, id)
  }

  var edges = List<List<Int>>()
  for done, (_, commit) in posted {
    invariant edges.size == done and links_some(posted, positions, edges)

    spec before = positions.keys()
    parents = positions_of(edit positions, commit.parents)
    edges.push(parents)
  }

  for id in deployed {
    invariant links_some(posted, positions, edges)

    _ = position_of(edit positions, id)
  }

  edges.grow_to(positions.size, [])
  (positions, edges)
}

fn positions_of(edit positions: Map<Text, Size>, ids: [Id]) -> List<Int> {
  proved require is_in_order(positions)

  claim is_in_order(positions) and starts_with(positions.keys(), (old positions).keys())
  claim are_positions(result, positions.keys(), ids)

  var found = List<Int>()
  for done, id in ids {
    invariant found.size == done and every at in 0..done {
      0 <= found[at] < positions.size and positions.keys()[found[at]] == ids[at]
    }

    found.push(position_of(edit positions, id))
  }

  found
}

// Gives an id the next position, unless it has one.
fn position_of(edit positions: Map<Text, Size>, id: Str) -> Size {
  proved require is_in_order(positions)

  claim is_in_order(positions) and starts_with(positions.keys(), (old positions).keys())
  claim result < positions.size and positions.keys()[result] == id
  claim positions.size == (old positions).size + Int(not (old positions).has(id))

  next = positions.size
  positions.get_or_insert(id, next)
}

// Numbers each commit by its place in `order`, which lists each position once.
fn renumber(
  take posted: List<(Text, Commit)>,
  take positions: Map<Text, Size>,
  edges: [List<Int>],
  order: [u32],
) -> History {
  proved require is_linked(posted, positions, edges)
  proved require order.size == edges.size and lists_all(order)

  claim every (id, commit) in old posted { result.posted_as(id) == some(commit) }
  claim every number, found in result.commits {
    if found is some(commit) { (old posted).has((result.ids[number], commit)) }
  }

  number_at = inverse(order)
  commits = put_in_place(posted, number_at)
  spec unordered_ids = positions.keys()
  ids: List<Text> = order.map(position => positions.key_at(Int(position)))
  for _, edit position in positions { position = number_at[position] }

  prove positions.keys() == unordered_ids
  prove every at, id in unordered_ids { ids[number_at[at]] == id }
  History {
    ancestry: Ancestry { parents: order.map(child => edges[child].map(at => number_at[at])) },
    ids,
    commits,
    numbers: positions,
  }
}

// Moves each commit to its number. This is when a read takes the most memory, so none is copied.
fn put_in_place(take posted: List<(Text, Commit)>, number_at: [Size]) -> List<Commit?> {
  proved require posted.size <= number_at.size and number_at.all_distinct(number => number)
  proved require every number in number_at { number < number_at.size }

  claim result.size == number_at.size
  claim every position, number in number_at { result[number] == (old posted).get(position)?.1 }

  var commits = List<Commit?>.filled(number_at.size, none)
  for done, (_, commit) in take posted { commits[number_at[done]] = commit }

  commits
}

// Returns each position's place in `order`.
pub fn inverse(order: [u32]) -> List<Size> {
  proved require lists_all(order)

  claim result.size == order.size
  claim every position, number in result { number < order.size and order[number] == position }
  claim every number, position in order { position < result.size and result[position] == number }

  var number_at = List<Size>.filled(order.size, 0)
  for number, position in order {
    invariant every done in 0..number {
      order[done] < order.size
        and number_at[order[done]] < order.size
        and order[number_at[order[done]]] == order[done]
    }

    number_at[position] = number
  }

  proof pigeonhole_in_range(number_at, number => number, 0, order.size)
  number_at
}

pub fn History.number_of(self, id: Str) -> Size? { @numbers.get(id) }

// For an id in a pair or a mark.
pub fn History.number_of_posted(self, id: Str) -> Size {
  claim @date_of(result) is not none and @ids[result] == id

  if @number_of(id) is some(number) and @commits[number] is not none { return number }
  panic("the store refuses a pair or a mark whose commit wasn't posted")
}

pub fn History.missing_ids(self) -> List<Text> {
  var missing = List<Text>()
  for number, posted in @commits {
    if posted is none { missing.push(@ids[number]) }
  }

  missing.sorted()
}
