// Whether a change would make a commit its own ancestor, or a copy of itself. No read could then
// put the commits in order.
part proofs/cycles

import error
import graph
import ./state { RecordKey, State }

// The two kinds of link are checked apart, and in the same way. So in this module, "parent" and
// "child" also stand for an original and its copy.
pub type Link = parent | original

pub const own_ancestor = "a commit would be its own ancestor"
pub const own_copy = "a commit would be a copy of itself"

// `State.rules` refuses a cycle, but can't give it a code of its own.
pub fn with_code(take e: error.Error) -> error.Error {
  if e.reason == own_ancestor { return error.conflict(own_ancestor, code: "cycle") }
  if e.reason == own_copy { return error.conflict(own_copy, code: "cycle") }
  e
}

pub spec fn is_child(state: State, link: Link, child: RecordKey, parent: RecordKey) -> Bool {
  child.0 == parent.0 and match link {
    :parent => state.commits.row(child) is some(commit)
      and any id in commit.parents { id == parent.1 }
    :original => state.pairs.row((child.0, child.1, parent.1)) is not none
  }
}

// Each of these commits has a parent among them, so following their parents never ends. The commits
// of any cycle are like that.
pub spec fn is_endless(state: State, link: Link, commits: [RecordKey]) -> Bool {
  commits.size > 0 and every child in commits {
    any parent in commits { is_child(state, link, child, parent) }
  }
}

pub spec fn is_acyclic(state: State, link: Link) -> Bool {
  every commits: List<RecordKey> { not is_endless(state, link, commits) }
}

// Whether there's a cycle that none of `added` is in, and which so was there before they were.
pub spec fn has_cycle_without(state: State, link: Link, added: [RecordKey]) -> Bool {
  any commits: List<RecordKey> {
    is_endless(state, link, commits) and every key in commits { not added.has(key) }
  }
}

// Whether a change has made a cycle. `added` has the commits that it gave parents to.
pub fn any_through(state: State, link: Link, added: [RecordKey]) -> Bool {
  claim result or is_acyclic(state, link) or has_cycle_without(state, link, added)

  region = smaller_region(state, link, added)
  links =
    graph.Graph.from_edges(region.keys.size, region.edges) else panic("each edge is in the region")
  order = links.reverse_toposort() catch _ { return true }
  proof stays_acyclic(state, link, added, region, order)
  false
}

type Side = ancestors | descendants

// Some commits, and their ancestors or their descendants. An edge goes from a child's position in
// `keys` to its parent's. The first `visited` have all of their edges on that side.
type Region {
  side: Side,
  keys: List<RecordKey> = [],
  positions: Map<RecordKey, Size> = Map(),
  edges: List<(Int, Int)> = [],
  visited: Size = 0,
}

// A cycle through a commit lies among its ancestors, and also among its descendants, so either will
// do. A batch near one end of what's been posted has few on that side, so both are searched until
// one runs out.
fn smaller_region(state: State, link: Link, added: [RecordKey]) -> Region {
  claim result.is_sound(state, link, added) and result.is_whole()

  var later = Region(:descendants, added), earlier = Region(:ancestors, added)
  loop {
    invariant later.is_sound(state, link, added) and earlier.is_sound(state, link, added)

    if later.is_whole() { return later }
    if earlier.is_whole() { return earlier }

    if earlier.edges.size < share_for_ancestors(later.edges.size, added.size) {
      earlier.visit_next(state, link)
    } else {
      later.visit_next(state, link)
    }
  }
}

// How many edges to ancestors are worth following, once so many to descendants have been.
fn share_for_ancestors(followed: Int, batch_size: Int) -> Int {
  // A new batch seldom has descendants but its own, so those go first. A squash has none, and so
  // its many parents needn't be read again for each new one.
  equal_share = followed - batch_size

  // That covers 200 batches of a line, or two with the most parents. Further off it's an old gap,
  // whose cost an equal share would double.
  min(equal_share, 200 * batch_size + followed / 16)
}

fn Region.new(side: Side, added: [RecordKey]) -> Region {
  claim result.is_numbered() and result.visited == 0
  claim every key in added { result.positions.has(key) }

  var region = Region { side }
  for key in added { _ = region.position_of(key) }

  region
}

fn Region.is_whole(self) -> Bool { @visited >= @keys.size }

fn Region.visit_next(edit self, state: State, link: Link) {
  proved require not @is_whole() and @is_numbered() and @links_visited(state, link)

  claim @is_numbered() and @grew_from(old self) and @links_visited(state, link)

  from = @visited
  neighbors = match @side {
    :ancestors => parents_of(state, link, @keys[from])
    :descendants => children_of(state, link, @keys[from])
  }

  for done, neighbor in neighbors {
    invariant @is_numbered() and @grew_from(old self) and @visited == from
    invariant every at in 0..done { @links(from, neighbors[at]) }

    to = @position_of(neighbor)
    @edges.push(if @side is :ancestors { (from, to) } else { (to, from) })
  }

  @visited += 1
}

fn Region.position_of(edit self, key: RecordKey) -> Size {
  proved require @is_numbered()

  claim @is_numbered() and @positions.get(key) == some(result)
  claim @grew_from(old self) and @edges == old @edges and @visited == old @visited

  next = @keys.size
  position = @positions.get_or_insert(key, next)
  if position == next { @keys.push(key) }
  position
}

fn children_of(state: State, link: Link, parent: RecordKey) -> List<RecordKey> {
  claim every child: RecordKey {
    if is_child(state, link, child, parent) { result.has(child) }
  }

  match link {
    :parent => state.commits.all_with_key(it => it.parent, parent).keys()
    :original => {
      pairs = state.pairs.all_with_key(it => it.original, parent).keys()
      pairs.map<RecordKey>(((project, commit, _)) => (project, commit))
    }
  }
}

fn parents_of(state: State, link: Link, child: RecordKey) -> List<RecordKey> {
  claim every parent: RecordKey {
    if is_child(state, link, child, parent) { result.has(parent) }
  }

  match link {
    :parent => {
      commit = state.commits.get(child) else return []
      commit.parents.map<RecordKey>(id => (child.0, id))
    }
    :original => {
      pairs = state.pairs.all().under(child).keys()
      pairs.map<RecordKey>(((project, _, original)) => (project, original))
    }
  }
}
