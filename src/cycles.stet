// Whether a change would make a commit its own ancestor, or a copy of itself. No read could then
// put the commits in order.
part proofs/cycles

import error
import graph
import ./state { RecordKey, State }

// The two kinds of link are checked apart, and in the same way. So in this module, "parent" and
// "child" also stand for an original and its copy.
pub type Link = parent | original

pub const own_ancestor = "a commit would be its own ancestor"
pub const own_copy = "a commit would be a copy of itself"

// `State.rules` refuses a cycle, but can't give it a code of its own.
pub fn with_code(take e: error.Error) -> error.Error {
  if e.reason == own_ancestor { return error.conflict(own_ancestor, code: "cycle") }
  if e.reason == own_copy { return error.conflict(own_copy, code: "cycle") }
  e
}

pub spec fn is_child(state: State, link: Link, child: RecordKey, parent: RecordKey) -> Bool {
  child.0 == parent.0 and match link {
    :parent => state.commits.row(child) is some(commit)
      and any id in commit.parents { id == parent.1 }
    :original => state.pairs.row((child.0, child.1, parent.1)) is not none
  }
}

// Each of these commits has a parent among them, so following their parents never ends. The commits
// of any cycle are like that.
pub spec fn is_endless(state: State, link: Link, commits: [RecordKey]) -> Bool {
  commits.size > 0 and every child in commits {
    any parent in commits { is_child(state, link, child, parent) }
  }
}

pub spec fn is_acyclic(state: State, link: Link) -> Bool {
  every commits: List<RecordKey> { not is_endless(state, link, commits) }
}

// Whether there's a cycle that none of `added` is in, and which so was there before they were.
pub spec fn has_cycle_without(state: State, link: Link, added: [RecordKey]) -> Bool {
  any commits: List<RecordKey> {
    is_endless(state, link, commits) and every key in commits { not added.has(key) }
  }
}

// Whether a change has made a cycle. `added` has the commits that it gave parents to.
pub fn any_through(state: State, link: Link, added: [RecordKey]) -> Bool {
  claim result or is_acyclic(state, link) or has_cycle_without(state, link, added)

  region = Region(state, link, added)
  links =
    graph.Graph.from_edges(region.keys.size, region.edges) else panic("each edge is in the region")
  order = links.reverse_toposort() catch _ { return true }
  proof stays_acyclic(state, link, added, region, order)
  false
}

// The commits that a new cycle could go through. An edge goes from a child's position in `keys` to
// its parent's.
type Region {
  keys: List<RecordKey> = [],
  positions: Map<RecordKey, Size> = Map(),
  edges: List<(Int, Int)> = [],
}

// A cycle through new commits could only go through their descendants, and they seldom have any but
// each other. Old history that's posted late does, but if it rests on no earlier batch, a cycle
// couldn't lead back to it from there.
fn Region.new(state: State, link: Link, added: [RecordKey]) -> Region {
  claim result.is_numbered() and every key in added { result.positions.has(key) }
  claim result.links_children(state, link, result.keys.size, true)
  claim result.has_its_parents(state, link)
    or result.links_children(state, link, result.keys.size, false)

  var region = Region {}
  for done, key in added {
    invariant region.is_numbered() and every at in 0..done { region.positions.has(added[at]) }

    _ = region.position_of(key)
  }

  // A squash has no children, and so its many parents needn't be read again for each new one.
  is_apart = region.keys.any(key => not children_of(state, link, key).is_empty())
    and not region.rests_on_others(state, link)

  var next = 0
  while next < region.keys.size {
    // The commits before `next` have had their children linked, and the rest are a queue.
    invariant region.links_children(state, link, next, is_apart)
    invariant if is_apart { region.has_its_parents(state, link) }

    region.add_children(state, link, next, is_apart)
    next += 1
  }

  region
}

fn Region.rests_on_others(self, state: State, link: Link) -> Bool {
  claim result or @has_its_parents(state, link)

  @keys.any(key => parents_of(state, link, key).any(parent => {
    not @positions.has(parent) and not parents_of(state, link, parent).is_empty()
  }))
}

// With `is_apart`, it only links the children that are here already.
fn Region.add_children(edit self, state: State, link: Link, parent: Size, is_apart: Bool) {
  proved require parent < @keys.size
    and @is_numbered()
    and @links_children(state, link, parent, is_apart)

  claim @is_numbered() and @grew_from(old self, is_apart)
  claim @links_children(state, link, parent + 1, is_apart)

  children = children_of(state, link, @keys[parent])
  for done, child in children {
    invariant every at in 0..done { @links(children[at], parent, is_apart) }

    if is_apart and not @positions.has(child) { continue }
    position = @position_of(child)
    @edges.push((position, parent))
  }
}

fn Region.position_of(edit self, key: RecordKey) -> Size {
  proved require @is_numbered()

  claim @is_numbered() and @positions.get(key) == some(result)
  claim @grew_from(old self, (old @positions).has(key)) and @edges == old @edges

  next = @keys.size
  position = @positions.get_or_insert(key, next)
  if position == next { @keys.push(key) }
  position
}

fn children_of(state: State, link: Link, parent: RecordKey) -> List<RecordKey> {
  claim every child: RecordKey {
    if is_child(state, link, child, parent) { result.has(child) }
  }

  match link {
    :parent => state.commits.all_with_key(it => it.parent, parent).keys()
    :original => {
      pairs = state.pairs.all_with_key(it => it.original, parent).keys()
      pairs.map<RecordKey>(((project, commit, _)) => (project, commit))
    }
  }
}

fn parents_of(state: State, link: Link, child: RecordKey) -> List<RecordKey> {
  claim every parent: RecordKey {
    if is_child(state, link, child, parent) { result.has(parent) }
  }

  match link {
    :parent => {
      commit = state.commits.get(child) else return []
      commit.parents.map<RecordKey>(id => (child.0, id))
    }
    :original => {
      pairs = state.pairs.all().under(child).keys()
      pairs.map<RecordKey>(((project, _, original)) => (project, original))
    }
  }
}
