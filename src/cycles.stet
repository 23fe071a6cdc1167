// Whether new commits would make one its own ancestor. No read could then put them in order.
part proofs/cycles

import graph
import ./state { RecordKey, State }

pub const refusal = "a commit would be its own ancestor"

pub spec fn is_child(state: State, child: RecordKey, parent: RecordKey) -> Bool {
  child.0 == parent.0
    and state.commits.row(child) is some(commit)
    and any id in commit.parents { id == parent.1 }
}

// Each of these commits has a parent among them, so following their parents never ends. The commits
// of any cycle are like that.
pub spec fn is_endless(state: State, commits: [RecordKey]) -> Bool {
  commits.size > 0 and every child in commits {
    any parent in commits { is_child(state, child, parent) }
  }
}

pub spec fn is_acyclic(state: State) -> Bool {
  every commits: List<RecordKey> { not is_endless(state, commits) }
}

// Whether there's a cycle that none of `added` is in, and which so was there before they were.
pub spec fn has_cycle_without(state: State, added: [RecordKey]) -> Bool {
  any commits: List<RecordKey> {
    is_endless(state, commits) and every key in commits { not added.has(key) }
  }
}

// Whether the commits that a change added have made a cycle.
pub fn any_through(state: State, added: [RecordKey]) -> Bool {
  claim result or is_acyclic(state) or has_cycle_without(state, added)

  region = Region(state, added)
  links =
    graph.Graph.from_edges(region.keys.size, region.edges) else panic("each edge is in the region")
  order = links.reverse_toposort() catch _ { return true }
  proof stays_acyclic(state, added, region, order)
  false
}

// The commits that a new cycle could go through. An edge goes from a child's position in `keys` to
// its parent's.
type Region {
  keys: List<RecordKey> = [],
  positions: Map<RecordKey, Size> = Map(),
  edges: List<(Int, Int)> = [],
}

// A cycle through new commits could only go through their descendants, and they seldom have any but
// each other. Old history that's posted late does, but if it rests on no earlier batch, a cycle
// couldn't lead back to it from there.
fn Region.new(state: State, added: [RecordKey]) -> Region {
  claim result.is_numbered() and every key in added { result.positions.has(key) }
  claim result.links_children(state, result.keys.size, true)
  claim result.has_its_parents(state) or result.links_children(state, result.keys.size, false)

  var region = Region {}
  for done, key in added {
    invariant region.is_numbered() and every at in 0..done { region.positions.has(added[at]) }

    _ = region.position_of(key)
  }

  is_apart = not region.rests_on_others(state)
  var next = 0
  while next < region.keys.size {
    // The commits before `next` have had their children linked, and the rest are a queue.
    invariant region.links_children(state, next, is_apart)
    invariant if is_apart { region.has_its_parents(state) }

    region.add_children(state, next, is_apart)
    next += 1
  }

  region
}

fn Region.rests_on_others(self, state: State) -> Bool {
  claim result or @has_its_parents(state)

  @keys.any(key => {
    commit = state.commits.get(key) else panic("it was just added")
    commit.parents.any(id => {
      not @positions.has((key.0, id)) and state.commits.has((key.0, id))
    })
  })
}

// With `is_apart`, it only links the children that are here already.
fn Region.add_children(edit self, state: State, parent: Size, is_apart: Bool) {
  proved require parent < @keys.size and @is_numbered() and @links_children(state, parent, is_apart)

  claim @is_numbered() and @grew_from(old self, is_apart)
  claim @links_children(state, parent + 1, is_apart)

  children = children_of(state, @keys[parent])
  for done, child in children {
    invariant every at in 0..done { @links(children[at], parent, is_apart) }

    if is_apart and not @positions.has(child) { continue }
    position = @position_of(child)
    @edges.push((position, parent))
  }
}

fn Region.position_of(edit self, key: RecordKey) -> Size {
  proved require @is_numbered()

  claim @is_numbered() and @positions.get(key) == some(result)
  claim @grew_from(old self, (old @positions).has(key)) and @edges == old @edges

  next = @keys.size
  position = @positions.get_or_insert(key, next)
  if position == next { @keys.push(key) }
  position
}

fn children_of(state: State, parent: RecordKey) -> List<RecordKey> {
  claim every child: RecordKey {
    if is_child(state, child, parent) { result.has(child) }
  }

  state.commits.all_with_key(it => it.parent, parent).keys()
}
