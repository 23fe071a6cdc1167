// Why it's enough to put the region in order.
part of cycles

spec fn Region.is_numbered(self) -> Bool {
  every position, key in @keys { @positions.get(key) == some(position) }
    and every key, position in @positions { position < @keys.size and @keys[position] == key }
}

spec fn Region.grew_from(self, was: Region) -> Bool {
  was.side == @side
    and was.keys.size <= @keys.size
    and every position, key in was.keys { @keys[position] == key }
    and every key, position in was.positions { @positions.get(key) == some(position) }
    and every edge in was.edges { @edges.has(edge) }
}

spec fn Region.has_edge(self, child: Int, parent: Int) -> Bool {
  any edge in @edges { edge.0 == child and edge.1 == parent }
}

// `neighbor` is here, and has its edge with the commit at `from`.
spec fn Region.links(self, from: Int, neighbor: RecordKey) -> Bool {
  to = @positions.get(neighbor) else return false
  if @side is :ancestors { @has_edge(from, to) } else { @has_edge(to, from) }
}

spec fn Region.links_visited(self, state: State, link: Link) -> Bool {
  every from, key in @keys {
    every other: RecordKey {
      if from < @visited and match @side {
        :ancestors => is_child(state, link, key, other)
        :descendants => is_child(state, link, other, key)
      } {
        @links(from, other)
      }
    }
  }
}

spec fn Region.is_sound(self, state: State, link: Link, added: [RecordKey]) -> Bool {
  @is_numbered() and @links_visited(state, link) and every key in added { @positions.has(key) }
}

spec fn is_listed(order: [u32], position: Int, count: Int) -> Bool {
  any at, listed in order { at < count and listed == position }
}

spec fn Region.is_sorted_by(self, order: [u32]) -> Bool {
  every position in 0..@keys.size { is_listed(order, position, order.size) }
    and every at in 0..order.size {
      every (child, parent) in @edges {
        if order[at] == child { is_listed(order, parent, at) }
      }
    }
}

// If each of `commits` that's in the region has a parent that is too, none could come first.
proof fn none_comes_first(
  state: State,
  link: Link,
  region: Region,
  order: [u32],
  commits: [RecordKey],
  count: Int,
) {
  require region.is_numbered(),
    region.is_sorted_by(order),
    region.links_visited(state, link),
    region.is_whole()
  require every child in commits {
    if region.positions.has(child) {
      any parent in commits {
        is_child(state, link, child, parent) and region.positions.has(parent)
      }
    }
  }

  require 0 <= count <= order.size
  decreases count

  claim every key in commits {
    if region.positions.get(key) is some(position) { not is_listed(order, position, count) }
  }

  if count > 0 {
    none_comes_first(state, link, region, order, commits, count - 1)
  }
}

proof fn stays_acyclic(state: State, link: Link, added: [RecordKey], region: Region, order: [u32]) {
  require region.is_numbered(),
    region.is_sorted_by(order),
    region.links_visited(state, link),
    region.is_whole()
  require every key in added { region.positions.has(key) }

  claim is_acyclic(state, link) or has_cycle_without(state, link, added)

  prove every commits: List<RecordKey> {
    if is_endless(state, link, commits) { has_cycle_without(state, link, added) }
  } by {
    outside = commits.filter(key => not region.positions.has(key))
    is_endless_outside(state, link, region, order, commits, outside)
  }
}

proof fn is_endless_outside(
  state: State,
  link: Link,
  region: Region,
  order: [u32],
  commits: [RecordKey],
  outside: [RecordKey],
) {
  require region.is_numbered(),
    region.is_sorted_by(order),
    region.links_visited(state, link),
    region.is_whole()
  require is_endless(state, link, commits)
  require every key in outside { commits.has(key) and not region.positions.has(key) }
  require every key in commits { region.positions.has(key) or outside.has(key) }

  claim is_endless(state, link, outside)

  if region.side is :ancestors or outside.size == 0 {
    none_comes_first(state, link, region, order, commits, order.size)
  } else {
    prove every child in outside {
      every parent in commits {
        if is_child(state, link, child, parent) { not region.positions.has(parent) }
      }
    }
  }
}
