// The terms in which history.stet's helpers say how far the numbering has got.
part of history

// Each id's position is its place among the keys.
spec fn is_in_order(positions: Map<Text, Size>) -> Bool {
  every at, entry in positions.entry_list() { entry.value == at }
}

spec fn starts_with(ids: [Text], start: [Text]) -> Bool {
  start.size <= ids.size and every at, id in start { ids[at] == id }
}

spec fn are_positions(found: [Int], ids: [Text], wanted: [Id]) -> Bool {
  found.size == wanted.size
    and every at, position in found { 0 <= position < ids.size and ids[position] == wanted[at] }
}

// The posted commits have the first positions, and those that are in `edges` have their parents'.
spec fn links_some(
  posted: [(Text, Commit)],
  positions: Map<Text, Size>,
  edges: [List<Int>],
) -> Bool {
  is_in_order(positions)
    and posted.size <= positions.size
    and every at, (id, _) in posted { positions.keys()[at] == id }
    and every at in 0..min(edges.size, posted.size) {
      are_positions(edges[at], positions.keys(), posted[at].1.parents)
    }
}

spec fn is_linked(
  posted: [(Text, Commit)],
  positions: Map<Text, Size>,
  edges: [List<Int>],
) -> Bool {
  links_some(posted, positions, edges)
    and edges.size == positions.size
    and every at in posted.size..edges.size { edges[at].is_empty() }
}

pub spec fn lists_all(order: [u32]) -> Bool {
  every position in 0..order.size {
    any listed in order { listed == position }
  }
}
