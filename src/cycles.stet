// Whether new commits would make one its own ancestor. No read could then put them in order.
import graph
import ./state { RecordKey, State }

pub const refusal = "a commit would be its own ancestor"

// A cycle through new commits could only go through their descendants, and they seldom have any but
// each other. Old history that's posted late does, but if it rests on no earlier batch, a cycle
// couldn't lead back to it from there.
pub fn any_through(state: State, added: [RecordKey]) -> Bool {
  new = Set.of(added)
  rests_on_earlier = added.any(key => {
    commit = state.commits.get(key) else panic("it was just added")
    commit.parents.any(
      parent => not new.has((key.0, parent)) and state.commits.has((key.0, parent))
    )
  })

  var edges = List<(RecordKey, RecordKey)>()
  descendants = graph.reachable(added, key => {
    var children = state.commits.all_with_key(it => it.parent, key).keys()
    if not rests_on_earlier { children.retain(child => new.has(child)) }
    for child in children { edges.push((child, key)) }
    children
  })

  graph.dependency_order(descendants.keys(), edges) is :cycle(_)
}
