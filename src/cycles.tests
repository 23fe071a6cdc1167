import ./facts { Commit }

test "a batch is refused just when it would close a cycle" {
  // Three commits, each with any one parent or with the missing commit 3, in two batches.
  parents = [each(0..4), each(0..4), each(0..4)]
  split = each(1, 2)
  var state = State {}
  for batch in [[0, 1, 2][..split], [0, 1, 2][split..]] {
    for n in batch {
      row = Commit { parents: ["c{parents[n]}"], committed_at: Moment.epoch(), title: "" }
      state.commits.insert(("shop", "c{n}"), row)
    }

    // Only a cycle can keep a walk among the posted commits for four steps.
    is_cyclic = batch.any(start => {
      var at = start
      for _ in 0..4 {
        if at <= batch[batch.size - 1] { at = parents[at] }
      }

      at <= batch[batch.size - 1]
    })

    expect any_through(state, batch.map<RecordKey>(n => ("shop", "c{n}"))) == is_cyclic
    if is_cyclic { break }
  }
}
