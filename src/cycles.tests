import random
import server/saved_state
import ./facts { Commit, Id }

test "a batch is refused just when it would close a cycle" {
  // Three commits, each with any one parent or with the missing commit 3, in two batches.
  parents = [each(0..4), each(0..4), each(0..4)]
  split = each(1, 2)
  var state = State {}
  for batch in [[0, 1, 2][..split], [0, 1, 2][split..]] {
    for n in batch {
      row = Commit { parents: ["c{parents[n]}"], committed_at: Moment.epoch(), title: "" }
      state.commits.insert(("shop", "c{n}"), row)
    }

    // Only a cycle can keep a walk among the posted commits for four steps.
    is_cyclic = batch.any(start => {
      var at = start
      for _ in 0..4 {
        if at <= batch[batch.size - 1] { at = parents[at] }
      }

      at <= batch[batch.size - 1]
    })

    expect any_through(state, :parent, batch.map<RecordKey>(n => ("shop", "c{n}"))) == is_cyclic
    if is_cyclic { break }
  }
}

// Whether a walk through parents can go on for this many steps, among the commits that were posted.
fn can_walk(posted: Map<RecordKey, List<Id>>, steps: Int) -> Bool {
  var starts = posted.keys()
  for _ in 0..steps {
    starts = starts.filter(key => posted[key].any(parent => starts.has((key.0, parent))))
  }

  not starts.is_empty()
}

test "the store refuses just the batches that close a cycle, with merges and two projects" {
  var saved = 0, refused = 0
  for seed in 0..300 {
    var rng = random.new(seed), state = State {}, posted = Map<RecordKey, List<Id>>()
    for _ in 0..12 {
      var after = copy state, with_batch = copy posted
      for _ in 0..=rng.below(3) {
        key: RecordKey = (if rng.below(4) == 0 { "blog" } else { "shop" }, "c{rng.below(10)}")
        if with_batch.has(key) { continue }
        parents = List.filled_by<Id>(rng.below(3), _ => "c{rng.below(10)}")
        after.commits.insert(key, Commit { parents, committed_at: Moment.epoch(), title: "" })
        with_batch[key] = parents
      }

      var tx = saved_state.fake_tx("ci", Moment.epoch())
      saved_state.run_rules(state, after, edit tx)
      expect (tx.broken_rule is not none) == can_walk(with_batch, with_batch.size)
      if tx.broken_rule is none {
        state = after
        posted = with_batch
        saved += 1
      } else {
        refused += 1
      }
    }
  }

  expect saved > 500 and refused > 500
}

test "the store refuses just the batches of pairs that close a cycle, whatever the ancestry" {
  var saved = 0, refused = 0
  for seed in 0..300 {
    var rng = random.new(seed), state = State {}, posted = Map<RecordKey, List<Id>>()
    for n in 0..10 {
      for project in ["blog", "shop"] {
        row = Commit { parents: ["c{n + 1}"], committed_at: Moment.epoch(), title: "" }
        state.commits.insert((project, "c{n}"), row)
      }
    }

    for _ in 0..12 {
      var after = copy state, with_batch = copy posted
      for _ in 0..=rng.below(3) {
        key: RecordKey = (if rng.below(4) == 0 { "blog" } else { "shop" }, "c{rng.below(10)}")
        original: Id = "c{rng.below(10)}"
        after.pairs.put((key.0, key.1, original), ())
        with_batch.get_or_insert(key, []).push(original)
      }

      var tx = saved_state.fake_tx("ci", Moment.epoch())
      saved_state.run_rules(state, after, edit tx)
      expect (tx.broken_rule is not none) == can_walk(with_batch, with_batch.size)
      if tx.broken_rule is none {
        state = after
        posted = with_batch
        saved += 1
      } else {
        refused += 1
      }
    }
  }

  expect saved > 500 and refused > 500
}
