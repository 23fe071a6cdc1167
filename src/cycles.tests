import random
import tasks
import server/saved_state
import ./facts { Commit, Id }

fn commit_on(parents: [Id]) -> Commit {
  Commit { parents, committed_at: Moment.epoch(), title: "" }
}

test "a batch is refused just when it would close a cycle" {
  // Three commits, each with any one parent or with the missing commit 3, in two batches.
  parents = [each(0..4), each(0..4), each(0..4)]
  split = each(1, 2)
  var state = State {}
  for batch in [[0, 1, 2][..split], [0, 1, 2][split..]] {
    for n in batch {
      state.commits.insert(("shop", "c{n}"), commit_on(["c{parents[n]}"]))
    }

    // Only a cycle can keep a walk among the posted commits for four steps.
    is_cyclic = batch.any(start => {
      var at = start
      for _ in 0..4 {
        if at <= batch[batch.size - 1] { at = parents[at] }
      }

      at <= batch[batch.size - 1]
    })

    expect any_through(state, :parent, batch.map<RecordKey>(n => ("shop", "c{n}"))) == is_cyclic
    if is_cyclic { break }
  }
}

// Whether a walk through parents can go on for this many steps, among the commits that were posted.
fn can_walk(posted: Map<RecordKey, List<Id>>, steps: Int) -> Bool {
  var starts = posted.keys()
  for _ in 0..steps {
    starts = starts.filter(key => posted[key].any(parent => starts.has((key.0, parent))))
  }

  not starts.is_empty()
}

// Gives a commit some parents, unless it has been posted, or one more original.
fn add_random_links(
  edit state: State,
  edit links: Map<RecordKey, List<Id>>,
  link: Link,
  edit rng: random.Rng,
) {
  key: RecordKey = (if rng.below(4) == 0 { "blog" } else { "shop" }, "c{rng.below(10)}")
  match link {
    :parent => {
      if links.has(key) { return }
      parents = List.filled_by<Id>(rng.below(3), _ => "c{rng.below(10)}")
      state.commits.insert(key, commit_on(parents))
      links[key] = parents
    }
    :original => {
      original: Id = "c{rng.below(10)}"
      state.pairs.put((key.0, key.1, original), ())
      links.get_or_insert(key, []).push(original)
    }
  }
}

test "the store refuses just the batches that close a cycle, of merges or pairs in two projects" {
  link = each(Link.all)

  // A pair needs its commits, whose ancestry must make no difference.
  var initial = State {}
  if link is :original {
    for n in 0..10 {
      for project in ["blog", "shop"] {
        initial.commits.insert((project, "c{n}"), commit_on(["c{n + 1}"]))
      }
    }
  }

  var saved = 0, refused = 0
  for seed in 0..300 {
    var rng = random.new(seed), state = copy initial, posted = Map<RecordKey, List<Id>>()
    for _ in 0..12 {
      var after = copy state, with_batch = copy posted
      for _ in 0..=rng.below(3) {
        add_random_links(edit after, edit with_batch, link, edit rng)
      }

      var tx = saved_state.fake_tx("ci", Moment.epoch())
      saved_state.run_rules(state, after, edit tx)
      expect (tx.broken_rule is not none) == can_walk(with_batch, with_batch.size)
      if tx.broken_rule is none {
        state = after
        posted = with_batch
        saved += 1
      } else {
        refused += 1
      }
    }
  }

  expect saved > 500 and refused > 500
}

// Posts a commit's links to the one before and to another that's a little older.
fn add_links(edit state: State, link: Link, n: Int) {
  parents = [n - 1, n - 2 - n % 7].filter(it => it >= 0).map<Id>(it => "c{it}")
  match link {
    :parent => state.commits.insert(("shop", "c{n}"), commit_on(parents))
    :original => for original in parents { state.pairs.insert(("shop", "c{n}", original), ()) }
  }
}

// Looking through all that came before would take several times the limit.
test "a batch that's a few places out of order costs no more as the history grows" {
  set_time_limit(120s)
  (link, is_newest_first, spread) = (each(Link.all), each(false, true), each(1, 3, 8))
  (batch_count, batch_size) = (400, 50)
  var rng = random.new(spread), state = State {}
  turns = List.filled_by(batch_count, batch => (batch + rng.below(spread), batch))
  for (_, turn) in turns.sorted() {
    first = (if is_newest_first { batch_count - 1 - turn } else { turn }) * batch_size
    for n in first..first + batch_size { add_links(edit state, link, n) }
    added = List.filled_by<RecordKey>(batch_size, at => ("shop", "c{first + at}"))
    limits = tasks.Limits { cpu: :total(20ms) }
    expect not tasks.isolated(limits: limits, () => any_through(state, link, added))
  }
}

test "a cycle is found from either side, wherever in a line it's closed" {
  (link, gap) = (each(Link.all), each(1, 5, 150, 294, 298))
  var state = State {}
  for n in 0..300 {
    if n != gap { add_links(edit state, link, n) }
  }

  // Each commit after the gap descends from it.
  parent = each(gap - 1, gap + 1, 299)
  match link {
    :parent => state.commits.insert(("shop", "c{gap}"), commit_on(["c{parent}"]))
    :original => state.pairs.insert(("shop", "c{gap}", "c{parent}"), ())
  }

  expect any_through(state, link, [("shop", "c{gap}")]) == (parent > gap)
}
