// Made-up histories, for the tests that compare many answers. Their times are minutes.
import random
import ./facts { Commit, Deployment, Id, Incident, Project, Rollback }
import ./ledger { Ledger }
import ./pipeline { Pipeline }
import ./scene { at }
import ./state { State }

pub const environments: List<Text> = ["test", "staging", "production"]

pub data Made { id: Text, parents: List<Text>, at: Int, is_posted: Bool }
pub data Deployed { id: Text, environment: Text, head: Text, is_success: Bool, at: Int }
pub data Undone { id: Text, deployment: Text, restored: Deployed, at: Int }
pub data Reported { id: Text, cause: Text?, at: Int, end: Int? }

pub data Copied { commit: Text, original: Text }
pub data Marked { commit: Text, is_abandoned: Bool, at: Int }

// Deployments, rollbacks and incidents go by time, and then by id.
pub data World {
  commits: List<Made> = [],
  deployments: List<Deployed> = [],
  rollbacks: List<Undone> = [],
  incidents: List<Reported> = [],
  pairs: List<Copied> = [],
  marks: List<Marked> = [],
}

// Makes up a history with branches, merges, several roots, missing commits and many tied times.
// With an odd seed, some commits are dated before their parents or after they're deployed.
// With `has_rework`, some are copies of others, and some are marked as abandoned or reopened.
pub fn random_world(seed: Int, steps: Int, has_rework: Bool = false) -> World {
  var rng = random.new(seed), world = World {}, now = 0
  for step in 0..steps {
    now += rng.below(2)
    id = "{rng.below(100)}-{step}"  // so that ids aren't in the order of ancestry or of time
    kind = if world.commits.is_empty() { 0 } else { rng.below(12) }
    if kind < 5 {
      skew = if seed % 2 != 0 and rng.below(3) == 0 { rng.below(21) - 10 } else { 0 }
      world.add_commit(edit rng, "c{id}", now + skew)
    } else if kind < 10 {
      world.add_deployment(edit rng, "d{id}", now)
    } else if kind < 11 {
      world.add_rollback(edit rng, "r{id}", now)
    } else {
      world.add_incident(edit rng, "i{id}", now)
    }
  }

  if has_rework {
    world.add_pairs(edit rng)
    world.add_marks(edit rng)
  }

  world.deployments.sort_by(it => (it.at, it.id[..]))
  world.rollbacks.sort_by(it => (it.at, it.id[..]))
  world.incidents.sort_by(it => (it.at, it.id[..]))
  world
}

fn World.add_commit(edit self, edit rng: random.Rng, id: Str, date: Int) {
  recent = @commits.last_items(4)
  count = if recent.is_empty() { 0 } else { [0, 1, 1, 1, 2, 2][rng.below(6)] }
  parents = List.filled_by<Text>(count, _ => recent[rng.below(recent.size)].id)
  @commits.push(Made { id, parents, at: date, is_posted: rng.below(5) > 0 })
}

fn World.add_deployment(edit self, edit rng: random.Rng, id: Str, now: Int) {
  @deployments.push(Deployed {
    id,
    environment: environments[min(rng.below(5), 2)],
    head: @commits[rng.below(@commits.size)].id,
    is_success: rng.below(5) > 0,
    at: now,
  })
}

// It undoes any deployment, even one that failed, was replaced or has been undone before.
fn World.add_rollback(edit self, edit rng: random.Rng, id: Str, now: Int) {
  undone = rng.choice(@deployments.last_items([1, 100][rng.below(2)])) else return
  earlier = @deployments.filter(it => {
    it.is_success
      and it.environment == undone.environment
      and it.id != undone.id
      and it.at <= undone.at
  })

  restored = rng.choice(earlier) else return
  @rollbacks.push(Undone { id, deployment: undone.id, restored, at: now })
}

fn World.add_incident(edit self, edit rng: random.Rng, id: Str, now: Int) {
  release = rng.choice(@deployments.filter(it => it.environment == "production"))
  cause: Text? = if rng.below(4) == 0 { none } else { release?.id }
  end: Int? = if rng.below(4) == 0 { none } else { now + rng.below(10) }
  @incidents.push(Reported { id, cause, at: now, end })
}

// A pair takes no notice of ancestry or of dates.
fn World.add_pairs(edit self, edit rng: random.Rng) {
  var posted = @posted()
  rng.shuffle(edit posted)
  for n in 1..posted.size {
    for _ in 0..[0, 0, 0, 0, 1, 2][rng.below(6)] {
      @pairs.push_unique(Copied { commit: posted[n].id, original: posted[rng.below(n)].id })
    }
  }
}

// A commit's marks often tie.
fn World.add_marks(edit self, edit rng: random.Rng) {
  for commit in @posted() {
    for _ in 0..rng.below(4) {
      @marks.push_unique(Marked {
        commit: commit.id,
        is_abandoned: rng.below(3) > 0,
        at: rng.below(3),
      })
    }
  }
}

pub fn World.posted(self) -> List<Made> { @commits.filter(it => it.is_posted) }
pub fn World.is_copy(self, id: Str) -> Bool { @pairs.any(it => it.commit == id) }
pub fn World.changes(self) -> List<Made> { @posted().filter(it => not @is_copy(it.id)) }

pub fn World.with_all_posted(self) -> World {
  World { ..self, commits: @commits.map(commit => Made { ..commit, is_posted: true }) }
}

// What a read would work from, if this were the project "shop".
pub fn World.pipeline(self) -> Pipeline {
  var state = State {}
  state.projects.insert("shop", Project { stages: ["test", "staging"], production: "production" })
  for commit in @posted() {
    parents = commit.parents.map<Id>(parent => parent)
    row = Commit { parents, committed_at: at(commit.at), title: "" }
    state.commits.insert(("shop", commit.id), row)
  }

  for it in @pairs { state.pairs.insert(("shop", it.commit, it.original), ()) }
  for it in @marks {
    state.marks.insert(("shop", it.commit, at(it.at), it.is_abandoned), ())
  }

  for it in @deployments {
    state.deployments.insert(("shop", it.id), Deployment {
      environment: it.environment,
      commit: it.head,
      status: if it.is_success { :succeeded } else { :failed },
      finished_at: at(it.at),
    })
  }

  for it in @rollbacks {
    row = Rollback { deployment: it.deployment, restores: it.restored.id, finished_at: at(it.at) }
    state.rollbacks.insert(("shop", it.id), row)
  }

  for it in @incidents {
    state.incidents.insert(("shop", it.id), Incident {
      started_at: at(it.at),
      deployment: it.cause.map<Id>(cause => cause),
      resolved_at: it.end.map(end => at(end)),
    })
  }

  Pipeline(Ledger(state, "shop"))
}

test "the worlds have each awkward case" {
  worlds = List.filled_by(100, seed => random_world(seed, 40))
  expect worlds.any(world => world.commits.any(child => {
    world.commits.any(parent => child.parents.has(parent.id) and child.at < parent.at)
  }))

  expect worlds.any(world => world.deployments.any(it => {
    world.commits.any(head => head.id == it.head and it.at < head.at)
  }))

  // A rollback names a deployment that a later one has replaced.
  expect worlds.any(world => world.rollbacks.any(rollback => {
    undone = world.deployments.first_where(it => it.id == rollback.deployment) else return false
    world.deployments.any(it => {
      it.is_success and it.environment == undone.environment and undone.at < it.at < rollback.at
    })
  }))
}

test "the worlds with rework have squashes, copies of copies and work that's copied twice" {
  worlds = List.filled_by(100, seed => random_world(seed, 40, has_rework: true))
  expect worlds.any(world => Set.of(world.pairs.map<Text>(it => it.commit)).size < world.pairs.size)
  expect worlds.any(
    world => Set.of(world.pairs.map<Text>(it => it.original)).size < world.pairs.size
  )
  expect worlds.any(world => world.pairs.any(it => world.is_copy(it.original)))
}
