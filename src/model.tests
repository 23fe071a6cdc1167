// A slow, plain model of the spec, which shares no code with the service. Its times are minutes.
import random

pub data Made { id: Text, parents: List<Text>, at: Int, is_posted: Bool }
pub data Deployed { id: Text, environment: Text, head: Text, is_success: Bool, at: Int }
pub data Undone { id: Text, deployment: Text, restored: Deployed, at: Int }

// Deployments and rollbacks are in the order that they happened.
pub data World { commits: List<Made>, deployments: List<Deployed>, rollbacks: List<Undone> }

// Makes up a history with branches, merges, several roots, missing commits and many tied times.
pub fn random_world(seed: Int, steps: Int) -> World {
  var rng = random.new(seed), world = World { commits: [], deployments: [], rollbacks: [] }, at = 0
  for step in 0..steps {
    at += rng.below(2)
    kind = if world.commits.is_empty() { 0 } else { rng.below(10) }
    if kind < 5 {
      recent = world.commits.last_items(4)
      count = if recent.is_empty() { 0 } else { [0, 1, 1, 1, 2, 2][rng.below(6)] }
      parents = List.filled_by<Text>(count, _ => recent[rng.below(recent.size)].id)
      id = "c{rng.below(100)}-{step}"  // so that ids aren't in the order of ancestry
      world.commits.push(Made { id, parents, at, is_posted: rng.below(5) > 0 })
    } else if kind < 9 {
      world.deployments.push(Deployed {
        id: "d{step.zero_pad(3)}",
        environment: if rng.below(3) == 0 { "staging" } else { "production" },
        head: world.commits[rng.below(world.commits.size)].id,
        is_success: rng.below(5) > 0,
        at,
      })
    } else if world.deployments.last() is some(last) {
      earlier = world.deployments.filter(other => {
        other.is_success and other.environment == last.environment and other.id != last.id
      })

      restored = rng.choice(earlier) else continue
      world.rollbacks.push(Undone { id: "r{step.zero_pad(3)}", deployment: last.id, restored, at })
    }
  }

  world
}

pub fn World.with_all_posted(self) -> World {
  World { ..self, commits: @commits.map(commit => Made { ..commit, is_posted: true }) }
}

// Follows only the parents of commits that were posted.
fn World.contains(self, head: Str, id: Str) -> Bool {
  head == id or @commits.any(commit => {
    commit.id == head and commit.is_posted and commit.parents.any(parent => @contains(parent, id))
  })
}

fn World.successes(self, environment: Str) -> List<Deployed> {
  @deployments.filter(it => it.is_success and it.environment == environment)
}

fn World.may_hide(self, deployment: Deployed, commit: Made) -> Bool {
  @commits.any(gap => {
    not gap.is_posted
      and @contains(deployment.head, gap.id)
      and not @contains(commit.id, gap.id)
      and @successes(deployment.environment)
        .all(other => { not @contains(other.head, gap.id) or commit.at <= other.at })
  })
}

// Returns the id of the deployment that first carried a commit, "pending" or "unknown".
pub fn World.delivery(self, environment: Str, commit: Made) -> Text {
  for deployment in @successes(environment) {
    if @contains(deployment.head, commit.id) { return deployment.id }
    if @may_hide(deployment, commit) { return "unknown" }
  }

  "pending"
}

pub fn World.status(self, environment: Str, commit: Made) -> Text {
  var running = @successes(environment).last() else return "waiting"
  deployed_at = running.at
  for rollback in @rollbacks {
    if rollback.restored.environment == environment and rollback.at >= deployed_at {
      running = rollback.restored
    }
  }

  if @contains(running.head, commit.id) { return "live" }
  if @may_hide(running, commit) { "unknown" } else { "waiting" }
}
