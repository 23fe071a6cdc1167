// A slow, plain model of the spec, which shares no code with the service. Its times are minutes.
import ./worlds { Deployed, Made, World }

// Follows only the parents of commits that were posted.
pub fn contains(world: World, head: Str, id: Str) -> Bool {
  head == id or world.commits.any(commit => {
    commit.id == head and commit.is_posted and commit.parents.any(it => contains(world, it, id))
  })
}

pub fn successes(world: World, environment: Str) -> List<Deployed> {
  world.deployments.filter(it => it.is_success and it.environment == environment)
}

fn may_hide(world: World, deployment: Deployed, commit: Made) -> Bool {
  world.commits.any(gap => {
    not gap.is_posted
      and contains(world, deployment.head, gap.id)
      and not contains(world, commit.id, gap.id)
      and successes(world, deployment.environment).all(other => {
        not contains(world, other.head, gap.id) or commit.at <= other.at
      })
  })
}

// Returns the id of the deployment that first carried a commit, "pending" or "unknown".
pub fn delivery(world: World, environment: Str, commit: Made) -> Text {
  for deployment in successes(world, environment) {
    if contains(world, deployment.head, commit.id) { return deployment.id }
    if may_hide(world, deployment, commit) { return "unknown" }
  }

  "pending"
}

pub fn status(world: World, environment: Str, commit: Made) -> Text {
  var running = successes(world, environment).last() else return "waiting"
  deployed_at = running.at
  for rollback in world.rollbacks {
    if rollback.restored.environment == environment and rollback.at >= deployed_at {
      running = rollback.restored
    }
  }

  if contains(world, running.head, commit.id) { return "live" }
  if may_hide(world, running, commit) { "unknown" } else { "waiting" }
}

// Whether a commit is dated after a deployment that carried it there.
pub fn is_misdated(world: World, environment: Str, commit: Made) -> Bool {
  successes(world, environment)
    .any(it => { it.at < commit.at and contains(world, it.head, commit.id) })
}
