// A slow, plain model of the spec, which shares no code with the service. Its times are minutes.
import ./worlds { Deployed, Made, World, environments }

// Follows only the parents of commits that were posted.
fn descends(world: World, head: Str, id: Str) -> Bool {
  head == id or world.commits.any(commit => {
    commit.id == head and commit.is_posted and commit.parents.any(it => descends(world, it, id))
  })
}

// Its copies, their copies, and so on.
pub fn copies_of(world: World, id: Str) -> List<Made> {
  world.pairs.filter(pair => pair.original == id).flat_map(pair => {
    world.commits.filter(it => it.id == pair.commit) + copies_of(world, pair.commit)
  })
}

fn contains(world: World, head: Str, id: Str) -> Bool {
  descends(world, head, id) or copies_of(world, id).any(it => descends(world, head, it.id))
}

pub fn successes(world: World, environment: Str) -> List<Deployed> {
  world.deployments.filter(it => it.is_success and it.environment == environment)
}

fn may_hide(world: World, deployment: Deployed, change: Made) -> Bool {
  may_hide_commit(world, deployment, change)
    or copies_of(world, change.id).any(it => may_hide_commit(world, deployment, it))
}

fn may_hide_commit(world: World, deployment: Deployed, commit: Made) -> Bool {
  world.commits.any(gap => {
    not gap.is_posted
      and descends(world, deployment.head, gap.id)
      and not descends(world, commit.id, gap.id)
      and successes(world, deployment.environment).all(other => {
        not descends(world, other.head, gap.id) or commit.at <= other.at
      })
  })
}

// Returns the id of the deployment that first carried a commit, "pending" or "unknown".
pub fn delivery(world: World, environment: Str, commit: Made) -> Text {
  for deployment in successes(world, environment) {
    if contains(world, deployment.head, commit.id) { return deployment.id }
    if may_hide(world, deployment, commit) { return "unknown" }
  }

  "pending"
}

pub fn status(world: World, environment: Str, commit: Made) -> Text {
  var running = successes(world, environment).last() else return "waiting"
  since =
    world.rollbacks.filter(it => it.restored.environment == environment and it.at >= running.at)
  latest = since.filter(it => since.all(other => other.at <= it.at))
  for deployment in reverse world.deployments {
    if latest.any(it => it.restored == deployment) { running = deployment }
  }

  if contains(world, running.head, commit.id) { return "live" }
  if may_hide(world, running, commit) { "unknown" } else { "waiting" }
}

// Whether a commit is dated after a deployment that carried that very commit there.
pub fn is_misdated(world: World, environment: Str, commit: Made) -> Bool {
  successes(world, environment)
    .any(it => { it.at < commit.at and descends(world, it.head, commit.id) })
}

pub fn has_misdated_copy(world: World, environment: Str, commit: Made) -> Bool {
  copies_of(world, commit.id).any(it => is_misdated(world, environment, it))
}

// Returns the minute at which a commit first reached an environment, if that's known.
pub fn delivered_at(world: World, environment: Str, commit: Made) -> Int? {
  id = delivery(world, environment, commit)
  world.deployments.first_where(it => it.id == id)?.at
}

pub fn first_known_carrier(world: World, environment: Str, id: Str) -> Deployed? {
  successes(world, environment).first_where(it => contains(world, it.head, id))
}

pub fn lead_time_status(world: World, commit: Made) -> Text {
  live_at =
    delivered_at(world, "production", commit) else return delivery(world, "production", commit)
  if live_at < commit.at { "misdated" } else { "measured" }
}

pub fn is_marked(world: World, commit: Made) -> Bool {
  own = world.marks.filter(it => it.commit == commit.id)
  latest = own.filter(it => own.all(other => other.at <= it.at))
  not latest.is_empty() and latest.all(it => it.is_abandoned)
}

// The status that a reader is shown.
pub fn standing(world: World, commit: Made) -> Text {
  if is_marked(world, commit) and lead_time_status(world, commit) == "pending" {
    return "abandoned"
  }

  now = status(world, "production", commit)
  if is_marked(world, commit) and now == "waiting" and was_removed(world, commit) is none {
    return "unknown"
  }

  now
}

// Returns a measured change's wait for each environment, or none if an arrival is unknown.
pub fn waits(world: World, commit: Made) -> List<Int?>? {
  if environments.any(it => delivery(world, it, commit) == "unknown") { return none }
  live_at = try delivered_at(world, "production", commit)
  var found = List<Int?>()
  for environment in environments {
    ready_at = commit.at + found.sum(wait => wait else 0)
    reached_at = delivered_at(world, environment, commit)
    found.push(
      if reached_at is some(at) and ready_at <= at <= live_at { at - ready_at } else { none }
    )
  }

  found
}

pub fn was_removed(world: World, commit: Made) -> Bool? {
  now = status(world, "production", commit)
  if now == "unknown" { return none }
  if now == "live" or delivery(world, "production", commit) == "pending" { return false }
  if first_known_carrier(world, "production", commit.id) is none { none } else { true }
}

pub fn releases(world: World) -> List<Deployed> {
  world.deployments.filter(it => it.environment == "production")
}

pub fn is_rolled_back(world: World, release: Deployed) -> Bool {
  world.rollbacks.any(it => it.deployment == release.id)
}

pub fn is_blamed(world: World, release: Deployed) -> Bool {
  world.incidents.any(it => it.cause == release.id)
}

pub data Trouble { kind: Text, incident: Text? = none, deployment: Text?, at: Int, end: Int? }

// Oldest first, and with incidents ahead of the releases that they tie with.
pub fn troubles(world: World) -> List<Trouble> {
  var found = world.incidents.map(it => {
    Trouble { kind: "incident", incident: it.id, deployment: it.cause, at: it.at, end: it.end }
  })

  all = releases(world)
  for position, release in all {
    if is_blamed(world, release) { continue }
    if not release.is_success {
      mends = all[position..].filter(it => it.is_success).map(it => it.at)
        + world.rollbacks
          .filter(it => {
            it.restored.environment == "production" and it.at >= release.at
          })
          .map(it => it.at)
      end = mends.min()
      found.push(Trouble { kind: "failed_deployment", deployment: release.id, at: release.at, end })
    } else if is_rolled_back(world, release) {
      end = world.rollbacks.filter(it => it.deployment == release.id).map(it => it.at).min()
      found.push(Trouble { kind: "rollback", deployment: release.id, at: release.at, end })
    }
  }

  found.sorted_by(it => it.at)
}
