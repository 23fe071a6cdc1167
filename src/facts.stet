// What build systems tell the service. Every figure that it reports is worked out from these.
import error
import json { Json }

// Names a project, an environment, a commit or a record. Each fits in a path with no escaping.
pub type Id = Text
  where is_id(it),
    "must be 1 to 200 letters, digits or . _ - + : @, starting with a letter or digit"

fn is_id(text: Str) -> Bool {
  1 <= text.size <= 200
    and (text[0].is_letter() or text[0].is_digit())
    and text.bytes.all(byte => byte.is_letter() or byte.is_digit() or "._-+:@".bytes.has(byte))
}

pub type Stages = List<Id> where it.size <= 20

// One repository, and the environments that its changes go through. `stages` are those that come
// before production, in order.
pub data Project { stages: Stages, production: Id }

pub fn Project.environments(self) -> List<Id> {
  var environments: List<Id> = copy @stages
  environments.push(@production)
  environments
}

pub type Parents = List<Id> where it.size <= 100
pub type Title = Text where it.size <= 1_000

// A parent needn't have been posted.
pub data Commit { parents: Parents, committed_at: Moment, title: Title }

// Two build systems may post one commit, and word its title differently.
pub fn Commit.agrees_with(self, other: Commit) -> Bool {
  Set.of(@parents) == Set.of(other.parents) and @committed_at == other.committed_at
}

pub type Status = succeeded | failed
pub Status is Json

// An attempt to have an environment run `commit`, which needn't have been posted. One that failed
// leaves the environment as it was.
pub data Deployment { environment: Id, commit: Id, status: Status, finished_at: Moment }

// Undoes the deployment `deployment`, and has its environment run what `restores` deployed.
pub data Rollback { deployment: Id, restores: Id, finished_at: Moment }

// A rollback only goes back to what its environment has run, so it's never a change's first
// delivery.
pub fn Rollback.fits(self, undone: Deployment, restored: Deployment) -> Bool {
  // The route and the store's rule both rest on this function, so neither would notice a slip here.
  claim if restored.status is :failed or restored.environment != undone.environment { not result }
  claim if @restores == @deployment or restored.finished_at > undone.finished_at { not result }

  // A release can't be undone before it's made, which would give it a negative recovery time.
  claim if @finished_at < undone.finished_at { not result }

  // Nothing else is refused, not even a tie.
  claim result
    or restored.status is :failed
    or restored.environment != undone.environment
    or @restores == @deployment
    or restored.finished_at > undone.finished_at
    or @finished_at < undone.finished_at

  @restores != @deployment
    and restored.status is :succeeded
    and restored.environment == undone.environment
    and restored.finished_at <= undone.finished_at <= @finished_at
}

// A problem in production. `deployment` is the release that caused it, if one is known to have.
pub data Incident { started_at: Moment, deployment: Id?, resolved_at: Moment? }
  where not (resolved_at is some(end) and end < started_at)

// Whether this says all that `earlier` does.
pub fn Incident.extends(self, earlier: Incident) -> Bool {
  // The route and the store's rule both rest on this function, so neither would notice a slip here.
  claim if @started_at != earlier.started_at { not result }
  claim if earlier.deployment is some(cause) and @deployment != some(cause) { not result }
  claim if earlier.resolved_at is some(end) and @resolved_at != some(end) { not result }
  claim if self == earlier { result }

  @started_at == earlier.started_at
    and (earlier.deployment is none or @deployment == earlier.deployment)
    and (earlier.resolved_at is none or @resolved_at == earlier.resolved_at)
}

// Combines two reports of one incident, or returns none if they contradict each other.
pub fn Incident.merged_with(self, other: Incident) -> Incident? {
  claim if result is some(merged) { merged.extends(self) and merged.extends(other) }

  // A repeat is never refused, and changes nothing, even if more has become known since.
  claim if @extends(other) { result == some(self) }

  if @started_at != other.started_at { return none }
  merged = Incident {
    started_at: @started_at,
    deployment: @deployment else other.deployment,
    resolved_at: @resolved_at else other.resolved_at,
  }

  if merged.extends(other) { merged } else { none }
}

// 2000-01-01T00:00:00Z. An earlier time is a mistake, such as one that was never set. This isn't in
// the records' types, since older builds stored such times.
pub const earliest_time = Moment.from_seconds(946_684_800)

// Records are never edited, so a release from 1970 would leave all that it contains misdated.
pub fn check_not_too_long_ago(time: Moment) {
  claim succeeds == (time >= earliest_time)

  if time < earliest_time {
    fail error.new(422, "that time is before the year 2000", code: "too_long_ago")
  }
}

// How far ahead of the server's clock a build system's may be.
const clock_allowance = 5m

// Records are never edited, so one from the future would stay the latest until its time came.
pub fn check_has_happened(time: Moment, now: Moment) {
  if time > now + clock_allowance {
    fail error.new(422, "that time is in the future", code: "in_the_future")
  }
}
