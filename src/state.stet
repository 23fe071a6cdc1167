// The stored data. state/rules.stet has the rules that every change to it follows.
part state/rules

import error
import server/saved_state { Tx }
import server/store
import ./cycles
import ./facts { Commit, Deployment, Incident, Project, Rollback }

// A project's name, and an id within that project.
pub type RecordKey = (Text, Text)

// A project's name, a commit, and an original whose work that commit carries. A pair is all key, so
// posting it again or in another order leaves the same rows.
pub type PairKey = (Text, Text, Text)

// A project's name, a commit, a time, and whether it was abandoned or reopened then. A mark is all
// key too.
pub type MarkKey = (Text, Text, Moment, Bool)

pub type State {
  pub projects: store.Table<Text, Project> = store.Table(),
  pub commits: store.Table<RecordKey, Commit, store.InMemory, CommitIndexes> = store.Table(),
  pub deployments: store.Table<RecordKey, Deployment, store.InMemory, DeploymentIndexes> =
    store.Table(),
  pub rollbacks: store.Table<RecordKey, Rollback, store.InMemory, RollbackIndexes> = store.Table(),
  pub incidents: store.Table<RecordKey, Incident, store.InMemory, IncidentIndexes> = store.Table(),
  pub pairs: store.Table<PairKey, (), store.InMemory, PairIndexes> = store.Table(),
  pub marks: store.Table<MarkKey, ()> = store.Table(),

  // A deployment that's withdrawn moves here, so that a late repeat can't bring it back.
  pub withdrawn: store.Table<RecordKey, Deployment> = store.Table(),

  // The deployments whose cursors a page could give until a withdrawal. Readers may still hold
  // them.
  pub past_cursors: store.Table<RecordKey, ()> = store.Table(),
}

pub State is store.Tables

pub data CommitIndexes { pub parent: store.Index<RecordKey> }

CommitIndexes is store.Indexes<RecordKey, Commit> {
  fn add_keys(edit self, key: RecordKey, commit: Commit) {
    claim every other: RecordKey {
      @parent.has(other)
        == ((old @parent).has(other)
          or (other.0 == key.0 and any id in commit.parents { id == other.1 }))
    }

    for parent in commit.parents { @parent.add((key.0, parent)) }
  }
}

pub data PairIndexes { pub original: store.Index<RecordKey> }

PairIndexes is store.Indexes<PairKey, ()> {
  fn add_keys(edit self, key: PairKey, _row: ()) { @original.add((key.0, key.2)) }
}

// A deployment's project, time and id.
pub type TimeKey = (Text, Moment, Text)
pub data DeploymentIndexes { pub time: store.Index<TimeKey> }

DeploymentIndexes is store.Indexes<RecordKey, Deployment> {
  fn add_keys(edit self, key: RecordKey, deployment: Deployment) {
    @time.add((key.0, deployment.finished_at, key.1))
  }
}

pub data RollbackIndexes { pub deployment: store.Index<RecordKey> }

RollbackIndexes is store.Indexes<RecordKey, Rollback> {
  fn add_keys(edit self, key: RecordKey, rollback: Rollback) {
    @deployment.add((key.0, rollback.deployment))
    @deployment.add((key.0, rollback.restores))
  }
}

pub data IncidentIndexes { pub deployment: store.Index<RecordKey> }

IncidentIndexes is store.Indexes<RecordKey, Incident> {
  fn add_keys(edit self, key: RecordKey, incident: Incident) {
    if incident.deployment is some(cause) { @deployment.add((key.0, cause)) }
  }
}

pub const database = saved_state.Database<State>.new()

pub fn State.project(self, name: Str) -> Project {
  @projects.get(name) else fail error.not_found("there's no such project")
}

// The deployment that was posted with this id, even if it has been withdrawn.
pub fn State.posted_deployment(self, project: Str, id: Str) -> Deployment? {
  @deployments.get((project, id)) else @withdrawn.get((project, id))
}

// The deployment that a posted record refers to.
pub fn State.named_deployment(self, project: Str, id: Str) -> Deployment {
  @deployments.get((project, id))
    else fail error.new(422, "it names a deployment that isn't known", code: "unknown_deployment")
}

// Whether a rollback undoes or restores a deployment, or an incident blames it.
pub fn State.is_in_use(self, deployment: RecordKey) -> Bool {
  @rollbacks.count_by(it => it.deployment, deployment) > 0
    or @incidents.count_by(it => it.deployment, deployment) > 0
}

// What reads rely on, of every row that's stored. Each change is proved to keep it true.
pub spec fn State.is_valid(self) -> Bool {
  @rollbacks_fit()
    and @causes_exist()
    and @pairs_name_commits()
    and @marks_name_commits()
    and @withdrawn_are_gone()
}

pub spec fn State.rollbacks_fit(self) -> Bool {
  every project: Text {
    every id: Text {
      if @rollbacks.row((project, id)) is some(rollback) {
        @deployments.row((project, rollback.deployment)) is some(undone)
          and @deployments.row((project, rollback.restores)) is some(restored)
          and rollback.fits(undone, restored)
      }
    }
  }
}

pub spec fn State.causes_exist(self) -> Bool {
  every project: Text {
    every id: Text {
      if @incidents.row((project, id)) is some(incident) and incident.deployment is some(cause) {
        @deployments.row((project, cause)) is some(release)
          and @projects.row(project) is some(owner)
          and release.environment == owner.production
      }
    }
  }
}

pub spec fn State.pairs_name_commits(self) -> Bool {
  every key: PairKey {
    if @pairs.row(key) is not none {
      @commits.row((key.0, key.1)) is not none and @commits.row((key.0, key.2)) is not none
    }
  }
}

pub spec fn State.marks_name_commits(self) -> Bool {
  every key: MarkKey {
    if @marks.row(key) is not none { @commits.row((key.0, key.1)) is not none }
  }
}

pub spec fn State.withdrawn_are_gone(self) -> Bool {
  every key: RecordKey { @withdrawn.row(key) is none or @deployments.row(key) is none }
}

pub proof fn new_state_is_valid() { claim State {}.is_valid() }
