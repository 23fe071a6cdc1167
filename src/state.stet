// The stored data, and the rules that every change to it follows.
import error
import server/saved_state { Tx }
import server/store
import ./cycles
import ./facts { Commit, Deployment, Incident, Project, Rollback }

// A project's name, and an id within that project.
pub type RecordKey = (Text, Text)

// A project's name, a commit, and an original whose work that commit carries. A pair is all key, so
// posting it again or in another order leaves the same rows.
pub type PairKey = (Text, Text, Text)

// A project's name, a commit, a time, and whether it was abandoned or reopened then. A mark is all
// key too.
pub type MarkKey = (Text, Text, Moment, Bool)

pub type State {
  pub projects: store.Table<Text, Project> = store.Table(),
  pub commits: store.Table<RecordKey, Commit, store.InMemory, CommitIndexes> = store.Table(),
  pub deployments: store.Table<RecordKey, Deployment, store.InMemory, DeploymentIndexes> =
    store.Table(),
  pub rollbacks: store.Table<RecordKey, Rollback, store.InMemory, RollbackIndexes> = store.Table(),
  pub incidents: store.Table<RecordKey, Incident, store.InMemory, IncidentIndexes> = store.Table(),
  pub pairs: store.Table<PairKey, (), store.InMemory, PairIndexes> = store.Table(),
  pub marks: store.Table<MarkKey, ()> = store.Table(),

  // A deployment that's withdrawn moves here, so that a late repeat can't bring it back.
  pub withdrawn: store.Table<RecordKey, Deployment> = store.Table(),

  // The deployments whose cursors a page could give until a withdrawal. Readers may still hold
  // them.
  pub past_cursors: store.Table<RecordKey, ()> = store.Table(),
}

pub State is store.Tables

pub data CommitIndexes { pub parent: store.Index<RecordKey> }

CommitIndexes is store.Indexes<RecordKey, Commit> {
  fn add_keys(edit self, key: RecordKey, commit: Commit) {
    claim every other: RecordKey {
      @parent.has(other)
        == ((old @parent).has(other)
          or (other.0 == key.0 and any id in commit.parents { id == other.1 }))
    }

    for parent in commit.parents { @parent.add((key.0, parent)) }
  }
}

pub data PairIndexes { pub original: store.Index<RecordKey> }

PairIndexes is store.Indexes<PairKey, ()> {
  fn add_keys(edit self, key: PairKey, _row: ()) { @original.add((key.0, key.2)) }
}

// A deployment's project, time and id.
pub type TimeKey = (Text, Moment, Text)
pub data DeploymentIndexes { pub time: store.Index<TimeKey> }

DeploymentIndexes is store.Indexes<RecordKey, Deployment> {
  fn add_keys(edit self, key: RecordKey, deployment: Deployment) {
    @time.add((key.0, deployment.finished_at, key.1))
  }
}

pub data RollbackIndexes { pub deployment: store.Index<RecordKey> }

RollbackIndexes is store.Indexes<RecordKey, Rollback> {
  fn add_keys(edit self, key: RecordKey, rollback: Rollback) {
    @deployment.add((key.0, rollback.deployment))
    @deployment.add((key.0, rollback.restores))
  }
}

pub data IncidentIndexes { pub deployment: store.Index<RecordKey> }

IncidentIndexes is store.Indexes<RecordKey, Incident> {
  fn add_keys(edit self, key: RecordKey, incident: Incident) {
    if incident.deployment is some(cause) { @deployment.add((key.0, cause)) }
  }
}

pub const database = saved_state.Database<State>.new()

pub fn State.project(self, name: Str) -> Project {
  @projects.get(name) else fail error.not_found("there's no such project")
}

// The deployment that was posted with this id, even if it has been withdrawn.
pub fn State.posted_deployment(self, project: Str, id: Str) -> Deployment? {
  @deployments.get((project, id)) else @withdrawn.get((project, id))
}

// The deployment that a posted record refers to.
pub fn State.named_deployment(self, project: Str, id: Str) -> Deployment {
  @deployments.get((project, id))
    else fail error.new(422, "it names a deployment that isn't known", code: "unknown_deployment")
}

// Whether a rollback undoes or restores a deployment, or an incident blames it.
pub fn State.is_in_use(self, deployment: RecordKey) -> Bool {
  @rollbacks.count_by(it => it.deployment, deployment) > 0
    or @incidents.count_by(it => it.deployment, deployment) > 0
}

// What reads rely on, of every row that's stored. Each change is proved to keep it true.
pub spec fn State.is_valid(self) -> Bool {
  @rollbacks_fit()
    and @causes_exist()
    and @pairs_name_commits()
    and @marks_name_commits()
    and @withdrawn_are_gone()
}

pub spec fn State.rollbacks_fit(self) -> Bool {
  every project: Text {
    every id: Text {
      if @rollbacks.row((project, id)) is some(rollback) {
        @deployments.row((project, rollback.deployment)) is some(undone)
          and @deployments.row((project, rollback.restores)) is some(restored)
          and rollback.fits(undone, restored)
      }
    }
  }
}

pub spec fn State.causes_exist(self) -> Bool {
  every project: Text {
    every id: Text {
      if @incidents.row((project, id)) is some(incident) and incident.deployment is some(cause) {
        @deployments.row((project, cause)) is some(release)
          and @projects.row(project) is some(owner)
          and release.environment == owner.production
      }
    }
  }
}

pub spec fn State.pairs_name_commits(self) -> Bool {
  every key: PairKey {
    if @pairs.row(key) is not none {
      @commits.row((key.0, key.1)) is not none and @commits.row((key.0, key.2)) is not none
    }
  }
}

pub spec fn State.marks_name_commits(self) -> Bool {
  every key: MarkKey {
    if @marks.row(key) is not none { @commits.row((key.0, key.1)) is not none }
  }
}

pub spec fn State.withdrawn_are_gone(self) -> Bool {
  every key: RecordKey { @withdrawn.row(key) is none or @deployments.row(key) is none }
}

pub proof fn new_state_is_valid() { claim State {}.is_valid() }

fn is_recent(time: Moment) -> Bool { time >= facts.earliest_time }

pub State is saved_state.Stored {
  fn rules(before: State, after: State, edit tx: Tx) {
    // A new table won't compile until it's listed here.
    State {
      projects,
      commits,
      deployments,
      rollbacks,
      incidents,
      pairs,
      marks,
      withdrawn,
      past_cursors,
    } = after

    // Another production would give every change another lead time.
    same_production = projects.all_changes(before.projects, (_, was, now) => {
      was is none or now?.production == was?.production
    })

    kept_production = tx.keeps_rule("a project keeps its production", same_production)
    proved require kept_production

    only_added = commits.all_old_rows(before.commits, _ => false)
      and withdrawn.all_old_rows(before.withdrawn, _ => false)
      and past_cursors.all_old_rows(before.past_cursors, _ => false)
      and rollbacks.all_old_rows(before.rollbacks, _ => false)
      and pairs.all_old_rows(before.pairs, _ => false)
      and marks.all_old_rows(before.marks, _ => false)
    kept_records = tx.keeps_rule("a record is never edited or removed", only_added)
    proved require kept_records

    only_withdrawn = deployments.all_changes(before.deployments, (key, was, now) => {
      was is none or (now is none and withdrawn.get(key) == was)
    })

    kept_deployments = tx.keeps_rule("a deployment stays, unless it's withdrawn", only_withdrawn)
    proved require kept_deployments

    are_gone = withdrawn.all_changes(before.withdrawn, (key, _, _) => {
      before.deployments.has(key) and not deployments.has(key)
    })
      and deployments.all_changes(before.deployments, (key, _, now) => {
        now is none or not withdrawn.has(key)
      })

    kept_gone = tx.keeps_rule("what's withdrawn was a deployment, and never is again", are_gone)
    proved require kept_gone

    are_unused = withdrawn.all_changes(before.withdrawn, (key, _, _) => not after.is_in_use(key))
    kept_named = tx.keeps_rule("a deployment that's in use isn't withdrawn", are_unused)
    proved require kept_named

    // An incident can't end before it starts, so its start is enough.
    are_recent = deployments.all_new_values(before.deployments, it => it.finished_at, is_recent)
      and rollbacks.all_new_values(before.rollbacks, it => it.finished_at, is_recent)
      and incidents.all_new_values(before.incidents, it => it.started_at, is_recent)
    kept_dates = tx.keeps_rule("no new deployment, rollback or incident is before 2000", are_recent)
    proved require kept_dates

    var added = List<RecordKey>()
    _ = commits.all_changes(before.commits, (key, _, now) => {
      if now is not none { added.push(key) }
      true
    })

    // This can take a long walk, so the route leaves it to the rule and doesn't test it first.
    has_cycle = cycles.any_through(after, :parent, added)
    tx.guard_rule("no commit is its own ancestor", not has_cycle, message: cycles.own_ancestor)

    pairs_fit = pairs.all_changes(before.pairs, ((project, commit, original), _, _) => {
      commits.has((project, commit)) and commits.has((project, original))
    })

    kept_pairs = tx.keeps_rule("a pair names two commits of its project", pairs_fit)
    proved require kept_pairs

    var paired = List<RecordKey>()
    _ = pairs.all_changes(before.pairs, ((project, commit, _), _, _) => {
      paired.push((project, commit))
      true
    })

    copies_itself = cycles.any_through(after, :original, paired)
    tx.guard_rule("no commit is its own copy", not copies_itself, message: cycles.own_copy)

    marks_fit = marks.all_changes(before.marks, ((project, commit, at, _), _, _) => {
      commits.has((project, commit)) and is_recent(at)
    })

    kept_marks = tx.keeps_rule("a mark names a commit, and isn't before 2000", marks_fit)
    proved require kept_marks

    rollbacks_fit = rollbacks.all_changes(before.rollbacks, ((project, _), _, saved) => {
      rollback = saved else return true
      deployments.get((project, rollback.deployment)) is some(undone)
        and deployments.get((project, rollback.restores)) is some(restored)
        and rollback.fits(undone, restored)
    })

    kept_rollbacks = tx.keeps_rule("a rollback restores an earlier success", rollbacks_fit)
    proved require kept_rollbacks

    only_extended = incidents.all_changes(before.incidents, (_, was, now) => {
      earlier = was else return true
      now is some(incident) and incident.extends(earlier)
    })

    kept_incidents = tx.keeps_rule("what's known of an incident stays known", only_extended)
    proved require kept_incidents

    // Each read looks up every incident's cause. The rules above keep a release once it's named.
    causes_exist = incidents.all_changes(before.incidents, ((project, _), was, now) => {
      cause = now?.deployment else return true
      if was?.deployment == cause { return true }
      deployments.get((project, cause)) is some(release)
        and projects.get(project) is some(owner)
        and release.environment == owner.production
    })

    kept_causes = tx.keeps_rule("an incident's cause is a release of its project", causes_exist)
    proved require kept_causes

    if not tx.skips_proof {
      proved require if before.is_valid() { after.is_valid() }
    }
  }
}
