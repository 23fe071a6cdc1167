// All that's known about one project, in the order that it happened. A read builds this afresh, so
// it doesn't matter in which order the records came.
import ./ancestry { is_at_most }
import ./facts { Commit, Project, Status }
import ./history { History }
import ./lineage { Lineage, Pair }
import ./marks
import ./state { State }

// A ledger's records are those of facts.stet, with their ids, and with numbers in place of the ids
// that they name. `head` is the number of a deployment's commit.
pub data Deployment { id: Text, environment: Text, head: Size, status: Status, finished_at: Moment }

pub fn Deployment.succeeded_in(self, environment: Str) -> Bool {
  @status is :succeeded and @environment == environment
}

// `undone` and `restored` are deployments' positions.
pub data Rollback { id: Text, environment: Text, undone: Size, restored: Size, finished_at: Moment }

// `cause` is a deployment's position.
pub data Incident { id: Text, cause: Size?, started_at: Moment, resolved_at: Moment? }

// Deployments and rollbacks go by time, and then by id.
// A deployment is referred to by its position in `deployments`.
pub type Ledger {
  pub readonly project: Project,
  pub readonly history: History,
  pub readonly lineage: Lineage,
  pub readonly is_marked: List<Bool>,  // as abandoned, by commit
  pub readonly deployments: List<Deployment>,
  pub readonly rollbacks: List<Rollback>,
  pub readonly incidents: List<Incident>,
}
  claim @lineage.is_copy.size == @history.commits.size and are_posted(@lineage.pairs, @history)
  claim @is_marked.size == @history.commits.size
  claim every later in 0..@deployments.size {
    every earlier in 0..later {
      @deployments[earlier].finished_at <= @deployments[later].finished_at
    }
  }
  claim every later in 0..@rollbacks.size {
    every earlier in 0..later {
      @rollbacks[earlier].finished_at <= @rollbacks[later].finished_at
    }
  }

pub spec fn are_posted(pairs: [Pair], history: History) -> Bool {
  every pair in pairs {
    history.date_of(pair.commit) is not none and history.date_of(pair.original) is not none
  }
}

pub spec fn Ledger.is_copy(self, commit: Int) -> Bool {
  any pair in @lineage.pairs { pair.commit == commit }
}

pub spec fn Ledger.is_change(self, commit: Int) -> Bool {
  @history.date_of(commit) is not none and not @is_copy(commit)
}

// Whether, by the ancestry that was posted, `head` contains a commit or any copy of it.
pub spec fn Ledger.contains(self, head: Int, commit: Int) -> Bool {
  // A missing commit has no copies.
  claim if @history.is_missing(commit) { result == @history.ancestry.contains(head, commit) }

  any holder in 0..@history.commits.size {
    @lineage.holds(holder, commit) and @history.ancestry.contains(head, holder)
  }
}

// Returns, for each commit, the position of the first of `heads` that contains it or a copy of it.
pub fn Ledger.first_containing(self, heads: [Size?]) -> List<Size?> {
  claim result.size == @history.commits.size and @lineage.puts_originals_first(result)
  claim every commit in 0..result.size {
    if result[commit] is some(at) {
      at < heads.size and heads[at] is some(head) and @contains(head, commit)
    }
  }

  claim every commit in 0..result.size {
    every at in 0..heads.size {
      if heads[at] is some(head) and @contains(head, commit) { is_at_most(result[commit], at) }
    }
  }

  @lineage.least_of_holders(@history.ancestry.first_containing(heads))
}

// A change is a commit that was posted, and isn't a copy.
pub data Change { number: Size, committed_at: Moment }

// The history has that commit, with that date.
pub spec fn Change.is_posted_in(self, history: History) -> Bool {
  history.date_of(@number) == some(@committed_at)
}

pub spec fn is_oldest_first(changes: [Change]) -> Bool {
  every later in 0..changes.size {
    every earlier in 0..later { changes[earlier].committed_at <= changes[later].committed_at }
  }
}

// Returns the changes that pass a test, oldest first.
pub fn Ledger.changes_where(self, is_wanted: fn(Size) -> Bool) -> List<Change> {
  claim every change in result {
    change.is_posted_in(@history) and @is_change(change.number) and is_wanted(change.number)
  }

  claim every number in 0..@history.commits.size {
    not @is_change(number)
      or not is_wanted(number)
      or any change in result { change.number == number }
  }

  claim result.all_distinct(change => change.number)
  claim is_oldest_first(result)

  var changes = List<Change>()
  for number, posted in @history.commits {
    invariant every change in changes {
      change.number < number
        and change.is_posted_in(@history)
        and @is_change(change.number)
        and is_wanted(change.number)
    }

    invariant changes.all_distinct(change => change.number)
    invariant every done in 0..number {
      not @is_change(done) or not is_wanted(done) or any change in changes { change.number == done }
    }

    if posted is some(commit) and not @lineage.is_copy[number] and is_wanted(number) {
      changes.push(Change { number, committed_at: commit.committed_at })
    }
  }

  changes.sort_by(change => (change.committed_at, @history.ids[change.number][..]))
  changes
}

// This is one of the store's rules.
pub spec fn restores_successes(ledger: Ledger) -> Bool {
  every rollback in ledger.rollbacks {
    ledger.deployments.get(rollback.restored) is some(restored)
      and restored.status is :succeeded
      and restored.environment == rollback.environment
  }
}

pub proof fn rollbacks_restore_successes(ledger: Ledger, state: State, name: Str) {
  require state.is_valid(), ledger.is_loaded_from(state, name)

  claim restores_successes(ledger)
}

// So no figure is worked out from one.
pub proof fn withdrawn_are_left_out(ledger: Ledger, state: State, name: Str) {
  require state.is_valid(), ledger.is_loaded_from(state, name)

  claim every deployment in ledger.deployments {
    state.withdrawn.row((name, deployment.id)) is none
  }
}

// The ledger has each of the project's stored records once, as it was posted, and nothing else.
pub spec fn Ledger.is_loaded_from(self, state: State, name: Str) -> Bool {
  state.projects.row(name) == some(@project)
    and every id: Text { @history.posted_as(id) == state.commits.row((name, id)) }
    and has_pairs(@lineage.pairs, @history, state, name)
    and every commit, id in @history.ids { @is_marked[commit] == marks.is_marked(state, name, id) }
    and has_deployments(@deployments, @history, state, name)
    and has_rollbacks(@rollbacks, @deployments, state, name)
    and has_incidents(@incidents, @deployments, state, name)
}

pub spec fn has_pairs(pairs: [Pair], history: History, state: State, name: Str) -> Bool {
  are_stored(pairs, history, state, name) and every commit: Text {
    every original: Text {
      state.pairs.row((name, commit, original)) is none
        or lists_pair(pairs, history, commit, original)
    }
  }
}

pub spec fn are_stored(pairs: [Pair], history: History, state: State, name: Str) -> Bool {
  every pair in pairs {
    pair.commit < history.ids.size
      and pair.original < history.ids.size
      and state.pairs.row((name, history.ids[pair.commit], history.ids[pair.original])) is not none
  }
}

pub spec fn lists_pair(pairs: [Pair], history: History, commit: Str, original: Str) -> Bool {
  any pair in pairs {
    history.ids.get(pair.commit) is some(id)
      and id == commit
      and history.ids.get(pair.original) is some(other)
      and other == original
  }
}

pub spec fn has_deployments(
  deployments: [Deployment],
  history: History,
  state: State,
  name: Str,
) -> Bool {
  every deployment in deployments {
    state.deployments.row((name, deployment.id)) is some(stored)
      and deployment.stands_for(stored, history)
  }
    and every id: Text {
      state.deployments.row((name, id)) is none
        or any deployment in deployments { deployment.id == id }
    }
    and deployments.all_distinct(deployment => deployment.id)
    and every later in 0..deployments.size {
      every earlier in 0..later {
        deployments[earlier].finished_at < deployments[later].finished_at
          or (deployments[earlier].finished_at == deployments[later].finished_at
            and deployments[earlier].id <= deployments[later].id)
      }
    }
}

pub spec fn Deployment.stands_for(self, stored: facts.Deployment, history: History) -> Bool {
  @environment == stored.environment
    and @status == stored.status
    and @finished_at == stored.finished_at
    and @head < history.ids.size
    and history.ids[@head] == stored.commit
}

pub spec fn has_rollbacks(
  rollbacks: [Rollback],
  deployments: [Deployment],
  state: State,
  name: Str,
) -> Bool {
  every rollback in rollbacks {
    state.rollbacks.row((name, rollback.id)) is some(stored)
      and rollback.stands_for(stored, deployments)
  }
    and every id: Text {
      state.rollbacks.row((name, id)) is none or any rollback in rollbacks { rollback.id == id }
    }
    and rollbacks.all_distinct(rollback => rollback.id)
    and every later in 0..rollbacks.size {
      every earlier in 0..later {
        rollbacks[earlier].finished_at < rollbacks[later].finished_at
          or (rollbacks[earlier].finished_at == rollbacks[later].finished_at
            and rollbacks[earlier].id <= rollbacks[later].id)
      }
    }
}

pub spec fn Rollback.stands_for(self, stored: facts.Rollback, deployments: [Deployment]) -> Bool {
  @undone < deployments.size
    and @restored < deployments.size
    and deployments[@undone].id == stored.deployment
    and deployments[@restored].id == stored.restores
    and @environment == deployments[@undone].environment
    and @finished_at == stored.finished_at
}

pub spec fn has_incidents(
  incidents: [Incident],
  deployments: [Deployment],
  state: State,
  name: Str,
) -> Bool {
  every incident in incidents {
    state.incidents.row((name, incident.id)) is some(stored)
      and incident.stands_for(stored, deployments)
  }
    and every id: Text {
      state.incidents.row((name, id)) is none or any incident in incidents { incident.id == id }
    }
    and incidents.all_distinct(incident => incident.id)
}

pub spec fn Incident.stands_for(self, stored: facts.Incident, deployments: [Deployment]) -> Bool {
  @started_at == stored.started_at and @resolved_at == stored.resolved_at and match @cause {
    some(cause) =>
      cause < deployments.size and stored.deployment is some(id) and deployments[cause].id == id
    none => stored.deployment is none
  }
}

pub fn Ledger.new(state: State, name: Str) -> Ledger {
  claim if succeeds { result.is_loaded_from(state, name) }

  project = state.project(name)
  history = load_history(state, name)
  lineage = Lineage(history.commits.size, load_pairs(state, name, history))
  is_marked = marks.load(state, name, history)
  deployments = load_deployments(state, name, history)
  positions = positions_by_id(deployments)
  rollbacks = load_rollbacks(state, name, deployments, positions)
  incidents = load_incidents(state, name, deployments, positions)
  Ledger { project, history, lineage, is_marked, deployments, rollbacks, incidents }
}

fn load_history(state: State, name: Str) -> History {
  claim every id: Text { result.posted_as(id) == state.commits.row((name, id)) }

  var posted = List<(Text, Commit)>()
  for row in state.commits.all().under(name) {
    invariant posted.all_distinct(((id, _)) => id)
    invariant every (id, commit) in posted {
      state.commits.row((name, id)) == some(commit) and not _rest.rows_left().has((name, id))
    }

    invariant every id: Text {
      state.commits.row((name, id)) is none
        or _rest.rows_left().has((name, id))
        or any (listed, _) in posted { listed == id }
    }

    posted.push((row.key().1, row.value()))
  }

  deployed = state.deployments.all().under(name).values().map<Text>(deployment => deployment.commit)
  History(posted, deployed)
}

fn load_pairs(state: State, name: Str, history: History) -> List<Pair> {
  claim has_pairs(result, history, state, name) and are_posted(result, history)

  var pairs = List<Pair>()
  for row in state.pairs.all().under(name) {
    invariant are_posted(pairs, history) and are_stored(pairs, history, state, name)
    invariant every commit: Text {
      every original: Text {
        state.pairs.row((name, commit, original)) is none
          or _rest.rows_left().has((name, commit, original))
          or lists_pair(pairs, history, commit, original)
      }
    }

    (_, commit, original) = row.key()
    pairs.push(Pair {
      commit: history.number_of_posted(commit),
      original: history.number_of_posted(original),
    })
  }

  pairs
}

fn load_deployments(state: State, name: Str, history: History) -> List<Deployment> {
  claim has_deployments(result, history, state, name)

  rows = state.deployments.all().under(name).to_list()
  var deployments = rows.map((((_, id), stored)) => Deployment {
    id,
    environment: stored.environment,
    head: history.number_of(stored.commit) else panic("the history has each deployed commit"),
    status: stored.status,
    finished_at: stored.finished_at,
  })

  prove deployments.all_distinct(deployment => deployment.id)
  prove every deployment in deployments {
    state.deployments.row((name, deployment.id)) is some(stored)
      and deployment.stands_for(stored, history)
  }

  prove every id: Text {
    state.deployments.row((name, id)) is none
      or any deployment in deployments { deployment.id == id }
  }

  deployments.sort_by(deployment => (deployment.finished_at, deployment.id[..]))
  deployments
}

spec fn points_into(positions: Map<Text, Size>, deployments: [Deployment]) -> Bool {
  every id, position in positions {
    position < deployments.size and deployments[position].id == id
  }
}

fn positions_by_id(deployments: [Deployment]) -> Map<Text, Size> {
  claim points_into(result, deployments)

  var positions = Map<Text, Size>()
  for position, deployment in deployments { positions[deployment.id] = position }
  positions
}

fn load_rollbacks(
  state: State,
  name: Str,
  deployments: [Deployment],
  positions: Map<Text, Size>,
) -> List<Rollback> {
  proved require points_into(positions, deployments)

  claim has_rollbacks(result, deployments, state, name)

  var rollbacks = state.rollbacks.all().under(name).to_list().map((((_, id), stored)) => Rollback {
    id,
    environment: deployments[positions[stored.deployment]].environment,
    undone: positions[stored.deployment],
    restored: positions[stored.restores],
    finished_at: stored.finished_at,
  })

  prove rollbacks.all_distinct(rollback => rollback.id)
  prove every rollback in rollbacks {
    state.rollbacks.row((name, rollback.id)) is some(stored)
      and rollback.stands_for(stored, deployments)
  }

  prove every id: Text {
    state.rollbacks.row((name, id)) is none or any rollback in rollbacks { rollback.id == id }
  }

  rollbacks.sort_by(rollback => (rollback.finished_at, rollback.id[..]))
  rollbacks
}

fn load_incidents(
  state: State,
  name: Str,
  deployments: [Deployment],
  positions: Map<Text, Size>,
) -> List<Incident> {
  proved require points_into(positions, deployments)

  claim has_incidents(result, deployments, state, name)

  state.incidents.all().under(name).to_list().map((((_, id), stored)) => Incident {
    id,
    cause: stored.deployment.map(deployment => positions[deployment]),
    started_at: stored.started_at,
    resolved_at: stored.resolved_at,
  })
}
