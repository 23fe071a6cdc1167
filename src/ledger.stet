// All that's known about one project, in the order that it happened. A read builds this afresh, so
// it doesn't matter in which order the records came.
import ./ancestry { is_at_most }
import ./facts { Commit, Deployment, Incident, Project, Rollback, Status }
import ./history { Change, History, is_oldest_first }
import ./lineage { Lineage, Pair }
import ./marks
import ./state { State }

// A deployment. `head` is the number of its commit.
pub data Attempt { id: Text, environment: Text, head: Size, status: Status, finished_at: Moment }

pub fn Attempt.succeeded_in(self, environment: Str) -> Bool {
  @status is :succeeded and @environment == environment
}

// A rollback. `undone` and `restored` are deployments.
pub data Reversal { id: Text, environment: Text, undone: Size, restored: Size, finished_at: Moment }

// An incident. `cause` is a deployment.
pub data Outage { id: Text, cause: Size?, started_at: Moment, resolved_at: Moment? }

// Deployments and rollbacks go by time, and then by id.
// A deployment is referred to by its position in `attempts`.
pub type Ledger {
  pub readonly project: Project,
  pub readonly history: History,
  pub readonly lineage: Lineage,
  pub readonly is_marked: List<Bool>,  // as abandoned, by commit
  pub readonly attempts: List<Attempt>,
  pub readonly reversals: List<Reversal>,
  pub readonly outages: List<Outage>,
}
  claim @lineage.is_copy.size == @history.commits.size and are_posted(@lineage.pairs, @history)
  claim @is_marked.size == @history.commits.size
  claim every later in 0..@attempts.size {
    every earlier in 0..later {
      @attempts[earlier].finished_at <= @attempts[later].finished_at
    }
  }
  claim every later in 0..@reversals.size {
    every earlier in 0..later {
      @reversals[earlier].finished_at <= @reversals[later].finished_at
    }
  }

pub spec fn are_posted(pairs: [Pair], history: History) -> Bool {
  every pair in pairs {
    history.date_of(pair.commit) is not none and history.date_of(pair.original) is not none
  }
}

pub spec fn Ledger.is_copy(self, commit: Int) -> Bool {
  any pair in @lineage.pairs { pair.commit == commit }
}

pub spec fn Ledger.is_change(self, commit: Int) -> Bool {
  @history.date_of(commit) is not none and not @is_copy(commit)
}

// Whether, by the ancestry that was posted, `head` contains a commit or any copy of it.
pub spec fn Ledger.contains(self, head: Int, commit: Int) -> Bool {
  // A missing commit has no copies.
  claim if @history.is_missing(commit) { result == @history.ancestry.contains(head, commit) }

  any holder in 0..@history.commits.size {
    @lineage.holds(holder, commit) and @history.ancestry.contains(head, holder)
  }
}

// Returns, for each commit, the position of the first of `heads` that contains it or a copy of it.
pub fn Ledger.first_containing(self, heads: [Size?]) -> List<Size?> {
  claim result.size == @history.commits.size and @lineage.puts_originals_first(result)
  claim every commit in 0..result.size {
    if result[commit] is some(at) {
      at < heads.size and heads[at] is some(head) and @contains(head, commit)
    }
  }

  claim every commit in 0..result.size {
    every at in 0..heads.size {
      if heads[at] is some(head) and @contains(head, commit) { is_at_most(result[commit], at) }
    }
  }

  @lineage.least_of_holders(@history.ancestry.first_containing(heads))
}

// Returns the changes that pass a test, oldest first.
pub fn Ledger.changes_where(self, is_wanted: fn(Size) -> Bool) -> List<Change> {
  claim every change in result {
    @history.has_change(change) and @is_change(change.number) and is_wanted(change.number)
  }

  claim every number in 0..@history.commits.size {
    not @is_change(number)
      or not is_wanted(number)
      or any change in result { change.number == number }
  }

  claim result.all_distinct(change => change.number)
  claim is_oldest_first(result)

  @history.posted_where(number => not @lineage.is_copy[number] and is_wanted(number))
}

// This is one of the store's rules.
pub spec fn restores_successes(ledger: Ledger) -> Bool {
  every reversal in ledger.reversals {
    ledger.attempts.get(reversal.restored) is some(restored)
      and restored.status is :succeeded
      and restored.environment == reversal.environment
  }
}

pub proof fn rollbacks_restore_successes(ledger: Ledger, state: State, name: Str) {
  require state.is_valid(), ledger.is_loaded_from(state, name)

  claim restores_successes(ledger)
}

// So no figure is worked out from one.
pub proof fn withdrawn_are_left_out(ledger: Ledger, state: State, name: Str) {
  require state.is_valid(), ledger.is_loaded_from(state, name)

  claim every attempt in ledger.attempts { state.withdrawn.row((name, attempt.id)) is none }
}

// The ledger has each of the project's stored records once, as it was posted, and nothing else.
pub spec fn Ledger.is_loaded_from(self, state: State, name: Str) -> Bool {
  state.projects.row(name) == some(@project)
    and every id: Text { @history.posted_as(id) == state.commits.row((name, id)) }
    and has_pairs(@lineage.pairs, @history, state, name)
    and every commit, id in @history.ids { @is_marked[commit] == marks.is_marked(state, name, id) }
    and has_deployments(@attempts, @history, state, name)
    and has_rollbacks(@reversals, @attempts, state, name)
    and has_incidents(@outages, @attempts, state, name)
}

pub spec fn has_pairs(pairs: [Pair], history: History, state: State, name: Str) -> Bool {
  are_stored(pairs, history, state, name) and every commit: Text {
    every original: Text {
      state.pairs.row((name, commit, original)) is none
        or lists_pair(pairs, history, commit, original)
    }
  }
}

pub spec fn are_stored(pairs: [Pair], history: History, state: State, name: Str) -> Bool {
  every pair in pairs {
    pair.commit < history.ids.size
      and pair.original < history.ids.size
      and state.pairs.row((name, history.ids[pair.commit], history.ids[pair.original])) is not none
  }
}

pub spec fn lists_pair(pairs: [Pair], history: History, commit: Str, original: Str) -> Bool {
  any pair in pairs {
    history.ids.get(pair.commit) is some(id)
      and id == commit
      and history.ids.get(pair.original) is some(other)
      and other == original
  }
}

pub spec fn has_deployments(
  attempts: [Attempt],
  history: History,
  state: State,
  name: Str,
) -> Bool {
  every attempt in attempts {
    state.deployments.row((name, attempt.id)) is some(stored)
      and attempt.stands_for(stored, history)
  }
    and every id: Text {
      state.deployments.row((name, id)) is none or any attempt in attempts { attempt.id == id }
    }
    and attempts.all_distinct(attempt => attempt.id)
    and every later in 0..attempts.size {
      every earlier in 0..later {
        attempts[earlier].finished_at < attempts[later].finished_at
          or (attempts[earlier].finished_at == attempts[later].finished_at
            and attempts[earlier].id <= attempts[later].id)
      }
    }
}

pub spec fn Attempt.stands_for(self, stored: Deployment, history: History) -> Bool {
  @environment == stored.environment
    and @status == stored.status
    and @finished_at == stored.finished_at
    and @head < history.ids.size
    and history.ids[@head] == stored.commit
}

pub spec fn has_rollbacks(
  reversals: [Reversal],
  attempts: [Attempt],
  state: State,
  name: Str,
) -> Bool {
  every reversal in reversals {
    state.rollbacks.row((name, reversal.id)) is some(stored)
      and reversal.stands_for(stored, attempts)
  }
    and every id: Text {
      state.rollbacks.row((name, id)) is none or any reversal in reversals { reversal.id == id }
    }
    and reversals.all_distinct(reversal => reversal.id)
    and every later in 0..reversals.size {
      every earlier in 0..later {
        reversals[earlier].finished_at < reversals[later].finished_at
          or (reversals[earlier].finished_at == reversals[later].finished_at
            and reversals[earlier].id <= reversals[later].id)
      }
    }
}

pub spec fn Reversal.stands_for(self, stored: Rollback, attempts: [Attempt]) -> Bool {
  @undone < attempts.size
    and @restored < attempts.size
    and attempts[@undone].id == stored.deployment
    and attempts[@restored].id == stored.restores
    and @environment == attempts[@undone].environment
    and @finished_at == stored.finished_at
}

pub spec fn has_incidents(outages: [Outage], attempts: [Attempt], state: State, name: Str) -> Bool {
  every outage in outages {
    state.incidents.row((name, outage.id)) is some(stored) and outage.stands_for(stored, attempts)
  }
    and every id: Text {
      state.incidents.row((name, id)) is none or any outage in outages { outage.id == id }
    }
    and outages.all_distinct(outage => outage.id)
}

pub spec fn Outage.stands_for(self, stored: Incident, attempts: [Attempt]) -> Bool {
  @started_at == stored.started_at and @resolved_at == stored.resolved_at and match @cause {
    some(cause) =>
      cause < attempts.size and stored.deployment is some(id) and attempts[cause].id == id
    none => stored.deployment is none
  }
}

pub fn Ledger.new(state: State, name: Str) -> Ledger {
  claim if succeeds { result.is_loaded_from(state, name) }

  project = state.project(name)
  history = load_history(state, name)
  lineage = Lineage(history.commits.size, load_pairs(state, name, history))
  is_marked = marks.load(state, name, history)
  attempts = load_attempts(state, name, history)
  positions = positions_by_id(attempts)
  reversals = load_reversals(state, name, attempts, positions)
  outages = load_outages(state, name, attempts, positions)
  Ledger { project, history, lineage, is_marked, attempts, reversals, outages }
}

fn load_history(state: State, name: Str) -> History {
  claim every id: Text { result.posted_as(id) == state.commits.row((name, id)) }

  var posted = List<(Text, Commit)>()
  for row in state.commits.all().under(name) {
    invariant posted.all_distinct(((id, _)) => id)
    invariant every (id, commit) in posted {
      state.commits.row((name, id)) == some(commit) and not _rest.rows_left().has((name, id))
    }

    invariant every id: Text {
      state.commits.row((name, id)) is none
        or _rest.rows_left().has((name, id))
        or any (listed, _) in posted { listed == id }
    }

    posted.push((row.key().1, row.value()))
  }

  deployed = state.deployments.all().under(name).values().map<Text>(deployment => deployment.commit)
  History(posted, deployed)
}

fn load_pairs(state: State, name: Str, history: History) -> List<Pair> {
  claim has_pairs(result, history, state, name) and are_posted(result, history)

  var pairs = List<Pair>()
  for row in state.pairs.all().under(name) {
    invariant are_posted(pairs, history) and are_stored(pairs, history, state, name)
    invariant every commit: Text {
      every original: Text {
        state.pairs.row((name, commit, original)) is none
          or _rest.rows_left().has((name, commit, original))
          or lists_pair(pairs, history, commit, original)
      }
    }

    (_, commit, original) = row.key()
    pairs.push(Pair {
      commit: history.number_of_posted(commit),
      original: history.number_of_posted(original),
    })
  }

  pairs
}

fn load_attempts(state: State, name: Str, history: History) -> List<Attempt> {
  claim has_deployments(result, history, state, name)

  rows = state.deployments.all().under(name).to_list()
  var attempts = rows.map((((_, id), deployment)) => Attempt {
    id,
    environment: deployment.environment,
    head: history.number_of(deployment.commit) else panic("the history has each deployed commit"),
    status: deployment.status,
    finished_at: deployment.finished_at,
  })

  prove attempts.all_distinct(attempt => attempt.id)
  prove every attempt in attempts {
    state.deployments.row((name, attempt.id)) is some(stored)
      and attempt.stands_for(stored, history)
  }

  prove every id: Text {
    state.deployments.row((name, id)) is none or any attempt in attempts { attempt.id == id }
  }

  attempts.sort_by(attempt => (attempt.finished_at, attempt.id[..]))
  attempts
}

spec fn points_into(positions: Map<Text, Size>, attempts: [Attempt]) -> Bool {
  every id, position in positions { position < attempts.size and attempts[position].id == id }
}

fn positions_by_id(attempts: [Attempt]) -> Map<Text, Size> {
  claim points_into(result, attempts)

  var positions = Map<Text, Size>()
  for position, attempt in attempts { positions[attempt.id] = position }
  positions
}

fn load_reversals(
  state: State,
  name: Str,
  attempts: [Attempt],
  positions: Map<Text, Size>,
) -> List<Reversal> {
  proved require points_into(positions, attempts)

  claim has_rollbacks(result, attempts, state, name)

  var reversals = state.rollbacks.all()
    .under(name)
    .to_list()
    .map((((_, id), rollback)) => Reversal {
      id,
      environment: attempts[positions[rollback.deployment]].environment,
      undone: positions[rollback.deployment],
      restored: positions[rollback.restores],
      finished_at: rollback.finished_at,
    })

  prove reversals.all_distinct(reversal => reversal.id)
  prove every reversal in reversals {
    state.rollbacks.row((name, reversal.id)) is some(stored)
      and reversal.stands_for(stored, attempts)
  }

  prove every id: Text {
    state.rollbacks.row((name, id)) is none or any reversal in reversals { reversal.id == id }
  }

  reversals.sort_by(reversal => (reversal.finished_at, reversal.id[..]))
  reversals
}

fn load_outages(
  state: State,
  name: Str,
  attempts: [Attempt],
  positions: Map<Text, Size>,
) -> List<Outage> {
  proved require points_into(positions, attempts)

  claim has_incidents(result, attempts, state, name)

  state.incidents.all().under(name).to_list().map((((_, id), incident)) => Outage {
    id,
    cause: incident.deployment.map(deployment => positions[deployment]),
    started_at: incident.started_at,
    resolved_at: incident.resolved_at,
  })
}
