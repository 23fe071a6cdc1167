// Loads a project's ledger from the store.
part of ledger

pub fn Ledger.new(state: State, name: Str) -> Ledger {
  claim if succeeds { result.is_loaded_from(state, name) }

  project = state.project(name)
  history = load_history(state, name)
  lineage = Lineage(history.commits.size, load_pairs(state, name, history))
  is_marked = marks.load(state, name, history)
  deployments = load_deployments(state, name, history)
  positions = positions_by_id(deployments)
  rollbacks = load_rollbacks(state, name, deployments, positions)
  incidents = load_incidents(state, name, deployments, positions)
  Ledger { project, history, lineage, is_marked, deployments, rollbacks, incidents }
}

fn load_history(state: State, name: Str) -> History {
  claim every id: Text { result.posted_as(id) == state.commits.row((name, id)) }

  var posted = List<(Text, Commit)>()
  for row in state.commits.all().under(name) {
    invariant posted.all_distinct(((id, _)) => id)
    invariant every (id, commit) in posted {
      state.commits.row((name, id)) == some(commit) and not _rest.rows_left().has((name, id))
    }

    invariant every id: Text {
      state.commits.row((name, id)) is none
        or _rest.rows_left().has((name, id))
        or any (listed, _) in posted { listed == id }
    }

    posted.push((row.key().1, row.value()))
  }

  deployed = state.deployments.all().under(name).values().map<Text>(deployment => deployment.commit)
  History(posted, deployed)
}

fn load_pairs(state: State, name: Str, history: History) -> List<Pair> {
  claim has_pairs(result, history, state, name) and are_posted(result, history)

  var pairs = List<Pair>()
  for row in state.pairs.all().under(name) {
    invariant are_posted(pairs, history) and are_stored(pairs, history, state, name)
    invariant every commit: Text {
      every original: Text {
        state.pairs.row((name, commit, original)) is none
          or _rest.rows_left().has((name, commit, original))
          or lists_pair(pairs, history, commit, original)
      }
    }

    (_, commit, original) = row.key()
    pairs.push(Pair {
      commit: history.number_of_posted(commit),
      original: history.number_of_posted(original),
    })
  }

  pairs
}

fn load_deployments(state: State, name: Str, history: History) -> List<Deployment> {
  claim has_deployments(result, history, state, name)

  rows = state.deployments.all().under(name).to_list()
  var deployments = rows.map((((_, id), stored)) => Deployment {
    id,
    environment: stored.environment,
    head: history.number_of(stored.commit) else panic("the history has each deployed commit"),
    status: stored.status,
    finished_at: stored.finished_at,
  })

  prove deployments.all_distinct(deployment => deployment.id)
  prove every deployment in deployments {
    state.deployments.row((name, deployment.id)) is some(stored)
      and deployment.stands_for(stored, history)
  }

  prove every id: Text {
    state.deployments.row((name, id)) is none
      or any deployment in deployments { deployment.id == id }
  }

  deployments.sort_by(deployment => (deployment.finished_at, deployment.id[..]))
  deployments
}

spec fn points_into(positions: Map<Text, Size>, deployments: [Deployment]) -> Bool {
  every id, position in positions {
    position < deployments.size and deployments[position].id == id
  }
}

fn positions_by_id(deployments: [Deployment]) -> Map<Text, Size> {
  claim points_into(result, deployments)

  var positions = Map<Text, Size>()
  for position, deployment in deployments { positions[deployment.id] = position }
  positions
}

fn load_rollbacks(
  state: State,
  name: Str,
  deployments: [Deployment],
  positions: Map<Text, Size>,
) -> List<Rollback> {
  proved require points_into(positions, deployments)

  claim has_rollbacks(result, deployments, state, name)

  var rollbacks = state.rollbacks.all().under(name).to_list().map((((_, id), stored)) => Rollback {
    id,
    environment: deployments[positions[stored.deployment]].environment,
    undone: positions[stored.deployment],
    restored: positions[stored.restores],
    finished_at: stored.finished_at,
  })

  prove rollbacks.all_distinct(rollback => rollback.id)
  prove every rollback in rollbacks {
    state.rollbacks.row((name, rollback.id)) is some(stored)
      and rollback.stands_for(stored, deployments)
  }

  prove every id: Text {
    state.rollbacks.row((name, id)) is none or any rollback in rollbacks { rollback.id == id }
  }

  rollbacks.sort_by(rollback => (rollback.finished_at, rollback.id[..]))
  rollbacks
}

fn load_incidents(
  state: State,
  name: Str,
  deployments: [Deployment],
  positions: Map<Text, Size>,
) -> List<Incident> {
  proved require points_into(positions, deployments)

  claim has_incidents(result, deployments, state, name)

  state.incidents.all().under(name).to_list().map((((_, id), stored)) => Incident {
    id,
    cause: stored.deployment.map(deployment => positions[deployment]),
    started_at: stored.started_at,
    resolved_at: stored.resolved_at,
  })
}
