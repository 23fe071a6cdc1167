// What it means for a ledger to be loaded rightly, and what follows from that. None of this runs.
part of ledger

// The ledger has each of the project's stored records once, as it was posted, and nothing else.
pub spec fn Ledger.is_loaded_from(self, state: State, name: Str) -> Bool {
  state.projects.row(name) == some(@project)
    and every id: Text { @history.posted_as(id) == state.commits.row((name, id)) }
    and has_pairs(@lineage.pairs, @history, state, name)
    and every commit, id in @history.ids { @is_marked[commit] == marks.is_marked(state, name, id) }
    and has_deployments(@deployments, @history, state, name)
    and has_rollbacks(@rollbacks, @deployments, state, name)
    and has_incidents(@incidents, @deployments, state, name)
}

pub spec fn has_pairs(pairs: [Pair], history: History, state: State, name: Str) -> Bool {
  are_stored(pairs, history, state, name) and every commit: Text {
    every original: Text {
      state.pairs.row((name, commit, original)) is none
        or lists_pair(pairs, history, commit, original)
    }
  }
}

pub spec fn are_stored(pairs: [Pair], history: History, state: State, name: Str) -> Bool {
  every pair in pairs {
    pair.commit < history.ids.size
      and pair.original < history.ids.size
      and state.pairs.row((name, history.ids[pair.commit], history.ids[pair.original])) is not none
  }
}

pub spec fn lists_pair(pairs: [Pair], history: History, commit: Str, original: Str) -> Bool {
  any pair in pairs {
    history.ids.get(pair.commit) is some(id)
      and id == commit
      and history.ids.get(pair.original) is some(other)
      and other == original
  }
}

pub spec fn has_deployments(
  deployments: [Deployment],
  history: History,
  state: State,
  name: Str,
) -> Bool {
  every deployment in deployments {
    state.deployments.row((name, deployment.id)) is some(stored)
      and deployment.stands_for(stored, history)
  }
    and every id: Text {
      state.deployments.row((name, id)) is none
        or any deployment in deployments { deployment.id == id }
    }
    and deployments.all_distinct(deployment => deployment.id)
    and every later in 0..deployments.size {
      every earlier in 0..later {
        deployments[earlier].finished_at < deployments[later].finished_at
          or (deployments[earlier].finished_at == deployments[later].finished_at
            and deployments[earlier].id <= deployments[later].id)
      }
    }
}

pub spec fn Deployment.stands_for(self, stored: facts.Deployment, history: History) -> Bool {
  @environment == stored.environment
    and @status == stored.status
    and @finished_at == stored.finished_at
    and @head < history.ids.size
    and history.ids[@head] == stored.commit
}

pub spec fn has_rollbacks(
  rollbacks: [Rollback],
  deployments: [Deployment],
  state: State,
  name: Str,
) -> Bool {
  every rollback in rollbacks {
    state.rollbacks.row((name, rollback.id)) is some(stored)
      and rollback.stands_for(stored, deployments)
  }
    and every id: Text {
      state.rollbacks.row((name, id)) is none or any rollback in rollbacks { rollback.id == id }
    }
    and rollbacks.all_distinct(rollback => rollback.id)
    and every later in 0..rollbacks.size {
      every earlier in 0..later {
        rollbacks[earlier].finished_at < rollbacks[later].finished_at
          or (rollbacks[earlier].finished_at == rollbacks[later].finished_at
            and rollbacks[earlier].id <= rollbacks[later].id)
      }
    }
}

pub spec fn Rollback.stands_for(self, stored: facts.Rollback, deployments: [Deployment]) -> Bool {
  @undone < deployments.size
    and @restored < deployments.size
    and deployments[@undone].id == stored.deployment
    and deployments[@restored].id == stored.restores
    and @environment == deployments[@undone].environment
    and @finished_at == stored.finished_at
}

pub spec fn has_incidents(
  incidents: [Incident],
  deployments: [Deployment],
  state: State,
  name: Str,
) -> Bool {
  every incident in incidents {
    state.incidents.row((name, incident.id)) is some(stored)
      and incident.stands_for(stored, deployments)
  }
    and every id: Text {
      state.incidents.row((name, id)) is none or any incident in incidents { incident.id == id }
    }
    and incidents.all_distinct(incident => incident.id)
}

pub spec fn Incident.stands_for(self, stored: facts.Incident, deployments: [Deployment]) -> Bool {
  @started_at == stored.started_at and @resolved_at == stored.resolved_at and match @cause {
    some(cause) =>
      cause < deployments.size and stored.deployment is some(id) and deployments[cause].id == id
    none => stored.deployment is none
  }
}

// This is one of the store's rules.
pub spec fn restores_successes(ledger: Ledger) -> Bool {
  every rollback in ledger.rollbacks {
    ledger.deployments.get(rollback.restored) is some(restored)
      and restored.status is :succeeded
      and restored.environment == rollback.environment
  }
}

pub proof fn rollbacks_restore_successes(ledger: Ledger, state: State, name: Str) {
  require state.is_valid(), ledger.is_loaded_from(state, name)

  claim restores_successes(ledger)
}

// So no figure is worked out from one.
pub proof fn withdrawn_are_left_out(ledger: Ledger, state: State, name: Str) {
  require state.is_valid(), ledger.is_loaded_from(state, name)

  claim every deployment in ledger.deployments {
    state.withdrawn.row((name, deployment.id)) is none
  }
}
