// All that's known about one project, in the order that it happened. A read builds this afresh, so
// it doesn't matter in which order the records came.
import ./facts { Commit, Project, Status }
import ./history { History }
import ./state { State }

// A deployment. `head` is the number of its commit.
pub data Attempt { id: Text, environment: Text, head: Size, status: Status, finished_at: Moment }

pub fn Attempt.succeeded_in(self, environment: Str) -> Bool {
  @status is :succeeded and @environment == environment
}

// A rollback. `undone` and `restored` are deployments.
pub data Reversal { environment: Text, undone: Size, restored: Size, finished_at: Moment }

// An incident. `cause` is a deployment.
pub data Outage { id: Text, cause: Size?, started_at: Moment, resolved_at: Moment? }

// Deployments and rollbacks go by time, and then by id.
// A deployment is referred to by its position in `attempts`.
pub type Ledger {
  pub readonly project: Project,
  pub readonly history: History,
  pub readonly attempts: List<Attempt>,
  pub readonly reversals: List<Reversal>,
  pub readonly outages: List<Outage>,
}
  claim every later in 0..@attempts.size {
    every earlier in 0..later {
      @attempts[earlier].finished_at <= @attempts[later].finished_at
    }
  }
  claim every later in 0..@reversals.size {
    every earlier in 0..later {
      @reversals[earlier].finished_at <= @reversals[later].finished_at
    }
  }

pub fn Ledger.new(state: State, name: Str) -> Ledger {
  project = state.project(name)
  posted = state.commits.all().under(name).map<(Text, Commit)>(row => (row.key().1, row.value()))
  deployments = state.deployments.all().under(name).to_list()
  history = History(posted, deployments.map<Text>(((_, deployment)) => deployment.commit))
  var attempts = deployments.map((((_, id), deployment)) => Attempt {
    id,
    environment: deployment.environment,
    head: history.number_of(deployment.commit) else panic("the history has each deployed commit"),
    status: deployment.status,
    finished_at: deployment.finished_at,
  })

  // The rows came in the order of their ids, which the sort keeps for ties.
  attempts.sort_by(attempt => attempt.finished_at)

  var positions = Map<Text, Size>()
  for position, attempt in attempts { positions[attempt.id] = position }

  var reversals = state.rollbacks.all().under(name).values().map(rollback => Reversal {
    environment: attempts[positions[rollback.deployment]].environment,
    undone: positions[rollback.deployment],
    restored: positions[rollback.restores],
    finished_at: rollback.finished_at,
  })

  reversals.sort_by(reversal => reversal.finished_at)

  outages = state.incidents.all().under(name).to_list().map((((_, id), incident)) => Outage {
    id,
    cause: incident.deployment.map(deployment => positions[deployment]),
    started_at: incident.started_at,
    resolved_at: incident.resolved_at,
  })

  Ledger { project, history, attempts, reversals, outages }
}
