// All that's known about one project, in the order that it happened. A read builds this afresh, so
// it doesn't matter in which order the records came.
import ./facts { Commit, Project, Status }
import ./history { History }
import ./state { State }

// A deployment. `head` is the number of its commit.
pub data Attempt { id: Text, environment: Text, head: Size, status: Status, finished_at: Moment }

pub fn Attempt.succeeded_in(self, environment: Str) -> Bool {
  @status is :succeeded and @environment == environment
}

pub type Ledger {
  pub readonly project: Project,
  pub readonly history: History,

  // By time, and then by id. Other modules refer to a deployment by its position here.
  pub readonly attempts: List<Attempt>,
}
  claim every later in 0..@attempts.size {
    every earlier in 0..later {
      @attempts[earlier].finished_at <= @attempts[later].finished_at
    }
  }

pub fn Ledger.new(state: State, name: Str) -> Ledger {
  project = state.project(name)
  var posted = Map<Text, Commit>()
  for row in state.commits.all().under(name) { posted[row.key().1] = row.value() }

  deployments = state.deployments.all().under(name).to_list()
  history = History(posted, deployments.map<Text>(((_, deployment)) => deployment.commit))
  var attempts = deployments.map((((_, id), deployment)) => Attempt {
    id,
    environment: deployment.environment,
    head: history.number_of(deployment.commit) else panic("the history has each deployed commit"),
    status: deployment.status,
    finished_at: deployment.finished_at,
  })

  // The rows came in the order of their ids, which the sort keeps for ties.
  attempts.sort_by(attempt => attempt.finished_at)
  Ledger { project, history, attempts }
}
