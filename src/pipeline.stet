// Where each of a project's changes has been, and where it is now.
import ./arrivals { Arrivals, are_first_carriers }
import ./history { Change }
import ./ledger { Ledger }
import ./presence { Presence }

// `presence` is by commit.
pub data Environment { name: Text, arrivals: Arrivals, presence: List<Presence> }

fn Environment.new(ledger: Ledger, name: Str) -> Environment {
  arrivals = Arrivals(ledger, name)
  Environment { name, presence: presence.of_commits(ledger, name, arrivals.gaps), arrivals }
}

pub type Pipeline {
  pub readonly ledger: Ledger,
  pub readonly stages: List<Environment>,
  pub readonly production: Environment,
}
  claim are_first_carriers(@ledger, @ledger.project.production, @production.arrivals.carriers)

pub fn Pipeline.new(take ledger: Ledger) -> Pipeline {
  stages = ledger.project.stages.map(name => Environment(ledger, name))
  production = Environment(ledger, ledger.project.production)
  Pipeline { ledger, stages, production }
}

// The changes that production isn't known to be running, oldest first.
pub fn Pipeline.waiting_list(self) -> List<Change> {
  @ledger.history.changes_where(commit => @production.presence[commit] is not :live)
}
