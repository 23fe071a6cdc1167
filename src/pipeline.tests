import ./facts { Commit, Deployment, Id, Project, Rollback }
import ./model { Made, World, random_world }
import ./scene { at }
import ./state { State }

fn pipeline_of(world: World) -> Pipeline {
  var state = State {}
  state.projects.insert("shop", Project { stages: ["staging"], production: "production" })
  for commit in world.commits.filter(it => it.is_posted) {
    parents = commit.parents.map<Id>(parent => parent)
    row = Commit { parents, committed_at: at(commit.at), title: "" }
    state.commits.insert(("shop", commit.id), row)
  }

  for it in world.deployments {
    state.deployments.insert(("shop", it.id), Deployment {
      environment: it.environment,
      commit: it.head,
      status: if it.is_success { :succeeded } else { :failed },
      finished_at: at(it.at),
    })
  }

  for it in world.rollbacks {
    row = Rollback { deployment: it.deployment, restores: it.restored.id, finished_at: at(it.at) }
    state.rollbacks.insert(("shop", it.id), row)
  }

  Pipeline(Ledger(state, "shop"))
}

// Returns a commit's delivery and its status, in the model's words.
fn answers(pipeline: Pipeline, environment: Environment, commit: Made) -> (Text, Text) {
  number = pipeline.ledger.history.number_of(commit.id) else panic("it was posted")
  delivery: Text = match environment.arrivals.of(number) {
    :by(position) => pipeline.ledger.attempts[position].id
    :not_yet => "pending"
    :unknown => "unknown"
  }

  (delivery, environment.presence[number].name)
}

test "deliveries and the waiting list agree with the model" {
  for seed in 0..500 {
    world = random_world(seed, 30)
    pipeline = pipeline_of(world)
    posted = world.commits.filter(it => it.is_posted)
    for environment in [pipeline.stages[0], pipeline.production] {
      for commit in posted {
        expect answers(pipeline, environment, commit)
          == (world.delivery(environment.name, commit), world.status(environment.name, commit))
      }
    }

    not_live = posted.filter(commit => world.status("production", commit) != "live")
    expect pipeline.waiting_list().map<Text>(it => pipeline.ledger.history.ids[it.number])
      == not_live.sorted_by(it => (it.at, it.id[..])).map<Text>(it => it.id)
  }
}

// This doesn't rest on the rule for what's unknown, which the model shares with the service.
test "an answer that isn't unknown stays the same when the missing commits are posted" {
  var known = 0, unknown = 0
  for seed in 0..500 {
    world = random_world(seed, 60)
    (partial, whole) = (pipeline_of(world), pipeline_of(world.with_all_posted()))
    for commit in world.commits.filter(it => it.is_posted) {
      (delivery, status) = answers(partial, partial.production, commit)
      (true_delivery, true_status) = answers(whole, whole.production, commit)
      expect true_delivery != "unknown" and true_status != "unknown"
      expect delivery == "unknown" or delivery == true_delivery
      expect status == "unknown" or status == true_status
      if delivery == "unknown" { unknown += 1 } else { known += 1 }
    }
  }

  expect known > 1_000 and unknown > 1_000
}
