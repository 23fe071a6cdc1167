import json
import ./answers
import ./change_view { ChangeView }
import ./contents { Contents }
import ./model
import ./worlds { Made, World, random_world }

// Returns a commit's delivery and its status, in the model's words.
pub fn answers_of(pipeline: Pipeline, environment: Environment, commit: Made) -> (Text, Text) {
  number = pipeline.ledger.history.number_of(commit.id) else panic("it was posted")
  delivery: Text = match environment.arrivals.of(number) {
    :by(position) => pipeline.ledger.deployments[position].id
    :not_yet => "pending"
    :unknown => "unknown"
  }

  (delivery, environment.presence[number].name)
}

pub fn view(pipeline: Pipeline, commit: Made) -> ChangeView {
  ChangeView(pipeline, pipeline.ledger.history.number_of(commit.id) else panic("it was posted"))
}

test "deliveries and the waiting list agree with the model" {
  has_rework = each(false, true)
  for seed in 0..500 {
    world = random_world(seed, 30, has_rework)
    pipeline = world.pipeline()
    changes = world.changes()
    for environment in pipeline.stages + [pipeline.production] {
      for commit in changes {
        expect answers_of(pipeline, environment, commit)
          == (
            model.delivery(world, environment.name, commit),
            model.status(world, environment.name, commit),
          )
      }
    }

    not_live = changes.filter(commit => model.standing(world, commit) is "waiting" | "unknown")
    expect pipeline.waiting_list().map<Text>(it => pipeline.ledger.history.ids[it.number])
      == not_live.sorted_by(it => (it.at, it.id[..])).map<Text>(it => it.id)
  }
}

test "each change and each deployment is shown as the model says" {
  has_rework = each(false, true)
  for seed in 0..300 {
    world = random_world(seed, 40, has_rework)
    pipeline = world.pipeline()
    for commit in world.changes() {
      expect json.encode(view(pipeline, commit)) == answers.change(world, commit)
    }

    for position, deployment in world.deployments {
      expect json.encode(Contents(pipeline.ledger, position)) == answers.contents(world, deployment)
    }
  }
}

// This doesn't use the model.
test "no deployment after a change's first moves its lead time" {
  var count = 0
  for seed in 0..300 {
    world = random_world(seed, 60, has_rework: true)
    earlier = world.deployments[..world.deployments.size / 2]
    before = World { ..world, deployments: earlier, rollbacks: [], incidents: [] }.pipeline()
    after = world.pipeline()
    for commit in world.changes() {
      :measured(was) = view(before, commit).lead_time else continue
      :measured(now) = view(after, commit).lead_time else panic("a lead time was taken back")
      expect now.deployment == was.deployment and now.seconds == was.seconds
      count += 1
    }
  }

  expect count > 300
}
