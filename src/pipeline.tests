import json
import ./answers
import ./change_view { ChangeView }
import ./contents { Contents }
import ./model
import ./worlds { Made, World, random_world }

// Returns a commit's delivery and its status, in the model's words.
fn answers_of(pipeline: Pipeline, environment: Environment, commit: Made) -> (Text, Text) {
  number = pipeline.ledger.history.number_of(commit.id) else panic("it was posted")
  delivery: Text = match environment.arrivals.of(number) {
    :by(position) => pipeline.ledger.attempts[position].id
    :not_yet => "pending"
    :unknown => "unknown"
  }

  (delivery, environment.presence[number].name)
}

test "deliveries and the waiting list agree with the model" {
  has_rework = each(false, true)
  for seed in 0..500 {
    world = random_world(seed, 30, has_rework)
    pipeline = world.pipeline()
    changes = world.changes()
    for environment in pipeline.stages + [pipeline.production] {
      for commit in changes {
        expect answers_of(pipeline, environment, commit)
          == (
            model.delivery(world, environment.name, commit),
            model.status(world, environment.name, commit),
          )
      }
    }

    not_live = changes.filter(commit => model.standing(world, commit) is "waiting" | "unknown")
    expect pipeline.waiting_list().map<Text>(it => pipeline.ledger.history.ids[it.number])
      == not_live.sorted_by(it => (it.at, it.id[..])).map<Text>(it => it.id)
  }
}

test "each change and each deployment is shown as the model says" {
  has_rework = each(false, true)
  for seed in 0..300 {
    world = random_world(seed, 40, has_rework)
    pipeline = world.pipeline()
    for commit in world.changes() {
      number = pipeline.ledger.history.number_of(commit.id) else panic("it was posted")
      expect json.encode(ChangeView(pipeline, number)) == answers.change(world, commit)
    }

    for position, deployment in world.deployments {
      expect json.encode(Contents(pipeline.ledger, position)) == answers.contents(world, deployment)
    }
  }
}

// This doesn't rest on the rule for what's unknown, which the model shares with the service.
test "an answer that isn't unknown stays the same when the missing commits are posted" {
  has_rework = each(false, true)
  var known = 0, unknown = 0
  for seed in 0..500 {
    world = random_world(seed, 60, has_rework)
    (partial, whole) = (world.pipeline(), world.with_all_posted().pipeline())
    for commit in world.changes() {
      (delivery, status) = answers_of(partial, partial.production, commit)
      (true_delivery, true_status) = answers_of(whole, whole.production, commit)
      expect true_delivery != "unknown" and true_status != "unknown"

      // A missing commit is taken not to hide one that's dated after it was deployed (NOTES.md).
      if model.is_misdated(world.with_all_posted(), "production", commit) { continue }
      if model.has_misdated_copy(world.with_all_posted(), "production", commit) { continue }
      expect delivery == "unknown" or delivery == true_delivery
      expect status == "unknown" or status == true_status
      if delivery == "unknown" { unknown += 1 } else { known += 1 }
    }
  }

  expect known > 1_000 and unknown > 1_000
}

fn view(pipeline: Pipeline, commit: Made) -> ChangeView {
  ChangeView(pipeline, pipeline.ledger.history.number_of(commit.id) else panic("it was posted"))
}

// These two don't use the model either.
test "no deployment after a change's first moves its lead time" {
  var count = 0
  for seed in 0..300 {
    world = random_world(seed, 60, has_rework: true)
    earlier = world.deployments[..world.deployments.size / 2]
    before = World { ..world, deployments: earlier, rollbacks: [], incidents: [] }.pipeline()
    after = world.pipeline()
    for commit in world.changes() {
      :measured(was) = view(before, commit).lead_time else continue
      :measured(now) = view(after, commit).lead_time else panic("a lead time was taken back")
      expect now.deployment == was.deployment and now.seconds == was.seconds
      count += 1
    }
  }

  expect count > 300
}

test "a change that's abandoned was never in production, whatever the missing commits hold" {
  var count = 0
  for seed in 0..600 by 2 {  // With an even seed, no commit is misdated.
    world = random_world(seed, 60, has_rework: true)
    shown = world.pipeline()
    truth = World { ..world.with_all_posted(), marks: [] }.pipeline()
    for commit in world.changes() {
      if view(shown, commit).status is not :abandoned { continue }
      real = view(truth, commit)
      expect real.status is :waiting and real.lead_time is :pending and real.was_removed == false
      count += 1
    }
  }

  expect count > 100
}
