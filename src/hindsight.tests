// We're never given a guess: what's shown while commits are missing is still shown once they're
// posted. These tests don't rest on the rule for what's unknown, which the model shares.
import json
import ./contents { Contents }
import ./model
import ./period { Period }
import ./pipeline { answers_of, view }
import ./report { Report }
import ./scene { at }
import ./worlds { World, environments, random_world }

// A missing commit is taken not to hide one that's dated after it was deployed (NOTES.md).
fn misdated_in(world: World, environment: Str) -> List<Text> {
  whole = world.with_all_posted()
  misdated = world.changes().filter(it => {
    model.is_misdated(whole, environment, it) or model.has_misdated_copy(whole, environment, it)
  })

  misdated.map<Text>(it => it.id)
}

test "an answer that isn't unknown stays the same when the missing commits are posted" {
  has_rework = each(false, true)
  var known = 0, unknown = 0
  for seed in 0..500 {
    world = random_world(seed, 60, has_rework)
    (partial, whole) = (world.pipeline(), world.with_all_posted().pipeline())
    for commit in world.changes() {
      (delivery, status) = answers_of(partial, partial.production, commit)
      (true_delivery, true_status) = answers_of(whole, whole.production, commit)
      expect true_delivery != "unknown" and true_status != "unknown"

      // A missing commit is taken not to hide one that's dated after it was deployed (NOTES.md).
      if model.is_misdated(world.with_all_posted(), "production", commit) { continue }
      if model.has_misdated_copy(world.with_all_posted(), "production", commit) { continue }
      expect delivery == "unknown" or delivery == true_delivery
      expect status == "unknown" or status == true_status
      if delivery == "unknown" { unknown += 1 } else { known += 1 }
    }
  }

  expect known > 1_000 and unknown > 1_000
}

test "what's shown of a change stays the same when the missing commits are posted" {
  has_rework = each(false, true)
  var splits = 0, unknown_splits = 0, removed = 0
  for seed in 0..500 {
    world = random_world(seed, 60, has_rework)
    (partial, whole) = (world.pipeline(), world.with_all_posted().pipeline())
    misdated = environments.map(environment => misdated_in(world, environment))
    for commit in world.changes() {
      (shown, truth) = (view(partial, commit), view(whole, commit))
      expect shown.live_in.all(environment => truth.live_in.has(environment))
      if misdated[2].has(commit.id) {
        expect truth.lead_time is :misdated
          or not model.is_misdated(world.with_all_posted(), "production", commit)
        continue
      }

      expect shown.status is :unknown or shown.status == truth.status
      expect shown.was_removed is none or shown.was_removed == truth.was_removed
      if shown.was_removed == true { removed += 1 }
      match shown.lead_time {
        :unknown => {}
        :pending | :misdated => expect shown.lead_time == truth.lead_time
        :measured(it) => {
          :measured(real) = truth.lead_time else panic("a measured lead time was taken back")
          expect it.deployment == real.deployment and it.seconds == real.seconds
          expect real.stages is not none
          if it.stages is none {
            unknown_splits += 1
          } else if not misdated.any(ids => ids.has(commit.id)) {
            expect it.stages == real.stages
            splits += 1
          }
        }
      }
    }
  }

  expect splits > 500 and unknown_splits > 500 and removed > 500
}

test "a change that's abandoned was never in production, whatever the missing commits hold" {
  var count = 0
  for seed in 0..600 by 2 {  // With an even seed, no commit is misdated.
    world = random_world(seed, 60, has_rework: true)
    shown = world.pipeline()
    truth = World { ..world.with_all_posted(), marks: [] }.pipeline()
    for commit in world.changes() {
      if view(shown, commit).status is not :abandoned { continue }
      real = view(truth, commit)
      expect real.status is :waiting and real.lead_time is :pending and real.was_removed == false
      count += 1
    }
  }

  expect count > 100
}

test "what a deployment introduced stays the same when the missing commits are posted" {
  has_rework = each(false, true)
  var known = 0, unknown = 0
  for seed in 0..300 {
    world = random_world(seed, 60, has_rework)
    (partial, whole) = (world.pipeline().ledger, world.with_all_posted().pipeline().ledger)
    for environment in environments {
      misdated = misdated_in(world, environment)
      for position, deployment in world.deployments {
        if deployment.environment != environment { continue }
        (shown, truth) = (Contents(partial, position), Contents(whole, position))
        expect truth.ancestry is :known
        listed = shown.introduced.filter(id => not misdated.has(id))
        if shown.ancestry is :known {
          expect truth.introduced.all(id => shown.introduced.has(id))
          expect listed == truth.introduced.filter(id => not misdated.has(id))
          known += listed.size
        } else {
          expect listed.all(id => truth.introduced.has(id))
          unknown += 1
        }
      }
    }
  }

  expect known > 1_000 and unknown > 1_000
}

fn admits_doubt(report: Report) -> Bool {
  reply = json.parse(json.encode(report))
  for count in reply.at("lead_time").entries() {
    if count.name.contains("unknown") and count.value.int() > 0 { return true }
  }

  false
}

test "a period's lead times with nothing unknown stay the same when the missing commits are posted" {
  has_rework = each(false, true)
  var known = 0, unknown = 0
  for seed in 0..600 by 2 {  // With an even seed, no commit is misdated.
    world = random_world(seed, 60, has_rework)
    (partial, whole) = (world.pipeline(), world.with_all_posted().pipeline())
    for from in 0..30 by 3 {
      period = Period(at(from), at(from + 1 + seed % 7))
      (shown, truth) = (Report(partial, period), Report(whole, period))
      expect not admits_doubt(truth)
      if admits_doubt(shown) {
        unknown += 1
      } else {
        expect shown.lead_time == truth.lead_time and shown.stages == truth.stages
        known += shown.lead_time.measured.count
      }
    }
  }

  expect known > 200 and unknown > 200
}
