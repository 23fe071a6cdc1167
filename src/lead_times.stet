// How long a change took to reach customers, and where it spent that time.
import ./arrivals { carries, is_absent_before, may_have_come_unseen }
import ./ledger { Change, Ledger }
import ./pipeline { Environment, Pipeline }

pub type LeadTime =
  | measured(Delivery)
  | pending   // It has never been in production.
  | unknown   // A missing commit may have carried it.
  | misdated  // It's dated after the deployment that carried it.

// `deployment` is a position in the ledger.
pub data Delivery { deployment: Size, finished_at: Moment, lead_time: Duration }

pub spec fn is_delivered(ledger: Ledger, commit: Int) -> Bool {
  any deployment in ledger.deployments {
    carries(ledger, deployment, ledger.project.production, commit)
  }
}

pub spec fn is_delivered_before(ledger: Ledger, commit: Int, time: Moment) -> Bool {
  any deployment in ledger.deployments {
    carries(ledger, deployment, ledger.project.production, commit) and deployment.finished_at < time
  }
}

pub fn of_change(pipeline: Pipeline, change: Change) -> LeadTime {
  // It ends at the first successful production deployment that contains the change.
  claim if result is :measured(delivery) {
    pipeline.ledger.deployments.get(delivery.deployment) is some(first)
      and carries(pipeline.ledger, first, pipeline.ledger.project.production, change.number)
      and is_absent_before(
        pipeline.ledger, pipeline.ledger.project.production, change.number, delivery.deployment,
      )
      and delivery.finished_at == first.finished_at
      and delivery.lead_time.micros() == first.finished_at.micros() - change.committed_at.micros()
  }

  // It's never negative, and doesn't run on once customers have had the change.
  claim if result is :measured(delivery) { delivery.lead_time >= 0s }
  claim every deployment in pipeline.ledger.deployments {
    if carries(pipeline.ledger, deployment, pipeline.ledger.project.production, change.number) {
      match result {
        :measured(delivery) => delivery.finished_at <= deployment.finished_at
        :pending => false
        :unknown | :misdated => true
      }
    }
  }

  // It's unknown just if a missing commit may have got it there sooner, so never if none is
  // missing.
  claim (result is :unknown)
    == may_have_come_unseen(pipeline.ledger, pipeline.ledger.project.production, change.number)
  claim if pipeline.ledger.history.is_complete() { result is not :unknown }

  // Otherwise it's misdated just if it's dated after a deployment that delivered it.
  claim (result is :misdated)
    == (result is not :unknown
      and is_delivered_before(pipeline.ledger, change.number, change.committed_at))

  // So with every commit posted, a delivered change whose date is possible is always measured.
  claim if pipeline.ledger.history.is_complete()
      and not is_delivered_before(pipeline.ledger, change.number, change.committed_at) {
    if is_delivered(pipeline.ledger, change.number) {
      result is :measured(_)
    } else {
      result is :pending
    }
  }

  match pipeline.production.arrivals.of(change.number) {
    :not_yet => :pending
    :unknown => :unknown
    :by(deployment) => {
      finished_at = pipeline.ledger.deployments[deployment].finished_at
      if finished_at < change.committed_at { return :misdated }
      :measured(Delivery { deployment, finished_at, lead_time: finished_at - change.committed_at })
    }
  }
}

// Returns how long a delivered change waited for each environment, with production last, or none if
// it's unknown when it reached one of them.
pub fn waits_of(pipeline: Pipeline, change: Change, delivery: Delivery) -> List<Duration?>? {
  // No part of the lead time is lost, or counted for two stages.
  claim if result is some(waits) {
    waits.sum(wait => micros_of(wait))
        == delivery.finished_at.micros() - change.committed_at.micros()
      and every wait in waits { micros_of(wait) >= 0 }
  }

  // It's split unless a missing commit may have got it to a stage sooner.
  claim (result is none) == any name in pipeline.ledger.project.stages {
    may_have_come_unseen(pipeline.ledger, name, change.number)
  }

  claim if result is some(waits) {
    is_split(
      change.committed_at,
      arrival_times(pipeline, change.number),
      delivery.finished_at,
      waits,
    )
  }

  if pipeline.stages.any(stage => stage.arrivals.of(change.number) is :unknown) { return none }
  reached_at = pipeline.stages.map(stage => {
    stage.arrivals.carriers[change.number].map(
      first => pipeline.ledger.deployments[first].finished_at
    )
  })

  split_by_stage(change.committed_at, reached_at, delivery.finished_at)
}

// When a commit is first known to have reached each stage.
pub spec fn arrival_times(pipeline: Pipeline, commit: Int) -> [Moment?] {
  pipeline.stages.map(stage => arrival_time(pipeline.ledger, stage, commit))
}

pub spec fn arrival_time(ledger: Ledger, environment: Environment, commit: Int) -> Moment? {
  carrier = try environment.arrivals.carriers.get(commit)
  ledger.deployments.get(try carrier)?.finished_at
}

// Each stage's wait ends when the change reached it, and production's when it was delivered.
pub spec fn is_split(
  committed_at: Moment,
  reached_at: [Moment?],
  live_at: Moment,
  waits: [Duration?],
) -> Bool {
  waits.size == reached_at.size + 1
    and every at in 0..reached_at.size {
      is_wait(
        ready_after(committed_at, reached_at, live_at, at),
        reached_at[at],
        live_at,
        waits[at],
      )
    }
    and is_wait(
      ready_after(committed_at, reached_at, live_at, reached_at.size),
      live_at,
      live_at,
      waits[reached_at.size],
    )
}

pub spec fn is_wait(
  ready_at: Moment,
  reached_at: Moment?,
  live_at: Moment,
  wait: Duration?,
) -> Bool {
  if reached_at is some(time) and ready_at <= time <= live_at {
    wait is some(length) and length.micros() == time.micros() - ready_at.micros()
  } else {
    wait is none
  }
}

// When it reached the last of the first `count` stages that it didn't skip.
pub spec fn ready_after(
  committed_at: Moment,
  reached_at: [Moment?],
  live_at: Moment,
  count: Int,
) -> Moment {
  decreases count

  if not 0 < count <= reached_at.size { return committed_at }
  ready_at = ready_after(committed_at, reached_at, live_at, count - 1)
  if reached_at[count - 1] is some(time) and ready_at <= time <= live_at { time } else { ready_at }
}

// Divides a lead time among the stages and production. Each wait starts where the one before ended.
// It's none for a stage that the change skipped, or reached out of turn, as when a hotfix gets to
// staging after it's live.
fn split_by_stage(committed_at: Moment, reached_at: [Moment?], live_at: Moment) -> List<Duration?> {
  require committed_at <= live_at

  claim is_split(committed_at, reached_at, live_at, result)
  claim result.sum(wait => micros_of(wait)) == live_at.micros() - committed_at.micros()
  claim every wait in result { micros_of(wait) >= 0 }

  var waits = List<Duration?>(), ready_at = committed_at
  for done, reached in reached_at {
    invariant waits.size == done
      and ready_at == ready_after(committed_at, reached_at, live_at, done)
    invariant every at in 0..done {
      is_wait(
        ready_after(committed_at, reached_at, live_at, at),
        reached_at[at],
        live_at,
        waits[at],
      )
    }

    if reached is some(time) and ready_at <= time <= live_at {
      waits.push(time - ready_at)
      ready_at = time
    } else {
      waits.push(none)
    }
  }

  waits.push(live_at - ready_at)
  waits
}

spec fn micros_of(wait: Duration?) -> Int {
  if wait is some(length) { length.micros() } else { 0 }
}
