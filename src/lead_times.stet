// How long a change took to reach customers, and where it spent that time.
import ./arrivals { carries }
import ./history { Change }
import ./pipeline { Pipeline }

pub type LeadTime =
  | measured(Delivery)
  | pending   // It has never been in production.
  | unknown   // A missing commit may have carried it.
  | misdated  // It's dated after the deployment that carried it.

// `deployment` is a position in the ledger.
pub data Delivery { deployment: Size, finished_at: Moment, lead_time: Duration }

pub fn of_change(pipeline: Pipeline, change: Change) -> LeadTime {
  // It ends at a successful production deployment that contains the change.
  claim if result is :measured(delivery) {
    pipeline.ledger.attempts.get(delivery.deployment) is some(first)
      and carries(pipeline.ledger, first, pipeline.ledger.project.production, change.number)
      and delivery.finished_at == first.finished_at
      and delivery.lead_time.micros() == first.finished_at.micros() - change.committed_at.micros()
  }

  // It's never negative, and doesn't run on once customers have had the change.
  claim if result is :measured(delivery) { delivery.lead_time >= 0s }
  claim every attempt in pipeline.ledger.attempts {
    if carries(pipeline.ledger, attempt, pipeline.ledger.project.production, change.number) {
      match result {
        :measured(delivery) => delivery.finished_at <= attempt.finished_at
        :pending => false
        :unknown | :misdated => true
      }
    }
  }

  match pipeline.production.arrivals.of(change.number) {
    :not_yet => :pending
    :unknown => :unknown
    :by(deployment) => {
      finished_at = pipeline.ledger.attempts[deployment].finished_at
      if finished_at < change.committed_at { return :misdated }
      :measured(Delivery { deployment, finished_at, lead_time: finished_at - change.committed_at })
    }
  }
}

// Returns how long a delivered change waited for each environment, with production last, or none if
// it's unknown when it reached one of them.
pub fn waits_of(pipeline: Pipeline, change: Change, delivery: Delivery) -> List<Duration?>? {
  // No part of the lead time is lost, or counted for two stages.
  claim if result is some(waits) {
    waits.sum(wait => micros_of(wait))
        == delivery.finished_at.micros() - change.committed_at.micros()
      and every wait in waits { micros_of(wait) >= 0 }
  }

  var reached_at = List<Moment?>()
  for stage in pipeline.stages {
    match stage.arrivals.of(change.number) {
      :not_yet => reached_at.push(none)
      :unknown => return none
      :by(deployment) => reached_at.push(pipeline.ledger.attempts[deployment].finished_at)
    }
  }

  split_by_stage(change.committed_at, reached_at, delivery.finished_at)
}

// Divides a lead time among the stages and production. Each wait starts where the one before ended.
// It's none for a stage that the change skipped, or reached out of turn, as when a hotfix gets to
// staging after it's live.
fn split_by_stage(committed_at: Moment, reached_at: [Moment?], live_at: Moment) -> List<Duration?> {
  require committed_at <= live_at

  claim result.size == reached_at.size + 1
  claim result.sum(wait => micros_of(wait)) == live_at.micros() - committed_at.micros()
  claim every wait in result { micros_of(wait) >= 0 }

  var waits = List<Duration?>(), ready_at = committed_at
  for reached in reached_at {
    if reached is some(time) and ready_at <= time <= live_at {
      waits.push(time - ready_at)
      ready_at = time
    } else {
      waits.push(none)
    }
  }

  waits.push(live_at - ready_at)
  waits
}

spec fn micros_of(wait: Duration?) -> Int {
  if wait is some(length) { length.micros() } else { 0 }
}
