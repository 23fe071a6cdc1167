// The figures for one project over a period of time.
import json { Json }
import ./failures
import ./history { Change }
import ./lead_times
import ./ledger { Ledger }
import ./period { Period }
import ./pipeline { Pipeline }
import ./releases { Releases }
import ./summary { Summary }

pub data Report {
  lead_time: LeadTimes,
  stages: List<Stage>,
  releases: Releases,
  recovery: Recovery,
  not_live: NotLive,
}

pub Report is Json

// `stages_unknown` counts the measured changes that couldn't be split by stage.
pub data LeadTimes { measured: Summary, unknown: Size, misdated: Size, stages_unknown: Size }

pub data Stage { environment: Text, wait: Summary, skipped: Size }
pub data Recovery { recovered: Summary, ongoing: Size }

// This is as things stand, whatever the period.
pub data NotLive { waiting: Size, unknown: Size, oldest_waiting_since: Moment? }
pub NotLive is Json { writes_null = true }

pub fn Report.new(pipeline: Pipeline, period: Period) -> Report {
  changes = pipeline.ledger.history.changes_where(_ => true)
  var lengths = List<Duration>(), splits = List<List<Duration?>>(), unknown = 0, misdated = 0
  for change in changes {
    if not period.has(counted_at(pipeline, change)) { continue }
    match lead_times.of_change(pipeline, change) {
      :pending => {}
      :unknown => unknown += 1
      :misdated => misdated += 1
      :measured(delivery) => {
        lengths.push(delivery.lead_time)
        if lead_times.waits_of(pipeline, change, delivery) is some(waits) { splits.push(waits) }
      }
    }
  }

  stages_unknown = lengths.size - splits.size
  Report {
    lead_time: LeadTimes { measured: Summary(lengths), unknown, misdated, stages_unknown },
    stages: stages_of(pipeline.ledger, splits),
    releases: releases.in_period(pipeline.ledger, period),
    recovery: recovery_in(pipeline.ledger, period),
    not_live: not_live(pipeline),
  }
}

// The one time that decides which period a change is counted in. That's when it's first known to
// have been delivered, or else when it was committed.
fn counted_at(pipeline: Pipeline, change: Change) -> Moment {
  carrier = pipeline.production.arrivals.carriers[change.number] else return change.committed_at
  pipeline.ledger.attempts[carrier].finished_at
}

// `splits` has each change's waits, in the order of the project's environments.
fn stages_of(ledger: Ledger, splits: [List<Duration?>]) -> List<Stage> {
  names = ledger.project.environments()
  List.filled_by(names.size, at => {
    waits = splits.filter_map(split => split[at])
    Stage { environment: names[at], wait: Summary(waits), skipped: splits.size - waits.size }
  })
}

fn recovery_in(ledger: Ledger, period: Period) -> Recovery {
  found = failures.in_period(ledger, period)
  lengths = found.filter_map(failure => failure.recovery_time())
  Recovery { recovered: Summary(lengths), ongoing: found.size - lengths.size }
}

fn not_live(pipeline: Pipeline) -> NotLive {
  listed = pipeline.waiting_list()
  waiting = listed.filter(change => pipeline.production.presence[change.number] is :waiting)
  NotLive {
    waiting: waiting.size,
    unknown: listed.size - waiting.size,
    oldest_waiting_since: waiting.first()?.committed_at,
  }
}
