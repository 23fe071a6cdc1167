// The figures for one project over a period of time.
import json { Json }
import ./arrivals { may_have_come_unseen }
import ./calendar { ShownTime }
import ./contents { is_fully_known }
import ./failures { Failure }
import ./lead_times { arrival_time, is_delivered, is_delivered_before }
import ./ledger { Change, Ledger }
import ./period { Period }
import ./pipeline { Pipeline }
import ./releases { Releases, is_release_in }
import ./summary { Summary }

pub data Report {
  lead_time: LeadTimes,
  stages: List<Stage>,
  releases: Releases,
  recovery: Recovery,
  not_live: NotLive,
}

pub Report is Json

pub data LeadTimes {
  measured: Summary,
  unknown: Size,
  misdated: Size,
  stages_unknown: Size,    // measured changes that couldn't be split by stage
  releases_unknown: Size,  // releases that may have delivered more than is measured
}

pub data Stage { environment: Text, wait: Summary, skipped: Size }
pub data Recovery { recovered: Summary, ongoing: Size }

// This is as things stand, whatever the period.
pub data NotLive { waiting: Size, unknown: Size, abandoned: Size, oldest_waiting_since: ShownTime? }
pub NotLive is Json { writes_null = true }

pub fn Report.new(pipeline: Pipeline, period: Period) -> Report {
  // Each change is counted once, under its own outcome, in its own period.
  claim result.lead_time.measured.count
    == count_of(pipeline, period, :split) + count_of(pipeline, period, :unsplit)
  claim result.lead_time.stages_unknown == count_of(pipeline, period, :unsplit)
  claim result.lead_time.unknown == count_of(pipeline, period, :unknown)
  claim result.lead_time.misdated == count_of(pipeline, period, :misdated)

  // What a release's missing commit hides may be counted in another period, or not be posted yet.
  claim result.lead_time.releases_unknown == unknown_releases(pipeline.ledger, period)

  // Each that's split either waited for a stage or skipped it.
  claim result.stages.size == pipeline.ledger.project.stages.size + 1
  claim every stage in result.stages {
    stage.wait.count + stage.skipped == count_of(pipeline, period, :split)
  }

  claim result.releases.are_counted(pipeline.ledger, period)
  claim result.recovery.counts(failures.of_project(pipeline.ledger), period)
  claim result.not_live.waiting + result.not_live.unknown == pipeline.waiting_list().size
  claim result.not_live.abandoned == pipeline.abandoned_list().size

  var lengths = List<Duration>(), splits = List<List<Duration?>>(), unknown = 0, misdated = 0
  for number, posted in pipeline.ledger.history.commits {
    invariant splits.size == count_below(pipeline, period, :split, number)
    invariant lengths.size == splits.size + count_below(pipeline, period, :unsplit, number)
    invariant unknown == count_below(pipeline, period, :unknown, number)
    invariant misdated == count_below(pipeline, period, :misdated, number)

    commit = posted else continue
    if pipeline.ledger.lineage.is_copy[number] { continue }
    change = Change { number, committed_at: commit.committed_at }
    if not period.has(counted_at(pipeline, change)) { continue }
    match lead_times.of_change(pipeline, change) {
      :pending => {}
      :unknown => unknown += 1
      :misdated => misdated += 1
      :measured(delivery) => {
        lengths.push(delivery.lead_time)
        if lead_times.waits_of(pipeline, change, delivery) is some(waits) { splits.push(waits) }
      }
    }
  }

  stages_unknown = lengths.size - splits.size
  releases_unknown = count_unknown_releases(pipeline, period)
  Report {
    lead_time: LeadTimes {
      measured: Summary(lengths),
      unknown,
      misdated,
      stages_unknown,
      releases_unknown,
    },
    stages: stages_of(pipeline.ledger, splits),
    releases: releases.in_period(pipeline.ledger, period),
    recovery: recovery_in(pipeline.ledger, period),
    not_live: not_live(pipeline),
  }
}

// What became of a change. One that's measured is `split` by stage, or else `unsplit`.
spec type Outcome = split | unsplit | pending | unknown | misdated

spec fn outcome_of(ledger: Ledger, commit: Int, date: Moment) -> Outcome {
  if may_have_come_unseen(ledger, ledger.project.production, commit) { return :unknown }
  if not is_delivered(ledger, commit) { return :pending }
  if is_delivered_before(ledger, commit, date) { return :misdated }
  if any stage in ledger.project.stages { may_have_come_unseen(ledger, stage, commit) } {
    :unsplit
  } else {
    :split
  }
}

spec fn is_counted(pipeline: Pipeline, period: Period, outcome: Outcome, commit: Int) -> Bool {
  pipeline.ledger.history.date_of(commit) is some(date)
    and not pipeline.ledger.is_copy(commit)
    and period.has(arrival_time(pipeline.ledger, pipeline.production, commit) else date)
    and outcome_of(pipeline.ledger, commit, date) == outcome
}

spec fn count_below(pipeline: Pipeline, period: Period, outcome: Outcome, end: Int) -> Int {
  range_list(0, end).count(commit => is_counted(pipeline, period, outcome, commit))
}

spec fn count_of(pipeline: Pipeline, period: Period, outcome: Outcome) -> Int {
  count_below(pipeline, period, outcome, pipeline.ledger.history.commits.size)
}

// Nothing is lost between two periods that meet, or counted in both.
pub proof fn periods_add_up(pipeline: Pipeline, whole: Period, earlier: Period, later: Period) {
  require whole.is_made_of(earlier, later)

  claim if Report(pipeline, whole) returns all
      and Report(pipeline, earlier) returns first
      and Report(pipeline, later) returns second {
    all.is_sum_of(first, second)
  }

  releases.periods_add_up(pipeline.ledger, whole, earlier, later)
  prove every has_ended: Bool {
    if failures.of_project(pipeline.ledger) returns all {
      all.count(it => is_listed(it, whole, has_ended))
        == all.count(it => is_listed(it, earlier, has_ended))
          + all.count(it => is_listed(it, later, has_ended))
    }
  }

  prove unknown_releases(pipeline.ledger, whole)
    == unknown_releases(pipeline.ledger, earlier) + unknown_releases(pipeline.ledger, later)
  prove every outcome: Outcome {
    count_of(pipeline, whole, outcome)
      == count_of(pipeline, earlier, outcome) + count_of(pipeline, later, outcome)
  }
}

spec fn Report.is_sum_of(self, a: Report, b: Report) -> Bool {
  @lead_time.measured.count == a.lead_time.measured.count + b.lead_time.measured.count
    and @lead_time.unknown == a.lead_time.unknown + b.lead_time.unknown
    and @lead_time.misdated == a.lead_time.misdated + b.lead_time.misdated
    and @lead_time.stages_unknown == a.lead_time.stages_unknown + b.lead_time.stages_unknown
    and @lead_time.releases_unknown == a.lead_time.releases_unknown + b.lead_time.releases_unknown
    and @releases.is_sum_of(a.releases, b.releases)
    and @recovery.recovered.count == a.recovery.recovered.count + b.recovery.recovered.count
    and @recovery.ongoing == a.recovery.ongoing + b.recovery.ongoing
}

// The one time that decides which period a change is counted in. That's when it's first known to
// have been delivered, or else when it was committed.
fn counted_at(pipeline: Pipeline, change: Change) -> Moment {
  carrier = pipeline.production.arrivals.carriers[change.number] else return change.committed_at
  pipeline.ledger.deployments[carrier].finished_at
}

spec fn unknown_releases(ledger: Ledger, period: Period) -> Int {
  range_list(0, ledger.deployments.size).count(at => {
    is_release_in(ledger, period, at) and not is_fully_known(ledger, at)
  })
}

fn count_unknown_releases(pipeline: Pipeline, period: Period) -> Size {
  claim result == unknown_releases(pipeline.ledger, period)

  Pipeline { ledger, production, .. } = pipeline
  is_unknown = contents.have_unknown_ancestry(ledger, production.name, production.arrivals)
  var count = 0
  for position, deployment in ledger.deployments {
    if is_unknown[position] and period.has(deployment.finished_at) { count += 1 }
  }

  count
}

// `splits` has each change's waits, in the order of the project's environments.
fn stages_of(ledger: Ledger, splits: [List<Duration?>]) -> List<Stage> {
  names = ledger.project.environments()
  List.filled_by(names.size, at => {
    waits = splits.filter_map(split => split[at])
    Stage { environment: names[at], wait: Summary(waits), skipped: splits.size - waits.size }
  })
}

spec fn Recovery.counts(self, all: [Failure], period: Period) -> Bool {
  @recovered.count == all.count(it => is_listed(it, period, true))
    and @ongoing == all.count(it => is_listed(it, period, false))
}

spec fn is_listed(failure: Failure, period: Period, has_ended: Bool) -> Bool {
  period.has(failure.started_at) and (failure.recovered_at is not none) == has_ended
}

fn recovery_in(ledger: Ledger, period: Period) -> Recovery {
  claim result.counts(failures.of_project(ledger), period)

  found = failures.in_period(ledger, period)
  lengths = found.filter_map(failure => failure.recovery_time())
  prove lengths.size == found.count(it => it.recovered_at is not none)
  prove found.size - lengths.size == found.count(it => it.recovered_at is none)
  prove every has_ended: Bool {
    found.count(it => (it.recovered_at is not none) == has_ended)
      == failures.of_project(ledger).count(it => is_listed(it, period, has_ended))
  }

  Recovery { recovered: Summary(lengths), ongoing: found.size - lengths.size }
}

fn not_live(pipeline: Pipeline) -> NotLive {
  listed = pipeline.waiting_list()
  waiting = listed.filter(change => pipeline.standing_of(change.number) is :waiting)
  NotLive {
    waiting: waiting.size,
    unknown: listed.size - waiting.size,
    abandoned: pipeline.abandoned_list().size,
    oldest_waiting_since: waiting.first().map(change => calendar.shown(change.committed_at)),
  }
}
