// How a change or a copy is shown to a reader.
import json { Json }
import time
import ./calendar { ShownTime }
import ./lead_times
import ./ledger { Change, Ledger }
import ./pipeline { Pipeline, Standing }

pub data ChangeView {
  id: Text,
  title: Text,
  committed_at: ShownTime,
  status: Standing,     // in production
  was_removed: Bool?,   // It reached production, and has left again. It's none if that's unknown.
  live_in: List<Text>,  // the environments that are known to be running it
  lead_time: LeadTimeView,
}

pub ChangeView is Json { writes_null = true }

pub type LeadTimeView = measured(Measured) | pending | unknown | misdated
pub LeadTimeView is Json { tag = :member("status") }

// `stages` is none if it's unknown when the change reached one of them.
pub data Measured { deployment: Text, seconds: time.Seconds, stages: List<StageWait>? }
pub Measured is Json { writes_null = true }

// `seconds` is none for a stage that was skipped.
pub data StageWait { environment: Text, seconds: time.Seconds? }
pub StageWait is Json { writes_null = true }

pub fn ChangeView.new(pipeline: Pipeline, number: Size) -> ChangeView {
  Pipeline { ledger, stages, production } = pipeline
  commit = ledger.history.commits[number] else panic("a change is a commit that was posted")
  status = pipeline.standing_of(number)
  var live_in = stages.filter_map<Text>(stage => {
    if stage.presence[number] is :live { stage.name } else { none }
  })

  if status is :live { live_in.push(production.name) }
  ChangeView {
    id: ledger.history.ids[number],
    title: commit.title,
    committed_at: calendar.shown(commit.committed_at),
    status,
    was_removed: production.has_removed(number),
    live_in,
    lead_time: view_lead_time(pipeline, Change { number, committed_at: commit.committed_at }),
  }
}

fn view_lead_time(pipeline: Pipeline, change: Change) -> LeadTimeView {
  match lead_times.of_change(pipeline, change) {
    :pending => :pending
    :unknown => :unknown
    :misdated => :misdated
    :measured(delivery) => {
      names = pipeline.ledger.project.environments()
      stages = lead_times.waits_of(pipeline, change, delivery).map(waits => {
        List.filled_by(names.size, at => StageWait { environment: names[at], seconds: waits[at] })
      })

      deployment = pipeline.ledger.deployments[delivery.deployment].id
      :measured(Measured { deployment, seconds: delivery.lead_time, stages })
    }
  }
}

// `copy_of` has its direct originals, in order of id.
pub data CopyView {
  id: Text,
  title: Text,
  committed_at: ShownTime,
  status: Text,
  copy_of: List<Text>,
}

pub CopyView is Json

pub fn CopyView.new(ledger: Ledger, number: Size) -> CopyView {
  Ledger { history, lineage, .. } = ledger
  commit = history.commits[number] else panic("a copy is a commit that was posted")
  own_pairs = lineage.pairs.filter(pair => pair.commit == number)
  CopyView {
    id: history.ids[number],
    title: commit.title,
    committed_at: calendar.shown(commit.committed_at),
    status: "copy",
    copy_of: own_pairs.map<Text>(pair => history.ids[pair.original]).sorted(),
  }
}
