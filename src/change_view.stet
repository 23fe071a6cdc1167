// How a change is shown to a reader.
import json { Json }
import ./pipeline { Pipeline }
import ./presence { Presence }

pub data ChangeView {
  id: Text,
  title: Text,
  committed_at: Moment,
  status: Presence,     // in production
  was_removed: Bool,    // It reached production, and is known to have left again.
  live_in: List<Text>,  // the environments that are known to be running it
}

pub ChangeView is Json { writes_null = true }

pub fn ChangeView.new(pipeline: Pipeline, number: Size) -> ChangeView {
  Pipeline { ledger, stages, production } = pipeline
  commit = ledger.history.commits[number] else panic("a change is a commit that was posted")
  status = production.presence[number]
  var live_in = stages.filter_map<Text>(stage => {
    if stage.presence[number] is :live { stage.name } else { none }
  })

  if status is :live { live_in.push(production.name) }
  ChangeView {
    id: ledger.history.ids[number],
    title: commit.title,
    committed_at: commit.committed_at,
    status,
    was_removed: status is :waiting and production.arrivals.carriers[number] is not none,
    live_in,
  }
}
