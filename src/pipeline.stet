// Where each of a project's changes has been, and where it is now.
import json { Json }
import ./arrivals { Arrivals, may_have_come_unseen }
import ./lead_times { is_delivered }
import ./ledger { Change, Ledger, is_oldest_first, restores_successes }
import ./presence {
  Presence, is_live, is_right_about_live, is_right_about_unknown, may_be_live_unseen,
}

// `presence` is by commit.
pub data Environment { name: Text, arrivals: Arrivals, presence: List<Presence> }

fn Environment.new(ledger: Ledger, name: Str) -> Environment {
  claim result.is_true_of(ledger, name)

  arrivals = Arrivals(ledger, name)
  Environment { name, presence: presence.of_commits(ledger, name, arrivals), arrivals }
}

pub spec fn Environment.is_true_of(self, ledger: Ledger, name: Str) -> Bool {
  @name == name
    and @arrivals.are_true_of(ledger, name)
    and is_right_about_live(ledger, name, @presence)
    and is_right_about_unknown(ledger, name, @presence)
}

// Whether a commit was here and is no longer, or none if a missing commit leaves that open.
pub fn Environment.has_removed(self, commit: Size) -> Bool? {
  match @presence[commit] {
    :live => false
    :unknown => none
    :waiting if @arrivals.carriers[commit] is not none => true
    :waiting => if @arrivals.of(commit) is :unknown { none } else { false }
  }
}

pub type Pipeline {
  pub readonly ledger: Ledger,
  pub readonly stages: List<Environment>,
  pub readonly production: Environment,
}
  claim @production.is_true_of(@ledger, @ledger.project.production)
  claim @stages.size == @ledger.project.stages.size
    and every at, stage in @stages { stage.is_true_of(@ledger, @ledger.project.stages[at]) }

pub fn Pipeline.new(take ledger: Ledger) -> Pipeline {
  stages = ledger.project.stages.map(name => Environment(ledger, name))
  production = Environment(ledger, ledger.project.production)
  Pipeline { ledger, stages, production }
}

// It's marked as abandoned, and its lead time is pending.
pub spec fn is_abandoned(ledger: Ledger, commit: Int) -> Bool {
  0 <= commit < ledger.is_marked.size
    and ledger.is_marked[commit]
    and not is_delivered(ledger, commit)
    and not may_have_come_unseen(ledger, ledger.project.production, commit)
}

// It's marked as abandoned, and only a missing commit can have delivered it.
pub spec fn may_be_abandoned(ledger: Ledger, commit: Int) -> Bool {
  0 <= commit < ledger.is_marked.size
    and ledger.is_marked[commit]
    and not is_delivered(ledger, commit)
    and may_have_come_unseen(ledger, ledger.project.production, commit)
}

// A change's presence in production, unless it is or may be abandoned.
pub type Standing = live | waiting | unknown | abandoned
pub Standing is Json

pub fn Pipeline.standing_of(self, commit: Size) -> Standing {
  claim (result is :abandoned) == is_abandoned(@ledger, commit)
  claim result is :abandoned or match @production.presence[commit] {
    :live => result is :live
    :waiting => if may_be_abandoned(@ledger, commit) {
      result is :unknown
    } else {
      result is :waiting
    }
    :unknown => result is :unknown
  }

  // It's marked, and no deployment is known to have delivered it. Then it `is_abandoned`, unless a
  // missing commit may have delivered it, in which case it `may_be_abandoned`.
  arrivals = @production.arrivals
  is_set_aside = @ledger.is_marked[commit] and arrivals.carriers[commit] is none
  if is_set_aside and arrivals.of(commit) is not :unknown { return :abandoned }
  match @production.presence[commit] {
    :live => :live
    :waiting if is_set_aside => :unknown
    :waiting => :waiting
    :unknown => :unknown
  }
}

// The changes that production isn't known to be running and that aren't abandoned, oldest first.
pub fn Pipeline.waiting_list(self) -> List<Change> {
  // Nothing that's live or abandoned is listed, and no other change is left out.
  claim every change in result {
    not is_live(@ledger, @ledger.project.production, change.number)
      and not is_abandoned(@ledger, change.number)
  }

  claim every commit in 0..@ledger.history.commits.size {
    not @ledger.is_change(commit)
      or is_live(@ledger, @ledger.project.production, commit)
      or is_abandoned(@ledger, commit)
      or any change in result { change.number == commit }
  }

  // Each is a commit that was posted, with its own date. It's no copy, and is listed once.
  claim every change in result {
    change.is_posted_in(@ledger.history) and not @ledger.is_copy(change.number)
  }

  claim result.all_distinct(change => change.number)
  claim is_oldest_first(result)

  @ledger.changes_where(commit => @standing_of(commit) is :waiting | :unknown)
}

// The abandoned changes, oldest first.
pub fn Pipeline.abandoned_list(self) -> List<Change> {
  claim every commit in 0..@ledger.history.commits.size {
    (any change in result { change.number == commit })
      == (@ledger.is_change(commit) and is_abandoned(@ledger, commit))
  }

  claim every change in result { change.is_posted_in(@ledger.history) }
  claim result.all_distinct(change => change.number)
  claim is_oldest_first(result)

  @ledger.changes_where(commit => @standing_of(commit) is :abandoned)
}

// Every posted commit is exactly one of live, on the waiting list, abandoned or a copy.
pub proof fn no_work_is_lost(pipeline: Pipeline, commit: Size) {
  require restores_successes(pipeline.ledger), pipeline.ledger.history.date_of(commit) is not none

  claim if pipeline.waiting_list() returns waiting
      and pipeline.abandoned_list() returns abandoned
      and pipeline.standing_of(commit) returns standing {
    Int(pipeline.ledger.lineage.is_copy[commit])
        + Int(not pipeline.ledger.lineage.is_copy[commit] and standing is :live)
        + Int(any change in waiting { change.number == commit })
        + Int(any change in abandoned { change.number == commit })
      == 1
  }

  // This is why a change that production is running can't be set aside.
  customers_never_had_it(pipeline.ledger, commit)
}

// Production isn't running an abandoned change, even under a missing commit.
pub proof fn customers_never_had_it(ledger: Ledger, commit: Size) {
  require restores_successes(ledger)

  claim if is_abandoned(ledger, commit) {
    not is_live(ledger, ledger.project.production, commit)
      and not may_be_live_unseen(ledger, ledger.project.production, commit)
  }
}
