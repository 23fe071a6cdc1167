// We're never given a guess: whatever isn't "unknown" is still the answer once more commits are
// posted. This module is all proof. It compares what a read loads before those commits with what
// it loads after them, and so it doesn't depend on the rule for what's unknown being the right one.
part proofs/hindsight

import ./arrivals { carries, is_absent_before, may_have_come_unseen }
import ./contents { is_first_to_carry, is_fully_known, is_known_to_introduce }
import ./gaps { could_be_over, could_hide }
import ./history { History }
import ./lead_times { Delivery, arrival_time, arrival_times, of_change, waits_of }
import ./ledger {
  Change, Deployment, Ledger, has_deployments, has_pairs, has_rollbacks, restores_successes,
}
import ./marks
import ./pipeline { Environment, Pipeline, is_abandoned }
import ./presence { is_live, may_be_live_unseen, running }
import ./state { MarkKey, PairKey, State }

// `later` has all of `earlier`'s commits and any others, and the same deployments, rollbacks, pairs
// and marks.
pub spec fn is_filled_in(earlier: Ledger, later: Ledger) -> Bool {
  later.project == earlier.project
    and keeps_commits(earlier.history, later.history)
    and later.deployments.size == earlier.deployments.size
    and every position, deployment in earlier.deployments {
      is_same_deployment(deployment, earlier.history, later.deployments[position], later.history)
    }
    and later.rollbacks == earlier.rollbacks
    and restores_successes(earlier)
    and keeps_pairs(earlier, later)
    and keeps_pairs(later, earlier)
    and have_same_marks(earlier, later)
}

pub spec fn keeps_commits(earlier: History, later: History) -> Bool {
  every id in earlier.ids {
    if earlier.posted_as(id) is some(commit) { later.posted_as(id) == some(commit) }
  }
}

pub spec fn keeps_pairs(a: Ledger, b: Ledger) -> Bool {
  every pair in a.lineage.pairs {
    any other in b.lineage.pairs {
      b.history.ids[other.commit] == a.history.ids[pair.commit]
        and b.history.ids[other.original] == a.history.ids[pair.original]
    }
  }
}

pub spec fn have_same_marks(a: Ledger, b: Ledger) -> Bool {
  every commit, id in a.history.ids {
    if b.history.number_of(id) is some(other) { b.is_marked.get(other) == a.is_marked.get(commit) }
  }
}

pub spec fn is_same_deployment(a: Deployment, in_a: History, b: Deployment, in_b: History) -> Bool {
  a.environment == b.environment
    and a.status == b.status
    and a.finished_at == b.finished_at
    and a.head < in_a.ids.size
    and b.head < in_b.ids.size
    and in_a.ids[a.head] == in_b.ids[b.head]
}

// That's just what posting commits does to what a read loads.
pub proof fn posting_commits_fills_in(
  before: State,
  earlier: Ledger,
  after: State,
  later: Ledger,
  name: Str,
) {
  require before.is_valid(), earlier.is_loaded_from(before, name), later.is_loaded_from(after, name)
  require after.projects.row(name) == before.projects.row(name)
  require every id: Text {
    (before.commits.row((name, id)) is none
        or after.commits.row((name, id)) == before.commits.row((name, id)))
      and after.deployments.row((name, id)) == before.deployments.row((name, id))
      and after.rollbacks.row((name, id)) == before.rollbacks.row((name, id))
  }

  require every key: PairKey { after.pairs.row(key) == before.pairs.row(key) }
  require every key: MarkKey { after.marks.row(key) == before.marks.row(key) }

  claim is_filled_in(earlier, later)

  deployments_line_up(before, earlier, after, later, name)
  rollbacks_line_up(before, earlier, after, later, name)
  pairs_line_up(before, earlier, after, later, name)
  pairs_line_up(after, later, before, earlier, name)
  marks_line_up(before, earlier, after, later, name)
}

// The one thing that's trusted: neither a change nor a copy of it is dated after a deployment that
// carried that very commit there.
pub spec fn is_well_dated(ledger: Ledger, environment: Str, commit: Int) -> Bool {
  every holder in 0..ledger.history.commits.size {
    if ledger.lineage.holds(holder, commit) { has_possible_date(ledger, environment, holder) }
  }
}

pub spec fn has_possible_date(ledger: Ledger, environment: Str, commit: Int) -> Bool {
  ledger.history.date_of(commit) is some(date) and every deployment in ledger.deployments {
    if carries_itself(ledger, deployment, environment, commit) { date <= deployment.finished_at }
  }
}

// Like `carries`, but a copy doesn't count.
pub spec fn carries_itself(
  ledger: Ledger,
  deployment: Deployment,
  environment: Str,
  commit: Int,
) -> Bool {
  deployment.succeeded_in(environment) and ledger.history.ancestry.contains(deployment.head, commit)
}

// The two are one commit, which was already posted in `earlier`.
pub spec fn is_same_change(earlier: Ledger, was: Change, later: Ledger, now: Change) -> Bool {
  was.is_posted_in(earlier.history)
    and now.is_posted_in(later.history)
    and earlier.history.ids[was.number] == later.history.ids[now.number]
}

pub proof fn lead_time_stays(earlier: Pipeline, was: Change, later: Pipeline, now: Change) {
  require is_filled_in(earlier.ledger, later.ledger),
    is_same_change(earlier.ledger, was, later.ledger, now)
  require is_well_dated(later.ledger, later.ledger.project.production, now.number)

  claim if of_change(earlier, was) returns shown and of_change(later, now) returns truth {
    shown is :unknown or shown == truth
  }

  parents_stay(earlier.ledger.history, later.ledger.history, was.number)
  carrier_stays(earlier.ledger, earlier.production, later.ledger, later.production, was.number)
}

pub proof fn waits_stay(
  earlier: Pipeline,
  was: Change,
  later: Pipeline,
  now: Change,
  delivery: Delivery,
) {
  require is_filled_in(earlier.ledger, later.ledger),
    is_same_change(earlier.ledger, was, later.ledger, now)
  require every stage in later.ledger.project.stages {
    is_well_dated(later.ledger, stage, now.number)
  }

  claim if waits_of(earlier, was, delivery) returns shown
      and waits_of(later, now, delivery) returns truth {
    shown is none or shown == truth
  }

  prove every at, name in earlier.ledger.project.stages {
    if not may_have_come_unseen(earlier.ledger, name, was.number) {
      not may_have_come_unseen(later.ledger, name, now.number)
        and arrival_time(earlier.ledger, earlier.stages[at], was.number)
          == arrival_time(later.ledger, later.stages[at], now.number)
    }
  } by {
    carrier_stays(earlier.ledger, earlier.stages[at], later.ledger, later.stages[at], was.number)
  }

  prove if not any name in earlier.ledger.project.stages {
    may_have_come_unseen(earlier.ledger, name, was.number)
  } {
    identical(arrival_times(earlier, was.number), arrival_times(later, now.number))
  }
}

// A change's presence in production, and its `was_removed`.
pub proof fn presence_and_removal_stay(
  earlier: Pipeline,
  was: Change,
  later: Pipeline,
  now: Change,
) {
  require is_filled_in(earlier.ledger, later.ledger),
    is_same_change(earlier.ledger, was, later.ledger, now)
  require is_well_dated(later.ledger, later.ledger.project.production, now.number)

  claim earlier.production.presence[was.number] is :unknown
    or earlier.production.presence[was.number] == later.production.presence[now.number]
  claim earlier.production.has_removed(was.number) is none
    or earlier.production.has_removed(was.number) == later.production.has_removed(now.number)

  parents_stay(earlier.ledger.history, later.ledger.history, was.number)
  deliveries_stay(earlier.ledger, later.ledger, earlier.production.name, was.number)
  carrier_stays(earlier.ledger, earlier.production, later.ledger, later.production, was.number)
  presence_stays(earlier.ledger, later.ledger, earlier.production.name, was.number)
}

// The status that's shown, with or without marks.
pub proof fn standing_stays(earlier: Pipeline, was: Change, later: Pipeline, now: Change) {
  require is_filled_in(earlier.ledger, later.ledger),
    is_same_change(earlier.ledger, was, later.ledger, now)
  require is_well_dated(later.ledger, later.ledger.project.production, now.number)

  claim if earlier.standing_of(was.number) returns shown
      and later.standing_of(now.number) returns truth {
    shown is :unknown or shown == truth
  }

  presence_and_removal_stay(earlier, was, later, now)

  // A marked change's status also hangs on whether it was ever delivered.
  abandonment_stays(earlier.ledger, was, later.ledger, now)
  prove restores_successes(later.ledger)
}

// What a deployment is said to have introduced, it did.
pub proof fn introduced_stays(
  earlier: Ledger,
  was: Change,
  later: Ledger,
  now: Change,
  position: Size,
) {
  require is_filled_in(earlier, later), is_same_change(earlier, was, later, now)
  require position < later.deployments.size
  require is_well_dated(later, later.deployments[position].environment, now.number)

  claim if is_known_to_introduce(earlier, position, was.number) {
    is_known_to_introduce(later, position, now.number)
  }

  arrival_stays(earlier, later, later.deployments[position].environment, was.number)
  deliveries_stay(earlier, later, later.deployments[position].environment, was.number)
}

// If its ancestry is `known`, it introduced nothing else, whatever the dates.
pub proof fn nothing_more_was_introduced(
  earlier: Ledger,
  later: Ledger,
  position: Size,
  commit: Size,
) {
  require is_filled_in(earlier, later), is_fully_known(earlier, position)
  require is_first_to_carry(later, position, commit), not later.is_copy(commit)

  claim any listed in 0..earlier.history.ids.size {
    is_known_to_introduce(earlier, position, listed)
      and later.history.number_of(earlier.history.ids[listed]) == some(commit)
  }

  prove every found in 0..later.history.commits.size {
    if later.lineage.holds(found, commit)
        and later.history.ancestry.contains(later.deployments[position].head, found) {
      was_introduced(earlier, later, position, commit)
    }
  } by {
    holder_was_known(earlier, later, position, found, commit)
  }
}
