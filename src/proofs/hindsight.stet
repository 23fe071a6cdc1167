// Why a known answer stays the same. If a deployment turns out to contain a commit, then the way
// down to it was either known all along, or it goes through a missing commit that could hide it.
part of hindsight

// The number that a commit has in the later history, or -1 if it has none.
spec fn twin(earlier: History, later: History, commit: Int) -> Int {
  if 0 <= commit < earlier.ids.size and later.number_of(earlier.ids[commit]) is some(number) {
    number
  } else {
    -1
  }
}

proof fn parents_stay(earlier: History, later: History, commit: Int) {
  require keeps_commits(earlier, later), earlier.date_of(commit) is not none

  claim 0 <= twin(earlier, later, commit) < later.commits.size
  claim later.date_of(twin(earlier, later, commit)) == earlier.date_of(commit)
  claim every parent in earlier.ancestry.parents[commit] {
    any other in later.ancestry.parents[twin(earlier, later, commit)] {
      other == twin(earlier, later, parent)
    }
  }

  claim every other in later.ancestry.parents[twin(earlier, later, commit)] {
    any parent in earlier.ancestry.parents[commit] { other == twin(earlier, later, parent) }
  }
}

proof fn ancestors_stay(earlier: History, later: History, head: Int, commit: Int) {
  require keeps_commits(earlier, later), twin(earlier, later, head) >= 0
  decreases head

  claim if earlier.ancestry.contains(head, commit) {
    later.ancestry.contains(twin(earlier, later, head), twin(earlier, later, commit))
  }

  earlier.ancestry.through_parents(head, commit)
  if not earlier.is_missing(head) {
    parents_stay(earlier, later, head)
    prove every parent in earlier.ancestry.parents[head] {
      if earlier.ancestry.contains(parent, commit) {
        later.ancestry.contains(twin(earlier, later, parent), twin(earlier, later, commit))
      }
    } by {
      ancestors_stay(earlier, later, parent, commit)
    }
  }
}

// `found` is `last` itself, or else is under it and `last` was missing.
spec fn leads_to(earlier: History, later: History, last: Int, found: Int) -> Bool {
  later.ancestry.contains(twin(earlier, later, last), found)
    and (earlier.is_missing(last) or twin(earlier, later, last) == found)
}

proof fn new_ancestors_were_hidden(earlier: History, later: History, head: Int, found: Int) {
  require keeps_commits(earlier, later), twin(earlier, later, head) >= 0
  decreases head

  claim if later.ancestry.contains(twin(earlier, later, head), found) {
    any last in 0..earlier.commits.size {
      earlier.ancestry.contains(head, last) and leads_to(earlier, later, last, found)
    }
  }

  later.ancestry.through_parents(twin(earlier, later, head), found)
  if not earlier.is_missing(head) {
    parents_stay(earlier, later, head)
    prove every parent in earlier.ancestry.parents[head] {
      if later.ancestry.contains(twin(earlier, later, parent), found) {
        any last in 0..earlier.commits.size {
          earlier.ancestry.contains(head, last) and leads_to(earlier, later, last, found)
        }
      }
    } by {
      new_ancestors_were_hidden(earlier, later, parent, found)
    }
  }
}

proof fn own_deliveries_stay(earlier: Ledger, later: Ledger, environment: Str, commit: Int) {
  require is_filled_in(earlier, later)

  claim every position, deployment in earlier.deployments {
    if carries_itself(earlier, deployment, environment, commit) {
      carries_itself(
        later,
        later.deployments[position],
        environment,
        twin(earlier.history, later.history, commit),
      )
    }
  } by {
    ancestors_stay(earlier.history, later.history, deployment.head, commit)
  }
}

// What a missing commit turns out to have under it reached an environment no later than it did.
proof fn hidden_came_along(earlier: Ledger, later: Ledger, environment: Str, gap: Int, found: Int) {
  require is_filled_in(earlier, later), leads_to(earlier.history, later.history, gap, found)

  claim every position, deployment in earlier.deployments {
    if carries_itself(earlier, deployment, environment, gap) {
      carries_itself(later, later.deployments[position], environment, found)
    }
  } by {
    own_deliveries_stay(earlier, later, environment, gap)
    later.history.ancestry.is_transitive(
      later.deployments[position].head,
      twin(earlier.history, later.history, gap),
      found,
    )
  }
}

// A deployment has a missing commit that could be over this very one.
spec fn may_carry_itself(ledger: Ledger, environment: Str, position: Int, commit: Int) -> Bool {
  ledger.deployments.get(position) is some(deployment)
    and any gap in 0..ledger.history.commits.size {
      carries_itself(ledger, deployment, environment, gap)
        and could_be_over(ledger, environment, gap, commit)
    }
}

// A deployment only turns out to have carried a commit if that was known to be possible.
proof fn no_surprise_ancestor(
  earlier: Ledger,
  later: Ledger,
  environment: Str,
  position: Int,
  commit: Int,
) {
  require is_filled_in(earlier, later), 0 <= position < earlier.deployments.size
  require earlier.history.date_of(commit) is not none
  require has_possible_date(later, environment, twin(earlier.history, later.history, commit))

  claim if carries_itself(
    later,
    later.deployments[position],
    environment,
    twin(earlier.history, later.history, commit),
  ) {
    carries_itself(earlier, earlier.deployments[position], environment, commit)
      or may_carry_itself(earlier, environment, position, commit)
  }

  (before, after) = (earlier.history, later.history)
  (deployment, found) = (earlier.deployments[position], twin(before, after, commit))
  prove later.deployments[position].head == twin(before, after, deployment.head)
  new_ancestors_were_hidden(before, after, deployment.head, found)
  prove every last in 0..before.commits.size {
    if carries_itself(earlier, deployment, environment, last)
        and leads_to(before, after, last, found) {
      last == commit or could_be_over(earlier, environment, last, commit)
    }
  } by {
    hidden_came_along(earlier, later, environment, last, found)

    // It can't be under its own ancestor.
    ancestors_stay(before, after, commit, last)
    after.ancestry.comes_before(found, twin(before, after, last))
    after.ancestry.comes_before(twin(before, after, last), found)
  }
}

// Posting commits never casts new doubt on a deployment.
proof fn no_new_own_doubt(
  earlier: Ledger,
  later: Ledger,
  environment: Str,
  position: Int,
  commit: Int,
) {
  require is_filled_in(earlier, later), 0 <= position < earlier.deployments.size
  require earlier.history.date_of(commit) is not none

  claim if may_carry_itself(
    later,
    environment,
    position,
    twin(earlier.history, later.history, commit),
  ) {
    may_carry_itself(earlier, environment, position, commit)
  }

  (before, after) = (earlier.history, later.history)
  (deployment, change) = (earlier.deployments[position], twin(before, after, commit))
  prove later.deployments[position].head == twin(before, after, deployment.head)
  prove every gap in 0..after.commits.size {
    if carries_itself(later, later.deployments[position], environment, gap)
        and could_be_over(later, environment, gap, change) {
      may_carry_itself(earlier, environment, position, commit)
    }
  } by {
    new_ancestors_were_hidden(before, after, deployment.head, gap)
    prove every last in 0..before.commits.size {
      if carries_itself(earlier, deployment, environment, last)
          and leads_to(before, after, last, gap) {
        could_be_over(earlier, environment, last, commit)
      }
    } by {
      hidden_came_along(earlier, later, environment, last, gap)
      ancestors_stay(before, after, commit, last)
      after.ancestry.is_transitive(change, twin(before, after, last), gap)
    }
  }
}

// The lemmas above are about one commit. Those below carry them over to a change and its copies.
proof fn holders_stay(a: Ledger, b: Ledger, holder: Int, commit: Int) {
  require keeps_pairs(a, b), 0 <= commit < a.lineage.ranks.size
  decreases max(a.lineage.ranks.size - a.lineage.ranks[commit], 0)

  claim if a.lineage.holds(holder, commit)
      and (holder != commit or twin(a.history, b.history, commit) >= 0) {
    b.lineage.holds(twin(a.history, b.history, holder), twin(a.history, b.history, commit))
  }

  prove every pair in a.lineage.pairs {
    if pair.original == commit and a.lineage.holds(holder, pair.commit) {
      b.lineage.holds(twin(a.history, b.history, holder), twin(a.history, b.history, commit))
    }
  } by {
    holders_stay(a, b, holder, pair.commit)
  }
}

proof fn has_same_holders(earlier: Ledger, later: Ledger, commit: Int) {
  require keeps_commits(earlier.history, later.history)
  require keeps_pairs(earlier, later), keeps_pairs(later, earlier)
  require earlier.history.date_of(commit) is not none

  spec change = twin(earlier.history, later.history, commit)
  claim every holder in 0..earlier.history.commits.size {
    if earlier.lineage.holds(holder, commit) {
      earlier.history.date_of(holder) is not none
        and later.lineage.holds(twin(earlier.history, later.history, holder), change)
    }
  } by {
    parents_stay(earlier.history, later.history, commit)
    holders_stay(earlier, later, holder, commit)
  }

  claim every found in 0..later.history.commits.size {
    if later.lineage.holds(found, change) {
      any holder in 0..earlier.history.commits.size {
        earlier.lineage.holds(holder, commit)
          and twin(earlier.history, later.history, holder) == found
      }
    }
  } by {
    parents_stay(earlier.history, later.history, commit)
    holders_stay(later, earlier, found, change)
  }
}

proof fn copies_stay(earlier: Ledger, later: Ledger, commit: Int) {
  require keeps_pairs(earlier, later), keeps_pairs(later, earlier)
  require twin(earlier.history, later.history, commit) >= 0

  claim earlier.is_copy(commit) == later.is_copy(twin(earlier.history, later.history, commit))
}

proof fn deliveries_stay(earlier: Ledger, later: Ledger, environment: Str, commit: Int) {
  require is_filled_in(earlier, later), earlier.history.date_of(commit) is not none

  spec change = twin(earlier.history, later.history, commit)
  claim every position, deployment in earlier.deployments {
    if carries(earlier, deployment, environment, commit) {
      carries(later, later.deployments[position], environment, change)
    }
  }

  has_same_holders(earlier, later, commit)
  prove every holder in 0..earlier.history.commits.size {
    every position, deployment in earlier.deployments {
      if earlier.lineage.holds(holder, commit)
          and carries_itself(earlier, deployment, environment, holder) {
        carries(later, later.deployments[position], environment, change)
      }
    }
  } by {
    own_deliveries_stay(earlier, later, environment, holder)
  }
}

// A deployment has a missing commit that could hide this one.
spec fn may_carry(ledger: Ledger, environment: Str, position: Int, commit: Int) -> Bool {
  ledger.deployments.get(position) is some(deployment)
    and any gap in 0..ledger.history.commits.size {
      carries(ledger, deployment, environment, gap) and could_hide(ledger, environment, gap, commit)
    }
}

proof fn may_carry_a_holder(ledger: Ledger, environment: Str, position: Int, commit: Int) {
  claim may_carry(ledger, environment, position, commit)
    == any holder in 0..ledger.history.commits.size {
      ledger.lineage.holds(holder, commit)
        and may_carry_itself(ledger, environment, position, holder)
    }
}

proof fn no_surprise_delivery(
  earlier: Ledger,
  later: Ledger,
  environment: Str,
  position: Int,
  commit: Int,
) {
  require is_filled_in(earlier, later), 0 <= position < earlier.deployments.size
  require earlier.history.date_of(commit) is not none
  require is_well_dated(later, environment, twin(earlier.history, later.history, commit))

  spec change = twin(earlier.history, later.history, commit)
  claim if carries(later, later.deployments[position], environment, change) {
    carries(earlier, earlier.deployments[position], environment, commit)
      or may_carry(earlier, environment, position, commit)
  }

  has_same_holders(earlier, later, commit)
  may_carry_a_holder(earlier, environment, position, commit)
  prove every holder in 0..earlier.history.commits.size {
    if earlier.lineage.holds(holder, commit)
        and carries_itself(
          later,
          later.deployments[position],
          environment,
          twin(earlier.history, later.history, holder),
        ) {
      carries_itself(earlier, earlier.deployments[position], environment, holder)
        or may_carry_itself(earlier, environment, position, holder)
    }
  } by {
    no_surprise_ancestor(earlier, later, environment, position, holder)
  }
}

proof fn no_new_doubt(
  earlier: Ledger,
  later: Ledger,
  environment: Str,
  position: Int,
  commit: Int,
) {
  require is_filled_in(earlier, later), 0 <= position < earlier.deployments.size
  require earlier.history.date_of(commit) is not none

  spec change = twin(earlier.history, later.history, commit)
  claim if may_carry(later, environment, position, change) {
    may_carry(earlier, environment, position, commit)
  }

  has_same_holders(earlier, later, commit)

  // On both sides, doubt about a change comes down to doubt about one commit that holds its work.
  may_carry_a_holder(earlier, environment, position, commit)
  may_carry_a_holder(later, environment, position, change)
  prove every holder in 0..earlier.history.commits.size {
    if earlier.lineage.holds(holder, commit)
        and may_carry_itself(
          later,
          environment,
          position,
          twin(earlier.history, later.history, holder),
        ) {
      may_carry_itself(earlier, environment, position, holder)
    }
  } by {
    no_new_own_doubt(earlier, later, environment, position, holder)
  }
}

// `commit` is a number in the later history.
spec fn was_introduced(earlier: Ledger, later: Ledger, position: Int, commit: Int) -> Bool {
  any listed in 0..earlier.history.ids.size {
    is_known_to_introduce(earlier, position, listed)
      and twin(earlier.history, later.history, listed) == commit
  }
}

// A missing commit over `found` would have been new in this deployment, which had none.
proof fn holder_was_known(
  earlier: Ledger,
  later: Ledger,
  position: Size,
  found: Size,
  commit: Size,
) {
  require is_filled_in(earlier, later), is_fully_known(earlier, position)
  require is_first_to_carry(later, position, commit), not later.is_copy(commit)
  require later.lineage.holds(found, commit)
  require later.history.ancestry.contains(later.deployments[position].head, found)

  claim was_introduced(earlier, later, position, commit)

  (before, after, deployment) = (earlier.history, later.history, earlier.deployments[position])
  prove later.deployments[position].head == twin(before, after, deployment.head)
  new_ancestors_were_hidden(before, after, deployment.head, found)
  prove every last in 0..before.commits.size {
    if before.ancestry.contains(deployment.head, last) and leads_to(before, after, last, found) {
      not before.is_missing(last)
    }
  } by {
    hidden_came_along(earlier, later, deployment.environment, last, found)
    prove if before.is_missing(last) { is_first_to_carry(earlier, position, last) }
  }

  holder = twin(after, before, found)
  listed = twin(after, before, commit)
  prove before.date_of(holder) is not none and before.ancestry.contains(deployment.head, holder)
  holders_stay(later, earlier, found, commit)
  prove earlier.lineage.holds(holder, listed) and before.date_of(listed) is not none
  prove twin(before, after, listed) == commit
  deliveries_stay(earlier, later, deployment.environment, listed)
  copies_stay(earlier, later, listed)
  prove is_first_to_carry(earlier, position, listed)
}

proof fn arrival_stays(earlier: Ledger, later: Ledger, environment: Str, commit: Int) {
  require is_filled_in(earlier, later), earlier.history.date_of(commit) is not none
  require is_well_dated(later, environment, twin(earlier.history, later.history, commit))

  claim if not may_have_come_unseen(earlier, environment, commit) {
    not may_have_come_unseen(later, environment, twin(earlier.history, later.history, commit))
      and every position, deployment in later.deployments {
        if is_absent_before(earlier, environment, commit, position + 1) {
          not carries(later, deployment, environment, twin(earlier.history, later.history, commit))
        }
      }
  }

  change = twin(earlier.history, later.history, commit)
  deliveries_stay(earlier, later, environment, commit)
  if not may_have_come_unseen(earlier, environment, commit) {
    prove every position, deployment in later.deployments {
      if is_absent_before(earlier, environment, commit, position + 1) {
        not carries(later, deployment, environment, change)
          and not may_carry(later, environment, position, change)
      }
    } by {
      no_surprise_delivery(earlier, later, environment, position, commit)
      no_new_doubt(earlier, later, environment, position, commit)
    }
  }
}

proof fn carrier_stays(
  earlier: Ledger,
  was: Environment,
  later: Ledger,
  now: Environment,
  commit: Int,
) {
  require is_filled_in(earlier, later), earlier.history.date_of(commit) is not none
  require was.is_true_of(earlier, was.name), now.is_true_of(later, was.name)
  require is_well_dated(later, was.name, twin(earlier.history, later.history, commit))

  claim if not may_have_come_unseen(earlier, was.name, commit) {
    not may_have_come_unseen(later, was.name, twin(earlier.history, later.history, commit))
      and was.arrivals.carriers[commit]
        == now.arrivals.carriers[twin(earlier.history, later.history, commit)]
  }

  arrival_stays(earlier, later, was.name, commit)
  deliveries_stay(earlier, later, was.name, commit)
}

proof fn presence_stays(earlier: Ledger, later: Ledger, environment: Str, commit: Int) {
  require is_filled_in(earlier, later), earlier.history.date_of(commit) is not none
  require is_well_dated(later, environment, twin(earlier.history, later.history, commit))

  claim if is_live(earlier, environment, commit) {
    is_live(later, environment, twin(earlier.history, later.history, commit))
  }

  claim if not is_live(earlier, environment, commit)
      and not may_be_live_unseen(earlier, environment, commit) {
    not is_live(later, environment, twin(earlier.history, later.history, commit))
      and not may_be_live_unseen(later, environment, twin(earlier.history, later.history, commit))
  }

  prove running(earlier, environment) == running(later, environment)

  if running(earlier, environment) is some(position) {
    no_surprise_delivery(earlier, later, environment, position, commit)
    no_new_doubt(earlier, later, environment, position, commit)
  }
}

proof fn abandonment_stays(earlier: Ledger, was: Change, later: Ledger, now: Change) {
  require is_filled_in(earlier, later), is_same_change(earlier, was, later, now)
  require is_well_dated(later, later.project.production, now.number)

  claim may_have_come_unseen(earlier, earlier.project.production, was.number)
    or is_abandoned(earlier, was.number) == is_abandoned(later, now.number)

  arrival_stays(earlier, later, later.project.production, was.number)
  deliveries_stay(earlier, later, later.project.production, was.number)
}

spec fn is_sooner(a: (Moment, Text), b: (Moment, Text)) -> Bool {
  a.0 < b.0 or (a.0 == b.0 and a.1 < b.1)
}

// The same records can only be sorted in one way.
proof fn deployments_line_up(
  before: State,
  earlier: Ledger,
  after: State,
  later: Ledger,
  name: Str,
) {
  require has_deployments(earlier.deployments, earlier.history, before, name)
  require has_deployments(later.deployments, later.history, after, name)
  require every id: Text {
    after.deployments.row((name, id)) == before.deployments.row((name, id))
  }

  claim later.deployments.size == earlier.deployments.size
    and every position, deployment in earlier.deployments {
      later.deployments[position].id == deployment.id
        and is_same_deployment(
          deployment,
          earlier.history,
          later.deployments[position],
          later.history,
        )
    }

  was = earlier.deployments.map(it => (it.finished_at, it.id))
  now = later.deployments.map(it => (it.finished_at, it.id))

  same_members_sorted(was, now, (a, b) => is_sooner(a, b))
}

proof fn rollbacks_line_up(before: State, earlier: Ledger, after: State, later: Ledger, name: Str) {
  require has_rollbacks(earlier.rollbacks, earlier.deployments, before, name)
  require has_rollbacks(later.rollbacks, later.deployments, after, name)
  require every id: Text {
    after.rollbacks.row((name, id)) == before.rollbacks.row((name, id))
  }

  require earlier.deployments.all_distinct(it => it.id),
    later.deployments.size == earlier.deployments.size
  require every position, deployment in earlier.deployments {
    later.deployments[position].id == deployment.id
      and later.deployments[position].environment == deployment.environment
  }

  claim later.rollbacks == earlier.rollbacks

  was = earlier.rollbacks.map(it => (it.finished_at, it.id))
  now = later.rollbacks.map(it => (it.finished_at, it.id))

  same_members_sorted(was, now, (a, b) => is_sooner(a, b))
}

proof fn pairs_line_up(before: State, a: Ledger, after: State, b: Ledger, name: Str) {
  require has_pairs(a.lineage.pairs, a.history, before, name)
  require has_pairs(b.lineage.pairs, b.history, after, name)
  require every key: PairKey { after.pairs.row(key) == before.pairs.row(key) }

  claim keeps_pairs(a, b)
}

proof fn marks_line_up(before: State, earlier: Ledger, after: State, later: Ledger, name: Str) {
  require earlier.is_loaded_from(before, name), later.is_loaded_from(after, name)
  require every key: MarkKey { after.marks.row(key) == before.marks.row(key) }

  claim have_same_marks(earlier, later)
}
