// The rules that every change to the stored data follows, by the kind of record that they guard.
part of state

pub State is saved_state.Stored {
  fn rules(before: State, after: State, edit tx: Tx) {
    // A new table won't compile until it's listed here.
    State {
      projects: _,
      commits: _,
      deployments: _,
      rollbacks: _,
      incidents: _,
      pairs: _,
      marks: _,
      withdrawn: _,
      past_cursors: _,
    } = after

    guard_projects(before, after, edit tx)
    guard_commits(before, after, edit tx)
    guard_pairs(before, after, edit tx)
    guard_marks(before, after, edit tx)
    guard_deployments(before, after, edit tx)
    guard_withdrawals(before, after, edit tx)
    guard_rollbacks(before, after, edit tx)
    guard_incidents(before, after, edit tx)

    if not tx.skips_proof {
      proved require if before.is_valid() { after.is_valid() }
    }
  }
}

fn is_recent(time: Moment) -> Bool { time >= facts.earliest_time }

fn guard_projects(before: State, after: State, edit tx: Tx) {
  // Another production would give every change another lead time.
  same_production = after.projects.all_changes(before.projects, (_, was, now) => {
    was is none or now?.production == was?.production
  })

  kept_production = tx.keeps_rule("a project keeps its production", same_production)
  proved require kept_production
}

fn guard_commits(before: State, after: State, edit tx: Tx) {
  only_added = after.commits.all_old_rows(before.commits, _ => false)
  kept_commits = tx.keeps_rule("a commit is never edited or removed", only_added)
  proved require kept_commits

  var added = List<RecordKey>()
  _ = after.commits.all_changes(before.commits, (key, _, now) => {
    if now is not none { added.push(key) }
    true
  })

  // This can take a long walk, so the route leaves it to the rule and doesn't test it first.
  has_cycle = cycles.any_through(after, :parent, added)
  tx.guard_rule("no commit is its own ancestor", not has_cycle, message: cycles.own_ancestor)
}

fn guard_pairs(before: State, after: State, edit tx: Tx) {
  State { pairs, commits, .. } = after
  only_added = pairs.all_old_rows(before.pairs, _ => false)
  kept_pairs = tx.keeps_rule("a pair is never removed", only_added)
  proved require kept_pairs

  pairs_fit = pairs.all_changes(before.pairs, ((project, commit, original), _, _) => {
    commits.has((project, commit)) and commits.has((project, original))
  })

  kept_fit = tx.keeps_rule("a pair names two commits of its project", pairs_fit)
  proved require kept_fit

  var paired = List<RecordKey>()
  _ = pairs.all_changes(before.pairs, ((project, commit, _), _, _) => {
    paired.push((project, commit))
    true
  })

  copies_itself = cycles.any_through(after, :original, paired)
  tx.guard_rule("no commit is its own copy", not copies_itself, message: cycles.own_copy)
}

fn guard_marks(before: State, after: State, edit tx: Tx) {
  State { marks, commits, .. } = after
  only_added = marks.all_old_rows(before.marks, _ => false)
  kept_marks = tx.keeps_rule("a mark is never removed", only_added)
  proved require kept_marks

  marks_fit = marks.all_changes(before.marks, ((project, commit, at, _), _, _) => {
    commits.has((project, commit)) and is_recent(at)
  })

  kept_fit = tx.keeps_rule("a mark names a commit, and isn't before 2000", marks_fit)
  proved require kept_fit
}

fn guard_deployments(before: State, after: State, edit tx: Tx) {
  State { deployments, withdrawn, .. } = after
  only_withdrawn = deployments.all_changes(before.deployments, (key, was, now) => {
    was is none or (now is none and withdrawn.get(key) == was)
  })

  kept_deployments = tx.keeps_rule("a deployment stays, unless it's withdrawn", only_withdrawn)
  proved require kept_deployments

  are_recent = deployments.all_new_values(before.deployments, it => it.finished_at, is_recent)
  kept_dates = tx.keeps_rule("no new deployment is before 2000", are_recent)
  proved require kept_dates
}

fn guard_withdrawals(before: State, after: State, edit tx: Tx) {
  State { deployments, withdrawn, past_cursors, .. } = after
  only_added = withdrawn.all_old_rows(before.withdrawn, _ => false)
    and past_cursors.all_old_rows(before.past_cursors, _ => false)
  kept_rows = tx.keeps_rule("a withdrawal or a past cursor is never edited or removed", only_added)
  proved require kept_rows

  are_gone = withdrawn.all_changes(before.withdrawn, (key, _, _) => {
    before.deployments.has(key) and not deployments.has(key)
  })
    and deployments.all_changes(before.deployments, (key, _, now) => {
      now is none or not withdrawn.has(key)
    })

  kept_gone = tx.keeps_rule("what's withdrawn was a deployment, and never is again", are_gone)
  proved require kept_gone

  are_unused = withdrawn.all_changes(before.withdrawn, (key, _, _) => not after.is_in_use(key))
  kept_named = tx.keeps_rule("a deployment that's in use isn't withdrawn", are_unused)
  proved require kept_named
}

fn guard_rollbacks(before: State, after: State, edit tx: Tx) {
  State { rollbacks, deployments, .. } = after
  only_added = rollbacks.all_old_rows(before.rollbacks, _ => false)
  kept_rollbacks = tx.keeps_rule("a rollback is never edited or removed", only_added)
  proved require kept_rollbacks

  are_recent = rollbacks.all_new_values(before.rollbacks, it => it.finished_at, is_recent)
  kept_dates = tx.keeps_rule("no new rollback is before 2000", are_recent)
  proved require kept_dates

  rollbacks_fit = rollbacks.all_changes(before.rollbacks, ((project, _), _, saved) => {
    rollback = saved else return true
    deployments.get((project, rollback.deployment)) is some(undone)
      and deployments.get((project, rollback.restores)) is some(restored)
      and rollback.fits(undone, restored)
  })

  kept_fit = tx.keeps_rule("a rollback restores an earlier success", rollbacks_fit)
  proved require kept_fit
}

fn guard_incidents(before: State, after: State, edit tx: Tx) {
  State { incidents, deployments, projects, .. } = after
  only_extended = incidents.all_changes(before.incidents, (_, was, now) => {
    earlier = was else return true
    now is some(incident) and incident.extends(earlier)
  })

  kept_incidents = tx.keeps_rule("what's known of an incident stays known", only_extended)
  proved require kept_incidents

  // An incident can't end before it starts, so its start is enough.
  are_recent = incidents.all_new_values(before.incidents, it => it.started_at, is_recent)
  kept_dates = tx.keeps_rule("no new incident is before 2000", are_recent)
  proved require kept_dates

  // Each read looks up every incident's cause. `guard_withdrawals` keeps a release once it's named.
  causes_exist = incidents.all_changes(before.incidents, ((project, _), was, now) => {
    cause = now?.deployment else return true
    if was?.deployment == cause { return true }
    deployments.get((project, cause)) is some(release)
      and projects.get(project) is some(owner)
      and release.environment == owner.production
  })

  kept_causes = tx.keeps_rule("an incident's cause is a release of its project", causes_exist)
  proved require kept_causes
}
