// These break each rule in `State.rules` on purpose. The routes never do, so nothing else would
// notice if a rule were weakened.

import ./facts { Id }

const year_2000 = Moment.from_seconds(946_684_800)
const noon = year_2000 + 12h
const blamed = Incident { started_at: noon, deployment: "d1", resolved_at: none }

fn deployment_at(finished_at: Moment) -> Deployment {
  Deployment { environment: "live", commit: "a", status: :succeeded, finished_at }
}

fn rollback_to(restores: Id) -> Rollback {
  Rollback { deployment: "d1", restores, finished_at: noon + 1h }
}

fn sample_state() -> State {
  var state = State {}
  state.projects.insert("shop", Project { stages: [], production: "live" })
  state.commits.insert(("shop", "a"), Commit { parents: [], committed_at: noon, title: "" })
  state.deployments.insert(("shop", "d1"), deployment_at(noon))
  state.deployments.insert(("shop", "d0"), deployment_at(noon - 1h))
  state.rollbacks.insert(("shop", "r1"), rollback_to("d0"))
  state.incidents.insert(("shop", "i1"), blamed)

  for id in ["fix", "pick"] { state.commits.insert(("shop", id), commit_on("a")) }
  state.pairs.insert(("shop", "pick", "fix"), ())
  state.marks.insert(("shop", "fix", noon, true), ())

  state.withdrawn.insert(("shop", "gone"), deployment_at(noon))
  state.past_cursors.insert(("shop", "gone"), ())

  // An older build saved these.
  state.deployments.insert(("shop", "old1"), deployment_at(Moment.epoch()))
  state.deployments.insert(("shop", "old2"), deployment_at(Moment.epoch()))
  state.incidents.insert(("shop", "old"), Incident { ..blamed, started_at: Moment.epoch() })
  state
}

fn is_allowed(make_edit: fn(edit State)) -> Bool {
  before = sample_state()
  var after = copy before, tx = saved_state.fake_tx("ci", Moment.epoch())
  make_edit(edit after)
  saved_state.run_rules(before, after, edit tx)
  tx.broken_rule is none
}

test "a project keeps its production" {
  expect is_allowed(state => _ = state.projects.update("shop", it => it.stages = ["test"]))
  expect not is_allowed(state => _ = state.projects.update("shop", it => it.production = "test"))
  expect not is_allowed(state => state.projects.remove("shop"))
}

test "a commit is never edited or removed" {
  child = Commit { parents: ["a"], committed_at: noon, title: "" }
  expect is_allowed(state => state.commits.insert(("shop", "b"), child))
  expect not is_allowed(state => state.commits.put(("shop", "a"), child))
  expect not is_allowed(state => state.commits.remove(("shop", "a")))
}

fn commit_on(parent: Id) -> Commit { Commit { parents: [parent], committed_at: noon, title: "" } }

fn allows_commits(first: (RecordKey, Id), second: (RecordKey, Id)) -> Bool {
  is_allowed(state => {
    for (key, parent) in [first, second] { state.commits.insert(key, commit_on(parent)) }
  })
}

test "no commit is its own ancestor" {
  expect not is_allowed(state => state.commits.insert(("shop", "b"), commit_on("b")))
  expect not allows_commits((("shop", "b"), "c"), (("shop", "c"), "b"))
  expect allows_commits((("shop", "b"), "c"), (("shop", "c"), "a"))

  // Each project has its own commits.
  expect allows_commits((("shop", "b"), "c"), (("blog", "c"), "b"))
}

test "a pair names two commits of its project, and is never removed" {
  expect is_allowed(state => state.pairs.insert(("shop", "pick", "a"), ()))
  for key in [("shop", "pick", "zz"), ("shop", "zz", "a"), ("blog", "pick", "a")] {
    expect not is_allowed(state => state.pairs.insert(key, ()))
  }

  expect not is_allowed(state => state.pairs.remove(("shop", "pick", "fix")))
}

test "no commit is its own copy" {
  expect not is_allowed(state => state.pairs.insert(("shop", "a", "a"), ()))
  expect not is_allowed(state => state.pairs.insert(("shop", "fix", "pick"), ()))
}

test "a mark names a commit of its project, isn't before 2000, and is never removed" {
  expect is_allowed(state => state.marks.insert(("shop", "a", year_2000, true), ()))
  expect not is_allowed(state => state.marks.insert(("shop", "a", year_2000 - 1us, true), ()))
  expect not is_allowed(state => state.marks.insert(("shop", "zz", noon, true), ()))
  expect not is_allowed(state => state.marks.insert(("blog", "a", noon, true), ()))
  expect not is_allowed(state => state.marks.remove(("shop", "fix", noon, true)))
}

test "a deployment is never edited, or removed without being withdrawn" {
  later = deployment_at(noon + 1h)
  expect is_allowed(state => state.deployments.insert(("shop", "d2"), later))
  expect not is_allowed(state => state.deployments.put(("shop", "d1"), later))
  expect not is_allowed(state => state.deployments.remove(("shop", "d1")))
}

fn move_to_withdrawn(edit state: State, id: Str) {
  state.withdrawn.insert(("shop", id), state.deployments.get(("shop", id)) else panic("it's there"))
  state.deployments.remove(("shop", id))
}

test "a withdrawn deployment is kept as it was posted, and never comes back" {
  expect is_allowed(state => move_to_withdrawn(edit state, "old1"))
  expect not is_allowed(state => state.deployments.remove(("shop", "old1")))
  expect not is_allowed(state => {
    move_to_withdrawn(edit state, "old1")
    state.withdrawn.put(("shop", "old1"), deployment_at(noon))
  })

  for id in ["old1", "zz", "gone"] {
    expect not is_allowed(state => state.withdrawn.put(("shop", id), deployment_at(Moment.epoch())))
  }

  expect not is_allowed(state => state.withdrawn.remove(("shop", "gone")))
  expect not is_allowed(state => state.deployments.insert(("shop", "gone"), deployment_at(noon)))
}

test "a deployment that a rollback or an incident names isn't withdrawn" {
  expect not is_allowed(state => move_to_withdrawn(edit state, each("d0", "d1")))
}

test "a past cursor is never forgotten" {
  expect is_allowed(state => state.past_cursors.insert(("shop", "d1"), ()))
  expect not is_allowed(state => state.past_cursors.remove(("shop", "gone")))
}

test "a rollback restores an earlier success, and is never removed" {
  expect is_allowed(state => state.rollbacks.insert(("shop", "r2"), rollback_to("d0")))
  expect not is_allowed(state => state.rollbacks.insert(("shop", "r2"), rollback_to("d1")))
  expect not is_allowed(state => state.rollbacks.insert(("blog", "r2"), rollback_to("d0")))
  expect not is_allowed(state => state.rollbacks.remove(("shop", "r1")))
}

test "a rollback is no earlier than the deployment that it undoes" {
  tied = Rollback { ..rollback_to("d0"), finished_at: noon }
  early = Rollback { ..tied, finished_at: noon - 1us }
  expect is_allowed(state => state.rollbacks.insert(("shop", "r2"), tied))
  expect not is_allowed(state => state.rollbacks.insert(("shop", "r2"), early))
}

test "what's known of an incident stays known" {
  key = ("shop", "i1")
  expect is_allowed(state => state.incidents.put(key, Incident { ..blamed, resolved_at: noon }))
  expect not is_allowed(state => state.incidents.put(key, Incident { ..blamed, deployment: none }))
  expect not is_allowed(state => state.incidents.remove(key))
}

test "an incident's cause is a release of its project" {
  key = ("shop", "i2")
  expect is_allowed(state => state.incidents.put(key, blamed))
  expect is_allowed(state => state.incidents.put(key, Incident { ..blamed, deployment: none }))
  expect not is_allowed(state => state.incidents.put(key, Incident { ..blamed, deployment: "d9" }))
  expect not is_allowed(state => {
    state.projects.insert("blog", Project { stages: [], production: "live" })
    state.incidents.put(("blog", "i2"), blamed)
  })

  expect not is_allowed(state => {
    staged = Deployment { ..deployment_at(noon), environment: "test" }
    state.deployments.insert(("shop", "s1"), staged)
    state.incidents.put(key, Incident { ..blamed, deployment: "s1" })
  })
}

test "no new deployment, rollback or incident is before 2000" {
  key = ("shop", "new")
  time = each(Moment.epoch(), year_2000 - 1us, year_2000)
  is_fine = time == year_2000
  rollback = Rollback { deployment: "old2", restores: "old1", finished_at: time }
  incident = Incident { ..blamed, started_at: time }
  expect is_allowed(state => state.deployments.insert(key, deployment_at(time))) == is_fine
  expect is_allowed(state => state.rollbacks.insert(key, rollback)) == is_fine
  expect is_allowed(state => state.incidents.insert(key, incident)) == is_fine
  expect is_allowed(
    state => _ = state.incidents.update(("shop", "old"), it => it.resolved_at = time)
  )
}
