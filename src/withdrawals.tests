// Tests of withdrawing a deployment.
import server/scenarios { anonymous, kill, start }
import ./scene {
  all_reads, builder, clock, commit, delete_deployment, deploy, get, is_refused, measured, member,
  post_deployment, post_incident, post_marks, post_rollback, roll_back, standing, waits,
  with_b_waiting, withdraw,
}

with scenarios

fn listed_deployments() -> Text {
  reply = get("deployments")
  count = reply.int_at("deployments.size")
  List.filled_by(count, n => reply.text_at("deployments.{n}.id")).join(" ")
}

test "once a dry run is withdrawn, the real release ends the lead time, even after a restart" {
  with_b_waiting(() => {
    deploy("d2", "b", clock("10:00"))
    deploy("d3", "b", clock("14:00"))
    expect standing("b") == "live 3600"

    withdraw("d2")
    expect standing("b") == "live 18000" and get("deployments/d3").json_at("introduced") == `["b"]`
    expect get("report").int_at("releases.total") == 2 and measured() == (2, 9_900)
    expect listed_deployments() == "d3 d1" and get("deployments/d2").status() == 404

    before = all_reads()
    kill()
    start([])
    expect all_reads() == before
  })
}

test "once a release of the wrong commit is withdrawn, its changes were never live" {
  with_b_waiting(() => {
    commit("c", ["b"], clock("09:30"))
    expect post_marks(["c"], true, clock("09:45")).status() == 200
    deploy("d2", "c", clock("10:00"))
    expect standing("b") == "live 3600" and standing("c") == "live 1800"

    withdraw("d2")
    expect standing("c") == "abandoned pending" and standing("b") == "waiting pending"
    expect get("commits/b").json_at("was_removed") == "false"
    deploy("d3", "b", clock("10:00"))
    expect standing("b") == "live 3600"
  })
}

test "a stage's wait goes by the deployments that remain" {
  with_b_waiting(() => {
    deploy("s1", "b", clock("10:00"), "staging")
    deploy("s2", "b", clock("12:00"), "staging")
    deploy("d2", "b", clock("14:00"))
    expect waits("b") == "staging:3600 production:14400"
    withdraw("s1")
    expect waits("b") == "staging:10800 production:7200"
    withdraw("s2")
    expect waits("b") == "staging:null production:18000"
    expect get("commits/b").json_at("live_in") == `["production"]`
  })
}

test "a failed release that's withdrawn is no failure" {
  with_b_waiting(() => {
    deploy("d2", "b", clock("10:00"), status: "failed")
    deploy("d3", "b", clock("11:00"))
    before = get("report")
    expect before.int_at("releases.failed") == 1 and before.int_at("releases.total") == 3
    expect before.int_at("recovery.recovered.median_seconds") == 3_600

    withdraw("d2")
    after = get("report")
    expect after.int_at("releases.failed") == 0 and after.int_at("releases.total") == 2
    expect get("failures").body == `{"total":0,"failures":[]}`
  })
}

test "a mistyped commit isn't missing once its deployment is withdrawn" {
  with_b_waiting(() => {
    deploy("d2", "bb", clock("10:00"))
    expect get("missing-commits").json_at("ids") == `["bb"]`
    expect standing("a") == "unknown 1800" and standing("b") == "unknown unknown"

    withdraw("d2")
    expect get("missing-commits").json_at("ids") == "[]"
    expect standing("a") == "live 1800" and standing("b") == "waiting pending"
    expect get("report").int_at("lead_time.releases_unknown") == 0
  })
}

test "a withdrawal needs a build system and a deployment of that project, and can be repeated" {
  with_b_waiting(() => {
    deploy("d2", "b", clock("10:00"))
    expect builder().put("/projects/blog", `{"production":"production"}`).status() == 201
    before = all_reads()
    expect anonymous().delete("/projects/shop/deployments/d2").status() == 401
    expect member().delete("/projects/shop/deployments/d2").status() == 403
    for project in ["blog", "wiki"] {
      expect builder().delete("/projects/{project}/deployments/d2").status() == 404
    }

    for id in ["zz", "z".repeat(4_000)] { expect delete_deployment(id).status() == 404 }
    expect standing("b") == "live 3600" and all_reads() == before

    for _ in 0..2 { withdraw("d2") }
    kill()
    start([])
    withdraw("d2")
    expect builder().delete("/projects/blog/deployments/d2").status() == 404
  })
}

test "a late repeat doesn't bring a withdrawn deployment back, and its id stays taken" {
  with_b_waiting(() => {
    before = all_reads()
    deploy("d2", "b", clock("10:00"))
    withdraw("d2")
    kill()
    start([])
    expect post_deployment("d2", "b", clock("10:00")).status() == 200
    expect is_refused(post_deployment("d2", "b", clock("11:00")), 409, "already_recorded")
    expect all_reads() == before
  })
}

test "a deployment that a rollback or an incident names can't be withdrawn" {
  with_b_waiting(() => {
    deploy("d2", "b", clock("10:00"))
    deploy("d3", "b", clock("11:00"))
    roll_back("r1", "d2", "d1", clock("10:30"))
    expect post_incident("i1", clock("11:10")).status() == 201
    expect post_incident("i1", clock("11:10"), "d3").status() == 200
    before = all_reads()
    for id in ["d1", "d2", "d3"] {
      expect is_refused(delete_deployment(id), 409, "deployment_in_use")
    }

    expect all_reads() == before

    // They don't hold another project's deployment with the same id.
    expect builder().put("/projects/blog", `{"production":"production"}`).status() == 201
    for id in ["d1", "d2", "d3"] {
      same = get("deployments/{id}").json_at("deployment")
      expect builder().post("/projects/blog/deployments", same).status() == 201
      expect builder().delete("/projects/blog/deployments/{id}").status() == 200
    }

    expect all_reads() == before
  })
}

test "a new rollback or incident can't name a withdrawn deployment" {
  with_b_waiting(() => {
    deploy("d2", "b", clock("10:00"))
    deploy("d3", "b", clock("11:00"))
    withdraw("d2")
    for reply in [
      post_rollback("r1", "d2", "d1", clock("12:00")),
      post_rollback("r1", "d3", "d2", clock("12:00")),
      post_incident("i1", clock("12:00"), "d2"),
    ] {
      expect is_refused(reply, 422, "unknown_deployment")
    }
  })
}

test "a deployment to a stage that was dropped can be withdrawn" {
  with_b_waiting(() => {
    deploy("s1", "b", clock("10:00"), "staging")
    expect builder().put("/projects/shop", `{"production":"production"}`).status() == 200
    withdraw("s1")
    expect listed_deployments() == "d1"
  })
}
