import server/scenarios { Reply }
import ./scene {
  at, clock, commit, deploy, get, post_incident, roll_back, standing, with_b_waiting, with_shop,
}

with scenarios

test "with no releases there's no share, and no recovery time" {
  with_shop(() => {
    deploy("s1", "a", 0, "staging", "failed")
    report = get("report")
    expect report.int_at("releases.total") == 0
      and report.json_at("releases.failed_share") == "null"
    expect report.json_at("recovery.recovered")
      == `{"count":0,"median_seconds":null,"p90_seconds":null,"max_seconds":null}`
  })
}

test "a release fails once, however much goes wrong with it" {
  with_shop(() => {
    deploy("d1", "a", 0)
    deploy("d2", "b", 10)
    roll_back("r1", "d2", "d1", 20)
    expect post_incident("i1", 12, "d2", 22).status() == 201
    expect post_incident("i2", 13, "d2").status() == 201
    deploy("d3", "c", 30, status: "failed")
    deploy("d4", "c", 50)

    report = get("report")
    expect report.json_at("releases")
      == `{"total":4,"failed":2,"failed_share":0.5,`
        + `"failed_to_deploy":1,"rolled_back":1,"caused_incident":1}`
    expect report.json_at("recovery")
      == `{"recovered":{"count":2,"median_seconds":900,`
        + `"p90_seconds":1140,"max_seconds":1200},"ongoing":1}`

    // The rollback and the incidents came after this period, but its release still failed.
    early = get("report?from={at(10)}&to={at(11)}")
    expect early.int_at("releases.total") == 1 and early.int_at("releases.failed") == 1
    expect early.int_at("recovery.recovered.count") == 0
  })
}

test "lead times are split by stage, and counted in the period of their first delivery" {
  with_shop(() => {
    commit("a", [], 0)
    commit("b", ["a"], 10)
    deploy("s1", "b", 20, "staging")
    deploy("d1", "b", 60)
    commit("fix", ["b"], 70)
    deploy("d2", "fix", 75)
    deploy("s2", "fix", 80, "staging")
    deploy("again", "fix", 100)
    commit("c", ["fix"], 110)

    report = get("report")
    expect report.json_at("lead_time.measured")
      == `{"count":3,"median_seconds":3000,"p90_seconds":3480,"max_seconds":3600}`
    expect report.text_at("stages.0.environment") == "staging"
    expect report.int_at("stages.0.wait.median_seconds") == 900
    expect report.int_at("stages.0.skipped") == 1 and report.int_at("stages.1.skipped") == 0
    expect report.int_at("stages.1.wait.median_seconds") == 2400
    expect report.int_at("not_live.waiting") == 1
    expect report.text_at("not_live.oldest_waiting_since") == "{at(110)}"

    expect get("report?to={at(75)}").int_at("lead_time.measured.count") == 2
    expect get("report?from={at(75)}").int_at("lead_time.measured.count") == 1
    expect get("report?from={at(76)}").int_at("lead_time.measured.count") == 0
  })
}

test "what's unknown is counted apart, and stays out of the figures" {
  with_shop(() => {
    commit("a", [], 0)
    commit("aside", [], 1)
    deploy("d1", "lost", 10)
    commit("b", ["a"], 20)
    commit("future", ["b"], 50)
    deploy("s1", "stray", 25, "staging")
    deploy("d2", "future", 30)

    report = get("report")
    expect report.json_at("lead_time")
      == `{"measured":{"count":1,"median_seconds":600,`
        + `"p90_seconds":600,"max_seconds":600},"unknown":2,"misdated":1,"stages_unknown":1,`
        + `"releases_unknown":2}`
    expect report.int_at("stages.1.wait.count") == 0 and report.int_at("not_live.waiting") == 1

    deploy("d3", "lost", 40)
    expect get("report").json_at("not_live")
      == "\{\"waiting\":2,\"unknown\":2,\"abandoned\":0,\"oldest_waiting_since\":\"{at(20)}\"}"
  })
}

test "a period's report says that one of its releases has missing ancestry" {
  with_shop(() => {
    commit("a", [], 0)
    deploy("d1", "a", 10)
    commit("slow", ["a"], 20)
    commit("quick", ["lost"], 1_000)
    deploy("d2", "quick", 1_005)

    late = "report?from={at(900)}"
    expect get(late).int_at("lead_time.measured.median_seconds") == 5 * 60
    expect get(late).int_at("lead_time.releases_unknown") == 1
    expect get("report?to={at(900)}").int_at("lead_time.releases_unknown") == 0

    commit("lost", ["slow"], 30)
    expect get(late).int_at("lead_time.measured.median_seconds") == 975 * 60
    expect get(late).int_at("lead_time.releases_unknown") == 0
  })
}

// How many releases a report has, how many of them failed, and how many recoveries it has.
fn counts(report: Reply) -> (Int, Int, Int) {
  (
    report.int_at("releases.total"),
    report.int_at("releases.failed"),
    report.int_at("recovery.recovered.count"),
  )
}

test "an incident during a long rollout is in its own period, and fails a release in the next" {
  with_b_waiting(() => {
    deploy("d2", "b", clock("14:00"))
    expect post_incident("i1", clock("11:00"), "d2", clock("11:20")).status() == 201

    morning = get("report?to={clock("12:00")}")
    expect counts(morning) == (1, 0, 1)
    expect morning.int_at("recovery.recovered.max_seconds") == 1_200
    expect counts(get("report?from={clock("12:00")}")) == (1, 1, 0)
    instant = get("report?from={clock("14:00")}&to={clock("14:00")}")
    expect instant.status() == 200 and counts(instant) == (0, 0, 0)
  })
}

test "fractions of a second are shown, and count in the figures" {
  with_b_waiting(() => {
    deploy("d2", "b", "2026-01-01T10:00:00.5Z")
    expect get("deployments/d2").text_at("deployment.finished_at") == "2026-01-01T10:00:00.500Z"
    expect standing("b") == "live 3600.5"
    expect get("report").json_at("lead_time.measured")
      == `{"count":2,"median_seconds":2700.25,"p90_seconds":3420.45,"max_seconds":3600.5}`
  })
}
