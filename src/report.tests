import server/scenarios
import ./scene { at, deploy, get, post_incident, roll_back, with_shop }

with scenarios

test "with no releases there's no share, and no recovery time" {
  with_shop(() => {
    deploy("s1", "a", 0, "staging", "failed")
    report = get("report")
    expect report.int_at("releases.total") == 0
      and report.json_at("releases.failed_share") == "null"
    expect report.json_at("recovery.recovered")
      == `{"count":0,"median_seconds":null,"p90_seconds":null,"max_seconds":null}`
  })
}

test "a release fails once, however much goes wrong with it" {
  with_shop(() => {
    deploy("d1", "a", 0)
    deploy("d2", "b", 10)
    roll_back("r1", "d2", "d1", 20)
    expect post_incident("i1", 12, "d2", 22).status() == 201
    expect post_incident("i2", 13, "d2").status() == 201
    deploy("d3", "c", 30, status: "failed")
    deploy("d4", "c", 50)

    report = get("report")
    expect report.json_at("releases")
      == `{"total":4,"failed":2,"failed_share":0.5,`
        + `"failed_to_deploy":1,"rolled_back":1,"caused_incident":1}`
    expect report.json_at("recovery")
      == `{"recovered":{"count":2,"median_seconds":900,`
        + `"p90_seconds":1140,"max_seconds":1200},"ongoing":1}`

    // The rollback and the incidents came after this period, but its release still failed.
    early = get("report?from={at(10)}&to={at(11)}")
    expect early.int_at("releases.total") == 1 and early.int_at("releases.failed") == 1
    expect early.int_at("recovery.recovered.count") == 0
  })
}
