import server/scenarios
import ./scene { at, deploy, get, is_refused, post_incident, roll_back, with_shop }

with scenarios

// Each failure's kind and seconds to recover, as in "rollback:600 incident:null".
fn recoveries(query: Str = "") -> Text {
  reply = get("failures{query}")
  entries = List.filled_by(reply.int_at("failures.size"), n => {
    "{reply.text_at("failures.{n}.kind")}:{reply.json_at("failures.{n}.recovery_seconds")}"
  })

  entries.join(" ")
}

test "a failed deployment lasts until production's next success or rollback" {
  with_shop(() => {
    deploy("d1", "a", 0)
    deploy("d2", "b", 10, status: "failed")
    deploy("s1", "b", 11, "staging")
    deploy("s2", "b", 12, "staging", "failed")
    roll_back("r1", "s2", "s1", 13)
    expect recoveries() == "failed_deployment:null"
    deploy("d3", "b", 20)
    expect recoveries() == "failed_deployment:600"
    roll_back("r2", "d2", "d1", 15)
    expect recoveries() == "failed_deployment:300"
  })
}

test "a bad release lasts until its first rollback, unless an incident gives its times" {
  with_shop(() => {
    deploy("d1", "a", 0)
    deploy("d2", "b", 10)
    roll_back("r1", "d2", "d1", 40)
    roll_back("r2", "d2", "d1", 30)
    expect recoveries() == "rollback:1200"
    expect post_incident("i1", 25, "d2").status() == 201
    expect recoveries() == "incident:null"
    expect post_incident("i1", 25, end: 32).status() == 200
    expect recoveries() == "incident:420"
    expect get("failures").text_at("failures.0.deployment") == "d2"
  })
}

test "a period has the failures that start in it" {
  with_shop(() => {
    for n in 1..=3 {
      expect post_incident("i{4 - n}", n * 10, end: n * 11).status() == 201
    }

    expect recoveries() == "incident:60 incident:120 incident:180"
    expect recoveries("?from={at(20)}&to={at(30)}") == "incident:120"
    expect recoveries("?offset=2") == "incident:180"
    expect is_refused(get("failures?from={at(30)}&to={at(20)}"), 400, "ends_before_start")
  })
}
