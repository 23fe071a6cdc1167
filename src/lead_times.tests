import server/scenarios
import ./scene { at, commit, deploy, get, roll_back, with_shop }

fn lead_time(id: Str, field: Str) -> Text { get("commits/{id}").json_at("lead_time.{field}") }

test "a lead time ends at the first success in production, whatever follows" with scenarios {
  with_shop(() => {
    commit("a", [], 0)
    deploy("d1", "a", 1)
    commit("b", ["a"], 10)
    deploy("s1", "b", 15, "staging")
    deploy("d2", "b", 20, status: "failed")
    expect get("commits/b").json_at("lead_time") == `{"status":"pending"}`

    deploy("d3", "b", 30)
    measured = get("commits/b").json_at("lead_time")
    expect measured
      == `{"status":"measured","deployment":"d3","seconds":1200,"stages":[`
        + `{"environment":"staging","seconds":300},{"environment":"production","seconds":900}]}`

    roll_back("r1", "d3", "d1", 40)
    expect get("commits/b").text_at("status") == "waiting"
    expect get("commits/b").json_at("lead_time") == measured
    deploy("d4", "b", 50)
    expect get("commits/b").text_at("status") == "live"
    expect get("commits/b").json_at("lead_time") == measured
  })
}

test "a lead time isn't guessed" with scenarios {
  with_shop(() => {
    commit("a", [], 0)
    deploy("d1", "lost", 10)
    deploy("d2", "a", 20)
    expect lead_time("a", "status") == `"unknown"` and get("commits/lost").status() == 404
    commit("lost", ["a"], 5)
    expect lead_time("a", "seconds") == "600"

    deploy("s1", "stray", 8, "staging")
    expect lead_time("a", "seconds") == "600" and lead_time("a", "stages") == "null"

    commit("future", ["a"], 1_000_000_000)
    deploy("d3", "future", 30)
    expect lead_time("future", "status") == `"misdated"`
  })
}

test "a stage that's skipped or reached out of turn has no wait" {
  expect split_by_stage(at(0), [at(1), at(3)], at(7)) == [1m, 2m, 4m]
  expect split_by_stage(at(0), [none, at(3)], at(7)) == [none, 3m, 4m]
  expect split_by_stage(at(0), [at(3), at(1)], at(7)) == [3m, none, 4m]
  expect split_by_stage(at(0), [at(-1), at(8)], at(7)) == [none, none, 7m]
  expect split_by_stage(at(0), [at(0), at(0)], at(0)) == [0s, 0s, 0s]
}

test "a commit that's dated after a missing one was deployed is taken not to be under it"
    with scenarios {
  with_shop(() => {
    deploy("d1", "lost", 10)
    commit("a", [], 15)
    expect lead_time("a", "status") == `"pending"`
      and get("commits/a").text_at("status") == "waiting"
    commit("lost", ["a"], 5)
    expect lead_time("a", "status") == `"misdated"` and get("commits/a").text_at("status") == "live"
  })
}
