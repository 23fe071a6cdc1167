import server/scenarios
import ./scene { commit, deploy, get, roll_back, with_shop }

with scenarios

// The waiting list, as in "b:removed c:waiting".
fn waiting(query: Str = "") -> Text {
  reply = get("waiting{query}")
  entries = List.filled_by(reply.int_at("changes.size"), at => {
    was_removed = reply.json_at("changes.{at}.was_removed") == "true"
    status = if was_removed { "removed" } else { reply.text_at("changes.{at}.status") }
    "{reply.text_at("changes.{at}.id")}:{status}"
  })

  entries.join(" ")
}

fn commit_a_b_c() {
  commit("a", [], 0)
  commit("b", ["a"], 1)
  commit("c", ["b"], 2)
}

test "a change waits until it's deployed to production" {
  with_shop(() => {
    expect waiting() == ""
    commit_a_b_c()
    deploy("d1", "b", 10, "staging")
    deploy("d2", "c", 11, status: "failed")
    expect waiting() == "a:waiting b:waiting c:waiting"
    expect waiting("?offset=1&limit=1") == "b:waiting" and waiting("?offset=4") == ""
    expect get("waiting?limit=1").int_at("total") == 3

    deploy("d3", "a", 12)
    expect waiting() == "b:waiting c:waiting"
    expect get("waiting").json_at("changes.0.live_in") == `["staging"]`
    expect get("waiting").json_at("changes.1.live_in") == "[]"
  })
}

test "a rollback returns what it removed, until that's deployed again" {
  with_shop(() => {
    commit_a_b_c()
    deploy("d1", "a", 10)
    deploy("d2", "b", 20)
    deploy("d3", "c", 30)
    roll_back("r2", "d3", "d2", 30)
    expect waiting() == "c:removed"
    roll_back("r1", "d2", "d1", 40)
    expect waiting() == "b:removed c:removed"
    deploy("d4", "c", 50)
    expect waiting() == ""
  })
}

test "a rollback of staging leaves production alone" {
  with_shop(() => {
    commit_a_b_c()
    deploy("s1", "a", 10, "staging")
    deploy("s2", "c", 11, "staging")
    deploy("d1", "c", 12)
    roll_back("r1", "s2", "s1", 13)
    expect waiting() == ""
  })
}

test "a hotfix from an older commit drops the changes that it lacks" {
  with_shop(() => {
    commit_a_b_c()
    deploy("d1", "c", 10)
    commit("fix", ["b"], 11)
    deploy("d2", "fix", 12)
    expect waiting() == "c:removed"
  })
}

test "a change that may be under a missing commit is unknown while that's live" {
  with_shop(() => {
    commit_a_b_c()
    deploy("d1", "a", 10)
    deploy("d2", "lost", 20)
    commit("child", ["lost"], 15)
    expect waiting() == "a:unknown b:unknown c:unknown child:waiting"
    roll_back("r1", "d2", "d1", 30)
    expect waiting() == "b:waiting c:waiting child:waiting"
  })
}

test "whether a change was removed is unknown if a missing commit may have carried it" {
  with_shop(() => {
    commit_a_b_c()
    deploy("d1", "a", 10)
    deploy("d2", "lost", 20)
    expect get("commits/a").json_at("was_removed") == "null"
    roll_back("r1", "d2", "d1", 30)
    expect get("commits/a").json_at("was_removed") == "false"
    for id in ["b", "c"] { expect get("commits/{id}").json_at("was_removed") == "null" }

    commit("lost", ["b"], 15)
    expect get("commits/b").json_at("was_removed") == "true"
    expect get("commits/c").json_at("was_removed") == "false"
  })
}

test "two rollbacks in the same second return what both removed, whatever their ids" {
  (first, second) = each(("r1", "r2"), ("r9", "r10"))
  with_shop(() => {
    commit_a_b_c()
    deploy("d1", "a", 10)
    deploy("d2", "b", 20)
    deploy("d3", "c", 30)
    roll_back(first, "d3", "d2", 40)
    roll_back(second, "d2", "d1", 40)
    expect waiting() == "b:removed c:removed"
  })
}
