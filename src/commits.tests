import json
import server/scenarios { Reply }
import ./scene {
  at, builder, clock, commit, commit_json, deploy, get, is_refused, post, post_commit, post_commits,
  with_b_waiting, with_shop,
}

with scenarios

test "a commit that's posted again is only added once" {
  with_shop(() => {
    merge = commit_json("m", ["a", "b"], 5)
    expect post_commits([merge, merge]).body == `{"added":1,"already_known":1}`
    again = post_commits([commit_json("m", ["b", "a"], 5), commit_json("a", [], 0)])
    expect again.body == `{"added":1,"already_known":1}`
  })
}

test "a batch that contradicts a known commit saves nothing" {
  with_shop(() => {
    commit("a", [], 0)
    child = commit_json("b", ["a"], 1)
    for other in [commit_json("a", ["z"], 0), commit_json("a", [], 1)] {
      refused = post_commits([child, other])
      expect is_refused(refused, 409, "already_recorded") and refused.contains("commits[1]")
    }

    expect post_commits([child]).int_at("added") == 1
  })
}

test "a commit can't be its own ancestor" {
  with_shop(() => {
    expect is_refused(post_commit("a", ["a"], 0), 409, "cycle")
    pair = [commit_json("a", ["b"], 0), commit_json("b", ["a"], 0)]
    expect is_refused(post_commits(pair), 409, "cycle")

    commit("c", ["b"], 2)
    commit("b", ["a", "a"], 1)
    expect is_refused(post_commit("a", ["c"], 0), 409, "cycle")
    expect get("missing-commits").json_at("ids") == `["a"]`
    commit("a", [], 0)
  })
}

test "a commit needs its parents and a project" {
  with_shop(() => {
    orphan = `{"commits":[{"id":"a","committed_at":"2027-01-01T00:00:00Z"}]}`
    expect post("commits", orphan).status() == 400
    expect builder().post("/projects/blog/commits", `{"commits":[]}`).status() == 404
  })
}

test "a commit that a parent or a deployment names is listed as missing until it's posted" {
  with_shop(() => {
    commit("c", ["b"], 2)
    deploy("d1", "a", 10)
    expect get("missing-commits").body == `{"total":2,"ids":["a","b"]}`
    expect get("missing-commits?offset=1").body == `{"total":2,"ids":["b"]}`
    commit("b", ["a"], 1)
    commit("a", [], 0)
    expect get("missing-commits").body == `{"total":0,"ids":[]}`
  })
}

test "an id in capitals is another commit" {
  with_b_waiting(() => {
    deploy("d2", "B", clock("10:00"))
    expect get("missing-commits").json_at("ids") == `["B"]` and get("commits/B").status() == 404
    expect get("commits/b").text_at("status") == "unknown"
  })
}

fn post_titled(id: Str, title: Str) -> Reply {
  body = json.object().put("id", id).put("parents", List<Text>()).put("committed_at", at(0))
  post_commits([body.put("title", title).finish()])
}

test "the first title that's posted is kept" {
  with_shop(() => {
    expect post_titled("a", "Add gifts").int_at("added") == 1
    expect post_titled("a", "Add presents").int_at("already_known") == 1
    expect get("commits/a").text_at("title") == "Add gifts"
  })
}

test "a commit is taken at each of its limits, and refused past it" {
  with_shop(() => {
    (extra, status) = each((0, 200), (1, 400))
    parents = List.filled_by<Text>(100 + extra, n => "p{n}")
    expect post_commit("merge", parents, 0).status() == status
    expect post_titled("wordy", "a".repeat(1_000 + extra)).status() == status
    expect post_titled("a".repeat(200 + extra), "").status() == status
    expect post_commits(List.filled(1_000 + extra, commit_json("a", [], 0))).status() == status
  })
}
