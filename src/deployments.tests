import server/scenarios
import ./scene { builder, commit, deploy, get, is_refused, member, post_deployment, with_shop }

with scenarios

test "a deployment can be posted again, but not changed" {
  with_shop(() => {
    deploy("d1", "a", 10)
    expect post_deployment("d1", "a", 10).status() == 200
    expect is_refused(post_deployment("d1", "a", 10, status: "failed"), 409, "already_recorded")
    expect get("deployments").int_at("deployments.size") == 1
    expect get("deployments").text_at("deployments.0.status") == "succeeded"
  })
}

test "a deployment to an unknown environment, or in the future, is refused" {
  with_shop(() => {
    expect is_refused(post_deployment("d1", "a", 10, "prod"), 422, "unknown_environment")

    // A scene starts 33 hours after minute 0.
    expect is_refused(post_deployment("d1", "a", 33 * 60 + 6), 422, "in_the_future")
    deploy("d1", "a", 33 * 60 + 4)
  })
}

test "a project's deployments are listed newest first, in pages" {
  with_shop(() => {
    deploy("x", "b", 20)
    deploy("y", "a", 10)
    deploy("z", "c", 30, "staging")
    first = get("deployments?limit=2")
    expect first.text_at("deployments.0.id") == "z" and first.text_at("deployments.1.id") == "x"
    second = get("deployments?limit=2&cursor={first.text_at("next")}")
    expect second.text_at("deployments.0.id") == "y" and second.json_at("next") == "null"

    expect builder().put("/projects/sho", `{"production":"live"}`).status() == 201
    expect member().get("/projects/sho/deployments").int_at("deployments.size") == 0
    expect member().get("/projects/blog/deployments").status() == 404
  })
}

fn introduced(id: Str) -> Text { get("deployments/{id}").json_at("introduced") }

test "a change is introduced to each environment by its first successful deployment there" {
  with_shop(() => {
    commit("a", [], 0)
    commit("b", ["a"], 1)
    commit("c", ["b"], 2)
    deploy("staged", "c", 10, "staging")
    deploy("broken", "c", 11, status: "failed")
    deploy("first", "b", 12)
    deploy("second", "c", 13)
    deploy("again", "c", 14)
    expect introduced("staged") == `["a","b","c"]` and introduced("broken") == "[]"
    expect introduced("first") == `["a","b"]` and introduced("second") == `["c"]`
    expect introduced("again") == "[]"
    expect get("deployments/other").status() == 404
  })
}

test "a hotfix introduces what's under it, and its merge doesn't introduce that again" {
  with_shop(() => {
    commit("base", [], 0)
    deploy("d1", "base", 5)
    commit("passenger", ["base"], 10)
    commit("feature", ["passenger"], 11)
    commit("fix", ["passenger"], 12)
    deploy("hotfix", "fix", 15)
    commit("merge", ["feature", "fix"], 20)
    deploy("d2", "merge", 25)
    expect introduced("hotfix") == `["passenger","fix"]`
    expect introduced("d2") == `["feature","merge"]`
  })
}

test "a deployment that's posted late takes its place by its time, and a tie goes by id" {
  with_shop(() => {
    deploy("d3", "b", 20)
    commit("b", ["a"], 1)
    commit("a", [], 0)
    expect introduced("d3") == `["a","b"]`
    deploy("late", "a", 10)
    deploy("d2", "b", 20)
    expect introduced("late") == `["a"]` and introduced("d2") == `["b"]`
    expect introduced("d3") == "[]"
  })
}

test "deployments with the same time go by id, unless a fraction of a second tells them apart" {
  with_shop(() => {
    commit("a", [], 0)
    commit("b", ["a"], 1)
    expect post_deployment("d9", "a", "2027-03-01T08:00:00Z").status() == 201
    expect post_deployment("d10", "b", "2027-03-01T08:00:00Z").status() == 201
    expect get("commits/b").text_at("status") == "waiting"
    expect post_deployment("d11", "b", "2027-03-01T08:00:00.000001Z").status() == 201
    expect get("commits/b").text_at("status") == "live"
  })
}

test "what's under a missing commit is unknown until that's posted" {
  with_shop(() => {
    commit("a", [], 0)
    commit("c", ["b"], 2)
    deploy("d1", "c", 10)
    commit("d", ["c", "a"], 11)
    deploy("d2", "d", 20)
    first = get("deployments/d1")
    expect first.text_at("ancestry") == "unknown" and first.json_at("missing_commits") == `["b"]`
    second = get("deployments/d2")
    expect second.text_at("ancestry") == "unknown" and second.json_at("missing_commits") == "[]"
    expect introduced("d1") == `["c"]` and introduced("d2") == `["d"]`
    expect second.json_at("possibly_introduced") == `["a"]`

    commit("b", ["a"], 1)
    expect introduced("d1") == `["a","b","c"]` and introduced("d2") == `["d"]`
    for id in ["d1", "d2"] {
      expect get("deployments/{id}").text_at("ancestry") == "known"
    }
  })
}

test "a missing commit can't hide its descendants, or a commit made after it was deployed" {
  with_shop(() => {
    deploy("d1", "lost", 10)
    commit("child", ["lost"], 5)
    commit("tied", [], 10)
    commit("newer", [], 11)
    commit("merge", ["child", "tied", "newer"], 12)
    deploy("d2", "merge", 20)
    expect introduced("d2") == `["child","newer","merge"]`
    expect get("deployments/d2").json_at("possibly_introduced") == `["tied"]`
  })
}
