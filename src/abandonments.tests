import json
import server/scenarios { Reply }
import ./scene { builder, commit, is_refused, member, post, post_marks, with_first_release }

with scenarios

fn mark_a_at(time: Str) -> Reply {
  commits: List<Text> = ["a"]
  body = json.object().put("commits", commits).put("abandoned", true)
  post("abandonments", body.put("at", time).finish())
}

test "a mark is known just if its commit, its verdict and its time all match" {
  with_first_release(() => {
    expect post_marks(["b", "b"], true, 10).body == `{"added":1,"already_known":1}`
    expect post_marks(["a", "b"], true, 10).body == `{"added":1,"already_known":1}`
    expect post_marks(["b"], false, 10).int_at("added") == 1
    expect post_marks(["b"], true, 9).int_at("added") == 1
    expect post_marks(["b"], true, 10).int_at("already_known") == 1

    expect mark_a_at("2026-03-02T12:00:00Z").int_at("added") == 1
    expect mark_a_at("2026-03-02T13:00:00+01:00").int_at("already_known") == 1
  })
}

test "a batch that marks a commit that wasn't posted saves nothing" {
  with_first_release(() => {
    commit("x", ["missing"], 0)
    refused = post_marks(["x", each("zz", "missing")], true, 10)
    expect is_refused(refused, 422, "unknown_commit") and refused.contains("commits[1]")
    expect post_marks(["x"], true, 10).int_at("added") == 1
  })
}

test "a mark's time has the limits of a deployment's" {
  with_first_release(() => {
    for time in ["1970-01-01T00:00:00Z", "1999-12-31T23:59:59Z"] {
      expect is_refused(mark_a_at(time), 422, "too_long_ago")
    }

    expect is_refused(mark_a_at("{Clock.now() + each(6m, 1h)}"), 422, "in_the_future")
    expect mark_a_at("2000-01-01T00:00:00Z").status() == 200
    expect mark_a_at("{Clock.now() + 4m}").status() == 200
  })
}

test "marks need a build system, a project and a verdict" {
  with_first_release(() => {
    body = `{"commits":[],"abandoned":true,"at":"2026-03-02T12:00:00Z"}`
    expect member().post("/projects/shop/abandonments", body).status() == 403
    expect builder().post("/projects/blog/abandonments", body).status() == 404
    expect post("abandonments", body.replace(`"abandoned":true,`, "")).status() == 400
    expect post("abandonments", body).body == `{"added":0,"already_known":0}`
  })
}

test "a batch marks up to 1,000 commits, even with the longest ids" {
  with_first_release(() => {
    id = "x".repeat(200)
    commit(id, [], 0)
    expect post_marks(List.filled(1_001, id), true, 10).status() == 400
    expect post_marks(List.filled(1_000, id), true, 10).body == `{"added":1,"already_known":999}`
  })
}
