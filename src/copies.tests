import server/scenarios
import ./scene { builder, commit, is_refused, member, post_copies, with_first_release }

with scenarios

test "a pair that's posted again is only added once" {
  with_first_release(() => {
    commit("m", ["a"], 0)
    expect post_copies([("m", "b"), ("m", "b")]).body == `{"added":1,"already_known":1}`
    expect post_copies([("m", "a"), ("m", "b")]).body == `{"added":1,"already_known":1}`
    expect post_copies([]).body == `{"added":0,"already_known":0}`
  })
}

test "a batch that names a commit that wasn't posted saves nothing" {
  with_first_release(() => {
    commit("m", ["missing"], 0)
    refused = post_copies([("m", "b"), each(("m", "zz"), ("zz", "b"), ("m", "missing"))])
    expect is_refused(refused, 422, "unknown_commit") and refused.contains("copies[1]")
    expect post_copies([("m", "b")]).int_at("added") == 1
  })
}

test "a commit can't be a copy of itself, however indirectly" {
  with_first_release(() => {
    commit("m", ["b"], 0)
    expect is_refused(post_copies([("a", "a")]), 409, "cycle")
    expect is_refused(post_copies([("a", "b"), ("b", "a")]), 409, "cycle")

    // Ancestry plays no part, so `a` can be a copy of its own child.
    expect post_copies([("a", "b")]).int_at("added") == 1
    expect post_copies([("b", "m")]).int_at("added") == 1
    expect is_refused(post_copies([("m", "a")]), 409, "cycle")
    expect post_copies([("a", "m")]).int_at("added") == 1
  })
}

test "pairs need a build system and a project" {
  with_first_release(() => {
    expect member().post("/projects/shop/copies", `{"copies":[]}`).status() == 403
    expect builder().post("/projects/blog/copies", `{"copies":[]}`).status() == 404
  })
}

test "a batch has up to 1,000 pairs, even with the longest ids" {
  with_first_release(() => {
    pair = ("x".repeat(200), "y".repeat(200))
    for id in [pair.0, pair.1] { commit(id, [], 0) }
    expect post_copies(List.filled(1_001, pair)).status() == 400
    expect post_copies(List.filled(1_000, pair)).body == `{"added":1,"already_known":999}`
  })
}
