import server/scenarios
import ./scene {
  builder, clock, commit, deploy, get, is_refused, listed, measured, member, post_copies, roll_back,
  standing, with_a_released, with_b_waiting,
}

with scenarios

test "a pair that's posted again is only added once" {
  with_b_waiting(() => {
    commit("m", ["a"], 0)
    expect post_copies([("m", "b"), ("m", "b")]).body == `{"added":1,"already_known":1}`
    expect post_copies([("m", "a"), ("m", "b")]).body == `{"added":1,"already_known":1}`
    expect post_copies([]).body == `{"added":0,"already_known":0}`
  })
}

test "a batch that names a commit that wasn't posted saves nothing" {
  with_b_waiting(() => {
    commit("m", ["missing"], 0)
    refused = post_copies([("m", "b"), each(("m", "zz"), ("zz", "b"), ("m", "missing"))])
    expect is_refused(refused, 422, "unknown_commit") and refused.contains("copies[1]")
    expect post_copies([("m", "b")]).int_at("added") == 1
  })
}

test "a commit can't be a copy of itself, however indirectly" {
  with_b_waiting(() => {
    commit("m", ["b"], 0)
    expect is_refused(post_copies([("a", "a")]), 409, "cycle")
    expect is_refused(post_copies([("a", "b"), ("b", "a")]), 409, "cycle")

    // Ancestry plays no part, so `a` can be a copy of its own child.
    expect post_copies([("a", "b")]).int_at("added") == 1
    expect post_copies([("b", "m")]).int_at("added") == 1
    expect is_refused(post_copies([("m", "a")]), 409, "cycle")
    expect post_copies([("a", "m")]).int_at("added") == 1
  })
}

test "pairs need a build system and a project" {
  with_b_waiting(() => {
    expect member().post("/projects/shop/copies", `{"copies":[]}`).status() == 403
    expect builder().post("/projects/blog/copies", `{"copies":[]}`).status() == 404
  })
}

test "a batch has up to 1,000 pairs, even with the longest ids" {
  with_b_waiting(() => {
    pair = ("x".repeat(200), "y".repeat(200))
    for id in [pair.0, pair.1] { commit(id, [], 0) }
    expect post_copies(List.filled(1_001, pair)).status() == 400
    expect post_copies(List.filled(1_000, pair)).body == `{"added":1,"already_known":999}`
  })
}

pub fn release_a_squash() {
  commit("b1", ["a"], clock("09:00"))
  commit("b2", ["b1"], clock("10:00"))
  commit("m", ["a"], clock("11:00"))
  expect post_copies([("m", "b2"), ("m", "b1")]).int_at("added") == 2
  expect post_copies([("m", "b2"), ("m", "b1")]).int_at("already_known") == 2
  expect listed("waiting") == "b1 b2"
  deploy("s1", "m", clock("12:00"), "staging")
  deploy("d2", "m", clock("14:00"))
}

test "a squash delivers its originals, and isn't a change itself" {
  with_a_released(() => {
    release_a_squash()
    expect listed("waiting") == "" and get("deployments/d2").json_at("introduced") == `["b1","b2"]`
    expect standing("b1") == "live 18000" and measured() == (3, 14_400)
    expect get("commits/b1").json_at("live_in") == `["staging","production"]`
    expect get("commits/b1").json_at("lead_time.stages")
      == `[{"environment":"staging","seconds":10800},{"environment":"production","seconds":7200}]`
    expect get("commits/m").body
      == `{"id":"m","title":"","committed_at":"2026-01-01T11:00:00.000Z",`
        + `"status":"copy","copy_of":["b1","b2"]}`
  })
}

test "rolling back a squash removes its originals, which keep their lead times" {
  with_a_released(() => {
    release_a_squash()
    roll_back("r1", "d2", "d1", clock("15:00"))
    expect listed("waiting") == "b1 b2"
    for n in 0..2 {
      expect get("waiting").json_at("changes.{n}.was_removed") == "true"
    }

    deploy("d3", "m", clock("16:00"))
    expect get("deployments/d3").json_at("introduced") == "[]" and standing("b1") == "live 18000"
  })
}

test "a cherry-pick delivers its original alone, which isn't counted again" {
  with_a_released(() => {
    commit("f", ["a"], clock("09:00"))
    commit("fix", ["f"], clock("10:00"))
    commit("pick", ["a"], clock("11:00"))
    expect post_copies([("pick", "fix")]).status() == 200
    deploy("d2", "pick", clock("12:00"))
    expect standing("fix") == "live 7200" and listed("waiting") == "f"

    deploy("d3", "fix", clock("17:00"))
    expect get("deployments/d3").json_at("introduced") == `["f"]`
    expect listed("waiting") == "" and measured() == (3, 7_200)
  })
}

test "a copy of a copy delivers the first original, even if it's told late" {
  with_b_waiting(() => {
    commit("r", ["a"], clock("10:00"))
    commit("m", ["a"], clock("11:00"))
    deploy("d2", "m", clock("12:00"))
    expect is_refused(post_copies([("m", "r"), ("m", "zz")]), 422, "unknown_commit")
    expect standing("m") == "live 3600"

    expect post_copies([("m", "r")]).status() == 200
    expect standing("r") == "live 7200" and standing("b") == "waiting pending"
    expect post_copies([("r", "b")]).status() == 200
    expect standing("b") == "live 10800" and measured().0 == 2
    expect get("commits/m").json_at("copy_of") == `["r"]`
    expect is_refused(post_copies([("b", each("m", "b"))]), 409, "cycle")
  })
}

test "a missing commit that could hide a squash leaves in doubt just what wasn't delivered before" {
  with_a_released(() => {
    for id in ["early", "late", "m"] { commit(id, ["a"], clock("09:00")) }
    expect post_copies([("m", "early"), ("m", "late")]).status() == 200
    deploy("d2", "early", clock("10:00"))
    deploy("d3", "missing", clock("11:00"))
    deploy("d4", "m", clock("12:00"))
    expect standing("early") == "live 3600" and standing("late") == "live unknown"
    expect get("deployments/d4").json_at("possibly_introduced") == `["late"]`
  })
}
