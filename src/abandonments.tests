import server/scenarios { kill, start }
import ./copies { release_a_squash }
import ./scene {
  all_reads, builder, clock, commit, deploy, get, is_refused, listed, member, post, post_copies,
  post_marks, roll_back, standing, with_a_released, with_b_waiting,
}

with scenarios

test "a mark is known just if its commit, its verdict and its time all match" {
  with_b_waiting(() => {
    expect post_marks(["b", "b"], true, 10).body == `{"added":1,"already_known":1}`
    expect post_marks(["a", "b"], true, 10).body == `{"added":1,"already_known":1}`
    expect post_marks(["b"], false, 10).int_at("added") == 1
    expect post_marks(["b"], true, 9).int_at("added") == 1
    expect post_marks(["b"], true, 10).int_at("already_known") == 1

    expect post_marks(["a"], true, "2026-03-02T12:00:00Z").int_at("added") == 1
    expect post_marks(["a"], true, "2026-03-02T13:00:00+01:00").int_at("already_known") == 1
  })
}

test "a batch that marks a commit that wasn't posted saves nothing" {
  with_b_waiting(() => {
    commit("x", ["missing"], 0)
    refused = post_marks(["x", each("zz", "missing")], true, 10)
    expect is_refused(refused, 422, "unknown_commit") and refused.contains("commits[1]")
    expect post_marks(["x"], true, 10).int_at("added") == 1
  })
}

test "a mark's time has the limits of a deployment's" {
  with_b_waiting(() => {
    for time in ["1970-01-01T00:00:00Z", "1999-12-31T23:59:59Z"] {
      expect is_refused(post_marks(["a"], true, time), 422, "too_long_ago")
    }

    expect is_refused(post_marks(["a"], true, Clock.now() + each(6m, 1h)), 422, "in_the_future")
    expect post_marks(["a"], true, "2000-01-01T00:00:00Z").status() == 200
    expect post_marks(["a"], true, Clock.now() + 4m).status() == 200
  })
}

test "marks need a build system, a project and a verdict" {
  with_b_waiting(() => {
    body = `{"commits":[],"abandoned":true,"at":"2026-03-02T12:00:00Z"}`
    expect member().post("/projects/shop/abandonments", body).status() == 403
    expect builder().post("/projects/blog/abandonments", body).status() == 404
    expect post("abandonments", body.replace(`"abandoned":true,`, "")).status() == 400
    expect post("abandonments", body).body == `{"added":0,"already_known":0}`
  })
}

test "a batch marks up to 1,000 commits, even with the longest ids" {
  with_b_waiting(() => {
    id = "x".repeat(200)
    commit(id, [], 0)
    expect post_marks(List.filled(1_001, id), true, 10).status() == 400
    expect post_marks(List.filled(1_000, id), true, 10).body == `{"added":1,"already_known":999}`
  })
}

fn mark(commits: [Text], is_abandoned: Bool, time: Str) {
  expect post_marks(commits, is_abandoned, clock(time)).status() == 200
}

test "a closed branch leaves the waiting list, until it's reopened or deployed" {
  with_a_released(() => {
    commit("x", ["a"], clock("09:00"))
    commit("y", ["x"], clock("10:00"))
    commit("z", ["a"], clock("11:00"))
    mark(["y"], true, "12:00")
    expect listed("waiting") == "x z"
    expect post_marks(["x", "y"], true, clock("12:00")).body == `{"added":1,"already_known":1}`
    for path in ["report", "report?to=2001-01-01T00:00:00Z"] {
      expect get(path).json_at("not_live")
        == `{"waiting":1,"unknown":0,"abandoned":2,`
          + `"oldest_waiting_since":"2026-01-01T11:00:00.000Z"}`
    }

    expect listed("abandoned") == "x y" and listed("abandoned?offset=1") == "y"
    expect listed("abandoned?limit=1") == "x" and get("abandoned?limit=1").int_at("total") == 2

    before = all_reads(["x", "y", "z"])
    mark(["x"], false, "11:30")
    expect all_reads(["x", "y", "z"]) == before
    mark(["x"], false, "12:00")
    expect listed("waiting") == "x z"

    deploy("d2", "y", clock("14:00"))
    expect standing("y") == "live 14400" and listed("abandoned") == ""
    after = all_reads(["x", "y", "z"])
    kill()
    start([])
    expect all_reads(["x", "y", "z"]) == after
  })
}

test "a mark changes no read of a copy, or of a change that has been in production" {
  with_a_released(() => {
    release_a_squash()
    roll_back("r1", "d2", "d1", clock("15:00"))
    commit("pick", ["a"], clock("15:10"))
    expect post_copies([("pick", "b2")]).status() == 200
    before = all_reads(["a", "b1", "pick"])
    mark([each("a", "b1", "pick")], true, "15:30")
    expect all_reads(["a", "b1", "pick"]) == before
  })
}

test "a change isn't abandoned while a missing commit could hide a copy of it" {
  with_a_released(() => {
    commit("x", ["g"], clock("09:00"))
    commit("pick", ["a"], clock("10:00"))
    deploy("d2", "g", clock("11:00"))
    expect standing("x") == "waiting pending"
    expect post_copies([("pick", "x")]).status() == 200
    expect standing("x") == "unknown unknown"
    mark(["x"], true, "12:00")
    expect standing("x") == "unknown unknown" and listed("waiting") == "a x"

    commit("g", ["a"], clock("08:45"))
    expect standing("x") == "abandoned pending" and listed("waiting") == ""
  })
}

test "a marked change is unknown while a missing commit that was rolled back could hide it" {
  with_b_waiting(() => {
    deploy("d2", "g", clock("11:00"))
    roll_back("r1", "d2", "d1", clock("11:30"))
    expect standing("b") == "waiting unknown"

    mark(["b"], true, "12:00")
    expect standing("b") == "unknown unknown" and listed("waiting") == "b"
    expect get("report").json_at("not_live")
      == `{"waiting":0,"unknown":1,"abandoned":0,"oldest_waiting_since":null}`

    (parent, expected, was_removed) =
      each(("a", "abandoned pending", "false"), ("b", "waiting 7200", "true"))
    commit("g", [parent], clock("10:00"))
    expect standing("b") == expected and get("commits/b").json_at("was_removed") == was_removed
  })
}

test "a marked change that's known to have been removed is waiting, even with no lead time" {
  with_b_waiting(() => {
    deploy("d2", "g", clock("11:00"))
    deploy("d3", "b", clock("11:15"))
    roll_back("r1", "d3", "d1", clock("11:30"))
    mark(["b"], true, "12:00")
    expect standing("b") == "waiting unknown" and get("report").int_at("not_live.waiting") == 1
  })
}
