import server/scenarios
import ./scene { deploy, is_refused, post_rollback, roll_back, with_shop }

with scenarios

test "a rollback can be posted again, but not changed" {
  with_shop(() => {
    deploy("d1", "a", 10)
    deploy("d2", "b", 20)
    roll_back("r1", "d2", "d1", 30)
    expect post_rollback("r1", "d2", "d1", 30).status() == 200
    expect is_refused(post_rollback("r1", "d2", "d1", 31), 409, "already_recorded")
  })
}

test "a rollback only goes back to what its environment has run" {
  with_shop(() => {
    deploy("good", "a", 10)
    deploy("broken", "b", 11, status: "failed")
    deploy("staged", "b", 12, "staging")
    deploy("bad", "b", 20)
    deploy("later", "c", 25)
    for target in ["broken", "staged", "bad", "later"] {
      expect is_refused(post_rollback("r1", "bad", target, 30), 422, "impossible_rollback")
    }

    expect is_refused(post_rollback("r1", "bad", "good", 19), 422, "impossible_rollback")
    expect is_refused(post_rollback("r1", "bad", "good", 100_000), 422, "in_the_future")
    expect is_refused(post_rollback("r1", "bad", "other", 30), 422, "unknown_deployment")
    expect is_refused(post_rollback("r1", "other", "good", 30), 422, "unknown_deployment")
    roll_back("r1", "broken", "good", 11)
  })
}
