import server/scenarios
import ./scene { at, deploy, is_refused, post_incident, with_shop }

with scenarios

test "an incident's cause and end can come later, and a late repeat doesn't reopen it" {
  with_shop(() => {
    deploy("d1", "a", 10)
    expect post_incident("i1", 20).status() == 201
    expect post_incident("i1", 20, end: 50).status() == 200
    expect post_incident("i1", 20, cause: "d1").status() == 200
    repeat = post_incident("i1", 20)
    expect repeat.text_at("deployment") == "d1" and repeat.text_at("resolved_at") == "{at(50)}"
  })
}

test "what's known of an incident can't be contradicted" {
  with_shop(() => {
    deploy("d1", "a", 10)
    deploy("d2", "b", 11)
    expect post_incident("i1", 20, "d1", 50).status() == 201
    expect is_refused(post_incident("i1", 21), 409, "already_recorded")
    expect is_refused(post_incident("i1", 20, cause: "d2"), 409, "already_recorded")
    expect is_refused(post_incident("i1", 20, end: 51), 409, "already_recorded")
  })
}

test "an incident has possible times, and only a release can cause it" {
  with_shop(() => {
    deploy("s1", "a", 10, "staging")
    expect is_refused(post_incident("i1", 20, end: 19), 422, "ends_before_start")
    expect is_refused(post_incident("i1", 100_000), 422, "in_the_future")
    expect is_refused(post_incident("i1", 20, end: 100_000), 422, "in_the_future")
    expect is_refused(post_incident("i1", 20, cause: "s1"), 422, "not_a_release")
    expect is_refused(post_incident("i1", 20, cause: "d9"), 422, "unknown_deployment")
  })
}
