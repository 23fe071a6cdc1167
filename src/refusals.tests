// Tests of which refusal a request gets when it's wrong in several ways.
import json
import server/scenarios { Reply, stored_rows }
import ./scene {
  builder, is_refused, member, post_copies, post_deployment, post_incident, post_marks,
  post_rollback, unset, with_b_waiting,
}

with scenarios

const far_future = "2999-01-01T00:00:00Z"

fn post_incident_to_no_project(start: Str, end: Str) -> Reply {
  body = json.object().put("id", "i1").put("started_at", start).put("resolved_at", end)
  builder().post("/projects/none/incidents", body.finish())
}

test "an incident that's wrong in several ways gets the first refusal, and isn't saved" {
  (nine, ten) = ("2026-01-01T09:00:00Z", "2026-01-01T10:00:00Z")
  with_b_waiting(() => {
    rows = stored_rows()
    expect is_refused(post_incident("i1", ten, "zz", unset), 422, "too_long_ago")
    expect is_refused(post_incident("i1", ten, "zz", nine), 422, "ends_before_start")
    expect is_refused(post_incident("i1", ten, "zz", far_future), 422, "unknown_deployment")
    expect is_refused(post_incident("i1", ten, "d1", far_future), 422, "in_the_future")

    expect post_incident_to_no_project(unset, ten).status() == 404
    expect is_refused(post_incident_to_no_project(ten, nine), 422, "ends_before_start")
    expect is_refused(post_incident_to_no_project(ten, unset), 422, "ends_before_start")
    expect stored_rows() == rows
  })
}

test "any other record with two faults gets the first refusal" {
  with_b_waiting(() => {
    expect is_refused(post_deployment("d2", "b", unset, "prod"), 422, "unknown_environment")
    expect is_refused(post_deployment("d1", "b", unset, "prod"), 409, "already_recorded")
    expect is_refused(post_rollback("r1", "d1", "d1", far_future), 422, "impossible_rollback")
    expect is_refused(post_marks(["zz"], true, far_future), 422, "in_the_future")

    pairs = post_copies([("b", "b"), ("b", "zz")])
    expect is_refused(pairs, 422, "unknown_commit") and pairs.contains("copies[1]")
  })
}

test "the first unknown query name is refused ahead of a bad value or an unknown project" {
  with_b_waiting(() => {
    reply = member().get("/projects/none/report?to=x&form=1&since=2")
    expect is_refused(reply, 400, "bad_request") and reply.text_at("message").contains("form")
    expect not reply.contains("since")
  })
}
