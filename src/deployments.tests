import server/scenarios
import ./scene { builder, deploy, get, is_refused, member, post_deployment, with_shop }

with scenarios

test "a deployment can be posted again, but not changed" {
  with_shop(() => {
    deploy("d1", "a", 10)
    expect post_deployment("d1", "a", 10).status() == 200
    expect is_refused(post_deployment("d1", "a", 10, status: "failed"), 409, "already_recorded")
    expect get("deployments").int_at("deployments.size") == 1
    expect get("deployments").text_at("deployments.0.status") == "succeeded"
  })
}

test "a deployment to an unknown environment, or in the future, is refused" {
  with_shop(() => {
    expect is_refused(post_deployment("d1", "a", 10, "prod"), 422, "unknown_environment")

    // A scene starts 33 hours after minute 0.
    expect is_refused(post_deployment("d1", "a", 33 * 60 + 6), 422, "in_the_future")
    deploy("d1", "a", 33 * 60 + 4)
  })
}

test "a project's deployments are listed newest first, in pages" {
  with_shop(() => {
    deploy("x", "b", 20)
    deploy("y", "a", 10)
    deploy("z", "c", 30, "staging")
    first = get("deployments?limit=2")
    expect first.text_at("deployments.0.id") == "z" and first.text_at("deployments.1.id") == "x"
    second = get("deployments?limit=2&cursor={first.text_at("next")}")
    expect second.text_at("deployments.0.id") == "y" and second.json_at("next") == "null"

    expect builder().put("/projects/sho", `{"production":"live"}`).status() == 201
    expect member().get("/projects/sho/deployments").int_at("deployments.size") == 0
    expect member().get("/projects/blog/deployments").status() == 404
  })
}
