// Tests of the cursors that page through a project's deployments.
import server/scenarios { Reply, kill, start }
import ./scene { get, is_refused, post_deployment_at, with_first_release }

with scenarios

fn is_bad_cursor(reply: Reply) -> Bool { is_refused(reply, 400, "bad_cursor") }

test "a cursor outlasts further deployments and a restart" {
  with_first_release(() => {
    expect post_deployment_at("d2", "b", "2026-03-02T14:00:00Z").status() == 201
    expect post_deployment_at("d0", "a", "2000-01-01T00:00:00Z", "failed").status() == 201
    first = get("deployments?limit=1")
    expect first.text_at("deployments.0.id") == "d2"

    expect post_deployment_at("d3", "b", "2026-03-02T15:00:00Z").status() == 201
    kill()
    start([])
    second = get("deployments?limit=1&cursor={first.text_at("next")}")
    expect second.text_at("deployments.0.id") == "d1"
    third = get("deployments?limit=1&cursor={second.text_at("next")}")
    expect third.text_at("deployments.0.id") == "d0" and third.json_at("next") == "null"
    expect get("deployments?limit=1&cursor=").text_at("deployments.0.id") == "d3"
  })
}

test "a bad cursor is refused, even if it's a deployment's id" {
  cursor = each("null", "zz")
  with_first_release(() => {
    expect is_bad_cursor(get("deployments?cursor={cursor}"))
    expect post_deployment_at(cursor, "b", "2026-03-02T14:00:00Z").status() == 201
    expect is_bad_cursor(get("deployments?cursor={cursor}"))
  })
}
