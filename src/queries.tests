// Tests of query names that a request doesn't take.
import server/scenarios { Reply, anonymous }
import ./scene {
  at, builder, clock, commit, commit_json, deploy, get, is_refused, member, post, standing,
  with_a_released,
}

with scenarios

fn with_two_releases(scene: fn()) {
  with_a_released(() => {
    commit("b", ["a"], clock("09:00"))
    deploy("d2", "b", clock("14:00"))
    scene()
  })
}

fn refuses(reply: Reply, name: Str) -> Bool {
  is_refused(reply, 400, "bad_request") and reply.text_at("message").contains(name)
}

// A report's count of lead times, and their median.
fn measured(path: Str) -> (Int, Int) {
  report = get(path)
  (report.int_at("lead_time.measured.count"), report.int_at("lead_time.measured.median_seconds"))
}

test "a misspelled period is refused, and isn't answered with the figures for all time" {
  with_two_releases(() => {
    noon = at(clock("12:00"))
    expect measured("report?from={noon}") == (1, 18_000)
    expect refuses(get("report?form={noon}"), "form")
    expect refuses(get("report?since={noon}"), "since")
    expect refuses(get("report?form="), "form")
    expect refuses(get("waiting?from={noon}"), "from")
    expect refuses(get("deployments?environment=staging"), "environment")
    expect refuses(get("commits/a?x=1"), "x")

    expect measured("report?") == (2, 9_900) and measured("report?from=") == (2, 9_900)
    expect anonymous().get("/projects/shop/report?form=x").status() == 401
    expect anonymous().get("/healthz?x=1").status() == 200
  })
}

test "a write that asks for a dry run is refused, and isn't carried out" {
  with_two_releases(() => {
    dry_run = "/projects/shop/deployments/d2?dry_run=true"
    expect refuses(builder().delete(dry_run), "dry_run")
    expect member().delete(dry_run).status() == 403
    expect standing("b") == "live 18000"

    batch = "\{\"commits\":[{commit_json("c", ["b"], clock("15:00"))}]}"
    expect refuses(post("commits?dry_run=true", batch), "dry_run")
    expect get("commits/c").status() == 404
  })
}
