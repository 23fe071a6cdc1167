// Tests of query names that a request doesn't take.
import server/scenarios { Reply, anonymous, served_routes, stored_rows }
import ./scene {
  builder, clock, commit_json, deploy, get, is_refused, measured, member, post, standing,
  with_b_waiting,
}

with scenarios

fn with_two_releases(scene: fn()) {
  with_b_waiting(() => {
    deploy("d2", "b", clock("14:00"))
    scene()
  })
}

fn refuses(reply: Reply, name: Str) -> Bool {
  is_refused(reply, 400, "bad_request") and reply.text_at("message").contains(name)
}

test "a misspelled period is refused, and isn't answered with the figures for all time" {
  with_two_releases(() => {
    noon = clock("12:00")
    expect measured("report?from={noon}") == (1, 18_000)
    expect refuses(get("report?form={noon}"), "form")
    expect refuses(get("report?since={noon}"), "since")
    expect refuses(get("report?form="), "form")
    expect refuses(get("waiting?from={noon}"), "from")
    expect refuses(get("deployments?environment=staging"), "environment")
    expect refuses(get("commits/a?x=1"), "x")

    expect measured("report?") == (2, 9_900) and measured("report?from=") == (2, 9_900)
    expect anonymous().get("/projects/shop/report?form=x").status() == 401
    expect anonymous().get("/healthz?x=1").status() == 200
  })
}

test "a write that asks for a dry run is refused, and isn't carried out" {
  with_two_releases(() => {
    dry_run = "/projects/shop/deployments/d2?dry_run=true"
    expect refuses(builder().delete(dry_run), "dry_run")
    expect member().delete(dry_run).status() == 403
    expect standing("b") == "live 18000"

    batch = "\{\"commits\":[{commit_json("c", ["b"], clock("15:00"))}]}"
    expect refuses(post("commits?dry_run=true", batch), "dry_run")
    expect get("commits/c").status() == 404
  })
}

// The method and a path of each route that the server has, including any that's added later.
fn all_requests() -> List<(Text, Text)> {
  routes = served_routes().filter(((_, pattern)) => pattern != "/healthz")
  expect routes.size >= 17
  routes.map(((method, pattern)) => {
    path = pattern.replace(":project", "shop").replace("commits/:id", "commits/a")
    (method, path.replace(":id", "d2"))
  })
}

// This is from README.md.
table is_documented(method: Str, path: Str, name: Str) -> Bool {
  "GET" | "report" or "failures" | "from" or "to"      => true
  "GET" | "waiting" or "abandoned" or "failures" or "missing-commits" | "offset" or "limit" => true
  "GET" | "deployments"          | "cursor" or "limit" => true
  _     | _                      | _                   => false
}

const names: [Str] = ["from", "to", "offset", "limit", "cursor", "dry_run", "From", "limit.x", "id"]

// No input can be read from this value, so a route that accepts it has ignored it.
test "no route ignores the value of any query name" {
  with_two_releases(() => {
    for (method, path) in all_requests() {
      for name in names {
        reply = builder().call(method, "{path}?{name}=%FF", "")
        expect refuses(reply, name) or (name == "cursor" and is_refused(reply, 400, "bad_cursor"))
      }
    }
  })
}

test "each route refuses just the names that README.md doesn't give it, and saves nothing" {
  ending = each("", "=", "=1")
  with_two_releases(() => {
    rows = stored_rows()
    for (method, path) in all_requests() {
      for name in names {
        target = "{path}?{name}{ending}"
        reply = builder().call(method, target, "")
        is_unknown = refuses(reply, name) and reply.contains("doesn't take")
        expect is_unknown != is_documented(method, path.trim_prefix("/projects/shop/"), name)

        expect anonymous().call(method, target, "").status() == 401
        expect member().call(method, target, "").status()
          == if method == "GET" { reply.status() } else { 403 }
      }
    }

    expect stored_rows() == rows
  })
}

test "a name is read as it's decoded, wherever it comes in the query" {
  with_two_releases(() => {
    expect measured("report?&%66rom={clock("12:00")}&") == (1, 18_000)
    for (query, name) in [("from=&f%6Frm=", "form"), ("%zz=1&to=", "%zz"), ("=1", ""), ("?", "?")] {
      expect refuses(get("report?{query}"), name)
    }

    expect member().call("HEAD", "/projects/shop/report?from=", "").status() == 200
    expect member().call("HEAD", "/projects/shop/report?form=", "").status() == 400
  })
}
