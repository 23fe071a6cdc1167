// Tests of the cursors that page through a project's deployments.
import json { Json }
import server/scenarios { Reply, kill, start }
import ./scene {
  builder, clock, delete_deployment, deploy, get, is_refused, member, post, post_deployment,
  with_b_waiting, with_shop, withdraw,
}

with scenarios

fn is_bad_cursor(reply: Reply) -> Bool { is_refused(reply, 400, "bad_cursor") }

test "a cursor outlasts further deployments and a restart" {
  with_b_waiting(() => {
    expect post_deployment("d2", "b", clock("14:00")).status() == 201
    expect post_deployment("d0", "a", "2000-01-01T00:00:00Z", status: "failed").status() == 201
    first = get("deployments?limit=1")
    expect first.text_at("deployments.0.id") == "d2"

    expect post_deployment("d3", "b", clock("15:00")).status() == 201
    kill()
    start([])
    second = get("deployments?limit=1&cursor={first.text_at("next")}")
    expect second.text_at("deployments.0.id") == "d1"
    third = get("deployments?limit=1&cursor={second.text_at("next")}")
    expect third.text_at("deployments.0.id") == "d0" and third.json_at("next") == "null"
    expect get("deployments?limit=1&cursor=").text_at("deployments.0.id") == "d3"
  })
}

test "a cursor outlasts the withdrawal of its deployment, and of all the older ones" {
  with_shop(() => {
    for n in 1..=3 { deploy("d{n}", "a", n) }
    cursor = get("deployments?limit=1").text_at("next")
    withdraw(each("d3", "d2"))
    kill()
    start([])
    expect get("deployments?cursor={cursor}").contains(`"d1"`)

    for id in ["d1", "d2"] { withdraw(id) }
    expect get("deployments?cursor={cursor}").body == `{"deployments":[],"next":null}`
  })
}

test "a bad cursor is refused, even if it's a deployment's id" {
  cursor = each("null", "zz")
  with_b_waiting(() => {
    expect is_bad_cursor(get("deployments?cursor={cursor}"))
    expect post_deployment(cursor, "b", clock("14:00")).status() == 201
    expect is_bad_cursor(get("deployments?cursor={cursor}"))
  })
}

test "a cursor that isn't text is a bad cursor too" {
  cursor = each("%00", "%0A", "%FF", "%", "%zz")
  with_b_waiting(() => { expect is_bad_cursor(get("deployments?cursor={cursor}")) })
}

// There are few times, so that many deployments tie.
type Minute = Int where 0 <= it <= 3
type Minutes = List<Minute> where it.size <= 8
type SmallPage = Int where 1 <= it <= 4

// It has each mark that an id may have, and the ninth sorts after the tenth.
fn id_of(n: Int) -> Text { "v._-+:@{n + 7}" }

fn deploy_at_each(minutes: [Minute]) {
  for n, minute in minutes { deploy(id_of(n), "a", minute) }
}

data Listed is Json { id: Text }
data Page is Json { deployments: List<Listed>, next: Text? }

// Follows `next` to the end, and returns the ids that were listed.
fn follow(project: Str, limit: Int, before_next_page: fn(Str)) -> List<Text> {
  var ids = List<Text>(), cursor = ""
  loop {
    reply = member().get("/projects/{project}/deployments?limit={limit}&cursor={cursor}")
    page = json.decode<Page>(reply.body)
    expect page.deployments.size <= limit and (cursor.is_empty() or not page.deployments.is_empty())
    for listed in page.deployments { ids.push(listed.id) }
    cursor = page.next else return ids
    before_next_page(cursor)
  }
}

fn every_cursor_of(project: Str) -> List<Text> {
  var cursors = List<Text>()
  _ = follow(project, 1, cursor => cursors.push(cursor))
  cursors
}

test "following next gives each deployment once and in order, whatever is posted meanwhile" (
  minutes: Minutes,
  meanwhile: Minutes,
  limit: SmallPage,
) {
  with_shop(() => {
    deploy_at_each(minutes)
    var unposted: List<Minute> = copy meanwhile
    ids = follow("shop", limit, _ => {
      if unposted.pop() is some(minute) { deploy("late{unposted.size}", "a", minute) }
    })

    oldest_first = List.filled_by(minutes.size, n => (minutes[n], id_of(n))).sorted()
    expect ids.filter(id => not id.starts_with("late")) == oldest_first.reversed().map(it => it.1)
    expect Set.of(ids).size == ids.size
  })
}

test "a cursor gets a page just if a page of that project's list could have given it" (
  minutes: Minutes,
  junk: Text,
) {
  // On another server, the project has an older deployment and a newer one as well.
  var tried: List<Text> = [junk.percent_encode()]
  with_shop(() => {
    deploy_at_each(minutes)
    deploy("older", "a", -1)
    deploy("newer", "a", 4)
    tried += every_cursor_of("shop")
  })

  with_shop(() => {
    deploy_at_each(minutes)
    expect builder().put("/projects/twin", `{"production":"production"}`).status() == 201
    for n in 0..minutes.size {
      same = get("deployments").json_at("deployments.{n}")
      expect builder().post("/projects/twin/deployments", same).status() == 201
    }

    tried += every_cursor_of("twin")
    given = every_cursor_of("shop")
    for it in given {
      tried += [it[1..], it[..it.size - 1], "{it}A", "{it}%3D", it.upper_ascii()]
    }

    for cursor in tried {
      reply = get("deployments?cursor={cursor}")
      is_good = cursor.is_empty() or given.has(cursor)
      expect if is_good { reply.status() == 200 } else { is_bad_cursor(reply) }
    }
  })
}

// Each of a few deployments is posted or withdrawn, and they tie in pairs.
type Slot = Int where 0 <= it <= 4
type Step = post(Slot) | withdraw(Slot)
type Steps = List<Step> where it.size <= 12

test "whatever is withdrawn, just the cursors that a page once gave get the rest of the list" (
  steps: Steps,
) {
  with_shop(() => {
    var given = Set<Text>()
    for step in steps {
      _ = match step {
        :post(n) => post_deployment("d{n}", "a", n / 2)
        :withdraw(n) => delete_deployment("d{n}")
      }

      given.extend(every_cursor_of("shop"))
    }

    remaining = follow("shop", 100, _ => {})
    for n in 0..=4 {
      cursor = after("shop", "d{n}")
      reply = get("deployments?cursor={cursor}")
      if given.has(cursor) {
        page = json.decode<Page>(reply.body)
        expect page.deployments.map<Text>(it => it.id) == remaining.filter(id => id < "d{n}")
      } else {
        expect is_bad_cursor(reply)
      }
    }
  })
}
