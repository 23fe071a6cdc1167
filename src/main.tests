// Tests of the whole service: late and repeated records, races, faults and who may call what.
import random
import tasks
import server/access_test { Customer }
import server/request_search
import server/scenarios { power_loss, start }
import ./answers
import ./model
import ./worlds { World, random_world }
import ./scene {
  all_reads, at, builder, commit, commit_json, delete_deployment, deploy, get, member, post_commit,
  post_commits, post_copies, post_deployment, post_incident, post_marks, post_rollback, roll_back,
  with_shop, withdraw,
}

with scenarios

// An order for `post_world` that has each record once.
fn order_of(world: World) -> List<Int> {
  count = world.commits.size + world.deployments.size + world.pairs.size + world.marks.size
  List.filled_by<Int>(count, position => position)
}

// Posts a world's commits and deployments in this order, then its pairs and marks in this order,
// and then the other records.
fn post_world(world: World, order: [Int]) {
  stages = `{"stages":["test","staging"],"production":"production"}`
  expect builder().put("/projects/shop", stages).status() == 200
  for position in order {
    if world.commits.get(position) is some(it) {
      if it.is_posted { commit(it.id, it.parents, it.at) }
    } else {
      it = world.deployments.get(position - world.commits.size) else continue
      status = if it.is_success { "succeeded" } else { "failed" }
      expect post_deployment(it.id, it.head, it.at, it.environment, status).status() is 200 | 201
    }
  }

  for position in order {
    if world.pairs.get(position) is some(it) {
      expect post_copies([(it.commit, it.original)]).status() == 200
    }

    if world.marks.get(position) is some(it) {
      expect post_marks([it.commit], it.is_abandoned, it.at).status() == 200
    }
  }

  for it in world.rollbacks { roll_back(it.id, it.deployment, it.restored.id, it.at) }
  for it in world.incidents {
    expect post_incident(it.id, it.at, it.cause, it.end).status() == 201
  }
}

fn all_that_is_shown(world: World) -> List<(Int, Text)> {
  reads = all_reads(world.posted().map<Text>(it => it.id), world.deployments.map<Text>(it => it.id))
  expect reads.all(((status, _)) => status == 200)
  reads
}

test "records that come shuffled and twice give the same answers, even after a power loss" {
  seed = each(0..6)
  world = random_world(seed, 25, has_rework: each(false, true))
  in_order = order_of(world)
  var expected = List<(Int, Text)>(), shuffled = in_order + in_order, rng = random.new(seed)
  rng.shuffle(edit shuffled)
  with_shop(() => {
    post_world(world, in_order)
    expected = all_that_is_shown(world)
  })

  with_shop(() => {
    post_world(world, shuffled)
    power_loss()
    start([])
    expect all_that_is_shown(world) == expected
  })
}

test "when build systems race, only one version of a record is kept" {
  with_shop(() => {
    replies = simulate(only: [], () => tasks.map_index(2, n => post_deployment("d1", "c{n}", 10)))
    expect replies.map(reply => reply.status()).sorted() == [201, 409]
    winner = if replies[0].status() == 201 { "c0" } else { "c1" }
    expect get("deployments/d1").text_at("deployment.commit") == winner
  })
}

test "two batches can't make a cycle between them" {
  with_shop(() => {
    statuses = simulate(only: [], () => tasks.map_index(2, n => {
      post_commit("c{n}", ["c{1 - n}"], 0).status()
    }))

    expect statuses.sorted() == [200, 409] and get("waiting").int_at("total") == 1
  })
}

test "two batches of pairs can't make a cycle between them" {
  with_shop(() => {
    for id in ["c0", "c1"] { commit(id, [], 0) }
    statuses = simulate(only: [], () => tasks.map_index(2, n => {
      post_copies([("c{n}", "c{1 - n}")]).status()
    }))

    expect statuses.sorted() == [200, 409]
  })
}

test "when marks with the same time race, the one that reopens wins" {
  with_shop(() => {
    commit("a", [], 0)
    replies = simulate(only: [], () => tasks.map_index(3, n => post_marks(["a"], n > 0, 10)))
    expect replies.sum(reply => reply.int_at("added")) == 2
    expect get("commits/a").text_at("status") == "waiting"
  })
}

test "an incident's cause and its end can be posted at the same time" {
  with_shop(() => {
    deploy("d1", "a", 0)
    _ = simulate(only: [], () => {
      tasks.all(() => post_incident("i1", 10, cause: "d1"), () => post_incident("i1", 10, end: 11))
    })

    expect get("failures").text_at("failures.0.deployment") == "d1"
    expect get("failures").int_at("failures.0.recovery_seconds") == 60
  })
}

test "when a withdrawal races with a record that names its deployment, just one of them is saved" {
  is_rollback = each(false, true)
  with_shop(() => {
    deploy("d1", "a", 0)
    deploy("d2", "b", 10)
    (withdrawal, record) = simulate(
      only: [],
      () => tasks.all(
        () => delete_deployment("d2"),
        () => if is_rollback {
          post_rollback("r1", "d2", "d1", 20)
        } else {
          post_incident("i1", 20, "d2")
        },
      ),
    )

    expect (withdrawal.status(), record.status()) is (200, 422) | (409, 201)
    expect get("failures").int_at("total") == Int(record.status() == 201)
  })
}

test "those who read a deployment while it's withdrawn get all of it, or 404" {
  with_shop(() => {
    deploy("d1", "a", 0)
    whole = get("deployments/d1").body
    (replies, _) = simulate(
      only: [],
      () => tasks.all(() => tasks.map_index(12, _ => get("deployments/d1")), () => withdraw("d1")),
    )

    expect replies.all(reply => reply.body == whole or reply.status() == 404)
  })
}

test "each of a crowd of readers gets what a lone one does" {
  world = random_world(1, 10)
  with_shop(() => {
    post_world(world, order_of(world))
    expected = all_that_is_shown(world)
    expect tasks.map_index(12, _ => all_that_is_shown(world)).all(shown => shown == expected)
  })
}

test "whatever fails, what was acknowledged is kept, and a retry counts nothing twice" {
  with_shop(() => {
    batch = [commit_json("a", [], 0), commit_json("b", ["a"], 1)]
    (commits, deployment) = simulate(() => {
      tasks.all(() => post_commits(batch), () => post_deployment("d1", "a", 10))
    })

    added = post_commits(batch).int_at("added")
    expect added == 0 or (added == 2 and commits.end is not :status(200))
    status = post_deployment("d1", "a", 10).status()
    expect status == 200 or (status == 201 and deployment.end is not :status(201))

    report = get("report")
    expect report.int_at("lead_time.measured.count") == 1 and report.int_at("releases.total") == 1
    expect report.int_at("not_live.waiting") == 1
  })
}

test "whatever fails, a batch of pairs or of marks is kept whole or not at all" {
  with_shop(() => {
    for id in ["a", "b", "m"] { commit(id, [], 0) }
    squash: List<(Text, Text)> = [("m", "a"), ("m", "b")]
    (pairs, marks) = simulate(() => {
      tasks.all(() => post_copies(squash), () => post_marks(["a", "b"], true, 10))
    })

    for (first, again) in [
      (pairs, post_copies(squash)),
      (marks, post_marks(["a", "b"], true, 10)),
    ] {
      added = again.int_at("added")
      expect added == 0 or (added == 2 and first.end is not :status(200))
    }

    expect get("abandoned").int_at("total") == 2 and get("waiting").int_at("total") == 0
  })
}

test "whatever fails, a withdrawal that was acknowledged is kept, and a repeat doesn't undo it" {
  with_shop(() => {
    deploy("d1", "a", 10)
    (withdrawal, _) = simulate(() => {
      tasks.all(() => delete_deployment("d1"), () => post_deployment("d1", "a", 10))
    })

    expect post_deployment("d1", "a", 10).status() == 200
    releases = get("report").int_at("releases.total")
    expect releases == 0 or (releases == 1 and withdrawal.end is not :status(200))
    withdraw("d1")
    expect get("report").int_at("releases.total") == 0
  })
}

// Everyone with a token shares every project.
fn set_up_team(name: Str) -> Customer {
  (first, second) = ("{name}-1", "{name}-2")
  commit(first, [], 0)
  commit(second, [first, "{name}-lost"], 1)
  commit("{name}-pick", [first], 2)
  expect post_copies([("{name}-pick", second)]).status() == 200
  expect post_marks([second], true, 5).status() == 200
  deploy(first, first, 10)
  deploy(second, second, 20)
  expect post_rollback(name, second, first, 30).status() == 201
  expect post_incident(name, 25, second, 35).status() == 201
  deploy("{name}-dry-run", second, 40)
  withdraw("{name}-dry-run")
  for path in ["commits/{first}", "deployments/{first}"] { expect get(path).status() == 200 }
  Customer { people: [builder(), member()], refused: [(member(), "POST PUT DELETE /*")] }
}

test "a stranger can use no route, and a team member none that writes" {
  set_time_limit(5m)
  access_test.run(with_shop, set_up_team, [:shared("/*")])
}

test "no sequence of requests breaks a rule or gets a 500" (seed: request_search.Seed) {
  request_search.run(with_shop, seed, set_up_team)
}

fn expect_answers_of(world: World) {
  expect get("waiting").body == answers.waiting(world)
  expect get("abandoned").body == answers.abandoned(world)
  expect get("missing-commits").body == answers.missing_commits(world)
  for it in world.posted() {
    expect get("commits/{it.id}").body == answers.of_commit(world, it)
  }

  for it in world.deployments {
    expect get("deployments/{it.id}").body.ends_with(answers.contents(world, it)[1..])
  }

  for (from, to) in [(-100, 100), (5, 15)] {
    query = "from={at(from)}&to={at(to)}"
    expect get("report?{query}").body == answers.report(world, from, to)
    expect get("failures?{query}").body == answers.failures(world, from, to)
  }
}

test "each read's JSON is what the model says" {
  world = random_world(each(0..8), 50, has_rework: each(false, true))
  with_shop(() => {
    post_world(world, order_of(world))
    expect_answers_of(world)
  })
}

test "after withdrawals, late repeats and a power loss, each read is as if they were never posted" {
  seed = each(0..8)
  world = random_world(seed, 50, has_rework: true)
  var remaining = copy world, rng = random.new(seed)
  with_shop(() => {
    post_world(world, order_of(world))
    for it in world.deployments {
      is_in_use = model.is_rolled_back(world, it)
        or model.is_blamed(world, it)
        or world.rollbacks.any(rollback => rollback.restored == it)
      if is_in_use {
        expect delete_deployment(it.id).status() == 409
      } else if rng.below(2) == 0 {
        withdraw(it.id)
        remaining.deployments.retain(other => other != it)
      }
    }

    expect remaining.deployments.size < world.deployments.size
    power_loss()
    start([])
    post_world(World { deployments: world.deployments }, order_of(world))
    expect_answers_of(remaining)
    listed = get("deployments")
    expect listed.int_at("deployments.size") == remaining.deployments.size
    for n, it in remaining.deployments.reversed() {
      expect listed.text_at("deployments.{n}.id") == it.id
    }
  })
}
