// The JSON that each read should give, by the model. A period's `from` and `to` are minutes.
import json
import ./model
import ./scene { at }
import ./worlds { Deployed, Made, World, environments }

// Each of these takes values that are already JSON.
fn object(members: [(Text, Text)]) -> Text {
  "\{{members.map(((name, value)) => "\"{name}\":{value}").join(",")}}"
}

fn list(items: [Text]) -> Text { "[{items.join(",")}]" }
fn seconds(minutes: Int?) -> Text { json.encode(minutes.map(it => it * 60)) }
fn moment(minutes: Int?) -> Text { json.encode(minutes.map(it => at(it))) }

fn oldest_first(world: World) -> List<Made> { world.changes().sorted_by(it => (it.at, it.id[..])) }

fn with_status(world: World, status: Str) -> List<Made> {
  oldest_first(world).filter(it => model.standing(world, it) == status)
}

fn missing_ids(world: World) -> List<Text> {
  named = world.posted().flat_map(it => it.parents) + world.deployments.map<Text>(it => it.head)
  world.commits
    .filter(it => { not it.is_posted and named.has(it.id) }).map<Text>(it => it.id)
    .sorted()
}

pub fn missing_commits(world: World) -> Text {
  ids = missing_ids(world)
  object([("total", "{ids.size}"), ("ids", json.encode(ids))])
}

pub fn of_commit(world: World, commit: Made) -> Text {
  if not world.is_copy(commit.id) { return change(world, commit) }
  originals = world.pairs.filter(it => it.commit == commit.id).map<Text>(it => it.original)
  object([
    ("id", json.quote(commit.id)),
    ("title", json.quote("")),
    ("committed_at", moment(commit.at)),
    ("status", json.quote("copy")),
    ("copy_of", json.encode(originals.sorted())),
  ])
}

pub fn change(world: World, commit: Made) -> Text {
  live_in = environments.filter(it => model.status(world, it, commit) == "live")
  object([
    ("id", json.quote(commit.id)),
    ("title", json.quote("")),
    ("committed_at", moment(commit.at)),
    ("status", json.quote(model.standing(world, commit))),
    ("was_removed", json.encode(model.was_removed(world, commit))),
    ("live_in", json.encode(live_in)),
    ("lead_time", lead_time(world, commit)),
  ])
}

fn minutes_to_deliver(world: World, commit: Made) -> Int {
  (model.delivered_at(world, "production", commit) else panic("it's measured")) - commit.at
}

fn lead_time(world: World, commit: Made) -> Text {
  status = model.lead_time_status(world, commit)
  if status != "measured" { return object([("status", json.quote(status))]) }
  stages = model.waits(world, commit).map(waits => list(List.filled_by(waits.size, n => {
    object([("environment", json.quote(environments[n])), ("seconds", seconds(waits[n]))])
  })))

  object([
    ("status", json.quote(status)),
    ("deployment", json.quote(model.delivery(world, "production", commit))),
    ("seconds", seconds(minutes_to_deliver(world, commit))),
    ("stages", stages else "null"),
  ])
}

fn list_of_changes(world: World, listed: [Made]) -> Text {
  object([("total", "{listed.size}"), ("changes", list(listed.map(it => change(world, it))))])
}

pub fn waiting(world: World) -> Text {
  listed = oldest_first(world).filter(it => model.standing(world, it) is "waiting" | "unknown")
  list_of_changes(world, listed)
}

pub fn abandoned(world: World) -> Text { list_of_changes(world, with_status(world, "abandoned")) }

fn is_first_carrier(world: World, deployment: Deployed, id: Str) -> Bool {
  model.first_known_carrier(world, deployment.environment, id) == deployment
}

pub fn contents(world: World, deployment: Deployed) -> Text {
  carried = oldest_first(world).filter(it => is_first_carrier(world, deployment, it.id))
  sure = carried.filter(it => model.delivery(world, deployment.environment, it) != "unknown")
  unsure = carried.filter(it => not sure.has(it))
  missing = missing_ids(world).filter(id => is_first_carrier(world, deployment, id))
  object([
    (
      "ancestry",
      json.quote(if unsure.is_empty() and missing.is_empty() { "known" } else { "unknown" }),
    ),
    ("introduced", json.encode(sure.map<Text>(it => it.id))),
    ("possibly_introduced", json.encode(unsure.map<Text>(it => it.id))),
    ("missing_commits", json.encode(missing)),
  ])
}

pub fn failures(world: World, from: Int, to: Int) -> Text {
  found = model.troubles(world).filter(it => from <= it.at < to).map(it => object([
    ("kind", json.quote(it.kind)),
    ("incident", json.encode(it.incident)),
    ("deployment", json.encode(it.deployment)),
    ("started_at", moment(it.at)),
    ("recovered_at", moment(it.end)),
    ("recovery_seconds", seconds(it.end.map(end => end - it.at))),
  ]))

  object([("total", "{found.size}"), ("failures", list(found))])
}

// In seconds, which a tenth of the way between two whole minutes still comes to exactly.
fn quantile(minutes: [Int], tenths: Int) -> Text {
  if minutes.is_empty() { return "null" }
  (ordered, place) = (minutes.sorted(), (minutes.size - 1) * tenths)
  (below, above) = (ordered[place / 10], ordered[place.ceil_div(10)])
  "{below * 60 + (above - below) * 6 * (place % 10)}"
}

fn summary(minutes: [Int]) -> Text {
  object([
    ("count", "{minutes.size}"),
    ("median_seconds", quantile(minutes, 5)),
    ("p90_seconds", quantile(minutes, 9)),
    ("max_seconds", quantile(minutes, 10)),
  ])
}

fn releases(world: World, from: Int, to: Int) -> Text {
  made = model.releases(world).filter(it => from <= it.at < to)
  failed = made.count(it => {
    not it.is_success or model.is_rolled_back(world, it) or model.is_blamed(world, it)
  })

  object([
    ("total", "{made.size}"),
    ("failed", "{failed}"),
    (
      "failed_share",
      if made.is_empty() { "null" } else { json.encode(F64(failed) / F64(made.size)) },
    ),
    ("failed_to_deploy", "{made.count(it => not it.is_success)}"),
    ("rolled_back", "{made.count(it => model.is_rolled_back(world, it))}"),
    ("caused_incident", "{made.count(it => model.is_blamed(world, it))}"),
  ])
}

pub fn report(world: World, from: Int, to: Int) -> Text {
  changes = world.changes().filter(it => {
    from <= (model.first_known_carrier(world, "production", it.id)?.at else it.at) < to
  })

  statuses = changes.map(it => model.lead_time_status(world, it))
  measured = changes.filter(it => model.lead_time_status(world, it) == "measured")
  splits = measured.filter_map(it => model.waits(world, it))
  stages = List.filled_by(environments.size, n => object([
    ("environment", json.quote(environments[n])),
    ("wait", summary(splits.filter_map(split => split[n]))),
    ("skipped", "{splits.count(split => split[n] is none)}"),
  ]))

  unsure = model.releases(world).filter(it => {
    from <= it.at < to and contents(world, it).contains(`"ancestry":"unknown"`)
  })

  troubles = model.troubles(world).filter(it => from <= it.at < to)
  waiting_now = with_status(world, "waiting")
  object([
    (
      "lead_time",
      object([
        ("measured", summary(measured.map(it => minutes_to_deliver(world, it)))),
        ("unknown", "{statuses.count(it => it == "unknown")}"),
        ("misdated", "{statuses.count(it => it == "misdated")}"),
        ("stages_unknown", "{measured.count(it => model.waits(world, it) is none)}"),
        ("releases_unknown", "{unsure.size}"),
      ]),
    ),
    ("stages", list(stages)),
    ("releases", releases(world, from, to)),
    (
      "recovery",
      object([
        ("recovered", summary(troubles.filter_map(it => it.end.map(end => end - it.at)))),
        ("ongoing", "{troubles.count(it => it.end is none)}"),
      ]),
    ),
    (
      "not_live",
      object([
        ("waiting", "{waiting_now.size}"),
        ("unknown", "{with_status(world, "unknown").size}"),
        ("abandoned", "{with_status(world, "abandoned").size}"),
        ("oldest_waiting_since", moment(waiting_now.map(it => it.at).min())),
      ]),
    ),
  ])
}
