// Tests of records that are dated too long ago.
import json
import server/scenarios { Reply }
import ./scene {
  delete_deployment, get, is_refused, post, post_commits, post_deployment_at, with_first_release,
  with_server, withdraw,
}

with scenarios

const unset = "1970-01-01T00:00:00Z"

fn post_incident_at(id: Str, cause: Str, start: Str, end: Str? = none) -> Reply {
  var body = json.object().put("id", id).put("deployment", cause).put("started_at", start)
  if end is some(time) { body = body.put("resolved_at", time) }
  post("incidents", body.finish())
}

fn post_rollback_at(id: Str, deployment: Str, restores: Str, time: Str) -> Reply {
  body = json.object().put("id", id).put("deployment", deployment).put("restores", restores)
  post("rollbacks", body.put("finished_at", time).finish())
}

fn is_too_long_ago(reply: Reply) -> Bool { is_refused(reply, 422, "too_long_ago") }

fn release_b() {
  expect post_deployment_at("d2", "b", "2026-03-02T14:00:00Z").status() == 201
}

test "a deployment whose time was never set is refused, and can then be posted with the right one" {
  with_first_release(() => {
    expect is_too_long_ago(post_deployment_at("d2", "b", unset))
    report = get("report")
    expect report.int_at("releases.total") == 1 and report.int_at("lead_time.misdated") == 0
    expect report.int_at("lead_time.measured.count") == 1
    expect report.int_at("lead_time.measured.median_seconds") == 3_600

    release_b()
    expect get("report").int_at("lead_time.measured.count") == 2
    expect get("report").int_at("lead_time.measured.median_seconds") == 7_200
  })
}

test "the limit is the instant that 2000 began in UTC, and isn't for commits" {
  with_first_release(() => {
    for time in ["1999-12-31T23:59:59Z", "2000-01-01T00:30:00+01:00"] {
      expect is_too_long_ago(post_deployment_at("d0", "a", time, "failed"))
    }

    expect post_deployment_at("d0", "a", "2000-01-01T00:00:00Z", "failed").status() == 201
    expect post_deployment_at("west", "a", "1999-12-31T23:30:00-01:00", "failed").status() == 201
    old_commit = json.object().put("id", "old").put("parents", List<Text>())
    expect post_commits([old_commit.put("committed_at", unset).finish()]).int_at("added") == 1
  })
}

test "an incident that started in the year 1 is refused" {
  with_first_release(() => {
    release_b()
    end = "2026-03-02T14:35:00Z"
    expect is_too_long_ago(post_incident_at("i1", "d2", "0001-01-01T00:00:00Z", end))
    expect post_incident_at("i1", "d2", "2026-03-02T14:10:00Z", end).status() == 201
    expect get("failures").int_at("failures.0.recovery_seconds") == 1_500
  })
}

test "a rollback whose time was never set is refused" {
  with_first_release(() => {
    release_b()
    expect is_too_long_ago(post_rollback_at("r1", "d2", "d1", unset))
    expect get("commits/b").text_at("status") == "live"
  })
}

// A build from before the limit wrote this store, and gave these replies, each after its path. From
// 1970 it has the deployments d0 and d00, the rollback r0 and the open incident i0.
const old_header: [u8] = embed "old_data/state.0"
const old_journal: [u8] = embed "old_data/state.1"
const old_replies: Str = embed "old_data/replies.txt"

fn with_old_data(scene: fn()) {
  with_server([("data/state.0", old_header), ("data/state.1", old_journal)], scene)
}

test "records from 1970 that are already stored count as before, and can be posted again" {
  with_old_data(() => {
    expect post_deployment_at("d0", "a", unset).status() == 200
    expect post_rollback_at("r0", "d00", "d0", unset).status() == 200
    for line in old_replies.lines() {
      (path, reply) = line.cut(' ')

      // The report has gained a count since then.
      expected = reply.map(it => it.replace(`"oldest_waiting`, `"abandoned":0,"oldest_waiting`))
      expect some(get(path).body) == expected
    }
  })
}

test "in data from an older build, a deployment can be withdrawn unless a rollback names it" {
  with_old_data(() => {
    for id in ["d0", "d00"] {
      expect is_refused(delete_deployment(id), 409, "deployment_in_use")
    }

    withdraw("d1")
    expect get("report").int_at("releases.total") == 2
  })
}

test "an incident from 1970 that's already stored can be given its cause and its end" {
  end = each("2026-03-02T14:35:00Z", "1970-01-01T00:05:00Z")
  with_old_data(() => {
    expect post_incident_at("i0", "d1", unset).status() == 200
    expect get("report").int_at("recovery.ongoing") == 1
    expect post_incident_at("i0", "d1", unset, end).status() == 200
    expect get("report").int_at("recovery.ongoing") == 0
  })
}

type TimeField = deployment_end | rollback_end | incident_start | incident_end

// These reach from the year 1 to 2022.
type SecondsFrom2000 = Int where -63_000_000_000 <= it <= 700_000_000
type OffsetHours = Int where -23 <= it <= 23

fn in_rfc_3339(seconds: SecondsFrom2000, offset: OffsetHours) -> Text {
  local = "{Moment.from_seconds(946_684_800 + seconds + offset * 3_600)}".trim_suffix("Z")
  "{local}{if offset < 0 { "-" } else { "+" }}{offset.abs().zero_pad(2)}:00"
}

test "a new record is refused just if a time of its is before 2000, and then changes no figure" (
  field: TimeField,
  seconds: SecondsFrom2000,
  offset: OffsetHours,
) {
  time = in_rfc_3339(seconds, offset)
  with_old_data(() => {
    before = get("report").body
    reply = match field {
      :deployment_end => post_deployment_at("new", "b", time)
      :rollback_end => post_rollback_at("new", "d00", "d0", time)
      :incident_start => post_incident_at("new", "d1", time)
      :incident_end => post_incident_at("new", "d1", "2000-01-01T00:00:00Z", time)
    }

    if seconds < 0 {
      expect is_too_long_ago(reply) and get("report").body == before
    } else {
      expect reply.status() == 201
    }
  })
}
