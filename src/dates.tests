// Tests of records that are dated too long ago, or beyond the ends of the calendar.
import server/scenarios { Reply, kill, start }
import ./scene {
  clock, delete_deployment, deploy, get, is_refused, listed, measured, post_commit, post_commits,
  post_copies, post_deployment, post_incident, post_rollback, unset, with_b_waiting, with_server,
  with_shop, withdraw,
}

with scenarios

fn is_too_long_ago(reply: Reply) -> Bool { is_refused(reply, 422, "too_long_ago") }

test "a deployment whose time was never set is refused, and can then be posted with the right one" {
  with_b_waiting(() => {
    expect is_too_long_ago(post_deployment("d2", "b", unset))
    report = get("report")
    expect report.int_at("releases.total") == 1 and report.int_at("lead_time.misdated") == 0
    expect measured() == (1, 1_800)

    deploy("d2", "b", clock("14:00"))
    expect measured() == (2, 9_900)
  })
}

test "the limit is the instant that 2000 began in UTC, and isn't for commits" {
  with_b_waiting(() => {
    for time in ["1999-12-31T23:59:59Z", "2000-01-01T00:30:00+01:00"] {
      expect is_too_long_ago(post_deployment("d0", "a", time, status: "failed"))
    }

    expect post_deployment("d0", "a", "2000-01-01T00:00:00Z", status: "failed").status() == 201
    expect post_deployment("west", "a", "1999-12-31T23:30:00-01:00", status: "failed").status()
      == 201
    expect post_commit("old", [], unset).int_at("added") == 1
  })
}

test "an incident that started in the year 1 is refused" {
  with_b_waiting(() => {
    deploy("d2", "b", clock("14:00"))
    end = "2026-01-01T14:35:00Z"
    expect is_too_long_ago(post_incident("i1", "0001-01-01T00:00:00Z", "d2", end))
    expect post_incident("i1", "2026-01-01T14:10:00Z", "d2", end).status() == 201
    expect get("failures").int_at("failures.0.recovery_seconds") == 1_500
  })
}

test "a rollback whose time was never set is refused" {
  with_b_waiting(() => {
    deploy("d2", "b", clock("14:00"))
    expect is_too_long_ago(post_rollback("r1", "d2", "d1", unset))
    expect get("commits/b").text_at("status") == "live"
  })
}

// A build from before the limit wrote this store, and gave these replies, each after its path. From
// 1970 it has the deployments d0 and d00, the rollback r0 and the open incident i0.
const old_header: [u8] = embed "old_data/state.0"
const old_journal: [u8] = embed "old_data/state.1"
const old_replies: Str = embed "old_data/replies.txt"

fn with_old_data(scene: fn()) {
  with_server([("data/state.0", old_header), ("data/state.1", old_journal)], scene)
}

test "records from 1970 that are already stored count as before, and can be posted again" {
  with_old_data(() => {
    expect post_deployment("d0", "a", unset).status() == 200
    expect post_rollback("r0", "d00", "d0", unset).status() == 200
    for line in old_replies.lines() {
      (path, reply) = line.cut(' ')

      // The report has gained a count since then.
      expected = reply.map(it => it.replace(`"oldest_waiting`, `"abandoned":0,"oldest_waiting`))
      expect some(get(path).body) == expected
    }
  })
}

test "in data from an older build, a deployment can be withdrawn unless a rollback names it" {
  with_old_data(() => {
    for id in ["d0", "d00"] {
      expect is_refused(delete_deployment(id), 409, "deployment_in_use")
    }

    withdraw("d1")
    expect get("report").int_at("releases.total") == 2
  })
}

test "an incident from 1970 that's already stored can be given its cause and its end" {
  end = each("2026-03-02T14:35:00Z", "1970-01-01T00:05:00Z")
  with_old_data(() => {
    expect post_incident("i0", unset, "d1").status() == 200
    expect get("report").int_at("recovery.ongoing") == 1
    expect post_incident("i0", unset, "d1", end).status() == 200
    expect get("report").int_at("recovery.ongoing") == 0
  })
}

type TimeField = deployment_end | rollback_end | incident_start | incident_end

// These reach from the year 1 to 2022.
type SecondsFrom2000 = Int where -63_000_000_000 <= it <= 700_000_000
type OffsetHours = Int where -23 <= it <= 23

fn in_rfc_3339(seconds: SecondsFrom2000, offset: OffsetHours) -> Text {
  local = "{Moment.from_seconds(946_684_800 + seconds + offset * 3_600)}".trim_suffix("Z")
  "{local}{if offset < 0 { "-" } else { "+" }}{offset.abs().zero_pad(2)}:00"
}

test "a new record is refused just if a time of its is before 2000, and then changes no figure" (
  field: TimeField,
  seconds: SecondsFrom2000,
  offset: OffsetHours,
) {
  time = in_rfc_3339(seconds, offset)
  with_old_data(() => {
    before = get("report").body
    reply = match field {
      :deployment_end => post_deployment("new", "b", time)
      :rollback_end => post_rollback("new", "d00", "d0", time)
      :incident_start => post_incident("new", time, "d1")
      :incident_end => post_incident("new", "2000-01-01T00:00:00Z", "d1", time)
    }

    if seconds < 0 {
      expect is_too_long_ago(reply) and get("report").body == before
    } else {
      expect reply.status() == 201
    }
  })
}

const first_shown = "0000-01-01T00:00:00.000Z"
const last_shown = "9999-12-31T23:59:59.999999Z"

test "a commit that's dated beyond either end of the calendar is shown at that end" {
  batch: List<Text> = [
    `{"id":"late","parents":[],"committed_at":"9999-12-31T23:59:59-12:00"}`,
    `{"id":"early","parents":[],"committed_at":"0000-01-01T00:00:00+12:00"}`,
  ]

  with_shop(() => {
    expect post_commits(batch).int_at("added") == 2
    for _ in 0..2 {
      expect listed("waiting") == "early late"
      expect get("waiting").text_at("changes.0.committed_at") == first_shown
      expect get("waiting").text_at("changes.1.committed_at") == last_shown
      expect get("report").text_at("not_live.oldest_waiting_since") == first_shown
      expect post_commits(batch).body == `{"added":0,"already_known":2}`
      kill()
      start([])
    }
  })
}

test "such a commit is ordered, measured and compared by the date that was posted" {
  with_shop(() => {
    for (id, offset) in [("a", "+01:00"), ("b", "+02:00")] {
      expect post_commit(id, [], "0000-01-01T00:00:00{offset}").status() == 200
    }

    expect listed("waiting") == "b a"
    expect is_refused(post_commit("a", [], first_shown), 409, "already_recorded")

    // 2,000 years have 730,485 days.
    expect post_deployment("d1", "a", "2000-01-01T00:00:00Z").status() == 201
    expect get("commits/a").int_at("lead_time.seconds") == 730_485 * 86_400 + 3_600

    expect post_copies([("b", "a")]).status() == 200
    for id in ["a", "b"] {
      expect get("commits/{id}").text_at("committed_at") == first_shown
    }
  })
}

// A build from before the limit of 2000 wrote this store. Each of its records is dated `ancient`,
// and the incident i0 ended an hour later.
const ancient = "0000-01-01T00:00:00+12:00"
const ancient_header: [u8] = embed "old_data/ancient.0"
const ancient_journal: [u8] = embed "old_data/ancient.1"

test "stored records from before the year 0000 are shown at its start, also in reply to a repeat" {
  with_server([("data/state.0", ancient_header), ("data/state.1", ancient_journal)], () => {
    for (reply, path) in [
      (get("deployments"), "deployments.0.finished_at"),
      (get("deployments/d0"), "deployment.finished_at"),
      (get("failures"), "failures.0.started_at"),
      (get("failures"), "failures.0.recovered_at"),
      (post_deployment("d0", "a", ancient), "finished_at"),
      (post_rollback("r0", "d1", "d0", ancient), "finished_at"),
      (post_incident("i0", ancient, "d1"), "started_at"),
      (post_incident("i0", ancient, "d1"), "resolved_at"),
    ] {
      expect reply.text_at(path) == first_shown
    }

    expect get("failures").int_at("failures.0.recovery_seconds") == 3_600
  })
}
