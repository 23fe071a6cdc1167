// Tests of records that are dated too long ago, or beyond the ends of the calendar.
import server/scenarios { Reply, kill, start }
import ./older_builds { with_old_data }
import ./scene {
  clock, deploy, get, is_refused, listed, measured, post_commit, post_commits, post_copies,
  post_deployment, post_incident, post_rollback, unset, with_b_waiting, with_shop,
}

with scenarios

fn is_too_long_ago(reply: Reply) -> Bool { is_refused(reply, 422, "too_long_ago") }

test "a deployment whose time was never set is refused, and can then be posted with the right one" {
  with_b_waiting(() => {
    expect is_too_long_ago(post_deployment("d2", "b", unset))
    report = get("report")
    expect report.int_at("releases.total") == 1 and report.int_at("lead_time.misdated") == 0
    expect measured() == (1, 1_800)

    deploy("d2", "b", clock("14:00"))
    expect measured() == (2, 9_900)
  })
}

test "the limit is the instant that 2000 began in UTC, and isn't for commits" {
  with_b_waiting(() => {
    for time in ["1999-12-31T23:59:59Z", "2000-01-01T00:30:00+01:00"] {
      expect is_too_long_ago(post_deployment("d0", "a", time, status: "failed"))
    }

    expect post_deployment("d0", "a", "2000-01-01T00:00:00Z", status: "failed").status() == 201
    expect post_deployment("west", "a", "1999-12-31T23:30:00-01:00", status: "failed").status()
      == 201
    expect post_commit("old", [], unset).int_at("added") == 1
  })
}

test "an incident that started in the year 1 is refused" {
  with_b_waiting(() => {
    deploy("d2", "b", clock("14:00"))
    end = "2026-01-01T14:35:00Z"
    expect is_too_long_ago(post_incident("i1", "0001-01-01T00:00:00Z", "d2", end))
    expect post_incident("i1", "2026-01-01T14:10:00Z", "d2", end).status() == 201
    expect get("failures").int_at("failures.0.recovery_seconds") == 1_500
  })
}

test "a rollback whose time was never set is refused" {
  with_b_waiting(() => {
    deploy("d2", "b", clock("14:00"))
    expect is_too_long_ago(post_rollback("r1", "d2", "d1", unset))
    expect get("commits/b").text_at("status") == "live"
  })
}

type TimeField = deployment_end | rollback_end | incident_start | incident_end

// These reach from the year 1 to 2022.
type SecondsFrom2000 = Int where -63_000_000_000 <= it <= 700_000_000
type OffsetHours = Int where -23 <= it <= 23

fn in_rfc_3339(seconds: SecondsFrom2000, offset: OffsetHours) -> Text {
  local = "{Moment.from_seconds(946_684_800 + seconds + offset * 3_600)}".trim_suffix("Z")
  "{local}{if offset < 0 { "-" } else { "+" }}{offset.abs().zero_pad(2)}:00"
}

test "a new record is refused just if a time of its is before 2000, and then changes no figure" (
  field: TimeField,
  seconds: SecondsFrom2000,
  offset: OffsetHours,
) {
  time = in_rfc_3339(seconds, offset)
  with_old_data(() => {
    before = get("report").body
    reply = match field {
      :deployment_end => post_deployment("new", "b", time)
      :rollback_end => post_rollback("new", "d00", "d0", time)
      :incident_start => post_incident("new", time, "d1")
      :incident_end => post_incident("new", "2000-01-01T00:00:00Z", "d1", time)
    }

    if seconds < 0 {
      expect is_too_long_ago(reply) and get("report").body == before
    } else {
      expect reply.status() == 201
    }
  })
}

pub const first_shown = "0000-01-01T00:00:00.000Z"
const last_shown = "9999-12-31T23:59:59.999999Z"

test "a commit that's dated beyond either end of the calendar is shown at that end" {
  batch: List<Text> = [
    `{"id":"late","parents":[],"committed_at":"9999-12-31T23:59:59-12:00"}`,
    `{"id":"early","parents":[],"committed_at":"0000-01-01T00:00:00+12:00"}`,
  ]

  with_shop(() => {
    expect post_commits(batch).int_at("added") == 2
    for _ in 0..2 {
      expect listed("waiting") == "early late"
      expect get("waiting").text_at("changes.0.committed_at") == first_shown
      expect get("waiting").text_at("changes.1.committed_at") == last_shown
      expect get("report").text_at("not_live.oldest_waiting_since") == first_shown
      expect post_commits(batch).body == `{"added":0,"already_known":2}`
      kill()
      start([])
    }
  })
}

test "such a commit is ordered, measured and compared by the date that was posted" {
  with_shop(() => {
    for (id, offset) in [("a", "+01:00"), ("b", "+02:00")] {
      expect post_commit(id, [], "0000-01-01T00:00:00{offset}").status() == 200
    }

    expect listed("waiting") == "b a"
    expect is_refused(post_commit("a", [], first_shown), 409, "already_recorded")

    // 2,000 years have 730,485 days.
    expect post_deployment("d1", "a", "2000-01-01T00:00:00Z").status() == 201
    expect get("commits/a").int_at("lead_time.seconds") == 730_485 * 86_400 + 3_600

    expect post_copies([("b", "a")]).status() == 200
    for id in ["a", "b"] {
      expect get("commits/{id}").text_at("committed_at") == first_shown
    }
  })
}
