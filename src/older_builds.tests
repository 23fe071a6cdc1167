// Tests of data that older builds wrote, which src/old_data/ keeps.
import server/scenarios
import ./dates { first_shown }
import ./scene {
  delete_deployment, get, is_refused, post_deployment, post_incident, post_rollback, unset,
  with_server, withdraw,
}

with scenarios

// A build from before the limit of 2000 wrote this store, and gave these replies, each after its
// path. From 1970 it has the deployments d0 and d00, the rollback r0 and the open incident i0.
const old_header: [u8] = embed "old_data/state.0"
const old_journal: [u8] = embed "old_data/state.1"
const old_replies: Str = embed "old_data/replies.txt"

pub fn with_old_data(scene: fn()) {
  with_server([("data/state.0", old_header), ("data/state.1", old_journal)], scene)
}

test "records from 1970 that are already stored count as before, and can be posted again" {
  with_old_data(() => {
    expect post_deployment("d0", "a", unset).status() == 200
    expect post_rollback("r0", "d00", "d0", unset).status() == 200
    for line in old_replies.lines() {
      (path, reply) = line.cut(' ')

      // The report has gained a count since then.
      expected = reply.map(it => it.replace(`"oldest_waiting`, `"abandoned":0,"oldest_waiting`))
      expect some(get(path).body) == expected
    }
  })
}

test "in data from an older build, a deployment can be withdrawn unless a rollback names it" {
  with_old_data(() => {
    for id in ["d0", "d00"] {
      expect is_refused(delete_deployment(id), 409, "deployment_in_use")
    }

    withdraw("d1")
    expect get("report").int_at("releases.total") == 2
  })
}

test "an incident from 1970 that's already stored can be given its cause and its end" {
  end = each("2026-03-02T14:35:00Z", "1970-01-01T00:05:00Z")
  with_old_data(() => {
    expect post_incident("i0", unset, "d1").status() == 200
    expect get("report").int_at("recovery.ongoing") == 1
    expect post_incident("i0", unset, "d1", end).status() == 200
    expect get("report").int_at("recovery.ongoing") == 0
  })
}

// A build from before the limit of 2000 wrote this store. Each of its records is dated `ancient`,
// and the incident i0 ended an hour later.
const ancient = "0000-01-01T00:00:00+12:00"
const ancient_header: [u8] = embed "old_data/ancient.0"
const ancient_journal: [u8] = embed "old_data/ancient.1"

test "stored records from before the year 0000 are shown at its start, also in reply to a repeat" {
  with_server([("data/state.0", ancient_header), ("data/state.1", ancient_journal)], () => {
    for (reply, path) in [
      (get("deployments"), "deployments.0.finished_at"),
      (get("deployments/d0"), "deployment.finished_at"),
      (get("failures"), "failures.0.started_at"),
      (get("failures"), "failures.0.recovered_at"),
      (post_deployment("d0", "a", ancient), "finished_at"),
      (post_rollback("r0", "d1", "d0", ancient), "finished_at"),
      (post_incident("i0", ancient, "d1"), "started_at"),
      (post_incident("i0", ancient, "d1"), "resolved_at"),
    ] {
      expect reply.text_at(path) == first_shown
    }

    expect get("failures").int_at("failures.0.recovery_seconds") == 3_600
  })
}
