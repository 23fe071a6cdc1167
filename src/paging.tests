import server/scenarios
import ./scene { clock, commit, deploy, get, is_refused, listed, with_b_waiting, with_shop }

with scenarios

// As in "c007 c008", from `start` up to `end`.
fn ids(start: Int, end: Int) -> Text {
  List.filled_by(end - start, at => "c{(start + at).zero_pad(3)}").join(" ")
}

test "a page has 100 changes, unless it asks for up to 1,000" {
  with_b_waiting(() => {
    for n in reverse 0..120 { commit("c{n.zero_pad(3)}", ["b"], clock("10:00")) }
    expect get("waiting").int_at("total") == 121 and listed("waiting") == "b {ids(0, 99)}"
    expect listed("waiting?offset=100") == ids(99, 120)
    expect listed("waiting?limit=1000") == "b {ids(0, 120)}"
  })
}

test "the other lists have pages of 100 too" {
  with_shop(() => {
    for n in 0..101 { deploy("d{n}", "c{n}", n, status: "failed") }
    expect get("failures").int_at("failures.size") == 100
    expect get("missing-commits").int_at("ids.size") == 100
    expect get("deployments").int_at("deployments.size") == 100
  })
}

test "no list has a page of 0 or of 1,001" {
  with_b_waiting(() => {
    for list in ["waiting", "abandoned", "failures", "missing-commits", "deployments"] {
      for limit in [0, 1_001] {
        expect is_refused(get("{list}?limit={limit}"), 400, "bad_request")
      }
    }
  })
}
