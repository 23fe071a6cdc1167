// Reads that load a project's whole history. They take turns, so that the server's memory doesn't
// grow with the number of readers. README.md gives the bound that these limits come to.
import error
import tasks
import server/http { Request, Response, Stream }
import server/slots
import ./ledger { Ledger }
import ./replies { busy }
import ./state { database, State }

// What one request may take. It fits a read of two million commits with the longest titles and the
// most stages.
pub const max_memory = 8 << 30

// For each route that calls `with_ledger`. Those are streams, so waiting readers take none of the
// slots that writes need.
pub const route_options = http.Options {
  // This is for one step that can't be paused, such as freeing two million commits.
  cpu: 20s,
  memory: max_memory,
}

// Projects of each size queue apart, so that a quick read never waits for a slow one.
// `max_readers` counts those who are waiting too.
table Lane | reads_at_once: Int | max_readers: Int {
  small    | 4                  | 1_000
  medium   | 2                  | 200
  large    | 1                  | 100
}

table lane_for(record_count: Int) -> Lane {
  0..=10_000       => :small
  10_001..=200_000 => :medium
  else             => :large
}

const longest_wait = 15s

// This is for working out a reply, and not for sending it.
const time_limit = 2m

// Waits for a turn, and then answers from the project's ledger. Fails with 503 if no turn comes.
pub fn with_ledger(
  edit out: Stream,
  request: Request,
  project: Str,
  answer: pure fn(take Ledger) -> Response fails error.Error,
) {
  reply = tasks.limit_waits(
    time_limit,
    () => in_turn(
      () => count_records(database.state(), project),
      () => database.read(request, state => answer(Ledger(state, project))),
    ),
  )

  replies.send(edit out, reply)
}

fn count_records(state: State, project: Str) -> Int {
  state.commits.count_under(project)
    + state.pairs.count_under(project)
    + state.marks.count_under(project)
    + state.deployments.count_under(project)
    + state.rollbacks.count_under(project)
    + state.incidents.count_under(project)
}

fn in_turn<T: Copy + Owned>(record_count: fn() -> Int, work: fn() -> T fails error.Error) -> T {
  loop {
    // A project that outgrows its lane during the wait has to queue again.
    lane = lane_for(record_count())
    outcome = in_lane(lane, () => {
      if lane_for(record_count()) == lane { some(work()) } else { none }
    })

    if outcome is some(done) { return done }
  }
}

fn in_lane<T: Copy + Owned>(lane: Lane, work: fn() -> T fails error.Error) -> T {
  room = slots.Limit { name: "readers", max_per_key: lane.max_readers }
  slots.try_run(room, lane.name, () => {
    slots.run_when_free(lane.name, () => lane.reads_at_once, longest_wait, work) else fail busy()
  }) else fail busy()
}
