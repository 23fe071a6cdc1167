import tasks
import ./facts

with slots.Slots = slots.SlotTable.new()

// When a read began and ended, counted from when the first reader came.
data Turn { start: Duration, end: Duration }

// Returns none if the reader was told to try again.
fn timed_read(opened: MonotonicTime, length: Duration, record_count: fn() -> Int) -> Turn? {
  in_turn(record_count, () => {
    start = Clock.monotonic() - opened
    _ = tasks.sleep(length)
    some(Turn { start, end: Clock.monotonic() - opened })
  }) catch e {
    expect e.status == 503 and e.retry_after() == some(10)
    none
  }
}

// Has one reader come for each project's size, all at the same time.
fn read_at_once(sizes: [Int], length: Duration) -> List<Turn?> {
  opened = Clock.monotonic()
  tasks.map(sizes, size => timed_read(opened, length, () => size))
}

fn most_at_once(turns: [Turn]) -> Int? {
  turns.map(turn => turns.count(other => other.start <= turn.start < other.end)).max()
}

test "however many readers come, only as many read at once as README.md says" {
  (size, most) = each((0, 4), (10_000, 4), (10_001, 2), (200_000, 2), (200_001, 1))
  turns = read_at_once(List.filled(each(5, 80, 300), size), 2s).filter_map(turn => turn)
  expect most_at_once(turns) == some(most)
}

test "a lone read starts at once, however long its history" (size: Size) {
  expect read_at_once([size], 1m) == [some(Turn { start: 0s, end: 1m })]
}

test "a reader waits 15 seconds for a turn, and is then told to try again" {
  turns = read_at_once(List.filled(40, 1_000_000), 2s).filter_map(turn => turn)
  expect turns.size == 8 and turns.map(turn => turn.start).max() == some(14s)

  // Those who gave up have left nothing held.
  expect read_at_once([1_000_000], 2s)[0]?.start == some(0s)
}

test "a reader who finds the queue full is told to try again, however quick the reads are" {
  expect read_at_once(List.filled(150, 1_000_000), 1ms).count(turn => turn is not none) == 100
}

test "a crowd on a long history holds up no smaller project" {
  turns = read_at_once(List.filled(300, 1_000_000) + [100_000, 1_000], 2s)
  expect turns.last_items(2).all(turn => turn?.start == some(0s))
}

test "those who wait while a project grows take turns by its new size" {
  opened = Clock.monotonic()
  turns = tasks.map_index(8, _ => {
    timed_read(opened, 2s, () => if Clock.monotonic() - opened < 1s { 1_000 } else { 1_000_000 })
  })

  later = turns.filter_map(turn => turn).filter(turn => turn.start > 0s)
  expect later.size == 4 and most_at_once(later) == some(1)
}

test "a project's size counts each kind of its records, and no other project's" {
  var stored = State {}
  key = ("shop", "x")
  time = Moment.epoch()
  stored.commits.insert(key, facts.Commit { parents: [], committed_at: time, title: "" })
  stored.deployments.insert(key, facts.Deployment {
    environment: "live",
    commit: "x",
    status: :failed,
    finished_at: time,
  })

  stored.rollbacks.insert(key, facts.Rollback { deployment: "x", restores: "x", finished_at: time })
  stored.incidents.insert(key, facts.Incident {
    started_at: time,
    deployment: none,
    resolved_at: none,
  })

  stored.pairs.insert(("shop", "x", "y"), ())
  stored.marks.insert(("shop", "x", time, true), ())
  expect count_records(stored, "shop") == 6 and count_records(stored, "sho") == 0
}
