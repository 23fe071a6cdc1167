import tasks

with slots.Slots = slots.SlotTable.new()

// Has replies of these sizes begin a second apart, and take an hour each. Returns which were sent.
fn send_slowly(megabytes: [Size]) -> List<Bool> {
  tasks.map_index(megabytes.size, at => {
    _ = tasks.sleep(1s * at)
    with_room_for(megabytes[at] * 1_000_000, () => { _ = tasks.sleep(1h) }) catch e {
      expect e.status == 503 and e.client_code() == "busy" and e.retry_after() == some(10)
      return false
    }

    true
  })
}

test "replies are sent while they fit in 200 MB, and a refusal holds up no smaller one" {
  expect send_slowly([43, 43, 43, 43, 43, 28, 1]) == [true, true, true, true, false, true, false]

  // Those that were sent have left nothing held.
  expect send_slowly([100, 100]) == [true, true]
}

test "one slow reader shuts nobody out, however large the replies are" {
  sizes: List<Size> = [each(1, 100, 199, 5_000), each(1, 100, 199, 5_000)]
  expect send_slowly(sizes) == [true, true]
}

test "only two of the largest replies are sent at once" {
  expect send_slowly([400, 400, 400]) == [true, true, false]
}
