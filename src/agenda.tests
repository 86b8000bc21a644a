import ../share/place_and_length { Minutes }

const starts = Moment.epoch() + 1h

// The longest request that an empty slot of 30 minutes has room for, this long after it starts.
fn longest_taken(since_start: Duration) -> Minutes? {
  agenda = Agenda(Opening { id: "slot", place: :home, minutes: 30, starts, ends: starts + 30m })
  for minutes in reverse 1..=31 {
    job = Job { request_id: "job", place: :home, minutes, deadline: starts + 24h, asked_at: starts }
    if agenda.has_room_for(job, starts + since_start) { return minutes }
  }

  none
}

test "a slot offers what's left of it, counting the minute that the clock shows" {
  expect longest_taken(each(-1h, 0s, 59s)) == 30
  expect longest_taken(1m) == 29
  expect longest_taken(29m + 59s) == 1
  expect longest_taken(each(30m, 1h)) is none
}
