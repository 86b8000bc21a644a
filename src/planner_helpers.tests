// Slots and requests as the planner is given them, for the tests that run no server.
import ../share/effort { Hours, Minutes, Place }
import ./agenda { Opening }
import ./job { Chain, Job }

pub fn hour(n: Int) -> Moment { Moment.epoch() + 1h * n }

pub fn opening(id: Str, starts: Int, minutes: Minutes, place: Place = :home) -> Opening {
  Opening { id, place, minutes, starts: hour(starts), ends: hour(starts) + 1m * minutes }
}

pub fn job(id: Str, due: Int, minutes: Minutes, place: Place = :home, asked: Int = 0) -> Job {
  Job { request_id: id, place, minutes, deadline: hour(due), asked_at: hour(asked) }
}

pub data Part { minutes: Minutes, place: Place = :home, wait: Hours = 0 }

pub fn in_steps(
  id: Str,
  due: Int,
  parts: [Part],
  asked: Int = 0,
  not_before: Moment? = none,
) -> Chain {
  steps = List.filled_by(parts.size, i => Job {
    ..job(id, due, parts[i].minutes, parts[i].place, asked),
    step_id: i,
    position: i,
    is_last: i == parts.size - 1,
    wait_hours: parts[i].wait,
    not_before,
  })

  Chain { steps }
}
