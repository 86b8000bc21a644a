// Slots and requests as the planner is given them, for the tests that run no server.
import ../share/place_and_length { Hours, Minutes, Place }
import ./agenda { Opening }
import ./job { Chain, Job }

pub fn hour(n: Int) -> Moment { Moment.epoch() + 1h * n }

pub fn opening(id: Str, starts: Int, minutes: Minutes, place: Place = :home) -> Opening {
  Opening { id, place, minutes, starts: hour(starts), ends: hour(starts) + 1m * minutes }
}

pub data Part { minutes: Minutes, place: Place = :home, wait: Hours = 0 }

// A request that's `due`, and was `asked` for, at those hours.
pub fn in_steps(
  id: Str,
  due: Int,
  parts: [Part],
  asked: Int = 0,
  not_before: Moment? = none,
) -> Chain {
  steps = List.filled_by(parts.size, i => Job {
    request_id: id,
    place: parts[i].place,
    minutes: parts[i].minutes,
    deadline: hour(due),
    asked_at: hour(asked),
    step_id: i,
    position: i,
    is_last: i == parts.size - 1,
    wait_hours: parts[i].wait,
    not_before,
  })

  Chain { steps }
}

pub fn single(id: Str, due: Int, minutes: Minutes, place: Place = :home, asked: Int = 0) -> Chain {
  in_steps(id, due, [Part { minutes, place }], asked)
}
