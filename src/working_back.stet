// Finds a slot for each of a request's steps, working back from the last, and moves nothing else.
import ./agenda { Agenda, is_suitable }
import ./job { Chain }
import ./window { leaves_time }

// `stuck_at` is the first step that found no slot. For each step after that one, `places` has its
// slot's position in the agendas.
pub data Trail { places: List<Int>, stuck_at: Int? }

// `taken` says how many of a slot's minutes count as used.
pub fn trail(chain: Chain, agendas: [Agenda], taken: fn(Agenda) -> Int, now: Moment) -> Trail {
  claim if result.stuck_at is none {
    is_way(result.places, chain, agendas, taken, now)
  } else {
    has_no_way(chain, agendas, taken, now)
  }

  var places = List.filled(chain.steps.size, 0)
  for i in reverse 0..chain.steps.size {
    // No way puts a step later than working back does, so none leaves more room for those before.
    invariant places.size == chain.steps.size
    invariant every j in i..places.size {
      0 <= places[j] < agendas.size and can_go(chain, j, places[j], places, agendas, taken, now)
    }

    invariant if chain.steps.size == 1 or are_apart(agendas) {
      every way: List<Int> {
        if is_way(way, chain, agendas, taken, now) { is_no_later(way, places, i) }
      }
    }

    prove every way: List<Int> {
      if (chain.steps.size == 1 or are_apart(agendas)) and is_way(way, chain, agendas, taken, now) {
        can_go(chain, i, way[i], places, agendas, taken, now)
      }
    } by {
      later_steps_leave_room(chain, i, way, places, agendas, taken, now)
    }

    spec before = places
    places[i] = last_place(chain, i, places, agendas, taken, now)
      else return Trail { places, stuck_at: i }
    prove every j in i..places.size {
      own_minutes(chain, j + 1, places[j], places) == own_minutes(chain, j + 1, places[j], before)
    }
  }

  Trail { places, stuck_at: none }
}

fn last_place(
  chain: Chain,
  i: Int,
  places: [Int],
  agendas: [Agenda],
  taken: fn(Agenda) -> Int,
  now: Moment,
) -> Int? {
  require 0 <= i < chain.steps.size and places.size == chain.steps.size
  claim if result is some(at) {
    0 <= at < agendas.size and can_go(chain, i, at, places, agendas, taken, now)
  }

  claim every at in 0..agendas.size {
    if can_go(chain, i, at, places, agendas, taken, now) { result is some(last) and at <= last }
  }

  for at in reverse 0..agendas.size {
    if is_in_time(chain, i, at, places, agendas)
        and taken(agendas[at]) + minutes_after(chain, i, at, places) + chain.steps[i].minutes
          <= agendas[at].opening.minutes_left(now) {
      return at
    }
  }

  none
}

// Whether this slot suits step `i`, and is between the work under way and the next step.
pub fn is_in_time(chain: Chain, i: Int, at: Int, places: [Int], agendas: [Agenda]) -> Bool {
  (step, slot) = (chain.steps[i], agendas[at].opening)
  slot.suits(step)
    and (i + 1 == chain.steps.size or agendas[places[i + 1]].opening.may_follow(step, slot))
    and (step.position == 0 or agendas.all(agenda => {
      agenda.under_way.all(it => not it.comes_before(step) or slot.may_follow(it, agenda.opening))
    }))
}

// What the steps after step `i` take of this slot.
pub fn minutes_after(chain: Chain, i: Int, at: Int, places: [Int]) -> Int {
  claim result == own_minutes(chain, i + 1, at, places)

  var minutes = 0
  for later in i + 1..chain.steps.size {
    if places[later] == at { minutes += chain.steps[later].minutes }
  }

  minutes
}

// ## For the claims

// However the steps were given slots, one of them couldn't go in its own.
pub spec fn has_no_way(
  chain: Chain,
  agendas: [Agenda],
  taken: fn(Agenda) -> Int,
  now: Moment,
) -> Bool {
  if chain.steps.size > 1 and not are_apart(agendas) { return true }
  every way: List<Int> { not is_way(way, chain, agendas, taken, now) }
}

// The slots are in order of time, and none overlaps another.
pub spec fn are_apart(agendas: [Agenda]) -> Bool {
  every j in 0..agendas.size {
    agendas[j].opening.starts < agendas[j].opening.ends
      and every i in 0..j { agendas[i].opening.ends <= agendas[j].opening.starts }
  }
}

// `way` has each step's position in the agendas.
pub spec fn is_way(
  way: [Int],
  chain: Chain,
  agendas: [Agenda],
  taken: fn(Agenda) -> Int,
  now: Moment,
) -> Bool {
  way.size == chain.steps.size
    and every at in way { 0 <= at < agendas.size }
    and every i in 0..way.size { can_go(chain, i, way[i], way, agendas, taken, now) }
}

// Step `i` can go in this slot, if those after it are where `way` has them.
spec fn can_go(
  chain: Chain,
  i: Int,
  at: Int,
  way: [Int],
  agendas: [Agenda],
  taken: fn(Agenda) -> Int,
  now: Moment,
) -> Bool {
  (step, slot) = (chain.steps[i], agendas[at].opening)
  is_suitable(slot, step)
    and taken(agendas[at]) + step.minutes + own_minutes(chain, i + 1, at, way)
      <= slot.minutes_left(now)
    and (i + 1 == chain.steps.size or leaves_time(step, slot, agendas[way[i + 1]].opening))
    and every agenda in agendas {
      every begun in agenda.under_way {
        not begun.comes_before(step) or leaves_time(begun, agenda.opening, slot)
      }
    }
}

// The minutes in this slot of the steps from `from` on.
spec fn own_minutes(chain: Chain, from: Int, at: Int, way: [Int]) -> Int {
  range_list(from, chain.steps.size).sum(j => if way[j] == at { chain.steps[j].minutes } else { 0 })
}

spec fn is_no_later(way: [Int], places: [Int], from: Int) -> Bool {
  every j in from..way.size { way[j] <= places[j] }
}

// A step that has a slot in some way can still go there if those after it are moved later.
proof fn later_steps_leave_room(
  chain: Chain,
  i: Int,
  way: [Int],
  places: [Int],
  agendas: [Agenda],
  taken: fn(Agenda) -> Int,
  now: Moment,
) {
  require 0 <= i < chain.steps.size and places.size == chain.steps.size
  require chain.steps.size == 1 or are_apart(agendas)
  require is_way(way, chain, agendas, taken, now) and is_no_later(way, places, i + 1)
  require every j in i + 1..places.size { places[j] < agendas.size }
  claim can_go(chain, i, way[i], places, agendas, taken, now)

  prove can_go(chain, i, way[i], way, agendas, taken, now)

  if i + 1 < chain.steps.size {
    prove every j in 0..way.size - 1 { way[j] <= way[j + 1] } by {
      prove can_go(chain, j, way[j], way, agendas, taken, now)
    }

    prove every j in i..way.size { way[i] <= way[j] } by { rises(way, i, j) }
    sum_le(
      range_list(i + 1, chain.steps.size),
      j => if places[j] == way[i] { chain.steps[j].minutes } else { 0 },
      j => if way[j] == way[i] { chain.steps[j].minutes } else { 0 },
    )
  }
}

proof fn rises(way: [Int], i: Int, j: Int) {
  require 0 <= i <= j < way.size and every k in 0..way.size - 1 { way[k] <= way[k + 1] }
  claim way[i] <= way[j]

  if i < j { rises(way, i, j - 1) }
}

// Counting more of the slots' minutes as used doesn't open a way.
pub proof fn stays_stuck(
  chain: Chain,
  before: [Agenda],
  taken: fn(Agenda) -> Int,
  after: [Agenda],
  more_taken: fn(Agenda) -> Int,
  now: Moment,
) {
  require has_no_way(chain, before, taken, now)
  require after.size == before.size and every i in 0..after.size {
    after[i].opening == before[i].opening
      and after[i].under_way == before[i].under_way
      and taken(before[i]) <= more_taken(after[i])
  }

  claim has_no_way(chain, after, more_taken, now)

  prove are_apart(after) == are_apart(before)
  prove every way: List<Int> {
    if is_way(way, chain, after, more_taken, now) { is_way(way, chain, before, taken, now) }
  }
}
