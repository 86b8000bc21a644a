// Finds a slot for each of a request's steps, working back from the last, and moves nothing else.
import ./agenda { Agenda, is_suitable }
import ./job { Chain }
import ./window { leaves_time }

// `stuck_at` is the first step that found no slot. For each step after that one, `places` has its
// slot's position in the agendas.
pub data Trail { places: List<Int>, stuck_at: Int? }

// `taken` says how many of a slot's minutes count as used.
pub fn trail(chain: Chain, agendas: [Agenda], taken: fn(Agenda) -> Int, now: Moment) -> Trail {
  claim if result.stuck_at is not none { has_no_way(chain, agendas, taken, now) }

  var places = List.filled(chain.steps.size, 0)
  for i in reverse 0..chain.steps.size {
    places[i] = last_place(chain, i, places, agendas, taken, now)
      else return Trail { places, stuck_at: i }
  }

  Trail { places, stuck_at: none }
}

fn last_place(
  chain: Chain,
  i: Int,
  places: [Int],
  agendas: [Agenda],
  taken: fn(Agenda) -> Int,
  now: Moment,
) -> Int? {
  for at in reverse 0..agendas.size {
    if is_in_time(chain, i, at, places, agendas)
        and taken(agendas[at]) + minutes_after(chain, i, at, places) + chain.steps[i].minutes
          <= agendas[at].opening.minutes_left(now) {
      return at
    }
  }

  none
}

// Whether this slot suits step `i`, and is between the work under way and the next step.
pub fn is_in_time(chain: Chain, i: Int, at: Int, places: [Int], agendas: [Agenda]) -> Bool {
  (step, slot) = (chain.steps[i], agendas[at].opening)
  slot.suits(step)
    and (i + 1 == chain.steps.size or agendas[places[i + 1]].opening.may_follow(step, slot))
    and (step.position == 0 or agendas.all(agenda => {
      agenda.under_way.all(it => not it.comes_before(step) or slot.may_follow(it, agenda.opening))
    }))
}

// What the steps after step `i` take of this slot.
pub fn minutes_after(chain: Chain, i: Int, at: Int, places: [Int]) -> Int {
  var minutes = 0
  for later in i + 1..chain.steps.size {
    if places[later] == at { minutes += chain.steps[later].minutes }
  }

  minutes
}

// ## For the claims

// However the steps were given slots, one of them couldn't go in its own.
pub spec fn has_no_way(
  chain: Chain,
  agendas: [Agenda],
  taken: fn(Agenda) -> Int,
  now: Moment,
) -> Bool {
  if chain.steps.size > 1 and not are_apart(agendas) { return true }
  every way: List<Int> { not is_way(way, chain, agendas, taken, now) }
}

// The slots are in order of time, and none overlaps another.
pub spec fn are_apart(agendas: [Agenda]) -> Bool {
  every j in 0..agendas.size {
    agendas[j].opening.starts < agendas[j].opening.ends
      and every i in 0..j { agendas[i].opening.ends <= agendas[j].opening.starts }
  }
}

// `way` has each step's position in the agendas.
spec fn is_way(
  way: [Int],
  chain: Chain,
  agendas: [Agenda],
  taken: fn(Agenda) -> Int,
  now: Moment,
) -> Bool {
  way.size == chain.steps.size
    and every at in way { 0 <= at < agendas.size }
    and every i in 0..way.size { can_go(chain, i, way[i], way, agendas, taken, now) }
}

// Step `i` can go in this slot, if those after it are where `way` has them.
spec fn can_go(
  chain: Chain,
  i: Int,
  at: Int,
  way: [Int],
  agendas: [Agenda],
  taken: fn(Agenda) -> Int,
  now: Moment,
) -> Bool {
  (step, slot) = (chain.steps[i], agendas[at].opening)
  is_suitable(slot, step)
    and taken(agendas[at]) + step.minutes + own_minutes(chain, i + 1, at, way)
      <= slot.minutes_left(now)
    and (i + 1 == chain.steps.size or leaves_time(step, slot, agendas[way[i + 1]].opening))
    and every agenda in agendas {
      every begun in agenda.under_way {
        not begun.comes_before(step) or leaves_time(begun, agenda.opening, slot)
      }
    }
}

// The minutes in this slot of the steps from `from` on.
spec fn own_minutes(chain: Chain, from: Int, at: Int, way: [Int]) -> Int {
  range_list(from, chain.steps.size).sum(j => if way[j] == at { chain.steps[j].minutes } else { 0 })
}
