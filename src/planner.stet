// Fills the parent's slots. Requests take turns, earliest deadline first, and each works back from
// its deadline, putting each step in the last slot that has room, or in the one that was chosen for
// it. This is the order in which things are tried:
//
// 1. `keep_work_under_way` leaves what's in a slot that has begun where it is.
// 2. `take_turns` places the rest, a request at a time. It tries each with all of its choices, then
//    with fewer, and then with none. Each of those tries stops at the first of these that works:
//    a. `place_in_spare_room` moves nothing.
//    b. `clear_slots_for_request` moves a few steps out of the way.
//    c. `search_for_arrangement` takes out every step that may move, and has packing.stet search
//       for a way to fit them all in.
//    After b or c, `use_gaps` uses the room that the moves have left. If none of the three works,
//    even with no choices, the request is left out.
// 3. If that has cost a request the place that it had, `build_on_last_plan` is used instead.
//
// The claims are written in the terms of planner_terms.stet.
part planner_under_way
part planner_turns
part planner_making_room
part planner_gaps
part planner_last_plan
part planner_terms

import ../share/place_and_length { Place }
import ./agenda { Agenda, Opening, is_suitable }
import ./job { Chain, Job, StepKey }
import ./packing
import ./window { Window, keeps_order }
import ./working_back { has_no_way, is_way, stays_stuck }

// There's an agenda for each opening, in the same order, which should be that of time. `left_out`
// has the steps of each request that won't fit, apart from any that are under way.
pub data Schedule { agendas: List<Agenda>, left_out: List<Chain> }

// The slots of a request's steps that have one, in order.
pub fn Schedule.slots_of(self, request_id: Str) -> List<Opening> {
  @agendas.flat_map(agenda => {
    List.filled(agenda.jobs.count(job => job.request_id == request_id), agenda.opening)
  })
}

// The work that was in a slot that had begun, just before the change that's being planned for.
// `booked` gives each step's slot, by their ids. Some of that work may be half done, so there
// can be more of it than there's time left, by `minutes_behind`.
pub data UnderWay { booked: Map<StepKey, Text> = Map(), minutes_behind: Size = 0 }

// `tries` limits each search for a better arrangement.
pub fn plan(
  chains: [Chain],
  openings: [Opening],
  under_way: UnderWay,
  now: Moment,
  tries: Int = packing.max_tries,
) -> Schedule {
  spec booked = under_way.booked
  claim is_for(result.agendas, openings)

  // No step is lost, made up or placed twice, and no choice is made up.
  claim every job: Job {
    times = times_placed(result.agendas, job) + times_among(result.left_out, job)
    is_accounted_for(job, times, times_among(chains, job))
  }

  // A request's own choices never keep it out, since the claims below hold with none of them.
  claim every rest in result.left_out {
    every job in rest.steps { job.chosen_slot is none }
  }

  // No step is planned ahead of an earlier one, or before that one's wait is over.
  claim is_in_order(result.agendas)

  // What's left out of a request is all of it, or all that comes after its steps under way.
  claim every rest in result.left_out {
    any chain in chains { is_rest_of(rest, chain, openings, booked, now) }
  }

  // A request is only left out if there's no way to give each of its steps a slot with room.
  claim every rest in result.left_out { fits_nowhere(result.agendas, rest, now) }

  // Nor would there be one if every request that's due later were taken out, apart from work
  // that's under way. In a tie, that's every request that was asked for later.
  claim every rest in result.left_out { not is_passed_over(rest, result.agendas, booked, now) }

  // No step could move, alone, to a later slot with room, unless it's under way or has kept its
  // choice.
  claim every agenda in result.agendas {
    every job in agenda.jobs {
      is_under_way(job, agenda.opening, booked, now)
        or fits_no_later(result.agendas, job, agenda.opening, now)
    }
  }

  // Work stays in a slot that has begun, unless a change has left the slot unable to hold it.
  claim if have_own_ids(openings) {
    every agenda in result.agendas { has_its_work(agenda, chains, under_way, now) }
  }

  // Apart from that work, a slot is only given what there's still time for.
  claim every agenda in result.agendas { keeps_to_time_left(agenda, booked, now) }

  // No change leaves a slot further behind than it was.
  claim every agenda in result.agendas { is_no_further_behind(agenda, under_way, now) }

  var agendas = openings.map(opening => Agenda(opening))
  in_turn = chains.sorted_by(chain => (chain.first().turn(), chain.id()))
  to_place = keep_work_under_way(edit agendas, in_turn, under_way, now)
  prove if have_own_ids(openings) {
    every agenda in agendas { has_its_work(agenda, chains, under_way, now) }
  }

  left_out = place_the_rest(edit agendas, to_place, tries, now)
  prove every rest in left_out {
    fits_nowhere(agendas, rest, now) and not is_passed_over(rest, agendas, booked, now)
  } by {
    spec first = rest.first()
    stays_stuck(
      rest,
      agendas,
      it => minutes_ahead_of(first, it),
      agendas,
      it => it.minutes_used(),
      now,
    )
    stays_stuck(
      rest,
      agendas,
      it => minutes_ahead_of(first, it),
      agendas,
      it => minutes_first(first, it, booked, now),
      now,
    )
  }

  Schedule { agendas, left_out }
}

// Places the steps that aren't under way, in a plan that's never worse than what's left of the last
// one. Returns the requests that don't fit.
fn place_the_rest(
  edit agendas: List<Agenda>,
  chains: [Chain],
  tries: Int,
  now: Moment,
) -> List<Chain> {
  proved require is_in_turn(chains)
  proved require every agenda in agendas { agenda.under_way == agenda.jobs }
  claim has_placed(agendas, old agendas, result, chains, now)

  var afresh = copy agendas
  left_out = take_turns(edit afresh, [], chains, tries, now)
  if loses_a_place(left_out, agendas, chains, now) {
    return build_on_last_plan(edit agendas, chains, tries, now)
  }

  agendas = afresh
  left_out
}

// ## What the parts share

// This passes over the slot at `except`, and any that would put the request's steps out of order.
fn last_with_room(agendas: [Agenda], job: Job, now: Moment, except: Int? = none) -> Int? {
  claim if result is some(at) {
    0 <= at < agendas.size and at != except and can_take(agendas, agendas[at], job, now)
  }

  claim every i in 0..agendas.size {
    if i != except and can_take(agendas, agendas[i], job, now) {
      result is some(at) and agendas[i].opening.ends <= agendas[at].opening.ends
    }
  }

  window = Window(agendas, job)
  var last: Int? = none
  for i, agenda in agendas {
    if i == except or not window.allows(agenda.opening) { continue }
    if not agenda.has_room_for(job, now) { continue }
    if last is some(at) and agenda.opening.ends < agendas[at].opening.ends { continue }
    last = i
  }

  last
}

// Returns false if the slot has no room for the job, or would put its request's steps out of order.
fn try_adding(edit agendas: List<Agenda>, at: Int, job: Job, now: Moment) -> Bool {
  require 0 <= at < agendas.size
  claim if result {
    holds_also(agendas, old agendas, [job], now)
  } else {
    identical(agendas, old agendas)
  }

  can_go = agendas[at].has_room_for(job, now) and Window(agendas, job).allows(agendas[at].opening)
  if can_go { agendas[at].add(job) }
  can_go
}

fn move(edit agendas: List<Agenda>, from: Int, i: Int, to: Int, now: Moment) {
  require 0 <= from < agendas.size and 0 <= to < agendas.size and 0 <= i < agendas[from].jobs.size
  proved require from != to and can_take(agendas, agendas[to], agendas[from].jobs[i], now)
  proved require not agendas[from].under_way.has(agendas[from].jobs[i])
  claim is_rearranged(agendas, old agendas, now)

  moved = agendas[from].remove(i)
  agendas[to].add(moved)
}
