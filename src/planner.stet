// Fills the parent's slots. Requests take turns, earliest deadline first, and each works back from
// its deadline, putting each step in the last slot that has room, or in the one that was chosen for
// it. A choice is only weighed in its request's turn, so it can't cost an earlier request its
// place.
part planner_last_plan
part planner_terms

import ../share/effort { Place }
import ./agenda { Agenda, Opening, is_suitable }
import ./job { Chain, Job, StepKey }
import ./packing
import ./window { Window, keeps_order }
import ./working_back { has_no_way, is_way, stays_stuck }

// There's an agenda for each opening, in the same order, which should be that of time. `left_out`
// has the steps of each request that won't fit, apart from any that are under way.
pub data Schedule { agendas: List<Agenda>, left_out: List<Chain> }

// The slots of a request's steps that have one, in order.
pub fn Schedule.slots_of(self, request_id: Str) -> List<Opening> {
  @agendas.flat_map(agenda => {
    List.filled(agenda.jobs.count(job => job.request_id == request_id), agenda.opening)
  })
}

// The work that was in a slot that had begun, just before the change that's being planned for.
// `booked` gives each step's slot, by their ids. Some of that work may be half done, so there
// can be more of it than there's time left, by `minutes_behind`.
pub data UnderWay { booked: Map<StepKey, Text> = Map(), minutes_behind: Size = 0 }

// `tries` limits each search for a better arrangement.
pub fn plan(
  chains: [Chain],
  openings: [Opening],
  under_way: UnderWay,
  now: Moment,
  tries: Int = packing.max_tries,
) -> Schedule {
  spec booked = under_way.booked
  claim is_for(result.agendas, openings)

  // No step is lost, made up or placed twice, and no choice is made up.
  claim every job: Job {
    times = times_placed(result.agendas, job) + times_among(result.left_out, job)
    is_accounted_for(job, times, times_among(chains, job))
  }

  // A request's own choices never keep it out, since the claims below hold with none of them.
  claim every rest in result.left_out {
    every job in rest.steps { job.chosen_slot is none }
  }

  // No step is planned ahead of an earlier one, or before that one's wait is over.
  claim is_in_order(result.agendas)

  // What's left out of a request is all of it, or all that comes after its steps under way.
  claim every rest in result.left_out {
    any chain in chains { is_rest_of(rest, chain, openings, booked, now) }
  }

  // A request is only left out if there's no way to give each of its steps a slot with room.
  claim every rest in result.left_out { fits_nowhere(result.agendas, rest, now) }

  // Nor would there be one if every request that's due later were taken out, apart from work
  // that's under way. In a tie, that's every request that was asked for later.
  claim every rest in result.left_out { not is_passed_over(rest, result.agendas, booked, now) }

  // No step could move, alone, to a later slot with room, unless it's under way or has kept its
  // choice.
  claim every agenda in result.agendas {
    every job in agenda.jobs {
      is_under_way(job, agenda.opening, booked, now)
        or fits_no_later(result.agendas, job, agenda.opening, now)
    }
  }

  // Work stays in a slot that has begun, unless a change has left the slot unable to hold it.
  claim if have_own_ids(openings) {
    every agenda in result.agendas { has_its_work(agenda, chains, under_way, now) }
  }

  // Apart from that work, a slot is only given what there's still time for.
  claim every agenda in result.agendas { keeps_to_time_left(agenda, booked, now) }

  // No change leaves a slot further behind than it was.
  claim every agenda in result.agendas { is_no_further_behind(agenda, under_way, now) }

  var agendas = openings.map(opening => Agenda(opening))
  in_turn = chains.sorted_by(chain => (chain.first().deadline, chain.first().asked_at, chain.id()))
  to_place = keep_work_under_way(edit agendas, in_turn, under_way, now)
  prove if have_own_ids(openings) {
    every agenda in agendas { has_its_work(agenda, chains, under_way, now) }
  }

  left_out = place_all(edit agendas, to_place, tries, now)
  prove every rest in left_out {
    fits_nowhere(agendas, rest, now) and not is_passed_over(rest, agendas, booked, now)
  } by {
    spec first = rest.first()
    stays_stuck(
      rest,
      agendas,
      it => minutes_ahead_of(first, it),
      agendas,
      it => it.minutes_used(),
      now,
    )
    stays_stuck(
      rest,
      agendas,
      it => minutes_ahead_of(first, it),
      agendas,
      it => minutes_first(first, it, booked, now),
      now,
    )
  }

  Schedule { agendas, left_out }
}

// The parent may be at the shops already, so what's in a slot stays there once it has begun.
// Returns the other steps.
fn keep_work_under_way(
  edit agendas: List<Agenda>,
  chains: [Chain],
  under_way: UnderWay,
  now: Moment,
) -> List<Chain> {
  proved require every agenda in agendas { agenda.jobs.is_empty() and agenda.under_way.is_empty() }
  spec openings = (old agendas).map(agenda => agenda.opening)
  claim is_for(agendas, openings)
  claim every job: Job {
    times_placed(agendas, job) + times_among(result, job)
      == times_placed(old agendas, job) + times_among(chains, job)
  }

  claim if have_own_ids(openings) {
    every agenda in agendas { has_its_work(agenda, chains, under_way, now) }
  }

  claim every rest in result {
    any chain in chains { is_rest_of(rest, chain, openings, under_way.booked, now) }
  }

  claim if is_in_turn(chains) { is_in_turn(result) }
  claim has_only_work_under_way(agendas, under_way, now)

  var others = List<Chain>()
  for done, chain in chains {
    invariant is_for(agendas, openings) and has_only_work_under_way(agendas, under_way, now)
    invariant every one: Job {
      times_placed(agendas, one) + times_among(others, one)
        == times_placed(old agendas, one) + times_among(chains[..done], one)
    }

    invariant every agenda in agendas {
      agenda.minutes_used()
        <= all_minutes_under_way(chains[..done], agenda.opening, under_way.booked, now)
    }

    invariant every i in done..chains.size {
      if has_own_id(chains[i], chains) { is_new_to(agendas, chains[i]) }
    }

    invariant if have_own_ids(openings) {
      every agenda in agendas {
        if can_keep_all(agenda.opening, chains, under_way, now) {
          every one in chains[..done] {
            if one.first().is_alone() or has_own_id(one, chains) {
              has_steps_that_stay(agenda, one, under_way.booked, now)
            }
          }
        }
      }
    }

    invariant every rest in others {
      any one in chains { is_rest_of(rest, one, openings, under_way.booked, now) }
    }

    invariant if is_in_turn(chains) {
      is_in_turn(others) and every i in done..chains.size {
        every rest in others { is_ahead_of(rest.first(), chains[i].first()) }
      }
    }

    prove every agenda in agendas {
      agenda.minutes_used() + minutes_under_way(chain.steps, agenda.opening, under_way.booked, now)
        <= all_minutes_under_way(chains, agenda.opening, under_way.booked, now)
    }

    prove every job in chain.steps { job.request_id == chain.id() }
    prove every i in done + 1..chains.size {
      if has_own_id(chains[i], chains) { chains[i].id() != chain.id() }
    } by {
      own_id_differs(chains, done, i)
    }

    prove every agenda in agendas {
      all_minutes_under_way(chains[..done + 1], agenda.opening, under_way.booked, now)
        == all_minutes_under_way(chains[..done], agenda.opening, under_way.booked, now)
          + minutes_under_way(chain.steps, agenda.opening, under_way.booked, now)
    }

    kept = keep_first_steps(edit agendas, chain, under_way, now)
    if kept < chain.steps.size {
      rest = Chain { steps: chain.steps[kept..] }
      prove is_rest_of(rest, chain, openings, under_way.booked, now)
      others.push(rest)
    }
  }

  others
}

// Returns how many it kept. No step stays ahead of an earlier one, so it stops at the first that
// can't stay.
fn keep_first_steps(
  edit agendas: List<Agenda>,
  chain: Chain,
  under_way: UnderWay,
  now: Moment,
) -> Int {
  proved require has_only_work_under_way(agendas, under_way, now)
  spec openings = (old agendas).map(agenda => agenda.opening)
  spec booked = under_way.booked
  claim 0 <= result <= chain.steps.size
  claim has_only_work_under_way(agendas, under_way, now)
  claim has_kept(agendas, old agendas, chain.steps, booked, now)
  claim every job: Job {
    times_placed(agendas, job)
      == times_placed(old agendas, job) + times_in(chain.steps[..result], job)
  }

  claim every i in 0..result {
    any opening in openings { is_under_way(chain.steps[i], opening, booked, now) }
  }

  claim if have_own_ids(openings) and (chain.first().is_alone() or is_new_to(old agendas, chain)) {
    every at in 0..agendas.size {
      minutes = minutes_under_way(chain.steps, openings[at], booked, now)
      if (old agendas)[at].minutes_used() + minutes <= most_kept(openings[at], under_way, now) {
        has_steps_that_stay(agendas[at], chain, booked, now)
      }
    }
  }

  for kept, job in chain.steps {
    invariant has_only_work_under_way(agendas, under_way, now)
    invariant has_kept(agendas, old agendas, chain.steps[..kept], booked, now)
    invariant every one: Job {
      times_placed(agendas, one)
        == times_placed(old agendas, one) + times_in(chain.steps[..kept], one)
    }

    invariant every i in 0..kept {
      any opening in openings { is_under_way(chain.steps[i], opening, booked, now) }
    }

    invariant if have_own_ids(openings) {
      every at in 0..agendas.size {
        every i in 0..kept {
          if is_under_way(chain.steps[i], openings[at], booked, now) {
            agendas[at].jobs.has(chain.steps[i])
          }
        }
      }
    }

    prove every at in 0..agendas.size {
      if have_own_ids(openings)
          and (chain.first().is_alone() or is_new_to(old agendas, chain))
          and may_stay(chain, kept, openings[at], booked, now) {
        keeps_order(agendas, job, openings[at])
      }
    }

    prove every at in 0..agendas.size {
      if is_under_way(job, openings[at], booked, now) {
        agendas[at].minutes_used() + job.minutes
          <= (old agendas)[at].minutes_used()
            + minutes_under_way(chain.steps, openings[at], booked, now)
      }
    }

    if not keep_step(edit agendas, job, under_way, now) { return kept }
  }

  chain.steps.size
}

// Returns whether it kept it.
fn keep_step(edit agendas: List<Agenda>, job: Job, under_way: UnderWay, now: Moment) -> Bool {
  proved require has_only_work_under_way(agendas, under_way, now)
  spec openings = (old agendas).map(agenda => agenda.opening)
  claim has_only_work_under_way(agendas, under_way, now)
  claim result or identical(agendas, old agendas)
  claim if result {
    has_kept(agendas, old agendas, [job], under_way.booked, now)
      and any opening in openings { is_under_way(job, opening, under_way.booked, now) }
      and every one: Job {
        times_placed(agendas, one) == times_placed(old agendas, one) + times_in([job], one)
      }
  }

  claim every at in 0..agendas.size {
    if have_own_ids(openings) and is_under_way(job, openings[at], under_way.booked, now) {
      if result {
        agendas[at].jobs.has(job)
      } else {
        not is_suitable(openings[at], job)
          or not keeps_order(agendas, job, openings[at])
          or agendas[at].minutes_used() + job.minutes > most_kept(openings[at], under_way, now)
      }
    }
  }

  slot_id = under_way.booked.get(job.key()) else return false
  at = agendas.find_where(agenda => {
    agenda.opening.id == slot_id and agenda.opening.starts <= now < agenda.opening.ends
  }) else return false

  can_stay = agendas[at].can_hold(job)
    and agendas[at].minutes_behind(now, with_more: job.minutes) <= under_way.minutes_behind
    and Window(agendas, job).allows(agendas[at].opening)
  if can_stay { agendas[at].add_under_way(job) }
  can_stay
}

// Returns the requests that don't fit, which may include those that were `turned_away` before.
fn place_in_turn(
  edit agendas: List<Agenda>,
  turned_away: List<Chain>,
  chains: [Chain],
  tries: Int,
  now: Moment,
) -> List<Chain> {
  proved require is_in_turn(chains) and is_as_late_as_can_be(agendas, now)
  proved require every other in turned_away { has_had_its_chance(agendas, other, now) }
  proved require every chain in chains {
    are_all_ahead_of(agendas, chain.first())
      and every other in turned_away { is_ahead_of(other.first(), chain.first()) }
  }

  claim builds_on(agendas, old agendas, now)
  claim every job: Job {
    times = times_placed(agendas, job) + times_among(result, job)
    before = times_placed(old agendas, job) + times_among(turned_away, job)
    is_accounted_for(job, times, before + times_among(chains, job))
  }

  claim every rest in result {
    has_had_its_chance(agendas, rest, now)
      and (turned_away.has(rest) or any chain in chains { is_without_choices(rest, chain) })
  }

  claim is_as_late_as_can_be(agendas, now)

  var left_out = copy turned_away
  for done, chain in chains {
    invariant builds_on(agendas, old agendas, now) and is_as_late_as_can_be(agendas, now)
    invariant every one: Job {
      times = times_placed(agendas, one) + times_among(left_out, one)
      before = times_placed(old agendas, one) + times_among(turned_away, one)
      is_accounted_for(one, times, before + times_among(chains[..done], one))
    }

    invariant every rest in left_out {
      has_had_its_chance(agendas, rest, now)
        and (turned_away.has(rest) or any one in chains[..done] { is_without_choices(rest, one) })
    }

    invariant every i in done..chains.size { are_all_ahead_of(agendas, chains[i].first()) }

    own_tries = packing.tries_in_turn(done, tries)
    if place_as_chosen(edit agendas, edit left_out, chain, own_tries, now) { continue }
    plain = chain.without_choices()
    if not place(edit agendas, edit left_out, plain, own_tries, now) { left_out.push(plain) }
  }

  left_out
}

// Places a request with those of its choices that can be kept. Returns false if none can.
fn place_as_chosen(
  edit agendas: List<Agenda>,
  edit left_out: List<Chain>,
  chain: Chain,
  tries: Int,
  now: Moment,
) -> Bool {
  proved require is_its_turn(chain, agendas, left_out, now)
  claim result or (identical(agendas, old agendas) and identical(left_out, old left_out))
  claim builds_on(agendas, old agendas, now) and is_its_turn(chain, agendas, left_out, now)
  claim every other in left_out { (old left_out).has(other) }
  claim if result {
    every one: Job {
      times = times_placed(agendas, one) + times_among(left_out, one)
      before = times_placed(old agendas, one) + times_among(old left_out, one)
      is_accounted_for(one, times, before + times_in(chain.steps, one))
    }
  }

  for fallback in chain.fallbacks() {
    invariant identical(agendas, old agendas) and identical(left_out, old left_out)

    if place(edit agendas, edit left_out, fallback, tries, now) { return true }
  }

  false
}

// Places a request in its turn, moving others if need be. Returns whether it did.
fn place(
  edit agendas: List<Agenda>,
  edit left_out: List<Chain>,
  chain: Chain,
  tries: Int,
  now: Moment,
) -> Bool {
  proved require is_its_turn(chain, agendas, left_out, now)
  claim result or (identical(agendas, old agendas) and identical(left_out, old left_out))
  claim result or has_had_its_chance(agendas, chain, now)
  claim builds_on(agendas, old agendas, now) and is_its_turn(chain, agendas, left_out, now)
  claim every other in left_out { (old left_out).has(other) }
  claim if result {
    every one: Job {
      times_placed(agendas, one) + times_among(left_out, one)
        == times_placed(old agendas, one)
          + times_among(old left_out, one)
          + times_in(chain.steps, one)
    }
  }

  if place_whole(edit agendas, chain, now) {
    prove every one in left_out { has_had_its_chance(agendas, one, now) } by {
      stays_stuck(
        one,
        old agendas,
        it => minutes_ahead_of(one.first(), it),
        agendas,
        it => minutes_ahead_of(one.first(), it),
        now,
      )
    }

    return true
  }

  if squeeze_in(edit agendas, edit left_out, chain, tries, now) { return true }
  proof stays_stuck(
    chain,
    agendas,
    it => it.minutes_used(),
    agendas,
    it => minutes_ahead_of(chain.first(), it),
    now,
  )
  false
}

// Places all of a request's steps, or none, without moving anything. Returns whether it did.
fn place_whole(edit agendas: List<Agenda>, chain: Chain, now: Moment) -> Bool {
  claim if result {
    holds_also(agendas, old agendas, chain.steps, now)
  } else {
    identical(agendas, old agendas) and fits_nowhere(agendas, chain, now)
  }

  claim moves_nothing(agendas, old agendas)
  claim if is_as_late_as_can_be(old agendas, now) { is_as_late_as_can_be(agendas, now) }

  trail = working_back.trail(chain, agendas, agenda => agenda.minutes_used(), now)
  if trail.stuck_at is not none { return false }
  for done, job in reverse chain.steps {
    invariant holds_also(agendas, old agendas, chain.steps[done..], now)

    at = last_with_room(agendas, job, now) else panic("working back found each a slot")
    spec before = agendas
    agendas[at].add(job)
    prove holds_also(agendas, before, [job], now)
  }

  true
}

// Places a request by moving others, and returns whether it did. If the search gave up on an
// earlier one, the moves could hand later ones the slots that would have held it. Then none of them
// is made.
fn squeeze_in(
  edit agendas: List<Agenda>,
  edit left_out: List<Chain>,
  chain: Chain,
  tries: Int,
  now: Moment,
) -> Bool {
  proved require are_all_ahead_of(agendas, chain.first())
    and every other in left_out { is_ahead_of(other.first(), chain.first()) }
  claim builds_on(agendas, old agendas, now)
  claim every one: Job {
    times_placed(agendas, one) + times_among(left_out, one)
      == times_placed(old agendas, one)
        + times_among(old left_out, one)
        + if result { times_in(chain.steps, one) } else { 0 }
  }

  claim result or (identical(agendas, old agendas) and identical(left_out, old left_out))
  claim are_all_ahead_of(agendas, chain.first())
    and every other in left_out { (old left_out).has(other) }
  claim if result {
    is_as_late_as_can_be(agendas, now)
      and every other in left_out { has_had_its_chance(agendas, other, now) }
  }

  var trial =
    make_way(agendas, chain, now) else search(agendas, chain, tries, now) else return false
  still_out = use_gaps(edit trial, left_out, now)
  if still_out.any(other => passes_over(trial, other, now)) { return false }
  agendas = trial
  left_out = still_out
  true
}

// Whether the slots would have room for this request, were it not for those whose turns come later.
fn passes_over(agendas: [Agenda], chain: Chain, now: Moment) -> Bool {
  claim if result {
    any way: List<Int> {
      is_way(way, chain, agendas, it => minutes_ahead_of(chain.first(), it), now)
    }
  } else {
    has_had_its_chance(agendas, chain, now)
  }

  trail = working_back.trail(chain, agendas, agenda => minutes_before(chain.first(), agenda), now)
  trail.stuck_at is none
}

fn minutes_before(job: Job, agenda: Agenda) -> Int {
  claim result == minutes_ahead_of(job, agenda)

  agenda.jobs.sum(other => {
    is_later = (other.deadline, other.asked_at) > (job.deadline, job.asked_at)
    if is_later and not agenda.under_way.has(other) { 0 } else { other.minutes }
  })
}

// Making room for one request can leave gaps. They go first to the requests that were turned away,
// and then to any step that's earlier than it need be. Returns those that still don't fit.
fn use_gaps(edit agendas: List<Agenda>, turned_away: [Chain], now: Moment) -> List<Chain> {
  claim builds_on(agendas, old agendas, now)
  claim every job: Job {
    times_placed(agendas, job) + times_among(result, job)
      == times_placed(old agendas, job) + times_among(turned_away, job)
  }

  claim every chain in result { turned_away.has(chain) and fits_nowhere(agendas, chain, now) }
  claim every last: Job {
    if are_all_ahead_of(old agendas, last)
        and every chain in turned_away { is_ahead_of(chain.first(), last) } {
      are_all_ahead_of(agendas, last)
    }
  }

  claim is_as_late_as_can_be(agendas, now)

  var left_out = fill_gaps(edit agendas, turned_away, now)
  while move_later(edit agendas, now) { left_out = fill_gaps(edit agendas, left_out, now) }
  left_out
}

// Returns the requests that still don't fit.
fn fill_gaps(edit agendas: List<Agenda>, chains: [Chain], now: Moment) -> List<Chain> {
  claim builds_on(agendas, old agendas, now)
  claim every job: Job {
    times_placed(agendas, job) + times_among(result, job)
      == times_placed(old agendas, job) + times_among(chains, job)
  }

  claim every chain in result { chains.has(chain) and fits_nowhere(agendas, chain, now) }
  claim every last: Job {
    if are_all_ahead_of(old agendas, last)
        and every chain in chains { is_ahead_of(chain.first(), last) } {
      are_all_ahead_of(agendas, last)
    }
  }

  var left_out = List<Chain>()
  for chain in chains {
    invariant every one in left_out { chains.has(one) and fits_nowhere(agendas, one, now) }

    spec before = agendas
    if place_whole(edit agendas, chain, now) {
      prove every one in left_out { fits_nowhere(agendas, one, now) } by {
        stays_stuck(one, before, it => it.minutes_used(), agendas, it => it.minutes_used(), now)
      }
    } else {
      left_out.push(chain)
    }
  }

  left_out
}

// Gives each job the chance to move to a later slot. Returns whether any did.
fn move_later(edit agendas: List<Agenda>, now: Moment) -> Bool {
  claim is_rearranged(agendas, old agendas, now)
  claim result or (identical(agendas, old agendas) and is_as_late_as_can_be(agendas, now))

  var has_moved = false
  for from in reverse 0..agendas.size {
    for i in reverse 0..agendas[from].jobs.size {
      job = agendas[from].jobs[i]
      if agendas[from].under_way.has(job) { continue }
      to = last_with_room(agendas, job, now) else continue
      if agendas[to].opening.ends <= agendas[from].opening.ends { continue }
      move(edit agendas, from, i, to, now)
      has_moved = true
    }
  }

  has_moved
}

// This passes over the slot at `except`, and any that would put the request's steps out of order.
fn last_with_room(agendas: [Agenda], job: Job, now: Moment, except: Int? = none) -> Int? {
  claim if result is some(at) {
    0 <= at < agendas.size and at != except and can_take(agendas, agendas[at], job, now)
  }

  claim every i in 0..agendas.size {
    if i != except and can_take(agendas, agendas[i], job, now) {
      result is some(at) and agendas[i].opening.ends <= agendas[at].opening.ends
    }
  }

  window = Window(agendas, job)
  var last: Int? = none
  for i, agenda in agendas {
    if i == except or not window.allows(agenda.opening) { continue }
    if not agenda.has_room_for(job, now) { continue }
    if last is some(at) and agenda.opening.ends < agendas[at].opening.ends { continue }
    last = i
  }

  last
}

// Works back through a request's steps, clearing a slot for any that needs one. Returns the agendas
// with the request in them.
fn make_way(agendas: List<Agenda>, chain: Chain, now: Moment) -> List<Agenda>? {
  claim if result is some(after) { holds_also(after, agendas, chain.steps, now) }

  var trial = copy agendas
  for job in reverse chain.steps {
    if last_with_room(trial, job, now) is some(at) {
      trial[at].add(job)
    } else {
      trial = try make_room(trial, job, now)
    }
  }

  trial
}

// A short job may have taken the only slot that a long one fits in. So before giving up, this tries
// to clear a slot by moving its jobs to others. It returns them all, with the job in that slot.
fn make_room(agendas: List<Agenda>, job: Job, now: Moment) -> List<Agenda>? {
  claim if result is some(after) { holds_also(after, agendas, [job], now) }

  window = Window(agendas, job)
  spare = agendas.filter_map(it => if it.opening.place == job.place {
    it.minutes_spare(now)
  } else {
    none
  })

  most_spare = spare.max() else return none
  for at in reverse 0..agendas.size {
    opening = agendas[at].opening
    if not opening.suits(job) or opening.has_begun(now) or opening.minutes < job.minutes {
      continue
    }

    // The copy is slow, so it's only made if one of the slot's jobs might move.
    if not window.allows(opening) or agendas[at].jobs.all(it => it.minutes > most_spare) {
      continue
    }

    var trial = copy agendas
    move_jobs_out(edit trial, at, job, now)
    if try_adding(edit trial, at, job, now) { return trial }
  }

  none
}

// Like `make_way`, but it searches for a new arrangement of the slots of the request's own kinds.
// If there's none, and steps in those depend on steps of the other kind, it searches them all.
fn search(agendas: List<Agenda>, chain: Chain, tries: Int, now: Moment) -> List<Agenda>? {
  claim if result is some(after) { holds_also(after, agendas, chain.steps, now) }

  places = Place.all.filter(place => chain.steps.any(job => job.place == place))
  if not places.all(place => has_minutes_for(agendas, chain, place, now)) { return none }
  if repack(agendas, chain, places, tries, now) is some(trial) { return trial }
  if not are_tied_to_others(agendas, places) { return none }
  repack(agendas, chain, Place.all, tries, now)
}

// No job that could move is due later than this request, so none could go in any other slot.
fn has_minutes_for(agendas: [Agenda], chain: Chain, place: Place, now: Moment) -> Bool {
  spare = agendas.sum(agenda => {
    is_in_time = agenda.opening.place == place and agenda.opening.ends < chain.first().deadline
    if is_in_time { agenda.minutes_spare(now) } else { 0 }
  })

  chain.steps.sum(job => if job.place == place { job.minutes } else { 0 }) <= spare
}

// Whether any request has a step in a slot of these kinds, and one in a slot of another.
fn are_tied_to_others(agendas: [Agenda], places: [Place]) -> Bool {
  var is_inside = Map<Text, Bool>()
  for agenda in agendas {
    is_one_of_them = places.has(agenda.opening.place)
    for job in agenda.jobs {
      if job.is_alone() { continue }
      if is_inside.get_or_insert(job.request_id, is_one_of_them) != is_one_of_them { return true }
    }
  }

  false
}

// Takes out every job of these kinds that may move, and searches for a way to put them back along
// with this request.
fn repack(
  agendas: List<Agenda>,
  chain: Chain,
  places: [Place],
  tries: Int,
  now: Moment,
) -> List<Agenda>? {
  claim if result is some(after) { holds_also(after, agendas, chain.steps, now) }

  var trial = copy agendas
  loose = take_out(edit trial, places) + chain.steps
  found = packing.find(loose, trial, tries, now) else return none
  for i, job in loose {
    invariant builds_on(trial, agendas, now)
    invariant every one: Job {
      times_placed(trial, one) + times_in(loose, one)
        == times_placed(agendas, one) + times_in(chain.steps, one) + times_in(loose[..i], one)
    }

    invariant every last: Job {
      if are_all_ahead_of(agendas, last) and is_ahead_of(chain.first(), last) {
        are_all_ahead_of(trial, last)
      }
    }

    if not try_adding(edit trial, found[i], job, now) { panic("the search has room for each") }
  }

  trial
}

// Returns false if the slot has no room for the job, or would put its request's steps out of order.
fn try_adding(edit agendas: List<Agenda>, at: Int, job: Job, now: Moment) -> Bool {
  require 0 <= at < agendas.size
  claim if result {
    holds_also(agendas, old agendas, [job], now)
  } else {
    identical(agendas, old agendas)
  }

  can_go = agendas[at].has_room_for(job, now) and Window(agendas, job).allows(agendas[at].opening)
  if can_go { agendas[at].add(job) }
  can_go
}

// Empties the slots of these kinds, apart from work that's under way, and returns what was in them.
fn take_out(edit agendas: List<Agenda>, places: [Place]) -> List<Job> {
  claim every now: Moment { builds_on(agendas, old agendas, now) }
  claim every job: Job {
    times_placed(agendas, job) + times_in(result, job) == times_placed(old agendas, job)
  }

  claim every last: Job {
    if are_all_ahead_of(old agendas, last) {
      are_all_ahead_of(agendas, last) and every job in result { is_ahead_of(job, last) }
    }
  }

  var loose = List<Job>()
  for from in 0..agendas.size {
    if not places.has(agendas[from].opening.place) { continue }
    for i in reverse 0..agendas[from].jobs.size {
      if agendas[from].under_way.has(agendas[from].jobs[i]) { continue }
      loose.push(agendas[from].remove(i))
    }
  }

  loose
}

// Moves what it can out of one slot, and stops as soon as there's room in it for `newcomer`.
fn move_jobs_out(edit agendas: List<Agenda>, from: Int, newcomer: Job, now: Moment) {
  require 0 <= from < agendas.size
  claim is_rearranged(agendas, old agendas, now)

  for i in reverse 0..agendas[from].jobs.size {
    if agendas[from].has_room_for(newcomer, now) { return }
    if agendas[from].under_way.has(agendas[from].jobs[i]) { continue }
    to = last_with_room(agendas, agendas[from].jobs[i], now, except: from) else continue
    move(edit agendas, from, i, to, now)
  }
}

fn move(edit agendas: List<Agenda>, from: Int, i: Int, to: Int, now: Moment) {
  require 0 <= from < agendas.size and 0 <= to < agendas.size and 0 <= i < agendas[from].jobs.size
  proved require from != to and can_take(agendas, agendas[to], agendas[from].jobs[i], now)
  proved require not agendas[from].under_way.has(agendas[from].jobs[i])
  claim is_rearranged(agendas, old agendas, now)

  moved = agendas[from].remove(i)
  agendas[to].add(moved)
}
