// Moves the steps that have been placed, to make room for a request that has found none.
part of planner

// Places a request by moving others, and returns whether it did. If the search gave up on an
// earlier one, the moves could hand later ones the slots that would have held it. Then none of them
// is made.
fn place_by_moving_others(
  edit agendas: List<Agenda>,
  edit left_out: List<Chain>,
  chain: Chain,
  tries: Int,
  now: Moment,
) -> Bool {
  proved require are_all_ahead_of(agendas, chain.first())
    and every other in left_out { is_ahead_of(other.first(), chain.first()) }
  claim builds_on(agendas, old agendas, now)
  claim every one: Job {
    times_placed(agendas, one) + times_among(left_out, one)
      == times_placed(old agendas, one)
        + times_among(old left_out, one)
        + if result { times_in(chain.steps, one) } else { 0 }
  }

  claim result or (identical(agendas, old agendas) and identical(left_out, old left_out))
  claim are_all_ahead_of(agendas, chain.first())
    and every other in left_out { (old left_out).has(other) }
  claim if result {
    is_as_late_as_can_be(agendas, now)
      and every other in left_out { has_had_its_chance(agendas, other, now) }
  }

  var trial = clear_slots_for_request(agendas, chain, now)
    else search_for_arrangement(agendas, chain, tries, now)
    else return false
  still_out = use_gaps(edit trial, left_out, now)
  if still_out.any(other => passes_over(trial, other, now)) { return false }
  agendas = trial
  left_out = still_out
  true
}

// ## Clearing a slot

// Works back through a request's steps, clearing a slot for any that needs one. Returns the agendas
// with the request in them.
fn clear_slots_for_request(agendas: List<Agenda>, chain: Chain, now: Moment) -> List<Agenda>? {
  claim if result is some(after) { holds_also(after, agendas, chain.steps, now) }

  var trial = copy agendas
  for job in reverse chain.steps {
    if last_with_room(trial, job, now) is some(at) {
      trial[at].add(job)
    } else {
      trial = try clear_slot_for_step(trial, job, now)
    }
  }

  trial
}

// A short job may have taken the only slot that a long one fits in. So before giving up, this tries
// to clear a slot by moving its jobs to others. It returns them all, with the job in that slot.
fn clear_slot_for_step(agendas: List<Agenda>, job: Job, now: Moment) -> List<Agenda>? {
  claim if result is some(after) { holds_also(after, agendas, [job], now) }

  window = Window(agendas, job)
  spare = agendas.filter_map(it => if it.opening.place == job.place {
    it.minutes_spare(now)
  } else {
    none
  })

  most_spare = spare.max() else return none
  for at in reverse 0..agendas.size {
    opening = agendas[at].opening
    if not opening.suits(job) or opening.has_begun(now) or opening.minutes < job.minutes {
      continue
    }

    // The copy is slow, so it's only made if one of the slot's jobs might move.
    if not window.allows(opening) or agendas[at].jobs.all(it => it.minutes > most_spare) {
      continue
    }

    var trial = copy agendas
    move_jobs_out(edit trial, at, job, now)
    if try_adding(edit trial, at, job, now) { return trial }
  }

  none
}

// Moves what it can out of one slot, and stops as soon as there's room in it for `newcomer`.
fn move_jobs_out(edit agendas: List<Agenda>, from: Int, newcomer: Job, now: Moment) {
  require 0 <= from < agendas.size
  claim is_rearranged(agendas, old agendas, now)

  for i in reverse 0..agendas[from].jobs.size {
    if agendas[from].has_room_for(newcomer, now) { return }
    if agendas[from].under_way.has(agendas[from].jobs[i]) { continue }
    to = last_with_room(agendas, agendas[from].jobs[i], now, except: from) else continue
    move(edit agendas, from, i, to, now)
  }
}

// ## Searching

// Returns the agendas with the request in them. It first searches the slots of the request's own
// kinds. If that fails, and steps in those depend on steps of the other kind, it searches them all.
fn search_for_arrangement(
  agendas: List<Agenda>,
  chain: Chain,
  tries: Int,
  now: Moment,
) -> List<Agenda>? {
  claim if result is some(after) { holds_also(after, agendas, chain.steps, now) }

  places = Place.all.filter(place => chain.steps.any(job => job.place == place))
  if not places.all(place => has_minutes_for(agendas, chain, place, now)) { return none }
  if search_among_kinds(agendas, chain, places, tries, now) is some(trial) { return trial }
  if not are_tied_to_others(agendas, places) { return none }
  search_among_kinds(agendas, chain, Place.all, tries, now)
}

// No job that could move is due later than this request, so none could go in any other slot.
fn has_minutes_for(agendas: [Agenda], chain: Chain, place: Place, now: Moment) -> Bool {
  spare = agendas.sum(agenda => {
    is_in_time = agenda.opening.place == place and agenda.opening.ends < chain.first().deadline
    if is_in_time { agenda.minutes_spare(now) } else { 0 }
  })

  chain.steps.sum(job => if job.place == place { job.minutes } else { 0 }) <= spare
}

// Whether any request has a step in a slot of these kinds, and one in a slot of another.
fn are_tied_to_others(agendas: [Agenda], places: [Place]) -> Bool {
  var is_inside = Map<Text, Bool>()
  for agenda in agendas {
    is_one_of_them = places.has(agenda.opening.place)
    for job in agenda.jobs {
      if job.is_alone() { continue }
      if is_inside.get_or_insert(job.request_id, is_one_of_them) != is_one_of_them { return true }
    }
  }

  false
}

// Takes out every job of these kinds that may move, and searches for a way to put them back along
// with this request.
fn search_among_kinds(
  agendas: List<Agenda>,
  chain: Chain,
  places: [Place],
  tries: Int,
  now: Moment,
) -> List<Agenda>? {
  claim if result is some(after) { holds_also(after, agendas, chain.steps, now) }

  var trial = copy agendas
  loose = take_out(edit trial, places) + chain.steps
  found = packing.find(loose, trial, tries, now) else return none
  for i, job in loose {
    invariant builds_on(trial, agendas, now)
    invariant every one: Job {
      times_placed(trial, one) + times_in(loose, one)
        == times_placed(agendas, one) + times_in(chain.steps, one) + times_in(loose[..i], one)
    }

    invariant every last: Job {
      if are_all_ahead_of(agendas, last) and is_ahead_of(chain.first(), last) {
        are_all_ahead_of(trial, last)
      }
    }

    if not try_adding(edit trial, found[i], job, now) { panic("the search has room for each") }
  }

  trial
}

// Empties the slots of these kinds, apart from work that's under way, and returns what was in them.
fn take_out(edit agendas: List<Agenda>, places: [Place]) -> List<Job> {
  claim every now: Moment { builds_on(agendas, old agendas, now) }
  claim every job: Job {
    times_placed(agendas, job) + times_in(result, job) == times_placed(old agendas, job)
  }

  claim every last: Job {
    if are_all_ahead_of(old agendas, last) {
      are_all_ahead_of(agendas, last) and every job in result { is_ahead_of(job, last) }
    }
  }

  var loose = List<Job>()
  for from in 0..agendas.size {
    if not places.has(agendas[from].opening.place) { continue }
    for i in reverse 0..agendas[from].jobs.size {
      if agendas[from].under_way.has(agendas[from].jobs[i]) { continue }
      loose.push(agendas[from].remove(i))
    }
  }

  loose
}
