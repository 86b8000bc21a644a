// Moving steps, or putting them back where the last plan had them, can leave gaps. This uses those,
// and finds out whether a request that's still left out has been passed over.
part of planner

// Gaps go first to the requests that were turned away, and then to any step that's earlier than it
// need be. Returns the requests that still don't fit.
fn use_gaps(edit agendas: List<Agenda>, turned_away: [Chain], now: Moment) -> List<Chain> {
  claim builds_on(agendas, old agendas, now)
  claim every job: Job {
    times_placed(agendas, job) + times_among(result, job)
      == times_placed(old agendas, job) + times_among(turned_away, job)
  }

  claim every chain in result { turned_away.has(chain) and fits_nowhere(agendas, chain, now) }
  claim every last: Job {
    if are_all_ahead_of(old agendas, last)
        and every chain in turned_away { is_ahead_of(chain.first(), last) } {
      are_all_ahead_of(agendas, last)
    }
  }

  claim is_as_late_as_can_be(agendas, now)

  var left_out = fill_gaps(edit agendas, turned_away, now)
  while move_later(edit agendas, now) { left_out = fill_gaps(edit agendas, left_out, now) }
  left_out
}

// Returns the requests that still don't fit.
fn fill_gaps(edit agendas: List<Agenda>, chains: [Chain], now: Moment) -> List<Chain> {
  claim builds_on(agendas, old agendas, now)
  claim every job: Job {
    times_placed(agendas, job) + times_among(result, job)
      == times_placed(old agendas, job) + times_among(chains, job)
  }

  claim every chain in result { chains.has(chain) and fits_nowhere(agendas, chain, now) }
  claim every last: Job {
    if are_all_ahead_of(old agendas, last)
        and every chain in chains { is_ahead_of(chain.first(), last) } {
      are_all_ahead_of(agendas, last)
    }
  }

  var left_out = List<Chain>()
  for chain in chains {
    invariant every one in left_out { chains.has(one) and fits_nowhere(agendas, one, now) }

    spec before = agendas
    if place_in_spare_room(edit agendas, chain, now) {
      prove every one in left_out { fits_nowhere(agendas, one, now) } by {
        stays_stuck(one, before, it => it.minutes_used(), agendas, it => it.minutes_used(), now)
      }
    } else {
      left_out.push(chain)
    }
  }

  left_out
}

// Gives each job the chance to move to a later slot. Returns whether any did.
fn move_later(edit agendas: List<Agenda>, now: Moment) -> Bool {
  claim is_rearranged(agendas, old agendas, now)
  claim result or (identical(agendas, old agendas) and is_as_late_as_can_be(agendas, now))

  var has_moved = false
  for from in reverse 0..agendas.size {
    for i in reverse 0..agendas[from].jobs.size {
      job = agendas[from].jobs[i]
      if agendas[from].under_way.has(job) { continue }
      to = last_with_room(agendas, job, now) else continue
      if agendas[to].opening.ends <= agendas[from].opening.ends { continue }
      move(edit agendas, from, i, to, now)
      has_moved = true
    }
  }

  has_moved
}

// Whether the slots would have room for this request, were it not for those whose turns come later.
fn passes_over(agendas: [Agenda], chain: Chain, now: Moment) -> Bool {
  claim if result {
    any way: List<Int> {
      is_way(way, chain, agendas, it => minutes_ahead_of(chain.first(), it), now)
    }
  } else {
    has_had_its_chance(agendas, chain, now)
  }

  trail = working_back.trail(chain, agendas, agenda => minutes_before(chain.first(), agenda), now)
  trail.stuck_at is none
}

fn minutes_before(job: Job, agenda: Agenda) -> Int {
  claim result == minutes_ahead_of(job, agenda)

  agenda.jobs.sum(other => {
    is_later = other.turn() > job.turn()
    if is_later and not agenda.under_way.has(other) { 0 } else { other.minutes }
  })
}
