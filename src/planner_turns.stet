// Gives each request its turn. A choice is only weighed in its request's turn, so it can't cost an
// earlier request its place.
part of planner

// Returns the requests that don't fit, which may include those that were `turned_away` before.
fn take_turns(
  edit agendas: List<Agenda>,
  turned_away: List<Chain>,
  chains: [Chain],
  tries: Int,
  now: Moment,
) -> List<Chain> {
  proved require is_in_turn(chains) and is_as_late_as_can_be(agendas, now)
  proved require every other in turned_away { has_had_its_chance(agendas, other, now) }
  proved require every chain in chains {
    are_all_ahead_of(agendas, chain.first())
      and every other in turned_away { is_ahead_of(other.first(), chain.first()) }
  }

  claim builds_on(agendas, old agendas, now)
  claim every job: Job {
    times = times_placed(agendas, job) + times_among(result, job)
    before = times_placed(old agendas, job) + times_among(turned_away, job)
    is_accounted_for(job, times, before + times_among(chains, job))
  }

  claim every rest in result {
    has_had_its_chance(agendas, rest, now)
      and (turned_away.has(rest) or any chain in chains { is_without_choices(rest, chain) })
  }

  claim is_as_late_as_can_be(agendas, now)

  var left_out = copy turned_away
  for done, chain in chains {
    invariant builds_on(agendas, old agendas, now) and is_as_late_as_can_be(agendas, now)
    invariant every one: Job {
      times = times_placed(agendas, one) + times_among(left_out, one)
      before = times_placed(old agendas, one) + times_among(turned_away, one)
      is_accounted_for(one, times, before + times_among(chains[..done], one))
    }

    invariant every rest in left_out {
      has_had_its_chance(agendas, rest, now)
        and (turned_away.has(rest) or any one in chains[..done] { is_without_choices(rest, one) })
    }

    invariant every i in done..chains.size { are_all_ahead_of(agendas, chains[i].first()) }

    own_tries = packing.tries_in_turn(done, tries)
    if place_with_choices(edit agendas, edit left_out, chain, own_tries, now) { continue }
    plain = chain.without_choices()
    if not place_one_request(edit agendas, edit left_out, plain, own_tries, now) {
      left_out.push(plain)
    }
  }

  left_out
}

// Places a request with those of its choices that can be kept. Returns false if none can.
fn place_with_choices(
  edit agendas: List<Agenda>,
  edit left_out: List<Chain>,
  chain: Chain,
  tries: Int,
  now: Moment,
) -> Bool {
  proved require is_its_turn(chain, agendas, left_out, now)
  claim result or (identical(agendas, old agendas) and identical(left_out, old left_out))
  claim builds_on(agendas, old agendas, now) and is_its_turn(chain, agendas, left_out, now)
  claim every other in left_out { (old left_out).has(other) }
  claim if result {
    every one: Job {
      times = times_placed(agendas, one) + times_among(left_out, one)
      before = times_placed(old agendas, one) + times_among(old left_out, one)
      is_accounted_for(one, times, before + times_in(chain.steps, one))
    }
  }

  for fallback in chain.fallbacks() {
    invariant identical(agendas, old agendas) and identical(left_out, old left_out)

    if place_one_request(edit agendas, edit left_out, fallback, tries, now) { return true }
  }

  false
}

// Places a request in its turn, moving others if need be. Returns whether it did.
fn place_one_request(
  edit agendas: List<Agenda>,
  edit left_out: List<Chain>,
  chain: Chain,
  tries: Int,
  now: Moment,
) -> Bool {
  proved require is_its_turn(chain, agendas, left_out, now)
  claim result or (identical(agendas, old agendas) and identical(left_out, old left_out))
  claim result or has_had_its_chance(agendas, chain, now)
  claim builds_on(agendas, old agendas, now) and is_its_turn(chain, agendas, left_out, now)
  claim every other in left_out { (old left_out).has(other) }
  claim if result {
    every one: Job {
      times_placed(agendas, one) + times_among(left_out, one)
        == times_placed(old agendas, one)
          + times_among(old left_out, one)
          + times_in(chain.steps, one)
    }
  }

  if place_in_spare_room(edit agendas, chain, now) {
    prove every one in left_out { has_had_its_chance(agendas, one, now) } by {
      stays_stuck(
        one,
        old agendas,
        it => minutes_ahead_of(one.first(), it),
        agendas,
        it => minutes_ahead_of(one.first(), it),
        now,
      )
    }

    return true
  }

  if place_by_moving_others(edit agendas, edit left_out, chain, tries, now) { return true }
  proof stays_stuck(
    chain,
    agendas,
    it => it.minutes_used(),
    agendas,
    it => minutes_ahead_of(chain.first(), it),
    now,
  )
  false
}

// Places all of a request's steps, or none, without moving anything. Returns whether it did.
fn place_in_spare_room(edit agendas: List<Agenda>, chain: Chain, now: Moment) -> Bool {
  claim if result {
    holds_also(agendas, old agendas, chain.steps, now)
  } else {
    identical(agendas, old agendas) and fits_nowhere(agendas, chain, now)
  }

  claim moves_nothing(agendas, old agendas)
  claim if is_as_late_as_can_be(old agendas, now) { is_as_late_as_can_be(agendas, now) }

  trail = working_back.trail(chain, agendas, agenda => agenda.minutes_used(), now)
  if trail.stuck_at is not none { return false }
  for done, job in reverse chain.steps {
    invariant holds_also(agendas, old agendas, chain.steps[done..], now)

    at = last_with_room(agendas, job, now) else panic("working back found each a slot")
    spec before = agendas
    agendas[at].add(job)
    prove holds_also(agendas, before, [job], now)
  }

  true
}
