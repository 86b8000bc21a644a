// The parent may be at the shops already, so what's in a slot stays there once it has begun.
part of planner

// Returns the steps that it didn't keep.
fn keep_work_under_way(
  edit agendas: List<Agenda>,
  chains: [Chain],
  under_way: UnderWay,
  now: Moment,
) -> List<Chain> {
  proved require every agenda in agendas { agenda.jobs.is_empty() and agenda.under_way.is_empty() }
  spec openings = (old agendas).map(agenda => agenda.opening)
  claim is_for(agendas, openings)
  claim every job: Job {
    times_placed(agendas, job) + times_among(result, job)
      == times_placed(old agendas, job) + times_among(chains, job)
  }

  claim if have_own_ids(openings) {
    every agenda in agendas { has_its_work(agenda, chains, under_way, now) }
  }

  claim every rest in result {
    any chain in chains { is_rest_of(rest, chain, openings, under_way.booked, now) }
  }

  claim if is_in_turn(chains) { is_in_turn(result) }
  claim has_only_work_under_way(agendas, under_way, now)

  var others = List<Chain>()
  for done, chain in chains {
    invariant is_for(agendas, openings) and has_only_work_under_way(agendas, under_way, now)
    invariant every one: Job {
      times_placed(agendas, one) + times_among(others, one)
        == times_placed(old agendas, one) + times_among(chains[..done], one)
    }

    invariant every agenda in agendas {
      agenda.minutes_used()
        <= all_minutes_under_way(chains[..done], agenda.opening, under_way.booked, now)
    }

    invariant every i in done..chains.size {
      if has_own_id(chains[i], chains) { is_new_to(agendas, chains[i]) }
    }

    invariant if have_own_ids(openings) {
      every agenda in agendas {
        if can_keep_all(agenda.opening, chains, under_way, now) {
          every one in chains[..done] {
            if one.first().is_alone() or has_own_id(one, chains) {
              has_steps_that_stay(agenda, one, under_way.booked, now)
            }
          }
        }
      }
    }

    invariant every rest in others {
      any one in chains { is_rest_of(rest, one, openings, under_way.booked, now) }
    }

    invariant if is_in_turn(chains) {
      is_in_turn(others) and every i in done..chains.size {
        every rest in others { is_ahead_of(rest.first(), chains[i].first()) }
      }
    }

    prove every agenda in agendas {
      agenda.minutes_used() + minutes_under_way(chain.steps, agenda.opening, under_way.booked, now)
        <= all_minutes_under_way(chains, agenda.opening, under_way.booked, now)
    }

    prove every job in chain.steps { job.request_id == chain.id() }
    prove every i in done + 1..chains.size {
      if has_own_id(chains[i], chains) { chains[i].id() != chain.id() }
    } by {
      own_id_differs(chains, done, i)
    }

    prove every agenda in agendas {
      all_minutes_under_way(chains[..done + 1], agenda.opening, under_way.booked, now)
        == all_minutes_under_way(chains[..done], agenda.opening, under_way.booked, now)
          + minutes_under_way(chain.steps, agenda.opening, under_way.booked, now)
    }

    kept = keep_first_steps(edit agendas, chain, under_way, now)
    if kept < chain.steps.size {
      rest = Chain { steps: chain.steps[kept..] }
      prove is_rest_of(rest, chain, openings, under_way.booked, now)
      others.push(rest)
    }
  }

  others
}

// Returns how many it kept. No step stays ahead of an earlier one, so it stops at the first that
// can't stay.
fn keep_first_steps(
  edit agendas: List<Agenda>,
  chain: Chain,
  under_way: UnderWay,
  now: Moment,
) -> Int {
  proved require has_only_work_under_way(agendas, under_way, now)
  spec openings = (old agendas).map(agenda => agenda.opening)
  spec booked = under_way.booked
  claim 0 <= result <= chain.steps.size
  claim has_only_work_under_way(agendas, under_way, now)
  claim has_kept(agendas, old agendas, chain.steps, booked, now)
  claim every job: Job {
    times_placed(agendas, job)
      == times_placed(old agendas, job) + times_in(chain.steps[..result], job)
  }

  claim every i in 0..result {
    any opening in openings { is_under_way(chain.steps[i], opening, booked, now) }
  }

  claim if have_own_ids(openings) and (chain.first().is_alone() or is_new_to(old agendas, chain)) {
    every at in 0..agendas.size {
      minutes = minutes_under_way(chain.steps, openings[at], booked, now)
      if (old agendas)[at].minutes_used() + minutes <= most_kept(openings[at], under_way, now) {
        has_steps_that_stay(agendas[at], chain, booked, now)
      }
    }
  }

  for kept, job in chain.steps {
    invariant has_only_work_under_way(agendas, under_way, now)
    invariant has_kept(agendas, old agendas, chain.steps[..kept], booked, now)
    invariant every one: Job {
      times_placed(agendas, one)
        == times_placed(old agendas, one) + times_in(chain.steps[..kept], one)
    }

    invariant every i in 0..kept {
      any opening in openings { is_under_way(chain.steps[i], opening, booked, now) }
    }

    invariant if have_own_ids(openings) {
      every at in 0..agendas.size {
        every i in 0..kept {
          if is_under_way(chain.steps[i], openings[at], booked, now) {
            agendas[at].jobs.has(chain.steps[i])
          }
        }
      }
    }

    prove every at in 0..agendas.size {
      if have_own_ids(openings)
          and (chain.first().is_alone() or is_new_to(old agendas, chain))
          and may_stay(chain, kept, openings[at], booked, now) {
        keeps_order(agendas, job, openings[at])
      }
    }

    prove every at in 0..agendas.size {
      if is_under_way(job, openings[at], booked, now) {
        agendas[at].minutes_used() + job.minutes
          <= (old agendas)[at].minutes_used()
            + minutes_under_way(chain.steps, openings[at], booked, now)
      }
    }

    if not keep_step(edit agendas, job, under_way, now) { return kept }
  }

  chain.steps.size
}

// Returns whether it kept it.
fn keep_step(edit agendas: List<Agenda>, job: Job, under_way: UnderWay, now: Moment) -> Bool {
  proved require has_only_work_under_way(agendas, under_way, now)
  spec openings = (old agendas).map(agenda => agenda.opening)
  claim has_only_work_under_way(agendas, under_way, now)
  claim result or identical(agendas, old agendas)
  claim if result {
    has_kept(agendas, old agendas, [job], under_way.booked, now)
      and any opening in openings { is_under_way(job, opening, under_way.booked, now) }
      and every one: Job {
        times_placed(agendas, one) == times_placed(old agendas, one) + times_in([job], one)
      }
  }

  claim every at in 0..agendas.size {
    if have_own_ids(openings) and is_under_way(job, openings[at], under_way.booked, now) {
      if result {
        agendas[at].jobs.has(job)
      } else {
        not is_suitable(openings[at], job)
          or not keeps_order(agendas, job, openings[at])
          or agendas[at].minutes_used() + job.minutes > most_kept(openings[at], under_way, now)
      }
    }
  }

  slot_id = under_way.booked.get(job.key()) else return false
  at = agendas.find_where(agenda => {
    agenda.opening.id == slot_id and agenda.opening.starts <= now < agenda.opening.ends
  }) else return false

  can_stay = agendas[at].can_hold(job)
    and agendas[at].minutes_behind(now, with_more: job.minutes) <= under_way.minutes_behind
    and Window(agendas, job).allows(agendas[at].opening)
  if can_stay { agendas[at].add_under_way(job) }
  can_stay
}
