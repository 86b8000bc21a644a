// A search that gives up can leave out a request that the last plan had room for. The plan is then
// built on the last one instead, so that no request loses a place that it could keep, unless one
// whose turn is earlier gets one.
part of planner

// Whether the first request to fare differently than in the last plan is one of those left out.
fn loses_a_place(left_out: [Chain], agendas: List<Agenda>, chains: [Chain], now: Moment) -> Bool {
  if left_out.all(chain => chain.first().last_slot is none) { return false }
  var as_before = copy agendas
  were_out = put_back(edit as_before, chains, last_slots(chains), now)
  for chain in chains {
    is_out = left_out.any(it => it.id() == chain.id())
    if is_out != were_out.any(it => it.id() == chain.id()) { return is_out }
  }

  false
}

// Puts the requests back where they were, and uses the gaps. If later requests then hold slots that
// would take one that's left out, it lets that one in, and only those after it are planned as new.
fn build_on_last_plan(
  edit agendas: List<Agenda>,
  chains: [Chain],
  tries: Int,
  now: Moment,
) -> List<Chain> {
  proved require is_in_turn(chains)
  proved require every agenda in agendas { agenda.under_way == agenda.jobs }
  claim has_placed(agendas, old agendas, result, chains, now)

  var slot_of = last_slots(chains), turns = chains.size
  loop {
    invariant 0 <= turns <= chains.size and identical(agendas, old agendas)

    var trial = copy agendas
    were_out = put_back(edit trial, chains[..turns], slot_of, now)
    still_out = use_gaps(edit trial, were_out, now)
    passed_over = still_out.first_where(it => passes_over(trial, it, now)) else {
      agendas = trial
      return take_turns(edit agendas, still_out, chains[turns..], tries, now)
    }

    // Only a later request can pass one over, so there are fewer turns each time.
    turns = 1 + (chains.find_where(it => it.id() == passed_over.id()) else never)
    for agenda in trial {
      for job in agenda.jobs { slot_of[job.key()] = agenda.opening.id }
    }
  }
}

fn last_slots(chains: [Chain]) -> Map<StepKey, Text> {
  var slot_of = Map<StepKey, Text>()
  for chain in chains {
    for job in chain.steps {
      if job.last_slot is some(id) { slot_of[job.key()] = id }
    }
  }

  slot_of
}

// Places each request whose steps can all go in these slots, or their chosen ones. Returns the
// rest.
fn put_back(
  edit agendas: List<Agenda>,
  chains: [Chain],
  slot_of: Map<StepKey, Text>,
  now: Moment,
) -> List<Chain> {
  claim builds_on(agendas, old agendas, now)
  claim every job: Job {
    times = times_placed(agendas, job) + times_among(result, job)
    is_accounted_for(job, times, times_placed(old agendas, job) + times_among(chains, job))
  }

  claim every rest in result {
    any chain in chains { is_without_choices(rest, chain) }
  }

  claim every last: Job {
    if are_all_ahead_of(old agendas, last)
        and every chain in chains { is_ahead_of(chain.first(), last) } {
      are_all_ahead_of(agendas, last)
    }
  }

  var left_out = List<Chain>()
  for chain in chains {
    if not put_whole_back(edit agendas, chain, slot_of, now) {
      left_out.push(chain.without_choices())
    }
  }

  left_out
}

// Places all of a request's steps in those slots, or none. Returns whether it did.
fn put_whole_back(
  edit agendas: List<Agenda>,
  chain: Chain,
  slot_of: Map<StepKey, Text>,
  now: Moment,
) -> Bool {
  claim if result {
    holds_also(agendas, old agendas, chain.steps, now)
  } else {
    identical(agendas, old agendas)
  }

  pinned = pinned_to(slot_of, chain) else return false
  trail = working_back.trail(pinned, agendas, agenda => agenda.minutes_used(), now)
  if trail.stuck_at is not none { return false }
  for done, job in chain.steps {
    invariant holds_also(agendas, old agendas, chain.steps[..done], now)

    if not try_adding(edit agendas, trail.places[done], job, now) { panic("each has room there") }
  }

  true
}

// A copy of the request in which each step is held to one slot, or none if a step has no slot to be
// held to. No slot but its chosen one suits a step, so setting `chosen_slot` has working back try
// just that one. The copy is never placed, since these aren't the parent's choices.
fn pinned_to(slot_of: Map<StepKey, Text>, chain: Chain) -> Chain? {
  var steps = copy chain.steps
  for edit job in steps {
    if job.chosen_slot is none { job.chosen_slot = try slot_of.get(job.key()) }
  }

  Chain { steps }
}
