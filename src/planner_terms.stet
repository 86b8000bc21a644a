// The terms that the planner's claims are written in. None of this runs, and it's kept apart from
// the code so that one slip can't change both.
part of planner

// ## For the claims of `plan`

spec fn is_for(agendas: [Agenda], openings: [Opening]) -> Bool {
  agendas.size == openings.size and every i in 0..agendas.size { agendas[i].opening == openings[i] }
}

// A job with no choice counts its step whether or not that has one. A job with one counts only
// itself.
spec fn times_in(jobs: [Job], job: Job) -> Int {
  jobs.count(other => other == job or Job { ..other, chosen_slot: none } == job)
}

// Each step is there as often as it was. It may have lost its choice, but hasn't been given
// another.
spec fn is_accounted_for(job: Job, times: Int, times_before: Int) -> Bool {
  times == times_before or (job.chosen_slot is not none and times < times_before)
}

spec fn times_placed(agendas: [Agenda], job: Job) -> Int {
  agendas.sum(agenda => times_in(agenda.jobs, job))
}

spec fn times_among(chains: [Chain], job: Job) -> Int {
  chains.sum(chain => times_in(chain.steps, job))
}

spec fn have_own_ids(openings: [Opening]) -> Bool {
  every j in 0..openings.size {
    every i in 0..j { openings[i].id != openings[j].id }
  }
}

// The earlier deadline goes first, and in a tie, whoever asked first.
spec fn is_ahead_of(job: Job, other: Job) -> Bool {
  job.deadline < other.deadline
    or (job.deadline == other.deadline and job.asked_at <= other.asked_at)
}

// The job was under way in this slot before the change, and the slot is still going on.
spec fn is_under_way(job: Job, opening: Opening, booked: Map<StepKey, Text>, now: Moment) -> Bool {
  booked.get((job.request_id, job.step_id)) == opening.id and opening.starts <= now < opening.ends
}

spec fn is_in_order(agendas: [Agenda]) -> Bool {
  every agenda in agendas {
    every job in agenda.jobs { keeps_order(agendas, job, agenda.opening) }
  }
}

// They're the same steps, with no choices.
spec fn is_without_choices(rest: Chain, chain: Chain) -> Bool {
  rest.steps.size == chain.steps.size and every i in 0..rest.steps.size {
    rest.steps[i] == Job { ..chain.steps[i], chosen_slot: none }
  }
}

// These are the request's last steps, and any that come before them are under way.
spec fn is_rest_of(
  rest: Chain,
  chain: Chain,
  openings: [Opening],
  booked: Map<StepKey, Text>,
  now: Moment,
) -> Bool {
  kept = chain.steps.size - rest.steps.size
  kept >= 0
    and every i in 0..rest.steps.size {
      Job { ..rest.steps[i], chosen_slot: none }
        == Job { ..chain.steps[kept + i], chosen_slot: none }
    }
    and every i in 0..kept {
      any opening in openings { is_under_way(chain.steps[i], opening, booked, now) }
    }
}

spec fn fits_nowhere(agendas: [Agenda], chain: Chain, now: Moment) -> Bool {
  has_no_way(chain, agendas, agenda => agenda.minutes_used(), now)
}

spec fn fits_no_later(agendas: [Agenda], job: Job, opening: Opening, now: Moment) -> Bool {
  every other in agendas {
    other.opening.ends <= opening.ends or not can_take(agendas, other, job, now)
  }
}

// This one of the agendas has room for the job, and it would be in order there.
spec fn can_take(agendas: [Agenda], agenda: Agenda, job: Job, now: Moment) -> Bool {
  agenda.has_room_for(job, now) and keeps_order(agendas, job, agenda.opening)
}

// The slots would have time for these steps, if they kept only their work under way and the jobs
// that are ahead of these.
spec fn is_passed_over(
  chain: Chain,
  agendas: [Agenda],
  booked: Map<StepKey, Text>,
  now: Moment,
) -> Bool {
  not has_no_way(chain, agendas, agenda => minutes_first(chain.first(), agenda, booked, now), now)
}

spec fn minutes_first(job: Job, agenda: Agenda, booked: Map<StepKey, Text>, now: Moment) -> Int {
  agenda.jobs.sum(other => {
    comes_first = is_ahead_of(other, job) or is_under_way(other, agenda.opening, booked, now)
    if comes_first { other.minutes } else { 0 }
  })
}

spec fn minutes_under_way(
  jobs: [Job],
  opening: Opening,
  booked: Map<StepKey, Text>,
  now: Moment,
) -> Int {
  jobs.sum(job => if is_under_way(job, opening, booked, now) { job.minutes } else { 0 })
}

spec fn all_minutes_under_way(
  chains: [Chain],
  opening: Opening,
  booked: Map<StepKey, Text>,
  now: Moment,
) -> Int {
  chains.sum(chain => minutes_under_way(chain.steps, opening, booked, now))
}

// If the slot is long enough for the work that's under way in it, and that leaves it no further
// behind, it has all of that which may stay.
spec fn has_its_work(agenda: Agenda, chains: [Chain], under_way: UnderWay, now: Moment) -> Bool {
  not can_keep_all(agenda.opening, chains, under_way, now) or every chain in chains {
    if chain.first().is_alone() or has_own_id(chain, chains) {
      has_steps_that_stay(agenda, chain, under_way.booked, now)
    }
  }
}

spec fn can_keep_all(opening: Opening, chains: [Chain], under_way: UnderWay, now: Moment) -> Bool {
  all_minutes_under_way(chains, opening, under_way.booked, now)
    <= most_kept(opening, under_way, now)
}

spec fn has_steps_that_stay(
  agenda: Agenda,
  chain: Chain,
  booked: Map<StepKey, Text>,
  now: Moment,
) -> Bool {
  every i in 0..chain.steps.size {
    if may_stay(chain, i, agenda.opening, booked, now) { agenda.jobs.has(chain.steps[i]) }
  }
}

spec fn most_kept(opening: Opening, under_way: UnderWay, now: Moment) -> Int {
  min(opening.minutes, opening.minutes_left(now) + under_way.minutes_behind)
}

// This step is under way in a slot that suits it, and so is each one before it, with no wait.
spec fn may_stay(
  chain: Chain,
  step: Int,
  opening: Opening,
  booked: Map<StepKey, Text>,
  now: Moment,
) -> Bool {
  every i in 0..=step {
    is_under_way(chain.steps[i], opening, booked, now)
      and is_suitable(opening, chain.steps[i])
      and (i == step or chain.steps[i].wait_hours == 0)
  }
}

spec fn has_own_id(chain: Chain, chains: [Chain]) -> Bool {
  chains.count(other => other.id() == chain.id()) <= 1
}

spec fn keeps_to_time_left(agenda: Agenda, booked: Map<StepKey, Text>, now: Moment) -> Bool {
  agenda.minutes_used() <= agenda.opening.minutes_left(now)
    or every job in agenda.jobs { is_under_way(job, agenda.opening, booked, now) }
}

spec fn is_no_further_behind(agenda: Agenda, under_way: UnderWay, now: Moment) -> Bool {
  agenda.minutes_used() <= agenda.opening.minutes_left(now) + under_way.minutes_behind
}

// ## For the claims of its helpers

spec fn has_only_work_under_way(agendas: [Agenda], under_way: UnderWay, now: Moment) -> Bool {
  is_in_order(agendas) and every agenda in agendas {
    is_no_further_behind(agenda, under_way, now)
      and agenda.under_way == agenda.jobs
      and every job in agenda.jobs { is_under_way(job, agenda.opening, under_way.booked, now) }
  }
}

// The same slots have the same jobs, and no others but these steps, where they were under way.
spec fn has_kept(
  after: [Agenda],
  before: [Agenda],
  steps: [Job],
  booked: Map<StepKey, Text>,
  now: Moment,
) -> Bool {
  after.size == before.size and every i in 0..after.size {
    after[i].opening == before[i].opening
      and after[i].minutes_used()
        <= before[i].minutes_used() + minutes_under_way(steps, after[i].opening, booked, now)
      and every job in before[i].jobs { after[i].jobs.has(job) }
      and every job in after[i].jobs { before[i].jobs.has(job) or steps.has(job) }
  }
}

// None of the request's steps has been placed.
spec fn is_new_to(agendas: [Agenda], chain: Chain) -> Bool {
  every agenda in agendas {
    every job in agenda.jobs { job.request_id != chain.id() }
  }
}

spec fn is_in_turn(chains: [Chain]) -> Bool {
  every j in 0..chains.size {
    every i in 0..j { is_ahead_of(chains[i].first(), chains[j].first()) }
  }
}

// The slots don't pass this request over. Here and below, an agenda's own `under_way` stands in for
// `booked`.
spec fn has_had_its_chance(agendas: [Agenda], chain: Chain, now: Moment) -> Bool {
  has_no_way(chain, agendas, agenda => minutes_ahead_of(chain.first(), agenda), now)
}

spec fn minutes_ahead_of(job: Job, agenda: Agenda) -> Int {
  agenda.jobs.sum(other => if is_ahead_of(other, job) or agenda.under_way.has(other) {
    other.minutes
  } else {
    0
  })
}

spec fn are_all_ahead_of(agendas: [Agenda], last: Job) -> Bool {
  every agenda in agendas {
    every job in agenda.jobs { agenda.under_way.has(job) or is_ahead_of(job, last) }
  }
}

// Only requests that are ahead of this one have been placed or left out, and each by the rules.
spec fn is_its_turn(chain: Chain, agendas: [Agenda], left_out: [Chain], now: Moment) -> Bool {
  are_all_ahead_of(agendas, chain.first())
    and is_as_late_as_can_be(agendas, now)
    and every other in left_out {
      is_ahead_of(other.first(), chain.first()) and has_had_its_chance(agendas, other, now)
    }
}

spec fn is_as_late_as_can_be(agendas: [Agenda], now: Moment) -> Bool {
  every agenda in agendas {
    every job in agenda.jobs {
      agenda.under_way.has(job) or fits_no_later(agendas, job, agenda.opening, now)
    }
  }
}

spec fn is_overbooked(agenda: Agenda, now: Moment) -> Bool {
  agenda.minutes_used() > agenda.opening.minutes_left(now)
    and any job in agenda.jobs { not agenda.under_way.has(job) }
}

// These are the same slots, with the same work under way. None has been given more than there's
// time for, and no steps have been put out of order.
spec fn builds_on(after: [Agenda], before: [Agenda], now: Moment) -> Bool {
  after.size == before.size
    and (is_in_order(after) or not is_in_order(before))
    and every i in 0..after.size {
      after[i].opening == before[i].opening
        and after[i].under_way == before[i].under_way
        and (is_overbooked(before[i], now) or not is_overbooked(after[i], now))
        and after[i].minutes_used()
          <= max(before[i].minutes_used(), after[i].opening.minutes_left(now))
    }
}

// The same slots hold the same jobs between them.
spec fn is_rearranged(after: [Agenda], before: [Agenda], now: Moment) -> Bool {
  builds_on(after, before, now)
    and every job: Job { times_placed(after, job) == times_placed(before, job) }
    and every last: Job {
      if are_all_ahead_of(before, last) { are_all_ahead_of(after, last) }
    }
}

// They hold these others too.
spec fn holds_also(after: [Agenda], before: [Agenda], more: [Job], now: Moment) -> Bool {
  builds_on(after, before, now)
    and every job: Job {
      times_placed(after, job) == times_placed(before, job) + times_in(more, job)
    }
    and every last: Job {
      if are_all_ahead_of(before, last) and every job in more { is_ahead_of(job, last) } {
        are_all_ahead_of(after, last)
      }
    }
}

// Each of these requests has been placed by the rules, or else is left out by them.
spec fn has_placed(
  after: [Agenda],
  before: [Agenda],
  left_out: [Chain],
  chains: [Chain],
  now: Moment,
) -> Bool {
  builds_on(after, before, now)
    and is_as_late_as_can_be(after, now)
    and every job: Job {
      times = times_placed(after, job) + times_among(left_out, job)
      is_accounted_for(job, times, times_placed(before, job) + times_among(chains, job))
    }
    and every rest in left_out {
      has_had_its_chance(after, rest, now)
        and any chain in chains { is_without_choices(rest, chain) }
    }
}

// Jobs may have been added, but no slot has more room than it had.
spec fn moves_nothing(after: [Agenda], before: [Agenda]) -> Bool {
  after.size == before.size and every i in 0..after.size {
    after[i].minutes_used() >= before[i].minutes_used() and every job: Job {
      minutes_ahead_of(job, after[i]) >= minutes_ahead_of(job, before[i])
    }
  }
}

proof fn own_id_differs(chains: [Chain], earlier: Int, i: Int) {
  require 0 <= earlier < i < chains.size and has_own_id(chains[i], chains)
  claim chains[earlier].id() != chains[i].id()

  count_join(chains[..i], chains[i..], other => other.id() == chains[i].id())
}
