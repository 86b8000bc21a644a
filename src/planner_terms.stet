// The terms that the planner's claims are written in. None of this runs, and it's kept apart from
// the code so that one slip can't change both.
part of planner

// ## For the claims of `plan`

spec fn is_for(agendas: [Agenda], openings: [Opening]) -> Bool {
  agendas.size == openings.size and every i in 0..agendas.size { agendas[i].opening == openings[i] }
}

spec fn times_in(jobs: [Job], job: Job) -> Int { jobs.count(other => other == job) }

spec fn times_placed(agendas: [Agenda], job: Job) -> Int {
  agendas.sum(agenda => times_in(agenda.jobs, job))
}

spec fn have_own_ids(openings: [Opening]) -> Bool {
  every j in 0..openings.size {
    every i in 0..j { openings[i].id != openings[j].id }
  }
}

// The earlier deadline goes first, and in a tie, whoever asked first.
spec fn is_ahead_of(job: Job, other: Job) -> Bool {
  job.deadline < other.deadline
    or (job.deadline == other.deadline and job.asked_at <= other.asked_at)
}

// The job was under way in this slot before the change, and the slot is still going on.
spec fn is_under_way(job: Job, opening: Opening, booked: Map<Text, Text>, now: Moment) -> Bool {
  booked.get(job.id) == opening.id and opening.starts <= now < opening.ends
}

spec fn fits_nowhere(agendas: [Agenda], job: Job, now: Moment) -> Bool {
  every agenda in agendas { not agenda.has_room_for(job, now) }
}

spec fn fits_no_later(agendas: [Agenda], job: Job, opening: Opening, now: Moment) -> Bool {
  every other in agendas {
    other.opening.ends <= opening.ends or not other.has_room_for(job, now)
  }
}

spec fn has_time_for(opening: Opening, job: Job, minutes_taken: Int, now: Moment) -> Bool {
  job.place == opening.place
    and opening.ends < job.deadline
    and minutes_taken + job.minutes <= opening.minutes_left(now)
}

// The slot would have time for this job, if it kept only its work under way and the jobs that are
// ahead of this one.
spec fn is_passed_over(job: Job, agenda: Agenda, booked: Map<Text, Text>, now: Moment) -> Bool {
  minutes_ahead = agenda.jobs.sum(other => {
    comes_first = is_ahead_of(other, job) or is_under_way(other, agenda.opening, booked, now)
    if comes_first { other.minutes } else { 0 }
  })

  has_time_for(agenda.opening, job, minutes_ahead, now)
}

spec fn minutes_under_way(
  jobs: [Job],
  opening: Opening,
  booked: Map<Text, Text>,
  now: Moment,
) -> Int {
  jobs.sum(job => if is_under_way(job, opening, booked, now) { job.minutes } else { 0 })
}

// If the slot is long enough for the work that's under way in it, and that leaves it no further
// behind, it has all of that which suits it.
spec fn has_its_work(agenda: Agenda, jobs: [Job], under_way: UnderWay, now: Moment) -> Bool {
  (opening, booked) = (agenda.opening, under_way.booked)
  most = min(opening.minutes, opening.minutes_left(now) + under_way.minutes_behind)
  minutes_under_way(jobs, opening, booked, now) > most or every job in jobs {
    if is_under_way(job, opening, booked, now)
        and job.place == opening.place
        and opening.ends < job.deadline {
      agenda.jobs.has(job)
    }
  }
}

spec fn keeps_to_time_left(agenda: Agenda, booked: Map<Text, Text>, now: Moment) -> Bool {
  agenda.minutes_used() <= agenda.opening.minutes_left(now)
    or every job in agenda.jobs { is_under_way(job, agenda.opening, booked, now) }
}

spec fn is_no_further_behind(agenda: Agenda, under_way: UnderWay, now: Moment) -> Bool {
  agenda.minutes_used() <= agenda.opening.minutes_left(now) + under_way.minutes_behind
}

// ## For the claims of its helpers

spec fn is_in_turn(jobs: [Job]) -> Bool {
  every j in 0..jobs.size {
    every i in 0..j { is_ahead_of(jobs[i], jobs[j]) }
  }
}

// No slot passes this job over. Here and below, an agenda's own `under_way` stands in for `booked`.
spec fn has_had_its_chance(agendas: [Agenda], job: Job, now: Moment) -> Bool {
  every agenda in agendas {
    not has_time_for(agenda.opening, job, minutes_ahead_of(job, agenda), now)
  }
}

spec fn minutes_ahead_of(job: Job, agenda: Agenda) -> Int {
  agenda.jobs.sum(other => if is_ahead_of(other, job) or agenda.under_way.has(other) {
    other.minutes
  } else {
    0
  })
}

spec fn are_all_ahead_of(agendas: [Agenda], last: Job) -> Bool {
  every agenda in agendas {
    every job in agenda.jobs { agenda.under_way.has(job) or is_ahead_of(job, last) }
  }
}

spec fn is_as_late_as_can_be(agendas: [Agenda], now: Moment) -> Bool {
  every agenda in agendas {
    every job in agenda.jobs {
      agenda.under_way.has(job) or fits_no_later(agendas, job, agenda.opening, now)
    }
  }
}

spec fn is_overbooked(agenda: Agenda, now: Moment) -> Bool {
  agenda.minutes_used() > agenda.opening.minutes_left(now)
    and any job in agenda.jobs { not agenda.under_way.has(job) }
}

// These are the same slots, with the same work under way, and none has been given more than there's
// time for.
spec fn builds_on(after: [Agenda], before: [Agenda], now: Moment) -> Bool {
  after.size == before.size and every i in 0..after.size {
    after[i].opening == before[i].opening
      and after[i].under_way == before[i].under_way
      and (is_overbooked(before[i], now) or not is_overbooked(after[i], now))
      and after[i].minutes_used()
        <= max(before[i].minutes_used(), after[i].opening.minutes_left(now))
  }
}

// The same slots hold the same jobs between them.
spec fn is_rearranged(after: [Agenda], before: [Agenda], now: Moment) -> Bool {
  builds_on(after, before, now)
    and every job: Job { times_placed(after, job) == times_placed(before, job) }
    and every last: Job {
      if are_all_ahead_of(before, last) { are_all_ahead_of(after, last) }
    }
}
