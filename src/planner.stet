// Fills the parent's slots. Requests take turns, earliest deadline first, and each works back from
// its deadline to the last slot that has room.
import ./agenda { Agenda, Job, Opening }

// There's an agenda for each opening, in the same order.
pub data Schedule { agendas: List<Agenda>, left_out: List<Job> }

// `booked` gives the slot that each request had in the last plan, by their ids.
pub fn plan(jobs: [Job], openings: [Opening], booked: Map<Text, Text>, now: Moment) -> Schedule {
  claim is_for(result.agendas, openings)

  // No request is lost, made up or placed twice.
  claim every job: Job {
    times_placed(result.agendas, job) + times_in(result.left_out, job) == times_in(jobs, job)
  }

  var agendas = openings.map(opening => Agenda(opening))
  in_turn = jobs.sorted_by(job => (job.deadline, job.asked_at))
  to_place = keep_work_under_way(edit agendas, in_turn, booked, now)
  left_out = place_in_turn(edit agendas, to_place, now)
  Schedule { agendas, left_out }
}

// The parent may be at the shops already, so what's in a slot stays there once it has begun.
// Returns the other jobs.
fn keep_work_under_way(
  edit agendas: List<Agenda>,
  jobs: [Job],
  booked: Map<Text, Text>,
  now: Moment,
) -> List<Job> {
  claim is_for(agendas, (old agendas).map(agenda => agenda.opening))
  claim every job: Job {
    times_placed(agendas, job) + times_in(result, job)
      == times_placed(old agendas, job) + times_in(jobs, job)
  }

  var others = List<Job>()
  for job in jobs {
    found = agendas.find_where(agenda => {
      opening = agenda.opening
      booked.get(job.id) == opening.id and opening.starts <= now < opening.ends
    })

    if found is some(at) and agendas[at].can_hold(job) {
      agendas[at].add(job)
    } else {
      others.push(job)
    }
  }

  others
}

// Returns the jobs that don't fit.
fn place_in_turn(edit agendas: List<Agenda>, jobs: [Job], now: Moment) -> List<Job> {
  claim is_for(agendas, (old agendas).map(agenda => agenda.opening))
  claim every job: Job {
    times_placed(agendas, job) + times_in(result, job)
      == times_placed(old agendas, job) + times_in(jobs, job)
  }

  var left_out = List<Job>()
  for job in jobs {
    if not place(edit agendas, job, now) { left_out.push(job) }
  }

  left_out
}

// Returns whether the job was placed.
fn place(edit agendas: List<Agenda>, job: Job, now: Moment) -> Bool {
  claim is_for(agendas, (old agendas).map(agenda => agenda.opening))

  // A job never takes the place of one that had its turn earlier.
  claim every other: Job {
    times_placed(agendas, other)
      == times_placed(old agendas, other) + if result and other == job { 1 } else { 0 }
  }

  // Nor is it turned away while a slot has room for it.
  claim if (old agendas).any(agenda => agenda.has_room_for(job, now)) { result }

  at = last_with_room(agendas, job, now) else return false
  agendas[at].add(job)
  true
}

// Openings come in order of time.
fn last_with_room(agendas: [Agenda], job: Job, now: Moment) -> Int? {
  agendas.find_last_where(agenda => agenda.has_room_for(job, now))
}

// ## For the claims

spec fn is_for(agendas: [Agenda], openings: [Opening]) -> Bool {
  agendas.size == openings.size and every i in 0..agendas.size { agendas[i].opening == openings[i] }
}

spec fn times_in(jobs: [Job], job: Job) -> Int { jobs.count(other => other == job) }

spec fn times_placed(agendas: [Agenda], job: Job) -> Int {
  agendas.sum(agenda => times_in(agenda.jobs, job))
}
