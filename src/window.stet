// The times that a step's slot has to keep to, given where the request's other steps are.
import ./agenda { Agenda, Opening }
import ./job { Job }

// These are in microseconds, since a Moment's sums are clamped.
pub type Window {
  starts_from: Int = Int.min_value(),
  ends_from: Int = Int.min_value(),
  ends_by: Int = Int.max_value(),
}

pub fn Window.new(agendas: [Agenda], job: Job) -> Window {
  claim every opening: Opening { result.allows(opening) == keeps_order(agendas, job, opening) }

  var window = Window {}
  if job.is_alone() { return window }
  for done, agenda in agendas {
    invariant every opening: Opening {
      window.allows(opening) == keeps_order(agendas[..done], job, opening)
    }

    window.narrow(agenda, job)
  }

  window
}

fn Window.narrow(edit self, agenda: Agenda, job: Job) {
  claim every opening: Opening {
    @allows(opening)
      == ((old self).allows(opening)
        and every other in agenda.jobs { are_in_order(job, opening, other, agenda.opening) })
  }

  (starts, ends) = (agenda.opening.starts.micros(), agenda.opening.ends.micros())
  for done, other in agenda.jobs {
    invariant every opening: Opening {
      @allows(opening)
        == ((old self).allows(opening)
          and every one in agenda.jobs[..done] { are_in_order(job, opening, one, agenda.opening) })
    }

    if job.comes_before(other) {
      @ends_by =
        min(@ends_by, if job.wait_hours == 0 { ends } else { starts - job.wait().micros() })
    } else if other.comes_before(job) and other.wait_hours == 0 {
      @ends_from = max(@ends_from, ends)
    } else if other.comes_before(job) {
      @starts_from = max(@starts_from, ends + other.wait().micros())
    }
  }
}

pub fn Window.allows(self, opening: Opening) -> Bool {
  @starts_from <= opening.starts.micros() and @ends_from <= opening.ends.micros() <= @ends_by
}

// ## For the claims

// With no wait, a later step is in the same slot or a later one. With a wait, its slot starts at
// least that long after this one's ends.
pub spec fn leaves_time(step: Job, slot: Opening, later_slot: Opening) -> Bool {
  if step.wait_hours == 0 {
    slot.ends <= later_slot.ends
  } else {
    later_slot.starts - slot.ends >= 1h * step.wait_hours
  }
}

// It's true of any two jobs that aren't steps of one request.
pub spec fn are_in_order(job: Job, slot: Opening, other: Job, other_slot: Opening) -> Bool {
  (not job.comes_before(other) or leaves_time(job, slot, other_slot))
    and (not other.comes_before(job) or leaves_time(other, other_slot, slot))
}

// In this slot, the job would be in order with every step that has been placed.
pub spec fn keeps_order(agendas: [Agenda], job: Job, slot: Opening) -> Bool {
  every agenda in agendas {
    every other in agenda.jobs { are_in_order(job, slot, other, agenda.opening) }
  }
}
