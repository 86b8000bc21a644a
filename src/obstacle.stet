// Why a request doesn't fit, so that the parent knows what would help.
import ./agenda { Agenda }
import ./job { Job }

pub type Obstacle =
  | past_due
  | missed
  | no_slot  // None of the right kind ends in time.
  | too_short(longest: Int)
  | full(most_spare: Int)

// `agendas` are the slots that aren't over.
pub fn find(job: Job, agendas: [Agenda], is_missed: Bool, now: Moment) -> Obstacle {
  if is_missed { return :missed }
  if job.deadline <= now { return :past_due }

  suitable = agendas.filter(agenda => agenda.opening.suits(job))
  longest = suitable.map(agenda => agenda.opening.minutes_left(now)).max() else return :no_slot
  if longest < job.minutes { return :too_short(longest) }
  :full(suitable.map(agenda => agenda.minutes_spare(now)).max() else never)
}
