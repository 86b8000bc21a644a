// The slots that the parent has chosen for steps, in place of those that the app would give them.
import ./agenda { Agenda }
import ./job { Chain, Job, StepKey }
import ./plan { Plan }

// A choice that couldn't be kept leaves only the mark that its step was `moved`.
pub type Choice = in_slot(Text) | moved

pub type Choices = Map<StepKey, Choice>

// The requests as the planner is given them. With no chosen step it gets no hints either, so that
// the plan doesn't depend on the last one.
pub fn applied(choices: Choices, take chains: List<Chain>, last_plan: Plan) -> List<Chain> {
  if choices.all((_, choice) => choice is :moved) { return chains }
  chains.map(chain => Chain {
    steps: chain.steps.map(job => Job {
      ..job,
      chosen_slot: if choices.get(job.key()) is some(:in_slot(id)) { id } else { none },
      last_slot: last_plan.placement(job)?.slot_id,
    }),
  })
}

// What's left of the choices, now that the accepted requests are planned in these agendas. That's
// nothing for a step that has been ticked or removed, or whose request is no longer accepted.
pub fn settled(choices: Choices, accepted: [Chain], agendas: [Agenda]) -> Choices {
  var left = Choices()
  for chain in accepted {
    for job in chain.steps {
      key = job.key()
      choice = choices.get(key) else continue
      left[key] = if choice.is_kept(key, agendas) { choice } else { :moved }
    }
  }

  left
}

pub type Mark = chosen | moved

// What the parent is shown. This doesn't rely on the plan's being made again on time.
pub fn mark(choices: Choices, step: StepKey, agendas: [Agenda]) -> Mark? {
  if (try choices.get(step)).is_kept(step, agendas) { :chosen } else { :moved }
}

fn Choice.is_kept(self, step: StepKey, agendas: [Agenda]) -> Bool {
  :in_slot(id) = self else return false
  agendas.any(agenda => agenda.opening.id == id and agenda.jobs.any(job => job.key() == step))
}
