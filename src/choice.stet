// The slots that the parent has chosen for steps, in place of those that the app would give them.
import ./agenda { Agenda }
import ./job { Chain, Job, StepKey }

// A choice that couldn't be kept leaves only the mark that its step was `moved`.
pub type Choice = in_slot(Text) | moved

pub type Choices = Map<StepKey, Choice>

// The requests as the planner is given them.
pub fn applied(choices: Choices, take chains: List<Chain>) -> List<Chain> {
  if choices.is_empty() { return chains }
  chains.map(chain => Chain {
    steps: chain.steps.map(job => match choices.get(job.key()) {
      some(:in_slot(id)) => Job { ..job, chosen_slot: id }
      some(:moved) | none => copy job
    }),
  })
}

// What's left of the choices, now that the accepted requests are planned in these agendas. That's
// nothing for a step that has been ticked or removed, or whose request is no longer accepted.
pub fn settled(choices: Choices, accepted: [Chain], agendas: [Agenda]) -> Choices {
  var left = Choices()
  for chain in accepted {
    for job in chain.steps {
      key = job.key()
      choice = choices.get(key) else continue
      left[key] = if choice.is_kept(key, agendas) { choice } else { :moved }
    }
  }

  left
}

pub type Mark = chosen | moved

// What the parent is shown. This doesn't rely on the plan's being made again on time.
pub fn mark(choices: Choices, step: StepKey, agendas: [Agenda]) -> Mark? {
  if (try choices.get(step)).is_kept(step, agendas) { :chosen } else { :moved }
}

fn Choice.is_kept(self, step: StepKey, agendas: [Agenda]) -> Bool {
  :in_slot(id) = self else return false
  agendas.any(agenda => agenda.opening.id == id and agenda.jobs.any(job => job.key() == step))
}
