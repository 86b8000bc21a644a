// The slots that the parent has chosen for steps, in place of those that the app would give them.
import ./agenda { Agenda }
import ./job { Chain, Job, StepKey }

// A choice that couldn't be kept leaves only the mark that its step was `moved`.
pub type Choice = in_slot(Text) | moved

pub type Choices = Map<StepKey, Choice>

pub fn chosen_slot(choices: Choices, step: StepKey) -> Text? {
  if choices.get(step) is some(:in_slot(id)) { id } else { none }
}

// What's left of the choices, now that the accepted requests are planned in these agendas. That's
// nothing for a step that has been ticked or removed, or whose request is no longer accepted.
pub fn settled(choices: Choices, accepted: [Chain], agendas: [Agenda]) -> Choices {
  claim every step: StepKey {
    result.get(step)
      == if is_among(step, accepted) { left_of(step, choices, agendas) } else { none }
  }

  var left = Choices()
  for done, chain in accepted {
    invariant every step: StepKey {
      left.get(step)
        == if is_among(step, accepted[..done]) { left_of(step, choices, agendas) } else { none }
    }

    for i, job in chain.steps {
      invariant every step: StepKey {
        is_done = is_among(step, accepted[..done]) or is_one_of(step, chain.steps[..i])
        left.get(step) == if is_done { left_of(step, choices, agendas) } else { none }
      }

      key = job.key()
      choice = choices.get(key) else continue
      left[key] = if choice.is_kept(key, agendas) { choice } else { :moved }
    }
  }

  left
}

pub type Mark = chosen | moved

// What the parent is shown. This doesn't rely on the plan's being made again on time.
pub fn mark(choices: Choices, step: StepKey, agendas: [Agenda]) -> Mark? {
  // A chosen step is in its slot, or is marked as moved.
  claim (result is none) == not choices.has(step)
  claim (result is some(:chosen)) == is_in_chosen_slot(step, choices, agendas)

  if (try choices.get(step)).is_kept(step, agendas) { :chosen } else { :moved }
}

fn Choice.is_kept(self, step: StepKey, agendas: [Agenda]) -> Bool {
  :in_slot(id) = self else return false
  agendas.any(agenda => agenda.opening.id == id and agenda.jobs.any(job => job.key() == step))
}

// ## For the claims

// A choice stays just if its step is in that slot. Otherwise it becomes a mark, and a mark stays
// one.
spec fn left_of(step: StepKey, choices: Choices, agendas: [Agenda]) -> Choice? {
  choice = try choices.get(step)
  if is_in_chosen_slot(step, choices, agendas) { choice } else { :moved }
}

spec fn is_in_chosen_slot(step: StepKey, choices: Choices, agendas: [Agenda]) -> Bool {
  any agenda in agendas {
    choices.get(step) == :in_slot(agenda.opening.id) and is_one_of(step, agenda.jobs)
  }
}

pub spec fn is_among(step: StepKey, accepted: [Chain]) -> Bool {
  any chain in accepted { is_one_of(step, chain.steps) }
}

spec fn is_one_of(step: StepKey, jobs: [Job]) -> Bool {
  any job in jobs { (job.request_id, job.step_id) == step }
}
