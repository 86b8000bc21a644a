// The steps in which the parent will deal with a request. Its child never sees them.
import ./place_and_length { Hours, Minutes, Place }

pub const max_steps = 4

pub type StepName = Text where it.char_count() <= 40, "Keep this to 40 characters."

// `id` tells a step from its request's others, however they're changed or moved.
pub data Step {
  key id: Int,
  place: Place,
  minutes: Minutes,
  name: StepName = "",
  wait_hours: Hours = 0,
}

pub type Steps = List<Step>
  where 1 <= it.size <= max_steps and have_own_ids(it), "Give one to four different steps."

fn have_own_ids(steps: [Step]) -> Bool {
  steps.all(step => steps.count(other => other.id == step.id) == 1)
}
