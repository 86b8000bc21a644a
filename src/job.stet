// All that the planner knows of an accepted request. It has nobody's words.
import ../share/place_and_length { Hours, Minutes, Place }

// One unticked step. `position` counts from its request's first unticked one, and `not_before` is
// when the waits after the ticked ones are over. With a `chosen_slot`, no other slot suits it.
// `last_slot` is where the last plan had it, which the planner falls back on.
pub data Job {
  request_id: Text,
  place: Place,
  minutes: Minutes,
  deadline: Moment,
  asked_at: Moment,
  step_id: Int = 0,
  position: Size = 0,
  is_last: Bool = true,
  wait_hours: Hours = 0,
  not_before: Moment? = none,
  chosen_slot: Text? = none,
  last_slot: Text? = none,
}

// A request's id, and a step's.
pub type StepKey = (Text, Int)

pub fn Job.key(self) -> StepKey { (@request_id, @step_id) }

// The lesser turn goes first: the earlier deadline, and in a tie, whoever asked first. The claims
// and the store's checks spell this out for themselves, so that a slip here would be caught.
pub fn Job.turn(self) -> (Moment, Moment) { (@deadline, @asked_at) }

pub fn Job.wait(self) -> Duration { 1h * @wait_hours }

pub fn Job.without_choice(self) -> Job { Job { ..self, chosen_slot: none } }

// Whether this is an earlier step of the same request.
pub fn Job.comes_before(self, other: Job) -> Bool {
  @position < other.position and not @is_last and @request_id == other.request_id
}

// Whether it's its request's only unticked step.
pub fn Job.is_alone(self) -> Bool { @position == 0 and @is_last }

// A request's steps, from some step to its last.
pub data Chain { steps: List<Job> } where are_linked(steps)

fn are_linked(steps: [Job]) -> Bool {
  claim result
    == (steps.size > 0 and steps[steps.size - 1].is_last and every j in 0..steps.size {
      steps[j].deadline == steps[0].deadline
        and steps[j].asked_at == steps[0].asked_at
        and every i in 0..j { steps[i].comes_before(steps[j]) }
    })

  if steps.last()?.is_last != true { return false }
  for j, step in steps {
    if step.deadline != steps[0].deadline or step.asked_at != steps[0].asked_at { return false }
    if not steps[..j].all(earlier => earlier.comes_before(step)) { return false }
  }

  true
}

// The steps all have their request's id, deadline and turn, so this stands for it.
pub fn Chain.first(self) -> read Job { @steps[0] }

pub fn Chain.id(self) -> Str { @steps[0].request_id }

pub fn Chain.without_choices(self) -> Chain {
  Chain { steps: @steps.map(it => it.without_choice()) }
}

// The request with each set of its choices, from all of them down to one. Those of its earlier
// steps are given up last.
pub fn Chain.fallbacks(self) -> List<Chain> {
  claim every chain in result { is_fallback_for(chain, self) }

  if not @has_choices() { return [] }
  var fallbacks: List<Chain> = [self]
  for i in reverse 0..@steps.size {
    invariant every chain in fallbacks { is_fallback_for(chain, self) }

    if @steps[i].chosen_slot is none { continue }
    fallbacks += fallbacks.map(chain => chain.without_choice_at(i))
  }

  fallbacks.filter(chain => chain.has_choices())
}

fn Chain.has_choices(self) -> Bool { @steps.any(job => job.chosen_slot is not none) }

fn Chain.without_choice_at(self, i: Int) -> Chain {
  var steps = copy @steps
  steps[i] = steps[i].without_choice()
  Chain { steps }
}

// ## For the claims

// They have the same steps, apart from choices that have been dropped.
pub spec fn is_fallback_for(fallback: Chain, chain: Chain) -> Bool {
  fallback.steps.size == chain.steps.size and every i in 0..chain.steps.size {
    fallback.steps[i] == chain.steps[i]
      or fallback.steps[i] == Job { ..chain.steps[i], chosen_slot: none }
  }
}
