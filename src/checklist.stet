// A request's steps, and how far the parent has got with them.
import calls
import ../share/step { Step, Steps, max_steps }

pub data Ticked { step: Step, at: Moment }

// The ticked steps come first, so they can only be ticked in order. A request that's done keeps the
// steps that were still to do, which are what reopening it brings back.
pub data Checklist { ticked: List<Ticked> = [], to_do: Steps }
  where ticked.size + to_do.size <= max_steps

// Keeps the ticked steps, and puts these after them.
pub fn with_steps(checklist: Checklist?, to_do: Steps) -> Checklist {
  claim succeeds == can_follow(checklist?.ticked else [], to_do)
  claim if succeeds {
    result.to_do == to_do and result.ticked == (checklist?.ticked else [])
  }

  ticked = checklist?.ticked else []
  if ticked.size + to_do.size > max_steps {
    fail calls.invalid("A request can have up to four steps, counting those that are ticked.")
  }

  if to_do.any(step => ticked.any(it => it.step.id == step.id)) {
    fail calls.invalid("A step that's ticked can't be changed. Untick it first.")
  }

  Checklist { ticked, to_do }
}

// Ticks its next step. If that's the last it gives none, since the request is then done.
pub fn Checklist.with_tick(self, now: Moment) -> Checklist? {
  if @to_do.size == 1 { return none }
  Checklist { ticked: @ticked + [Ticked { step: @to_do[0], at: now }], to_do: @to_do[1..] }
}

pub fn Checklist.without_tick(self, step_id: Int) -> Checklist {
  latest = @ticked.last() else fail calls.invalid("None of its steps is ticked.")
  if latest.step.id != step_id {
    fail calls.invalid("Only the latest ticked step can be unticked.")
  }

  Checklist { ticked: @ticked[..@ticked.size - 1], to_do: [latest.step] + @to_do }
}

// Whether they're the same, apart from this one's having one more step ticked. It's for the store's
// rules and the claims, so the two functions above don't use it.
pub fn Checklist.is_one_tick_past(self, other: Checklist) -> Bool {
  latest = @ticked.last() else return false
  other.ticked == @ticked[..@ticked.size - 1]
    and other.to_do[0] == latest.step
    and other.to_do[1..] == @to_do
}

// The steps that are left can't start before the waits after the ticked ones are over, if any has
// one. Each runs from the minute that the clock showed at its tick.
pub fn Checklist.not_before(self) -> Moment? {
  // Nobody can see or type seconds.
  claim if result is some(ends) { ends.micros().floor_mod(60_000_000) == 0 }

  waiting = @ticked.filter(it => it.step.wait_hours > 0)
  waiting.map(it => (it.at + 1h * it.step.wait_hours).round_down(1m)).max()
}

// ## For the claims

// There'd be at most four steps, and none would be both ticked and still to do.
pub spec fn can_follow(ticked: [Ticked], to_do: [Step]) -> Bool {
  ticked.size + to_do.size <= 4 and every step in to_do {
    every done in ticked { done.step.id != step.id }
  }
}
