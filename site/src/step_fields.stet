// The fields in which the parent gives a request its steps.
import editing { Draft }
import icons { Icon }
import ../../share/place_and_length { Hours, Minutes, Place }
import ../../share/step { Step, StepName, Steps, max_steps }
import ./layout { Field }
import ./numbering
import ./place_and_length_fields { MinutesField, PlaceField }
import ./words

// A step as it's typed, in which the wait may be left empty.
pub data TypedStep {
  key id: Int,
  place: Place,
  minutes: Minutes,
  name: StepName = "",
  wait_hours: Hours? = 0,
}

pub fn as_typed(step: Step) -> TypedStep {
  Step { id, place, minutes, name, wait_hours } = step
  TypedStep { id, place, minutes, name, wait_hours }
}

// An empty wait is no wait.
pub fn steps_of(typed: [TypedStep]) -> Steps? {
  Steps.of(typed.map(step => {
    TypedStep { id, place, minutes, name, wait_hours } = step
    Step { id, place, minutes, name, wait_hours: wait_hours else 0 }
  }))
}

// `ticked` are only shown, since they can't be changed.
pub view StepFields(ticked: List<Step>, edit to_do: Draft<List<TypedStep>>) {
  live count = ticked.size + @to_do.size

  for at, step in ticked key step.id {
    <p class="ticked-step">
      <Icon name={icons.check}/>
      <span>
        <span class="sr-only">"Ticked: "</span>
        <strong>"Step {at + 1}"</strong> " {words.step_details(step)}"
      </span>
    </p>
  }
  for i, step in @to_do {
    number = numbering.number_at(i, ticked)
    <div class="step" class.one-of-several={@count > 1} role="group" aria-label="Step {number}">
      if @count > 1 {
        <div class="row step-heading">
          <strong>"Step {number}"</strong>
          if i > 0 {
            <button
              type="button"
              class="ghost icon small"
              aria-label="Do step {number} sooner"
              data-tip="Do sooner"
              on.click={@to_do.swap(i - 1, i)}
            >
              <Icon name={icons.arrow_up}/>
            </button>
          }
          if @to_do.size > 1 {
            <button
              type="button"
              class="ghost icon small"
              aria-label="Remove step {number}"
              data-tip="Remove"
              on.click={_ = @to_do.remove(i)}
            >
              <Icon name={icons.x}/>
            </button>
          }
        </div>
      }
      <PlaceField
        legend="Where will you do it?"
        group={step.id.text()}
        place={edit @to_do[i].place}
      />
      <MinutesField minutes={edit @to_do[i].minutes} usual={[5, 10, 15, 30, 45, 60]}/>
      <div class="columns pair">
        <Field label="Name (optional)" value={edit @to_do[i].name} autocomplete="off"/>
        <Field
          label="Hours to wait after"
          inputmode="numeric"
          value={edit @to_do[i].wait_hours}
          autocomplete="off"
        />
      </div>
    </div>
  }
  if @count < max_steps {
    <div>
      <button type="button" on.click={@to_do.add().id.set(1 + Random.below(1 << 50))}>
        <Icon name={icons.plus}/>"Add a step"
      </button>
    </div>
  }
}
