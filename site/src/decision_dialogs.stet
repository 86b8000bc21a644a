// The dialogs in which the parent accepts a request or declines it.
import calls
import editing { Draft }
import time { Date }
import ../../share/step { Step, Steps }
import ../../src/deciding { Asked }
import ../../src/desk
import ../../src/overview { Card }
import ./form_dialog { FormButtons, FormDialog }
import ./numbering { has_several_steps }
import ./request_card { Byline }
import ./step_fields { StepFields, TypedStep, as_typed, steps_of }
import ./wont_fit
import ./words

pub view AcceptDialog(card: Card, today: Date, on.close) {
  live decision = calls.deciding_on(card.asked)

  // allow(unchecked-edit): the decision has the saved steps, so a change to them stops the save.
  var draft = Draft.of(card.asked.to_do.map(as_typed)).preset((edit steps) => {
    if steps.is_empty() { steps.add().id.set(0) }
  })

  // The draft would keep a step that was being changed here when it was ticked elsewhere.
  task drop_ticked_steps {
    run while @draft.any(step => is_ticked(card.asked, step.id.value()))

    @draft.retain(step => not is_ticked(card.asked, step.id.value()))
  }

  fn accept(entered: List<TypedStep>) {
    to_do = steps_of(entered) else fail calls.invalid("Give it one to four steps.")
    await Server.deciding.accept(@decision.seen, to_do)
  }

  <FormDialog title={card.asked.wish.title} on.close={on.close()}>
    // Families share devices, so what's typed here isn't stored on this one.
    <form
      edits={edit @draft}
      key={card.asked.id}
      data-never-store=""
      on.submit={
        await accept(form)
        on.close()
      }
    >
      <Byline card={card} today={today}/>
      if not card.asked.wish.details.is_blank() { <p class="details">{card.asked.wish.details}</p> }
      <StepFields ticked={card.asked.ticked} to_do={edit @draft}/>
      <div class="outlook" role="status">
        if @draft.value() is some(entered) and steps_of(entered) is some(to_do) {
          <Outlook asked={card.asked} to_do={to_do} today={today}/>
        } else if @draft.all(
          step => step.place.value() is not none and step.minutes.value() is not none
        ) {
          <p class="alert">"A wait can be 0 to 72 whole hours, and a name up to 40 characters."</p>
        } else {
          <p class="alert">"Choose a place and a length to see where it would go."</p>
        }
      </div>
      <FormButtons
        label={if card.asked.status is :waiting { "Accept" } else { "Save" }}
        on.cancel={on.close()}
      />
    </form>
  </FormDialog>
}

fn is_ticked(asked: Asked, step_id: Int?) -> Bool { asked.ticked.any(step => step.id == step_id) }

view Outlook(asked: Asked, to_do: Steps, today: Date) {
  // Names make no difference to the plan, so typing one doesn't ask again.
  live unnamed = Steps.of(to_do.map(step => Step { ..step, name: "" })) else never
  live found = Server.desk.outlook(asked.id, @unnamed)

  outlook = @found else return
  as_entered = Asked { ..asked, to_do }
  losers = words.titles(outlook.pushed_out)
  pushes_out = not outlook.pushed_out.is_empty()

  match outlook.verdict {
    :left_out(snag) => <p class="alert danger">
      if snag.obstacle is :out_of_time { "It won't fit. " } else { "It won't fit yet. " }
      {wont_fit.reason(snag, as_entered, today)}
      if pushes_out { " Nor would {losers}." }
    </p>
    :fits(starts) if not has_several_steps(as_entered) => <p
      class="alert"
      class.success={not pushes_out}
      class.warning={pushes_out}
    >
      "It goes in your slot {words.on_when(starts[0], today)}"
      if pushes_out { ", but then {losers} won't fit." } else { "." }
    </p>
    :fits(starts) => <div class="alert" class.success={not pushes_out} class.warning={pushes_out}>
      <div>
        for position, start in starts key position {
          named = words.step(numbering.unticked_at(position, as_entered))
          <p>"{named} goes in your slot {words.on_when(start, today)}."</p>
        }
        if pushes_out { <p>"But then {losers} won't fit."</p> }
      </div>
    </div>
  }
}

pub view DeclineDialog(card: Card, today: Date, on.close) {
  live decision = calls.deciding_on(card.asked)

  <FormDialog title={card.asked.wish.title} on.close={on.close()}>
    <form
      key={card.asked.id}
      on.submit={
        await Server.deciding.decline(@decision.seen, form)
        on.close()
      }
    >
      <Byline card={card} today={today}/>
      <div>
        <label>
          "Your reply to {card.child}"
          <textarea
            name="reply"
            required
            autofocus
            placeholder="Say why, or what would work instead."
          ></textarea>
        </label>
      </div>
      <FormButtons label="Decline" on.cancel={on.close()}/>
    </form>
  </FormDialog>
}
