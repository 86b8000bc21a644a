// The dialogs in which the parent accepts a request or declines it.
import calls
import editing { Draft }
import time { Date }
import ../../share/step { Step }
import ../../src/deciding
import ../../src/desk
import ../../src/overview { Card }
import ./effort_fields { MinutesField, PlaceField }
import ./form_dialog { FormButtons, FormDialog }
import ./request_card { Byline }
import ./words

pub view AcceptDialog(card: Card, today: Date, on.close) {
  live decision = calls.deciding_on(card.asked)
  var draft = Draft<Step>.blank().preset((edit step) => {
    if card.asked.to_do.first() is some(last) { step.set(last) } else { step.id.set(0) }
  })

  fn accept(step: Step) { await Server.deciding.accept(@decision.seen, [step]) }

  <FormDialog title={card.asked.wish.title} on.close={on.close()}>
    <form
      edits={edit @draft}
      key={card.asked.id}
      on.submit={
        await accept(form)
        on.close()
      }
    >
      <Byline card={card} today={today}/>
      if not card.asked.wish.details.is_blank() { <p class="details">{card.asked.wish.details}</p> }
      <PlaceField legend="Where will you do it?" place={edit @draft.place}/>
      <MinutesField minutes={edit @draft.minutes} usual={[5, 10, 15, 30, 45, 60]}/>
      <div class="outlook" role="status">
        if @draft.value() is some(step) {
          <Outlook id={card.asked.id} step={step} today={today}/>
        } else {
          <p class="alert">"Choose a place and a length to see where it would go."</p>
        }
      </div>
      <FormButtons
        label={if card.asked.status is :waiting { "Accept" } else { "Save" }}
        on.cancel={on.close()}
      />
    </form>
  </FormDialog>
}

view Outlook(id: Text, step: Step, today: Date) {
  live found = Server.desk.outlook(id, [step])

  outlook = @found else return

  match outlook.verdict {
    :left_out(snag) => <p class="alert danger">
      "It won't fit yet. {words.snag(snag, [], [step], today)}"
    </p>
    :fits(starts) => {
      slot = "It goes in your slot {words.on_when(starts[0], today)}"
      if outlook.pushed_out.is_empty() {
        <p class="alert success">"{slot}."</p>
      } else {
        <p class="alert warning">
          "{slot}, but then {words.titles(outlook.pushed_out)} won't fit."
        </p>
      }
    }
  }
}

pub view DeclineDialog(card: Card, today: Date, on.close) {
  live decision = calls.deciding_on(card.asked)

  <FormDialog title={card.asked.wish.title} on.close={on.close()}>
    <form
      key={card.asked.id}
      on.submit={
        await Server.deciding.decline(@decision.seen, form)
        on.close()
      }
    >
      <Byline card={card} today={today}/>
      <div>
        <label>
          "Your reply to {card.child}"
          <textarea
            name="reply"
            required
            autofocus
            placeholder="Say why, or what would work instead."
          ></textarea>
        </label>
      </div>
      <FormButtons label="Decline" on.cancel={on.close()}/>
    </form>
  </FormDialog>
}
