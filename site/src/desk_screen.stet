// The parent's first screen: what needs an answer, what won't fit, and what to do next.
import icons { Icon }
import locale
import time { Date }
import ../../src/account
import ../../src/desk { Desk, Misfit }
import ../../src/obstacle { Snag }
import ../../src/overview { Card, PlannedSlot }
import ./decision_dialogs { AcceptDialog, DeclineDialog }
import ./layout { Shell }
import ./note_dialog { NoteDialog }
import ./numbering { has_several_steps }
import ./place_and_length_fields { PlaceIcon }
import ./request_card { Byline, CardText, DoneButton, StepList, TickButton, step_key }
import ./request_menus { AnswerButtons, MisfitMenu, Opened, Purpose, StepMenu, WaitingMenu }
import ./slot_dialogs { NewSlotDialog }
import ./slot_summary { SlotSummary }
import ./sooner_dialog { SoonerDialog }
import ./wont_fit
import ./words

view DeskScreen() at "/desk" in Shell {
  live me = await Server.account.me()
  live desk = await Server.desk.get()
  live today = @desk.today

  // A card starts over when it moves to another list, so the screen holds its dialog.
  var opened: Opened? = none
  live opened_card = find_card(@desk, @opened?.id)

  // Otherwise the dialog would come back if its request were reopened.
  task forget_closed_request {
    run while @opened is not none and @opened_card is none

    @opened = none
  }

  <title>
    if @desk.waiting.is_empty() { "Desk" } else { "({@desk.waiting.size}) Desk" }
  </title>
  <header>
    <hgroup>
      <h1>"Hello, {@me.name}"</h1>
      <p>"{locale.date(@today, :full)}. " <span class="tally">{tally(@desk)}</span></p>
    </hgroup>
  </header>
  if not @desk.has_children {
    <p class="alert">
      <span>
        "Start by "
        <a href="/family">"adding your children"</a>
        ", so that they can sign in and ask."
      </span>
    </p>
  }
  if not @desk.has_slots {
    <p class="alert">
      <span>
        "You have no free time coming up. "
        <a href="/week">"Enter this week's slots"</a>
        ", even if they're short."
      </span>
    </p>
  }
  <div class="desk">
    <div class="stack">
      if not @desk.misfits.is_empty() {
        <h2>"Won't fit"</h2>
        <ul class="cards misfits">
          for misfit in @desk.misfits key misfit.card.asked.id {
            <MisfitCard misfit={misfit} today={@today} opened={edit @opened}/>
          }
        </ul>
      }
      <h2>"Waiting for you"</h2>
      if @desk.waiting.is_empty() { <p class="empty">"Nobody is waiting for an answer."</p> }
      <ul class="cards waiting">
        for card in @desk.waiting key card.asked.id {
          <WaitingCard card={card} today={@today} opened={edit @opened}/>
        }
      </ul>
    </div>
    <div class="stack">
      <h2>"Coming up"</h2>
      if @desk.coming.is_empty() {
        <p class="empty">"What you accept shows up here, in the last slot before it's due."</p>
      }
      <ul class="cards coming">
        for slot in @desk.coming key slot.own.id {
          <SlotChecklist slot={slot} today={@today} opened={edit @opened}/>
        }
      </ul>
    </div>
  </div>
  if @opened is some(opened) and @opened_card is some(card) {
    snag = @desk.misfits.first_where(misfit => misfit.card.asked.id == opened.id)?.snag
    <CardDialog
      purpose={opened.purpose}
      card={card}
      snag={snag}
      today={@today}
      on.close={@opened = none}
    />
  }
}

fn find_card(desk: Desk, id: Str?) -> Card? {
  wanted = try id
  accepted = desk.misfits.map(misfit => misfit.card)
    + desk.coming.flat_map(slot => slot.steps.map(it => it.card))
  (desk.waiting + accepted).first_where(card => card.asked.id == wanted)
}

view CardDialog(purpose: Purpose, card: Card, snag: Snag?, today: Date, on.close) {
  match purpose {
    :noting => <NoteDialog card={card} on.close={on.close()}/>
    :accepting => <AcceptDialog card={card} today={today} on.close={on.close()}/>
    :declining => <DeclineDialog card={card} today={today} on.close={on.close()}/>
    :choosing(step_id) => <SoonerDialog
      card={card}
      step_id={step_id}
      today={today}
      on.close={on.close()}
    />
    :adding_slot => <SlotForStep card={card} snag={snag} today={today} on.close={on.close()}/>
  }
}

// The slot starts out right for the step that it would help. That's settled as the dialog opens,
// since the request may move meanwhile.
view SlotForStep(card: Card, snag: Snag?, today: Date, on.close) {
  var day = likely_day(card.asked.wish.day, snag, today)
  var step = card.asked.to_do.get(snag?.position else 0)

  <NewSlotDialog day={@day} to_fit={@step} on.close={on.close()}>
    <Byline card={card} today={today}/>
  </NewSlotDialog>
}

fn likely_day(due: Date, snag: Snag?, today: Date) -> Date {
  last = snag?.ends_by?.day else due.plus_days(-1) else today
  first = if snag?.obstacle is some(:needs_later_slot(new_from)) { new_from.day } else { today }
  [last, first, today, snag?.wait_ends?.day else today].max() else never
}

fn tally(desk: Desk) -> Text {
  planned = desk.coming.sum(slot => slot.steps.size)
  if desk.waiting.size + planned + desk.misfits.size == 0 { return "Your desk is clear." }
  "{desk.waiting.size} waiting, {planned} planned, {desk.misfits.size} won't fit."
}

view WaitingCard(card: Card, today: Date, edit opened: Opened?) {
  <li class="sticky-note stack">
    <CardText card={card} today={today}/>
    if card.answered_for is some(was_due) {
      <p class="remark">
        <Icon name={icons.history}/>
        answer = if card.asked.to_do.is_empty() { "declined" } else { "accepted" }
        if was_due == words.deadline(card.asked.wish) {
          "Changed since you {answer} it."
        } else {
          "Moved since you {answer} it. It was due {words.on_when(was_due, today)}."
        }
      </p>
    }
    <div class="row">
      <AnswerButtons card={card} opened={edit @opened}/>
      <WaitingMenu card={card} opened={edit @opened}/>
    </div>
  </li>
}

view MisfitCard(misfit: Misfit, today: Date, edit opened: Opened?) {
  live card = misfit.card

  <li class="card stack misfit">
    <CardText
      card={@card}
      today={today}
      position={if has_several_steps(@card.asked) { none } else { 0 }}
    />
    if has_several_steps(@card.asked) { <StepList asked={@card.asked} marks={@card.marks}/> }
    <p class="remark"><Icon name={icons.triangle_alert}/>{wont_fit.remark(misfit, today)}</p>
    <div class="row">
      if not @card.is_past_due and not wont_fit.is_out_of_time(misfit) {
        <button
          aria-label="Add a slot for {@card.asked.wish.title}"
          on.click={@opened = Opened { id: @card.asked.id, purpose: :adding_slot }}
        >
          "Add a slot…"
        </button>
      }
      <DoneButton asked={@card.asked} class="ghost">
        if has_several_steps(@card.asked) { "All done" } else { "Done" }
      </DoneButton>
      <MisfitMenu card={@card} opened={edit @opened}/>
    </div>
  </li>
}

view SlotChecklist(slot: PlannedSlot, today: Date, edit opened: Opened?) {
  live free_time = slot.own.free_time

  <li class="card checklist place-{@free_time.place.name}">
    <div class="slot-heading">
      <PlaceIcon place={@free_time.place}/>
      <SlotSummary
        free_time={@free_time}
        ends={slot.ends}
        minutes_spare={slot.minutes_spare}
        today={today}
      />
      if slot.phase is :under_way { <span class="badge primary">"Now"</span> }
    </div>
    <ul>
      for planned in slot.steps key step_key(planned) {
        card = planned.card
        <li>
          <TickButton asked={card.asked} position={planned.position}/>
          <CardText card={card} today={today} position={planned.position}/>
          <StepMenu planned={planned} is_coming={slot.phase is :coming} opened={edit @opened}/>
        </li>
      }
    </ul>
  </li>
}
