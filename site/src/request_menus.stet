// What the parent can do with a request on the desk. Each of its three kinds of card has a menu.
import calls
import icons { Icon }
import widgets/menus
import ../../src/choosing
import ../../src/deciding { Asked }
import ../../src/overview { Card, PlannedStep }
import ./numbering { has_several_steps }
import ./request_card { DoneButton }
import ./words

pub type Purpose = accepting | declining | noting | adding_slot | choosing(step_id: Int)

// Which dialog is open, and for which request.
pub data Opened { id: Text, purpose: Purpose }

// A waiting request has its answers as buttons. Once it's accepted, they're in its menu.
pub view AnswerButtons(card: Card, edit opened: Opened?) {
  live title = card.asked.wish.title

  fn open(purpose: Purpose) { @opened = Opened { id: card.asked.id, purpose } }

  if not card.is_past_due {
    <button class="primary" aria-label="Accept {@title}" on.click={open(:accepting)}>
      "Accept…"
    </button>
  }
  <button aria-label="Decline {@title}" on.click={open(:declining)}>"Decline…"</button>
  <DoneButton asked={card.asked} class="ghost">"Done"</DoneButton>
}

pub view WaitingMenu(card: Card, edit opened: Opened?) {
  <MoreMenu about={card.asked.wish.title}>
    <NoteAndUntickItems asked={card.asked} opened={edit @opened}/>
  </MoreMenu>
}

pub view MisfitMenu(card: Card, edit opened: Opened?) {
  <MoreMenu about={card.asked.wish.title}>
    if card.marks.any(mark => mark is not none) {
      <LeaveToAppItem id={card.asked.id} step_id={none}/>
    }
    <NoteAndUntickItems asked={card.asked} opened={edit @opened}/>
    <ChangeAnswerItems card={card} opened={edit @opened}/>
  </MoreMenu>
}

// For a step that's in a slot. It `is_coming` if that hasn't begun.
pub view StepMenu(planned: PlannedStep, is_coming: Bool, edit opened: Opened?) {
  live asked = planned.card.asked
  live decision = calls.deciding_on(@asked)
  live numbered = numbering.unticked_at(planned.position, @asked)
  live which = if has_several_steps(@asked) { ", {words.step(@numbered)}" } else { "" }

  <MoreMenu about="{@asked.wish.title}{@which}">
    if is_coming {
      <menus.MenuItem
        on.click={@opened = Opened { id: @asked.id, purpose: :choosing(@numbered.step.id) }}
      >
        "Do it sooner…"
      </menus.MenuItem>
    }
    if planned.card.marks[planned.position] is not none {
      <LeaveToAppItem id={@asked.id} step_id={@numbered.step.id}/>
    }
    <NoteAndUntickItems asked={@asked} opened={edit @opened}/>
    if @asked.to_do.size > 1 {
      <menus.MenuItem on.click={request_card.finish(@decision.seen)}>
        "Mark it all as done"
      </menus.MenuItem>
    }
    <ChangeAnswerItems card={planned.card} opened={edit @opened}/>
  </MoreMenu>
}

// ## What the menus share

view MoreMenu(about: Str, children: view()) {
  <menus.Menu class="ghost icon end" aria-label="More for {about}">
    view label() { <Icon name={icons.ellipsis}/> }
    children()
  </menus.Menu>
}

// With no `step_id`, it clears all of the request's choices and marks.
view LeaveToAppItem(id: Str, step_id: Int?) {
  <menus.MenuItem on.click={await Server.choosing.leave_to_app(id, step_id)}>
    "Leave it to the app"
  </menus.MenuItem>
}

view NoteAndUntickItems(asked: Asked, edit opened: Opened?) {
  <menus.MenuItem on.click={@opened = Opened { id: asked.id, purpose: :noting }}>
    "Private note"
  </menus.MenuItem>
  if numbering.ticked(asked).last() is some(latest) {
    <menus.MenuItem on.click={await Server.deciding.untick(asked.id, latest.step.id)}>
      "Untick {words.step(latest)}"
    </menus.MenuItem>
  }
}

view ChangeAnswerItems(card: Card, edit opened: Opened?) {
  fn open(purpose: Purpose) { @opened = Opened { id: card.asked.id, purpose } }

  if not card.is_past_due {
    <menus.MenuItem on.click={open(:accepting)}>
      if has_several_steps(card.asked) { "Change the steps" } else { "Change the place or length" }
    </menus.MenuItem>
  }
  <menus.MenuItem on.click={open(:declining)}>"Decline after all"</menus.MenuItem>
}
