// A request as the parent sees it, with what they can do about it.
import calls { Seen }
import icons { Icon }
import time { Date }
import widgets/menus
import widgets/toasts
import ../../src/deciding { Asked }
import ../../src/overview { Card }
import ./words

pub fn has_steps(asked: Asked) -> Bool { asked.ticked.size + asked.to_do.size > 1 }

pub view Byline(card: Card, today: Date) {
  <p class="byline">
    <span class="child-name child-{card.color}">{card.child}</span>
    <span class.danger={card.is_past_due}>
      if card.is_past_due { " needed it by " } else { " needs it by " }
      {words.when(words.deadline(card.asked.wish), today)}
    </span>
  </p>
}

pub view CardText(card: Card, today: Date) {
  live wish = card.asked.wish

  <div class="card-text">
    <h3>
      {@wish.title}
      if card.asked.status is :accepted {
        " " <small>{words.length(card.asked.to_do.sum(step => step.minutes))}</small>
      }
    </h3>
    <Byline card={card} today={today}/>
    if not @wish.details.is_blank() { <p class="details">{@wish.details}</p> }
    <PrivateNote note={card.note}/>
  </div>
}

pub view PrivateNote(note: Str) {
  if note.is_empty() { return }
  <p class="note details">
    <Icon name={icons.lock}/><span class="sr-only">"Private note: "</span>{note}
  </p>
}

// This is at the top of the file so that Undo outlasts the card, which goes as soon as it's done.
action finish(seen: Seen<Asked>) {
  overlap if running

  await Server.deciding.finish(seen)
  if await toasts.show_with_button("“{seen.value.wish.title}” is done.", "Undo", kind: :success) {
    await Server.deciding.reopen(seen.value.id)
  }
}

pub view DoneButton(asked: Asked, children: view(), ...button) {
  live decision = calls.deciding_on(asked)

  <button aria-label="Mark {asked.wish.title} as done" on.click={finish(@decision.seen)} ...>
    children()
  </button>
}

pub type Purpose = accepting | declining | noting | adding_slot

// Which dialog is open, and for which request.
pub data Opened { id: Text, purpose: Purpose }

// A waiting request has its answers as buttons. Once it's accepted, they move into a menu.
pub view Answers(card: Card, edit opened: Opened?) {
  live title = card.asked.wish.title

  fn open(purpose: Purpose) { @opened = Opened { id: card.asked.id, purpose } }

  if card.asked.status is :waiting {
    if not card.is_past_due {
      <button class="primary" aria-label="Accept {@title}" on.click={open(:accepting)}>
        "Accept…"
      </button>
    }
    <button aria-label="Decline {@title}" on.click={open(:declining)}>"Decline…"</button>
    <DoneButton asked={card.asked} class="ghost">"Done"</DoneButton>
  }
  <menus.Menu class="ghost icon end" aria-label="More for {@title}">
    view label() { <Icon name={icons.ellipsis}/> }
    <menus.MenuItem on.click={open(:noting)}>"Private note"</menus.MenuItem>
    if card.asked.status is not :waiting {
      if not card.is_past_due {
        <menus.MenuItem on.click={open(:accepting)}>
          if has_steps(card.asked) { "Change the steps" } else { "Change the place or length" }
        </menus.MenuItem>
      }
      <menus.MenuItem on.click={open(:declining)}>"Decline after all"</menus.MenuItem>
    }
  </menus.Menu>
}
