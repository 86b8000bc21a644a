// A request as the parent sees it, with the buttons that tick it off.
import calls { Seen }
import icons { Icon }
import time { Date }
import widgets/toasts
import ../../src/choice { Mark }
import ../../src/deciding { Asked }
import ../../src/overview { Card, PlannedStep }
import ./numbering { has_several_steps }
import ./words

pub fn step_key(planned: PlannedStep) -> (Text, Int) {
  (planned.card.asked.id, planned.card.asked.to_do[planned.position].id)
}

pub view Byline(card: Card, today: Date) {
  <p class="byline">
    <span class="child-name child-{card.color}">{card.child}</span>
    <span class.danger={card.is_past_due}>
      if card.is_past_due { " needed it by " } else { " needs it by " }
      {words.when(words.deadline(card.asked.wish), today)}
    </span>
  </p>
}

// With a `position`, it's about that step, and otherwise about the whole request.
pub view CardText(card: Card, today: Date, position: Int? = none) {
  live wish = card.asked.wish
  live numbered = position.map(at => numbering.unticked_at(at, card.asked))

  <div class="card-text">
    <h3>
      {@wish.title}
      if card.asked.status is :accepted {
        " "
        <small>
          match @numbered?.step {
            some(step) => "{words.length(step.minutes)}{words.then_wait(step)}"
            none => "{words.length(card.asked.to_do.sum(it => it.minutes))}"
          }
        </small>
      }
    </h3>
    if @numbered is some(numbered) {
      caption = words.step_caption(numbered)
      if not caption.is_empty() { <p class="step-caption">{caption}</p> }
    }
    <Byline card={card} today={today}/>
    if not @wish.details.is_blank() { <p class="details">{@wish.details}</p> }
    <PrivateNote note={card.note}/>
    if position is some(at) { <MarkBadge mark={card.marks[at]}/> }
  </div>
}

pub view MarkBadge(mark: Mark?) {
  match mark {
    some(:chosen) => <span class="badge mark"><Icon name={icons.pin}/>"Your choice"</span>
    some(:moved) => <span class="badge warning mark">
      <Icon name={icons.pin_off}/>"Moved from your choice"
    </span>
    none => {}
  }
}

pub view PrivateNote(note: Str) {
  if note.is_empty() { return }
  <p class="note details">
    <Icon name={icons.lock}/><span class="sr-only">"Private note: "</span>{note}
  </p>
}

// This is at the top of the file so that Undo outlasts the card, which goes as soon as it's done.
pub action finish(seen: Seen<Asked>) {
  overlap if running

  await Server.deciding.finish(seen)
  await offer_to_reopen(seen.value)
}

fn offer_to_reopen(asked: Asked) {
  if await toasts.show_with_button("“{asked.wish.title}” is done.", "Undo", kind: :success) {
    await Server.deciding.reopen(asked.id)
  }
}

pub view DoneButton(asked: Asked, children: view(), ...button) {
  live decision = calls.deciding_on(asked)

  <button aria-label="Mark {asked.wish.title} as done" on.click={finish(@decision.seen)} ...>
    children()
  </button>
}

action tick(seen: Seen<Asked>) {
  overlap if running

  asked = seen.value
  step_id = asked.to_do[0].id
  await Server.deciding.tick(seen, step_id)
  if asked.to_do.size == 1 { return await offer_to_reopen(asked) }
  said = "{words.step(numbering.unticked_at(0, asked))} of “{asked.wish.title}” is ticked."
  if await toasts.show_with_button(said, "Undo", kind: :success) {
    await Server.deciding.untick(asked.id, step_id)
  }
}

// Steps are ticked in order, so only the first one's button works.
pub view TickButton(asked: Asked, position: Int) {
  live decision = calls.deciding_on(asked)
  live title = asked.wish.title

  <button
    class="icon tick"
    aria-label={
      if has_several_steps(asked) {
        "Tick {words.step(numbering.unticked_at(position, asked))} of {@title}"
      } else {
        "Mark {@title} as done"
      }
    }
    data-tip={if position == 0 { "Mark as done" }}
    disabled={position > 0}
    on.click={tick(@decision.seen)}
  >
    <Icon name={icons.check}/>
  </button>
}

// All of a request's steps, for one that isn't in the slots.
pub view StepList(asked: Asked, marks: List<Mark?>) {
  <ol class="step-list">
    for numbered in numbering.ticked(asked) key numbered.step.id {
      <li>
        <span class="ticked">
          <Icon name={icons.check}/><span class="sr-only">"Ticked: "</span>
        </span>
        <span>{words.listed_step(numbered)}</span>
      </li>
    }
    for position, step in asked.to_do key step.id {
      <li>
        <TickButton asked={asked} position={position}/>
        <span>
          {words.listed_step(numbering.unticked_at(position, asked))} " "
          <MarkBadge mark={marks[position]}/>
        </span>
      </li>
    }
  </ol>
}
