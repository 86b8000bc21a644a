// How the desk and the accept dialog say why a request won't fit.
import time { Date }
import ../../src/deciding { Asked }
import ../../src/desk { Misfit }
import ../../src/obstacle { Snag }
import ./numbering { NumberedStep, has_several_steps }
import ./words

// What the desk says on a request's card.
pub fn remark(misfit: Misfit, today: Date) -> Text {
  asked = misfit.card.asked

  // There's no snag between a slot's end and the plan's being made again, if it will then fit.
  why = misfit.snag.map(snag => reason(snag, asked, today))
  if not misfit.is_missed { return why else "It's being planned again." }

  // The parent may have done it and only forgotten to tick it, so that's asked first. The reason
  // follows only if it adds something: which step needs a slot, or why none can be added.
  gone_by = "Its slot has gone by. Did you get to it?"
  adds_something = has_several_steps(asked) or is_out_of_time(misfit)
  if adds_something and why is some(said) { "{gone_by} {said}" } else { gone_by }
}

pub fn is_out_of_time(misfit: Misfit) -> Bool { misfit.snag?.obstacle is some(:out_of_time) }

// Says why a step won't fit, and which it is if there are several.
pub fn reason(snag: Snag, asked: Asked, today: Date) -> Text {
  stuck = numbering.unticked_at(snag.position, asked)
  why = match snag.obstacle {
    :past_due => return "Its deadline has passed."
    :out_of_time => return "There isn't enough time left before it's due."
    :needs_later_slot(_) => return needs_later_slot(stuck, snag, today)
    :no_suitable_slot => no_suitable_slot(stuck, snag)
    :too_short(longest) =>
      "Your longest slot {where_and_when(stuck, snag)} has only {words.length(longest)}."
    :full(0) => "Your slots {where_and_when(stuck, snag)} are full."
    :full(most) =>
      "Your slots {where_and_when(stuck, snag)} have at most {words.length(most)} spare."
  }

  if not has_several_steps(asked) { return why }
  "{words.step(stuck)} has no slot. {why}{when_wait_is_over(snag, today)}"
}

fn needs_later_slot(stuck: NumberedStep, snag: Snag, today: Date) -> Text {
  needs = "needs a later slot {stuck.step.place.label} that ends {before_what(stuck)}"
  earlier = if snag.position == 1 { "step" } else { "steps" }
  wait = when_wait_is_over(snag, today)
  "{words.step(stuck)} {needs}, to leave time for the {earlier} before it.{wait}"
}

fn no_suitable_slot(stuck: NumberedStep, snag: Snag) -> Text {
  starts = if snag.wait_ends is none { "" } else { "starts after the wait and " }
  "You have no slot {stuck.step.place.label} that {starts}ends {before_what(stuck)}."
}

// As in "at home after the wait and before it's due".
fn where_and_when(stuck: NumberedStep, snag: Snag) -> Text {
  after = if snag.wait_ends is none { "" } else { "after the wait and " }
  "{stuck.step.place.label} {after}{before_what(stuck)}"
}

fn before_what(stuck: NumberedStep) -> Text {
  match (stuck.is_last(), stuck.step.wait_hours) {
    (true, 0) => "before it's due"
    (true, hours) => "more than {hours} h before it's due"
    (false, 0) => "before the next step"
    (false, hours) => "at least {hours} h before the next step"
  }
}

// A sentence to follow another, or nothing if no wait holds the step back.
fn when_wait_is_over(snag: Snag, today: Date) -> Text {
  ends = snag.wait_ends else return ""
  " The wait is over {words.on_when(ends, today)}."
}
