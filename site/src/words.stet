// How the screens word days, times, lengths and steps.
import locale
import time { Date, TimeOfDay }
import ../../share/step { Step }
import ../../share/when { When }
import ../../src/asking { Wish }
import ./numbering { NumberedStep }

// A weekday alone only names one of the next six days, so it can't be taken for another week's.
pub fn day(date: Date, today: Date) -> Text {
  match time.days_between(today, date) {
    -1 => "yesterday"
    0 => "today"
    1 => "tomorrow"
    2..=6 => locale.date(date, :weekday)
    else => "{locale.date(date, :short_weekday)}, {locale.date(date, :month_and_day)}"
  }
}

pub fn when(moment: When, today: Date) -> Text {
  "{day(moment.day, today)} at {locale.time(moment.time)}"
}

// As in "on Friday at 8:00 AM", but "tomorrow at 8:00 AM".
pub fn on_when(moment: When, today: Date) -> Text {
  is_near = time.days_between(today, moment.day).abs() <= 1
  "{if is_near { "" } else { "on " }}{when(moment, today)}"
}

pub fn deadline(wish: Wish) -> When { When { day: wish.day, time: wish.time } }

pub fn span(from: TimeOfDay, to: TimeOfDay) -> Text { "{locale.time(from)} – {locale.time(to)}" }

pub fn length(minutes: Int) -> Text {
  match (minutes / 60, minutes % 60) {
    (0, rest) => "{rest} min"
    (hours, 0) => "{hours} h"
    (hours, rest) => "{hours} h {rest} min"
  }
}

pub fn spare(minutes: Int) -> Text {
  if minutes == 0 { "Full" } else { "{length(minutes)} spare" }
}

pub fn titles(names: [Text]) -> Text { locale.list(names.map(name => "“{name}”")) }

fn step_number(numbered: NumberedStep) -> Text { "{numbered.number} of {numbered.count}" }

// As in "Buy (1 of 2)", or "Step 1 of 2" if it has no name.
pub fn step(numbered: NumberedStep) -> Text {
  (name, number) = (numbered.step.name.trim(), step_number(numbered))
  if name.is_empty() { "Step {number}" } else { "{name} ({number})" }
}

// As in "Glue · 30 min at home, then wait 12 h".
pub fn step_details(step: Step) -> Text {
  name = if step.name.is_blank() { "" } else { "{step.name.trim()} · " }
  "{name}{length(step.minutes)} {step.place.label}{then_wait(step)}"
}

// As in "1. Buy · 20 min near shops".
pub fn listed_step(numbered: NumberedStep) -> Text {
  "{numbered.number}. {step_details(numbered.step)}"
}

pub fn then_wait(step: Step) -> Text {
  if step.wait_hours == 0 { "" } else { ", then wait {step.wait_hours} h" }
}

// As in "Buy · 1 of 2". A request's only step has no number, so this may be empty.
pub fn step_caption(numbered: NumberedStep) -> Text {
  number = if numbered.count > 1 { step_number(numbered) } else { "" }
  [Text(numbered.step.name.trim()), number].filter(part => not part.is_empty()).join(" · ")
}

pub fn capitalized(text: Str) -> Text {
  first = text.first_bytes(1)
  "{first.upper_ascii()}{text.strip_prefix(first) else ""}"
}
