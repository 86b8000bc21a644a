// How the screens word days, times, lengths and obstacles.
import locale
import time { Date, TimeOfDay }
import ../../share/effort { Place }
import ../../share/when { When }
import ../../src/asking { Wish }
import ../../src/obstacle { Obstacle }

// A weekday alone only names one of the next six days, so it can't be taken for another week's.
pub fn day(date: Date, today: Date) -> Text {
  match time.days_between(today, date) {
    -1 => "yesterday"
    0 => "today"
    1 => "tomorrow"
    2..=6 => locale.date(date, :weekday)
    else => "{locale.date(date, :short_weekday)}, {locale.date(date, :month_and_day)}"
  }
}

pub fn when(moment: When, today: Date) -> Text {
  "{day(moment.day, today)} at {locale.time(moment.time)}"
}

// As in "on Friday at 8:00 AM", but "tomorrow at 8:00 AM".
pub fn on_when(moment: When, today: Date) -> Text {
  is_near = time.days_between(today, moment.day).abs() <= 1
  "{if is_near { "" } else { "on " }}{when(moment, today)}"
}

pub fn deadline(wish: Wish) -> When { When { day: wish.day, time: wish.time } }

pub fn span(from: TimeOfDay, to: TimeOfDay) -> Text { "{locale.time(from)} – {locale.time(to)}" }

pub fn length(minutes: Int) -> Text {
  match (minutes / 60, minutes % 60) {
    (0, rest) => "{rest} min"
    (hours, 0) => "{hours} h"
    (hours, rest) => "{hours} h {rest} min"
  }
}

pub fn spare(minutes: Int) -> Text {
  if minutes == 0 { "Full" } else { "{length(minutes)} spare" }
}

pub fn titles(names: [Text]) -> Text { locale.list(names.map(name => "“{name}”")) }

pub fn obstacle(reason: Obstacle, place: Place) -> Text {
  match reason {
    :past_due => "Its deadline has passed."
    :missed => "Its slot has gone by. Did you get to it?"
    :no_slot => "You have no slot {place.label} that ends before it's due."
    :too_short(longest) =>
      "Your longest slot {place.label} before it's due has only {length(longest)}."
    :full(0) => "Your slots {place.label} before it's due are full."
    :full(most) => "Your slots {place.label} before it's due have at most {length(most)} spare."
  }
}

pub fn capitalized(text: Str) -> Text {
  first = text.first_bytes(1)
  "{first.upper_ascii()}{text.strip_prefix(first) else ""}"
}
