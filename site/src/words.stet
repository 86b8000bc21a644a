// How the screens word days, times and lengths.
import locale
import time { Date }
import ../../share/when { When }

// A weekday alone only names one of the next six days, so it can't be taken for another week's.
pub fn day(date: Date, today: Date) -> Text {
  match time.days_between(today, date) {
    -1 => "yesterday"
    0 => "today"
    1 => "tomorrow"
    2..=6 => locale.date(date, :weekday)
    else => "{locale.date(date, :short_weekday)}, {locale.date(date, :month_and_day)}"
  }
}

pub fn when(moment: When, today: Date) -> Text {
  "{day(moment.day, today)} at {locale.time(moment.time)}"
}

pub fn capitalized(text: Str) -> Text {
  first = text.first_bytes(1)
  "{first.upper_ascii()}{text.strip_prefix(first) else ""}"
}
