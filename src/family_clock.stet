// Converts between saved Moments and the times that a family reads and types.
import time { Date, TimeOfDay }
import tzdata
import zone { LocalTime, Zone }
import ../share/when { When }

pub type FamilyClock { zone: Zone, pub readonly now: Moment }

pub fn FamilyClock.new(time_zone: Str, now: Moment) -> FamilyClock {
  FamilyClock { zone: tzdata.load(time_zone) else panic("a zone is checked when it's saved"), now }
}

pub fn FamilyClock.local(self, moment: Moment) -> When {
  wall = @zone.to_local(moment)
  When { day: wall.date, time: wall.time }
}

pub fn FamilyClock.today(self) -> Date { @local(@now).day }

pub fn FamilyClock.start_of(self, day: Date) -> Moment { @zone.start_of_day(day) }

// Seconds are dropped. When the clocks change, a time that they repeat is taken the first time, and
// one that they skip moves forward. `was` is the saved time that this one replaces, if there is
// one.
pub fn FamilyClock.moment(self, day: Date, of_day: TimeOfDay, was: Moment?) -> Moment {
  // A time that's saved again just as it was shown doesn't move.
  claim if was is some(saved) and @local(saved).day == day and @local(saved).time == of_day {
    result == saved
  }

  if was is some(saved) and @local(saved) == (When { day, time: of_day }) { return saved }
  match @zone.to_moment(LocalTime { date: day, time: TimeOfDay { ..of_day, second: 0, ms: 0 } }) {
    :unique(moment) | :ambiguous(moment, _) | :skipped(_, moment) => moment
  }
}

// The first time that, if it's typed, isn't before this moment. That's later than the clock shows
// only while the clocks repeat themselves.
pub fn FamilyClock.first_to_type(self, moment: Moment) -> When {
  var next = moment.round_up(1m)
  loop {
    shown = @local(next)
    if @moment(shown.day, shown.time, was: none) >= moment { return shown }
    next += 1m
  }
}

// A date that's further off than this is most likely a slip in the year.
pub fn FamilyClock.is_within_a_year(self, moment: Moment) -> Bool { moment - @now <= 24h * 366 }
