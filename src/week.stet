// The parent's week, from Monday to Sunday.
import time { Date }
import server/backend { Now, User }
import ../share/when { When }
import ./access
import ./overview { Card, Overview, PlannedSlot }
import ./state { State }

// An open request, and when the slot starts for each of its steps that has one.
pub data Deadline { card: Card, slot_starts: List<When> }

// `deadlines` has each request that's due this week, or is planned for this week or before and due
// after it.
pub data Week {
  today: Date,
  monday: Date,
  slots: List<PlannedSlot>,
  has_slots_before: Bool,
  deadlines: List<Deadline>,
}

// Gives the week that `day` is in, or else this week.
export query get(user: User, db: State, now: Now, day: Date?) -> Week {
  parent = access.parent(db, user)
  overview = Overview(db, parent, now)
  clock = overview.clock
  monday = (day else clock.today()).monday()
  Week {
    today: clock.today(),
    monday,
    deadlines: overview.cards
      .map(card => deadline_of(card, overview))
      .filter(it => it.touches(monday)),
    slots: parent.slots_in_week(db, clock, monday).map(saved => overview.planned(saved)),
    has_slots_before: monday.plus_days(-7) is some(before)
      and not parent.slots_in_week(db, clock, before).is_empty(),
  }
}

fn deadline_of(card: Card, overview: Overview) -> Deadline {
  slots = overview.schedule.slots_of(card.asked.id)
  Deadline { card, slot_starts: slots.map(slot => overview.clock.local(slot.starts)) }
}

fn Deadline.touches(self, monday: Date) -> Bool {
  due = @card.asked.wish.day
  (@slot_starts.first()?.day else due).monday() <= monday <= due
}
