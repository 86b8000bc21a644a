// The parent's week, from Monday to Sunday.
import time { Date }
import server/backend { Now, User }
import ./access
import ./overview { Overview, PlannedSlot }
import ./state { State }

pub data Week { today: Date, monday: Date, slots: List<PlannedSlot>, has_slots_before: Bool }

// Gives the week that `day` is in, or else this week.
export query get(user: User, db: State, now: Now, day: Date?) -> Week {
  parent = access.parent(db, user)
  overview = Overview(db, parent, now)
  clock = overview.clock
  monday = (day else clock.today()).monday()
  Week {
    today: clock.today(),
    monday,
    slots: parent.slots_in_week(db, clock, monday).map(saved => overview.planned(saved)),
    has_slots_before: monday.plus_days(-7) is some(before)
      and not parent.slots_in_week(db, clock, before).is_empty(),
  }
}
