// The parent's week, a day at a time.
import time { Date }
import server/backend { Now, User }
import ./access
import ./slots { OwnSlot }
import ./state { State }

pub data Week { today: Date, monday: Date, slots: List<OwnSlot> }

// Gives the week that `day` is in, or else this week.
export query get(user: User, db: State, now: Now, day: Date?) -> Week {
  parent = access.parent(db, user)
  clock = access.clock(db, parent.id, now)
  monday = (day else clock.today()).monday()
  Week {
    today: clock.today(),
    monday,
    slots: parent.slots_in_week(db, clock, monday)
      .map(saved => OwnSlot { id: saved.id, free_time: slots.free_time_of(saved.slot, clock) }),
  }
}
