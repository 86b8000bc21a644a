// What a child does: asking for something, changing their request, and withdrawing it.
import calls { Edit, Seen }
import time { Date, TimeOfDay }
import uuid
import server/backend { Now, User }
import ./access
import ./family_clock { FamilyClock }
import ./planning
import ./request { Details, Need, Request }
import ./state { State }

pub type Title = request.Title

// A request as its child writes it, in the family's time.
pub data Wish { title: Title, details: Details = "", day: Date, time: TimeOfDay }

pub data OwnWish { id: Text, wish: Wish }

pub fn wish_of(need: Need, clock: FamilyClock) -> Wish {
  deadline = clock.local(need.deadline)
  Wish { title: need.title, details: need.details, day: deadline.day, time: deadline.time }
}

// Returns the new request's id. That's random, since a counter would tell a child how much their
// siblings had asked for.
export mutation post(user: User, edit db: State, now: Now, wish: Wish) -> Text {
  asker = access.asker(db, user)
  need = need_of(wish, access.clock(db, asker.family_id, now), was_due: none)
  id: Text = "{uuid.v4(Random.bytes(16))}"
  asker.add(edit db, id, Request { need, posted_at: now, changed_at: now })
  id
}

export mutation revise(user: User, edit db: State, now: Now, id: Text, change: Edit<Wish>) -> Wish {
  asker = access.asker(db, user)
  clock = access.clock(db, asker.family_id, now)
  var saved = asker.request(db, id)
  before = wish_of(saved.need, clock)
  wish = change.over(before)
  need = if wish == before {
    copy saved.need
  } else {
    need_of(wish, clock, was_due: saved.need.deadline)
  }

  if need == saved.need { return before }

  saved.revise(need, now)
  under_way = planning.work_under_way(db, asker.family_id, now)
  asker.save(edit db, id, saved)
  planning.replan(edit db, asker.family_id, under_way, now)
  wish_of(saved.need, clock)
}

export mutation withdraw(user: User, edit db: State, now: Now, seen: Seen<OwnWish>) {
  (asker, id) = (access.asker(db, user), seen.value.id)
  var saved = asker.request(db, id)
  seen.check_unchanged(OwnWish {
    id,
    wish: wish_of(saved.need, access.clock(db, asker.family_id, now)),
  })

  saved.withdraw(now)
  under_way = planning.work_under_way(db, asker.family_id, now)
  asker.save(edit db, id, saved)
  planning.replan(edit db, asker.family_id, under_way, now)
}

fn need_of(wish: Wish, clock: FamilyClock, was_due: Moment?) -> Need {
  deadline = clock.moment(wish.day, wish.time, was: was_due)
  if deadline <= clock.now {
    fail calls.invalid("That time has already passed. Pick a later one.", field: "day")
  }

  if not clock.is_within_a_year(deadline) {
    fail calls.invalid("Pick a day within the next year.", field: "day")
  }

  Need { title: wish.title, details: wish.details, deadline }
}
