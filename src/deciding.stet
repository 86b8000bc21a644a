// What the parent does with a request: accepting it, declining it, and ticking it off.
import calls { Seen }
import server/backend { Now, User }
import ../share/effort { Effort }
import ./access { Filed }
import ./asking { Wish }
import ./family_clock { FamilyClock }
import ./request { Request, Status }
import ./planning
import ./state { State }

pub type Reply = request.Reply

// A request as the parent saw it. Their screen may be out of date, so the page passes this back in
// place of an id. Nothing is decided if the child has moved the deadline since.
pub data Asked { key id: Text, wish: Wish, status: Status }

pub fn asked(filed: Filed, clock: FamilyClock) -> Asked {
  Asked {
    id: filed.id,
    wish: asking.wish_of(filed.request.need, clock),
    status: filed.request.status,
  }
}

// This also gives a new place or length to a request that has been accepted already.
export mutation accept(user: User, edit db: State, now: Now, seen: Seen<Asked>, effort: Effort) {
  decide(edit db, user, now, seen, saved => saved.accept(effort, now))
}

export mutation decline(user: User, edit db: State, now: Now, seen: Seen<Asked>, reply: Reply) {
  decide(edit db, user, now, seen, saved => saved.decline(reply, now))
}

export mutation finish(user: User, edit db: State, now: Now, seen: Seen<Asked>) {
  decide(edit db, user, now, seen, saved => saved.finish(now))
}

// Undoes `decline` or `finish`.
export mutation reopen(user: User, edit db: State, now: Now, id: Text) {
  parent = access.parent(db, user)
  var filed = parent.request(db, id)
  filed.request.reopen(now)
  under_way = planning.work_under_way(db, parent.id, now)
  parent.save(edit db, filed)
  planning.replan(edit db, parent.id, under_way, now)
}

fn decide(
  edit db: State,
  user: User,
  now: Moment,
  seen: Seen<Asked>,
  change: fn(edit Request) fails calls.CallError,
) {
  parent = access.parent(db, user)
  var filed = parent.request(db, seen.value.id)
  if filed.request.is_open() {
    seen.check_unchanged(asked(filed, access.clock(db, parent.id, now)))
  }

  change(edit filed.request)
  under_way = planning.work_under_way(db, parent.id, now)
  parent.save(edit db, filed)
  planning.replan(edit db, parent.id, under_way, now)
}
