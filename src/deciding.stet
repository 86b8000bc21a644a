// What the parent does with a request: accepting it, declining it, and ticking it off.
import calls { Seen }
import server/backend { Now, User }
import ../share/step { Step, Steps }
import ./access { Filed }
import ./asking { Wish }
import ./family_clock { FamilyClock }
import ./request { Request, Status }
import ./planning
import ./state { State }

pub type Reply = request.Reply

// A request as the parent saw it. Their screen may be out of date, so the page passes this back in
// place of an id. Nothing is decided if the child has moved the deadline since.
pub data Asked {
  key id: Text,
  wish: Wish,
  status: Status,
  ticked: List<Step> = [],
  to_do: List<Step> = [],
}

pub fn asked(filed: Filed, clock: FamilyClock) -> Asked {
  Asked {
    id: filed.id,
    wish: asking.wish_of(filed.request.need, clock),
    status: filed.request.status,
    ticked: filed.request.checklist?.ticked.map(it => it.step) else [],
    to_do: filed.request.checklist?.to_do else [],
  }
}

// `to_do` comes after any steps that are ticked. This also changes the steps of a request that has
// been accepted already.
export mutation accept(user: User, edit db: State, now: Now, seen: Seen<Asked>, to_do: Steps) {
  decide(edit db, user, now, seen, saved => saved.accept(to_do, now))
}

export mutation decline(user: User, edit db: State, now: Now, seen: Seen<Asked>, reply: Reply) {
  decide(edit db, user, now, seen, saved => saved.decline(reply, now))
}

export mutation finish(user: User, edit db: State, now: Now, seen: Seen<Asked>) {
  parent = access.parent(db, user)
  to_undo = planning.tick_for(db, parent.id, seen.value.id, now)
  decide(edit db, user, now, seen, saved => saved.finish(now))
  if to_undo is some(tick) { db.ticks.put(parent.id, tick) }
}

// Undoes `decline` or `finish`.
export mutation reopen(user: User, edit db: State, now: Now, id: Text) {
  parent = access.parent(db, user)
  var filed = parent.request(db, id)
  filed.request.reopen(now)
  var under_way = planning.work_under_way(db, parent.id, now)
  parent.save(edit db, filed)

  // The slot goes on as if there had been no tick, so whatever that let in is planned as new.
  if db.ticks.get(parent.id) is some(tick)
      and tick.request_id == id
      and filed.request.status is :accepted
      and not tick.is_slot_over(now) {
    under_way = planning.under_way_in(tick.plan, db, parent.id, now)
  }

  planning.replan(edit db, parent.id, under_way, now)
}

fn decide(
  edit db: State,
  user: User,
  now: Moment,
  seen: Seen<Asked>,
  change: fn(edit Request) fails calls.CallError,
) {
  parent = access.parent(db, user)
  var filed = parent.request(db, seen.value.id)
  if filed.request.is_open() {
    seen.check_unchanged(asked(filed, access.clock(db, parent.id, now)))
  }

  change(edit filed.request)
  under_way = planning.work_under_way(db, parent.id, now)
  parent.save(edit db, filed)
  planning.replan(edit db, parent.id, under_way, now)
}
