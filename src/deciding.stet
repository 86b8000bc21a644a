// What the parent does with a request: accepting it, declining it, and ticking it off.
import calls { Seen }
import server/backend { Now, User }
import ../share/step { Step, Steps }
import ./access { Filed }
import ./asking { Wish }
import ./family_clock { FamilyClock }
import ./request { Request, Status }
import ./planning
import ./state { State }
import ./undo

pub type Reply = request.Reply

// A request as the parent saw it. Their screen may be out of date, so the page passes this back in
// place of an id. Nothing is decided if the child has moved the deadline since.
pub data Asked {
  key id: Text,
  wish: Wish,
  status: Status,
  ticked: List<Step> = [],
  to_do: List<Step> = [],
}

pub fn asked(filed: Filed, clock: FamilyClock) -> Asked {
  Asked {
    id: filed.id,
    wish: asking.wish_of(filed.request.need, clock),
    status: filed.request.status,
    ticked: filed.request.checklist?.ticked.map(it => it.step) else [],
    to_do: filed.request.checklist?.to_do else [],
  }
}

// `to_do` comes after any steps that are ticked. This also changes the steps of a request that has
// been accepted already.
export mutation accept(user: User, edit db: State, now: Now, seen: Seen<Asked>, to_do: Steps) {
  decide(edit db, user, now, seen, saved => saved.accept(to_do, now))
}

export mutation decline(user: User, edit db: State, now: Now, seen: Seen<Asked>, reply: Reply) {
  decide(edit db, user, now, seen, saved => saved.decline(reply, now))
}

// Marks the whole request as done, whatever steps it has left.
export mutation finish(user: User, edit db: State, now: Now, seen: Seen<Asked>) {
  tick_off(edit db, user, now, seen, saved => saved.finish(now))
}

// Ticking the last step is the same as `finish`.
export mutation tick(user: User, edit db: State, now: Now, seen: Seen<Asked>, step_id: Int) {
  tick_off(edit db, user, now, seen, saved => saved.tick(step_id, now))
}

// Undoes `decline` or `finish`.
export mutation reopen(user: User, edit db: State, now: Now, id: Text) {
  take_back(edit db, user, now, id, saved => saved.reopen(now))
}

export mutation untick(user: User, edit db: State, now: Now, id: Text, step_id: Int) {
  take_back(edit db, user, now, id, saved => saved.untick(step_id))
}

fn tick_off(
  edit db: State,
  user: User,
  now: Moment,
  seen: Seen<Asked>,
  change: fn(edit Request) fails calls.CallError,
) {
  parent = access.parent(db, user)
  to_undo = undo.record_for(db, parent.id, seen.value.id, now)
  decide(edit db, user, now, seen, change)
  if to_undo is some(record) { db.undo_records.put(parent.id, record) }
}

fn take_back(
  edit db: State,
  user: User,
  now: Moment,
  id: Text,
  change: fn(edit Request) fails calls.CallError,
) {
  parent = access.parent(db, user)
  var filed = parent.request(db, id)
  change(edit filed.request)
  under_way = planning.work_under_way(db, parent.id, now)
  parent.save(edit db, filed)
  restored = undo.work_to_restore(db, parent.id, filed, now)
  planning.replan(edit db, parent.id, restored else under_way, now)
}

fn decide(
  edit db: State,
  user: User,
  now: Moment,
  seen: Seen<Asked>,
  change: fn(edit Request) fails calls.CallError,
) {
  parent = access.parent(db, user)
  var filed = parent.request(db, seen.value.id)
  if filed.request.is_open() {
    seen.check_unchanged(asked(filed, access.clock(db, parent.id, now)))
  }

  change(edit filed.request)
  under_way = planning.work_under_way(db, parent.id, now)
  parent.save(edit db, filed)
  planning.replan(edit db, parent.id, under_way, now)
}
