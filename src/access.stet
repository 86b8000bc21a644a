// Who may see and do what. Queries and mutations get their rows from these functions, and don't
// test the user themselves.
import calls
import time { Date }
import server/backend { User }
import server/private_rows { Private }
import ./agenda { Opening }
import ./family_clock { FamilyClock }
import ./job { Chain }
import ./person { Child, Name }
import ./private { inside }
import ./request { Key, Note, Request }
import ./slot { Slot, is_apart, is_free_for }
import ./state { State }

// Whoever is calling. Only this module can make one, so an export can't ask as someone else.
pub check Viewer { pub readonly id: Text, pub readonly family_id: Text, pub readonly name: Name }

pub fn Viewer.is_parent(self) -> Bool { @id == @family_id }

pub fn viewer(db: State, user: User) -> Viewer {
  claim if succeeds {
    result.id == user.id
      and db.people.row(user.id) is some(person)
      and result.family_id == person.family_id(user.id)
  }

  me = db.people.get(user.id) else fail calls.forbidden("This account isn't in a family any more.")
  Viewer { id: user.id, family_id: me.family_id(user.id), name: me.name }
}

// A caller who is a parent. Their id is also their family's.
pub check Parent { pub readonly id: Text }

pub fn parent(db: State, user: User) -> Parent {
  claim if succeeds {
    result.id == user.id
      and db.people.row(user.id) is some(person)
      and person.family_id(user.id) == user.id
  }

  if not viewer(db, user).is_parent() { fail calls.forbidden("That's only for your parent.") }
  Parent { id: user.id }
}

// A caller who is a child.
pub check Asker { pub readonly id: Text, pub readonly family_id: Text }

pub fn asker(db: State, user: User) -> Asker {
  claim if succeeds { result.id == user.id }

  caller = viewer(db, user)
  if caller.is_parent() { fail calls.forbidden("Only a child can do that.") }
  Asker { id: caller.id, family_id: caller.family_id }
}

// ## People

pub fn time_zone(db: State, family_id: Str) -> Text {
  some(:parent(name)) = db.people.get(family_id)?.role else panic("a family has its parent")
  name
}

pub fn clock(db: State, family_id: Str, now: Moment) -> FamilyClock {
  FamilyClock(time_zone(db, family_id), now)
}

pub fn Asker.parent_name(self, db: State) -> Text {
  db.people.get(@family_id)?.name else panic("a family has its parent")
}

pub data FamilyChild { id: Text, name: Name, account: Child }

pub fn Parent.child(self, db: State, id: Str) -> FamilyChild {
  if db.people.get(id) is some(found)
      and found.role is :child(account)
      and account.parent_id == @id {
    return FamilyChild { id, name: found.name, account }
  }

  fail calls.not_found("That child isn't in your family.")
}

pub fn Parent.children(self, db: State) -> List<FamilyChild> {
  db.people.all_with_key(it => it.parent, @id).keys().map(id => @child(db, id))
}

// ## Requests

pub data Filed { id: Text, child_id: Text, request: Request }

// A child's requests come without their steps, so nothing that a child calls can show or change
// them.
pub fn Asker.request(self, db: State, id: Str) -> Request {
  claim succeeds == (db.requests.row((@family_id, id))?.owner == @id)
  claim if succeeds {
    db.requests.row((@family_id, id)) is some(stored)
      and identical(result, Request { ..inside(stored), checklist: none })
  }

  @whole_request(db, id).without_steps()
}

// A sibling's request gets the same answer as one that doesn't exist.
fn Asker.whole_request(self, db: State, id: Str) -> Request {
  claim if succeeds {
    db.requests.row((@family_id, id)) is some(stored)
      and stored.owner == @id
      and identical(result, inside(stored))
  }

  stored = db.requests.get((@family_id, id)) else fail no_such_request()
  copy (stored.read(private_rows.read_as(@id)) else fail no_such_request())
}

pub fn Asker.requests(self, db: State) -> List<Filed> {
  claim if succeeds {
    every filed in result { db.requests.row((@family_id, filed.id))?.owner == @id }
  }

  keys = db.requests.all_with_key(it => it.child, @id).keys()
  keys.map(key => Filed { id: key.1, child_id: @id, request: @request(db, key.1) })
}

pub fn Asker.add(self, edit db: State, id: Str, take request: Request) {
  db.requests.insert((@family_id, id), Private(@id, request))
}

pub fn Asker.save(self, edit db: State, id: Str, take request: Request) {
  spec key = (@family_id, Text(id))
  claim identical(db, State { ..old db, requests: db.requests })
  claim db.requests.differs_only_at((old db).requests, key)
  claim succeeds == ((old db).requests.row(key)?.owner == @id)
  claim if succeeds {
    (old db).requests.row(key) is some(was)
      and db.requests.row(key) is some(stored)
      and stored.owner == @id
      and identical(inside(stored), Request { ..old request, checklist: inside(was).checklist })
  }

  checklist = @whole_request(db, id).checklist
  db.requests.put((@family_id, id), Private(@id, Request { ..request, checklist }))
}

// A parent may read whatever is filed under their own family.
pub fn Parent.request(self, db: State, id: Str) -> Filed {
  claim if succeeds {
    db.requests.row((@id, id)) is some(stored)
      and stored.owner == result.child_id
      and result.id == id
      and identical(result.request, inside(stored))
  }

  stored = db.requests.get((@id, id)) else fail no_such_request()
  request = stored.read(private_rows.read_as(stored.owner)) else never
  Filed { id, child_id: stored.owner, request }
}

pub fn Parent.open_requests(self, db: State) -> List<Filed> {
  db.requests.all_by(it => it.open).under(@id).keys().map(key => @request(db, key.1))
}

pub fn Parent.closed_requests(self, db: State) -> List<Filed> {
  all = db.requests.keys_in(:under(@id)).map(key => @request(db, key.1))
  all.filter(filed => not filed.request.is_open())
}

pub fn Parent.save(self, edit db: State, take filed: Filed) {
  spec key = (@id, (old filed).id)
  claim identical(db, State { ..old db, requests: db.requests })
  claim db.requests.differs_only_at((old db).requests, key)
  claim db.requests.row(key) is some(stored)
    and stored.owner == (old filed).child_id
    and identical(inside(stored), (old filed).request)

  db.requests.put((@id, filed.id), Private(filed.child_id, filed.request))
}

fn no_such_request() -> calls.CallError { calls.not_found("That request isn't there any more.") }

// ## Notes

// A request that has no note gives "".
pub fn Parent.note(self, db: State, request_id: Str) -> Note {
  claim if result != "" {
    db.notes.row((@id, request_id)) is some(stored) and stored.owner == @id
  }

  stored = db.notes.get((@id, request_id)) else return ""
  copy (stored.read(private_rows.read_as(@id)) else return "")
}

pub fn Parent.save_note(self, edit db: State, request_id: Str, take note: Note) {
  if note.is_blank() {
    db.notes.remove((@id, request_id))
  } else {
    db.notes.put((@id, request_id), Private(@id, note))
  }
}

// ## Slots

pub data SavedSlot { id: Text, slot: Slot }

pub fn Parent.slot(self, db: State, id: Str) -> Slot {
  claim if succeeds {
    db.slots.row((@id, id)) is some(stored) and stored.owner == @id and result == inside(stored)
  }

  stored = db.slots.get((@id, id)) else fail no_such_slot()
  copy (stored.read(private_rows.read_as(@id)) else fail no_such_slot())
}

// The slots that end after `moment`, in order.
pub fn Parent.slots_after(self, db: State, moment: Moment) -> List<SavedSlot> {
  claim every id: Text {
    if succeeds and db.slots.row((@id, id)) is some(stored) and inside(stored).ends() > moment {
      any saved in result { saved.id == id and saved.slot == inside(stored) }
    }
  }

  slot.ending_after(db.slots, @id, moment)
    .map(key => SavedSlot { id: key.1, slot: @slot(db, key.1) })
}

// The slots that start in the week that `day` is in, from Monday to Sunday.
pub fn Parent.slots_in_week(self, db: State, clock: FamilyClock, day: Date) -> List<SavedSlot> {
  monday = day.monday()
  @slots_after(db, clock.start_of(monday))
    .filter(saved => clock.local(saved.slot.starts).day.monday() == monday)
}

pub fn Parent.save_slot(self, edit db: State, id: Str, take slot: Slot) {
  proved require is_free_for(db.slots, (@id, id), slot)
  claim is_apart(db.slots, (@id, id))
  claim every key: Key {
    if is_apart((old db).slots, key) { is_apart(db.slots, key) }
  }

  db.slots.put((@id, id), Private(@id, slot))
}

fn no_such_slot() -> calls.CallError { calls.not_found("That slot has been removed.") }

// ## For the planner
// A child's change can move a sibling's request, so these read a whole family's rows whoever is
// asking. They return only ids, places, lengths and times.

pub fn chains(db: State, family_id: Str) -> List<Chain> {
  db.requests.all_by(it => it.open).under(family_id).keys().filter_map(key => {
    stored = db.requests.get(key) else never
    (stored.read(private_rows.read_as(stored.owner)) else never).as_chain(key.1)
  })
}

// The slots that aren't over, in order.
pub fn openings(db: State, family_id: Str, now: Moment) -> List<Opening> {
  slot.ending_after(db.slots, family_id, now).map(key => {
    stored = db.slots.get(key) else never
    (stored.read(private_rows.read_as(family_id)) else never).as_opening(key.1)
  })
}
