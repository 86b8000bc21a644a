// The parent enters, changes and removes their free slots.
import calls { Edit, Seen }
import time { Date, TimeOfDay }
import server/backend { Now, Tx, User }
import ../share/place_and_length { Minutes, Place }
import ./access { Parent }
import ./family_clock { FamilyClock }
import ./request { Key }
import ./slot { Label, Slot, is_apart, is_free_for }
import ./planning
import ./state { State }

// A slot as the parent writes it, in the family's time.
pub data FreeTime { day: Date, time: TimeOfDay, minutes: Minutes, place: Place, label: Label = "" }

pub data OwnSlot { id: Text, free_time: FreeTime }

pub fn free_time_of(slot: Slot, clock: FamilyClock) -> FreeTime {
  starts = clock.local(slot.starts)
  FreeTime {
    day: starts.day,
    time: starts.time,
    minutes: slot.minutes,
    place: slot.place,
    label: slot.label,
  }
}

fn slot_of(free_time: FreeTime, clock: FamilyClock, old_start: Moment?) -> Slot {
  FreeTime { day, time, minutes, place, label } = free_time
  Slot { place, starts: clock.moment(day, time, was: old_start), minutes, label }
}

// Returns the new slot's id.
export mutation add(user: User, edit db: State, edit tx: Tx, free_time: FreeTime) -> Text {
  parent = access.parent(db, user)
  clock = access.clock(db, parent.id, tx.now)
  (id, slot) = (tx.new_id(), slot_of(free_time, clock, old_start: none))
  check_allowed(db, parent, id, slot, clock)
  under_way = planning.work_under_way(db, parent.id, tx.now)
  parent.save_slot(edit db, id, slot)
  planning.replan(edit db, parent.id, under_way, tx.now)
  id
}

export mutation change(
  user: User,
  edit db: State,
  now: Now,
  id: Text,
  typed: Edit<FreeTime>,
) -> FreeTime {
  parent = access.parent(db, user)
  clock = access.clock(db, parent.id, now)
  saved = parent.slot(db, id)
  if saved.ends() <= now {
    fail calls.invalid("That slot is over, so it can't be changed.")
  }

  slot = slot_of(typed.over(free_time_of(saved, clock)), clock, old_start: saved.starts)
  check_allowed(db, parent, id, slot, clock)
  under_way = planning.work_under_way(db, parent.id, now)
  parent.save_slot(edit db, id, slot)
  planning.replan(edit db, parent.id, under_way, now)
  free_time_of(slot, clock)
}

export mutation remove(user: User, edit db: State, now: Now, seen: Seen<OwnSlot>) {
  (parent, id) = (access.parent(db, user), seen.value.id)
  free_time = free_time_of(parent.slot(db, id), access.clock(db, parent.id, now))
  seen.check_unchanged(OwnSlot { id, free_time })
  under_way = planning.work_under_way(db, parent.id, now)
  db.slots.remove((parent.id, id))
  planning.replan(edit db, parent.id, under_way, now)
}

// Gives the week that `day` is in the slots of the week before, at the same times by the clock. It
// skips any that would be over already or would clash, and returns how many it added.
export mutation copy_week_before(user: User, edit db: State, edit tx: Tx, day: Date) -> Int {
  parent = access.parent(db, user)
  clock = access.clock(db, parent.id, tx.now)
  under_way = planning.work_under_way(db, parent.id, tx.now)
  var added = 0
  for earlier in parent.slots_in_week(db, clock, day.plus_days(-7) else day) {
    invariant identical(db, State { ..old db, slots: db.slots })
    invariant every key: Key {
      db.slots.row(key) == (old db).slots.row(key)
        or (key.0 == parent.id
          and db.slots.row(key)?.owner == parent.id
          and is_apart(db.slots, key))
    }

    free_time = free_time_of(earlier.slot, clock)
    week_later = FreeTime { ..free_time, day: free_time.day.plus_days(7) else continue }
    slot = slot_of(week_later, clock, old_start: none)
    if slot.ends() <= tx.now { continue }
    if parent.slots_after(db, slot.starts).any(other => other.slot.overlaps(slot)) { continue }
    id = tx.new_id()
    check_allowed(db, parent, id, slot, clock)
    parent.save_slot(edit db, id, slot)
    added += 1
  }

  planning.replan(edit db, parent.id, under_way, tx.now)
  added
}

const max_coming_slots = 60

fn check_allowed(db: State, parent: Parent, id: Str, slot: Slot, clock: FamilyClock) {
  claim if succeeds { is_free_for(db.slots, (parent.id, id), slot) }

  if slot.ends() <= clock.now {
    fail calls.invalid("That slot would be over already. Pick a later time.", field: "time")
  }

  if not clock.is_within_a_year(slot.starts) {
    fail calls.invalid("Pick a day within the next year.", field: "day")
  }

  // A slot that has begun could overlap one that's over, so this looks back to its start.
  if parent.slots_after(db, slot.starts)
      .any(other => other.id != id and other.slot.overlaps(slot)) {
    fail calls.invalid("That overlaps another of your slots.", field: "time")
  }

  if parent.slots_after(db, clock.now).count(other => other.id != id) >= max_coming_slots {
    fail calls.invalid("You can have up to {max_coming_slots} slots coming up.")
  }
}
