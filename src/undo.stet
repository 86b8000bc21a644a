// Undo, for a step that was ticked, or a request that was marked as done, in a slot that had begun.
// Both count as a tick here. The slot may no longer have time for the work, which would lose its
// place if it were planned as new. So:
//
// 1. Just before a tick, `record_for` notes the plan, and deciding.stet saves that with the tick.
// 2. After every change, `forget_if_stale` drops the record if it no longer fits the rows.
// 3. When the step is unticked or the request reopened, `work_to_restore` gives the planner what
//    would have been under way without the tick.
//
// The store checks the first and the last for itself, in state_plan_rules.stet.
import ./access { Filed }
import ./plan { Plan }
import ./planner { UnderWay }
import ./planning
import ./request { Key }
import ./state { State }

// The request that had the tick, and the plan as it was just before. A family keeps only its
// latest.
pub data UndoRecord { request_id: Text, plan: Plan }

pub fn UndoRecord.is_slot_over(self, now: Moment) -> Bool {
  @plan.bookings.get(@request_id)?.has_slipped(now) != false
}

// It's none unless one of the request's steps is under way.
pub fn record_for(db: State, family_id: Str, request_id: Str, now: Moment) -> UndoRecord? {
  booked = planning.work_under_way(db, family_id, now).booked
  if not booked.any(((id, _), _) => id == request_id) { return none }
  UndoRecord { request_id, plan: planning.saved_plan(db, family_id) }
}

// A record is forgotten when its own request changes, or any slot, accepted request or choice of
// its family's. The store's rules only let a family's own members change those.
pub fn forget_if_stale(before: State, edit after: State, user_id: Str) {
  family_id = before.people.get(user_id)?.family_id(user_id) else return
  record = before.undo_records.get(family_id) else return
  if after.undo_records.get(family_id) != record { return }  // A newer one has taken its place.

  accepted = access.chains(before, family_id)
  still_stands = is_same_request(before, after, (family_id, record.request_id))
    and after.slots.all_changes(before.slots, (_, _, _) => false)
    and access.chains(after, family_id) == accepted
    and accepted.all(chain => is_same_request(before, after, (family_id, chain.id())))
    and planning.saved_plan(after, family_id)
      .has_choices_of(planning.saved_plan(before, family_id), accepted)

  if not still_stands { after.undo_records.remove(family_id) }
}

fn is_same_request(before: State, after: State, key: Key) -> Bool {
  after.requests.get(key) == before.requests.get(key)
}

// Call this once the request has been unticked or reopened, and saved. The slot goes on as if there
// had been no tick, so whatever that let in is planned as new. It's none if there's nothing to
// undo.
pub fn work_to_restore(db: State, family_id: Str, filed: Filed, now: Moment) -> UnderWay? {
  record = try db.undo_records.get(family_id)
  is_undone = record.request_id == filed.id and filed.request.status is :accepted
  if not is_undone or record.is_slot_over(now) { return none }
  planning.under_way_in(record.plan, db, family_id, now)
}
