// The rules about a family's plan, its choices and Undo. plan_checks.stet has the longer checks.
part of state

fn check_use_of_slots(before: State, after: State, edit tx: saved_state.Tx) {
  // This isn't an invariant, since what a slot has left depends on the time.
  is_up_to_date = in_replanned_families(
    before,
    after,
    family_id => after.has_fresh_plan(before, family_id, tx.now),
  )

  tx.guard_rule("no request is left out or done early while a slot has room for it", is_up_to_date)

  costs_no_place = after.slots.all_changes(before.slots, ((family_id, _), was, _) => {
    was is not none
      or after.plan_of(family_id)
        .keeps_places_of(before.plan_of(family_id), after.accepted(family_id), tx.now)
  })

  tx.guard_rule(
    "adding a slot costs no request its place, unless an earlier one gets one",
    costs_no_place,
  )
}

fn check_choices(before: State, after: State, edit tx: saved_state.Tx) {
  are_choices_true = in_replanned_families(before, after, family_id => {
    plan = after.plan_of(family_id)
    plan.choices.is_empty() or plan.has_true_choices(after.accepted(family_id))
  })

  tx.guard_rule(
    "a chosen step is in its slot, and a choice goes when its step does",
    are_choices_true,
  )

  only_parent_chooses = after.plans.all_changes(before.plans, (family_id, _, _) => {
    tx.user_id == family_id or after.has_choices_of(before, family_id)
  })

  tx.guard_rule("only the parent makes or clears a choice", only_parent_chooses)
}

fn check_time_left(before: State, after: State, edit tx: saved_state.Tx) {
  // Only the clock can leave a slot with more work than it has time for. Undoing a tick may leave
  // it as far behind as the clock would have.
  is_no_further_behind = in_replanned_families(before, after, family_id => {
    after.minutes_behind(family_id, tx.now)
      <= match record_undone(before, after, family_id, tx.now) {
        some(record) => record.plan.minutes_behind(
          after.accepted(family_id),
          before.coming_slots(family_id, tx.now),
          tx.now,
        )
        none => before.minutes_behind(family_id, tx.now)
      }
  })

  tx.guard_rule("no change promises time that has already gone", is_no_further_behind)
}

fn check_undo(before: State, after: State, edit tx: saved_state.Tx) {
  // So the exception in `check_time_left` can't be made to cover any other work.
  is_true_record = after.undo_records.all_changes(before.undo_records, (family_id, _, now) => {
    record = now else return true
    record.plan == before.plan_of(family_id)
      and before.work_begun(record.plan, family_id, tx.now)
        .any(((step, _)) => step.0 == record.request_id)
  })

  tx.guard_rule("a tick is saved for work under way, with the plan as it was", is_true_record)

  has_work_back = in_replanned_families(before, after, family_id => {
    record = record_undone(before, after, family_id, tx.now) else return true
    begun = after.work_begun(after.plan_of(family_id), family_id, tx.now)
    before.work_begun(record.plan, family_id, tx.now).all(work => begun.has(work))
  })

  tx.guard_rule("undoing a tick gives its slot back all its work", has_work_back)
}

// ## Helpers

// Tests each family whose plan, slots or accepted requests have changed.
fn in_replanned_families(before: State, after: State, holds: fn(Str) -> Bool) -> Bool {
  after.plans.all_changes(before.plans, (family_id, _, _) => holds(family_id))
    and after.slots.all_changes(before.slots, ((family_id, _), _, _) => holds(family_id))
    and after.requests.all_changes(before.requests, ((family_id, id), was, now) => {
      chain_in(was, id) == chain_in(now, id) or holds(family_id)
    })
}

fn State.has_fresh_plan(self, before: State, family_id: Str, now: Moment) -> Bool {
  last_plan = record_undone(before, self, family_id, now)?.plan else before.plan_of(family_id)
  begun = before.work_begun(last_plan, family_id, now)
  @plan_of(family_id).is_up_to_date(@accepted(family_id), @coming_slots(family_id, now), begun, now)
}

fn State.has_choices_of(self, before: State, family_id: Str) -> Bool {
  (plan, last) = (@plan_of(family_id), before.plan_of(family_id))
  plan.choices == last.choices or plan.has_choices_of(last, @accepted(family_id))
}

// The record of the tick that a change takes back, if its slot isn't over. It's found from the rows
// alone, and not by undo.stet, which these rules check.
fn record_undone(before: State, after: State, family_id: Str, now: Moment) -> UndoRecord? {
  record = try before.undo_records.get(family_id)
  key = (family_id, record.request_id)
  was = try request_in(before.requests.get(key))
  request = try request_in(after.requests.get(key))
  is_unticked = (request.checklist?.ticked.size else 0) < (was.checklist?.ticked.size else 0)
  is_undone = request.status is :accepted and (was.status is :done(_) or is_unticked)
  if is_undone and not record.is_slot_over(now) { record } else { none }
}

fn State.work_begun(self, plan: Plan, family_id: Str, now: Moment) -> Set<(StepKey, Text)> {
  plan.work_begun(@coming_slots(family_id, now), now)
}

fn State.minutes_behind(self, family_id: Str, now: Moment) -> Int {
  @plan_of(family_id).minutes_behind(@accepted(family_id), @coming_slots(family_id, now), now)
}

// ## For the claims

spec fn has_same_work(before: State, after: State, family_id: Text) -> Bool {
  every id: Text {
    key = (family_id, id)
    after.slots.row(key) == before.slots.row(key)
      and chain_in(after.requests.row(key), id) == chain_in(before.requests.row(key), id)
  }
}

// A choice has been made, or a choice or a mark cleared. Planning alone only turns one into a mark.
spec fn is_choosing(before: Plan?, after: Plan?) -> Bool {
  any step: StepKey {
    after?.choices.get(step) != before?.choices.get(step)
      and after?.choices.get(step) is not some(:moved)
  }
}

// The saved plan is what the planner makes of the rows as they are now, given the work that was
// under way before, or before the tick that it undoes, and the choices that had been made.
spec fn is_planned_again(before: State, after: State, family_id: Text, now: Moment) -> Bool {
  rows = State { ..after, plans: before.plans, undo_records: before.undo_records }
  under_way = match record_undone(before, after, family_id, now) {
    some(record) => planning.under_way_in(record.plan, rows, family_id, now)
    none => planning.work_under_way(before, family_id, now)
  }

  after.plans.row(family_id) is some(plan)
    and identical(
      plan,
      planning.new_plan(rows, family_id, before.plan_of(family_id).choices, under_way, now),
    )
}
