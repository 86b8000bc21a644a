// What the server saves, and the rules that every change has to follow.
import server/members
import server/private_rows { Private, read_as }
import server/saved_state
import server/store
import ./access
import ./agenda { Opening }
import ./job { Chain, StepKey }
import ./person { Person, PersonIndexes }
import ./plan { Plan, PlanIndexes }
import ./planning
import ./private { inside }
import ./request { Key, Note, Request, RequestIndexes }
import ./slot { Slot, SlotIndexes }
import ./undo { UndoRecord }

// `people` goes by account id, and `plans` and `undo_records` by family. The private tables go by
// family and then by a row's own id, which for a note is its request's.
pub type State {
  pub people: store.Table<Text, Person, store.InMemory, PersonIndexes> = store.Table(),
  pub requests: store.Table<Key, Private<Request>, store.InMemory, RequestIndexes> = store.Table(),
  pub notes: store.Table<Key, Private<Note>> = store.Table(),
  pub slots: store.Table<Key, Private<Slot>, store.InMemory, SlotIndexes> = store.Table(),
  pub plans: store.Table<Text, Plan, store.InMemory, PlanIndexes> = store.Table(),
  pub undo_records: store.Table<Text, UndoRecord> = store.Table(),
}

pub State is store.Tables { undo_records as "ticks" }

pub const database = saved_state.Database<State>.new()

// A parent signs in with an email address, and a child with a username.
pub const store_options: saved_state.Options = saved_state.Options {
  members: members.Options { token_transport: :cookie, names: :custom },
}

pub State is saved_state.Stored {
  keeps_members = true
  keeps_jobs = true

  fn add_to_change(before: State, edit after: State, edit tx: saved_state.Tx) {
    undo.forget_if_stale(before, edit after, tx.user_id)
  }

  // This runs after every change, whichever mutation, job or sign-up made it.
  fn rules(before: State, after: State, edit tx: saved_state.Tx) {
    // A new table won't compile until it's listed here.
    State { people, requests, notes, slots, plans: _, undo_records } = after

    only_own_family = people.all_changes(before.people, (id, was, now) => {
      (was?.family_id(id) else tx.user_id) == tx.user_id
        and (now?.family_id(id) else tx.user_id) == tx.user_id
    })

    kept_family = tx.keeps_rule("only the parent changes who is in a family", only_own_family)
    proved require kept_family

    in_own_role = requests.all_changes(before.requests, ((family_id, _), was, now) => {
      stored = now else return tx.user_id == family_id
      request = stored.read(read_as(stored.owner)) else return false
      if tx.user_id == family_id {
        was is some(earlier)
          and earlier.owner == stored.owner
          and earlier.read(read_as(earlier.owner))?.need == request.need
      } else {
        stored.owner == tx.user_id
          and (was?.owner else tx.user_id) == tx.user_id
          and people.get(tx.user_id)?.family_id(tx.user_id) == family_id
          and request.status is :waiting | :withdrawn
      }
    })

    kept_roles =
      tx.keeps_rule("a child writes their own requests, and their parent decides them", in_own_role)
    proved require kept_roles

    goes_with_its_child = requests.all_changes(before.requests, (_, was, now) => {
      (some(deleted), none) = (was, now) else return true
      before.people.has(deleted.owner) and not people.has(deleted.owner)
    })

    kept_requests =
      tx.keeps_rule("a request is deleted only when its own child is removed", goes_with_its_child)
    proved require kept_requests

    is_sent_back = requests.all_changes(before.requests, (_, was, now) => {
      (some(earlier), some(stored)) = (was, now) else return true
      request = stored.read(read_as(stored.owner)) else return false
      earlier.read(read_as(earlier.owner))?.need == request.need or request.status is :waiting
    })

    kept_sending_back =
      tx.keeps_rule("a request whose deadline or words change is sent back", is_sent_back)
    proved require kept_sending_back

    stays_closed = requests.all_changes(before.requests, ((family_id, _), was, now) => {
      (some(earlier), some(request)) = (request_in(was), request_in(now)) else return true
      is_parent = tx.user_id == family_id
      match earlier.status {
        :withdrawn => false
        :done(_) => is_parent and request.status is not :withdrawn
        else => not is_parent or request.status is not :withdrawn
      }
    })

    kept_closed = tx.keeps_rule(
      "only its child withdraws a request, and only the parent reopens one that's done",
      stays_closed,
    )
    proved require kept_closed

    keeps_its_steps = requests.all_changes(before.requests, ((family_id, _), was, now) => {
      request = request_in(now) else return true
      tx.user_id == family_id or request.checklist == request_in(was)?.checklist
    })

    kept_steps = tx.keeps_rule("only the parent changes a request's steps", keeps_its_steps)
    proved require kept_steps

    keeps_its_ticks = requests.all_changes(before.requests, (_, was, now) => {
      request = request_in(now) else return true
      match (request_in(was)?.checklist, request.checklist) {
        (some(earlier), some(list)) => list.ticked == earlier.ticked
          or (list.is_one_tick_past(earlier) and list.ticked.last()?.at == tx.now)
          or earlier.is_one_tick_past(list)
        (some(_), none) => request.status is :declined(_)
        (none, some(list)) => list.ticked.is_empty()
        (none, none) => true
      }
    })

    kept_ticks = tx.keeps_rule(
      "steps are ticked in order, and a ticked step stays until it's unticked or declined",
      keeps_its_ticks,
    )
    proved require kept_ticks

    // Ties go to whoever asked first.
    has_its_turn = requests.all_changes(before.requests, (_, was, now) => {
      request = request_in(now) else return true
      request.asked_at() == match request_in(was) {
        some(earlier) if earlier.need == request.need => earlier.asked_at()
        else => tx.now
      }
    })

    kept_turn = tx.keeps_rule(
      "a request's turn dates from when its child posted or last changed it",
      has_its_turn,
    )
    proved require kept_turn

    // The limit on posting counts by this.
    keeps_its_date = requests.all_changes(before.requests, (_, was, now) => {
      request = request_in(now) else return true
      request.posted_at == (request_in(was)?.posted_at else tx.now)
    })

    kept_date = tx.keeps_rule("a request keeps the time at which it was posted", keeps_its_date)
    proved require kept_date

    // The limits are for each child, so that reaching one says nothing about a sibling.
    within_daily_limit = requests.all_changes(before.requests, (_, was, now) => {
      (none, some(stored)) = (was, now) else return true
      own = requests.all_by(it => it.posted).under(stored.owner)
      own.after((stored.owner, tx.now - 24h)).limit(101).count() <= 100
    })

    tx.guard_rule(
      "a child posts at most 100 requests in any 24 hours",
      within_daily_limit,
      message: "You can post 100 requests in any 24 hours. Try again later.",
    )

    within_limit = requests.all_changes(before.requests, ((family_id, _), _, now) => {
      stored = now else return true
      requests.count_by(it => it.open, (family_id, stored.owner)) <= 25
    })

    tx.guard_rule(
      "a child has at most 25 open requests",
      within_limit,
      message: "A child can have 25 requests open. One has to be done, declined or withdrawn first.",
    )

    only_own_notes = notes.all_changes(before.notes, ((family_id, _), _, now) => {
      family_id == tx.user_id and (now?.owner else family_id) == family_id
    })

    kept_notes = tx.keeps_rule("only the parent changes their notes", only_own_notes)
    proved require kept_notes

    only_own_slots = slots.all_changes(before.slots, ((family_id, _), _, now) => {
      family_id == tx.user_id and (now?.owner else family_id) == family_id
    })

    kept_slots = tx.keeps_rule("only the parent changes their slots", only_own_slots)
    proved require kept_slots

    // This isn't an invariant, since an earlier release let a slot overlap one that was over.
    no_overlap = slots.all_changes(before.slots, (key, _, _) => slot.has_own_time(slots, key))
    kept_apart = tx.keeps_rule("a slot doesn't overlap another", no_overlap)
    proved require kept_apart

    // This isn't one either, since what a slot has left depends on the time.
    is_up_to_date = in_replanned_families(
      before,
      after,
      family_id => after.has_fresh_plan(before, family_id, tx.now),
    )

    tx.guard_rule(
      "no request is left out or done early while a slot has room for it",
      is_up_to_date,
    )

    costs_no_place = slots.all_changes(before.slots, ((family_id, _), was, _) => {
      was is not none
        or after.plan_of(family_id)
          .keeps_places_of(before.plan_of(family_id), after.accepted(family_id), tx.now)
    })

    tx.guard_rule(
      "adding a slot costs no request its place, unless an earlier one gets one",
      costs_no_place,
    )

    are_choices_true = in_replanned_families(before, after, family_id => {
      plan = after.plan_of(family_id)
      plan.choices.is_empty() or plan.has_true_choices(after.accepted(family_id))
    })

    tx.guard_rule(
      "a chosen step is in its slot, and a choice goes when its step does",
      are_choices_true,
    )

    only_parent_chooses = after.plans.all_changes(before.plans, (family_id, _, _) => {
      tx.user_id == family_id or after.has_choices_of(before, family_id)
    })

    tx.guard_rule("only the parent makes or clears a choice", only_parent_chooses)

    // Only the clock can leave a slot with more work than it has time for. Undoing a tick may leave
    // it as far behind as the clock would have.
    is_no_further_behind = in_replanned_families(before, after, family_id => {
      after.minutes_behind(family_id, tx.now)
        <= match record_undone(before, after, family_id, tx.now) {
          some(record) => record.plan.minutes_behind(
            after.accepted(family_id),
            before.coming_slots(family_id, tx.now),
            tx.now,
          )
          none => before.minutes_behind(family_id, tx.now)
        }
    })

    tx.guard_rule("no change promises time that has already gone", is_no_further_behind)

    // So that exception can't be made to cover any other work.
    is_true_record = undo_records.all_changes(before.undo_records, (family_id, _, now) => {
      record = now else return true
      record.plan == before.plan_of(family_id)
        and before.work_begun(record.plan, family_id, tx.now)
          .any(((step, _)) => step.0 == record.request_id)
    })

    tx.guard_rule("a tick is saved for work under way, with the plan as it was", is_true_record)

    has_work_back = in_replanned_families(before, after, family_id => {
      record = record_undone(before, after, family_id, tx.now) else return true
      begun = after.work_begun(after.plan_of(family_id), family_id, tx.now)
      before.work_begun(record.plan, family_id, tx.now).all(work => begun.has(work))
    })

    tx.guard_rule("undoing a tick gives its slot back all its work", has_work_back)

    // No mutation or job forgets to plan again, or saves a plan that isn't the planner's for the
    // saved choices. The one change that's let off is making or clearing a choice or a mark.
    if not tx.skips_proof {
      proved require every family_id: Text {
        (was, plan) = (before.plans.row(family_id), after.plans.row(family_id))
        (has_same_work(before, after, family_id)
            and (identical(plan, was) or (tx.user_id == family_id and is_choosing(was, plan))))
          or is_planned_again(before, after, family_id, tx.now)
      }
    }
  }

  // These also run on all the rows when a new release starts.
  fn invariants(before: State, after: State, edit checks: saved_state.Checks) {
    State { requests, notes, slots, plans, .. } = after
    no_stray_notes = notes.all_changes(
      before.notes,
      (key, _, _) => requests.has(key) or not notes.has(key),
    )
      and requests.all_changes(
        before.requests,
        (key, _, _) => requests.has(key) or not notes.has(key),
      )

    checks.guard_rule("a note goes when its request does", no_stray_notes)

    have_steps = requests.all_changes(before.requests, (key, _, _) => after.has_right_steps(key))
    checks.guard_rule("an accepted request has steps, and a declined one has none", have_steps)

    is_sound = plans.all_changes(before.plans, (family_id, _, _) => after.has_sound_plan(family_id))
      and slots.all_changes(before.slots, ((family_id, _), _, _) => after.has_sound_plan(family_id))
      and requests.all_changes(before.requests, ((family_id, id), _, _) => {
        plans.get(family_id)?.bookings.has(id) != true or after.has_sound_plan(family_id)
      })

    checks.guard_rule(
      "each step's slot is of its kind, in order and in time, and isn't overfilled",
      is_sound,
    )
  }
}

// These two look inside private rows, but say only yes or no.
pub fn State.has_right_steps(self, key: Key) -> Bool {
  request = request_in(@requests.get(key)) else return true
  match request.status {
    :accepted | :done(true) => request.checklist is not none
    :declined(_) => request.checklist is none
    :waiting | :done(false) | :withdrawn => true
  }
}

pub fn State.has_sound_plan(self, family_id: Str) -> Bool {
  plan = @plans.get(family_id) else return true
  plan.is_sound(
    id => {
      stored = try @requests.get((family_id, id))
      stored.read(read_as(stored.owner))
    },
    id => {
      stored = try @slots.get((family_id, id))
      stored.read(read_as(stored.owner))
    },
  )
}

// Tests each family whose plan, slots or accepted requests have changed.
fn in_replanned_families(before: State, after: State, holds: fn(Str) -> Bool) -> Bool {
  after.plans.all_changes(before.plans, (family_id, _, _) => holds(family_id))
    and after.slots.all_changes(before.slots, ((family_id, _), _, _) => holds(family_id))
    and after.requests.all_changes(before.requests, ((family_id, id), was, now) => {
      chain_in(was, id) == chain_in(now, id) or holds(family_id)
    })
}

fn State.has_fresh_plan(self, before: State, family_id: Str, now: Moment) -> Bool {
  last_plan = record_undone(before, self, family_id, now)?.plan else before.plan_of(family_id)
  begun = before.work_begun(last_plan, family_id, now)
  @plan_of(family_id).is_up_to_date(@accepted(family_id), @coming_slots(family_id, now), begun, now)
}

fn State.has_choices_of(self, before: State, family_id: Str) -> Bool {
  (plan, last) = (@plan_of(family_id), before.plan_of(family_id))
  plan.choices == last.choices or plan.has_choices_of(last, @accepted(family_id))
}

// The record of the tick that a change takes back, if its slot isn't over. It's found from the rows
// alone, and not by undo.stet, which these rules check.
fn record_undone(before: State, after: State, family_id: Str, now: Moment) -> UndoRecord? {
  record = try before.undo_records.get(family_id)
  key = (family_id, record.request_id)
  was = try request_in(before.requests.get(key))
  request = try request_in(after.requests.get(key))
  is_unticked = (request.checklist?.ticked.size else 0) < (was.checklist?.ticked.size else 0)
  is_undone = request.status is :accepted and (was.status is :done(_) or is_unticked)
  if is_undone and not record.is_slot_over(now) { record } else { none }
}

fn State.work_begun(self, plan: Plan, family_id: Str, now: Moment) -> Set<(StepKey, Text)> {
  plan.work_begun(@coming_slots(family_id, now), now)
}

fn State.minutes_behind(self, family_id: Str, now: Moment) -> Int {
  @plan_of(family_id).minutes_behind(@accepted(family_id), @coming_slots(family_id, now), now)
}

// The rules read the rows for themselves, so they'd notice if the planner weren't given one.
fn State.plan_of(self, family_id: Str) -> Plan { @plans.get(family_id) else Plan {} }

fn State.accepted(self, family_id: Str) -> List<Chain> {
  open = @requests.all_by(it => it.open).under(family_id).keys()
  open.filter_map(key => chain_in(@requests.get(key), key.1))
}

fn State.coming_slots(self, family_id: Str, now: Moment) -> List<Opening> {
  slot.ending_after(@slots, family_id, now).map(key => {
    stored = @slots.get(key) else never
    (stored.read(read_as(stored.owner)) else never).as_opening(key.1)
  })
}

fn request_in(row: Private<Request>?) -> Request? {
  claim match row {
    some(stored) => result is some(request) and identical(request, inside(stored))
    none => result is none
  }

  stored = try row
  stored.read(read_as(stored.owner))
}

fn chain_in(row: Private<Request>?, id: Str) -> Chain? { (try request_in(row)).as_chain(id) }

// ## For the claims

spec fn has_same_work(before: State, after: State, family_id: Text) -> Bool {
  every id: Text {
    key = (family_id, id)
    after.slots.row(key) == before.slots.row(key)
      and chain_in(after.requests.row(key), id) == chain_in(before.requests.row(key), id)
  }
}

// A choice has been made, or a choice or a mark cleared. Planning alone only turns one into a mark.
spec fn is_choosing(before: Plan?, after: Plan?) -> Bool {
  any step: StepKey {
    after?.choices.get(step) != before?.choices.get(step)
      and after?.choices.get(step) is not some(:moved)
  }
}

// The saved plan is what the planner makes of the rows as they are now, given the work that was
// under way before, or before the tick that it undoes, and the choices that had been made.
spec fn is_planned_again(before: State, after: State, family_id: Text, now: Moment) -> Bool {
  rows = State { ..after, plans: before.plans, undo_records: before.undo_records }
  under_way = match record_undone(before, after, family_id, now) {
    some(record) => planning.under_way_in(record.plan, rows, family_id, now)
    none => planning.work_under_way(before, family_id, now)
  }

  after.plans.row(family_id) is some(plan)
    and identical(
      plan,
      planning.new_plan(rows, family_id, before.plan_of(family_id).choices, under_way, now),
    )
}
