// What the server saves, and the rules that every change has to follow.
part state_row_rules
part state_plan_rules

import server/members
import server/private_rows { Private, read_as }
import server/saved_state
import server/store
import ./access
import ./agenda { Opening }
import ./job { Chain, StepKey }
import ./person { Person, PersonIndexes }
import ./plan { Plan, PlanIndexes }
import ./planning
import ./private { inside }
import ./request { Key, Note, Request, RequestIndexes }
import ./slot { Slot, SlotIndexes }
import ./undo { UndoRecord }

// `people` goes by account id, and `plans` and `undo_records` by family. The private tables go by
// family and then by a row's own id, which for a note is its request's.
pub type State {
  pub people: store.Table<Text, Person, store.InMemory, PersonIndexes> = store.Table(),
  pub requests: store.Table<Key, Private<Request>, store.InMemory, RequestIndexes> = store.Table(),
  pub notes: store.Table<Key, Private<Note>> = store.Table(),
  pub slots: store.Table<Key, Private<Slot>, store.InMemory, SlotIndexes> = store.Table(),
  pub plans: store.Table<Text, Plan, store.InMemory, PlanIndexes> = store.Table(),
  pub undo_records: store.Table<Text, UndoRecord> = store.Table(),
}

pub State is store.Tables { undo_records as "ticks" }

pub const database = saved_state.Database<State>.new()

// A parent signs in with an email address, and a child with a username.
pub const store_options: saved_state.Options = saved_state.Options {
  members: members.Options { token_transport: :cookie, names: :custom },
}

pub State is saved_state.Stored {
  keeps_members = true
  keeps_jobs = true

  fn add_to_change(before: State, edit after: State, edit tx: saved_state.Tx) {
    undo.forget_if_stale(before, edit after, tx.user_id)
  }

  // This runs after every change, whichever mutation, job or sign-up made it. A rule with a
  // `proved require` is proved for each of them too, and the others are only checked as it runs.
  fn rules(before: State, after: State, edit tx: saved_state.Tx) {
    // A new table won't compile until it's listed here.
    State { people: _, requests: _, notes: _, slots: _, plans: _, undo_records: _ } = after

    // state_row_rules.stet has these.
    check_people(before, after, edit tx)
    check_requests(before, after, edit tx)
    check_steps(before, after, edit tx)
    check_turns(before, after, edit tx)
    check_limits(before, after, edit tx)
    check_notes(before, after, edit tx)
    check_slots(before, after, edit tx)

    // state_plan_rules.stet has these.
    check_use_of_slots(before, after, edit tx)
    check_choices(before, after, edit tx)
    check_time_left(before, after, edit tx)
    check_undo(before, after, edit tx)

    // No mutation or job forgets to plan again, or saves a plan that isn't the planner's for the
    // saved choices. The one change that's let off is making or clearing a choice or a mark.
    if not tx.skips_proof {
      proved require every family_id: Text {
        (was, plan) = (before.plans.row(family_id), after.plans.row(family_id))
        (has_same_work(before, after, family_id)
            and (identical(plan, was) or (tx.user_id == family_id and is_choosing(was, plan))))
          or is_planned_again(before, after, family_id, tx.now)
      }
    }
  }

  // These also run on all the rows when a new release starts.
  fn invariants(before: State, after: State, edit checks: saved_state.Checks) {
    State { requests, notes, slots, plans, .. } = after
    no_stray_notes = notes.all_changes(
      before.notes,
      (key, _, _) => requests.has(key) or not notes.has(key),
    )
      and requests.all_changes(
        before.requests,
        (key, _, _) => requests.has(key) or not notes.has(key),
      )

    checks.guard_rule("a note goes when its request does", no_stray_notes)

    have_steps = requests.all_changes(before.requests, (key, _, _) => after.has_right_steps(key))
    checks.guard_rule("an accepted request has steps, and a declined one has none", have_steps)

    is_sound = plans.all_changes(before.plans, (family_id, _, _) => after.has_sound_plan(family_id))
      and slots.all_changes(before.slots, ((family_id, _), _, _) => after.has_sound_plan(family_id))
      and requests.all_changes(before.requests, ((family_id, id), _, _) => {
        plans.get(family_id)?.bookings.has(id) != true or after.has_sound_plan(family_id)
      })

    checks.guard_rule(
      "each step's slot is of its kind, in order and in time, and isn't overfilled",
      is_sound,
    )
  }
}

// These two look inside private rows, but say only yes or no.
pub fn State.has_right_steps(self, key: Key) -> Bool {
  request = request_in(@requests.get(key)) else return true
  match request.status {
    :accepted | :done(true) => request.checklist is not none
    :declined(_) => request.checklist is none
    :waiting | :done(false) | :withdrawn => true
  }
}

pub fn State.has_sound_plan(self, family_id: Str) -> Bool {
  plan = @plans.get(family_id) else return true
  plan.is_sound(
    id => request_in(@requests.get((family_id, id))),
    id => slot_in(@slots.get((family_id, id))),
  )
}

// ## Reading the rows
// The rules read the rows for themselves, so they'd notice if the planner weren't given one.

fn State.plan_of(self, family_id: Str) -> Plan { @plans.get(family_id) else Plan {} }

fn State.accepted(self, family_id: Str) -> List<Chain> {
  open = @requests.all_by(it => it.open).under(family_id).keys()
  open.filter_map(key => chain_in(@requests.get(key), key.1))
}

fn State.coming_slots(self, family_id: Str, now: Moment) -> List<Opening> {
  coming = slot.ending_after(@slots, family_id, now)
  coming.map(key => (slot_in(@slots.get(key)) else never).as_opening(key.1))
}

// This module opens a private row only by this or `slot_in`.
fn request_in(row: Private<Request>?) -> Request? {
  claim match row {
    some(stored) => result is some(request) and identical(request, inside(stored))
    none => result is none
  }

  stored = try row
  stored.read(read_as(stored.owner))
}

fn slot_in(row: Private<Slot>?) -> Slot? {
  stored = try row
  stored.read(read_as(stored.owner))
}

fn chain_in(row: Private<Request>?, id: Str) -> Chain? { (try request_in(row)).as_chain(id) }
