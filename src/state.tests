// These tests break each rule in `State.rules` on purpose. The mutations never do, so nothing else
// would notice if a rule were weakened or removed.
import calls
import ../share/place_and_length { Hours, Minutes, Place }
import ../share/step { Step, Steps }
import ./checklist { Checklist, Ticked }
import ./choice { Choice, Choices }
import ./person { Child }
import ./plan { Booking, Placement }
import ./planner_helpers { hour }
import ./request { Need, Status }

fn a_parent() -> Person { Person { name: "Parent", role: :parent("UTC") } }

fn a_child_of(parent_id: Str) -> Person {
  Person { name: "Child", role: :child(Child { parent_id, username: "child", color: 0 }) }
}

fn errand(minutes: Minutes = 20, place: Place = :shops) -> Checklist {
  Checklist { to_do: [Step { id: 0, place, minutes }] }
}

// Unless it's given `steps`, it has those that the app would have left it with.
fn put_request(
  edit db: State,
  id: Str,
  owner: Str,
  status: Status,
  due: Int = 48,
  steps: Checklist? = none,
) {
  kept = request_in(db.requests.get(("mom", id)))?.checklist
  checklist: Checklist? = match status {
    :accepted => steps else kept else errand()
    :declined(_) => steps
    else => if steps is none { kept } else { steps }
  }

  need = Need { title: "Glue", details: "", deadline: hour(due) }
  request = Request { need, posted_at: hour(0), changed_at: hour(0), status, checklist }
  db.requests.put(("mom", id), Private(owner, request))
}

fn put_slot(edit db: State, id: Str, starts: Int, minutes: Minutes, place: Place = :shops) {
  db.slots.put(("mom", id), Private("mom", Slot {
    place,
    starts: hour(starts),
    minutes,
    label: "",
  }))
}

// Mom has two children, Maya and Leo, and has accepted Maya's request for glue.
fn sample_state() -> State {
  var sample = State {}
  sample.people.insert("mom", a_parent())
  for id in ["maya", "leo"] { sample.people.insert(id, a_child_of("mom")) }
  put_request(edit sample, "glue", "maya", :accepted)
  put_slot(edit sample, "lunch", 12, 30)
  sample
}

fn replan(before: State, edit after: State, now: Moment) {
  planning.replan(edit after, "mom", planning.work_under_way(before, "mom", now), now)
}

fn broken_rule(before: State, after: State, user_id: Str, now: Moment) -> Text? {
  var tx = saved_state.fake_tx(user_id, now)
  saved_state.run_rules(before, after, edit tx)
  tx.broken_rule.map(broken => Text(broken.text()))
}

// Returns whether the rules let `user_id` make this edit to the sample, and then plan again.
fn is_allowed(user_id: Str, make_edit: fn(edit State)) -> Bool {
  before = sample_state()
  var after = copy before, tx = saved_state.fake_tx(user_id, Moment.epoch())
  make_edit(edit after)
  replan(before, edit after, tx.now)
  saved_state.run_rules(before, after, edit tx)
  tx.broken_rule is none
}

test "only the parent changes who is in a family" {
  expect is_allowed("dad", db => db.people.put("dad", a_parent()))
  expect not is_allowed("mom", db => db.people.put("dad", a_parent()))
  expect not is_allowed("dad", db => db.people.remove("mom"))
  expect is_allowed("mom", db => db.people.put("sam", a_child_of("mom")))
  expect not is_allowed(each("dad", "maya"), db => db.people.put("sam", a_child_of("mom")))
  expect not is_allowed("dad", db => db.people.put("maya", a_child_of("dad")))
  expect not is_allowed("maya", db => db.people.put("maya", a_parent()))
}

test "a child writes only their own requests, in their own family" {
  expect is_allowed("leo", db => put_request(edit db, "tape", "leo", :waiting))
  expect not is_allowed(each("maya", "mom"), db => put_request(edit db, "tape", "leo", :waiting))
  expect not is_allowed("dad", db => put_request(edit db, "tape", "dad", :waiting))
  expect is_allowed("maya", db => put_request(edit db, "glue", "maya", :withdrawn))
  expect not is_allowed("leo", db => put_request(edit db, "glue", each("maya", "leo"), :withdrawn))
  expect not is_allowed("leo", db => db.requests.remove(("mom", "glue")))
}

test "a request is deleted only when its own child is removed, whatever has become of it" {
  var before = sample_state()
  put_request(
    edit before,
    "glue",
    "maya",
    each(:waiting, :accepted, :declined("No."), :done(false), :withdrawn),
  )
  var after = copy before
  after.requests.remove(("mom", "glue"))
  removed = each("nobody", "leo", "maya")
  after.people.remove(removed)
  replan(before, edit after, hour(0))
  broken = broken_rule(before, after, "mom", hour(0))
  if removed == "maya" {
    expect broken is none
  } else {
    expect broken == "a request is deleted only when its own child is removed"
  }
}

test "only the parent decides a request, and they don't rewrite it" {
  (decision, steps): (Status, Checklist?) =
    each((:declined("No."), none), (:done(false), none), (:accepted, errand(5, :home)))
  expect is_allowed("mom", db => put_request(edit db, "glue", "maya", decision, steps: steps))
  expect not is_allowed(
    each("maya", "dad"),
    db => put_request(edit db, "glue", "maya", decision, steps: steps),
  )
  expect not is_allowed("mom", db => put_request(edit db, "glue", "leo", decision, steps: steps))
  expect not is_allowed("mom", db => put_request(edit db, "glue", "maya", :waiting, due: 72))
}

test "moving a deadline sends the request back" {
  due = each(24, 72)
  expect is_allowed("maya", db => put_request(edit db, "glue", "maya", :waiting, due))
  expect not is_allowed(
    "maya",
    db => put_request(edit db, "glue", "maya", each(Status.accepted, :withdrawn), due),
  )
}

test "only the parent changes a request's steps" {
  (id, user_id) = each(("glue", "maya"), ("glue", "mom"), ("tape", "maya"))
  expect is_allowed(user_id, db => put_request(edit db, id, "maya", :waiting, steps: errand(5)))
    == (user_id == "mom")
}

test "steps are ticked one at a time, in order and at the true time, and then stay as they are" {
  [a, b, c] = [0, 1, 2].map(id => Step { id, place: :home, minutes: 5 }) else never
  (first, second) = (Ticked { step: a, at: hour(-1) }, Ticked { step: b, at: hour(0) })
  var before = sample_state()
  put_request(edit before, "glue", "maya", :accepted, steps: Checklist {
    ticked: [first],
    to_do: [b, c],
  })

  (steps, is_right) = each(
    (Checklist { ticked: [first, second], to_do: [c] }, true),
    (Checklist { to_do: [a, b, c] }, true),
    (Checklist { ticked: [first], to_do: [c] }, true),
    (Checklist { ticked: [first, Ticked { ..second, step: c }], to_do: [b] }, false),
    (Checklist { ticked: [first, Ticked { ..second, at: hour(-1) }], to_do: [c] }, false),
    (Checklist { ticked: [Ticked { ..first, at: hour(0) }], to_do: [b, c] }, false),
    (
      Checklist { ticked: [Ticked { ..first, step: Step { ..a, wait_hours: 1 } }], to_do: [b, c] },
      false,
    ),
    (Checklist { to_do: [b, c] }, false),
  )

  var after = copy before
  put_request(edit after, "glue", "maya", :accepted, steps: steps)
  expect (broken_rule(before, after, "mom", hour(0)) is none) == is_right
}

test "an accepted request has steps, and a declined one has none" {
  var after = sample_state()
  request = request_in(after.requests.get(("mom", "glue"))) else never
  (status, checklist): (Status, Checklist?) =
    each((:accepted, none), (:done(true), none), (:declined("No."), errand()))
  after.requests.put(("mom", "glue"), Private("maya", Request { ..request, status, checklist }))
  var before = sample_state()
  put_request(edit before, "glue", "maya", :declined("No."))
  expect broken_rule(before, after, "mom", hour(0))
    == "an accepted request has steps, and a declined one has none"
}

// Returns whether the rules let `user_id` take Maya's request from one status to another.
fn may_change(user_id: Str, from: Status, to: Status) -> Bool {
  var before = sample_state()
  put_request(edit before, "glue", "maya", from)
  var after = copy before, tx = saved_state.fake_tx(user_id, hour(0))
  put_request(edit after, "glue", "maya", to)
  replan(before, edit after, tx.now)
  saved_state.run_rules(before, after, edit tx)
  tx.broken_rule is none
}

test "only a child withdraws, which is final, and only the parent reopens what's done" {
  expect may_change("maya", each(:waiting, :accepted), :withdrawn)
  expect not may_change("mom", each(:waiting, :accepted, :done(false)), :withdrawn)
  expect not may_change(each("maya", "mom"), :withdrawn, :waiting)
  expect not may_change("maya", :done(false), each(:waiting, :withdrawn))
  expect may_change("mom", :done(false), :waiting)
  expect may_change(each("maya", "mom"), :declined("No."), :waiting)
}

test "a request can't jump the line by saying that it was asked for sooner" {
  need = Need { title: "Glue", details: "", deadline: hour(48) }
  posted_at = each(hour(0), hour(-1))
  (id, checklist) = each(("glue", some(errand())), ("tape", none))
  request = Request { need, posted_at, changed_at: hour(0), checklist }
  expect is_allowed("maya", db => db.requests.put(("mom", id), Private("maya", request)))
    == (posted_at == hour(0))
}

test "a request takes a new turn when its child changes it, and at no other time" {
  (user_id, due) = each(("maya", 47), ("maya", 48), ("mom", 48))
  revised_at: Moment? = each(none, hour(1), hour(2))
  need = Need { title: "Glue", details: "", deadline: hour(due) }
  request = Request {
    need,
    posted_at: hour(0),
    changed_at: hour(2),
    revised_at,
    checklist: errand(),
  }

  var after = sample_state()
  after.requests.put(("mom", "glue"), Private("maya", request))
  is_right = if due == 48 { revised_at is none } else { revised_at == hour(2) }
  expect (broken_rule(sample_state(), after, user_id, hour(2)) is none) == is_right
}

test "only the parent changes their notes" {
  expect is_allowed("mom", db => db.notes.put(("mom", "glue"), Private("mom", "Try the attic.")))
  expect not is_allowed(
    "mom",
    db => db.notes.put(("mom", "glue"), Private("maya", "Try the attic.")),
  )
  expect not is_allowed(
    "maya",
    db => db.notes.put(("mom", "glue"), Private(each("mom", "maya"), "Hurry!")),
  )
}

test "a note needs its request" {
  expect not is_allowed(
    "mom",
    db => db.notes.put(("mom", "tape"), Private("mom", "Try the attic.")),
  )
}

test "only the parent changes their slots" {
  expect is_allowed("mom", db => put_slot(edit db, "evening", 19, 60))
  expect not is_allowed(
    each("maya", "dad"),
    db => put_slot(edit db, each("evening", "lunch"), 19, 60),
  )
}

test "a slot may touch another of its family's, but not overlap it" {
  expect is_allowed("mom", db => put_slot(edit db, "before", 11, 60))
  expect not is_allowed("mom", db => put_slot(edit db, "before", 11, each(61, 200), :home))
  expect not is_allowed("mom", db => put_slot(edit db, "within", 12, each(1, 30)))
  expect is_allowed("mom", db => put_slot(edit db, "lunch", 12, 60))
  expect not is_allowed("mom", db => {
    put_slot(edit db, "evening", 19, 61)
    put_slot(edit db, "night", 20, 60)
  })

  same_time = Slot { place: :shops, starts: hour(12), minutes: 30, label: "" }
  expect is_allowed("dad", db => db.slots.put(("dad", "lunch"), Private("dad", same_time)))
}

// A request of one step is booked into lunch.
fn in_lunch(ends: Moment) -> Booking {
  Booking { steps: [Placement { step_id: 0, slot_id: "lunch", ends }], ready: ends }
}

// Returns whether the rules let these requests be booked into lunch, once the sample has been
// edited.
fn may_book(ids: [Str], ends: Moment = hour(12) + 30m, prepare: fn(edit State)) -> Bool {
  var before = sample_state()
  prepare(edit before)
  var after = copy before, tx = saved_state.fake_tx("mom", hour(0))
  bookings = Map.of(ids, id => (Text(id), in_lunch(ends)))
  after.plans.put("mom", Plan { bookings })
  saved_state.run_rules(before, after, edit tx)
  tx.broken_rule is none
}

test "a request is placed only if it's accepted, and in a slot of its kind" {
  expect may_book(["glue"], _ => {})
  expect not may_book(["glue"], db => put_slot(edit db, "lunch", 12, 30, :home))
  expect not may_book(["glue"], db => db.slots.remove(("mom", "lunch")))
  expect not may_book(
    ["glue"],
    db => put_request(edit db, "glue", "maya", each(:waiting, :done(false))),
  )
  expect not may_book(["glue"], ends: hour(12), _ => {})
}

test "a request's slot ends before its deadline" {
  minutes = each(59, 60)
  ends = hour(47) + 1m * minutes
  expect may_book(["glue"], ends, db => put_slot(edit db, "lunch", 47, minutes)) == (minutes == 59)
}

test "no slot is overfilled" {
  minutes = each(10, 11)
  expect may_book(
    ["glue", "tape"],
    db => put_request(edit db, "tape", "leo", :accepted, steps: errand(minutes)),
  ) == (minutes == 10)
}

test "a change that should have made the plan again is refused" {
  var before = sample_state()
  booking = in_lunch(hour(12) + 30m)
  before.plans.put("mom", Plan { bookings: Map.of(["glue"], id => (Text(id), booking)) })
  var after = copy before, tx = saved_state.fake_tx("mom", hour(0))
  if each(true, false) {
    put_slot(edit after, "lunch", 12, 30, :home)
  } else {
    put_request(edit after, "glue", "maya", :accepted, steps: errand(31))
  }

  saved_state.run_rules(before, after, edit tx)
  expect tx.broken_rule is not none
}

// Plans the sample, which puts the glue in lunch with 10 minutes to spare. Leo is waiting for tape,
// which is due before the glue, and string, which is due after it. Returns the rule that's broken
// if this edit is made at `now` without planning again.
fn rule_broken_by(now: Moment, make_edit: fn(edit State)) -> Text? {
  var before = sample_state()
  replan(State {}, edit before, hour(0))
  put_request(edit before, "tape", "leo", :waiting, due: 47)
  put_request(edit before, "string", "leo", :waiting, due: 49)
  var after = copy before
  make_edit(edit after)
  broken_rule(before, after, "mom", now)
}

fn is_stale_after(now: Moment = hour(0), make_edit: fn(edit State)) -> Bool {
  broken = rule_broken_by(now, make_edit) else return false
  expect broken == "no request is left out or done early while a slot has room for it"
  true
}

fn accept(edit db: State, id: Str, minutes: Minutes, place: Place = :shops) {
  due = if id == "tape" { 47 } else { 49 }
  put_request(edit db, id, "leo", :accepted, due, errand(minutes, place))
}

test "a request isn't left out beside a slot that has room for it" {
  expect is_stale_after(db => db.plans.put("mom", Plan {}))
  expect is_stale_after(db => db.plans.remove("mom"))
  expect is_stale_after(db => accept(edit db, "string", 10))
  expect not is_stale_after(db => accept(edit db, "string", 11))
  expect not is_stale_after(db => accept(edit db, "string", 10, :home))

  minutes = each(10, 11)
  expect is_stale_after(db => {
    accept(edit db, "string", 11)
    put_slot(edit db, "morning", 8, minutes)
  }) == (minutes == 11)
}

test "a request isn't left out for one that's due later, unless that one's slot has begun" {
  expect is_stale_after(db => accept(edit db, "tape", 30))
  expect not is_stale_after(db => accept(edit db, "tape", 31))
  expect not is_stale_after(hour(12), db => accept(edit db, "tape", 30))
}

test "a request isn't kept in one slot when a later one has room, unless its own has begun" {
  expect is_stale_after(db => put_slot(edit db, "evening", 19, 20))
  expect not is_stale_after(db => put_slot(edit db, "evening", 19, 19))
  expect not is_stale_after(db => put_slot(edit db, "too late", 48, 20))
  expect not is_stale_after(db => put_slot(edit db, "morning", 8, 20))
  expect not is_stale_after(hour(12), db => put_slot(edit db, "evening", 19, 20))
}

test "adding a slot costs no request its place, unless one whose turn is earlier gets one" {
  // Tape and glue only both fit with the tape in the morning, which is too short for the glue.
  var before = sample_state()
  put_slot(edit before, "morning", 8, 15)
  accept(edit before, "tape", 15)
  replan(State {}, edit before, hour(0))
  var after = copy before
  put_slot(edit after, "dawn", 5, 60, :home)
  expect broken_rule(before, after, "mom", hour(0)) is none

  tape = in_lunch(hour(12) + 30m)
  after.plans.put("mom", Plan { bookings: Map.of(["tape"], id => (Text(id), tape)) })
  expect broken_rule(before, after, "mom", hour(0))
    == "adding a slot costs no request its place, unless an earlier one gets one"

  // Now it's the tape that had no place.
  before.plans.put("mom", Plan { bookings: Map.of(["glue"], id => (Text(id), tape)) })
  expect broken_rule(before, after, "mom", hour(0)) is none
}

test "only the time that's left of a slot counts as room" {
  expect is_stale_after(hour(12) + 5m, db => accept(edit db, "string", 5))
  expect not is_stale_after(hour(12) + 5m, db => accept(edit db, "string", 6))
}

test "work isn't under way just because its slot has been moved to the present" {
  is_beside_tape = each(true, false)
  expect is_stale_after(hour(8), db => {
    put_slot(edit db, "lunch", 8, 30)
    booking = in_lunch(hour(8) + 30m)
    db.plans.put("mom", Plan { bookings: Map.of(["glue"], id => (Text(id), booking)) })
    if is_beside_tape { accept(edit db, "tape", 30) } else { put_slot(edit db, "evening", 19, 20) }
  })
}

test "no change leaves a slot further behind than the clock has" {
  // The glue takes 20 minutes, and lunch has 25 left or only 5.
  (minutes_in, most) = each((5m, 25), (25m, 20))
  minutes = most + each(0, 1)
  broken = rule_broken_by(
    hour(12) + minutes_in,
    db => put_request(edit db, "glue", "maya", :accepted, steps: errand(minutes)),
  )
  expect (broken == "no change promises time that has already gone") == (minutes > most)
  expect (broken is none) == (minutes == most)
}

// Ticks the glue off with 5 minutes of lunch left, and saves this record of it.
fn with_tick(before: State, record: UndoRecord) -> State {
  var after = copy before
  put_request(edit after, "glue", "maya", :done(true))
  replan(before, edit after, hour(12) + 25m)
  after.undo_records.put("mom", record)
  after
}

test "a tick can't be saved with another plan, or for work that isn't under way" {
  var before = sample_state()
  replan(State {}, edit before, hour(0))
  record = UndoRecord { request_id: "glue", plan: before.plan_of("mom") }
  expect broken_rule(before, with_tick(before, record), "mom", hour(12)) is none

  var padded = copy record
  padded.plan.bookings["tape"] = in_lunch(hour(12) + 30m)
  (saved, now) = each(
    (padded, hour(12)),
    (UndoRecord { ..record, request_id: "tape" }, hour(12)),
    (record, hour(11)),
  )
  expect broken_rule(before, with_tick(before, saved), "mom", now)
    == "a tick is saved for work under way, with the plan as it was"
}

test "undoing a tick gives back the slot's work, and no more time than that" {
  var planned = sample_state()
  replan(State {}, edit planned, hour(0))
  put_request(edit planned, "tape", "leo", :waiting, due: 47)
  (plan, now) = (planned.plan_of("mom"), hour(12) + 26m)
  var before = with_tick(planned, UndoRecord { request_id: "glue", plan })
  var after = copy before
  put_request(edit after, "glue", "maya", :accepted)
  expect broken_rule(before, after, "mom", now) == "undoing a tick gives its slot back all its work"
  after.plans.put("mom", plan)
  expect broken_rule(before, after, "mom", now) is none

  if each(true, false) {
    before.undo_records.remove("mom")
    after.undo_records.remove("mom")
  } else {
    accept(edit after, "tape", 1)
    _ = after.plans.update("mom", it => { it.bookings["tape"] = in_lunch(hour(12) + 30m) })
  }

  expect broken_rule(before, after, "mom", now) == "no change promises time that has already gone"
}

test "a plan that an earlier release saved is due to be made again at once, and only once" {
  var before = sample_state()
  before.plans.put("mom", Plan {})
  expect before.plans.all_by(it => it.expires.index).before(hour(1)).keys() == ["mom"]
  var after = copy before
  replan(before, edit after, hour(1))
  expect broken_rule(before, after, "", hour(1)) is none
  expect after.plans.all_by(it => it.expires.index).before(hour(12)).keys().is_empty()
}

// ## Steps

// Gives the glue two steps of 10 minutes, after any that's ticked, and adds slots at 8:00 and 19:00
// like the one at lunch. Returns the rule that's broken if its steps are booked in these slots.
fn rule_broken_by_booking(
  slot_ids: [Str],
  waits: (Hours, Hours) = (0, 0),
  ticked: [Ticked] = [],
  ready_is_off_by: Duration = 0s,
) -> Text? {
  var before = sample_state()
  for (id, starts) in [("morning", 8), ("evening", 19)] { put_slot(edit before, id, starts, 30) }
  first = Step { id: 0, place: :shops, minutes: 10, wait_hours: waits.0 }
  steps = Checklist { ticked, to_do: [first, Step { ..first, id: 1, wait_hours: waits.1 }] }
  put_request(edit before, "glue", "maya", :accepted, steps: steps)

  var booking = Booking { steps: [], ready: none }
  for step_id, slot_id in slot_ids {
    slot = before.coming_slots("mom", hour(0)).first_where(it => it.id == slot_id) else never
    booking.steps.push(Placement { step_id, slot_id, ends: slot.ends })
    if step_id == 1 { booking.ready = slot.ends + 1h * waits.1 + ready_is_off_by }
  }

  var after = copy before, plan = Plan {}
  if not slot_ids.is_empty() { plan.bookings["glue"] = booking }
  after.plans.put("mom", plan)
  broken = broken_rule(before, after, "mom", hour(0))
  if after.has_sound_plan("mom") { return broken }
  expect broken is not none
  "unsound"
}

const stale = "no request is left out or done early while a slot has room for it"

test "no step is booked ahead of an earlier one, or before its wait is over" {
  expect rule_broken_by_booking(["evening", "evening"]) is none
  expect rule_broken_by_booking(["evening", "lunch"]) == "unsound"
  expect rule_broken_by_booking(["evening", "evening"], waits: (1, 0)) == "unsound"
  expect rule_broken_by_booking(["lunch", "evening"], waits: (6, 0)) is none
  expect rule_broken_by_booking(["lunch", "evening"], waits: (7, 0)) == "unsound"

  hours = each(19, 20)
  ticked = Ticked { step: Step { id: 2, place: :home, minutes: 5, wait_hours: hours }, at: hour(0) }
  expect (rule_broken_by_booking(["evening", "evening"], ticked: [ticked]) == "unsound")
    == (hours == 20)
}

test "a request is booked as ready when its last wait ends, and that's before its deadline" {
  expect rule_broken_by_booking(["evening", "evening"], waits: (0, 28)) is none
  expect rule_broken_by_booking(["evening", "evening"], waits: (0, 29)) == "unsound"
  expect rule_broken_by_booking(["evening", "evening"], ready_is_off_by: each(-1h, 1h)) == "unsound"
}

test "steps are booked together and as late as each can go, and left out only if they can't be" {
  expect rule_broken_by_booking(["lunch", "evening"]) == stale
  expect rule_broken_by_booking(["lunch", "lunch"]) == stale
  expect rule_broken_by_booking(["morning", "evening"], waits: (6, 0)) == stale
  expect rule_broken_by_booking(["morning", "evening"], waits: (7, 0)) is none
  expect rule_broken_by_booking([], waits: (10, 0)) == stale
  expect rule_broken_by_booking([], waits: (11, 0)) is none
  expect rule_broken_by_booking(["evening"], waits: (11, 0)) == stale
}

// ## Choices

fn for_glue(choice: Choice?) -> Choices {
  var choices = Choices()
  if choice is some(made) { choices[("glue", 0)] = made }
  choices
}

fn plan_with(edit db: State, choices: Choices, now: Moment = hour(0)) {
  under_way = planning.work_under_way(db, "mom", now)
  db.plans.put("mom", planning.new_plan(db, "mom", choices, under_way, now))
}

// The sample with a slot in the evening too, where the glue goes unless lunch is chosen.
fn with_choice(choice: Choice?) -> State {
  var db = sample_state()
  put_slot(edit db, "evening", 19, 30)
  plan_with(edit db, for_glue(choice))
  db
}

test "only the parent makes or clears a choice, or clears a mark" {
  (was, now): (Choice?, Choice?) = each(
    (none, :in_slot("lunch")),
    (none, :moved),
    (:in_slot("evening"), :in_slot("lunch")),
    (:in_slot("lunch"), none),
    (:moved, :in_slot("lunch")),
    (:moved, none),
  )

  expect broken_rule(with_choice(was), with_choice(now), "mom", hour(0)) is none
  expect broken_rule(with_choice(was), with_choice(now), each("maya", "dad", ""), hour(0))
    == "only the parent makes or clears a choice"
}

test "the clock can drop a choice, and a child's change to their request forgets it" {
  before = with_choice(:in_slot("lunch"))
  var after = copy before
  (user_id, now, left): (Text, Moment, Choice?) =
    each(("", hour(13), :moved), ("maya", hour(0), none))
  if user_id == "maya" { put_request(edit after, "glue", "maya", :withdrawn) }
  replan(before, edit after, now)
  expect after.plan_of("mom").choices == for_glue(left)
  expect broken_rule(before, after, user_id, now) is none
}

test "a step is early only while it's chosen, and chosen only while it's in that slot" {
  untrue = "a chosen step is in its slot, and a choice goes when its step does"
  (booked, step, choice, broken): (Choice?, StepKey, Choice, Text) = each(
    (:in_slot("lunch"), ("glue", 0), :moved, stale),
    (none, ("glue", 0), :in_slot("lunch"), untrue),
    (none, ("glue", 1), :moved, untrue),
    (none, ("tape", 0), :moved, untrue),
  )

  var after = with_choice(booked)
  _ = after.plans.update("mom", plan => { plan.choices[step] = choice })
  expect broken_rule(with_choice(none), after, "mom", hour(0)) == broken
}

test "a choice doesn't let a request keep one that's due earlier out" {
  var before = sample_state()
  plan_with(edit before, for_glue(:in_slot("lunch")))
  put_request(edit before, "tape", "leo", :waiting, due: 47)
  var after = copy before
  accept(edit after, "tape", 30)
  expect broken_rule(before, after, "mom", hour(0)) == stale
  replan(before, edit after, hour(0))
  expect broken_rule(before, after, "mom", hour(0)) is none
  expect after.plan_of("mom").choices == for_glue(:moved)
}

// ## Generated histories

type Few = Int where 0 <= it < 6

// A run of closed requests, which were posted together and last changed just now.
data Run { is_siblings: Bool, size: Few, age: Few, fate: Few }
type Runs = List<Run> where it.size <= 5

const run_sizes: List<Int> = [1, 49, 50, 99, 100, 101]
const run_ages: List<Duration> = [0s, 10h, 23h, 24h - 1ms, 24h, 25h]
const fates: List<Status> = [:withdrawn, :declined("No."), :done(false)]

test "a new request is refused just if its child has posted 100 in the last 24 hours" (runs: Runs) {
  (now, need) = (hour(30), Need { title: "Glue", details: "", deadline: hour(48) })
  var before = sample_state(), posted = 0
  for i, run in runs {
    (owner, age) = (if run.is_siblings { "leo" } else { "maya" }, run_ages[run.age])
    status = fates[run.fate % fates.size]
    request = Request { need, posted_at: now - age, changed_at: now, status, revised_at: now }
    for n in 0..run_sizes[run.size] {
      before.requests.put(("mom", "{i} {n}"), Private(owner, request))
    }

    if owner == "maya" and age < 24h { posted += run_sizes[run.size] }
  }

  var after = copy before
  after.requests.put(("mom", "new"), Private("maya", Request {
    need,
    posted_at: now,
    changed_at: now,
  }))

  expect (broken_rule(before, after, "maya", now) is none) == (posted < 100)

  var withdrawn = copy after
  closed = Request { need, posted_at: now, changed_at: now, status: :withdrawn }
  withdrawn.requests.put(("mom", "new"), Private("maya", closed))
  expect broken_rule(after, withdrawn, "maya", now) is none
}

test "a request can't get round that limit by saying that it was posted sooner" {
  need = Need { title: "Tape", details: "", deadline: hour(48) }
  (id, checklist) = each(("glue", some(errand())), ("tape", none))
  request = Request {
    need,
    posted_at: hour(-24),
    changed_at: hour(0),
    revised_at: hour(0),
    checklist,
  }

  expect not is_allowed("maya", db => db.requests.put(("mom", id), Private("maya", request)))
}

type Action =
  | accept(id: Few, size: Few, due: Few)
  | finish(id: Few)
  | set_slot(id: Few, starts: Few, size: Few)
  | remove_slot(id: Few)
  | wait(size: Few)

// The rules don't call the planner, so this finds a mistake in either. A rule that asked for more
// than the planner gives would refuse a family's honest changes.
test "the rules accept whatever the planner makes of a week, as it changes" (
  actions: List<Action>,
) {
  var db = State {}, now = hour(0)
  for action in actions {
    if action is :wait(size) { now += 457s * size }
    before = copy db
    match action {
      :accept(id, size, due) => {
        put_request(edit db, "{id}", "maya", :accepted, due: 3 + due, steps: errand(5 + size * 10))
      }
      :finish(id) => put_request(edit db, "{id}", "maya", :done(false))
      :set_slot(id, starts, size) => {
        taken = db.coming_slots("mom", now).any(it => it.id != "{id}" and it.starts == hour(starts))
        if not taken { put_slot(edit db, "{id}", starts, 10 + size * 10) }
      }
      :remove_slot(id) => db.slots.remove(("mom", "{id}"))
      :wait(_) => {}
    }

    replan(before, edit db, now)
    expect db.has_sound_plan("mom") and db.has_fresh_plan(before, "mom", now)
    expect db.minutes_behind("mom", now) <= before.minutes_behind("mom", now)
  }
}

data DrawnStep { id: Few, size: Few, wait: Few, is_at_home: Bool }
type DrawnSteps = List<DrawnStep> where 1 <= it.size <= 4

type StepAction =
  | accept(id: Few, steps: DrawnSteps)
  | tick(id: Few)
  | tick_and_undo(id: Few)
  | untick(id: Few)
  | choose(id: Few, step: Few, starts: Few)
  | set_slot(starts: Few, size: Few, is_at_home: Bool)
  | remove_slot(starts: Few)
  | wait(size: Few)

fn to_steps(drawn: DrawnSteps) -> List<Step> {
  var steps = List<Step>()
  for it in drawn {
    if steps.any(step => step.id == it.id) { continue }
    place: Place = if it.is_at_home { :home } else { :shops }
    steps.push(Step { id: it.id, place, minutes: 5 + it.size * 5, wait_hours: max(0, it.wait - 3) })
  }

  steps
}

// Makes a change to one of Maya's requests. If that's refused, the request stays as it was.
fn change_request(edit db: State, id: Few, change: fn(edit Request) fails calls.CallError) {
  if not db.requests.has(("mom", "{id}")) {
    put_request(edit db, "{id}", "maya", :waiting, due: 5 + id)
  }

  var request = request_in(db.requests.get(("mom", "{id}"))) else never
  change(edit request) catch _ { return }
  db.requests.put(("mom", "{id}"), Private("maya", request))
}

fn tick_next(edit db: State, id: Few, now: Moment) {
  change_request(edit db, id, request => request.tick(request.checklist?.to_do[0].id else 0, now))
}

fn take_back(edit db: State, id: Few, now: Moment) {
  change_request(edit db, id, request => match request.status {
    :done(_) => request.reopen(now)
    else => request.untick(request.checklist?.ticked.last()?.step.id else 0)
  })
}

fn expect_good_plan(before: State, after: State, now: Moment) {
  expect after.has_sound_plan("mom") and after.has_fresh_plan(before, "mom", now)
  expect after.plan_of("mom").has_true_choices(after.accepted("mom"))
}

// Unlike the app, this chooses even a slot that can't hold the step.
fn choose_any_slot(edit db: State, id: Few, step: Few, starts: Few) {
  accepted = db.accepted("mom")
  chain = accepted.get(id % max(accepted.size, 1)) else return
  key = chain.steps[step % chain.steps.size].key()
  _ = db.plans.update("mom", plan => { plan.choices[key] = :in_slot("{starts}") })
}

// The slots begin on the hour, and those of 60 minutes touch the next.
test "the rules accept whatever the planner makes of steps, as they're changed, chosen and ticked" (
  first_steps: [DrawnSteps; 3],
  actions: List<StepAction>,
) {
  var db = State {}, now = hour(0)
  for starts in 0..6 {
    put_slot(edit db, "{starts}", starts, 60, Place.all[starts % 3 % 2])
  }

  opening_moves = List.filled_by(3, id => StepAction.accept(Few.of(id) else never, first_steps[id]))
  for action in opening_moves + actions {
    if action is :wait(size) { now += 613s * size }
    before = copy db
    match action {
      :accept(id, drawn) => {
        to_do = Steps.of(to_steps(drawn)) else never
        change_request(edit db, id, request => request.accept(to_do, now))
      }
      :tick(id) | :tick_and_undo(id) => tick_next(edit db, id, now)
      :untick(id) => take_back(edit db, id, now)
      :choose(id, step, starts) => choose_any_slot(edit db, id, step, starts)
      :set_slot(starts, size, is_at_home) => put_slot(
        edit db,
        "{starts}",
        starts,
        10 + size * 10,
        if is_at_home { :home } else { :shops },
      )
      :remove_slot(starts) => db.slots.remove(("mom", "{starts}"))
      :wait(_) => {}
    }

    replan(before, edit db, now)
    expect_good_plan(before, db, now)
    expect action is :choose(_, _, _) or db.has_choices_of(before, "mom")
    expect db.minutes_behind("mom", now) <= before.minutes_behind("mom", now)

    if action is :tick_and_undo(id)
        and undo.record_for(before, "mom", "{id}", now) is some(record) {
      var ticked = copy db
      ticked.undo_records.put("mom", record)
      take_back(edit db, id, now)
      planning.replan(edit db, "mom", planning.under_way_in(record.plan, db, "mom", now), now)
      expect_good_plan(ticked, db, now)
      begun = db.work_begun(db.plan_of("mom"), "mom", now)
      expect before.work_begun(record.plan, "mom", now).all(work => begun.has(work))
    }
  }
}
