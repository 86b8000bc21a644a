// These tests break each rule in `State.rules` on purpose. The mutations never do, so nothing else
// would notice if a rule were weakened or removed.
import ../share/effort { Effort, Minutes, Place }
import ./person { Child }
import ./plan { Booking }
import ./request { Need, Status }

fn a_parent() -> Person { Person { name: "Parent", role: :parent("UTC") } }

fn child_of(parent_id: Str) -> Person {
  Person { name: "Child", role: :child(Child { parent_id, username: "child", color: 0 }) }
}

fn hour(n: Int) -> Moment { Moment.epoch() + 1h * n }

const errand: Status = :accepted(Effort { place: :shops, minutes: 20 })

fn put_request(edit db: State, id: Str, owner: Str, status: Status, due: Int = 48) {
  need = Need { title: "Glue", details: "", deadline: hour(due) }
  request = Request { need, asked_at: hour(0), changed_at: hour(0), status }
  db.requests.put(("mom", id), Private(owner, request))
}

fn put_slot(edit db: State, id: Str, starts: Int, minutes: Minutes, place: Place = :shops) {
  db.slots.put(("mom", id), Private("mom", Slot {
    place,
    starts: hour(starts),
    minutes,
    label: "",
  }))
}

// Mom has two children, Maya and Leo, and has accepted Maya's request for glue.
fn sample_state() -> State {
  var sample = State {}
  sample.people.insert("mom", a_parent())
  for id in ["maya", "leo"] { sample.people.insert(id, child_of("mom")) }
  put_request(edit sample, "glue", "maya", errand)
  put_slot(edit sample, "lunch", 12, 30)
  sample
}

// Returns whether the rules let `user_id` make this edit to the sample.
fn is_allowed(user_id: Str, make_edit: fn(edit State)) -> Bool {
  before = sample_state()
  var after = copy before, tx = saved_state.fake_tx(user_id, Moment.epoch())
  make_edit(edit after)
  saved_state.run_rules(before, after, edit tx)
  tx.broken_rule is none
}

test "only the parent changes who is in a family" {
  expect is_allowed("dad", db => db.people.put("dad", a_parent()))
  expect not is_allowed("mom", db => db.people.put("dad", a_parent()))
  expect not is_allowed("dad", db => db.people.remove("mom"))
  expect is_allowed("mom", db => db.people.put("sam", child_of("mom")))
  expect not is_allowed(each("dad", "maya"), db => db.people.put("sam", child_of("mom")))
  expect not is_allowed("dad", db => db.people.put("maya", child_of("dad")))
  expect not is_allowed("maya", db => db.people.put("maya", a_parent()))
}

test "a child writes only their own requests, in their own family" {
  expect is_allowed("leo", db => put_request(edit db, "tape", "leo", :waiting))
  expect not is_allowed(each("maya", "mom"), db => put_request(edit db, "tape", "leo", :waiting))
  expect not is_allowed("dad", db => put_request(edit db, "tape", "dad", :waiting))
  expect is_allowed("maya", db => put_request(edit db, "glue", "maya", :withdrawn))
  expect not is_allowed("leo", db => put_request(edit db, "glue", each("maya", "leo"), :withdrawn))
  expect not is_allowed("leo", db => db.requests.remove(("mom", "glue")))
}

test "only the parent decides a request, and they don't rewrite it" {
  decision: Status =
    each(:declined("No."), :done(none), :accepted(Effort { place: :home, minutes: 5 }))
  expect is_allowed("mom", db => put_request(edit db, "glue", "maya", decision))
  expect not is_allowed(each("maya", "dad"), db => put_request(edit db, "glue", "maya", decision))
  expect not is_allowed("mom", db => put_request(edit db, "glue", "leo", decision))
  expect not is_allowed("mom", db => put_request(edit db, "glue", "maya", :waiting, due: 72))
}

test "moving a deadline sends the request back" {
  due = each(24, 72)
  expect is_allowed("maya", db => put_request(edit db, "glue", "maya", :waiting, due))
  expect not is_allowed(
    "maya",
    db => put_request(edit db, "glue", "maya", each(errand, :withdrawn), due),
  )
}

test "only the parent changes their notes" {
  expect is_allowed("mom", db => db.notes.put(("mom", "glue"), Private("mom", "Try the attic.")))
  expect not is_allowed(
    "mom",
    db => db.notes.put(("mom", "glue"), Private("maya", "Try the attic.")),
  )
  expect not is_allowed(
    "maya",
    db => db.notes.put(("mom", "glue"), Private(each("mom", "maya"), "Hurry!")),
  )
}

test "a note needs its request" {
  expect not is_allowed(
    "mom",
    db => db.notes.put(("mom", "tape"), Private("mom", "Try the attic.")),
  )
}

test "only the parent changes their slots" {
  expect is_allowed("mom", db => put_slot(edit db, "evening", 19, 60))
  expect not is_allowed(
    each("maya", "dad"),
    db => put_slot(edit db, each("evening", "lunch"), 19, 60),
  )
}

test "a slot may touch another of its family's, but not overlap it" {
  expect is_allowed("mom", db => put_slot(edit db, "before", 11, 60))
  expect not is_allowed("mom", db => put_slot(edit db, "before", 11, each(61, 200), :home))
  expect not is_allowed("mom", db => put_slot(edit db, "within", 12, each(1, 30)))
  expect is_allowed("mom", db => put_slot(edit db, "lunch", 12, 60))
  expect not is_allowed("mom", db => {
    put_slot(edit db, "evening", 19, 61)
    put_slot(edit db, "night", 20, 60)
  })

  same_time = Slot { place: :shops, starts: hour(12), minutes: 30, label: "" }
  expect is_allowed("dad", db => db.slots.put(("dad", "lunch"), Private("dad", same_time)))
}

// Returns whether the rules let these requests be booked into lunch, once the sample has been
// edited.
fn may_book(ids: [Str], ends: Moment = hour(12) + 30m, prepare: fn(edit State)) -> Bool {
  var before = sample_state()
  prepare(edit before)
  var after = copy before, tx = saved_state.fake_tx("mom", hour(0))
  bookings = Map.of(ids, id => (Text(id), Booking { slot_id: "lunch", ends }))
  after.plans.put("mom", Plan { bookings })
  saved_state.run_rules(before, after, edit tx)
  tx.broken_rule is none
}

test "a request is placed only if it's accepted, and in a slot of its kind" {
  expect may_book(["glue"], _ => {})
  expect not may_book(["glue"], db => put_slot(edit db, "lunch", 12, 30, :home))
  expect not may_book(["glue"], db => db.slots.remove(("mom", "lunch")))
  expect not may_book(
    ["glue"],
    db => put_request(edit db, "glue", "maya", each(:waiting, :done(none))),
  )
  expect not may_book(["glue"], ends: hour(12), _ => {})
}

test "a request's slot ends before its deadline" {
  minutes = each(59, 60)
  ends = hour(47) + 1m * minutes
  expect may_book(["glue"], ends, db => put_slot(edit db, "lunch", 47, minutes)) == (minutes == 59)
}

test "no slot is overfilled" {
  minutes = each(10, 11)
  status: Status = :accepted(Effort { place: :shops, minutes })
  expect may_book(["glue", "tape"], db => put_request(edit db, "tape", "leo", status))
    == (minutes == 10)
}

test "a change that should have made the plan again is refused" {
  var before = sample_state()
  booking = Booking { slot_id: "lunch", ends: hour(12) + 30m }
  before.plans.put("mom", Plan { bookings: Map.of(["glue"], id => (Text(id), booking)) })
  var after = copy before, tx = saved_state.fake_tx("mom", hour(0))
  if each(true, false) {
    put_slot(edit after, "lunch", 12, 30, :home)
  } else {
    put_request(edit after, "glue", "maya", :accepted(Effort { place: :shops, minutes: 31 }))
  }

  saved_state.run_rules(before, after, edit tx)
  expect tx.broken_rule is not none
}
