// These tests break each rule in `State.rules` on purpose. The mutations never do, so nothing else
// would notice if a rule were weakened or removed.
import ./person { Child }

fn a_parent() -> Person { Person { name: "Parent", role: :parent("UTC") } }

fn child_of(parent_id: Str) -> Person {
  Person { name: "Child", role: :child(Child { parent_id, username: "child", color: 0 }) }
}

// Mom has two children, Maya and Leo.
fn sample_state() -> State {
  var sample = State {}
  sample.people.insert("mom", a_parent())
  for id in ["maya", "leo"] { sample.people.insert(id, child_of("mom")) }
  sample
}

// Returns whether the rules let `user_id` make this edit to the sample.
fn is_allowed(user_id: Str, make_edit: fn(edit State)) -> Bool {
  before = sample_state()
  var after = copy before, tx = saved_state.fake_tx(user_id, Moment.epoch())
  make_edit(edit after)
  saved_state.run_rules(before, after, edit tx)
  tx.broken_rule is none
}

test "only the parent changes who is in a family" {
  expect is_allowed("dad", db => db.people.put("dad", a_parent()))
  expect not is_allowed("mom", db => db.people.put("dad", a_parent()))
  expect not is_allowed("dad", db => db.people.remove("mom"))
  expect is_allowed("mom", db => db.people.put("sam", child_of("mom")))
  expect not is_allowed(each("dad", "maya"), db => db.people.put("sam", child_of("mom")))
  expect not is_allowed("dad", db => db.people.put("maya", child_of("dad")))
  expect not is_allowed("maya", db => db.people.put("maya", a_parent()))
}
