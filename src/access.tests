import calls { Edit, Seen }
import server/access_test { Customer }
import server/request_search
import server/scenarios { Reply, TestClient, anonymous }
import server/two_worlds
import ../share/place_and_length { Minutes }
import ./asking { OwnWish, Wish }
import ./choosing
import ./deciding
import ./desk
import ./family
import ./main { play }
import ./my_requests
import ./notes
import ./scene_helpers {
  add_slot, agree, as_accepted, as_waiting, ask, bake, buy, child_of, choose_day, free_time, id_of,
  joined, one_step, wish,
}
import ./slots { FreeTime, OwnSlot }

// This fails if someone can see or change what's another family's. It finds each export by itself.
test "each route keeps families apart" with scenarios {
  set_time_limit(5m)
  access_test.run(play, set_up_family, [
    :shared("/_calls/account/join"), :shared("/_calls/reset/*"),
  ])
}

// This sends generated calls, moves the clock and restarts the server. It fails if one gets a 500,
// as it would for breaking a rule.
test "no call breaks a rule" (seed: request_search.Seed) with scenarios {
  set_time_limit(10m)
  request_search.run(play, seed, set_up_family)
}

// Each of the next tests plays a scene twice, changing only a secret, and fails if any route then
// sends an outsider something different.
test "a child can't tell that a sibling has asked for something" with scenarios {
  set_time_limit(5m)
  two_worlds.run(play, worlds => {
    mom = joined("Mom")
    (maya, leo) = (child_of(mom, "Maya"), child_of(mom, "Leo"))
    _ = (add_slot(mom, 2, "19:00", 30), agree(mom, leo, "Uniform", 5, one_step(30)))
    _ = worlds.secretly(
      owner: maya,
      outsiders: [leo, anonymous()],
      () => maya.post_call(Server.asking.post(wish("A present for Leo", 4))),
    )
  })
}

test "a child can't tell what it is that has taken their place" with scenarios {
  set_time_limit(5m)
  two_worlds.run(play, worlds => {
    mom = joined("Mom")
    (maya, leo) = (child_of(mom, "Maya"), child_of(mom, "Leo"))
    _ = (add_slot(mom, 2, "19:00", 30), agree(mom, leo, "Uniform", 5, one_step(30)))
    _ = worlds.secretly_either(
      owner: maya,
      outsiders: [leo],
      () => post_agreed(mom, maya, wish("A present for Leo", 4), 20),
      () => post_agreed(mom, maya, wish("A talk", 3), 10),
    )
  })
}

fn post_agreed(parent: TestClient, child: TestClient, secret: Wish, minutes: Minutes) -> Reply {
  seen = as_waiting(child.send(Server.asking.post(secret)), secret)
  parent.post_call(Server.deciding.accept(seen, one_step(minutes)))
}

test "a child can't tell that their parent has written a note, or named a slot" with scenarios {
  set_time_limit(5m)
  two_worlds.run(play, worlds => {
    mom = joined("Mom")
    (maya, evening) = (child_of(mom, "Maya"), free_time(2, "19:00", 30))
    (slot_id, id) = (mom.send(Server.slots.add(evening)), agree(mom, maya, "Cake", 5, one_step(30)))
    _ = worlds.secretly(owner: mom, outsiders: [maya, anonymous()], () => {
      named = FreeTime { ..evening, label: "After therapy" }
      _ = mom.send(Server.slots.change(slot_id, Edit.of(evening, named)))
      mom.post_call(Server.notes.write(id, Edit.of("", "Hide the candles.")))
    })
  })
}

// A child is refused every route that isn't listed here, including one that's added later.
const not_for_children = """
  /_calls/* except /_calls/asking/* /_calls/my_requests/list
  /_calls/account/* /_calls/reset/* /_calls/session /_calls/sign_out
  """

// This is called for each of two families, on one server.
fn set_up_family(name: Str) -> Customer {
  (parent, signed_out) = (joined(name), joined("old-{name}"))
  expect signed_out.post("/_calls/sign_out", "").status() == 204
  (child, leaver) = (child_of(parent, "kid-{name}"), child_of(parent, "left-{name}"))
  ask_for_things(child, name)
  _ = ask(leaver, "Tape for {name}", 5)
  parent.send(Server.family.remove_child(id_of(parent, "left-{name}")))
  decide_things(parent, child, name)
  cake = agree(parent, child, "A cake for {name}", 5, [buy, bake])
  button = agree(parent, child, "A button for {name}", 5, one_step(10))
  parent.send(Server.family.set_time_zone("Europe/London"))
  enter_slots(parent, name)
  choose_slots(parent, button, name)
  tick_steps(parent, cake, name)
  Customer {
    people: [parent, copy child],
    refused: [
      (signed_out, "/_calls/account/me"),
      (child, not_for_children),
      (
        leaver,
        "/_calls/* except /_calls/account/join /_calls/account/sign_in /_calls/reset/* /_calls/session",
      ),
    ],
  }
}

// The test copies these calls, since it can't make up a time of day.
fn ask_for_things(child: TestClient, name: Str) {
  (glue, pen) = ("Glue for {name}", "A pen for {name}")
  _ = child.send(Server.asking.revise(ask(child, glue, 5), Edit.of(wish(glue, 5), wish(glue, 4))))
  child.send(Server.asking.withdraw(Seen.of(OwnWish {
    id: ask(child, pen, 5),
    wish: wish(pen, 5),
  })))

  _ = child.send(Server.my_requests.list())
}

fn enter_slots(parent: TestClient, name: Str) {
  (evening, spare) = (free_time(2, "19:00", 30, :shops), free_time(3, "19:00", 30))
  labeled = Edit.of(evening, FreeTime { ..evening, label: "Evening of {name}" })
  _ = parent.send(Server.slots.change(parent.send(Server.slots.add(evening)), labeled))
  seen = OwnSlot { id: parent.send(Server.slots.add(spare)), free_time: spare }
  parent.send(Server.slots.remove(Seen.of(seen)))
}

fn decide_things(parent: TestClient, child: TestClient, name: Str) {
  (form, pony) = ("A form for {name}", "A pony for {name}")
  _ = (add_slot(parent, 1, "19:00", 20), agree(parent, child, "Socks for {name}", 5, one_step(20)))
  urgent = ask(child, "A hat for {name}", 2)
  _ = parent.send(Server.desk.outlook(urgent, one_step(20)))
  _ = parent.send(Server.notes.write(urgent, Edit.of("", "A note of {name}")))
  form_id = ask(child, form, 5)
  parent.send(Server.deciding.finish(as_waiting(form_id, wish(form, 5))))
  parent.send(Server.deciding.reopen(form_id))
  parent.send(
    Server.deciding.decline(as_waiting(ask(child, pony, 5), wish(pony, 5)), "No, {name}.")
  )
}

fn tick_steps(parent: TestClient, id: Str, name: Str) {
  seen = as_accepted(id, wish("A cake for {name}", 5), [buy, bake])
  parent.send(Server.deciding.tick(seen, buy.id))
  parent.send(Server.deciding.untick(id, buy.id))
}

fn choose_slots(parent: TestClient, id: Str, name: Str) {
  for day in [2, 3, 4] {
    _ = parent.send(Server.slots.add(FreeTime {
      ..free_time(day, "07:00", 10),
      label: "Dawn of {name}",
    }))
  }

  _ = parent.send(Server.choosing.sooner_slots(id, 0))
  choose_day(parent, id, 3)
  parent.send(Server.choosing.leave_to_app(id, 0))
  choose_day(parent, id, 3)
}
