// Each of these plays a scene twice, changing only a secret, and fails if any route then sends an
// outsider something different. Unlike the proofs, they find new routes by themselves, and would
// notice a mutation that copied a secret to where a child may see it.
import calls { Edit, Seen }
import server/scenarios { TestClient, anonymous }
import server/two_worlds
import ../share/step { Step }
import ./asking
import ./choosing
import ./deciding
import ./main { play }
import ./notes
import ./scene_helpers {
  Household, add_slot, agree, as_accepted, as_waiting, ask, bake, buy, child_of, choose_day,
  free_time, household, joined, on_desk, one_step, slot_on, wish,
}
import ./slots { OwnSlot }

// Gives the child a request in every state, so that every part of their screen is in use. Their
// uniform is in Thursday's slot, which has 40 minutes to spare.
fn give_requests(parent: TestClient, child: TestClient) -> List<Text> {
  (form, pony, pen) = (ask(child, "Form", 5), ask(child, "Pony", 5), ask(child, "Pen", 5))
  parent.send(Server.deciding.finish(as_waiting(form, wish("Form", 5))))
  parent.send(Server.deciding.decline(as_waiting(pony, wish("Pony", 5)), "Not this year."))
  child.send(Server.asking.withdraw(Seen.of(OwnWish { id: pen, wish: wish("Pen", 5) })))
  _ = add_slot(parent, 4, "19:00", 60)
  uniform = agree(parent, child, "Uniform", 5, one_step(20))
  [
    form,
    pony,
    pen,
    uniform,
    ask(child, "Cleats", 5),
    agree(parent, child, "Glue", 5, one_step(15, :shops)),
  ]
}

type Fate = declined | moved | reworded | withdrawn | done | reopened | lengthened

test "a child can't tell what has become of a sibling's request" with scenarios {
  set_time_limit(5m)
  fate = each(Fate.declined, :moved, :reworded, :withdrawn, :done, :reopened, :lengthened)
  two_worlds.run(play, worlds => {
    mom = joined("Mom")
    (maya, leo) = (child_of(mom, "Maya"), child_of(mom, "Leo"))
    _ = give_requests(mom, leo)
    (id, cake) = (agree(mom, maya, "Cake", 5, one_step(20)), wish("Cake", 5))
    seen = as_accepted(id, cake, one_step(20))
    if fate is :reopened { mom.send(Server.deciding.finish(seen)) }

    // Only the parent is shown a request's length.
    owner = if fate is :lengthened { mom } else { maya }
    _ = worlds.secretly(owner: owner, outsiders: [leo], () => match fate {
      :declined => mom.post_call(Server.deciding.decline(seen, "Not after last time."))
      :moved => maya.post_call(Server.asking.revise(id, Edit.of(cake, wish("Cake", 3))))
      :reworded => maya.post_call(Server.asking.revise(id, Edit.of(cake, Wish {
        ..cake,
        title: "Pie",
        details: "For Leo",
      })))
      :withdrawn => maya.post_call(Server.asking.withdraw(Seen.of(OwnWish { id, wish: cake })))
      :done => mom.post_call(Server.deciding.finish(seen))
      :reopened => mom.post_call(Server.deciding.reopen(id))
      :lengthened => mom.post_call(Server.deciding.accept(seen, one_step(40)))
    })

    // These need an id and its wish to agree, so the test wouldn't make them up.
    _ = leo.post_call(Server.asking.revise(id, Edit.of(cake, wish("Cake", 4))))
    _ = leo.post_call(Server.asking.withdraw(Seen.of(OwnWish { id, wish: cake })))
    _ = leo.post_call(Server.deciding.finish(seen))
  })
}

test "a child who gets a sibling's place can't tell why it came free" with scenarios {
  set_time_limit(5m)
  two_worlds.run(play, worlds => {
    mom = joined("Mom")
    (maya, leo) = (child_of(mom, "Maya"), child_of(mom, "Leo"))
    _ = give_requests(mom, leo)
    (id, cake) = (agree(mom, maya, "Cake", 5, one_step(40)), wish("Cake", 5))
    _ = agree(mom, leo, "Hem", 6, one_step(40))
    seen = as_accepted(id, cake, one_step(40))
    _ = worlds.secretly_either(
      owner: maya,
      outsiders: [leo],
      () => mom.post_call(Server.deciding.decline(seen, "Not after last time.")),
      () => maya.post_call(Server.asking.withdraw(Seen.of(OwnWish { id, wish: cake }))),
    )
  })
}

test "a note doesn't reach a child when their request is answered or reopened" with scenarios {
  set_time_limit(5m)
  two_worlds.run(play, worlds => {
    mom = joined("Mom")
    leo = child_of(mom, "Leo")
    ids = give_requests(mom, leo)
    _ = worlds.secretly(owner: mom, outsiders: [leo], () => {
      for id in ids[1..] {
        _ = mom.send(Server.notes.write(id, Edit.of("", "Ask Grandma.")))
      }

      mom.post_call(Server.notes.write(ids[0], Edit.of("", "Ask Grandma.")))
    })

    _ = leo.post_call(Server.notes.write(ids[0], Edit.of("Ask Grandma.", "")))
    mom.send(Server.deciding.reopen(ids[0]))
    mom.send(Server.deciding.accept(as_waiting(ids[0], wish("Form", 5)), one_step(5)))

    mom.send(Server.deciding.decline(as_waiting(ids[4], wish("Cleats", 5)), "They still fit."))
  })
}

test "a child is told when their slot ends, and nothing else about their parent's week"
    with scenarios {
  set_time_limit(5m)
  two_worlds.run(play, worlds => {
    mom = joined("Mom")
    leo = child_of(mom, "Leo")
    _ = give_requests(mom, leo)
    _ = worlds.secretly(owner: mom, outsiders: [leo], () => {
      thursday = copy mom.send(Server.week.get(none)).slots[0].own
      mom.send(Server.slots.remove(Seen.of(thursday)))
      _ = (add_slot(mom, 4, "18:00", 120), add_slot(mom, 2, "12:00", 10, :shops))
      mom.post_call(Server.slots.add(free_time(3, "19:00", 60)))
    })
  })
}

type StepSecret = steps | tick | untick

// Each way, the cupcakes are ready on Wednesday at 20:00.
test "a child can't tell what steps their own request has, or which are ticked" with scenarios {
  set_time_limit(5m)
  secret = each(StepSecret.steps, :tick, :untick)
  two_worlds.run(play, worlds => {
    Household { mom, maya, leo } = household()
    id = agree(mom, maya, "Cupcakes", 5, [buy, bake])
    if secret is :untick { mom.send(Server.deciding.tick(on_desk(mom, id), buy.id)) }
    seen = on_desk(mom, id)
    _ = worlds.secretly(owner: mom, outsiders: [maya, leo], () => match secret {
      :steps => {
        soak = Step { id: 2, name: "Soak", place: :home, minutes: 5, wait_hours: 12 }
        mom.post_call(Server.deciding.accept(seen, [soak, buy, Step { ..bake, name: "Burn" }]))
      }
      :tick => mom.post_call(Server.deciding.tick(seen, buy.id))
      :untick => mom.post_call(Server.deciding.untick(id, buy.id))
    })

    _ = maya.post_call(Server.deciding.tick(seen, buy.id))
    _ = maya.post_call(Server.deciding.untick(id, buy.id))
    _ = maya.send(Server.asking.revise(id, Edit.of(wish("Cupcakes", 5), wish("Cupcakes", 6))))
  })
}

type ChoiceSecret = made | cleared | dropped

// Each way, the cupcakes are ready on Thursday at 20:00.
test "a child can't tell that a choice has been made, cleared or dropped" with scenarios {
  set_time_limit(5m)
  secret = each(ChoiceSecret.made, :cleared, :dropped)
  two_worlds.run(play, worlds => {
    Household { mom, maya, leo } = household()
    _ = add_slot(mom, 4, "19:00", 60)
    id = agree(mom, maya, "Cupcakes", 5, [buy, bake])
    if secret is not :made { choose_day(mom, id, 2, buy.id) }
    (seen, tuesday) = (on_desk(mom, id), Seen.of(slot_on(mom, 2)))
    _ = worlds.secretly(owner: mom, outsiders: [maya, leo], () => match secret {
      :made => mom.post_call(Server.choosing.choose(seen, buy.id, tuesday))
      :cleared => mom.post_call(Server.choosing.leave_to_app(id, buy.id))
      :dropped => mom.post_call(Server.slots.remove(tuesday))
    })

    _ = maya.post_call(Server.choosing.choose(seen, buy.id, tuesday))
    _ = maya.post_call(Server.choosing.leave_to_app(id, buy.id))

    // Sending it back forgets the secret, so its owner reads it first.
    _ = mom.send(Server.desk.get())
    _ = maya.send(Server.asking.revise(id, Edit.of(wish("Cupcakes", 5), wish("Cupcakes", 6))))
  })
}

test "a family can't tell what another is doing" with scenarios {
  set_time_limit(5m)
  two_worlds.run(play, worlds => {
    (mom, dad) = (joined("Mom"), joined("Dad"))
    (leo, ken) = (child_of(mom, "Leo"), child_of(dad, "Ken"))
    glue = give_requests(dad, ken)[5]
    _ = worlds.secretly(owner: mom, outsiders: [dad, ken], () => {
      mom.post_call(Server.notes.write(give_requests(mom, leo)[3], Edit.of("", "Ask Grandma.")))
    })

    _ = ken.send(Server.asking.revise(glue, Edit.of(wish("Glue", 5), wish("Glue", 4))))
  })
}
