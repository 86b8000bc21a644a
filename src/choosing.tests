// Choosing a sooner slot for a step.
import calls { Edit }
import tasks
import server/scenarios { TestClient, kill, start, wait }
import ../share/step { Step }
import ./deciding
import ./desk
import ./main { play }
import ./my_requests
import ./scene_helpers {
  Household, add_slot, agree, ask, bake, buy, choose_day, glue, household, joined, mark_as_done,
  on_desk, one_step, paint, placed, progress, ready, resize, slot_on, tick_step, uniform,
}

// The days of March that are on a step's list.
fn listed(parent: TestClient, id: Str, step_id: Int = 0) -> List<Int> {
  parent.send(Server.choosing.sooner_slots(id, step_id)).map(slot => slot.own.free_time.day.day)
}

test "a step stays in its chosen slot until it's left to the app" with scenarios {
  play(() => {
    home = household()
    (mom, id) = (home.mom, uniform(home))
    expect listed(mom, id) == [1]
    choose_day(mom, id, 1)
    expect placed(mom) == ["1: Uniform"] and progress(home.leo) == ready(1, "20:00")
    _ = add_slot(mom, 2, "19:00", 60)
    kill()
    start([])
    expect placed(mom) == ["1: Uniform"] and listed(mom, id).is_empty()
    mom.send(Server.choosing.leave_to_app(id, 0))
    expect placed(mom) == ["3: Uniform"] and listed(mom, id) == [1, 2]
  })
}

test "a step can only be brought forward as far as the one before it" with scenarios {
  play(() => {
    Household { mom, maya, .. } = household()
    _ = add_slot(mom, 4, "19:00", 60)
    id = agree(mom, maya, "Cupcakes", 5, [buy, bake])
    expect listed(mom, id, bake.id).is_empty() and listed(mom, id, buy.id) == [2]
    sent = maya.post_call(Server.my_requests.list()).body
    choose_day(mom, id, 2, buy.id)
    expect placed(mom) == ["2: Buy", "4: Bake"]
    expect maya.post_call(Server.my_requests.list()).body == sent
    expect listed(mom, id, bake.id) == [3]
    choose_day(mom, id, 3, bake.id)
    expect placed(mom) == ["2: Buy", "3: Bake"] and progress(maya) == ready(3, "20:00")

    is_for_both = each(false, true)
    mom.send(Server.choosing.leave_to_app(id, if is_for_both { none } else { bake.id }))
    expect placed(mom) == [if is_for_both { "4: Buy" } else { "2: Buy" }, "4: Bake"]
  })
}

test "the list keeps to the wait after a planned step or a ticked one" with scenarios {
  play(() => {
    Household { mom, maya, .. } = household()
    _ = add_slot(mom, 4, "19:00", 60)
    is_ticked = each(false, true)
    is_in_time = each(false, true)
    wait_hours = (if is_ticked { 58 } else { 47 }) + (if is_in_time { 0 } else { 1 })
    id = agree(mom, maya, "Volcano", 5, [Step { ..glue, wait_hours }, paint])
    if is_ticked { tick_step(mom, id, glue) }
    expect listed(mom, id, paint.id) == if is_in_time { [3] } else { [] }
  })
}

test "the list has a slot with just enough minutes, and none that has begun" with scenarios {
  play(() => {
    home = household()
    (mom, id) = (home.mom, uniform(home))
    resize(mom, 1, 29)
    expect listed(mom, id).is_empty()
    resize(mom, 1, 30)
    expect listed(mom, id) == [1] and listed(mom, id, step_id: 7).is_empty()
    resize(mom, 1, 60)
    wait(10h)
    expect listed(mom, id).is_empty()
    expect choose_day(mom, id, each(1, 2, 3)) fails e and e.kind is :invalid
    expect placed(mom) == ["3: Uniform"]
  })
}

test "a choice holds its slot against a request that's due later" with scenarios {
  play(() => {
    home = household()
    (mom, id) = (home.mom, uniform(home))
    resize(mom, 3, 30)
    choose_day(mom, id, 1)
    costume = ask(home.maya, "Costume", 6)
    expect mom.send(Server.desk.outlook(costume, one_step(60))).verdict is :left_out(_)
    mom.send(Server.deciding.accept(on_desk(mom, costume), one_step(60)))
    expect placed(mom) == ["1: Uniform"] and progress(home.maya) == :no_time_yet
    mom.send(Server.choosing.leave_to_app(id, 0))
    expect placed(mom) == ["1: Costume", "3: Uniform"]
  })
}

test "a child's choice is refused, and so is one from a screen that's out of date" with scenarios {
  play(() => {
    home = household()
    (mom, id) = (home.mom, uniform(home))
    choosing_monday = Server.choosing.choose(on_desk(mom, id), 0, Seen.of(slot_on(mom, 1)))
    expect home.leo.send(choosing_monday) fails e and e.kind is :forbidden
    _ = agree(mom, home.maya, "Costume", 6, one_step(45))
    before = mom.send(Server.desk.get())
    expect mom.send(choosing_monday) fails e
      and e.message == "That slot can't take this step any more."
    expect mom.send(Server.desk.get()) == before and placed(mom) == ["1: Costume", "3: Uniform"]
  })
}

test "another family's parent can't list, make or clear a choice, or tick its step" with scenarios {
  play(() => {
    home = household()
    (mom, dad, id) = (home.mom, joined("Dad"), uniform(home))
    _ = add_slot(mom, 2, "07:00", 60)
    choose_day(mom, id, 2)
    (seen, monday) = (on_desk(mom, id), Seen.of(slot_on(mom, 1)))
    expect dad.send(Server.choosing.sooner_slots(id, 0)) fails e and e.kind is :not_found
    expect dad.send(Server.choosing.choose(seen, 0, monday)) fails e and e.kind is :not_found
    expect dad.send(Server.choosing.leave_to_app(id, 0)) fails e and e.kind is :not_found
    expect dad.send(Server.deciding.tick(seen, 0)) fails e and e.kind is :not_found
    expect placed(mom) == ["2: Uniform"]
  })
}

test "a choice is refused if its request or its slot has changed since it was shown"
    with scenarios {
  play(() => {
    home = household()
    (mom, id) = (home.mom, uniform(home))
    choosing_monday = Server.choosing.choose(on_desk(mom, id), 0, Seen.of(slot_on(mom, 1)))
    if each(true, false) {
      resize(mom, 1, 45)
    } else {
      mom.send(Server.deciding.accept(on_desk(mom, id), one_step(20)))
    }

    expect mom.send(choosing_monday) fails e and e.message.contains("changed")
    expect placed(mom) == ["3: Uniform"] and listed(mom, id) == [1]
  })
}

test "of two steps that are brought forward at once, only one gets the room" with scenarios {
  play(() => {
    simulate(only: [], () => {
      home = household()
      mom = home.mom
      resize(mom, 1, 30)
      seen =
        [uniform(home), agree(mom, home.maya, "Hem", 5, one_step(30))].map(id => on_desk(mom, id))
      monday = Seen.of(slot_on(mom, 1))
      replies = tasks.map_index(2, i => mom.post_call(Server.choosing.choose(seen[i], 0, monday)))
      expect replies.count(reply => reply.status() == 200) == 1
      expect placed(mom)
        == if replies[0].status() == 200 {
          ["1: Uniform", "3: Hem"]
        } else {
          ["1: Hem", "3: Uniform"]
        }
    })
  })
}

type Meanwhile = chosen | cleared | mark_cleared | nothing_to_clear | refused

test "for Undo, making or clearing a choice is a change" with scenarios {
  meanwhile = Meanwhile.all[each(0..Meanwhile.all.size)]
  play(() => {
    Household { mom, maya, leo } = household()
    (form, shoes) =
      (agree(mom, maya, "Form", 2, one_step(60)), agree(mom, leo, "Shoes", 5, one_step(20, :shops)))
    if meanwhile is :cleared | :mark_cleared { choose_day(mom, shoes, 2) }
    if meanwhile is :mark_cleared { resize(mom, 2, 10) }
    wait(10h + 30m)
    mark_as_done(mom, form)
    match meanwhile {
      :chosen => choose_day(mom, shoes, 2)
      :cleared | :mark_cleared | :nothing_to_clear =>
        mom.send(Server.choosing.leave_to_app(shoes, 0))
      :refused => expect choose_day(mom, shoes, 3) fails _
    }

    // With half of its slot gone, only its old place would hold it.
    mom.send(Server.deciding.reopen(form))
    expect placed(mom).has("1: Form") == (meanwhile is :nothing_to_clear | :refused)
  })
}
