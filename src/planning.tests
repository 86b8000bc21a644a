// The plan, as the children see it.
import calls { Edit, Seen }
import tasks
import server/scenarios { TestClient, kill, start, wait }
import ../share/step { Step }
import ./asking { OwnWish }
import ./deciding
import ./desk
import ./family
import ./main { play }
import ./my_requests { Progress }
import ./scene_helpers {
  Household, add_slot, agree, as_accepted, as_waiting, ask, at, child_of, free_time, household,
  id_of, joined, march, on_desk, one_step, placed, progress, ready, wish,
}
import ./slots { OwnSlot }

test "the plan follows the slots as they're added, changed and removed" with scenarios {
  play(() => {
    mom = joined("Mom", "America/Chicago")
    maya = child_of(mom, "Maya")
    _ = (agree(mom, maya, "Poster board", 5, one_step(20, :shops)), add_slot(mom, 4, "19:00", 60))
    expect progress(maya) == :no_time_yet
    _ = add_slot(mom, 2, "12:00", 30, :shops)
    expect progress(maya) == ready(2, "12:30")

    (long, short) = (free_time(4, "12:00", 45, :shops), free_time(4, "12:00", 19, :shops))
    id = mom.send(Server.slots.add(long))
    expect progress(maya) == ready(4, "12:45")
    _ = mom.send(Server.slots.change(id, Edit.of(long, short)))
    expect progress(maya) == ready(2, "12:30")
    _ = mom.send(Server.slots.change(id, Edit.of(short, long)))
    mom.send(Server.slots.remove(Seen.of(OwnSlot { id, free_time: long })))
    expect progress(maya) == ready(2, "12:30")
  })
}

type Ending = moved | withdrawn | declined | done | child_removed

test "a request gives its place up, however it stops being accepted" with scenarios {
  play(() => {
    mom = joined("Mom")
    (maya, leo) = (child_of(mom, "Maya"), child_of(mom, "Leo"))
    _ = (add_slot(mom, 2, "19:00", 30), agree(mom, leo, "Uniform", 5, one_step(30)))
    (id, costume) = (agree(mom, maya, "Costume", 4, one_step(30)), wish("Costume", 4))
    expect progress(maya) == ready(2, "19:30") and progress(leo) == :no_time_yet

    seen = as_accepted(id, costume, one_step(30))
    ending: Ending = each(:moved, :withdrawn, :declined, :done, :child_removed)
    match ending {
      :moved => _ = maya.send(Server.asking.revise(id, Edit.of(costume, wish("Costume", 3))))
      :withdrawn => maya.send(Server.asking.withdraw(Seen.of(OwnWish { id, wish: costume })))
      :declined => mom.send(Server.deciding.decline(seen, "Sorry!"))
      :done => mom.send(Server.deciding.finish(seen))
      :child_removed => mom.send(Server.family.remove_child(id_of(mom, "Maya")))
    }

    expect progress(leo) == ready(2, "19:30")
  })
}

test "a request that its child changes takes its turn in a tie from the change" with scenarios {
  play(() => {
    mom = joined("Mom")
    (maya, leo) = (child_of(mom, "Maya"), child_of(mom, "Leo"))
    (_, id) = (add_slot(mom, 3, "19:00", 30), ask(maya, "A puppy", 5))
    mom.send(Server.deciding.decline(as_waiting(id, wish("A puppy", 5)), "No."))
    wait(1h)
    _ = agree(mom, leo, "Uniform", 5, one_step(30))
    wait(1h)
    is_tie = each(true, false)
    cupcakes = wish("Cupcakes", 5, if is_tie { "08:00" } else { "07:30" })
    _ = maya.send(Server.asking.revise(id, Edit.of(wish("A puppy", 5), cupcakes)))
    mom.send(Server.deciding.accept(as_waiting(id, cupcakes), one_step(30)))

    (first, second) = if is_tie { (leo, maya) } else { (maya, leo) }
    expect progress(first) == ready(3, "19:30") and progress(second) == :no_time_yet
  })
}

test "a copied week's slots are filled at once" with scenarios {
  play(() => {
    mom = joined("Mom")
    maya = child_of(mom, "Maya")
    _ = (add_slot(mom, 2, "19:00", 30), agree(mom, maya, "Costume", 12, one_step(30)))
    _ = mom.send(Server.slots.copy_week_before(march(8)))
    expect progress(maya) == ready(9, "19:30")
  })
}

test "work stays in a slot that has begun, and is missed if the slot ends first" with scenarios {
  play(() => {
    mom = joined("Mom")
    (maya, leo) = (child_of(mom, "Maya"), child_of(mom, "Leo"))
    _ = (add_slot(mom, 1, "09:30", 30), agree(mom, maya, "Costume", 5, one_step(30)))
    wait(40m)
    _ = agree(mom, leo, "Form", 2, one_step(5))
    expect progress(maya) == ready(1, "10:00") and progress(leo) == :no_time_yet

    if each(true, false) {
      kill()
      wait(30m)
      start([])
    } else {
      wait(30m)
    }

    expect progress(maya) == :missed and progress(leo) == :no_time_yet
    _ = add_slot(mom, 6, "09:30", 30)
    expect progress(maya) == :missed
    _ = add_slot(mom, 3, "09:30", 30)
    expect progress(maya) == ready(3, "10:00")
  })
}

test "a slot that's moved to a time that has begun only offers what's left of it" with scenarios {
  play(() => {
    mom = joined("Mom")
    (maya, thursday) = (child_of(mom, "Maya"), free_time(4, "19:00", 60))
    id = mom.send(Server.slots.add(thursday))
    _ = (add_slot(mom, 3, "19:00", 60), agree(mom, maya, "Costume", 5, one_step(60)))
    _ = mom.send(Server.slots.change(id, Edit.of(thursday, free_time(1, "08:05", 60))))
    expect progress(maya) == ready(3, "20:00")
  })
}

test "a slot that's moved to start now goes to the earliest deadline" with scenarios {
  play(() => {
    mom = joined("Mom")
    (maya, leo, thursday) = (child_of(mom, "Maya"), child_of(mom, "Leo"), free_time(4, "19:00", 30))
    id = mom.send(Server.slots.add(thursday))
    _ = (agree(mom, leo, "Form", 2, one_step(20)), agree(mom, maya, "Costume", 5, one_step(20)))
    _ = mom.send(Server.slots.change(id, Edit.of(thursday, free_time(1, "09:00", 30))))
    expect progress(leo) == ready(1, "09:30") and progress(maya) == :no_time_yet
  })
}

test "work that's under way is only made longer where it is if there's time left" with scenarios {
  play(() => {
    mom = joined("Mom")
    maya = child_of(mom, "Maya")
    (_, id) = (add_slot(mom, 1, "08:10", 60), agree(mom, maya, "Costume", 5, one_step(5)))
    _ = add_slot(mom, 3, "19:00", 60)
    (steps, was) = (one_step(each(10, 11, 60)), one_step(5))
    outlook = mom.send(Server.desk.outlook(id, steps))
    seen = as_accepted(id, wish("Costume", 5), was)
    mom.send(Server.deciding.accept(seen, steps))

    (day, starts, ends) = if steps[0].minutes == 10 {
      (1, "08:10", "09:10")
    } else {
      (3, "19:00", "20:00")
    }

    expect progress(maya) == ready(day, ends)
    expect outlook.verdict == :fits([at(day, starts)])
  })
}

test "a request whose slot goes by moves to a later one, with nobody there to ask" with scenarios {
  play(() => {
    mom = joined("Mom")
    maya = child_of(mom, "Maya")
    _ = (add_slot(mom, 1, "09:00", 30), agree(mom, maya, "Costume", 5, one_step(20)))
    _ = add_slot(mom, 3, "19:00", 30)
    expect progress(maya) == ready(1, "09:30")
    wait(31m)
    expect progress(maya) == ready(3, "19:30")
  })
}

test "five requests that are accepted at once don't overfill a slot" with scenarios {
  play(() => {
    simulate(only: [], () => {
      mom = joined("Mom")
      maya = child_of(mom, "Maya")
      _ = add_slot(mom, 2, "19:00", 60)
      seen = List.filled_by(5, i => as_waiting(ask(maya, "Job", 3 + i), wish("Job", 3 + i)))
      steps = one_step(20)
      _ = tasks.map_index(5, i => mom.post_call(Server.deciding.accept(seen[i], steps)))
      fits = ready(2, "20:00")
      expect maya.send(Server.my_requests.list()).current.map(mine => mine.progress)
        == [fits, fits, fits, :no_time_yet, :no_time_yet]
    })
  })
}

test "an acceptance and its place are saved together, even if the server crashes" with scenarios {
  play(() => {
    mom = joined("Mom")
    maya = child_of(mom, "Maya")
    _ = add_slot(mom, 4, "19:00", 30)
    seen = as_waiting(ask(maya, "Cake", 5), wish("Cake", 5))
    accepting = Server.deciding.accept(seen, one_step(30))
    same_call = mom.with_header("idempotency-key", "first-try")
    _ = simulate(() => same_call.post_call(accepting))
    expect [:waiting, ready(4, "19:30")].has(progress(maya))
    same_call.send(accepting)
    expect progress(maya) == ready(4, "19:30")
  })
}

// ## What adding a slot does to the requests that are planned

fn has_times(child: TestClient) -> List<Bool> {
  child.send(Server.my_requests.list()).current.map(mine => mine.progress is :expected(_))
}

test "four requests stay planned when a ninth slot is added, and are if it's added first"
    with scenarios {
  play(() => {
    mom = joined("Mom")
    maya = child_of(mom, "Maya")
    for (day, time, minutes) in [
      (2, "12:00", 60), (2, "19:00", 45), (4, "12:00", 30), (5, "12:00", 45), (5, "19:00", 45),
      (7, "19:00", 60),
    ] {
      _ = add_slot(mom, day, time, minutes)
    }

    for day in [3, 6] { _ = add_slot(mom, day, "12:00", 90, :shops) }
    is_added_first = each(false, true)
    if is_added_first { _ = add_slot(mom, 1, "19:00", 60) }

    _ = agree(mom, maya, "Volcano", 8, [
      Step { id: 0, place: :shops, minutes: 30 },
      Step { id: 1, place: :home, minutes: 45 },
      Step { id: 2, place: :home, minutes: 5, wait_hours: 12 },
    ])
    short = [Step { id: 0, place: :home, minutes: 15 }, Step { id: 1, place: :home, minutes: 20 }]
    _ = (agree(mom, maya, "Card", 6, short), agree(mom, maya, "Form", 5, one_step(20)))
    kit = ask(maya, "Kit", 7)
    outlook = mom.send(Server.desk.outlook(kit, short))
    expect outlook.verdict is :fits(_) and outlook.pushed_out.is_empty()
    mom.send(Server.deciding.accept(on_desk(mom, kit), short))
    expect has_times(maya) == [true; 4]

    if not is_added_first { _ = add_slot(mom, 1, "19:00", 60) }
    expect has_times(maya) == [true; 4] and mom.send(Server.desk.get()).misfits.is_empty()
  })
}

test "a new slot can let in a request whose turn is earlier, at a later one's cost" with scenarios {
  play(() => {
    Household { mom, maya, leo } = household()
    _ = agree(mom, maya, "Hamper", 4, [
      Step { id: 0, place: :shops, minutes: 45 },
      Step { id: 1, place: :home, minutes: 45 },
    ])
    sew = Step { id: 0, place: :home, minutes: 60 }
    _ = agree(mom, leo, "Costume", 6, [sew, Step { ..sew, id: 1 }])
    expect placed(mom) == ["1: Costume", "3: Costume"] and progress(maya) == :no_time_yet

    _ = add_slot(mom, 2, "15:00", 45, :shops)
    expect placed(mom) == ["2: Hamper", "3: Hamper"]
    expect progress(maya) == ready(3, "20:00") and progress(leo) == :no_time_yet
  })
}
