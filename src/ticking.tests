// Ticking a request's steps, and taking that back.
import calls { Edit, Seen }
import tasks
import test_tabs
import server/scenarios { TestClient, kill, start, wait }
import ../share/step { Step }
import ./asking
import ./deciding
import ./main { play }
import ./page_helpers { misfits }
import ./scene_helpers {
  Household, add_slot, agree, bake, buy, free_time, glue, household, on_desk, paint, placed,
  progress, ready, tick_step, wish,
}
import ./slots
import ./week

const slow_glue = Step { ..glue, wait_hours: 48 }

test "steps are ticked in order, a wait runs from its tick, and the last finishes the request"
    with scenarios, test_tabs {
  play(() => {
    Household { mom, maya, .. } = household()
    id = agree(mom, maya, "Volcano", 5, [slow_glue, paint])
    expect tick_step(mom, id, paint) fails e and e.message == "Steps are ticked in order."
    is_in_time = each(true, false)
    wait(if is_in_time { 9h } else { 10h + 30m })
    tick_step(mom, id, glue)
    if is_in_time {
      expect placed(mom) == ["3: Paint"] and progress(maya) == ready(3, "20:00")
    } else {
      expect placed(mom).is_empty() and progress(maya) == :no_time_yet
      expect misfits(mom) == [
        "Paint (2 of 2) has no slot. You have no slot at home that starts after the wait and ends before it's due. The wait is over on Wednesday at 7:30 PM.",
      ]
    }

    tick_step(mom, id, paint)
    expect progress(maya) == :done and placed(mom).is_empty()
    mom.send(Server.deciding.reopen(id))
    asked = on_desk(mom, id).value
    expect asked.ticked == [slow_glue] and asked.to_do == [paint]
    expect placed(mom) == if is_in_time { ["3: Paint"] } else { [] }
  })
}

test "a wait still holds for later steps when the next one is ticked early" with scenarios {
  play(() => {
    Household { mom, maya, .. } = household()
    id = agree(mom, maya, "Volcano", 5, [
      Step { ..glue, wait_hours: 60 },
      paint,
      Step { ..paint, id: 2 },
    ])
    for step in [glue, paint] { tick_step(mom, id, step) }
    expect placed(mom).is_empty()
    _ = add_slot(mom, 3, "21:30", 30)
    expect progress(maya) == ready(3, "22:00")
  })
}

test "reopening a request that was marked as done brings back just the steps that were left"
    with scenarios {
  play(() => {
    Household { mom, maya, .. } = household()
    ice = Step { id: 2, name: "Ice", place: :home, minutes: 15 }
    id = agree(mom, maya, "Cupcakes", 5, [buy, bake, ice])
    tick_step(mom, id, buy)
    is_sent_back = each(false, true)
    if is_sent_back {
      _ = maya.send(Server.asking.revise(id, Edit.of(wish("Cupcakes", 5), wish("Cupcakes", 6))))
      expect tick_step(mom, id, bake) fails e and e.message.starts_with("Accept")
    }

    was = on_desk(mom, id)
    mom.send(Server.deciding.finish(was))
    expect mom.send(Server.deciding.untick(id, buy.id)) fails e
      and e.message == "“Cupcakes” has already been done."
    mom.send(Server.deciding.reopen(id))
    expect on_desk(mom, id).value == was.value and was.value.to_do == [bake, ice]
    expect placed(mom) == if is_sent_back { [] } else { ["3: Bake Ice"] }
  })
}

test "only the latest tick is taken back, and a ticked step can't be changed" with scenarios {
  play(() => {
    Household { mom, maya, .. } = household()
    [c, d, extra] = [2, 3, 4].map(id => Step { id, place: :home, minutes: 5 }) else never
    id = agree(mom, maya, "Cupcakes", 5, [buy, bake, c])
    expect mom.send(Server.deciding.untick(id, buy.id)) fails e and e.kind is :invalid
    for step in [buy, bake] { tick_step(mom, id, step) }
    expect mom.send(Server.deciding.untick(id, buy.id)) fails e and e.message.contains("latest")
    expect mom.send(Server.deciding.accept(on_desk(mom, id), [bake, c])) fails e
      and e.message.contains("can't be changed")
    expect mom.send(Server.deciding.accept(on_desk(mom, id), [c, d, extra])) fails e
      and e.message.contains("up to four")
    mom.send(Server.deciding.accept(on_desk(mom, id), [d, extra]))
    mom.send(Server.deciding.untick(id, bake.id))
    expect on_desk(mom, id).value.to_do == [bake, d, extra]
  })
}

test "a step that's under way gets its place back, and keeps it when the next one loses its own"
    with scenarios, test_tabs {
  play(() => {
    Household { mom, maya, .. } = household()
    id = agree(mom, maya, "Cupcakes", 5, [buy, bake])
    wait(27h + 15m)
    tick_step(mom, id, buy)
    expect placed(mom) == ["3: Bake"]
    mom.send(Server.deciding.untick(id, buy.id))
    expect placed(mom) == ["2: Buy", "3: Bake"]

    mom.send(Server.slots.remove(Seen.of(mom.send(Server.week.get(none)).slots[2].own)))
    expect placed(mom) == ["2: Buy"] and progress(maya) == :no_time_yet
    expect misfits(mom)
      == ["Bake (2 of 2) has no slot. You have no slot at home that ends before it's due."]
    wait(15m)
    expect placed(mom).is_empty() and progress(maya) == :missed

    // It was only the shopping whose time went by.
    tick_step(mom, id, buy)
    expect progress(maya) == :no_time_yet
  })
}

type Meanwhile = restart | saved_unchanged | step_renamed | other_step_renamed | next_step_ticked

test "unticking follows Undo's rules" with scenarios {
  meanwhile = Meanwhile.all[each(0..Meanwhile.all.size)]
  play(() => {
    Household { mom, maya, leo } = household()
    id = agree(mom, maya, "Cupcakes", 5, [
      buy,
      bake,
      Step { ..bake, id: 2, name: "Ice", minutes: 5 },
    ])
    other = agree(mom, leo, "Shoes", 6, [Step { ..buy, name: "Shoes" }])
    wait(27h + 15m)
    tick_step(mom, id, buy)
    match meanwhile {
      :restart => {
        kill()
        start([])
      }
      :saved_unchanged => save_again(mom, id, name: "Bake")
      :step_renamed => save_again(mom, id, name: "Cook")
      :other_step_renamed => save_again(mom, other, name: "Boots")
      :next_step_ticked => {
        tick_step(mom, id, bake)
        mom.send(Server.deciding.untick(id, bake.id))
      }
    }

    // With 15 minutes left, only its old place would hold it.
    mom.send(Server.deciding.untick(id, buy.id))
    expect placed(mom).has("2: Buy") == (meanwhile is :restart | :saved_unchanged)
  })
}

fn save_again(parent: TestClient, id: Str, name: Str) {
  seen = on_desk(parent, id)
  parent.send(
    Server.deciding.accept(seen, [Step { ..seen.value.to_do[0], name }] + seen.value.to_do[1..])
  )
}

test "a step that's ticked from two devices at once is only ticked once" with scenarios {
  play(() => {
    simulate(only: [], () => {
      Household { mom, maya, .. } = household()
      id = agree(mom, maya, "Cupcakes", 5, [buy, bake])
      seen = on_desk(mom, id)
      replies = tasks.map_index(2, _ => mom.post_call(Server.deciding.tick(seen, buy.id)))
      expect replies.count(reply => reply.status() == 200) == 1 and placed(mom) == ["3: Bake"]
    })
  })
}

test "a slot may start in the minute that the desk says the wait is over"
    with scenarios, test_tabs {
  play(() => {
    Household { mom, maya, .. } = household()
    id = agree(mom, maya, "Volcano", 5, [slow_glue, paint])
    wait(10h + 30m + 20s)
    tick_step(mom, id, glue)
    expect misfits(mom)[0].ends_with("The wait is over on Wednesday at 7:30 PM.")

    own = mom.send(Server.week.get(none)).slots[2].own
    (too_soon, in_time) = (free_time(3, "19:29", 60), free_time(3, "19:30", 60))
    _ = mom.send(Server.slots.change(own.id, Edit.of(own.free_time, too_soon)))
    expect placed(mom).is_empty()
    _ = mom.send(Server.slots.change(own.id, Edit.of(too_soon, in_time)))
    expect placed(mom) == ["3: Paint"] and progress(maya) == ready(3, "20:30")
  })
}
