// Reopening a request that was marked as done in a slot that had begun.
import calls { Edit, Seen }
import test_tabs { css }
import server/scenarios { TestClient, kill, start, wait }
import ../share/step { Step }
import ./asking { OwnWish }
import ./deciding { Asked }
import ./desk
import ./family
import ./main { play }
import ./notes
import ./page_helpers { cards, coming }
import ./scene_helpers {
  Household, add_slot, agree, ask, child_of, free_time, household, id_of, joined, march,
  mark_as_done, on_desk, one_step, placed, progress, ready, tick_step, wish,
}
import ./slots { FreeTime, OwnSlot }

test "Undo puts a request back in a slot that has begun" with scenarios, test_tabs {
  play(() => {
    mom = joined("Mom")
    maya = child_of(mom, "Maya")
    _ = (add_slot(mom, 1, "10:00", 60), agree(mom, maya, "Form", 2, one_step(20)))
    _ = (agree(mom, maya, "Uniform", 3, one_step(20)), agree(mom, maya, "Cake", 4, one_step(20)))
    wait(85m)
    tab = mom.open_tab("/")
    tab.click("Mark Uniform as done")
    tab.click("Undo")
    expect coming(tab) == [
      "Today, 10:00 AM – 11:00 AM At home · Full Now",
      "Form 20 min",
      "Uniform 20 min",
      "Cake 20 min",
    ]

    expect not tab.is_visible("Won't fit")
    expect cards(maya.open_tab("/")) == [
      "Form | Needed by tomorrow at 8:00 AM | Expect it by today at 11:00 AM.",
      "Uniform | Needed by Wednesday at 8:00 AM | Expect it by today at 11:00 AM.",
      "Cake | Needed by Thursday at 8:00 AM | Expect it by today at 11:00 AM.",
    ]
  })
}

type Story = nothing_changes | slot_is_added_later | slot_ends

test "History gives the place back too, unless the slots have changed or that one is over"
    with scenarios, test_tabs {
  story = each(Story.nothing_changes, :slot_is_added_later, :slot_ends)
  play(() => {
    mom = joined("Mom")
    maya = child_of(mom, "Maya")
    (_, cake) = (add_slot(mom, 1, "10:00", 60), agree(mom, maya, "Cake", 3, one_step(50)))
    wait(100m)
    if story is not :slot_is_added_later { _ = add_slot(mom, 2, "19:00", 60) }
    mark_as_done(mom, cake)
    if story is :slot_is_added_later { _ = add_slot(mom, 2, "19:00", 60) }
    wait(if story is :slot_ends { 20m } else { 5m })
    mom.open_tab("/history").click("Reopen Cake")

    (day, ends) = if story is :nothing_changes { (1, "11:00") } else { (2, "20:00") }
    expect progress(maya) == ready(day, ends)
  })
}

test "Undo takes out what the tick let into the slot" with scenarios, test_tabs {
  play(() => {
    mom = joined("Mom")
    (maya, leo) = (child_of(mom, "Maya"), child_of(mom, "Leo"))
    _ = (add_slot(mom, 1, "10:00", 60), agree(mom, maya, "Cake", 2, one_step(50)))
    _ = agree(mom, leo, "Form", 3, one_step(15))
    wait(100m)
    tab = mom.open_tab("/")
    tab.click("Mark Cake as done")
    expect coming(tab) == ["Today, 10:00 AM – 11:00 AM At home · 5 min spare Now", "Form 15 min"]
    tab.click("Undo")
    expect coming(tab) == ["Today, 10:00 AM – 11:00 AM At home · Full Now", "Cake 50 min"]
    expect tab.texts(css(".misfits h3")) == ["Form 15 min"] and progress(leo) == :no_time_yet
  })
}

test "a request is done at its tick, and has its wait again when it's reopened" with scenarios {
  play(() => {
    Household { mom, leo, .. } = household()
    wash = Step { id: 0, place: :home, minutes: 30, wait_hours: 11 }
    id = agree(mom, leo, "Uniform", 4, [wash])
    expect progress(leo) == ready(4, "07:00")
    wait(58h + 30m)
    tick_step(mom, id, wash)
    expect progress(leo) == :done

    // With 20 minutes left, only its old place would hold it.
    wait(10m)
    mom.send(Server.deciding.reopen(id))
    expect placed(mom) == ["3: Uniform"] and progress(leo) == ready(4, "07:00")
  })
}

// ## Generated mornings

type Few = Int where 0 <= it < 4
type Sizes = List<Few> where it.size <= 4

// These leave the family's slots and accepted requests as they are.
type Aside =
  | wait(size: Few)
  | restart
  | decline_and_reopen
  | finish_a_waiting_request
  | change_and_withdraw
  | write_a_note
  | save_the_slot_unchanged
  | accept_again_unchanged
  | copy_an_empty_week
  | remove_a_child
  | change_the_time_zone
  | change_another_family

type Asides = List<Aside> where it.size <= 4

// These change them, even if they then put them back.
type Change =
  | rename_the_slot
  | add_and_remove_a_slot
  | accept_another
  | lengthen_another
  | withdraw_another
  | finish_and_reopen_another

// Maya's glue is accepted, but there's no slot for it.
data Morning { mom: TestClient, maya: TestClient, slot_id: Text, glue: Text }

fn the_slot() -> FreeTime { free_time(1, "09:00", 60) }

// Half an hour's work and then these `sizes` are accepted for the slot at 09:00. One of those that
// fit is marked as done after so many `quarters` of an hour.
data Setting { sizes: Sizes = [], has_tomorrow: Bool = false, quarters: Few = 3, which: Few = 0 }

test "a reopened request gets its place back if nothing has changed, and is otherwise new" (
  setting: Setting,
  asides: Asides,
  change: Change?,
) with scenarios {
  set_time_limit(3m)
  finish_and_reopen(setting, asides, change)
}

// In the next two there's no longer time for the work, so only its old place would hold it.
test "nothing else that happens meanwhile costs it the place" with scenarios {
  set_time_limit(3m)
  aside = each(
    Aside.wait(2),
    :restart,
    :decline_and_reopen,
    :finish_a_waiting_request,
    :change_and_withdraw,
    :write_a_note,
    :save_the_slot_unchanged,
    :accept_again_unchanged,
    :copy_an_empty_week,
    :remove_a_child,
    :change_the_time_zone,
    :change_another_family,
  )

  finish_and_reopen(Setting { sizes: [1, 1, 0] }, [aside], none)
}

test "any change to the slots or the accepted requests ends the exception" with scenarios {
  set_time_limit(3m)
  finish_and_reopen(Setting {}, [], Change.all[each(0..Change.all.size)])
}

fn finish_and_reopen(setting: Setting, asides: [Aside], change: Change?) {
  Setting { sizes, has_tomorrow, quarters, which } = setting
  play(() => {
    mom = joined("Mom")
    maya = child_of(mom, "Maya")
    slot_id = mom.send(Server.slots.add(the_slot()))
    morning = Morning {
      mom,
      maya,
      slot_id,
      glue: agree(mom, maya, "Glue", 5, one_step(10, :shops)),
    }

    var minutes_of = Map<Text, Int>()
    for minutes in [30] + sizes.map(size => 5 + size * 10) {
      minutes_of[agree(mom, maya, "Job", 5, one_step(minutes))] = minutes
    }

    if has_tomorrow { _ = add_slot(mom, 2, "19:00", 30) }
    var minutes_left = 60 - 15 * quarters
    wait(15m * quarters)
    held = work_under_way(mom)
    finished = held[which % held.size]
    mark_as_done(mom, finished)
    for step, aside in asides {
      do_aside(morning, aside, step)
      if aside is :wait(size) { minutes_left -= 5 * size }
    }

    if change is some(it) and minutes_left > 0 { make_change(morning, it) }
    mom.send(Server.deciding.reopen(finished))
    holds = work_under_way(mom)
    has_time_for_all = holds.sum(id => minutes_of.get(id) else never) <= minutes_left
    if change is none and minutes_left > 0 {
      expect held.all(id => holds.has(id))
      expect holds == held or has_time_for_all
    } else {
      expect not holds.has(finished) or has_time_for_all
    }
  })
}

fn work_under_way(parent: TestClient) -> List<Text> {
  begun = parent.send(Server.desk.get()).coming.filter(slot => slot.phase is :under_way)
  begun.flat_map(slot => slot.steps.map(step => step.card.asked.id))
}

fn do_aside(morning: Morning, aside: Aside, step: Int) {
  Morning { mom, maya, slot_id, glue } = morning
  match aside {
    :wait(size) => wait(5m * size)
    :restart => {
      kill()
      start([])
    }
    :decline_and_reopen => {
      id = ask(maya, "Pony", 5)
      mom.send(Server.deciding.decline(on_desk(mom, id), "No."))
      mom.send(Server.deciding.reopen(id))
    }
    :finish_a_waiting_request => mark_as_done(mom, ask(maya, "Pen", 5))
    :change_and_withdraw => {
      (id, tape) = (ask(maya, "Pen", 5), wish("Tape", 5))
      _ = maya.send(Server.asking.revise(id, Edit.of(wish("Pen", 5), tape)))
      maya.send(Server.asking.withdraw(Seen.of(OwnWish { id, wish: tape })))
    }
    :write_a_note => _ = mom.send(Server.notes.write(ask(maya, "Pen", 5), Edit.of("", "Blue.")))
    :save_the_slot_unchanged => {
      reply = mom.post_call(Server.slots.change(slot_id, Edit.of(the_slot(), the_slot())))
      expect reply.status() == 200 or reply.contains("is over")
    }
    :accept_again_unchanged =>
      mom.send(Server.deciding.accept(on_desk(mom, glue), one_step(10, :shops)))
    :copy_an_empty_week => expect mom.send(Server.slots.copy_week_before(march(1))) == 0
    :remove_a_child => {
      _ = ask(child_of(mom, "Leo"), "Pen", 5)
      mom.send(Server.family.remove_child(id_of(mom, "Leo")))
    }
    :change_the_time_zone => mom.send(Server.family.set_time_zone("Europe/London"))
    :change_another_family => _ = add_slot(joined("Dad{step}"), 2, "19:00", 30)
  }
}

fn make_change(morning: Morning, change: Change) {
  Morning { mom, maya, slot_id, glue } = morning
  match change {
    :rename_the_slot => {
      renamed = FreeTime { ..the_slot(), label: "Chores" }
      _ = mom.send(Server.slots.change(slot_id, Edit.of(the_slot(), renamed)))
    }
    :add_and_remove_a_slot => {
      own = OwnSlot { id: add_slot(mom, 9, "19:00", 30), free_time: free_time(9, "19:00", 30) }
      mom.send(Server.slots.remove(Seen.of(own)))
    }
    :accept_another => _ = agree(mom, maya, "Tape", 5, one_step(10, :shops))
    :lengthen_another => mom.send(Server.deciding.accept(on_desk(mom, glue), one_step(11, :shops)))
    :withdraw_another =>
      maya.send(Server.asking.withdraw(Seen.of(OwnWish { id: glue, wish: wish("Glue", 5) })))
    :finish_and_reopen_another => {
      mark_as_done(mom, glue)
      mom.send(Server.deciding.reopen(glue))
    }
  }
}
