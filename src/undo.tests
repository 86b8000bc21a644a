// Reopening a request that was ticked off in a slot that had begun.
import calls { Seen }
import test_tabs { css }
import server/scenarios { TestClient, wait }
import ./account { joined }
import ./asking { clock_time, march }
import ./deciding { Asked, agree, progress }
import ./desk { coming }
import ./family { child_of }
import ./main { play }
import ./my_requests { cards }
import ./slots { add_slot }
import ../share/when { When }

// An open request, as the parent's desk has it now.
fn on_desk(parent: TestClient, id: Str) -> Seen<Asked> {
  shown = parent.send(Server.desk.get())
  all = shown.waiting + shown.misfits.map(it => it.card) + shown.coming.flat_map(it => it.cards)
  Seen.of((all.first_where(card => card.asked.id == id) else panic("it isn't open")).asked)
}

fn tick(parent: TestClient, id: Str) { parent.send(Server.deciding.finish(on_desk(parent, id))) }

test "Undo puts a request back in a slot that has begun" with scenarios, test_tabs {
  play(() => {
    mom = joined("Mom")
    maya = child_of(mom, "Maya")
    _ = (add_slot(mom, 1, "10:00", 60), agree(mom, maya, "Form", 2, 20))
    _ = (agree(mom, maya, "Uniform", 3, 20), agree(mom, maya, "Cake", 4, 20))
    wait(85m)
    tab = mom.open_tab("/")
    tab.click("Mark Uniform as done")
    tab.click("Undo")
    expect coming(tab) == [
      "Today, 10:00 AM – 11:00 AM At home · Full Now",
      "Form 20 min",
      "Uniform 20 min",
      "Cake 20 min",
    ]

    expect not tab.is_visible("Won't fit")
    expect cards(maya.open_tab("/")) == [
      "Form | Needed by tomorrow at 8:00 AM | Expect it by today at 11:00 AM.",
      "Uniform | Needed by Wednesday at 8:00 AM | Expect it by today at 11:00 AM.",
      "Cake | Needed by Thursday at 8:00 AM | Expect it by today at 11:00 AM.",
    ]
  })
}

type Story = nothing_changes | slot_is_added_later | slot_ends

test "History gives the place back too, unless the slots have changed or that one is over"
    with scenarios, test_tabs {
  story = each(Story.nothing_changes, :slot_is_added_later, :slot_ends)
  play(() => {
    mom = joined("Mom")
    maya = child_of(mom, "Maya")
    (_, cake) = (add_slot(mom, 1, "10:00", 60), agree(mom, maya, "Cake", 3, 50))
    wait(100m)
    if story is not :slot_is_added_later { _ = add_slot(mom, 2, "19:00", 60) }
    tick(mom, cake)
    if story is :slot_is_added_later { _ = add_slot(mom, 2, "19:00", 60) }
    wait(if story is :slot_ends { 20m } else { 5m })
    mom.open_tab("/history").click("Reopen Cake")

    (day, ends) = if story is :nothing_changes { (1, "11:00") } else { (2, "20:00") }
    expect progress(maya) == :expected(When { day: march(day), time: clock_time(ends) })
  })
}

test "Undo takes out what the tick let into the slot" with scenarios, test_tabs {
  play(() => {
    mom = joined("Mom")
    (maya, leo) = (child_of(mom, "Maya"), child_of(mom, "Leo"))
    _ = (add_slot(mom, 1, "10:00", 60), agree(mom, maya, "Cake", 2, 50))
    _ = agree(mom, leo, "Form", 3, 15)
    wait(100m)
    tab = mom.open_tab("/")
    tab.click("Mark Cake as done")
    expect coming(tab) == ["Today, 10:00 AM – 11:00 AM At home · 5 min spare Now", "Form 15 min"]
    tab.click("Undo")
    expect coming(tab) == ["Today, 10:00 AM – 11:00 AM At home · Full Now", "Cake 50 min"]
    expect tab.texts(css(".misfits h3")) == ["Form 15 min"] and progress(leo) == :no_time_yet
  })
}
