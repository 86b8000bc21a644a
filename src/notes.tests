import test_tabs { css }
import server/scenarios { wait }
import ./asking
import ./desk
import ./family
import ./main { play }
import ./page_helpers { coming }
import ./scene_helpers { add_slot, agree, ask, child_of, id_of, joined, one_step, wish }

test "a note stays with its request, and never reaches the child's browser"
    with scenarios, test_tabs {
  play(() => {
    mom = joined("Mom")
    maya = child_of(mom, "Maya")
    (_, id) = (add_slot(mom, 2, "19:00", 30), agree(mom, maya, "Cake", 5, one_step(30)))
    (desk, tablet) = (mom.open_tab("/"), maya.open_tab("/"))
    desk.click("More for Cake")
    desk.click("Private note")
    desk.type("A note that only you can see", "Hide the candles.")
    desk.click("Save note")
    _ = maya.send(Server.asking.revise(id, Edit.of(wish("Cake", 5), wish("Cake", 4))))
    wait(5s)
    expect desk.texts(css(".waiting .note")) == ["Private note: Hide the candles."]
    expect tablet.received_text().contains("Cake")
      and not tablet.received_text().contains("candles")

    desk.click("More for Cake")
    desk.click("Private note")
    desk.type("A note that only you can see", " ")
    desk.click("Save note")
    expect desk.count(css(".note")) == 0
  })
}

test "a note that's being written stays open when its request moves" with scenarios, test_tabs {
  play(() => {
    mom = joined("Mom")
    (maya, leo) = (child_of(mom, "Maya"), child_of(mom, "Leo"))
    _ = (add_slot(mom, 2, "19:00", 30), add_slot(mom, 3, "19:00", 30))
    (form, _) =
      (agree(mom, leo, "Form", 4, one_step(30)), agree(mom, maya, "Cake", 5, one_step(30)))
    tab = mom.open_tab("/")
    expect coming(tab)[..2] == ["Tomorrow, 7:00 PM – 7:30 PM At home · Full", "Cake 30 min"]
    tab.click("More for Cake")
    tab.click("Private note")
    tab.type("A note that only you can see", "Buy eggs first")

    _ = leo.send(Server.asking.revise(form, Edit.of(wish("Form", 4), wish("Form", 6))))
    wait(5s)
    expect tab.value("A note that only you can see") == "Buy eggs first"
    tab.click("Save note")
    expect coming(tab) == ["Wednesday, 7:00 PM – 7:30 PM At home · Full", "Cake 30 min"]
    expect tab.texts(css(".coming .note")) == ["Private note: Buy eggs first"]
  })
}

test "only the parent writes a note, and not over one that they haven't seen" with scenarios {
  play(() => {
    mom = joined("Mom")
    maya = child_of(mom, "Maya")
    writing = Server.notes.write(ask(maya, "Cake", 5), Edit.of("", "Buy eggs."))
    expect maya.send(writing) fails e and e.kind is :forbidden
    expect joined("Dad").send(writing) fails e and e.kind is :not_found
    _ = mom.send(writing)
    stale =
      Server.notes.write(mom.send(Server.desk.get()).waiting[0].asked.id, Edit.of("", "Buy milk."))
    expect mom.send(stale) fails e and e.code == "changed_elsewhere"

    // A rule of the store would refuse this if it left the note behind.
    mom.send(Server.family.remove_child(id_of(mom, "Maya")))
  })
}
