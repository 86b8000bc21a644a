// The parent's desk, through the page.
import calls { Edit }
import test_tabs { BrowserTab, css }
import server/scenarios { TestClient, becomes_true, wait }
import ../share/step { Step }
import ./asking
import ./deciding
import ./history
import ./main { play }
import ./page_helpers { cards, coming }
import ./scene_helpers {
  Household, add_slot, agree, as_waiting, ask, bake, buy, child_of, choose_day, household, joined,
  on_desk, one_step, tick_step, wish,
}

test "the parent accepts a request, and its child is told when to expect it"
    with scenarios, test_tabs {
  play(() => {
    mom = joined("Mom")
    maya = child_of(mom, "Maya")
    _ = (
      add_slot(mom, 2, "12:00", 45, :shops),
      add_slot(mom, 4, "12:00", 90, :shops),
      add_slot(mom, 4, "19:00", 60),
    )
    (desk, tablet) = (mom.open_tab("/"), maya.open_tab("/"))
    _ = ask(maya, "Poster board", 5)
    expect becomes_true(10s, () => desk.is_visible("Maya needs it by Friday at 8:00 AM"))
    expect desk.title() == "(1) Desk"

    desk.click("Accept Poster board")
    desk.click("Near shops")
    desk.click("15 min")
    expect desk.is_visible("It goes in your slot on Thursday at 12:00 PM.")
    desk.click("Accept")
    expect coming(desk)
      == ["Thursday, 12:00 PM – 1:30 PM Near shops · 1 h 15 min spare", "Poster board 15 min"]
    wait(5s)
    expect cards(tablet)
      == ["Poster board | Needed by Friday at 8:00 AM | Expect it by Thursday at 1:30 PM."]

    desk.click("Mark Poster board as done")
    wait(2s)
    expect coming(desk).is_empty() and tablet.is_visible("It's done!")
    desk.click("Undo")
    expect coming(desk).size == 2
  })
}

test "the desk lists each request once, with the right figures" with scenarios, test_tabs {
  play(() => {
    mom = joined("Mom")
    (maya, leo) = (child_of(mom, "Maya"), child_of(mom, "Leo"))
    _ = (
      add_slot(mom, 1, "08:45", 30),
      add_slot(mom, 2, "19:00", 40),
      add_slot(mom, 9, "19:00", 40),
    )
    _ = (
      agree(mom, maya, "Hem", 6, one_step(15)),
      agree(mom, leo, "Form", 3, one_step(5)),
      agree(mom, leo, "Uniform", 4, one_step(35)),
    )
    _ = (
      agree(mom, maya, "Cake", 7, one_step(30)),
      agree(mom, leo, "Glue", 5, one_step(10, :shops)),
    )
    _ = (ask(leo, "Cleats", 9), ask(maya, "Money", 2))

    tab = mom.open_tab("/")
    expect tab.is_visible("Monday, March 1, 2027. 2 waiting, 3 planned, 2 won't fit.")
    expect tab.texts(css(".waiting .card-text")) == [
      "Money Maya needs it by tomorrow at 8:00 AM",
      "Cleats Leo needs it by Tue, Mar 9 at 8:00 AM",
    ]
    expect coming(tab) == [
      "Today, 8:45 AM – 9:15 AM At home · Full Now",
      "Hem 15 min",
      "Tomorrow, 7:00 PM – 7:40 PM At home · Full",
      "Form 5 min",
      "Uniform 35 min",
    ]

    expect tab.texts(css(".misfits :is(h3, .remark)")) == [
      "Glue 10 min",
      "You have no slot near shops that ends before it's due.",
      "Cake 30 min",
      "Your slots at home before it's due are full.",
    ]
  })
}

test "the parent is warned of what would be pushed out, and declines instead"
    with scenarios, test_tabs {
  play(() => {
    mom = joined("Mom")
    (maya, leo) = (child_of(mom, "Maya"), child_of(mom, "Leo"))
    _ = (
      add_slot(mom, 2, "19:00", 40),
      agree(mom, leo, "Uniform", 5, one_step(30)),
      ask(maya, "Cake", 3),
    )
    tab = mom.open_tab("/")
    tab.click("Accept Cake")
    tab.click("At home")
    tab.click("30 min")
    expect tab.is_visible("It goes in your slot tomorrow at 7:00 PM, but then “Uniform” won't fit.")
    tab.click("1 h")
    expect tab.is_visible(
      "It won't fit yet. Your longest slot at home before it's due has only 40 min."
    )
    tab.type("Minutes", "0")
    tab.click("Accept")
    expect tab.is_visible("Enter from 1 to 720 minutes.")
    tab.click("Cancel")

    tab.click("Decline Cake")
    tab.type("Your reply to Maya", "Take cookies instead.")
    tab.click("Decline")
    expect tab.is_visible("Nobody is waiting for an answer.")
    expect maya.open_tab("/").is_visible("Mom said no: “Take cookies instead.”")
  })
}

test "a moved deadline comes back to the desk, and isn't accepted unread"
    with scenarios, test_tabs {
  play(() => {
    mom = joined("Mom")
    maya = child_of(mom, "Maya")
    (_, id) = (add_slot(mom, 2, "19:00", 40), agree(mom, maya, "Cake", 5, one_step(25)))
    _ = maya.send(Server.asking.revise(id, Edit.of(wish("Cake", 5), wish("Cake", 4))))
    tab = mom.open_tab("/")
    expect tab.is_visible("Moved since you accepted it. It was due on Friday at 8:00 AM.")
    expect coming(tab).is_empty()

    tab.click("Accept Cake")
    expect tab.value("Minutes") == "25" and tab.is_checked("At home")
    _ = maya.send(Server.asking.revise(id, Edit.of(wish("Cake", 4), wish("Cake", 3))))
    wait(5s)
    tab.click("Accept")
    expect tab.has_text(css("dialog"), "has changed since") and coming(tab).is_empty()
    tab.click("Accept")
    expect coming(tab) == ["Tomorrow, 7:00 PM – 7:40 PM At home · 15 min spare", "Cake 25 min"]

    tab.click("More for Cake")
    tab.click("Change the place or length")
    tab.click("Near shops")
    tab.click("Save")
    expect coming(tab).is_empty() and tab.texts(css(".misfits h3")) == ["Cake 25 min"]
  })
}

type Move = to_another_slot | out_of_its_slot | into_a_slot | sent_back
type Form = note | reply | steps | new_slot

test "each dialog keeps what's been entered wherever its request goes, and then saves it"
    with scenarios, test_tabs {
  set_time_limit(2m)
  (form, move) = (Form.all[each(0..Form.all.size)], Move.all[each(0..Move.all.size)])
  if form is :new_slot and move is not :into_a_slot { return }  // Only a misfit offers one.
  play(() => {
    mom = joined("Mom")
    maya = child_of(mom, "Maya")
    if move is not :into_a_slot { _ = add_slot(mom, 2, "19:00", 30) }
    (id, tab) = (agree(mom, maya, "Cake", 5, one_step(30)), mom.open_tab("/"))
    (opener, field, typed, button) = match form {
      :note => ("Private note", "A note that only you can see", "Buy eggs", "Save note")
      :reply => ("Decline after all", "Your reply to Maya", "No eggs", "Decline")
      :steps => ("Change the place or length", "Minutes", "25", "Save")
      :new_slot => ("Add a slot for Cake", "From", "17:00", "Add slot")
    }

    if form is not :new_slot { tab.click("More for Cake") }
    tab.click(opener)
    tab.type(field, typed)
    match move {
      :to_another_slot | :into_a_slot => _ = add_slot(mom, 3, "19:00", 30)
      :out_of_its_slot => _ = agree(mom, maya, "Form", 3, one_step(30))
      :sent_back =>
        _ = maya.send(Server.asking.revise(id, Edit.of(wish("Cake", 5), wish("Cake", 4))))
    }

    wait(5s)
    expect tab.value(field) == typed

    // A change by its child isn't answered unread.
    submit = if move is :sent_back and form is :steps { "Accept" } else { button }
    if move is :sent_back and form is not :note {
      tab.click(submit)
      expect tab.has_text(css("dialog"), "has changed since")
    }

    tab.click(submit)
    expect tab.count(css("dialog")) == 0
    match form {
      :note => expect tab.texts(css(".note")) == ["Private note: Buy eggs"]
      :reply => expect mom.send(Server.history.get()).latest.map(it => it.reply) == ["No eggs"]
      :steps => expect tab.texts(css("h3")).has("Cake 25 min")
      :new_slot =>
        expect coming(tab) == ["Thursday, 5:00 PM – 5:30 PM At home · Full", "Cake 30 min"]
    }
  })
}

test "a dialog goes when its request is closed, and doesn't come back with it"
    with scenarios, test_tabs {
  play(() => {
    mom = joined("Mom")
    (id, tab) = (ask(child_of(mom, "Maya"), "Cake", 5), mom.open_tab("/"))
    tab.click("Decline Cake")
    tab.type("Your reply to Maya", "No eggs")
    if each(true, false) {
      tab.click("Decline")
    } else {
      mom.send(Server.deciding.finish(as_waiting(id, wish("Cake", 5))))
    }

    wait(5s)
    expect tab.count(css("dialog")) == 0
    mom.send(Server.deciding.reopen(id))
    wait(5s)
    expect tab.texts(css(".waiting h3")) == ["Cake"] and tab.count(css("dialog")) == 0
  })
}

test "a new parent is told how to begin, until they have" with scenarios, test_tabs {
  play(() => {
    mom = joined("Mom")
    tab = mom.open_tab("/")
    expect tab.is_visible("Your desk is clear.")
    expect tab.texts(css(".alert a")) == ["adding your children", "Enter this week's slots"]
    _ = (child_of(mom, "Maya"), add_slot(mom, 2, "19:00", 30))
    tab.reload()
    expect tab.count(css(".alert")) == 0
  })
}

fn menu_of(tab: BrowserTab, card: Str) -> List<Text> {
  tab.click("More for {card}")
  items = tab.texts(css("[role=menuitem]"))
  tab.press("escape")
  items
}

test "each kind of card has its own menu" with scenarios, test_tabs {
  play(() => {
    Household { mom, maya, .. } = household()
    ice = Step { id: 2, name: "Ice", place: :home, minutes: 10 }
    id = agree(mom, maya, "Cupcakes", 5, [buy, bake, ice])
    tick_step(mom, id, buy)
    choose_day(mom, id, 1, bake.id)
    (note, untick, leave) = ("Private note", "Untick Buy (1 of 3)", "Leave it to the app")
    (change, decline) = ("Change the steps", "Decline after all")
    tab = mom.open_tab("/")
    expect menu_of(tab, "Cupcakes, Bake (2 of 3)")
      == ["Do it sooner…", leave, note, untick, "Mark it all as done", change, decline]

    mom.send(Server.deciding.accept(on_desk(mom, id), [bake, Step { ..ice, minutes: 61 }]))
    wait(5s)
    expect menu_of(tab, "Cupcakes") == [leave, note, untick, change, decline]

    _ = maya.send(Server.asking.revise(id, Edit.of(wish("Cupcakes", 5), wish("Cupcakes", 6))))
    wait(5s)
    expect menu_of(tab, "Cupcakes") == [note, untick]
  })
}

test "a refusal is shown even though the menu that made the call has closed"
    with scenarios, test_tabs {
  play(() => {
    Household { mom, maya, .. } = household()
    id = agree(mom, maya, "Cupcakes", 5, [buy, bake])
    tick_step(mom, id, buy)
    tab = mom.open_tab("/")
    tab.click("More for Cupcakes, Bake (2 of 2)")
    tab.set_network(:late_request(5s))
    tab.click("Untick Buy (1 of 2)")
    mom.send(Server.deciding.untick(id, buy.id))
    tab.set_network(:ok)
    wait(6s)
    expect tab.screen().contains("None of its steps is ticked.")
  })
}
