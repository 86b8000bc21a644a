// Requests in steps, through the parent's screens.
import calls { Edit }
import test_tabs { BrowserTab, css }
import server/scenarios { wait }
import ../share/step { Step }
import ./asking
import ./deciding
import ./main { play }
import ./my_requests
import ./page_helpers { coming, fill_in, in_step, outlook, type_wait }
import ./scene_helpers {
  Household, agree, ask, bake, buy, glue, household, on_desk, paint, placed, progress, ready,
  tick_step, wish,
}

test "the dialog says where each step would go, and they go there" with scenarios, test_tabs {
  play(() => {
    Household { mom, maya, leo } = household()
    _ = (
      ask(maya, "Cupcakes", 5),
      agree(mom, leo, "Kite", 6, [
        Step { ..bake, minutes: 60 },
        Step { ..bake, id: 2, minutes: 60 },
      ]),
    )
    tab = mom.open_tab("/")
    tab.click("Accept Cupcakes")
    fill_in(tab, 1, bake)
    tab.click("Add a step")
    expect outlook(tab) == ["Choose a place and a length to see where it would go."]
    fill_in(tab, 2, buy)
    tab.click("Do step 2 sooner")
    expect outlook(tab) == [
      "Buy (1 of 2) goes in your slot tomorrow at 12:00 PM.",
      "Bake (2 of 2) goes in your slot on Wednesday at 7:00 PM.",
      "But then “Kite” won't fit.",
    ]

    tab.click("Accept")
    expect placed(mom) == ["2: Buy", "3: Bake"] and progress(maya) == ready(3, "20:00")
  })
}

test "the dialog says what won't fit, and refuses a wait of 73 hours and a fifth step"
    with scenarios, test_tabs {
  play(() => {
    Household { mom, maya, .. } = household()
    _ = agree(mom, maya, "Volcano", 5, [glue, paint])
    tab = mom.open_tab("/")
    tab.click("More for Volcano, Glue (1 of 2)")
    tab.click("Change the steps")
    type_wait(tab, 1, "48")
    expect outlook(tab) == [
      "It won't fit yet. Glue (1 of 2) has no slot. You have no slot at home that ends at least 48 h before the next step.",
    ]

    type_wait(tab, 1, "73")
    tab.click("Save")
    expect tab.is_visible("Enter from 0 to 72 whole hours.")
    type_wait(tab, 1, "")
    for _ in 0..2 { tab.click("Add a step") }
    expect not tab.is_visible("Add a step")
    for number in [4, 3, 2] { tab.click("Remove step {number}") }
    expect not tab.is_visible("Remove step 1")
    tab.click("Save")
    expect placed(mom) == ["3: Glue"]
  })
}

test "a child is told nothing of a tick, and their change keeps the steps for the dialog"
    with scenarios, test_tabs {
  play(() => {
    Household { mom, maya, .. } = household()
    id = agree(mom, maya, "Cupcakes", 5, [buy, bake])
    sent = maya.post_call(Server.my_requests.list())
    wait(1h)
    tick_step(mom, id, buy)
    expect placed(mom) == ["3: Bake"]
    expect maya.post_call(Server.my_requests.list()).body == sent.body
    expect sent.contains("Cupcakes") and not sent.contains("Buy") and not sent.contains("Bake")

    _ = maya.send(Server.asking.revise(id, Edit.of(wish("Cupcakes", 5), wish("Cupcakes", 6))))
    expect progress(maya) == :sent_back and placed(mom).is_empty()
    tab = mom.open_tab("/")
    tab.click("Accept Cupcakes")
    expect tab.texts(css(".ticked-step")) == ["Ticked: Step 1 Buy · 20 min near shops"]
    expect tab.value("Name (optional)") == "Bake" and tab.value("Minutes") == "45"
    expect outlook(tab) == ["Bake (2 of 2) goes in your slot on Wednesday at 7:00 PM."]
    tab.click("Accept")
    expect placed(mom) == ["3: Bake"]
    tab.click("More for Cupcakes, Bake (2 of 2)")
    tab.click("Untick Buy (1 of 2)")
    expect placed(mom) == ["2: Buy", "3: Bake"]
  })
}

test "the dialog follows a tick that's made or undone elsewhere, and keeps what's been typed"
    with scenarios, test_tabs {
  play(() => {
    Household { mom, maya, .. } = household()
    id = agree(mom, maya, "Cupcakes", 5, [buy, bake])
    is_undone = each(false, true)
    if is_undone { tick_step(mom, id, buy) }
    tab = mom.open_tab("/")
    tab.click("More for Cupcakes, Bake (2 of 2)")
    tab.click("Change the steps")
    tab.type(css(in_step(2, ".with-picks input")), "50")
    if is_undone { mom.send(Server.deciding.untick(id, buy.id)) } else { tick_step(mom, id, buy) }
    wait(5s)
    tab.click("Save")
    expect tab.has_text(css("dialog"), "has changed since")
    tab.click("Save")
    asked = on_desk(mom, id).value
    expect asked.ticked + asked.to_do == [buy, Step { ..bake, minutes: 50 }]
    expect asked.ticked.is_empty() == is_undone
  })
}

test "a step that's ticked elsewhere while it's being changed isn't saved again"
    with scenarios, test_tabs {
  play(() => {
    Household { mom, maya, .. } = household()
    id = agree(mom, maya, "Cupcakes", 5, [buy, bake])
    tab = mom.open_tab("/")
    tab.click("More for Cupcakes, Buy (1 of 2)")
    tab.click("Change the steps")
    tab.type(css(in_step(1, ".with-picks input")), "25")
    tick_step(mom, id, buy)
    wait(5s)
    expect tab.value("Name (optional)") == "Bake"
    expect outlook(tab) == ["Bake (2 of 2) goes in your slot on Wednesday at 7:00 PM."]
    for _ in 0..2 { tab.click("Save") }
    expect tab.count(css("dialog")) == 0
    asked = on_desk(mom, id).value
    expect asked.ticked == [buy] and asked.to_do == [bake]
  })
}

// ## The desk and the week

test "the desk and the week show each step in its slot, and count each" with scenarios, test_tabs {
  play(() => {
    Household { mom, maya, leo } = household()
    ice = Step { id: 2, place: :home, minutes: 10, wait_hours: 2 }
    _ = agree(mom, maya, "Cupcakes", 5, [buy, bake, ice])
    _ = agree(mom, leo, "Uniform", 6, [Step { ..glue, name: "Wash", wait_hours: 12 }])
    tab = mom.open_tab("/")
    expect tab.is_visible("Monday, March 1, 2027. 0 waiting, 4 planned, 0 won't fit.")
    expect coming(tab) == [
      "Today, 7:00 PM – 8:00 PM At home · 30 min spare",
      "Uniform 30 min, then wait 12 h",
      "Wash",
      "Tomorrow, 12:00 PM – 12:30 PM Near shops · 10 min spare",
      "Cupcakes 20 min",
      "Buy · 1 of 3",
      "Wednesday, 7:00 PM – 8:00 PM At home · 5 min spare",
      "Cupcakes 45 min",
      "Bake · 2 of 3",
      "Cupcakes 10 min, then wait 2 h",
      "3 of 3",
    ]

    tab.visit("/week")
    expect tab.texts(css(".day"))[..3] == [
      "Mon 1 7:00 PM 1 h at home Uniform Wash Leo · 30 min 30 min spare",
      "Tue 2 12:00 PM 30 min near shops Cupcakes Buy · 1 of 3 Maya · 20 min 10 min spare",
      "Wed 3 7:00 PM 1 h at home Cupcakes Bake · 2 of 3 Maya · 45 min Cupcakes 3 of 3 Maya · 10 min 5 min spare",
    ]

    expect tab.texts(css(".totals li"))
      == ["At home: 1 h 25 min planned, 35 min spare", "Near shops: 20 min planned, 40 min spare"]
    expect tab.texts(css(".chart li"))[0]
      == "Cupcakes Maya · Tomorrow at 12:00 PM, then Wednesday at 7:00 PM, then Wednesday at 7:00 PM, due Friday at 8:00 AM"

    // A week has 168 hours, and these slots are 36 and 67 hours into it.
    styles =
      [2, 3, 4].map(n => tab.attribute(css(".chart li:first-child .dot:nth-child({n})"), "style"))
    expect styles == [some("left: 21.4%;"), "left: 39.8%;", "left: 39.8%;"]
    expect tab.count(css(".chart .dot")) == 4 and tab.count(css("[data-beside='1']")) == 1
    tab.click("Change the slot on Wednesday at 7:00 PM")
    expect tab.is_visible("It has 1 request in it, which will be planned again.")
  })
}

test "steps are ticked in order from their slot, and each tick has its Undo"
    with scenarios, test_tabs {
  play(() => {
    Household { mom, maya, .. } = household()
    _ = agree(mom, maya, "Volcano", 5, [glue, paint])
    wait(58h + 20m)
    tab = mom.open_tab("/")
    expect tab.is_disabled("Tick Paint (2 of 2) of Volcano")
    tab.click("Tick Glue (1 of 2) of Volcano")
    expect coming(tab)[1..] == ["Volcano 30 min", "Paint · 2 of 2"]
    tab.click("Undo")
    expect placed(mom) == ["3: Glue Paint"]

    if each(true, false) {
      tab.click("More for Volcano, Paint (2 of 2)")
      tab.click("Mark it all as done")
      expect progress(maya) == :done
      tab.click("Undo")
      expect placed(mom) == ["3: Glue Paint"]
    } else {
      tab.click("Tick Glue (1 of 2) of Volcano")
      tab.click("Tick Paint (2 of 2) of Volcano")
      expect progress(maya) == :done and tab.is_visible("“Volcano” is done.")
      tab.click(css(".toast:first-child button", text: "Undo"))
      expect placed(mom) == ["3: Paint"]
    }
  })
}

// ## An empty wait

type Press = tap | click | enter

test "an empty wait is no wait, and the first press saves it" with scenarios, test_tabs {
  (press, is_a_change) = (Press.all[each(0..Press.all.size)], each(false, true))
  play(() => {
    Household { mom, maya, .. } = household()
    sign = Step { id: 0, place: :home, minutes: 15 }
    id = if is_a_change {
      agree(mom, maya, "Form", 5, [Step { ..sign, wait_hours: 48 }])
    } else {
      ask(maya, "Form", 5)
    }

    tab = mom.open_tab("/")
    if is_a_change {
      tab.click("More for Form")
      tab.click("Change the place or length")
    } else {
      for label in ["Accept Form", "At home", "15 min"] { tab.click(label) }
    }

    tab.click("Hours to wait after")
    for key in ["end", "backspace", "backspace"] { tab.press(key) }
    expect tab.value("Hours to wait after") == ""
    button = if is_a_change { "Save" } else { "Accept" }
    match press {
      :tap => tab.tap(button)
      :click => tab.click(button)
      :enter => tab.press("enter")
    }

    expect tab.count(css("dialog")) == 0
    expect on_desk(mom, id).value.to_do == [sign] and placed(mom) == ["3: Form"]
  })
}

// Otherwise Enter would send something else than a click does, and a tap could miss its button.
test "what's typed in a step's field counts at once, and leaving the field changes nothing"
    with scenarios, test_tabs {
  set_time_limit(2m)
  field = each("Minutes", "Name (optional)", "Hours to wait after")
  play(() => {
    Household { mom, maya, .. } = household()
    _ = agree(mom, maya, "Form", 5, [Step { ..glue, wait_hours: 2 }])
    tab = mom.open_tab("/")
    for typed in ["", " ", "0", "07", " 7 ", "73", "-1", "1.5", "x"] {
      tab.click("More for Form")
      tab.click("Change the place or length")
      tab.type(field, typed)
      shown = (tab.value(field), outlook(tab))
      tab.press("tab")
      expect (tab.value(field), outlook(tab)) == shown

      // It's saved just if the outlook could be given.
      tab.press_in(field, "enter")
      is_saved = tab.count(css("dialog")) == 0
      expect is_saved == shown.1[0].starts_with("It ")
      if not is_saved { tab.click("Cancel") }
    }
  })
}
