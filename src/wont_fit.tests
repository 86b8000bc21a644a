// What the desk and the accept dialog say of a request that won't fit. obstacle.tests checks the
// step that they name against a slow model.
import calls { Seen }
import test_tabs { BrowserTab, css }
import server/scenarios { TestClient, wait }
import ../share/place_and_length { Minutes, Place }
import ../share/step { Step, Steps }
import ./asking { OwnWish }
import ./deciding
import ./desk { Outlook, Verdict }
import ./main { play }
import ./obstacle { Obstacle, Snag }
import ./page_helpers { coming, fill_in, misfits, outlook, type_wait }
import ./scene_helpers {
  Household, add_slot, agree, ask, at, bake, buy, child_of, glue, household, joined, on_desk,
  one_step, paint, placed, progress, ready, resize, tick_step, wish,
}

// ## The reasons

// A request whose slot went by gives none.
fn obstacles(parent: TestClient) -> List<(Text, Obstacle?)> {
  parent.send(Server.desk.get()).misfits.map(misfit => {
    snag = misfit.snag else panic("the plan is up to date")
    (Text(misfit.card.asked.wish.title), if misfit.is_missed { none } else { some(snag.obstacle) })
  })
}

test "the parent is told why each request won't fit" with scenarios {
  play(() => {
    mom = joined("Mom")
    maya = child_of(mom, "Maya")
    _ = (
      add_slot(mom, 2, "19:00", 40),
      add_slot(mom, 3, "19:00", 15),
      add_slot(mom, 6, "10:00", 90, :shops),
    )
    _ = (agree(mom, maya, "Uniform", 3, one_step(30)), agree(mom, maya, "Cake", 4, one_step(45)))
    _ = (
      agree(mom, maya, "Glue", 5, one_step(10, :shops)),
      agree(mom, maya, "Hem", 6, one_step(20)),
    )
    expect obstacles(mom)
      == [("Cake", :too_short(40)), ("Glue", :no_suitable_slot), ("Hem", :full(15))]

    wait(24h * 3)
    expect obstacles(mom) == [
      ("Uniform", none), ("Cake", :past_due), ("Glue", :no_suitable_slot),
      ("Hem", :no_suitable_slot),
    ]
  })
}

test "each reason allows for the waits, and for the request's own later steps"
    with scenarios, test_tabs {
  (steps, why): (Steps, Text) = each(
    (
      [Step { ..glue, wait_hours: 60 }],
      "You have no slot at home that ends more than 60 h before it's due.",
    ),
    (
      [buy, Step { ..bake, name: " ", minutes: 61 }],
      "Step 2 of 2 has no slot. Your longest slot at home before it's due has only 1 h.",
    ),
    (
      [glue, bake, Step { ..bake, id: 2, minutes: 50 }],
      "Glue (1 of 3) has no slot. Your slots at home before the next step have at most 15 min spare.",
    ),
  )

  play(() => {
    Household { mom, maya, .. } = household()
    _ = agree(mom, maya, "Volcano", 4, steps)
    expect misfits(mom) == [why]
  })
}

test "steps share a slot, are a wait apart, or don't fit at all" with scenarios, test_tabs {
  play(() => {
    Household { mom, maya, .. } = household()
    id = agree(mom, maya, "Volcano", 5, [glue, paint])
    expect placed(mom) == ["3: Glue Paint"]
    expect mom.send(Server.desk.get()).coming[0].minutes_spare == 0
    mom.send(Server.deciding.accept(on_desk(mom, id), [Step { ..glue, wait_hours: 47 }, paint]))
    expect placed(mom) == ["1: Glue", "3: Paint"]
    mom.send(Server.deciding.accept(on_desk(mom, id), [Step { ..glue, wait_hours: 48 }, paint]))
    expect placed(mom).is_empty() and progress(maya) == :no_time_yet
    expect misfits(mom) == [
      "Glue (1 of 2) has no slot. You have no slot at home that ends at least 48 h before the next step.",
    ]
  })
}

test "a request gives up all its slots to an earlier one, and takes them back from a later one"
    with scenarios, test_tabs {
  play(() => {
    Household { mom, maya, leo } = household()
    _ = agree(mom, maya, "Cupcakes", 5, [buy, bake])
    shoes = ask(leo, "Shoes", 3)
    expect mom.send(Server.desk.outlook(shoes, one_step(20, :shops))).pushed_out == ["Cupcakes"]
    mom.send(Server.deciding.accept(on_desk(mom, shoes), one_step(20, :shops)))
    no_eggs = "Buy (1 of 2) has no slot. Your slots near shops before the next step have at most 10 min spare."
    expect placed(mom) == ["2: Shoes"] and progress(maya) == :no_time_yet
    expect misfits(mom) == [no_eggs]

    // The costume is due later, so it isn't what keeps the cupcakes out.
    _ = agree(mom, leo, "Costume", 6, one_step(60))
    expect placed(mom) == ["2: Shoes", "3: Costume"] and misfits(mom) == [no_eggs]
    leo.send(Server.asking.withdraw(Seen.of(OwnWish { id: shoes, wish: wish("Shoes", 3) })))
    expect placed(mom) == ["1: Costume", "2: Buy", "3: Bake"]
  })
}

test "the outlook says where a request would go and what it would push out, and saves nothing"
    with scenarios {
  play(() => {
    mom = joined("Mom")
    maya = child_of(mom, "Maya")
    _ = (
      add_slot(mom, 2, "19:00", 40),
      agree(mom, maya, "Uniform", 5, one_step(30)),
      agree(mom, maya, "Cake", 6, one_step(90)),
    )
    id = ask(maya, "Form", 3)
    tuesday: Verdict = :fits([at(2, "19:00")])
    expect outlook_for(mom, id, 10) == Outlook { verdict: tuesday, pushed_out: [] }
    expect outlook_for(mom, id, 11) == Outlook { verdict: tuesday, pushed_out: ["Uniform"] }
    expect outlook_for(mom, id, 41) == Outlook {
      verdict: :left_out(Snag { position: 0, obstacle: :too_short(40) }),
      pushed_out: [],
    }

    expect outlook_for(mom, id, 5, :shops).verdict
      == :left_out(Snag { position: 0, obstacle: :no_suitable_slot })
    expect obstacles(mom) == [("Cake", :too_short(40))]
    expect outlook_for(maya, id, 5) fails e and e.kind is :forbidden
  })
}

fn outlook_for(client: TestClient, id: Str, minutes: Minutes, place: Place = :home) -> Outlook {
  client.send(Server.desk.outlook(id, one_step(minutes, place)))
}

test "the dialog agrees with the desk when a change lets other work into a slot that has begun"
    with scenarios {
  play(() => {
    Household { mom, maya, leo } = household()
    id = agree(mom, maya, "Cupcakes", 3, [bake])
    _ = agree(mom, leo, "Uniform", 3, one_step(30))
    wait(10h + 5m)
    foreseen = mom.send(Server.desk.outlook(id, [buy, bake])).verdict
    mom.send(Server.deciding.accept(on_desk(mom, id), [buy, bake]))
    expect placed(mom) == ["1: Uniform"]
    expect foreseen == :left_out(mom.send(Server.desk.get()).misfits[0].snag else never)
  })
}

// ## Which slot it asks for

test "a request that won't fit offers a slot that would suit it" with scenarios, test_tabs {
  play(() => {
    mom = joined("Mom")
    _ = agree(mom, child_of(mom, "Maya"), "Glue", 5, one_step(25, :shops))
    tab = mom.open_tab("/")
    tab.click("Add a slot for Glue")
    tab.type("From", "17:00")
    tab.click("Add slot")
    expect coming(tab) == ["Thursday, 5:00 PM – 5:25 PM Near shops · Full", "Glue 25 min"]
  })
}

test "a slot that's added for a request starts from the step that found none"
    with scenarios, test_tabs {
  play(() => {
    Household { mom, maya, .. } = household()
    _ = agree(mom, maya, "Cupcakes", 5, [glue, Step { ..buy, id: 2, minutes: 35 }, bake])
    tab = mom.open_tab("/")
    tab.click("Add a slot for Cupcakes")
    expect tab.value("Minutes") == "35" and tab.is_checked("Near shops")
    tab.type("From", "17:00")
    tab.click("Add slot")
    expect placed(mom) == ["1: Glue", "3: Buy", "3: Bake"]
  })
}

// Accepts Maya's cupcakes, which are due on Wednesday. Returns why they won't fit, which the dialog
// and the desk agree on.
fn accept_cupcakes(tab: BrowserTab, hours_after_buying: Int = 0) -> Text {
  tab.click("Accept Cupcakes")
  fill_in(tab, 1, buy)
  type_wait(tab, 1, "{hours_after_buying}")
  tab.click("Add a step")
  fill_in(tab, 2, bake)
  [in_dialog] = outlook(tab) else panic("the dialog has one verdict")
  tab.click("Accept")
  [on_the_desk] = tab.texts(css(".misfits .remark")) else panic("only they won't fit")
  expect in_dialog.starts_with("It won't fit") and in_dialog.ends_with(". {on_the_desk}")
  on_the_desk
}

const bake_needs_later = "Bake (2 of 2) needs a later slot at home that ends before it's due, to leave time for the step before it."

test "a step that would have to be over already is passed over for the next"
    with scenarios, test_tabs {
  play(() => {
    Household { mom, maya, .. } = household()
    _ = ask(maya, "Cupcakes", 3)
    wait(each(10h + 5m, 9h + 50m))
    tab = mom.open_tab("/")
    expect accept_cupcakes(tab) == bake_needs_later
    tab.click("Add a slot for Cupcakes")
    expect tab.value("Minutes") == "45" and tab.is_checked("At home")
    expect tab.value("Day") == "2027-03-02"
    tab.type("From", "19:00")
    tab.click("1 h")
    tab.click("Add slot")
    expect placed(mom) == ["2: Buy", "2: Bake"]
  })
}

test "a step is named while there's still time for it, to the minute" with scenarios, test_tabs {
  play(() => {
    Household { mom, maya, .. } = household()
    _ = ask(maya, "Cupcakes", 3)
    (later, starts) = each((0s, "12:00"), (9h + 40m + 30s, "18:40"))
    wait(later)
    expect accept_cupcakes(mom.open_tab("/"))
      == "Buy (1 of 2) has no slot. You have no slot near shops that ends before the next step."
    _ = add_slot(mom, 1, starts, 20, :shops)
    expect placed(mom) == ["1: Buy", "1: Bake"]
  })
}

test "a later slot starts from a day that leaves time for the steps before"
    with scenarios, test_tabs {
  play(() => {
    Household { mom, maya, .. } = household()
    _ = agree(mom, maya, "Cupcakes", 3, [
      Step { ..buy, wait_hours: 40 },
      Step { ..glue, id: 2 },
      paint,
    ])
    expect misfits(mom) == [
      "Paint (3 of 3) needs a later slot at home that ends before it's due, to leave time for the steps before it.",
    ]

    tab = mom.open_tab("/")
    tab.click("Add a slot for Cupcakes")
    expect tab.value("Day") == "2027-03-03"
  })
}

test "the step that's named changes as time passes, and so does the reason"
    with scenarios, test_tabs {
  play(() => {
    Household { mom, maya, .. } = household()
    soak = Step { id: 2, name: "Soak", place: :home, minutes: 30, wait_hours: 48 }
    tick_step(mom, agree(mom, maya, "Cupcakes", 5, [soak, buy, bake]), soak)
    expect misfits(mom) == [
      "Buy (2 of 3) has no slot. You have no slot near shops that starts after the wait and ends before the next step. The wait is over on Wednesday at 9:00 AM.",
    ]

    wait(58h)
    expect misfits(mom) == [
      "Bake (3 of 3) needs a later slot at home that ends before it's due, to leave time for the step before it.",
    ]

    _ = add_slot(mom, 4, "19:00", 60)
    expect placed(mom) == ["4: Buy", "4: Bake"] and progress(maya) == ready(4, "20:00")
  })
}

test "a late tick starts its wait late, and the next step needs a slot after that"
    with scenarios, test_tabs {
  play(() => {
    Household { mom, maya, .. } = household()
    id = agree(mom, maya, "Volcano", 5, [Step { ..glue, wait_hours: 36 }, paint])
    expect placed(mom) == ["1: Glue", "3: Paint"]
    wait(23h)
    tick_step(mom, id, glue)
    expect placed(mom).is_empty() and progress(maya) == :no_time_yet
    expect misfits(mom) == [
      "Paint (2 of 2) has no slot. You have no slot at home that starts after the wait and ends before it's due. The wait is over tomorrow at 8:00 PM.",
    ]

    tab = mom.open_tab("/")
    tab.click("Add a slot for Volcano")
    expect tab.value("Minutes") == "30" and tab.value("Day") == "2027-03-04"
    _ = add_slot(mom, 3, "20:00", 30)
    expect progress(maya) == ready(3, "20:30")
  })
}

// ## Running out of time

const out_of_time = "There isn't enough time left before it's due."

test "only new slots count toward the time that's left" with scenarios, test_tabs {
  play(() => {
    mom = joined("Mom")
    (_, id) = (add_slot(mom, 1, "09:00", 720), ask(child_of(mom, "Maya"), "Glue", 1, "20:00"))
    mom.send(Server.deciding.accept(on_desk(mom, id), one_step(20, :shops)))
    expect misfits(mom) == [out_of_time] and not mom.open_tab("/").is_visible("Add a slot…")
    resize(mom, 1, 60)
    expect misfits(mom) == ["You have no slot near shops that ends before it's due."]
    expect mom.open_tab("/").is_visible("Add a slot…")
  })
}

test "a wait can leave a step no time, or the whole request" with scenarios, test_tabs {
  play(() => {
    Household { mom, maya, .. } = household()
    _ = ask(maya, "Cupcakes", 3)
    tab = mom.open_tab("/")
    if each(true, false) {
      expect accept_cupcakes(tab, hours_after_buying: 12) == bake_needs_later
      _ = add_slot(mom, 3, "06:00", 60)
      expect progress(maya) == ready(3, "07:00")
    } else {
      expect accept_cupcakes(tab, hours_after_buying: 72) == out_of_time
      expect not tab.is_visible("Add a slot…")
    }
  })
}

test "there's still time if a new slot would take an earlier request out of the way"
    with scenarios, test_tabs {
  play(() => {
    Household { mom, maya, leo } = household()
    (form, kite) = (ask(leo, "Form", 1, "20:05"), ask(maya, "Kite", 1, "20:10"))
    mom.send(Server.deciding.accept(on_desk(mom, form), one_step(30)))

    // The kite only fits in the evening slot, and the form may fit before that.
    can_form_move = each(true, false)
    wait(if can_form_move { 9h + 30m } else { 9h + 31m })
    mom.send(Server.deciding.accept(on_desk(mom, kite), one_step(60)))
    if can_form_move {
      expect misfits(mom) == ["Your slots at home before it's due have at most 30 min spare."]
      _ = add_slot(mom, 1, "18:30", 30)
      expect placed(mom) == ["1: Form", "1: Kite"]
    } else {
      expect misfits(mom) == [out_of_time]
    }
  })
}

test "the wait after a step that's under way counts against the time that's left"
    with scenarios, test_tabs {
  play(() => {
    Household { mom, maya, .. } = household()
    id = agree(mom, maya, "Volcano", 3, [glue, paint])
    wait(10h + 5m)
    hours = each(35, 36)
    mom.send(Server.deciding.accept(on_desk(mom, id), [Step { ..glue, wait_hours: hours }, paint]))
    expect placed(mom) == ["1: Glue"] and (misfits(mom) == [out_of_time]) == (hours == 36)
  })
}

// ## A slot or a deadline that has gone by

test "when a step's slot goes by, it and those after it are planned as new"
    with scenarios, test_tabs {
  play(() => {
    Household { mom, maya, .. } = household()
    _ = agree(mom, maya, "Cupcakes", 5, [buy, bake])
    wait(27h + 29m)
    expect placed(mom) == ["2: Buy", "3: Bake"]
    wait(1m)
    expect placed(mom).is_empty() and progress(maya) == :missed
    expect misfits(mom) == [
      "Its slot has gone by. Did you get to it? Buy (1 of 2) has no slot. You have no slot near shops that ends before the next step.",
    ]

    _ = add_slot(mom, 4, "19:00", 60)
    expect placed(mom) == ["4: Buy", "4: Bake"] and progress(maya) == ready(4, "20:00")
  })
}

test "a request runs out of time by the minute, even one whose slot has gone by"
    with scenarios, test_tabs {
  play(() => {
    Household { mom, maya, .. } = household()
    _ = agree(mom, maya, "Form", 2, one_step(30))
    wait(22h + 29m + 50s)
    expect misfits(mom) == ["Its slot has gone by. Did you get to it?"]
    wait(10s)
    expect misfits(mom) == ["Its slot has gone by. Did you get to it? {out_of_time}"]
  })
}

test "a request that's past due can be closed, but not accepted or given a slot"
    with scenarios, test_tabs {
  play(() => {
    mom = joined("Mom")
    maya = child_of(mom, "Maya")
    _ = (
      ask(maya, "Money", 2),
      add_slot(mom, 1, "19:00", 30),
      agree(mom, maya, "Form", 2, one_step(5)),
    )
    wait(48h)
    tab = mom.open_tab("/")
    expect tab.texts(css(".waiting li"))
      == ["Money Maya needed it by yesterday at 8:00 AM Decline… Done"]
    expect tab.texts(css(".misfits li")) == [
      "Form 5 min Maya needed it by yesterday at 8:00 AM Its slot has gone by. Did you get to it? Done",
    ]
  })
}

// ## Ticking its steps

test "steps are ticked from Won't fit too, and one that's under way is in both places"
    with scenarios, test_tabs {
  play(() => {
    Household { mom, maya, .. } = household()
    id = agree(mom, maya, "Volcano", 5, [Step { ..glue, wait_hours: 47 }, paint])
    wait(10h + 10m)
    mom.send(Server.deciding.accept(on_desk(mom, id), [Step { ..glue, wait_hours: 48 }, paint]))
    tab = mom.open_tab("/week")
    expect tab.texts(css(".chart li"))
      == ["Volcano Maya · Today at 7:00 PM, then won't fit, due Friday at 8:00 AM"]
    expect tab.count(css(".dot")) == 1 and tab.count(css(".unplanned")) == 1

    tab.visit("/")
    expect tab.is_visible("Monday, March 1, 2027. 0 waiting, 1 planned, 1 won't fit.")
    tab.click(css(".misfits .tick:not([disabled])"))
    expect coming(tab).is_empty()
      and tab.texts(css(".step-list li"))
        == ["Ticked: 1. Glue · 30 min at home, then wait 48 h", "2. Paint · 30 min at home"]

    tab.click("Tick Paint (2 of 2) of Volcano")
    expect progress(maya) == :done
  })
}
