// Requests in steps, and where they're planned.
import calls { Seen }
import test_tabs { BrowserTab, css }
import server/scenarios { TestClient, wait }
import ../share/step { Step, Steps }
import ./asking { OwnWish }
import ./deciding
import ./desk
import ./main { play }
import ./page_helpers { misfits }
import ./scene_helpers {
  Household, add_slot, agree, ask, at, bake, buy, child_of, glue, household, joined, on_desk,
  one_step, paint, placed, progress, ready, wish,
}

test "the shopping comes before the baking, and both move when there's a later slot"
    with scenarios {
  play(() => {
    Household { mom, maya, .. } = household()
    id = ask(maya, "Cupcakes", 5)
    expect mom.send(Server.desk.outlook(id, [buy, bake])).verdict
      == :fits([at(2, "12:00"), at(3, "19:00")])
    mom.send(Server.deciding.accept(on_desk(mom, id), [buy, bake]))
    expect placed(mom) == ["2: Buy", "3: Bake"] and progress(maya) == ready(3, "20:00")
    _ = add_slot(mom, 4, "19:00", 60)
    expect placed(mom) == ["4: Buy", "4: Bake"] and progress(maya) == ready(4, "20:00")
  })
}

test "a request is ready when its last wait is over, which is before its deadline" with scenarios {
  play(() => {
    Household { mom, leo, .. } = household()
    wash = Step { id: 0, place: :home, minutes: 30, wait_hours: 11 }
    id = agree(mom, leo, "Uniform", 4, [wash])
    expect placed(mom) == ["3: Uniform"] and progress(leo) == ready(4, "07:00")
    mom.send(Server.deciding.accept(on_desk(mom, id), [Step { ..wash, wait_hours: 12 }]))
    expect placed(mom) == ["1: Uniform"] and progress(leo) == ready(2, "08:00")
  })
}

test "a wait is in elapsed hours, even when the clocks change" with scenarios {
  play(() => {
    mom = joined("Mom", "America/New_York")
    leo = child_of(mom, "Leo")
    _ = add_slot(mom, 13, "19:00", 60)
    _ = agree(mom, leo, "Uniform", 15, [Step { ..glue, wait_hours: 12 }])
    expect progress(leo) == ready(14, "09:00")
  })
}

test "the server refuses steps that are beyond the limits, whatever the page allows"
    with scenarios {
  play(() => {
    Household { mom, leo, .. } = household()
    id = ask(leo, "Uniform", 4)
    (to_do, is_allowed) = each(
      (steps_as_json([0], "\"wait_hours\":72,\"name\":\"{"é".repeat(40)}\""), true),
      (steps_as_json([0], `"wait_hours":73`), false),
      (steps_as_json([0], `"wait_hours":-1`), false),
      (steps_as_json([0], `"wait_hours":1.5`), false),
      (steps_as_json([0], "\"name\":\"{"x".repeat(41)}\""), false),
      (steps_as_json([0, 1, 2, 3]), true),
      (steps_as_json([0, 1, 2, 3, 4]), false),
      (steps_as_json([]), false),
      (steps_as_json([0, 0]), false),
    )

    wanted = `{"title":"Uniform","day":"2027-03-04","time":"08:00"}`
    body =
      "\{\"seen\":\{\"id\":\"{id}\",\"wish\":{wanted},\"status\":\"waiting\"},\"to_do\":{to_do}}"
    expect mom.post("/_calls/deciding/accept", body).status() == if is_allowed { 200 } else { 400 }
    expect (progress(leo) is :waiting) != is_allowed
  })
}

fn steps_as_json(ids: [Int], more: Str = `"name":""`) -> Text {
  "[{ids.map(id => "\{\"id\":{id},\"place\":\"home\",\"minutes\":5,{more}}").join(",")}]"
}

test "a step that's under way keeps its slot as others are added and removed, and only it does"
    with scenarios {
  play(() => {
    Household { mom, maya, .. } = household()
    slow_glue = Step { ..glue, wait_hours: 47 }
    id = agree(mom, maya, "Volcano", 5, [slow_glue, paint])
    wait(10h + 10m)
    (to_do, expected): (Steps, List<Text>) = each(
      ([slow_glue], ["1: Glue"]),
      ([glue, Step { ..buy, id: 2 }, paint], ["1: Glue", "2: Buy", "3: Paint"]),
      ([paint], ["3: Paint"]),
      ([paint, glue], ["3: Paint Glue"]),
    )

    mom.send(Server.deciding.accept(on_desk(mom, id), to_do))
    expect placed(mom) == expected
  })
}

test "declining a request forgets its steps" with scenarios {
  play(() => {
    Household { mom, maya, .. } = household()
    id = agree(mom, maya, "Cupcakes", 5, [buy, bake])
    mom.send(Server.deciding.decline(on_desk(mom, id), "No eggs."))
    mom.send(Server.deciding.reopen(id))
    expect on_desk(mom, id).value.to_do.is_empty() and placed(mom).is_empty()
  })
}

// ## What won't fit

test "steps share a slot, are a wait apart, or don't fit at all" with scenarios, test_tabs {
  play(() => {
    Household { mom, maya, .. } = household()
    id = agree(mom, maya, "Volcano", 5, [glue, paint])
    expect placed(mom) == ["3: Glue Paint"]
    expect mom.send(Server.desk.get()).coming[0].minutes_spare == 0
    mom.send(Server.deciding.accept(on_desk(mom, id), [Step { ..glue, wait_hours: 47 }, paint]))
    expect placed(mom) == ["1: Glue", "3: Paint"]
    mom.send(Server.deciding.accept(on_desk(mom, id), [Step { ..glue, wait_hours: 48 }, paint]))
    expect placed(mom).is_empty() and progress(maya) == :no_time_yet
    expect misfits(mom) == [
      "Glue (1 of 2) has no slot. You have no slot at home that ends at least 48 h before the next step.",
    ]
  })
}

test "a request gives up all its slots to an earlier one, and takes them back from a later one"
    with scenarios, test_tabs {
  play(() => {
    Household { mom, maya, leo } = household()
    _ = agree(mom, maya, "Cupcakes", 5, [buy, bake])
    shoes = ask(leo, "Shoes", 3)
    expect mom.send(Server.desk.outlook(shoes, one_step(20, :shops))).pushed_out == ["Cupcakes"]
    mom.send(Server.deciding.accept(on_desk(mom, shoes), one_step(20, :shops)))
    no_eggs = "Buy (1 of 2) has no slot. Your slots near shops before the next step have at most 10 min spare."
    expect placed(mom) == ["2: Shoes"] and progress(maya) == :no_time_yet
    expect misfits(mom) == [no_eggs]

    // The costume is due later, so it isn't what keeps the cupcakes out.
    _ = agree(mom, leo, "Costume", 6, one_step(60))
    expect placed(mom) == ["2: Shoes", "3: Costume"] and misfits(mom) == [no_eggs]
    leo.send(Server.asking.withdraw(Seen.of(OwnWish { id: shoes, wish: wish("Shoes", 3) })))
    expect placed(mom) == ["1: Costume", "2: Buy", "3: Bake"]
  })
}

test "when a step's slot goes by, it and those after it are planned as new"
    with scenarios, test_tabs {
  play(() => {
    Household { mom, maya, .. } = household()
    _ = agree(mom, maya, "Cupcakes", 5, [buy, bake])
    wait(27h + 29m)
    expect placed(mom) == ["2: Buy", "3: Bake"]
    wait(1m)
    expect placed(mom).is_empty() and progress(maya) == :missed
    expect misfits(mom) == [
      "Its slot has gone by. Did you get to it? Buy (1 of 2) has no slot. You have no slot near shops that ends before the next step.",
    ]

    _ = add_slot(mom, 4, "19:00", 60)
    expect placed(mom) == ["4: Buy", "4: Bake"] and progress(maya) == ready(4, "20:00")
  })
}

test "a step isn't under way just because its slot begins as the one before it goes by"
    with scenarios {
  play(() => {
    mom = joined("Mom")
    maya = child_of(mom, "Maya")
    _ = (add_slot(mom, 1, "10:00", 30, :shops), add_slot(mom, 1, "10:30", 60))
    _ = agree(mom, maya, "Cupcakes", 5, [buy, bake])
    wait(91m)
    expect placed(mom).is_empty() and progress(maya) == :missed
  })
}

test "each reason allows for the waits, and for the request's own later steps"
    with scenarios, test_tabs {
  (steps, why): (Steps, Text) = each(
    (
      [Step { ..glue, wait_hours: 60 }],
      "You have no slot at home that ends more than 60 h before it's due.",
    ),
    (
      [buy, Step { ..bake, name: " ", minutes: 61 }],
      "Step 2 of 2 has no slot. Your longest slot at home before it's due has only 1 h.",
    ),
    (
      [glue, bake, Step { ..bake, id: 2, minutes: 50 }],
      "Glue (1 of 3) has no slot. Your slots at home before the next step have at most 15 min spare.",
    ),
  )

  play(() => {
    Household { mom, maya, .. } = household()
    _ = agree(mom, maya, "Volcano", 4, steps)
    expect misfits(mom) == [why]
  })
}

test "a slot that's added for a request starts from the step that found none"
    with scenarios, test_tabs {
  play(() => {
    Household { mom, maya, .. } = household()
    _ = agree(mom, maya, "Cupcakes", 5, [glue, Step { ..buy, id: 2, minutes: 35 }, bake])
    tab = mom.open_tab("/")
    tab.click("Add a slot for Cupcakes")
    expect tab.value("Minutes") == "35" and tab.is_checked("Near shops")
    tab.type("From", "17:00")
    tab.click("Add slot")
    expect placed(mom) == ["1: Glue", "3: Buy", "3: Bake"]
  })
}

const no_time = "There isn't enough time left before it's due."

test "a request runs out of time by the minute, even one whose slot has gone by"
    with scenarios, test_tabs {
  play(() => {
    Household { mom, maya, .. } = household()
    _ = agree(mom, maya, "Form", 2, one_step(30))
    wait(22h + 29m + 50s)
    expect misfits(mom) == ["Its slot has gone by. Did you get to it?"]
    wait(10s)
    expect misfits(mom) == ["Its slot has gone by. Did you get to it? {no_time}"]
  })
}

test "there's still time if a new slot would take an earlier request out of the way"
    with scenarios, test_tabs {
  play(() => {
    Household { mom, maya, leo } = household()
    (form, kite) = (ask(leo, "Form", 1, "20:05"), ask(maya, "Kite", 1, "20:10"))
    mom.send(Server.deciding.accept(on_desk(mom, form), one_step(30)))

    // The kite only fits in the evening slot, and the form may fit before that.
    can_form_move = each(true, false)
    wait(if can_form_move { 9h + 30m } else { 9h + 31m })
    mom.send(Server.deciding.accept(on_desk(mom, kite), one_step(60)))
    if can_form_move {
      expect misfits(mom) == ["Your slots at home before it's due have at most 30 min spare."]
      _ = add_slot(mom, 1, "18:30", 30)
      expect placed(mom) == ["1: Form", "1: Kite"]
    } else {
      expect misfits(mom) == [no_time]
    }
  })
}

test "the wait after a step that's under way counts against the time that's left"
    with scenarios, test_tabs {
  play(() => {
    Household { mom, maya, .. } = household()
    id = agree(mom, maya, "Volcano", 3, [glue, paint])
    wait(10h + 5m)
    hours = each(35, 36)
    mom.send(Server.deciding.accept(on_desk(mom, id), [Step { ..glue, wait_hours: hours }, paint]))
    expect placed(mom) == ["1: Glue"] and (misfits(mom) == [no_time]) == (hours == 36)
  })
}

test "a later slot starts from a day that leaves time for the steps before"
    with scenarios, test_tabs {
  play(() => {
    Household { mom, maya, .. } = household()
    _ = agree(mom, maya, "Cupcakes", 3, [
      Step { ..buy, wait_hours: 40 },
      Step { ..glue, id: 2 },
      paint,
    ])
    expect misfits(mom) == [
      "Paint (3 of 3) needs a later slot at home that ends before it's due, to leave time for the steps before it.",
    ]

    tab = mom.open_tab("/")
    tab.click("Add a slot for Cupcakes")
    expect tab.value("Day") == "2027-03-03"
  })
}

test "the dialog agrees with the desk when a change lets other work into a slot that has begun"
    with scenarios {
  play(() => {
    Household { mom, maya, leo } = household()
    id = agree(mom, maya, "Cupcakes", 3, [bake])
    _ = agree(mom, leo, "Uniform", 3, one_step(30))
    wait(10h + 5m)
    foreseen = mom.send(Server.desk.outlook(id, [buy, bake])).verdict
    mom.send(Server.deciding.accept(on_desk(mom, id), [buy, bake]))
    expect placed(mom) == ["1: Uniform"]
    expect foreseen == :left_out(mom.send(Server.desk.get()).misfits[0].snag else never)
  })
}
