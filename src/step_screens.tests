// Requests in steps, through the parent's screens.
import calls { Edit }
import test_tabs { BrowserTab, css }
import server/scenarios { wait }
import ../share/step { Step }
import ./asking { ask, wish }
import ./deciding { progress }
import ./main { play }
import ./my_requests
import ./steps { Household, agree_on, bake, buy, glue, household, paint, placed, ready }
import ./ticking { tick_step }
import ./undo { on_desk }

fn in_step(number: Int, part: Str) -> Text { "[aria-label='Step {number}'] {part}" }

fn fill_in(tab: BrowserTab, number: Int, step: Step) {
  tab.click(css(in_step(number, ".place-{step.place.name}")))
  tab.type(css(in_step(number, ".with-picks input")), "{step.minutes}")
  tab.type(css(in_step(number, ".pair > :first-child input")), step.name)
}

fn type_wait(tab: BrowserTab, number: Int, hours: Str) {
  tab.type(css(in_step(number, ".pair > :last-child input")), hours)
}

fn outlook(tab: BrowserTab) -> List<Text> { tab.texts(css(".outlook p")) }

test "the dialog says where each step would go, and they go there" with scenarios, test_tabs {
  play(() => {
    Household { mom, maya, leo } = household()
    _ = (
      ask(maya, "Cupcakes", 5),
      agree_on(mom, leo, "Kite", 6, [
        Step { ..bake, minutes: 60 },
        Step { ..bake, id: 2, minutes: 60 },
      ]),
    )
    tab = mom.open_tab("/")
    tab.click("Accept Cupcakes")
    fill_in(tab, 1, bake)
    tab.click("Add a step")
    expect outlook(tab) == ["Choose a place and a length to see where it would go."]
    fill_in(tab, 2, buy)
    tab.click("Do step 2 sooner")
    expect outlook(tab) == [
      "Buy (1 of 2) goes in your slot tomorrow at 12:00 PM.",
      "Bake (2 of 2) goes in your slot on Wednesday at 7:00 PM.",
      "But then “Kite” won't fit.",
    ]

    tab.click("Accept")
    expect placed(mom) == ["2: Buy", "3: Bake"] and progress(maya) == ready(3, "20:00")
  })
}

test "the dialog says what won't fit, and refuses a wait of 73 hours and a fifth step"
    with scenarios, test_tabs {
  play(() => {
    Household { mom, maya, .. } = household()
    _ = agree_on(mom, maya, "Volcano", 5, [glue, paint])
    tab = mom.open_tab("/")
    tab.click(css("li:first-child > [aria-label^='More for Volcano']"))
    tab.click("Change the steps")
    type_wait(tab, 1, "48")
    expect outlook(tab) == [
      "It won't fit yet. Glue (1 of 2) has no slot. You have no slot at home that ends at least 48 h before the next step.",
    ]

    type_wait(tab, 1, "73")
    tab.click("Save")
    expect tab.is_visible("Enter from 0 to 72 whole hours.")
    type_wait(tab, 1, "")
    for _ in 0..2 { tab.click("Add a step") }
    expect not tab.is_visible("Add a step")
    for number in [4, 3, 2] { tab.click("Remove step {number}") }
    expect not tab.is_visible("Remove step 1")
    tab.click("Save")
    expect placed(mom) == ["3: Glue"]
  })
}

test "a child is told nothing of a tick, and their change keeps the steps for the dialog"
    with scenarios, test_tabs {
  play(() => {
    Household { mom, maya, .. } = household()
    id = agree_on(mom, maya, "Cupcakes", 5, [buy, bake])
    sent = maya.post_call(Server.my_requests.list())
    wait(1h)
    tick_step(mom, id, buy)
    expect placed(mom) == ["3: Bake"]
    expect maya.post_call(Server.my_requests.list()).body == sent.body
    expect sent.contains("Cupcakes") and not sent.contains("Buy") and not sent.contains("Bake")

    _ = maya.send(Server.asking.revise(id, Edit.of(wish("Cupcakes", 5), wish("Cupcakes", 6))))
    expect progress(maya) == :sent_back and placed(mom).is_empty()
    tab = mom.open_tab("/")
    tab.click("Accept Cupcakes")
    expect tab.texts(css(".ticked-step")) == ["Ticked: Step 1 Buy · 20 min near shops"]
    expect tab.value("Name (optional)") == "Bake" and tab.value("Minutes") == "45"
    expect outlook(tab) == ["Bake (2 of 2) goes in your slot on Wednesday at 7:00 PM."]
    tab.click("Accept")
    expect placed(mom) == ["3: Bake"]
    mom.send(Server.deciding.untick(id, buy.id))
    expect placed(mom) == ["2: Buy", "3: Bake"]
  })
}

test "the dialog follows a tick that's made or undone elsewhere, and keeps what's been typed"
    with scenarios, test_tabs {
  play(() => {
    Household { mom, maya, .. } = household()
    id = agree_on(mom, maya, "Cupcakes", 5, [buy, bake])
    is_undone = each(false, true)
    if is_undone { tick_step(mom, id, buy) }
    tab = mom.open_tab("/")
    tab.click(css(".place-home [aria-label^='More for Cupcakes']"))
    tab.click("Change the steps")
    tab.type(css(in_step(2, ".with-picks input")), "50")
    if is_undone { mom.send(Server.deciding.untick(id, buy.id)) } else { tick_step(mom, id, buy) }
    wait(5s)
    tab.click("Save")
    expect tab.has_text(css("dialog"), "has changed since")
    tab.click("Save")
    asked = on_desk(mom, id).value
    expect asked.ticked + asked.to_do == [buy, Step { ..bake, minutes: 50 }]
    expect asked.ticked.is_empty() == is_undone
  })
}
