// A child's screen.
import test_tabs { BrowserTab, css }
import server/scenarios { kill, start, wait }
import ./deciding
import ./main { play }
import ./page_helpers { cards }
import ./scene_helpers { as_waiting, ask, child_of, joined, wish }

test "a child asks with three taps, and their requests are listed by deadline"
    with scenarios, test_tabs {
  play(() => {
    maya = child_of(joined("Mom"), "Maya")
    tab = maya.open_tab("/")
    expect tab.is_visible("Nothing yet. The sooner you ask, the easier it is to fit in.")
    tab.click("Poster board")
    tab.click("Friday")
    tab.click("Ask Mom")
    expect tab.value("I need") == "" and tab.value("At") == "07:30"

    _ = (ask(maya, "Cleats", 8, "16:00"), ask(maya, "Lunch money", 2))
    tab.reload()
    expect cards(tab) == [
      "Lunch money | Needed by tomorrow at 8:00 AM | Waiting for Mom to answer.",
      "Poster board | Needed by Friday at 7:30 AM | Waiting for Mom to answer.",
      "Cleats | Needed by Mon, Mar 8 at 4:00 PM | Waiting for Mom to answer.",
    ]
  })
}

test "a time that has passed is explained, and what was typed stays" with scenarios, test_tabs {
  play(() => {
    tab = child_of(joined("Mom"), "Maya").open_tab("/")
    tab.type("I need", "Glue")
    tab.click("Today")
    tab.click("Ask Mom")
    expect tab.is_visible("That time has already passed. Pick a later one.")
    tab.click("Bedtime")
    tab.click("Ask Mom")
    expect cards(tab) == ["Glue | Needed by today at 8:30 PM | Waiting for Mom to answer."]
  })
}

test "a child changes a request, and then withdraws it" with scenarios, test_tabs {
  play(() => {
    maya = child_of(joined("Mom"), "Maya")
    _ = ask(maya, "Glue", 5)
    tab = maya.open_tab("/")
    tab.click("Change Glue")
    tab.click(css("dialog button", text: "Thursday"))
    tab.click("Save")
    expect cards(tab) == ["Glue | Needed by Thursday at 8:00 AM | Waiting for Mom to answer."]
    tab.click("Withdraw Glue")
    tab.click("Withdraw it")
    expect cards(tab).is_empty() and tab.texts(css(".earlier .progress")) == ["You withdrew this."]
  })
}

test "a change that's being typed stays open when its request moves to Earlier"
    with scenarios, test_tabs {
  play(() => {
    mom = joined("Mom")
    maya = child_of(mom, "Maya")
    id = ask(maya, "Glue", 1, "09:05")
    wait(6m)
    tab = maya.open_tab("/")
    tab.click("Change Glue")
    tab.click(css("dialog button", text: "Thursday"))
    mom.send(Server.deciding.decline(as_waiting(id, wish("Glue", 1, "09:05")), "Too late."))
    wait(5s)
    expect tab.texts(css(".earlier h3")) == ["Glue"] and tab.count(css("dialog")) == 1
    tab.click("Save")
    expect cards(tab)
      == ["Glue | Needed by Thursday at 9:05 AM | You changed this, so it's back with Mom."]
  })
}

test "a screen that's left open notices when a deadline passes" with scenarios, test_tabs {
  play(() => {
    maya = child_of(joined("Mom"), "Maya")
    _ = ask(maya, "Glue", 1, "09:05")
    tab = maya.open_tab("/")
    wait(6m)
    expect cards(tab) == [
      "Glue | Was needed by today at 9:05 AM | The time has passed. If you still need it, pick a new day.",
    ]
  })
}

test "a request is posted once, whatever the network does, and outlasts a restart"
    with scenarios, test_tabs {
  play(() => {
    maya = child_of(joined("Mom"), "Maya")
    tab = maya.open_tab("/")
    tab.click("Poster board")
    tab.click("Friday")
    tab.set_network(each(:lost_request(1), :lost_reply(1), :repeat(5s)))
    tab.click("Ask Mom")
    wait(45s)
    kill()
    start([])
    expect maya.send(Server.my_requests.list()).current.size == 1
  })
}

test "what's done stays in view until its deadline, and then the latest ten are kept"
    with scenarios, test_tabs {
  play(() => {
    mom = joined("Mom")
    maya = child_of(mom, "Maya")
    for n in 1..=12 {
      (title, day) = ("Form {n}", if n == 6 { 5 } else { 2 })
      mom.send(Server.deciding.finish(as_waiting(ask(maya, title, day), wish(title, day))))
      wait(1m)
    }

    wait(24h)
    tab = maya.open_tab("/")
    expect cards(tab) == ["Form 6 | Needed by Friday at 8:00 AM | It's done!"]
    expect tab.texts(css(".earlier h3")) == [12, 11, 10, 9, 8, 7, 5, 4, 3, 2].map(n => "Form {n}")
  })
}
