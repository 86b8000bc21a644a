import calls { Edit, Seen }
import test_tabs { css, open_blank_tab, open_tab }
import time { Date }
import server/scenarios { TestClient, anonymous, as_user, stored_rows }
import ./account
import ./asking { OwnWish, Wish }
import ./deciding
import ./desk
import ./history
import ./main { play }
import ./my_requests
import ./notes
import ./page_helpers { join_by_form }
import ./reset
import ./scene_helpers {
  add_slot, as_accepted, as_waiting, ask, child_of, clock_time, free_time, id_of, joined, one_step,
  wish,
}
import ./slots { FreeTime }
import ./week

test "a parent adds a child, who signs in with no email address" with scenarios, test_tabs {
  play(() => {
    tab = joined("Mom").open_tab("/family")
    tab.click("Add a child")
    tab.type("Their name", "Maya")
    tab.type("Their username", "maya@example.com")
    tab.type(css("[name=password]"), "a-password")
    tab.click("Add child")
    expect tab.is_visible("Use 3 to 30 letters, digits, dots or dashes, with no spaces.")
    tab.type("Their username", "maya.r")
    tab.click("Add child")
    expect tab.texts(css(".list li > div")) == ["Maya Signs in as maya.r"]

    tablet = open_tab("/", browser: "tablet")
    tablet.type("Email or username", "Maya.R ")
    tablet.type("Password", "a-password")
    tablet.click("Sign in")
    expect tablet.is_visible("Hello, Maya") and not tablet.is_visible("Family")
    tablet.visit("/family")
    expect tablet.is_visible("That's only for your parent.")
  })
}

test "a new password signs a child out, and removing them ends their account"
    with scenarios, test_tabs {
  play(() => {
    mom = joined("Mom")
    (maya, tab) = (child_of(mom, "Maya"), mom.open_tab("/family"))
    tab.click("New password for Maya")
    tab.type(css("[name=password]"), "another-password")
    tab.click("Set password")
    expect maya.send(Server.account.me()) fails e and e.kind is :signed_out
    anonymous().send(Server.account.sign_in("maya", "another-password"))

    tab.click("Remove Maya")
    tab.click("Remove")
    expect tab.is_visible("Add your first child. They don't need an email address.")
    expect anonymous().send(Server.account.sign_in("maya", "another-password")) fails _
  })
}

// Gives the child a waiting request, a declined one, a withdrawn one, and one that's done.
fn give_history(parent: TestClient, child: TestClient, name: Str) {
  (pony, pen, form) = (wish("{name}'s pony", 5), wish("{name}'s pen", 5), wish("{name}'s form", 5))
  ids = [pony, pen, form].map(it => child.send(Server.asking.post(it)))
  _ = ask(child, "{name}'s glue", 5)
  parent.send(Server.deciding.decline(as_waiting(ids[0], pony), "No, {name}."))
  child.send(Server.asking.withdraw(Seen.of(OwnWish { id: ids[1], wish: pen })))
  _ = parent.send(Server.notes.write(ids[2], Edit.of("", "In {name}'s bag.")))

  // It's ticked off while it's under way, so the tick is saved too.
  steps = one_step(5)
  parent.send(Server.deciding.accept(as_waiting(ids[2], form), steps))
  parent.send(Server.deciding.finish(as_accepted(ids[2], form, steps)))
}

test "removing a child deletes all that's theirs, and nothing of a sibling's" with scenarios {
  play(() => {
    mom = joined("Mom")
    _ = add_slot(mom, 1, "09:00", 60)
    for name in ["Maya", "Leo"] { give_history(mom, child_of(mom, name), name) }
    expect stored_rows("ticks").size == 1
    mom.send(Server.family.remove_child(id_of(mom, "Leo")))

    expect mom.send(Server.desk.get()).waiting.map(card => card.asked.wish.title) == ["Maya's glue"]
    closed = mom.send(Server.history.get()).latest
    expect closed.map(it => "{it.title}|{it.outcome.name}|{it.reply}|{it.note}") == [
      "Maya's form|done||In Maya's bag.",
      "Maya's pen|withdrawn||",
      "Maya's pony|declined|No, Maya.|",
    ]

    expect ["people", "requests", "notes", "ticks"].map(name => stored_rows(name).size)
      == [2, 4, 1, 0]
  })
}

test "a name is used once in a family, a username once in all, and there's room for 8"
    with scenarios {
  play(() => {
    (mom, dad) = (joined("Mom"), joined("Dad"))
    _ = child_of(mom, "Maya")
    expect mom.send(Server.family.add_child("maya", "maya2", "a-password")) fails e
      and e.message == "You already have a child with that name."
    expect dad.send(Server.family.add_child("Maya", "MAYA", "a-password")) fails e
      and e.message.starts_with("Someone has that username")

    for n in 1..=8 {
      _ = dad.send(Server.family.add_child("Kid {n}", "kid{n}", "a-password"))
    }

    expect dad.send(Server.family.children()).map(child => child.color) == [0, 1, 2, 3, 4, 5, 6, 7]
    expect dad.send(Server.family.add_child("Kid 9", "kid9", "a-password")) fails e
      and e.message == "A family can have up to 8 children."
  })
}

test "only a child's own parent looks after their account" with scenarios {
  play(() => {
    (mom, stranger) = (joined("Mom"), joined("Dad"))
    (_, leo) = (child_of(mom, "Maya"), child_of(mom, "Leo"))
    maya_id = id_of(mom, "Maya")
    for call in [
      Server.family.set_password(maya_id, "a-new-one!"),
      Server.family.remove_child(maya_id),
    ] {
      expect leo.send(call) fails e and e.kind is :forbidden
      expect stranger.send(call) fails e and e.kind is :not_found
    }

    expect leo.send(Server.family.add_child("Pet", "pet", "a-password")) fails e
      and e.kind is :forbidden
    expect anonymous().send(Server.reset.send_link("maya")) fails e
      and e.message.contains("ask your parent")
  })
}

test "a parent can't join under something that isn't an email address" with scenarios {
  play(() => {
    expect anonymous().send(Server.account.join("Mom", "mom", "a-password", "UTC", none)) fails _
  })
}

test "a family starts in the time zone of its parent's device" with scenarios, test_tabs {
  play(() => {
    tab = open_blank_tab()
    tab.set_time_zone("America/New_York")
    tab.visit("/")
    join_by_form(tab, "Mom")
    tab.click("Family")
    expect tab.is_visible("Your family's times are in America/New York.")
    expect joined("Dad", "Nowhere").send(Server.family.time_zone()) == "UTC"
  })
}

test "a new time zone changes how a deadline reads" with scenarios, test_tabs {
  play(() => {
    mom = joined("Mom", "America/New_York")
    maya = child_of(mom, "Maya")
    _ = ask(maya, "Glue", 5)
    expect mom.send(Server.family.set_time_zone("Nowhere")) fails e and e.kind is :invalid
    expect maya.send(Server.family.set_time_zone("UTC")) fails e and e.kind is :forbidden

    tab = mom.open_tab("/family")
    tab.click("Use this device's, UTC")
    tab.click("Change it")
    expect maya.send(Server.my_requests.list()).current[0].wish == wish("Glue", 5, "13:00")
  })
}

// New York's clocks go back at 06:00 UTC on November 7, so they show 01:00 to 02:00 twice.
const clocks_go_back = Date.of(2027, 11, 7) else never

test "renaming a slot or rewording a request doesn't move it, in the hour that the clocks repeat"
    with scenarios {
  play(() => {
    mom = joined("Mom")
    maya = child_of(mom, "Maya")
    slot = FreeTime { ..free_time(1, "06:10", 20), day: clocks_go_back }
    glue = Wish { ..wish("Glue", 1, "06:45"), day: clocks_go_back }
    (slot_id, id) = (mom.send(Server.slots.add(slot)), maya.send(Server.asking.post(glue)))

    mom.send(Server.family.set_time_zone("America/New_York"))
    shown_slot = FreeTime { ..slot, time: clock_time("01:10") }
    shown_glue = Wish { ..glue, time: clock_time("01:45") }
    _ = mom.send(Server.slots.change(slot_id, Edit.of(shown_slot, FreeTime {
      ..shown_slot,
      label: "Late",
    })))

    _ = maya.send(Server.asking.revise(id, Edit.of(shown_glue, Wish {
      ..shown_glue,
      title: "Tape",
    })))

    mom.send(Server.family.set_time_zone("UTC"))
    starts = mom.send(Server.week.get(clocks_go_back)).slots[0].own.free_time.time
    due = maya.send(Server.my_requests.list()).current[0].wish.time
    expect ("{starts}", "{due}") == ("{slot.time}", "{glue.time}")
  })
}
