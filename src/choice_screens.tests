// Choices, through the parent's screens.
import calls { Edit, Seen }
import test_tabs { BrowserTab, css }
import server/scenarios { TestClient, kill, start, wait }
import ../share/step { Step, Steps }
import ./asking
import ./deciding
import ./family
import ./main { play }
import ./page_helpers { misfits }
import ./scene_helpers {
  Household, add_slot, agree, bake, buy, choose_day, free_time, glue, household, id_of, march,
  mark_as_done, on_desk, one_step, paint, placed, progress, ready, resize, slot_on, tick_step,
  uniform, wish,
}
import ./slots { FreeTime }

// Each request or step on the desk, followed by its mark if it has one.
fn marked(tab: BrowserTab) -> List<Text> {
  wait(5s)
  tab.texts(css(".desk :is(h3, .step-caption, .mark)"))
}

const chosen: List<Text> = ["Uniform 30 min", "Your choice"]
const moved: List<Text> = ["Uniform 30 min", "Moved from your choice"]
const unmarked: List<Text> = ["Uniform 30 min"]

test "a choice is marked on the desk and the week, until it's left to the app"
    with scenarios, test_tabs {
  play(() => {
    home = household()
    mom = home.mom
    choose_day(mom, uniform(home), 1)
    _ = add_slot(mom, 2, "19:00", 60)
    kill()
    start([])
    tab = mom.open_tab("/week")
    expect tab.texts(css(".day"))[0]
      == "Mon 1 7:00 PM 1 h at home Uniform Leo · 30 min Your choice 30 min spare"
    expect tab.texts(css(".day"))[2] == "Wed 3 7:00 PM 1 h at home 1 h spare"
    tab.visit("/")
    expect marked(tab) == chosen
    tab.click("More for Uniform")
    tab.click("Leave it to the app")
    expect marked(tab) == unmarked and placed(mom) == ["3: Uniform"]
    tab.click("More for Uniform")
    expect not tab.is_visible("Leave it to the app")
  })
}

test "a choice whose slot is made too short is dropped for good" with scenarios, test_tabs {
  play(() => {
    home = household()
    (mom, id) = (home.mom, uniform(home))
    choose_day(mom, id, 1)
    tab = mom.open_tab("/")
    for minutes in [20, 60] {
      resize(mom, 1, minutes)
      expect marked(tab) == moved and placed(mom) == ["3: Uniform"]
      expect progress(home.leo) == ready(3, "20:00")
    }

    expect mom.open_tab("/week").count(css(".mark")) == 0
    choose_day(mom, id, 1)
    expect marked(tab) == chosen and placed(mom) == ["1: Uniform"]
  })
}

type Upset =
  | slot_removed
  | slot_at_shops
  | step_too_long
  | earlier_request
  | slot_moved
  | step_shortened

test "a choice outlasts any change that leaves its step a place there, and no other"
    with scenarios, test_tabs {
  upset = Upset.all[each(0..Upset.all.size)]
  play(() => {
    home = household()
    (mom, id) = (home.mom, uniform(home))
    resize(mom, 1, 30)
    choose_day(mom, id, 1)
    monday = slot_on(mom, 1)
    was = monday.free_time
    match upset {
      :slot_removed => mom.send(Server.slots.remove(Seen.of(monday)))
      :slot_at_shops => _ =
        mom.send(Server.slots.change(monday.id, Edit.of(was, FreeTime { ..was, place: :shops })))
      :step_too_long => mom.send(Server.deciding.accept(on_desk(mom, id), one_step(31)))
      :earlier_request => _ = agree(mom, home.maya, "Form", 2, one_step(5))
      :slot_moved => _ =
        mom.send(Server.slots.change(monday.id, Edit.of(was, FreeTime { ..was, day: march(2) })))
      :step_shortened => mom.send(Server.deciding.accept(on_desk(mom, id), one_step(5)))
    }

    (day, mark) = match upset {
      :slot_moved => (2, "Your choice")
      :step_shortened => (1, "Your choice")
      else => (3, "Moved from your choice")
    }

    expect progress(home.leo) == ready(day, if day == 3 { "20:00" } else { "19:30" })
    expect mom.open_tab("/").texts(css(".mark")) == [mark]
  })
}

test "a step that no longer fits has its mark under Won't fit" with scenarios, test_tabs {
  play(() => {
    Household { mom, maya, .. } = household()
    _ = add_slot(mom, 4, "19:00", 60)
    is_in_steps = each(true, false)
    id = agree(mom, maya, "Cupcakes", 5, if is_in_steps { [buy, bake] } else { [buy] })
    choose_day(mom, id, 2, buy.id)
    too_long: Steps = if is_in_steps {
      [buy, Step { ..bake, minutes: 61 }]
    } else {
      [Step { ..buy, minutes: 31 }]
    }

    mom.send(Server.deciding.accept(on_desk(mom, id), too_long))
    tab = mom.open_tab("/")
    expect placed(mom).is_empty() and tab.texts(css(".misfits .mark")) == ["Moved from your choice"]
    if is_in_steps {
      expect tab.texts(css(".step-list li"))
        == ["1. Buy · 20 min near shops Moved from your choice", "2. Bake · 1 h 1 min at home"]
    }

    tab.click("More for Cupcakes")
    tab.click("Leave it to the app")
    expect tab.count(css(".mark")) == 0
  })
}

type Ending = sent_back | declined | done | ticked | removed

test "a choice or a mark is forgotten with its step, or when its request is sent back or closed"
    with scenarios, test_tabs {
  (ending, is_dropped) = (Ending.all[each(0..Ending.all.size)], each(false, true))
  play(() => {
    Household { mom, leo, .. } = household()
    id = agree(mom, leo, "Volcano", 4, [glue, paint])
    choose_day(mom, id, 1)
    if is_dropped {
      for minutes in [20, 60] { resize(mom, 1, minutes) }
    }

    match ending {
      :sent_back => {
        _ = leo.send(Server.asking.revise(id, Edit.of(wish("Volcano", 4), wish("Volcano", 5))))
        expect progress(leo) == :sent_back and placed(mom).is_empty()
      }
      :declined => mom.send(Server.deciding.decline(on_desk(mom, id), "No."))
      :done => mark_as_done(mom, id)
      :ticked => tick_step(mom, id, glue)
      :removed => mom.send(Server.deciding.accept(on_desk(mom, id), [paint]))
    }

    if ending is :declined | :done { mom.send(Server.deciding.reopen(id)) }
    if ending is :ticked { mom.send(Server.deciding.untick(id, glue.id)) }
    mom.send(Server.deciding.accept(on_desk(mom, id), [glue, paint]))
    expect placed(mom) == ["3: Glue Paint"] and mom.open_tab("/").count(css(".mark")) == 0
  })
}

test "a step keeps its choice when the one before it is ticked" with scenarios, test_tabs {
  play(() => {
    Household { mom, leo, .. } = household()
    id = agree(mom, leo, "Volcano", 4, [glue, paint])
    for step in [glue, paint] { choose_day(mom, id, 1, step.id) }
    tick_step(mom, id, glue)
    expect marked(mom.open_tab("/")) == ["Volcano 30 min", "Paint · 2 of 2", "Your choice"]
    expect placed(mom) == ["1: Paint"]
  })
}

test "a chosen step whose deadline is moved is waiting, and comes back with no mark"
    with scenarios, test_tabs {
  play(() => {
    home = household()
    (mom, id) = (home.mom, uniform(home))
    choose_day(mom, id, 1)
    _ = home.leo.send(Server.asking.revise(id, Edit.of(wish("Uniform", 4), wish("Uniform", 5))))
    tab = mom.open_tab("/")
    expect marked(tab) == ["Uniform"] and placed(mom).is_empty()
    tab.click("Accept Uniform")
    tab.click("Accept")
    expect marked(tab) == unmarked and placed(mom) == ["3: Uniform"]
  })
}

test "a choice stays when a copied week moves the other steps later" with scenarios, test_tabs {
  play(() => {
    Household { mom, maya, leo } = household()
    _ = agree(mom, maya, "Cupcakes", 12, [buy, bake])
    id = agree(mom, leo, "Uniform", 12, one_step(15))
    choose_day(mom, id, 1)
    tab = mom.open_tab("/week?day=2027-03-08")
    tab.click("Copy the week before")
    expect tab.is_visible("Added 4 slots.") and placed(mom) == ["1: Uniform", "9: Buy", "10: Bake"]
    tab.visit("/")
    expect marked(tab)[..2] == ["Uniform 15 min", "Your choice"]
    tab.click("More for Uniform")
    tab.click("Leave it to the app")
    expect progress(leo) == ready(10, "20:00")
  })
}

test "a removed child's chosen slot goes to another request, with no mark"
    with scenarios, test_tabs {
  play(() => {
    Household { mom, maya, leo } = household()
    choose_day(mom, agree(mom, leo, "Costume", 4, one_step(60)), 1)
    _ = (agree(mom, maya, "Poster", 5, one_step(60)), agree(mom, maya, "Form", 6, one_step(15)))
    expect placed(mom) == ["1: Costume", "3: Poster"] and misfits(mom).size == 1
    mom.send(Server.family.remove_child(id_of(mom, "Leo")))
    expect placed(mom) == ["1: Form", "3: Poster"]
    expect marked(mom.open_tab("/")) == ["Form 15 min", "Poster 1 h"]
  })
}

// ## The dialog

fn open_list(tab: BrowserTab, step: Str) -> List<Text> {
  tab.click("More for {step}")
  tab.click("Do it sooner…")
  dialog_text(tab)
}

fn dialog_text(tab: BrowserTab) -> List<Text> { tab.texts(css("dialog :is(p:not(.byline), li)")) }

const monday_evening = "Today, 7:00 PM – 8:00 PM At home · 1 h spare"

test "the dialog lists each earlier slot that has room, and the step goes in the one that's picked"
    with scenarios, test_tabs {
  play(() => {
    home = household()
    (mom, _) = (home.mom, uniform(home))
    tab = mom.open_tab("/")
    expect open_list(tab, "Uniform") == ["Choose an earlier slot for it.", monday_evening]
    _ = mom.send(Server.slots.add(FreeTime { ..free_time(2, "07:00", 45), label: "Breakfast" }))
    _ = agree(mom, home.maya, "Form", 3, one_step(10))
    wait(5s)
    expect dialog_text(tab)[1..]
      == [monday_evening, "Tomorrow, 7:00 AM – 7:45 AM Breakfast · At home · 35 min spare"]
    tab.click(monday_evening)
    expect tab.count(css("dialog")) == 0 and marked(tab) == chosen + ["Form 10 min"]
    expect placed(mom) == ["1: Uniform", "2: Form"] and progress(home.leo) == ready(1, "20:00")
  })
}

test "each step has its own list, which says so if it's empty" with scenarios, test_tabs {
  play(() => {
    Household { mom, maya, .. } = household()
    _ = (add_slot(mom, 4, "19:00", 60), agree(mom, maya, "Cupcakes", 5, [buy, bake]))
    tab = mom.open_tab("/")
    expect open_list(tab, "Cupcakes, Bake (2 of 2)")
      == ["There's no earlier slot that Bake (2 of 2) can go in."]
    tab.click("Close")
    tuesday = "Tomorrow, 12:00 PM – 12:30 PM Near shops · 30 min spare"
    expect open_list(tab, "Cupcakes, Buy (1 of 2)")
      == ["Choose an earlier slot for Buy (1 of 2).", tuesday]
    tab.click(tuesday)
    expect marked(tab)
      == ["Cupcakes 20 min", "Buy · 1 of 2", "Your choice", "Cupcakes 45 min", "Bake · 2 of 2"]
    wednesday = "Wednesday, 7:00 PM – 8:00 PM At home · 1 h spare"
    expect open_list(tab, "Cupcakes, Bake (2 of 2)")[1..] == [wednesday]
    tab.click(wednesday)
    expect placed(mom) == ["2: Buy", "3: Bake"] and progress(maya) == ready(3, "20:00")

    tab.click("More for Cupcakes, Bake (2 of 2)")
    tab.click("Leave it to the app")
    expect placed(mom) == ["2: Buy", "4: Bake"]
  })
}

test "a step that's under way can't be done sooner, and is moved when its chosen slot goes by"
    with scenarios, test_tabs {
  play(() => {
    home = household()
    mom = home.mom
    choose_day(mom, uniform(home), 1)
    wait(10h + 10m)
    tab = mom.open_tab("/")
    expect marked(tab) == chosen and tab.is_visible("Now")
    tab.click("More for Uniform")
    expect tab.is_visible("Leave it to the app") and not tab.is_visible("Do it sooner…")
    tab.press("escape")
    wait(50m)
    expect marked(tab) == moved and placed(mom) == ["3: Uniform"]
    expect progress(home.leo) == ready(3, "20:00")
    tab.click("More for Uniform")
    tab.click("Leave it to the app")
    expect marked(tab) == unmarked
  })
}

test "a slot that fills while the choice is on its way is refused, and the dialog says so"
    with scenarios, test_tabs {
  play(() => {
    home = household()
    (mom, _) = (home.mom, uniform(home))
    tab = mom.open_tab("/")
    _ = open_list(tab, "Uniform")
    tab.set_network(:late_request(5s))
    tab.click(monday_evening)
    _ = agree(mom, home.maya, "Costume", 6, one_step(45))
    tab.set_network(:ok)
    wait(6s)
    expect tab.screen().contains("That slot can't take this step any more.")
    expect tab.is_visible("There's no earlier slot that it can go in.")
    expect placed(mom) == ["1: Costume", "3: Uniform"] and tab.count(css(".mark")) == 0
  })
}

test "the dialog stays open when its step moves to another slot, or is removed"
    with scenarios, test_tabs {
  play(() => {
    Household { mom, maya, .. } = household()
    id = agree(mom, maya, "Volcano", 5, [glue, paint])
    tab = mom.open_tab("/")
    _ = (open_list(tab, "Volcano, Glue (1 of 2)"), add_slot(mom, 4, "19:00", 60))
    wait(5s)
    expect dialog_text(tab).size == 3
    mom.send(Server.deciding.accept(on_desk(mom, id), [paint]))
    wait(5s)
    expect dialog_text(tab) == ["There's no earlier slot that it can go in."]
  })
}
