// Choices, through the parent's screens.
import calls { Edit, Seen }
import test_tabs { BrowserTab, css }
import server/scenarios { TestClient, kill, start, wait }
import ../share/step { Step, Steps }
import ./asking { march, wish }
import ./choosing { choose_day, resize, slot_on, uniform }
import ./deciding { agree, one_step, progress }
import ./main { play }
import ./slots { FreeTime, add_slot }
import ./steps { Household, agree_on, bake, buy, glue, household, paint, placed, ready }
import ./ticking { tick_step }
import ./undo { on_desk }

// Each request or step on the desk, followed by its mark if it has one.
fn marked(tab: BrowserTab) -> List<Text> {
  wait(5s)
  tab.texts(css(".desk :is(h3, .step-caption, .mark)"))
}

const chosen: List<Text> = ["Uniform 30 min", "Your choice"]
const moved: List<Text> = ["Uniform 30 min", "Moved from your choice"]
const unmarked: List<Text> = ["Uniform 30 min"]

test "a choice is marked on the desk and the week, until it's left to the app"
    with scenarios, test_tabs {
  play(() => {
    home = household()
    mom = home.mom
    choose_day(mom, uniform(home), 1)
    _ = add_slot(mom, 2, "19:00", 60)
    kill()
    start([])
    tab = mom.open_tab("/week")
    expect tab.texts(css(".day"))[0]
      == "Mon 1 7:00 PM 1 h at home Uniform Leo · 30 min Your choice 30 min spare"
    expect tab.texts(css(".day"))[2] == "Wed 3 7:00 PM 1 h at home 1 h spare"
    tab.visit("/")
    expect marked(tab) == chosen
    tab.click("More for Uniform")
    tab.click("Leave it to the app")
    expect marked(tab) == unmarked and placed(mom) == ["3: Uniform"]
    tab.click("More for Uniform")
    expect not tab.is_visible("Leave it to the app")
  })
}

test "a choice whose slot is made too short is dropped for good" with scenarios, test_tabs {
  play(() => {
    home = household()
    (mom, id) = (home.mom, uniform(home))
    choose_day(mom, id, 1)
    tab = mom.open_tab("/")
    for minutes in [20, 60] {
      resize(mom, 1, minutes)
      expect marked(tab) == moved and placed(mom) == ["3: Uniform"]
      expect progress(home.leo) == ready(3, "20:00")
    }

    expect mom.open_tab("/week").count(css(".mark")) == 0
    choose_day(mom, id, 1)
    expect marked(tab) == chosen and placed(mom) == ["1: Uniform"]
  })
}

type Upset =
  | slot_removed
  | slot_at_shops
  | step_too_long
  | earlier_request
  | slot_moved
  | step_shortened

test "a choice outlasts any change that leaves its step a place there, and no other"
    with scenarios, test_tabs {
  upset = Upset.all[each(0..Upset.all.size)]
  play(() => {
    home = household()
    (mom, id) = (home.mom, uniform(home))
    resize(mom, 1, 30)
    choose_day(mom, id, 1)
    monday = slot_on(mom, 1)
    was = monday.free_time
    match upset {
      :slot_removed => mom.send(Server.slots.remove(Seen.of(monday)))
      :slot_at_shops => _ =
        mom.send(Server.slots.change(monday.id, Edit.of(was, FreeTime { ..was, place: :shops })))
      :step_too_long => mom.send(Server.deciding.accept(on_desk(mom, id), one_step(31)))
      :earlier_request => _ = agree(mom, home.maya, "Form", 2, 5)
      :slot_moved => _ =
        mom.send(Server.slots.change(monday.id, Edit.of(was, FreeTime { ..was, day: march(2) })))
      :step_shortened => mom.send(Server.deciding.accept(on_desk(mom, id), one_step(5)))
    }

    (day, mark) = match upset {
      :slot_moved => (2, "Your choice")
      :step_shortened => (1, "Your choice")
      else => (3, "Moved from your choice")
    }

    expect progress(home.leo) == ready(day, if day == 3 { "20:00" } else { "19:30" })
    expect mom.open_tab("/").texts(css(".mark")) == [mark]
  })
}

test "a step that no longer fits has its mark under Won't fit" with scenarios, test_tabs {
  play(() => {
    Household { mom, maya, .. } = household()
    _ = add_slot(mom, 4, "19:00", 60)
    is_in_steps = each(true, false)
    id = agree_on(mom, maya, "Cupcakes", 5, if is_in_steps { [buy, bake] } else { [buy] })
    choose_day(mom, id, 2, buy.id)
    too_long: Steps = if is_in_steps {
      [buy, Step { ..bake, minutes: 61 }]
    } else {
      [Step { ..buy, minutes: 31 }]
    }

    mom.send(Server.deciding.accept(on_desk(mom, id), too_long))
    tab = mom.open_tab("/")
    expect placed(mom).is_empty() and tab.texts(css(".misfits .mark")) == ["Moved from your choice"]
    if is_in_steps {
      expect tab.texts(css(".step-list li"))
        == ["1. Buy · 20 min near shops Moved from your choice", "2. Bake · 1 h 1 min at home"]
    }

    tab.click("More for Cupcakes")
    tab.click("Leave it to the app")
    expect tab.count(css(".mark")) == 0
  })
}

type Ending = sent_back | declined | done | ticked | removed

test "a choice or a mark is forgotten with its step, or when its request is sent back or closed"
    with scenarios, test_tabs {
  (ending, is_dropped) = (Ending.all[each(0..Ending.all.size)], each(false, true))
  play(() => {
    Household { mom, leo, .. } = household()
    id = agree_on(mom, leo, "Volcano", 4, [glue, paint])
    choose_day(mom, id, 1)
    if is_dropped {
      for minutes in [20, 60] { resize(mom, 1, minutes) }
    }

    match ending {
      :sent_back => {
        _ = leo.send(Server.asking.revise(id, Edit.of(wish("Volcano", 4), wish("Volcano", 5))))
        expect progress(leo) == :sent_back and placed(mom).is_empty()
      }
      :declined => mom.send(Server.deciding.decline(on_desk(mom, id), "No."))
      :done => mom.send(Server.deciding.finish(on_desk(mom, id)))
      :ticked => tick_step(mom, id, glue)
      :removed => mom.send(Server.deciding.accept(on_desk(mom, id), [paint]))
    }

    if ending is :declined | :done { mom.send(Server.deciding.reopen(id)) }
    if ending is :ticked { mom.send(Server.deciding.untick(id, glue.id)) }
    mom.send(Server.deciding.accept(on_desk(mom, id), [glue, paint]))
    expect placed(mom) == ["3: Glue Paint"] and mom.open_tab("/").count(css(".mark")) == 0
  })
}

test "a step keeps its choice when the one before it is ticked" with scenarios, test_tabs {
  play(() => {
    Household { mom, leo, .. } = household()
    id = agree_on(mom, leo, "Volcano", 4, [glue, paint])
    for step in [glue, paint] { choose_day(mom, id, 1, step.id) }
    tick_step(mom, id, glue)
    expect marked(mom.open_tab("/")) == ["Volcano 30 min", "Paint · 2 of 2", "Your choice"]
    expect placed(mom) == ["1: Paint"]
  })
}

test "a chosen step whose deadline is moved is waiting, and comes back with no mark"
    with scenarios, test_tabs {
  play(() => {
    home = household()
    (mom, id) = (home.mom, uniform(home))
    choose_day(mom, id, 1)
    _ = home.leo.send(Server.asking.revise(id, Edit.of(wish("Uniform", 4), wish("Uniform", 5))))
    tab = mom.open_tab("/")
    expect marked(tab) == ["Uniform"] and placed(mom).is_empty()
    tab.click("Accept Uniform")
    tab.click("Accept")
    expect marked(tab) == unmarked and placed(mom) == ["3: Uniform"]
  })
}
