// The parent's week, through the page.
import calls { Edit, Seen }
import test_tabs { BrowserTab, css }
import server/scenarios { wait }
import ./main { play }
import ./scene_helpers {
  add_slot, agree, ask, child_of, free_time, household, joined, march, one_step,
}
import ./slots { OwnSlot }
import ./slots

fn days(tab: BrowserTab) -> List<Text> { tab.texts(css(".day")) }

test "the week shows each slot under its day, with what's in it" with scenarios, test_tabs {
  play(() => {
    // It's still Monday morning in Los Angeles, and an evening there is the next day in UTC.
    mom = joined("Mom", "America/Los_Angeles")
    (maya, leo) = (child_of(mom, "Maya"), child_of(mom, "Leo"))
    _ = (
      add_slot(mom, 1, "06:00", 20),
      add_slot(mom, 3, "19:00", 80),
      add_slot(mom, 3, "12:00", 30, :shops),
    )
    _ = (add_slot(mom, 7, "23:00", 15), add_slot(mom, 8, "00:00", 25))
    _ = (
      agree(mom, maya, "Hem", 6, one_step(20)),
      agree(mom, leo, "Uniform", 5, one_step(40)),
      agree(mom, leo, "Glue", 5, one_step(30, :shops)),
    )
    wait(6h)

    tab = mom.open_tab("/week")
    expect days(tab) == [
      "Mon 1 6:00 AM 20 min at home",
      "Tue 2",
      "Wed 3 12:00 PM 30 min near shops Glue Leo · 30 min Full 7:00 PM 1 h 20 min at home Uniform Leo · 40 min Hem Maya · 20 min 20 min spare",
      "Thu 4",
      "Fri 5",
      "Sat 6",
      "Sun 7 11:00 PM 15 min at home 15 min spare",
    ]

    expect tab.texts(css(".totals li"))
      == ["At home: 1 h planned, 35 min spare", "Near shops: 30 min planned, 0 min spare"]
    expect tab.attribute(css(".place-home .fill .child-1"), "style") == "width: 50%;"
    expect tab.attribute(css(".place-home .fill .child-0"), "style") == "width: 25%;"
    expect tab.is_disabled("Change the slot on Monday at 6:00 AM")
  })
}

test "the parent adds a slot, changes it, copies the week, and removes the copy"
    with scenarios, test_tabs {
  play(() => {
    tab = joined("Mom").open_tab("/week")
    expect tab.texts(css(".totals li")) == ["At home: no slots ahead", "Near shops: no slots ahead"]
    tab.click("Add a slot on Tuesday")
    tab.type("From", "12:15")
    tab.click("30 min")
    tab.click("Near shops")
    tab.type("A name for it, which only you see", "Lunch")
    tab.click("Add slot")
    tab.click("Change the slot on Tuesday at 12:15 PM")
    tab.click("45 min")
    tab.click("Save")
    expect days(tab)[1] == "Tue 2 12:15 PM 45 min near shops Lunch 45 min spare"

    tab.click("The week after")
    tab.click("Copy the week before")
    expect tab.is_visible("Next week") and tab.is_visible("Added 1 slot.")
    expect days(tab)[1] == "Tue 9 12:15 PM 45 min near shops Lunch 45 min spare"
    tab.click("Change the slot on Tuesday at 12:15 PM")
    tab.click("Remove slot")
    expect days(tab)[1] == "Tue 9"
  })
}

test "a week isn't copied at all if that would pass the limit on slots" with scenarios, test_tabs {
  play(() => {
    mom = household().mom
    ids = List.filled_by(53, i => add_slot(mom, 15 + i / 4, "1{i % 4}:00", 30))
    tab = mom.open_tab("/week?day=2027-03-08")
    tab.click("Copy the week before")
    expect tab.screen().contains("You can have up to 60 slots coming up.")
    expect mom.send(Server.week.get(march(8))).slots.is_empty()

    own = OwnSlot { id: ids[0], free_time: free_time(15, "10:00", 30) }
    mom.send(Server.slots.remove(Seen.of(own)))
    tab.click("Copy the week before")
    expect tab.is_visible("Added 4 slots.") and tab.count(css(".slot")) == 4
  })
}

test "a slot's dialog stays open when another device moves it to another day"
    with scenarios, test_tabs {
  play(() => {
    mom = joined("Mom")
    (id, tab) = (add_slot(mom, 2, "19:00", 30), mom.open_tab("/week"))
    tab.click("Change the slot on Tuesday at 7:00 PM")
    tab.type("A name for it, which only you see", "Chores")
    moved = Edit.of(free_time(2, "19:00", 30), free_time(3, "19:00", 30))
    _ = mom.send(Server.slots.change(id, moved))
    wait(5s)
    expect days(tab)[1] == "Tue 2" and tab.value("A name for it, which only you see") == "Chores"
  })
}

test "the first and last weeks of the calendar can be opened" with scenarios, test_tabs {
  play(() => {
    tab = joined("Mom", "Pacific/Auckland").open_tab("/week?day={each("0000-01-01", "9999-12-31")}")
    expect tab.is_visible("At home: no slots ahead")
  })
}

test "each line of the chart runs from a request's slot to its deadline" with scenarios, test_tabs {
  play(() => {
    mom = joined("Mom")
    maya = child_of(mom, "Maya")
    _ = (
      add_slot(mom, 2, "18:00", 30),
      add_slot(mom, 4, "12:00", 30, :shops),
      ask(maya, "Ride", 6, "06:00"),
    )
    _ = (
      agree(mom, maya, "Hem", 5, one_step(20)),
      agree(mom, maya, "Cake", 3, one_step(45)),
      agree(mom, maya, "Shoes", 9, one_step(30, :shops)),
    )

    tab = mom.open_tab("/week")
    expect tab.texts(css(".chart li")) == [
      "Cake Maya · Won't fit, due Wednesday at 8:00 AM",
      "Hem Maya · Tomorrow at 6:00 PM, due Friday at 8:00 AM",
      "Ride Maya · Waiting for you, due Saturday at 6:00 AM",
      "Shoes Maya · Thursday at 12:00 PM, due Tue, Mar 9 at 8:00 AM",
    ]

    // A week has 168 hours. The hem's slot is 42 hours into it, and its deadline 104.
    expect style_in_row(tab, 2, ".dot") == "left: 25%;"
      and style_in_row(tab, 2, ".flag") == "left: 61.9%;"
    expect style_in_row(tab, 3, ".flag") == "left: 75%;" and tab.count(css(".chart .dot")) == 2
    expect style_in_row(tab, 4, ".line") == "left: 50%; right: 0%;" and tab.count(css(".flag")) == 3

    tab.click("The week after")
    expect tab.count(css(".chart li")) == 1 and tab.count(css(".chart .dot")) == 0
    expect style_in_row(tab, 1, ".line") == "left: 0%; right: 81%;"
  })
}

fn style_in_row(tab: BrowserTab, row: Int, part: Str) -> Text? {
  tab.attribute(css(".chart li:nth-child({row}) {part}"), "style")
}
