// How each dialog can be closed.
import test_tabs { BrowserTab, css }
import server/scenarios
import ./main { play }
import ./scene_helpers { Household, agree, ask, household, one_step }

fn press_beside_dialog(tab: BrowserTab, with_finger: Bool) {
  if with_finger {
    tab.finger_down(css("dialog"), -10.0, 20.0)
    tab.finger_up()
  } else {
    tab.point_at(css("dialog"), -10.0, 20.0)
    tab.pointer_down()
    tab.pointer_up()
  }
}

// Every dialog that has fields: its screen, the buttons that open it, and something to type.
const dialogs: List<(Text, List<Text>, Text, Text)> = [
  ("/desk", ["More for Form", "Private note"], "A note that only you can see", "Buy eggs first"),
  (
    "/desk",
    ["Accept Form", "At home", "Add a step"],
    "[aria-label='Step 2'] .with-picks input",
    "4",
  ),
  ("/desk", ["Decline Form"], "Your reply to Maya", "No eggs"),
  ("/desk", ["Add a slot for Cake"], "From", "17:00"),
  ("/week", ["Change the slot on Wednesday at 7:00 PM"], "Minutes", "45"),
  ("/family", ["Add a child"], "Their name", "Sam"),
  ("/family", ["New password for Leo"], "dialog input", "a-secret-word"),
  ("/", ["Change Form"], "dialog textarea", "In blue ink"),
]

test "a click or a tap beside a dialog leaves what's been entered, and Cancel or Escape drops it"
    with scenarios, test_tabs {
  set_time_limit(2m)
  (screen, openers, target, typed) = dialogs[each(0..dialogs.size)]
  field = if target.starts_with("[") or target.starts_with("dialog") { css(target) } else { target }
  play(() => {
    Household { mom, maya, .. } = household()
    _ = (ask(maya, "Form", 5), agree(mom, maya, "Cake", 5, one_step(90)))
    tab = (if screen == "/" { maya } else { mom }).open_tab(screen)
    before = tab.screen()
    for with_finger in [false, true] {
      for opener in openers { tab.click(opener) }
      tab.type(field, typed)
      press_beside_dialog(tab, with_finger)
      expect tab.count(css("dialog:not([role=alertdialog])")) == 1 and tab.value(field) == typed

      if with_finger { tab.click("Cancel") } else { tab.press("escape") }
      expect tab.count(css("dialog")) == 0
      tab.reload()
      expect tab.screen() == before
    }
  })
}

test "a click beside a dialog that has no fields still closes it" with scenarios, test_tabs {
  play(() => {
    Household { mom, leo, .. } = household()
    _ = agree(mom, leo, "Uniform", 4, one_step(30))
    tab = mom.open_tab("/")
    for label in ["More for Uniform", "Do it sooner…"] { tab.click(label) }
    expect tab.count(css("dialog")) == 1
    press_beside_dialog(tab, with_finger: false)
    expect tab.count(css("dialog")) == 0
  })
}
