// The example in README.md, step by step. Change the two together.
import test_tabs { css, open_tab }
import server/scenarios { wait }
import ./main { play }
import ./page_helpers { join_by_form }

test "the example runs as it's shown" with scenarios, test_tabs {
  play(() => {
    mom = open_tab("/")
    join_by_form(mom, "Mom")

    for label in ["Family", "Add a child"] { mom.click(label) }
    mom.type("Their name", "Maya")
    mom.type("Their username", "maya")
    mom.type(css("[name=password]"), "a-password")
    mom.click("Add child")

    for label in ["Week", "Add a slot"] { mom.click(label) }
    mom.type("Day", "2027-03-02")
    mom.type("From", "19:00")
    for label in ["1 h", "At home", "Add slot"] { mom.click(label) }

    maya = open_tab("/", browser: "private")
    maya.type("Email or username", "maya")
    maya.type("Password", "a-password")
    for label in ["Sign in", "A washed uniform", "Sunday", "Ask Mom"] { maya.click(label) }
    expect maya.is_visible("Waiting for Mom to answer.")

    for label in ["Desk", "Accept A washed uniform", "At home", "30 min"] { mom.click(label) }
    expect mom.is_visible("It goes in your slot tomorrow at 7:00 PM.")
    mom.click("Accept")

    wait(5s)
    expect maya.is_visible("Expect it by tomorrow at 8:00 PM.")
  })
}
