import calls { Edit, Seen }
import test_tabs { css }
import server/scenarios { wait }
import ./asking { OwnWish }
import ./deciding
import ./main { play }
import ./notes
import ./scene_helpers { as_waiting, ask, child_of, joined, progress, wish }

test "the history has what's closed, latest first, and the parent can reopen a request"
    with scenarios, test_tabs {
  set_time_limit(2m)
  play(() => {
    mom = joined("Mom")
    (maya, leo) = (child_of(mom, "Maya"), child_of(mom, "Leo"))
    expect mom.open_tab("/history").is_visible("Nothing has been closed yet.")
    (form, pony, glue) = (ask(maya, "Form", 9), ask(leo, "Pony", 5), ask(maya, "Glue", 6))
    _ = (ask(maya, "Still open", 8), mom.send(Server.notes.write(form, Edit.of("", "In her bag."))))
    mom.send(Server.deciding.finish(as_waiting(form, wish("Form", 9))))
    wait(24h)
    maya.send(Server.asking.withdraw(Seen.of(OwnWish { id: glue, wish: wish("Glue", 6) })))
    wait(24h)
    mom.send(Server.deciding.decline(as_waiting(pony, wish("Pony", 5)), "No room."))

    tab = mom.open_tab("/history")
    expect tab.texts(css("tbody tr")) == [
      "Pony You said: “No room.” Leo Mar 5, 2027 Declined Mar 3, 2027 Reopen",
      "Glue Maya Mar 6, 2027 Withdrawn Mar 2, 2027",
      "Form Private note: In her bag. Maya Mar 9, 2027 Done Mar 1, 2027 Reopen",
    ]

    expect mom.send(Server.deciding.reopen(glue)) fails e
      and e.message == "“Glue” isn't needed any more."
    expect leo.send(Server.history.get()) fails e and e.kind is :forbidden
    tab.click("Reopen Pony")
    expect tab.count(css("tbody tr")) == 2 and progress(leo) == :waiting
  })
}
