import tasks
import test_tabs
import time
import server/scenarios { TestClient, kill, start, wait }
import ./history
import ./main { play }
import ./my_requests
import ./scene_helpers { ask, child_of, joined, wish }

test "a deadline has to be ahead in the family's time zone, and within a year" with scenarios {
  play(() => {
    // It's just after 04:00 in New York, and 18:00 in Tokyo.
    maya = child_of(joined("Mom", "America/New_York"), "Maya")
    ken = child_of(joined("Dad", "Asia/Tokyo"), "Ken")
    _ = ask(maya, "Lunch money", 1, "05:00")
    expect ask(maya, "Lunch money", 1, "04:00") fails e and e.message.contains("already passed")
    expect ask(ken, "Lunch money", 1, "17:00") fails e and e.message.contains("already passed")

    for year in [2029, 9999] {
      far_off = Wish { ..wish("Car", 5), day: Date.of(year, 12, 31) else never }
      expect maya.send(Server.asking.post(far_off)) fails e and e.message.contains("next year")
    }
  })
}

test "a time that the clocks skip moves forward" with scenarios {
  play(() => {
    maya = child_of(joined("Mom", "America/New_York"), "Maya")
    change = Edit.of(wish("Ride", 5), wish("Ride", 14, "02:30"))
    expect maya.send(Server.asking.revise(ask(maya, "Ride", 5), change))
      == wish("Ride", 14, "03:30")
  })
}

test "only the child who asked can change or withdraw a request" with scenarios {
  play(() => {
    mom = joined("Mom")
    (maya, leo) = (child_of(mom, "Maya"), child_of(mom, "Leo"))
    id = ask(maya, "Glue", 5)
    revise = Server.asking.revise(id, Edit.of(wish("Glue", 5), wish("Glue", 4)))
    withdraw = Server.asking.withdraw(Seen.of(OwnWish { id, wish: wish("Glue", 5) }))
    for other in [leo, child_of(joined("Dad"), "Ken")] {
      expect other.send(revise) fails e and e.kind is :not_found
      expect other.send(withdraw) fails e and e.kind is :not_found
    }

    expect mom.send(revise) fails e and e.kind is :forbidden
    expect ask(mom, "Coffee", 5) fails e and e.kind is :forbidden
    expect maya.send(Server.my_requests.list()).current.map(mine => mine.wish) == [wish("Glue", 5)]
    maya.send(withdraw)
    expect maya.send(revise) fails e and e.message == "“Glue” isn't needed any more."
  })
}

test "each child may have 25 requests open" with scenarios {
  play(() => {
    mom = joined("Mom")
    (maya, leo) = (child_of(mom, "Maya"), child_of(mom, "Leo"))
    ids = List.filled_by(25, _ => ask(maya, "Glue", 5))
    expect ask(maya, "Tape", 5) fails e
      and e.message.starts_with("A child can have 25 requests open")
    _ = ask(leo, "Tape", 5)
    maya.send(Server.asking.withdraw(Seen.of(OwnWish { id: ids[0], wish: wish("Glue", 5) })))
    _ = ask(maya, "Tape", 5)
  })
}

fn ask_and_withdraw(child: TestClient) {
  own = OwnWish { id: ask(child, "Glue", 5), wish: wish("Glue", 5) }
  child.send(Server.asking.withdraw(Seen.of(own)))
}

const at_daily_limit = "You can post 100 requests in any 24 hours. Try again later."

test "each child may post 100 requests in any 24 hours" with scenarios, test_tabs {
  set_time_limit(2m)
  play(() => {
    mom = joined("Mom")
    (maya, leo) = (child_of(mom, "Maya"), child_of(mom, "Leo"))
    for _ in 0..99 {
      ask_and_withdraw(maya)
      wait(18s)
    }

    last = ask(maya, "Glue", 5)
    wait(80s)
    tab = maya.open_tab("/")
    tab.click("Poster board")
    tab.click("Friday")
    tab.click("Ask Mom")
    expect tab.is_visible(at_daily_limit) and tab.value("I need") == "Poster board"
    tab.close()

    kill()
    start([])
    wait(23h + 24m)
    expect ask(maya, "Tape", 5) fails e and e.message == at_daily_limit
    _ = maya.send(Server.asking.revise(last, Edit.of(wish("Glue", 5), wish("Tape", 5))))
    _ = ask(leo, "Tape", 5)
    expect mom.send(Server.history.get()).latest.map(it => it.child)
      == List.filled(99, Text("Maya"))

    wait(40m)
    _ = ask(maya, "Tape", 5)
  })
}

test "of three requests that are posted at once, only one is the hundredth" with scenarios {
  set_time_limit(2m)
  play(() => {
    maya = child_of(joined("Mom"), "Maya")
    for _ in 0..99 { ask_and_withdraw(maya) }
    replies = tasks.map_index(3, _ => maya.post_call(Server.asking.post(wish("Tape", 5))))
    expect replies.count(reply => reply.contains(at_daily_limit)) == 2
    expect maya.send(Server.my_requests.list()).current.size == 1
  })
}
