// Requests in steps, and where they're planned.
import calls { Seen }
import server/scenarios { TestClient, wait }
import ../share/step { Step, Steps }
import ./deciding
import ./desk
import ./main { play }
import ./scene_helpers {
  Household, add_slot, agree, ask, at, bake, buy, child_of, glue, household, joined, on_desk, paint,
  placed, progress, ready,
}

test "the shopping comes before the baking, and both move when there's a later slot"
    with scenarios {
  play(() => {
    Household { mom, maya, .. } = household()
    id = ask(maya, "Cupcakes", 5)
    expect mom.send(Server.desk.outlook(id, [buy, bake])).verdict
      == :fits([at(2, "12:00"), at(3, "19:00")])
    mom.send(Server.deciding.accept(on_desk(mom, id), [buy, bake]))
    expect placed(mom) == ["2: Buy", "3: Bake"] and progress(maya) == ready(3, "20:00")
    _ = add_slot(mom, 4, "19:00", 60)
    expect placed(mom) == ["4: Buy", "4: Bake"] and progress(maya) == ready(4, "20:00")
  })
}

test "a request is ready when its last wait is over, which is before its deadline" with scenarios {
  play(() => {
    Household { mom, leo, .. } = household()
    wash = Step { id: 0, place: :home, minutes: 30, wait_hours: 11 }
    id = agree(mom, leo, "Uniform", 4, [wash])
    expect placed(mom) == ["3: Uniform"] and progress(leo) == ready(4, "07:00")
    mom.send(Server.deciding.accept(on_desk(mom, id), [Step { ..wash, wait_hours: 12 }]))
    expect placed(mom) == ["1: Uniform"] and progress(leo) == ready(2, "08:00")
  })
}

test "a wait is in elapsed hours, even when the clocks change" with scenarios {
  play(() => {
    mom = joined("Mom", "America/New_York")
    leo = child_of(mom, "Leo")
    _ = add_slot(mom, 13, "19:00", 60)
    _ = agree(mom, leo, "Uniform", 15, [Step { ..glue, wait_hours: 12 }])
    expect progress(leo) == ready(14, "09:00")
  })
}

test "the server refuses steps that are beyond the limits, whatever the page allows"
    with scenarios {
  play(() => {
    Household { mom, leo, .. } = household()
    id = ask(leo, "Uniform", 4)
    (to_do, is_allowed) = each(
      (steps_as_json([0], "\"wait_hours\":72,\"name\":\"{"é".repeat(40)}\""), true),
      (steps_as_json([0], `"wait_hours":73`), false),
      (steps_as_json([0], `"wait_hours":-1`), false),
      (steps_as_json([0], `"wait_hours":1.5`), false),
      (steps_as_json([0], "\"name\":\"{"x".repeat(41)}\""), false),
      (steps_as_json([0, 1, 2, 3]), true),
      (steps_as_json([0, 1, 2, 3, 4]), false),
      (steps_as_json([]), false),
      (steps_as_json([0, 0]), false),
    )

    wanted = `{"title":"Uniform","day":"2027-03-04","time":"08:00"}`
    body =
      "\{\"seen\":\{\"id\":\"{id}\",\"wish\":{wanted},\"status\":\"waiting\"},\"to_do\":{to_do}}"
    expect mom.post("/_calls/deciding/accept", body).status() == if is_allowed { 200 } else { 400 }
    expect (progress(leo) is :waiting) != is_allowed
  })
}

fn steps_as_json(ids: [Int], more: Str = `"name":""`) -> Text {
  "[{ids.map(id => "\{\"id\":{id},\"place\":\"home\",\"minutes\":5,{more}}").join(",")}]"
}

test "a step that's under way keeps its slot as others are added and removed, and only it does"
    with scenarios {
  play(() => {
    Household { mom, maya, .. } = household()
    slow_glue = Step { ..glue, wait_hours: 47 }
    id = agree(mom, maya, "Volcano", 5, [slow_glue, paint])
    wait(10h + 10m)
    (to_do, expected): (Steps, List<Text>) = each(
      ([slow_glue], ["1: Glue"]),
      ([glue, Step { ..buy, id: 2 }, paint], ["1: Glue", "2: Buy", "3: Paint"]),
      ([paint], ["3: Paint"]),
      ([paint, glue], ["3: Paint Glue"]),
    )

    mom.send(Server.deciding.accept(on_desk(mom, id), to_do))
    expect placed(mom) == expected
  })
}

test "declining a request forgets its steps" with scenarios {
  play(() => {
    Household { mom, maya, .. } = household()
    id = agree(mom, maya, "Cupcakes", 5, [buy, bake])
    mom.send(Server.deciding.decline(on_desk(mom, id), "No eggs."))
    mom.send(Server.deciding.reopen(id))
    expect on_desk(mom, id).value.to_do.is_empty() and placed(mom).is_empty()
  })
}

test "a step isn't under way just because its slot begins as the one before it goes by"
    with scenarios {
  play(() => {
    mom = joined("Mom")
    maya = child_of(mom, "Maya")
    _ = (add_slot(mom, 1, "10:00", 30, :shops), add_slot(mom, 1, "10:30", 60))
    _ = agree(mom, maya, "Cupcakes", 5, [buy, bake])
    wait(91m)
    expect placed(mom).is_empty() and progress(maya) == :missed
  })
}
