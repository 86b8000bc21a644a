// What adding a slot does to the requests that are planned.
import server/scenarios { TestClient }
import ../share/step { Step }
import ./deciding
import ./desk
import ./main { play }
import ./my_requests
import ./scene_helpers { Household, add_slot, agree, ask, child_of, household, joined, on_desk, one_step, placed, progress, ready }

fn has_times(child: TestClient) -> List<Bool> {
  child.send(Server.my_requests.list()).current.map(mine => mine.progress is :expected(_))
}

test "four requests stay planned when a ninth slot is added, and are if it's added first"
    with scenarios {
  play(() => {
    mom = joined("Mom")
    maya = child_of(mom, "Maya")
    for (day, time, minutes) in [
      (2, "12:00", 60), (2, "19:00", 45), (4, "12:00", 30), (5, "12:00", 45), (5, "19:00", 45),
      (7, "19:00", 60),
    ] {
      _ = add_slot(mom, day, time, minutes)
    }

    for day in [3, 6] { _ = add_slot(mom, day, "12:00", 90, :shops) }
    is_added_first = each(false, true)
    if is_added_first { _ = add_slot(mom, 1, "19:00", 60) }

    _ = agree(mom, maya, "Volcano", 8, [
      Step { id: 0, place: :shops, minutes: 30 },
      Step { id: 1, place: :home, minutes: 45 },
      Step { id: 2, place: :home, minutes: 5, wait_hours: 12 },
    ])
    short = [Step { id: 0, place: :home, minutes: 15 }, Step { id: 1, place: :home, minutes: 20 }]
    _ = (agree(mom, maya, "Card", 6, short), agree(mom, maya, "Form", 5, one_step(20)))
    kit = ask(maya, "Kit", 7)
    outlook = mom.send(Server.desk.outlook(kit, short))
    expect outlook.verdict is :fits(_) and outlook.pushed_out.is_empty()
    mom.send(Server.deciding.accept(on_desk(mom, kit), short))
    expect has_times(maya) == [true; 4]

    if not is_added_first { _ = add_slot(mom, 1, "19:00", 60) }
    expect has_times(maya) == [true; 4] and mom.send(Server.desk.get()).misfits.is_empty()
  })
}

test "a new slot can let in a request whose turn is earlier, at a later one's cost" with scenarios {
  play(() => {
    Household { mom, maya, leo } = household()
    _ = agree(mom, maya, "Hamper", 4, [
      Step { id: 0, place: :shops, minutes: 45 },
      Step { id: 1, place: :home, minutes: 45 },
    ])
    sew = Step { id: 0, place: :home, minutes: 60 }
    _ = agree(mom, leo, "Costume", 6, [sew, Step { ..sew, id: 1 }])
    expect placed(mom) == ["1: Costume", "3: Costume"] and progress(maya) == :no_time_yet

    _ = add_slot(mom, 2, "15:00", 45, :shops)
    expect placed(mom) == ["2: Hamper", "3: Hamper"]
    expect progress(maya) == ready(3, "20:00") and progress(leo) == :no_time_yet
  })
}
