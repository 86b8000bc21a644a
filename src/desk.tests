import server/scenarios { TestClient, wait }
import ../share/effort { Minutes, Place }
import ./account { joined }
import ./asking { ask, clock_time, march }
import ./deciding { agree }
import ./family { child_of }
import ./main { play }
import ./slots { add_slot }

fn obstacles(parent: TestClient) -> List<(Text, Obstacle)> {
  misfits = parent.send(Server.desk.get()).misfits
  misfits.map(misfit => (Text(misfit.card.asked.wish.title), misfit.obstacle))
}

test "the parent is told why each request won't fit" with scenarios {
  play(() => {
    mom = joined("Mom")
    maya = child_of(mom, "Maya")
    _ = (
      add_slot(mom, 2, "19:00", 40),
      add_slot(mom, 3, "19:00", 15),
      add_slot(mom, 6, "10:00", 90, :shops),
    )
    _ = (agree(mom, maya, "Uniform", 3, 30), agree(mom, maya, "Cake", 4, 45))
    _ = (agree(mom, maya, "Glue", 5, 10, :shops), agree(mom, maya, "Hem", 6, 20))
    expect obstacles(mom) == [("Cake", :too_short(40)), ("Glue", :no_slot), ("Hem", :full(15))]

    wait(24h * 3)
    expect obstacles(mom)
      == [("Uniform", :missed), ("Cake", :past_due), ("Glue", :no_slot), ("Hem", :no_slot)]
  })
}

test "the outlook says where a request would go and what it would push out, and saves nothing"
    with scenarios {
  play(() => {
    mom = joined("Mom")
    maya = child_of(mom, "Maya")
    _ = (
      add_slot(mom, 2, "19:00", 40),
      agree(mom, maya, "Uniform", 5, 30),
      agree(mom, maya, "Cake", 6, 90),
    )
    id = ask(maya, "Form", 3)
    tuesday: Verdict = :fits(When { day: march(2), time: clock_time("19:00") })
    expect outlook_for(mom, id, 10) == Outlook { verdict: tuesday, pushed_out: [] }
    expect outlook_for(mom, id, 11) == Outlook { verdict: tuesday, pushed_out: ["Uniform"] }
    expect outlook_for(mom, id, 41)
      == Outlook { verdict: :left_out(:too_short(40)), pushed_out: [] }
    expect outlook_for(mom, id, 5, :shops).verdict == :left_out(:no_slot)
    expect obstacles(mom) == [("Cake", :too_short(40))]
    expect outlook_for(maya, id, 5) fails e and e.kind is :forbidden
  })
}

fn outlook_for(client: TestClient, id: Str, minutes: Minutes, place: Place = :home) -> Outlook {
  client.send(Server.desk.outlook(id, Effort { place, minutes }))
}
