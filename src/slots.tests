import server/scenarios { TestClient, wait }
import ./main { play }
import ./scene_helpers { add_slot, child_of, free_time, joined, march }
import ./week

fn week_of(parent: TestClient, day: Int) -> List<FreeTime> {
  parent.send(Server.week.get(march(day))).slots.map(slot => slot.own.free_time)
}

test "slots may touch, but not overlap, even across midnight" with scenarios {
  play(() => {
    mom = joined("Mom")
    late = add_slot(mom, 2, "23:30", 60)
    expect add_slot(mom, 3, "00:29", 10, :shops) fails e and e.message.contains("overlaps")
    expect add_slot(mom, 2, "23:00", 120) fails e and e.message.contains("overlaps")
    _ = (add_slot(mom, 3, "00:30", 10), add_slot(mom, 2, "23:00", 30))

    was = free_time(2, "23:30", 60)
    expect mom.send(Server.slots.change(late, Edit.of(was, free_time(2, "23:30", 61)))) fails e
      and e.message.contains("overlaps")
    _ = mom.send(Server.slots.change(late, Edit.of(was, free_time(2, "23:40", 50))))
    expect week_of(mom, 1)
      == [free_time(2, "23:00", 30), free_time(2, "23:40", 50), free_time(3, "00:30", 10)]
  })
}

test "a slot may have begun, but one that's over can't be added or changed" with scenarios {
  play(() => {
    mom = joined("Mom")
    expect add_slot(mom, 1, "08:00", 60) fails e and e.message.contains("over already")
    id = add_slot(mom, 1, "08:30", 60)
    wait(30m)
    later = Edit.of(free_time(1, "08:30", 60), free_time(2, "08:30", 60))
    expect mom.send(Server.slots.change(id, later)) fails e and e.message.contains("is over")
  })
}

test "a slot that has begun can't reach back into one that's over" with scenarios {
  play(() => {
    mom = joined("Mom")
    _ = (add_slot(mom, 1, "08:30", 60), add_slot(mom, 8, "09:00", 20))
    next = free_time(1, "09:30", 60)
    id = mom.send(Server.slots.add(next))
    wait(40m)
    expect mom.send(Server.slots.change(id, Edit.of(next, free_time(1, "09:29", 60)))) fails e
      and e.message.contains("overlaps")
    _ = mom.send(Server.slots.change(id, Edit.of(next, free_time(1, "10:00", 30))))
    expect add_slot(mom, 1, "09:29", 30) fails e and e.message.contains("overlaps")
    _ = add_slot(mom, 1, "09:30", 30)

    // A week on, copying skips the slot at 08:30, since it would overlap the one that's over.
    wait(24h * 7 - 15m)
    expect mom.send(Server.slots.copy_week_before(march(8))) == 2
    expect week_of(mom, 8)
      == [free_time(8, "09:00", 20), free_time(8, "09:30", 30), free_time(8, "10:00", 30)]
  })
}

test "a copied week keeps its clock times when the clocks change, and skips what clashes"
    with scenarios {
  play(() => {
    // New York's clocks go forward on Sunday, March 14.
    mom = joined("Mom", "America/New_York")
    _ = (add_slot(mom, 9, "19:00", 30), add_slot(mom, 10, "12:15", 45, :shops))
    _ = (add_slot(mom, 14, "23:45", 30), add_slot(mom, 17, "12:00", 20))
    expect mom.send(Server.slots.copy_week_before(march(18))) == 2
    expect week_of(mom, 15)
      == [free_time(16, "19:00", 30), free_time(17, "12:00", 20), free_time(21, "23:45", 30)]
    expect mom.send(Server.slots.copy_week_before(march(18))) == 0
  })
}

test "a parent may have 60 slots coming up" with scenarios {
  play(() => {
    mom = joined("Mom")
    for day in 2..=31 {
      _ = (add_slot(mom, day, "12:00", 30), add_slot(mom, day, "19:00", 30))
    }

    expect add_slot(mom, 1, "19:00", 30) fails e and e.message.contains("up to 60 slots")
  })
}

test "only the parent sees or changes their slots" with scenarios {
  play(() => {
    (mom, stranger) = (joined("Mom"), joined("Dad"))
    maya = child_of(mom, "Maya")
    slot = OwnSlot { id: add_slot(mom, 2, "19:00", 30), free_time: free_time(2, "19:00", 30) }
    expect add_slot(maya, 3, "19:00", 30) fails e and e.kind is :forbidden
    expect week_of(maya, 1) fails e and e.kind is :forbidden
    expect maya.send(Server.slots.remove(Seen.of(slot))) fails e and e.kind is :forbidden
    expect stranger.send(Server.slots.remove(Seen.of(slot))) fails e and e.kind is :not_found
    mom.send(Server.slots.remove(Seen.of(slot)))
    expect week_of(mom, 1).is_empty()
  })
}

test "a slot that has changed isn't removed from a screen that's behind" with scenarios {
  play(() => {
    mom = joined("Mom")
    was = free_time(2, "19:00", 30)
    id = mom.send(Server.slots.add(was))
    _ = mom.send(Server.slots.change(id, Edit.of(was, free_time(3, "19:00", 30))))
    expect mom.send(Server.slots.remove(Seen.of(OwnSlot { id, free_time: was }))) fails e
      and e.code == "changed_elsewhere"
  })
}
