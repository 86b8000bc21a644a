import calls { Edit }
import tasks
import server/scenarios { TestClient, wait }
import ./asking
import ./main { play }
import ./scene_helpers {
  agree, as_accepted, as_waiting, ask, child_of, joined, one_step, progress, wish,
}

const errand = one_step(20, :shops)

test "moving a deadline either way sends a request back, and so does rewording it" with scenarios {
  play(() => {
    mom = joined("Mom")
    maya = child_of(mom, "Maya")
    (id, was) = (agree(mom, maya, "Glue", 5, one_step(20)), wish("Glue", 5))
    _ = maya.send(Server.asking.revise(id, Edit.of(was, was)))
    expect progress(maya) == :no_time_yet

    changed = each(wish("Glue", 4), wish("Glue", 5, "08:01"), wish("A puppy", 5), Wish {
      ..was,
      details: "Ten",
    })

    _ = maya.send(Server.asking.revise(id, Edit.of(was, changed)))
    expect progress(maya) == :sent_back
  })
}

test "a deadline that moves as the parent accepts is never left accepted" with scenarios {
  play(() => {
    simulate(only: [], () => {
      mom = joined("Mom")
      maya = child_of(mom, "Maya")
      id = ask(maya, "Glue", 5)
      _ = tasks.map_index(2, i => if i == 0 {
        mom.post_call(Server.deciding.accept(as_waiting(id, wish("Glue", 5)), errand))
      } else {
        maya.post_call(Server.asking.revise(id, Edit.of(wish("Glue", 5), wish("Glue", 2))))
      })

      expect progress(maya) is :waiting | :sent_back
    })
  })
}

test "a declined request shows its reply, and can be changed and asked again" with scenarios {
  play(() => {
    mom = joined("Mom")
    maya = child_of(mom, "Maya")
    id = ask(maya, "Glue", 2)
    mom.send(Server.deciding.decline(as_waiting(id, wish("Glue", 2)), "Not by tomorrow."))
    expect progress(maya) == :declined("Not by tomorrow.")
    _ = maya.send(Server.asking.revise(id, Edit.of(wish("Glue", 2), wish("Glue", 5))))
    expect progress(maya) == :sent_back

    // Once it's been answered again, it no longer counts as changed.
    mom.send(Server.deciding.finish(as_waiting(id, wish("Glue", 5))))
    mom.send(Server.deciding.reopen(id))
    expect progress(maya) == :waiting
  })
}

test "a request that's done is closed to both of them, until the parent reopens it" with scenarios {
  play(() => {
    mom = joined("Mom")
    maya = child_of(mom, "Maya")
    id = agree(mom, maya, "Glue", 5, one_step(20, :shops))
    seen = as_accepted(id, wish("Glue", 5), errand)
    expect mom.send(Server.deciding.reopen(id)) fails e and e.message == "“Glue” is still open."
    mom.send(Server.deciding.finish(seen))
    expect progress(maya) == :done
    expect mom.send(Server.deciding.decline(seen, "No.")) fails e
      and e.message == "“Glue” has already been done."
    expect maya.send(Server.asking.revise(id, Edit.of(wish("Glue", 5), wish("Glue", 6)))) fails e
      and e.message == "“Glue” has already been done."
    mom.send(Server.deciding.reopen(id))
    expect progress(maya) == :no_time_yet
  })
}

test "a request can't be accepted once its deadline has passed, but it can be closed"
    with scenarios {
  play(() => {
    mom = joined("Mom")
    seen = as_waiting(ask(child_of(mom, "Maya"), "Glue", 1, "10:00"), wish("Glue", 1, "10:00"))
    wait(1h)
    expect mom.send(Server.deciding.accept(seen, errand)) fails e
      and e.message.starts_with("Its deadline has passed")
    mom.send(each(Server.deciding.finish(seen), Server.deciding.decline(seen, "Sorry!")))
  })
}

test "only a child's own parent decides" with scenarios {
  play(() => {
    maya = child_of(joined("Mom"), "Maya")
    (id, stranger) = (ask(maya, "Glue", 5), joined("Dad"))
    seen = as_waiting(id, wish("Glue", 5))
    for call in [
      Server.deciding.accept(seen, errand),
      Server.deciding.decline(seen, "No."),
      Server.deciding.finish(seen),
      Server.deciding.reopen(id),
      Server.deciding.tick(seen, 0),
      Server.deciding.untick(id, 0),
    ] {
      expect maya.send(call) fails e and e.kind is :forbidden
      expect stranger.send(call) fails e and e.kind is :not_found
    }
  })
}
