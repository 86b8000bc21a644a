// Plays generated days against the server, and compares everyone's screens with a plain list.
import calls { Edit, Seen }
import server/scenarios { TestClient, kill, start, wait }
import ../share/effort { Place }
import ../share/step { Step }
import ./account { joined }
import ./asking { Wish, clock_time, march, wish }
import ./deciding { as_accepted, as_waiting }
import ./desk
import ./family { child_of }
import ./main { play }
import ./my_requests { Progress }
import ./slots { FreeTime, free_time }
import ./week

type Few = Int where 0 <= it < 4

type Action =
  | accept(due: Few, size: Few, place: Place)
  | set_slot(which: Few, size: Few, place: Place)
  | remove_slot(which: Few)
  | finish(which: Few)
  | move_deadline(which: Few)
  | wait(size: Few)
  | restart

type Actions = List<Action> where it.size <= 12

// All of this is on the first day. Waiting can pass the first two slots, but never a deadline.
const slot_times: List<Text> = ["09:00", "09:45", "19:00", "21:00"]
const deadlines: List<Text> = ["18:00", "19:20", "20:00", "23:00"]

// Each day begins with work in a slot that has begun, and in one that hasn't.
const first_actions: List<Action> = [
  :set_slot(0, 2, :home), :accept(0, 1, :home), :set_slot(2, 3, :home), :accept(3, 2, :home),
]

data Accepted { id: Text, child: Int, wish: Wish, effort: Step }

test "each accepted request is in one slot or shown as not fitting, and its child is told the same" (
  actions: Actions,
) with scenarios {
  set_time_limit(2m)
  play(() => {
    mom = joined("Mom")
    children = [child_of(mom, "Maya"), child_of(mom, "Leo")]
    var accepted = List<Accepted>()
    for step, action in first_actions + actions {
      match action {
        :accept(due, size, place) => {
          (child, wanted) = (step % 2, wish("Thing {step}", 1, deadlines[due]))
          effort = Step { id: 0, place, minutes: 10 + size * 10 }
          id = children[child].send(Server.asking.post(wanted))
          mom.send(Server.deciding.accept(as_waiting(id, wanted), [effort]))
          accepted.push(Accepted { id, child, wish: wanted, effort })
        }
        :set_slot(which, size, place) =>
          set_slot(mom, free_time(1, slot_times[which], 10 + size * 10, place))
        :remove_slot(which) => if slot_at(mom, clock_time(slot_times[which])) is some(slot) {
          mom.send(Server.slots.remove(Seen.of(slot.own)))
        }
        :finish(which) => if which < accepted.size {
          it = accepted.remove(which)
          mom.send(Server.deciding.finish(as_accepted(it.id, it.wish, [it.effort])))
        }
        :move_deadline(which) => if which < accepted.size {
          it = accepted.remove(which)
          _ = children[it.child].send(
            Server.asking.revise(it.id, Edit.of(it.wish, wish("Later", 2)))
          )
        }
        :wait(size) => wait(7m + 10m * size)
        :restart => {
          kill()
          start([])
        }
      }

      check_screens(mom, children, accepted)
    }
  })
}

fn slot_at(parent: TestClient, time: TimeOfDay) -> PlannedSlot? {
  copy parent.send(Server.week.get(none)).slots.first_where(slot => slot.own.free_time.time == time)
}

// Adds the slot, or changes the one that starts then. It's only refused for being over.
fn set_slot(parent: TestClient, wanted: FreeTime) {
  reply = match slot_at(parent, wanted.time) {
    some(slot) =>
      parent.post_call(Server.slots.change(slot.own.id, Edit.of(slot.own.free_time, wanted)))
    none => parent.post_call(Server.slots.add(wanted))
  }

  expect reply.status() == 200 or reply.contains("be over already") or reply.contains("is over")
}

fn check_screens(parent: TestClient, children: [TestClient], accepted: [Accepted]) {
  (shown, days) = (parent.send(Server.desk.get()), parent.send(Server.week.get(none)))
  listed = shown.coming.flat_map(slot => slot.steps.map(it => it.card))
    + shown.misfits.map(misfit => misfit.card)
  expect listed.map(card => card.asked.id).sorted() == accepted.map(it => it.id).sorted()
  expect days.slots.filter(slot => not slot.steps.is_empty()) == shown.coming

  own = children.map(child => child.send(Server.my_requests.list()).current)
  for request in accepted {
    told = own[request.child].first_where(mine => mine.id == request.id)?.progress
    if shown.coming.first_where(slot => holds(slot, request)) is some(slot) {
      expect told == Progress.expected(When { day: march(1), time: slot.ends })
      expect slot.own.free_time.place == request.effort.place and slot.ends < request.wish.time
    } else {
      is_missed = shown.misfits.any(it => it.card.asked.id == request.id and it.is_missed)
      expect told == if is_missed { Progress.missed } else { :no_time_yet }
      expect not days.slots.any(slot => has_room(slot, request))
    }
  }

  for slot in days.slots {
    spare = slot.own.free_time.minutes
      - accepted.filter(it => holds(slot, it)).sum(it => it.effort.minutes)
    expect 0 <= slot.minutes_spare <= spare
    if slot.phase is :coming { expect slot.minutes_spare == spare }
  }
}

fn holds(slot: PlannedSlot, request: Accepted) -> Bool {
  slot.steps.any(it => it.card.asked.id == request.id)
}

fn has_room(slot: PlannedSlot, request: Accepted) -> Bool {
  slot.own.free_time.place == request.effort.place
    and slot.ends < request.wish.time
    and slot.minutes_spare >= request.effort.minutes
}
