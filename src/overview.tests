// Plays generated days against the server, and compares everyone's screens with a plain list.
import calls { Edit, Seen }
import server/scenarios { TestClient, kill, start, wait }
import ../share/place_and_length { Place }
import ../share/step { Step, Steps }
import ./asking { Wish }
import ./choosing
import ./deciding
import ./desk
import ./main { play }
import ./my_requests { Progress }
import ./scene_helpers { as_waiting, child_of, clock_time, free_time, joined, march, wish }
import ./slots { FreeTime }
import ./week

type Few = Int where 0 <= it < 4

data Drawn { size: Few, place: Place, has_wait: Bool = false }

type Action =
  | accept(due: Few, step: Drawn, next: Drawn?)
  | set_slot(which: Few, size: Few, place: Place)
  | remove_slot(which: Few)
  | finish(which: Few)
  | tick(which: Few)
  | untick(which: Few)
  | choose(which: Few, step: Few, slot: Few)
  | leave_to_app(which: Few)
  | move_deadline(which: Few)
  | wait(size: Few)
  | restart

type Actions = List<Action> where it.size <= 12

// All of this is on the first day. Waiting can pass the first two slots, but never a deadline.
const slot_times: List<Text> = ["09:00", "09:45", "19:00", "21:00"]
const deadlines: List<Text> = ["18:00", "19:20", "20:00", "23:00"]

// Each day begins with work in a slot that has begun, and in one that hasn't, and with a choice.
const first_actions: List<Action> = [
  :set_slot(0, 2, :home),
  :accept(0, Drawn { size: 1, place: :home }, none),
  :set_slot(2, 3, :home),
  :accept(3, Drawn { size: 2, place: :home }, none),
  :accept(3, Drawn { size: 0, place: :home, has_wait: true }, Drawn { size: 0, place: :home }),
  :set_slot(1, 3, :home),
  :choose(1, 0, 0),
]

// `choices` has the slot that was last chosen for a step, by their ids, or none once it has left
// it.
data Accepted {
  id: Text,
  child: Int,
  wish: Wish,
  ticked: List<Step> = [],
  to_do: List<Step>,
  choices: Map<Int, Text?> = Map(),
}

fn step_of(id: Int, drawn: Drawn) -> Step {
  Step {
    id,
    place: drawn.place,
    minutes: 10 + drawn.size * 10,
    wait_hours: if drawn.has_wait { 1 } else { 0 },
  }
}

fn Accepted.seen(self) -> Seen<Asked> {
  Seen.of(Asked { id: @id, wish: @wish, status: :accepted, ticked: @ticked, to_do: @to_do })
}

test "each accepted request is in its slots or shown as not fitting, and its child is told the same" (
  actions: Actions,
) with scenarios {
  set_time_limit(2m)
  play(() => {
    mom = joined("Mom")
    children = [child_of(mom, "Maya"), child_of(mom, "Leo")]
    var accepted = List<Accepted>()
    for step, action in first_actions + actions {
      match action {
        :accept(due, first, next) => {
          (child, wanted) = (step % 2, wish("Thing {step}", 1, deadlines[due]))
          to_do: Steps = match next {
            some(second) => [step_of(0, first), step_of(1, second)]
            none => [step_of(0, first)]
          }

          id = children[child].send(Server.asking.post(wanted))
          foreseen = mom.send(Server.desk.outlook(id, to_do)).verdict
          mom.send(Server.deciding.accept(as_waiting(id, wanted), to_do))
          misfits = mom.send(Server.desk.get()).misfits
          expect misfits.first_where(it => it.card.asked.id == id)?.snag
            == if foreseen is :left_out(snag) { some(snag) } else { none }
          accepted.push(Accepted { id, child, wish: wanted, to_do })
        }
        :set_slot(which, size, place) =>
          set_slot(mom, free_time(1, slot_times[which], 10 + size * 10, place))
        :remove_slot(which) => if slot_at(mom, clock_time(slot_times[which])) is some(slot) {
          mom.send(Server.slots.remove(Seen.of(slot.own)))
        }
        :finish(which) => if which < accepted.size {
          it = accepted.remove(which)
          mom.send(Server.deciding.finish(it.seen()))
        }
        :tick(which) => if edit accepted.get(which) is some(it) {
          mom.send(Server.deciding.tick(it.seen(), it.to_do[0].id))
          _ = it.choices.swap_remove(it.to_do[0].id)
          it.ticked.push(it.to_do.remove(0))
          accepted.retain(request => not request.to_do.is_empty())
        }
        :untick(which) => if edit accepted.get(which) is some(it)
            and it.ticked.pop() is some(latest) {
          mom.send(Server.deciding.untick(it.id, latest.id))
          it.to_do.insert(0, latest)
        }
        :choose(which, position, slot) => if edit accepted.get(which) is some(it) {
          choose_if_listed(mom, edit it, position % it.to_do.size, slot)
        }
        :leave_to_app(which) => if edit accepted.get(which) is some(it) {
          mom.send(Server.choosing.leave_to_app(it.id, none))
          it.choices.clear()
        }
        :move_deadline(which) => if which < accepted.size {
          it = accepted.remove(which)
          _ = children[it.child].send(
            Server.asking.revise(it.id, Edit.of(it.wish, wish("Later", 2)))
          )
        }
        :wait(size) => wait(7m + 10m * size)
        :restart => {
          kill()
          start([])
        }
      }

      check_screens(mom, children, accepted)
      check_marks(mom, edit accepted)
    }
  })
}

fn slot_at(parent: TestClient, time: TimeOfDay) -> PlannedSlot? {
  copy parent.send(Server.week.get(none)).slots.first_where(slot => slot.own.free_time.time == time)
}

// Adds the slot, or changes the one that starts then. It's only refused for being over.
fn set_slot(parent: TestClient, wanted: FreeTime) {
  reply = match slot_at(parent, wanted.time) {
    some(slot) =>
      parent.post_call(Server.slots.change(slot.own.id, Edit.of(slot.own.free_time, wanted)))
    none => parent.post_call(Server.slots.add(wanted))
  }

  expect reply.status() == 200 or reply.contains("be over already") or reply.contains("is over")
}

// Works the step's list out from the week, and compares it with the server's before choosing.
fn choose_if_listed(parent: TestClient, edit request: Accepted, position: Int, which: Few) {
  step = request.to_do[position]
  slots = parent.send(Server.week.get(none)).slots
  own = slots_of(request, slots)
  expected = slots
    .filter(slot => {
      starts = slot.own.free_time.time
      own.get(position) is some(current)
        and starts < current.own.free_time.time
        and slot.phase is :coming
        and slot.own.free_time.place == step.place
        and slot.minutes_spare >= step.minutes
        and (position == 0
          or if request.to_do[position - 1].wait_hours == 0 {
            own[position - 1].own.free_time.time <= starts
          } else {
            after_wait(own[position - 1].ends, request.to_do[position - 1]) <= starts
          })
    })
    .map(slot => slot.own)

  listed = parent.send(Server.choosing.sooner_slots(request.id, step.id)).map(slot => slot.own)
  if request.ticked.all(it => it.wait_hours == 0) {
    expect listed == expected
  } else {
    // This test doesn't know when a tick's wait ends.
    expect listed.all(slot => expected.has(slot))
  }

  slot = listed.get(which % max(listed.size, 1)) else return
  parent.send(Server.choosing.choose(request.seen(), step.id, Seen.of(slot)))
  expect slots_of(request, parent.send(Server.desk.get()).coming)[position].own == slot
  request.choices[step.id] = slot.id
}

// A step is marked as chosen until it's first seen outside its slot, and from then on as moved.
fn check_marks(parent: TestClient, edit accepted: List<Accepted>) {
  shown = parent.send(Server.desk.get())
  listed =
    shown.coming.flat_map(slot => slot.steps.map(it => it.card)) + shown.misfits.map(it => it.card)
  for edit request in accepted {
    slots = slots_of(request, shown.coming)
    var marks = List<Mark?>()
    for position, step in request.to_do {
      if request.choices.get(step.id) is some(slot_id) {
        is_there = slot_id is not none and slots.get(position)?.own.id == slot_id
        if not is_there { request.choices[step.id] = none }
        marks.push(if is_there { Mark.chosen } else { :moved })
      } else {
        marks.push(none)
      }
    }

    expect listed.all(card => card.asked.id != request.id or card.marks == marks)
  }
}

fn check_screens(parent: TestClient, children: [TestClient], accepted: [Accepted]) {
  (shown, days) = (parent.send(Server.desk.get()), parent.send(Server.week.get(none)))
  listed =
    shown.coming.flat_map(slot => slot.steps.map(it => it.card)) + shown.misfits.map(it => it.card)
  expect listed.all(card => accepted.any(it => it.seen().value == card.asked))
  expect days.slots.filter(slot => not slot.steps.is_empty()) == shown.coming

  own = children.map(child => child.send(Server.my_requests.list()).current)
  for request in accepted {
    told = own[request.child].first_where(mine => mine.id == request.id)?.progress
    slots = slots_of(request, shown.coming)
    misfits = shown.misfits.filter(it => it.card.asked.id == request.id)
    if slots.size == request.to_do.size {
      ready = after_wait(slots[slots.size - 1].ends, request.to_do[slots.size - 1])
      expect told == Progress.expected(When { day: march(1), time: ready })
      expect ready < request.wish.time and misfits.is_empty()
    } else {
      expect misfits.size == 1 and slots.all(slot => slot.phase is :under_way)
      expect told == if misfits[0].is_missed { Progress.missed } else { :no_time_yet }
      is_plain = request.to_do.size == 1 and request.ticked.all(it => it.wait_hours == 0)
      if is_plain { expect not days.slots.any(slot => has_room(slot, request)) }
    }
  }

  for slot in days.slots {
    spare =
      slot.own.free_time.minutes - slot.steps.sum(it => it.card.asked.to_do[it.position].minutes)
    expect 0 <= slot.minutes_spare <= spare
    if slot.phase is :coming { expect slot.minutes_spare == spare }
  }
}

// Checks that the steps which have slots are the first, once each, in order and of the right kinds.
fn slots_of(request: Accepted, coming: [PlannedSlot]) -> List<PlannedSlot> {
  var slots = List<PlannedSlot>()
  for slot in coming {
    for planned in slot.steps.filter(it => it.card.asked.id == request.id) {
      expect planned.position == slots.size
      expect slot.own.free_time.place == request.to_do[slots.size].place
      expect slot.ends < request.wish.time
      if slots.last() is some(earlier) and request.to_do[slots.size - 1].wait_hours > 0 {
        expect after_wait(earlier.ends, request.to_do[slots.size - 1]) <= slot.own.free_time.time
      }

      slots.push(slot)
    }
  }

  slots
}

fn after_wait(ends: TimeOfDay, step: Step) -> TimeOfDay {
  TimeOfDay.parse("{(ends.hour + step.wait_hours).zero_pad(2)}:{ends.minute.zero_pad(2)}")
    else never
}

fn has_room(slot: PlannedSlot, request: Accepted) -> Bool {
  step = request.to_do[0]
  slot.own.free_time.place == step.place
    and after_wait(slot.ends, step) < request.wish.time
    and slot.minutes_spare >= step.minutes
}
