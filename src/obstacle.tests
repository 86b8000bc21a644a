import random
import time
import ../share/place_and_length { Place }
import ../share/step { Step }
import ./checklist { Checklist, Ticked }
import ./plan { Booking, Placement, Plan }
import ./planner { UnderWay }
import ./planner_helpers { Part, hour, in_steps, opening }
import ./request { Need, Request }
import ./slot { Slot }

// Up to five slots of an hour or two, which may touch, and one request whose steps are as long.
fn drawn_day(edit draw: random.Rng) -> (Chain, List<Opening>) {
  var slots = List<Opening>(), free_from = 0
  for i in 0..draw.below(6) {
    (starts, hours) = (free_from + draw.below(3), 1 + draw.below(2))
    slots.push(opening("{i}", starts, 60 * hours, Place.all[draw.below(2)]))
    free_from = starts + hours
  }

  parts = List.filled_by(1 + draw.below(4), _ => Part {
    minutes: 60 * (1 + draw.below(4) / 3),
    place: Place.all[draw.below(2)],
    wait: draw.below(2) * draw.below(4),
  })

  not_before = if draw.below(4) == 0 { some(hour(draw.below(6))) } else { none }
  (in_steps("a", 3 + draw.below(15), parts, not_before: not_before), slots)
}

// A slow model, which tries the next step in every slot. The first `with_new` steps also try a new
// one at every free hour from now on. `way` has the slots of the steps so far.
fn can_be_ready(steps: [Job], way: [Opening], slots: [Opening], with_new: Int, now: Int) -> Bool {
  step = steps.get(way.size) else return true
  var options = slots.map(slot => copy slot)
  for starts in now..if way.size < with_new { 18 } else { 0 } {
    new = opening("new {starts}", starts, step.minutes, step.place)
    if (slots + way).all(it => it.ends <= new.starts or new.ends <= it.starts) { options.push(new) }
  }

  for slot in options {
    var done = max(slot.starts, hour(now)) + 1m * step.minutes
    for i, earlier in way {
      if earlier == slot { done += 1m * steps[i].minutes }
    }

    is_in_order = way.last() is not some(last)
      or last.ends + 1h * steps[way.size - 1].wait_hours <= slot.starts
      or (last == slot and steps[way.size - 1].wait_hours == 0)
    if slot.place == step.place
        and done <= slot.ends
        and slot.ends + 1h * step.wait_hours < step.deadline
        and (step.not_before else slot.starts) <= slot.starts
        and is_in_order
        and can_be_ready(steps, way + [slot], slots, with_new, now) {
      return true
    }
  }

  false
}

test "the step that's named is the first that new slots would help, and none is if they wouldn't" {
  set_time_limit(2m)
  var draw = random.new(1), kinds = Set<Text>()
  for _ in 0..4_000 {
    (chain, all_slots) = drawn_day(edit draw)
    (this_hour, steps) = (draw.below(3), chain.steps)
    now = hour(this_hour) + 59s * draw.below(2)
    slots = all_slots.filter(slot => now < slot.ends)
    schedule = planner.plan([chain], slots, UnderWay {}, now)
    rest = schedule.left_out.first() else continue
    snag = find(rest, schedule.agendas, FamilyClock("UTC", now)) else panic("it was left out")

    positions = List.filled_by(steps.size, i => i)
    match positions.first_where(i => can_be_ready(steps, [], slots, i + 1, this_hour)) {
      some(helped) => {
        has_one = can_be_ready(steps[helped..], [], slots, 0, this_hour)
        expect snag.position == helped and snag.obstacle is not :out_of_time
        expect (snag.obstacle is :needs_later_slot(_)) == has_one
        kinds.add(if has_one { "needs a later one" } else { "has none" })
      }
      none => {
        expect snag.obstacle is :out_of_time
        kinds.add("has no time")
      }
    }
  }

  expect kinds.size == 3
}

// Each zone's clocks change at this time, apart from Kathmandu's, which are 45 minutes off the
// hour.
const changes: List<(Text, Text)> = [
  ("Asia/Kathmandu", "2027-03-03T12:00:00Z"),
  ("America/New_York", "2027-03-14T07:00:00Z"),
  ("America/New_York", "2027-11-07T06:00:00Z"),
  ("Australia/Lord_Howe", "2027-04-03T15:00:00Z"),
]

test "the time that's given for a wait's end is the first at which a slot can be typed to start" {
  (zone, change) = changes[each(0..changes.size)]
  var draw = random.new(2)
  for _ in 0..300 {
    glue = Step { id: 0, place: :home, minutes: 30, wait_hours: 1 + draw.below(72) }
    wait_end = (time.parse(change) else never) + 1ms * (draw.below(14_400_000) - 7_200_000)
    now = wait_end - 1h * glue.wait_hours
    request = Request {
      need: Need { title: "Volcano", details: "", deadline: wait_end + 24h },
      posted_at: now,
      changed_at: now,
      status: :accepted,
      checklist: Checklist {
        ticked: [Ticked { step: glue, at: now }],
        to_do: [Step { id: 1, place: :home, minutes: 30 }],
      },
    }

    (chain, clock) = (request.as_chain("a") else never, FamilyClock(zone, now))
    said = find(chain, [], clock)?.wait_ends else panic("the wait isn't over")
    starts = clock.moment(said.day, said.time, was: none)
    expect starts > wait_end - 1m and can_start_at(starts, request, now)

    // Of a time that the clocks repeat, only the first can be typed.
    before = clock.local(starts - 1m)
    expect not can_start_at(clock.moment(before.day, before.time, was: none), request, now)
  }
}

// Whether the planner uses a slot that starts then. The store has to agree.
fn can_start_at(starts: Moment, request: Request, now: Moment) -> Bool {
  slot = Slot { place: :home, starts, minutes: 30, label: "" }
  chain = request.as_chain("a") else never
  is_used = planner.plan([chain], [slot.as_opening("s")], UnderWay {}, now).left_out.is_empty()
  steps = [Placement { step_id: 1, slot_id: "s", ends: slot.ends() }]
  plan = Plan { bookings: Map.of(["a"], id => (Text(id), Booking { steps, ready: slot.ends() })) }
  expect plan.is_sound(_ => some(copy request), _ => some(copy slot)) == is_used
  is_used
}
