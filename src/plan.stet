// A family's saved plan: which slot each unticked step is in. It has no words of anyone's.
part plan_checks

import server/store
import ./agenda { Opening }
import ./choice { Choices }
import ./job { Chain, Job, StepKey }
import ./old_rows { PlanV1 }
import ./request { Request }
import ./slot { Slot }

// The slot's end is copied here, so that the slot can stay private.
pub data Placement { step_id: Int, slot_id: Text, ends: Moment }

// A request's steps that have slots, in order. It's only `ready` at some time if they all do.
pub data Booking { steps: List<Placement>, ready: Moment? }

// A step's slot has ended, so that step and those after it have to be planned again.
pub fn Booking.has_slipped(self, now: Moment) -> Bool { @steps.any(step => step.ends <= now) }

// Raise this when a release would fit in a request that the one before it left out.
pub const planner_version = 1

// The first two go by a request's id. A step is `missed` if its slot went by and its request no
// longer fits. It was `made_by` that version of the planner.
pub data Plan {
  bookings: Map<Text, Booking> = Map(),
  missed: Map<Text, List<Int>> = Map(),
  choices: Choices = Map(),
  made_by: Int = 0,
}

pub Plan is store.Row {
  version = 2

  // Each request has become one step, whose id is 0.
  fn upgrade(take old: PlanV1) -> Plan {
    var bookings = Map<Text, Booking>()
    for id, was in old.bookings {
      step = Placement { step_id: 0, slot_id: was.slot_id, ends: was.ends }
      bookings[id] = Booking { steps: [step], ready: was.ends }
    }

    Plan { bookings, missed: Map.of(old.missed, id => (id, [0])) }
  }
}

// A plan is made again as soon as a slot with work in it ends, or at once if an earlier planner
// made it.
pub data PlanIndexes { expires: store.Due }

pub PlanIndexes is store.Indexes<Text, Plan> {
  fn add_keys(edit self, _family_id: Text, plan: Plan) {
    if plan.made_by < planner_version { return @expires.add(Moment.epoch()) }
    @expires.add(plan.bookings.values().flat_map(it => it.steps).map(step => step.ends).min())
  }
}

// An accepted request's child is told this, so it holds nothing more about the slots.
pub type Standing = booked(ready: Moment) | missed | left_out

// This doesn't rely on the plan's being made again on time.
pub fn Plan.standing(self, request_id: Str, now: Moment) -> Standing {
  match @bookings.get(request_id) {
    some(booking) => if booking.has_slipped(now) {
      :missed
    } else if booking.ready is some(ready) {
      :booked(ready)
    } else {
      :left_out
    }
    none => if @missed.has(request_id) { :missed } else { :left_out }
  }
}

pub fn Plan.placement(self, job: Job) -> read Placement? {
  (try @bookings.get(job.request_id)).steps.first_where(step => step.step_id == job.step_id)
}

pub fn Plan.has_missed(self, job: Job, now: Moment) -> Bool {
  if @placement(job) is some(step) { return step.ends <= now }
  @missed.get(job.request_id)?.has(job.step_id) == true
}
