// A family's saved plan: which slot each unticked step is in. It has no words of anyone's.
import server/store
import ./agenda { Opening }
import ./choice { Choices }
import ./job { Chain, Job, StepKey }
import ./old_rows { PlanV1 }
import ./request { Request }
import ./slot { Slot }

// The slot's end is copied here, so that the slot can stay private.
pub data Placement { step_id: Int, slot_id: Text, ends: Moment }

// A request's steps that have slots, in order. It's only `ready` at some time if they all do.
pub data Booking { steps: List<Placement>, ready: Moment? }

// A step's slot has ended, so that step and those after it have to be planned again.
fn Booking.has_slipped(self, now: Moment) -> Bool { @steps.any(step => step.ends <= now) }

// Raise this when a release would fit in a request that the one before it left out.
pub const planner_version = 1

// The first two go by a request's id. A step is `missed` if its slot went by and its request no
// longer fits. It was `made_by` that version of the planner.
pub data Plan {
  bookings: Map<Text, Booking> = Map(),
  missed: Map<Text, List<Int>> = Map(),
  choices: Choices = Map(),
  made_by: Int = 0,
}

pub Plan is store.Row {
  version = 2

  // Each request has become one step, whose id is 0.
  fn upgrade(take old: PlanV1) -> Plan {
    var bookings = Map<Text, Booking>()
    for id, was in old.bookings {
      step = Placement { step_id: 0, slot_id: was.slot_id, ends: was.ends }
      bookings[id] = Booking { steps: [step], ready: was.ends }
    }

    Plan { bookings, missed: Map.of(old.missed, id => (id, [0])) }
  }
}

// A plan is made again as soon as a slot with work in it ends, or at once if an earlier planner
// made it.
pub data PlanIndexes { expires: store.Due }

pub PlanIndexes is store.Indexes<Text, Plan> {
  fn add_keys(edit self, _family_id: Text, plan: Plan) {
    if plan.made_by < planner_version { return @expires.add(Moment.epoch()) }
    @expires.add(plan.bookings.values().flat_map(it => it.steps).map(step => step.ends).min())
  }
}

// An accepted request's child is told this, so it holds nothing more about the slots.
pub type Standing = booked(ready: Moment) | missed | left_out

// This doesn't rely on the plan's being made again on time.
pub fn Plan.standing(self, request_id: Str, now: Moment) -> Standing {
  match @bookings.get(request_id) {
    some(booking) => if booking.has_slipped(now) {
      :missed
    } else if booking.ready is some(ready) {
      :booked(ready)
    } else {
      :left_out
    }
    none => if @missed.has(request_id) { :missed } else { :left_out }
  }
}

pub fn Plan.placement(self, job: Job) -> read Placement? {
  (try @bookings.get(job.request_id)).steps.first_where(step => step.step_id == job.step_id)
}

pub fn Plan.has_missed(self, job: Job, now: Moment) -> Bool {
  if @placement(job) is some(step) { return step.ends <= now }
  @missed.get(job.request_id)?.has(job.step_id) == true
}

// A request that was ticked off, or had a step ticked, in a slot that had begun, and the plan as it
// was just before. Undoing that goes back to that slot's work in that plan.
pub data Tick { request_id: Text, plan: Plan }

pub fn Tick.is_slot_over(self, now: Moment) -> Bool {
  @plan.bookings.get(@request_id)?.has_slipped(now) != false
}

// Tests the plan against the saved rows themselves, and shares no code with the planner.
pub fn Plan.is_sound(self, request_of: fn(Str) -> Request?, slot_of: fn(Str) -> Slot?) -> Bool {
  var minutes_used = Map<Text, Int>()
  for id, booking in @bookings {
    request = request_of(id) else return false
    (:accepted, some(checklist)) = (request.status, request.checklist) else return false
    if booking.steps.size > checklist.to_do.size { return false }
    var waits_end = checklist.ticked
      .filter(it => it.step.wait_hours > 0)
      .map(it => it.at.round_down(1m) + 1h * it.step.wait_hours)
    var last_start: Moment? = none, ready: Moment? = none
    for i, placed in booking.steps {
      step = checklist.to_do[i]
      slot = slot_of(placed.slot_id) else return false
      ends = slot.starts + 1m * slot.minutes
      used = (minutes_used.get(placed.slot_id) else 0) + step.minutes
      minutes_used[placed.slot_id] = used
      if placed.step_id != step.id or placed.ends != ends { return false }
      if step.place != slot.place or ends >= request.need.deadline or used > slot.minutes {
        return false
      }

      if last_start is some(earlier) and slot.starts < earlier { return false }
      if waits_end.any(moment => slot.starts < moment) { return false }

      last_start = slot.starts
      if step.wait_hours > 0 { waits_end.push(ends + 1h * step.wait_hours) }
      if i == checklist.to_do.size - 1 { ready = ends + 1h * step.wait_hours }
    }

    if booking.ready != ready { return false }
    if ready is some(moment) and moment >= request.need.deadline { return false }
  }

  true
}

// Each choice or mark is for an unticked step of an accepted request, and each chosen step is in
// its slot.
pub fn Plan.has_true_choices(self, accepted: [Chain]) -> Bool {
  var found = 0
  for chain in accepted {
    for job in chain.steps {
      choice = @choices.get(job.key()) else continue
      if choice is :in_slot(id) and @placement(job)?.slot_id != id { return false }
      found += 1
    }
  }

  found == @choices.size
}

// Whether no choice or mark has been made or cleared for these requests since the `last` plan. A
// choice may have turned into a mark.
pub fn Plan.has_choices_of(self, last: Plan, accepted: [Chain]) -> Bool {
  accepted.all(chain => chain.steps.all(job => {
    (was, now) = (last.choices.get(job.key()), @choices.get(job.key()))
    now == was or (was is some(:in_slot(_)) and now is some(:moved))
  }))
}

// Whether each request that had a time in the `last` plan still has one, up to the turn of the
// first that has gained one.
pub fn Plan.keeps_places_of(self, last: Plan, accepted: [Chain], now: Moment) -> Bool {
  for chain in accepted.sorted_by(it => (it.first().deadline, it.first().asked_at, it.id())) {
    has_place = @standing(chain.id(), now) is :booked(_)
    if has_place != (last.standing(chain.id(), now) is :booked(_)) { return has_place }
  }

  true
}

// The steps that are under way in a slot that has begun, each with that slot's id.
pub fn Plan.work_begun(self, coming: [Opening], now: Moment) -> Set<(StepKey, Text)> {
  var begun = Set<(StepKey, Text)>()
  for slot in coming {
    if not slot.has_begun(now) { continue }
    for id, booking in @bookings {
      if booking.has_slipped(now) { continue }
      for step in booking.steps {
        if step.slot_id == slot.id { begun.add(((id, step.step_id), slot.id)) }
      }
    }
  }

  begun
}

// The most by which a slot's work exceeds the time that's left of it.
pub fn Plan.minutes_behind(self, accepted: [Chain], coming: [Opening], now: Moment) -> Int {
  work_in = @work_by_slot(accepted)
  var most = 0
  for slot in coming {
    work = work_in.get(slot.id) else continue
    most = max(most, work.sum(job => job.minutes) - slot.minutes_left(now))
  }

  most
}

// An empty plan is sound too, so this tests that the plan makes the use that it should of the slots
// that aren't over. It doesn't call the planner either. `begun` is the last plan's `work_begun`.
pub fn Plan.is_up_to_date(
  self,
  accepted: [Chain],
  coming: [Opening],
  begun: Set<(StepKey, Text)>,
  now: Moment,
) -> Bool {
  var slot_of = Map<Text, Opening>()
  for slot in coming { slot_of[slot.id] = slot }
  work_in = @work_by_slot(accepted)
  rooms = coming.map(slot => Room(slot, work_in.get(slot.id) else [], begun, now))
  for chain in accepted {
    own_slots = chain.steps.filter_map(job => slot_of.get(try @placement(job)?.slot_id))
    is_whole = own_slots.size == chain.steps.size
    for i, own in own_slots {
      job = chain.steps[i]
      if is_staying(job, own, begun, now) { continue }
      could_wait = rooms.any(room => {
        own.ends < room.slot.ends
          and job.minutes <= room.spare
          and room.slot.suits(job)
          and own_slots.get(i + 1)?.may_follow(job, room.slot) != false
      })

      is_chosen = @choices.get(job.key()) == :in_slot(own.id)
      if (could_wait and not is_chosen) or not is_whole { return false }
    }

    if not is_whole and would_fit(chain, own_slots, rooms) { return false }
  }

  true
}

fn is_staying(job: Job, slot: Opening, begun: Set<(StepKey, Text)>, now: Moment) -> Bool {
  slot.has_begun(now) and begun.has((job.key(), slot.id))
}

// A slot, with the minutes that it has to spare and the work that isn't bound to stay in it.
type Room { slot: Opening, spare: Int, movable: List<Job> }

fn Room.new(take slot: Opening, work: [Job], begun: Set<(StepKey, Text)>, now: Moment) -> Room {
  spare = slot.minutes_left(now) - work.sum(job => job.minutes)
  movable = work.filter(job => not is_staying(job, slot, begun, now))
  Room { slot, spare, movable }
}

// Whether the steps after those in `own_slots` would fit, but for requests that are due later.
fn would_fit(chain: Chain, own_slots: [Opening], rooms: [Room]) -> Bool {
  turn = (chain.first().deadline, chain.first().asked_at)
  var spare = rooms.map(room => {
    room.spare
      + room.movable.sum(it => if (it.deadline, it.asked_at) > turn { it.minutes } else { 0 })
  })

  var next: Int? = none
  for job in reverse chain.steps[own_slots.size..] {
    var found: Int? = none
    for at, room in rooms {
      if spare[at] < job.minutes or not room.slot.suits(job) { continue }
      if next is some(later) and not rooms[later].slot.may_follow(job, room.slot) { continue }
      if own_slots.last() is some(own)
          and not room.slot.may_follow(chain.steps[own_slots.size - 1], own) {
        continue
      }

      found = at
    }

    spare[found else return false] -= job.minutes
    next = found
  }

  true
}

fn Plan.work_by_slot(self, accepted: [Chain]) -> Map<Text, List<Job>> {
  var work_in = Map<Text, List<Job>>()
  for chain in accepted {
    for job in chain.steps {
      if @placement(job) is some(step) { work_in.get_or_insert(step.slot_id, []).push(job) }
    }
  }

  work_in
}
