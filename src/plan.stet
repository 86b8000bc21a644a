// A family's saved plan: which slot each accepted request is in. It has no words of anyone's.
import server/store
import ./agenda { Opening }
import ./job { Job }
import ./request { Request }
import ./slot { Slot }

// A child is told when the slot ends, so that's copied here, and the slot stays private.
pub data Booking { slot_id: Text, ends: Moment }

// Both go by a request's id. One is `missed` if its slot went by and no other has room for it.
pub data Plan { bookings: Map<Text, Booking> = Map(), missed: List<Text> = [] }

// A plan is made again as soon as a slot with work in it ends.
pub data PlanIndexes { expires: store.Due }

pub PlanIndexes is store.Indexes<Text, Plan> {
  fn add_keys(edit self, _family_id: Text, plan: Plan) {
    @expires.add(plan.bookings.values().map(booking => booking.ends).min())
  }
}

pub type Standing = booked(Booking) | missed | left_out

// This doesn't rely on the plan's being made again on time.
pub fn Plan.standing(self, request_id: Str, now: Moment) -> Standing {
  match @bookings.get(request_id) {
    some(booking) => if now < booking.ends { :booked(booking) } else { :missed }
    none => if @missed.has(request_id) { :missed } else { :left_out }
  }
}

// A request that was ticked off in a slot that had begun, and the plan as it was just before.
// Reopening the request goes back to that slot's work in that plan.
pub data Tick { request_id: Text, plan: Plan }

pub fn Tick.is_slot_over(self, now: Moment) -> Bool {
  @plan.standing(@request_id, now) is not :booked(_)
}

// Tests the plan against the saved rows themselves, and shares no code with the planner.
pub fn Plan.is_sound(self, request_of: fn(Str) -> Request?, slot_of: fn(Str) -> Slot?) -> Bool {
  var minutes_used = Map<Text, Int>()
  for id, booking in @bookings {
    request = request_of(id) else return false
    slot = slot_of(booking.slot_id) else return false
    :accepted(effort) = request.status else return false
    ends = slot.starts + 1m * slot.minutes
    used = (minutes_used.get(booking.slot_id) else 0) + effort.minutes
    minutes_used[booking.slot_id] = used
    if effort.place != slot.place or ends >= request.need.deadline { return false }
    if used > slot.minutes or booking.ends != ends { return false }
  }

  true
}

// The requests that are booked into a slot that has begun, each with that slot's id.
pub fn Plan.work_begun(self, coming: [Opening], now: Moment) -> Set<(Text, Text)> {
  var begun = Set<(Text, Text)>()
  for slot in coming {
    if not slot.has_begun(now) { continue }
    for id, booking in @bookings {
      if booking.slot_id == slot.id { begun.add((id, slot.id)) }
    }
  }

  begun
}

// The most by which a slot's work exceeds the time that's left of it.
pub fn Plan.minutes_behind(self, accepted: [Job], coming: [Opening], now: Moment) -> Int {
  work_in = @work_by_slot(accepted)
  var most = 0
  for slot in coming {
    work = work_in.get(slot.id) else continue
    most = max(most, work.sum(job => job.minutes) - slot.minutes_left(now))
  }

  most
}

// An empty plan is sound too, so this tests that the plan makes the use that it should of the slots
// that aren't over. It doesn't call the planner either. `begun` is the last plan's `work_begun`.
pub fn Plan.is_up_to_date(
  self,
  accepted: [Job],
  coming: [Opening],
  begun: Set<(Text, Text)>,
  now: Moment,
) -> Bool {
  var slot_of = Map<Text, Opening>()
  for slot in coming { slot_of[slot.id] = slot }
  work_in = @work_by_slot(accepted)
  own_slots = accepted.map(job => slot_of.get(try @bookings.get(job.request_id)?.slot_id))
  var staying = Set<Text>()
  for i, job in accepted {
    if own_slots[i] is some(own) and own.has_begun(now) and begun.has((job.request_id, own.id)) {
      staying.add(job.request_id)
    }
  }

  for slot in coming {
    work = work_in.get(slot.id) else []
    minutes_left = slot.minutes_left(now)
    minutes_used = work.sum(other => other.minutes)
    for i, job in accepted {
      if not slot.suits(job) { continue }
      if own_slots[i] is some(own) {
        could_wait = own.ends < slot.ends and not staying.has(job.request_id)
        if could_wait and minutes_used + job.minutes <= minutes_left { return false }
      } else {
        minutes_ahead = work.sum(other => {
          is_later = (other.deadline, other.asked_at) > (job.deadline, job.asked_at)
          if is_later and not staying.has(other.request_id) { 0 } else { other.minutes }
        })

        if minutes_ahead + job.minutes <= minutes_left { return false }
      }
    }
  }

  true
}

fn Plan.work_by_slot(self, accepted: [Job]) -> Map<Text, List<Job>> {
  var work_in = Map<Text, List<Job>>()
  for job in accepted {
    if @bookings.get(job.request_id) is some(booking) {
      work_in.get_or_insert(booking.slot_id, []).push(job)
    }
  }

  work_in
}
