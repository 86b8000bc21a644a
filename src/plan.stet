// A family's saved plan: which slot each accepted request is in. It has no words of anyone's.
import server/store
import ./request { Request }
import ./slot { Slot }

// A child is told when the slot ends, so that's copied here, and the slot stays private.
pub data Booking { slot_id: Text, ends: Moment }

// Both go by a request's id. One is `missed` if its slot went by and no other has room for it.
pub data Plan { bookings: Map<Text, Booking> = Map(), missed: List<Text> = [] }

// A plan is made again as soon as a slot with work in it ends.
pub data PlanIndexes { expires: store.Due }

pub PlanIndexes is store.Indexes<Text, Plan> {
  fn add_keys(edit self, _family_id: Text, plan: Plan) {
    @expires.add(plan.bookings.values().map(booking => booking.ends).min())
  }
}

pub type Standing = booked(Booking) | missed | left_out

// This doesn't rely on the plan's being made again on time.
pub fn Plan.standing(self, request_id: Str, now: Moment) -> Standing {
  match @bookings.get(request_id) {
    some(booking) => if now < booking.ends { :booked(booking) } else { :missed }
    none => if @missed.has(request_id) { :missed } else { :left_out }
  }
}

// Tests the plan against the saved rows themselves, and shares no code with the planner.
pub fn Plan.is_sound(self, request_of: fn(Str) -> Request?, slot_of: fn(Str) -> Slot?) -> Bool {
  var minutes_used = Map<Text, Int>()
  for id, booking in @bookings {
    request = request_of(id) else return false
    slot = slot_of(booking.slot_id) else return false
    :accepted(effort) = request.status else return false
    ends = slot.starts + 1m * slot.minutes
    used = (minutes_used.get(booking.slot_id) else 0) + effort.minutes
    minutes_used[booking.slot_id] = used
    if effort.place != slot.place or ends >= request.need.deadline { return false }
    if used > slot.minutes or booking.ends != ends { return false }
  }

  true
}
