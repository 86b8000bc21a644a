// The store's checks of a saved plan, which the rules in state.stet and its parts call. They work
// out turns, waits and room for themselves, and don't call the planner, so that one slip can't
// change both.
part of plan

// Whether the plan keeps to the kinds, deadlines, lengths, order and waits in the saved rows.
pub fn Plan.is_sound(self, request_of: fn(Str) -> Request?, slot_of: fn(Str) -> Slot?) -> Bool {
  var minutes_used = Map<Text, Int>()
  for id, booking in @bookings {
    request = request_of(id) else return false
    (:accepted, some(checklist)) = (request.status, request.checklist) else return false
    if booking.steps.size > checklist.to_do.size { return false }
    var not_before = checklist.ticked
      .filter(it => it.step.wait_hours > 0)
      .map(it => it.at.round_down(1m) + 1h * it.step.wait_hours)
    var last_start: Moment? = none, ready: Moment? = none
    for i, placed in booking.steps {
      step = checklist.to_do[i]
      slot = slot_of(placed.slot_id) else return false
      ends = slot.starts + 1m * slot.minutes
      used = (minutes_used.get(placed.slot_id) else 0) + step.minutes
      minutes_used[placed.slot_id] = used
      if placed.step_id != step.id or placed.ends != ends { return false }
      if step.place != slot.place or ends >= request.need.deadline or used > slot.minutes {
        return false
      }

      if last_start is some(earlier) and slot.starts < earlier { return false }
      if not_before.any(moment => slot.starts < moment) { return false }

      last_start = slot.starts
      if step.wait_hours > 0 { not_before.push(ends + 1h * step.wait_hours) }
      if i == checklist.to_do.size - 1 { ready = ends + 1h * step.wait_hours }
    }

    if booking.ready != ready { return false }
    if ready is some(moment) and moment >= request.need.deadline { return false }
  }

  true
}

// Each choice or mark is for an unticked step of an accepted request, and each chosen step is in
// its slot.
pub fn Plan.has_true_choices(self, accepted: [Chain]) -> Bool {
  var found = 0
  for chain in accepted {
    for job in chain.steps {
      choice = @choices.get(job.key()) else continue
      if choice is :in_slot(id) and @placement(job)?.slot_id != id { return false }
      found += 1
    }
  }

  found == @choices.size
}

// Whether no choice or mark has been made or cleared for these requests since the `last` plan. A
// choice may have turned into a mark.
pub fn Plan.has_choices_of(self, last: Plan, accepted: [Chain]) -> Bool {
  accepted.all(chain => chain.steps.all(job => {
    (was, now) = (last.choices.get(job.key()), @choices.get(job.key()))
    now == was or (was is some(:in_slot(_)) and now is some(:moved))
  }))
}

// Whether each request that had a time in the `last` plan still has one, up to the turn of the
// first that has gained one.
pub fn Plan.keeps_places_of(self, last: Plan, accepted: [Chain], now: Moment) -> Bool {
  for chain in accepted.sorted_by(it => (it.first().deadline, it.first().asked_at, it.id())) {
    has_place = @standing(chain.id(), now) is :booked(_)
    if has_place != (last.standing(chain.id(), now) is :booked(_)) { return has_place }
  }

  true
}

// The steps that are under way in a slot that has begun, each with that slot's id.
pub fn Plan.work_begun(self, coming: [Opening], now: Moment) -> Set<(StepKey, Text)> {
  var begun = Set<(StepKey, Text)>()
  for slot in coming {
    if not slot.has_begun(now) { continue }
    for id, booking in @bookings {
      if booking.has_slipped(now) { continue }
      for step in booking.steps {
        if step.slot_id == slot.id { begun.add(((id, step.step_id), slot.id)) }
      }
    }
  }

  begun
}

// The most by which a slot's work exceeds the time that's left of it.
pub fn Plan.minutes_behind(self, accepted: [Chain], coming: [Opening], now: Moment) -> Int {
  work_in = @work_by_slot(accepted)
  var most = 0
  for slot in coming {
    work = work_in.get(slot.id) else continue
    most = max(most, work.sum(job => job.minutes) - slot.minutes_left(now))
  }

  most
}

// An empty plan is sound too, so this tests that the plan makes the use that it should of the slots
// that aren't over. `begun` is the last plan's `work_begun`.
pub fn Plan.is_up_to_date(
  self,
  accepted: [Chain],
  coming: [Opening],
  begun: Set<(StepKey, Text)>,
  now: Moment,
) -> Bool {
  var slot_of = Map<Text, Opening>()
  for slot in coming { slot_of[slot.id] = slot }
  work_in = @work_by_slot(accepted)
  rooms = coming.map(slot => Room(slot, work_in.get(slot.id) else [], begun, now))
  for chain in accepted {
    own_slots = chain.steps.filter_map(job => slot_of.get(try @placement(job)?.slot_id))
    is_whole = own_slots.size == chain.steps.size
    for i, own in own_slots {
      job = chain.steps[i]
      if is_staying(job, own, begun, now) { continue }
      could_wait = rooms.any(room => {
        own.ends < room.slot.ends
          and job.minutes <= room.spare
          and room.slot.suits(job)
          and own_slots.get(i + 1)?.may_follow(job, room.slot) != false
      })

      is_chosen = @choices.get(job.key()) == :in_slot(own.id)
      if (could_wait and not is_chosen) or not is_whole { return false }
    }

    if not is_whole and would_fit(chain, own_slots, rooms) { return false }
  }

  true
}

fn is_staying(job: Job, slot: Opening, begun: Set<(StepKey, Text)>, now: Moment) -> Bool {
  slot.has_begun(now) and begun.has((job.key(), slot.id))
}

// A slot, with the minutes that it has to spare and the work that isn't bound to stay in it.
type Room { slot: Opening, spare: Int, movable: List<Job> }

fn Room.new(take slot: Opening, work: [Job], begun: Set<(StepKey, Text)>, now: Moment) -> Room {
  spare = slot.minutes_left(now) - work.sum(job => job.minutes)
  movable = work.filter(job => not is_staying(job, slot, begun, now))
  Room { slot, spare, movable }
}

// Whether the steps after those in `own_slots` would fit, but for requests that are due later.
fn would_fit(chain: Chain, own_slots: [Opening], rooms: [Room]) -> Bool {
  turn = (chain.first().deadline, chain.first().asked_at)
  var spare = rooms.map(room => {
    room.spare
      + room.movable.sum(it => if (it.deadline, it.asked_at) > turn { it.minutes } else { 0 })
  })

  var next: Int? = none
  for job in reverse chain.steps[own_slots.size..] {
    var found: Int? = none
    for at, room in rooms {
      if spare[at] < job.minutes or not room.slot.suits(job) { continue }
      if next is some(later) and not rooms[later].slot.may_follow(job, room.slot) { continue }
      if own_slots.last() is some(own)
          and not room.slot.may_follow(chain.steps[own_slots.size - 1], own) {
        continue
      }

      found = at
    }

    spare[found else return false] -= job.minutes
    next = found
  }

  true
}

fn Plan.work_by_slot(self, accepted: [Chain]) -> Map<Text, List<Job>> {
  var work_in = Map<Text, List<Job>>()
  for chain in accepted {
    for job in chain.steps {
      if @placement(job) is some(step) { work_in.get_or_insert(step.slot_id, []).push(job) }
    }
  }

  work_in
}
