// One free slot, and the work that's been put in it. The planner can only reach a slot through this
// type, so however it chooses, it can't break these claims.
import ../share/place_and_length { Minutes, Place }
import ./job { Job }

// All that the planner knows of a slot. It has nobody's words.
pub data Opening { id: Text, place: Place, minutes: Minutes, starts: Moment, ends: Moment }

// `under_way` has those of the jobs that were already here when the slot began.
pub type Agenda {
  pub readonly opening: Opening,
  pub readonly jobs: List<Job> = [],
  pub readonly under_way: List<Job> = [],
}
  // A step is placed only in a slot of the right kind that ends before its deadline.
  claim every job in @jobs { job.place == @opening.place and @opening.ends < job.deadline }
  // The wait after the last step is over before the deadline too.
  claim every job in @jobs {
    not job.is_last or job.deadline - @opening.ends > 1h * job.wait_hours
  }
  // The slot doesn't start until the waits after the ticked steps are over.
  claim every job in @jobs {
    if job.not_before is some(moment) { moment <= @opening.starts }
  }
  // A chosen step is in no slot but its own.
  claim every job in @jobs { job.chosen_slot is none or job.chosen_slot == @opening.id }
  // No slot is overfilled.
  claim @jobs.sum(job => job.minutes) <= @opening.minutes
  // Work that's under way is never taken out.
  claim every job in @under_way { @jobs.has(job) }

pub fn Agenda.new(take opening: Opening) -> Agenda { Agenda { opening } }

pub fn Opening.suits(self, job: Job) -> Bool {
  claim result == is_suitable(self, job)

  job.place == @place
    and job.deadline - @ends > (if job.is_last { job.wait() } else { 0s })
    and (job.not_before else @starts) <= @starts
    and (job.chosen_slot is none or job.chosen_slot == @id)
}

// Whether a later step may be in this slot, if `step` is in `its_slot`.
pub fn Opening.may_follow(self, step: Job, its_slot: Opening) -> Bool {
  if step.wait_hours == 0 { its_slot.ends <= @ends } else { @starts - its_slot.ends >= step.wait() }
}

pub fn Opening.has_begun(self, now: Moment) -> Bool { @starts <= now }

// Once a slot has begun, it only has the time that's still to come. The minute that the clock shows
// counts in full.
pub fn Opening.minutes_left(self, now: Moment) -> Int {
  claim 0 <= result <= @minutes
  claim if @ends <= now { result == 0 }

  // Each minute that's offered has some of it still to come, and no such minute is held back.
  claim result == 0 or (result - 1) * 60_000 < (@ends - now).ms()
  claim result == @minutes or (@ends - now).ms() <= result * 60_000

  if @ends <= now { 0 } else { (@ends - now).ms().ceil_div(60_000).clamp(0, @minutes) }
}

pub fn Agenda.minutes_used(self) -> Int { @jobs.sum(job => job.minutes) }

pub fn Agenda.minutes_spare(self, now: Moment) -> Int {
  max(0, @opening.minutes_left(now) - @minutes_used())
}

// By how much its work would run past its end, if none of that had been started.
pub fn Agenda.minutes_behind(self, now: Moment, with_more: Int = 0) -> Int {
  max(0, @minutes_used() + with_more - @opening.minutes_left(now))
}

pub fn Agenda.has_room_for(self, job: Job, now: Moment) -> Bool {
  // Nobody is promised a time that has already gone.
  claim if result { now < @opening.ends }

  // Nothing is turned away unless the slot is of the wrong kind, at the wrong time, too short or
  // not the chosen one, or the last minute of its work would only start once it had ended.
  spec minutes = @jobs.sum(other => other.minutes) + job.minutes
  claim result
    == (is_suitable(@opening, job)
      and minutes <= @opening.minutes
      and (minutes - 1) * 60_000 < (@opening.ends - now).ms())

  @opening.suits(job) and job.minutes <= @minutes_spare(now)
}

// Like `has_room_for`, but as if none of the slot had gone by.
pub fn Agenda.can_hold(self, job: Job) -> Bool {
  @opening.suits(job) and @minutes_used() + job.minutes <= @opening.minutes
}

pub fn Agenda.add(edit self, take job: Job) {
  proved require @can_hold(job)

  @jobs.push(job)
}

pub fn Agenda.add_under_way(edit self, job: Job) {
  proved require @can_hold(job)

  @jobs.push(job)
  @under_way.push(job)
}

pub fn Agenda.remove(edit self, at: Int) -> Job {
  require 0 <= at < @jobs.size
  proved require not @under_way.has(@jobs[at])

  @jobs.remove(at)
}

// ## For the claims

pub spec fn is_suitable(opening: Opening, job: Job) -> Bool {
  job.place == opening.place
    and opening.ends < job.deadline
    and (not job.is_last or job.deadline - opening.ends > 1h * job.wait_hours)
    and (job.chosen_slot is none or job.chosen_slot == opening.id)
    and if job.not_before is some(moment) { moment <= opening.starts }
}
