// Fills the parent's slots. Requests take turns, earliest deadline first, and each works back from
// its deadline to the last slot that has room.
part planner_terms

import ../share/effort { Place }
import ./agenda { Agenda, Job, Opening }
import ./packing

// There's an agenda for each opening, in the same order, which should be that of time.
pub data Schedule { agendas: List<Agenda>, left_out: List<Job> }

// The work that was in a slot that had begun, just before the change that's being planned for.
// `booked` gives each request's slot, by their ids. Some of that work may be half done, so there
// can be more of it than there's time left, by `minutes_behind`.
pub data UnderWay { booked: Map<Text, Text> = Map(), minutes_behind: Size = 0 }

// `tries` limits each search for a better arrangement.
pub fn plan(
  jobs: [Job],
  openings: [Opening],
  under_way: UnderWay,
  now: Moment,
  tries: Int = packing.max_tries,
) -> Schedule {
  spec booked = under_way.booked
  claim is_for(result.agendas, openings)

  // No request is lost, made up or placed twice.
  claim every job: Job {
    times_placed(result.agendas, job) + times_in(result.left_out, job) == times_in(jobs, job)
  }

  // A request is only left out if no slot has room for it.
  claim every job in result.left_out { fits_nowhere(result.agendas, job, now) }

  // Nor would one have room for it if every request that's due later were taken out, apart from
  // work that's under way. In a tie, that's every request that was asked for later.
  claim every job in result.left_out {
    every agenda in result.agendas { not is_passed_over(job, agenda, booked, now) }
  }

  // No later slot has room for a request that's been placed, unless it's under way.
  claim every agenda in result.agendas {
    every job in agenda.jobs {
      is_under_way(job, agenda.opening, booked, now)
        or fits_no_later(result.agendas, job, agenda.opening, now)
    }
  }

  // Work stays in a slot that has begun, unless a change has left the slot unable to hold it.
  claim if have_own_ids(openings) {
    every agenda in result.agendas { has_its_work(agenda, jobs, under_way, now) }
  }

  // Apart from that work, a slot is only given what there's still time for.
  claim every agenda in result.agendas { keeps_to_time_left(agenda, booked, now) }

  // No change leaves a slot further behind than it was.
  claim every agenda in result.agendas { is_no_further_behind(agenda, under_way, now) }

  var agendas = openings.map(opening => Agenda(opening))
  in_turn = jobs.sorted_by(job => (job.deadline, job.asked_at, job.id[..]))
  to_place = keep_work_under_way(edit agendas, in_turn, under_way, now)
  left_out = place_in_turn(edit agendas, to_place, tries, now)
  Schedule { agendas, left_out }
}

// The parent may be at the shops already, so what's in a slot stays there once it has begun.
// Returns the other jobs.
fn keep_work_under_way(
  edit agendas: List<Agenda>,
  jobs: [Job],
  under_way: UnderWay,
  now: Moment,
) -> List<Job> {
  proved require every agenda in agendas { agenda.jobs.is_empty() and agenda.under_way.is_empty() }
  spec openings = (old agendas).map(agenda => agenda.opening)
  claim is_for(agendas, openings)
  claim every job: Job {
    times_placed(agendas, job) + times_in(result, job)
      == times_placed(old agendas, job) + times_in(jobs, job)
  }

  claim if have_own_ids(openings) {
    every agenda in agendas { has_its_work(agenda, jobs, under_way, now) }
  }

  claim if is_in_turn(jobs) { is_in_turn(result) }
  claim every agenda in agendas { is_no_further_behind(agenda, under_way, now) }
  claim every agenda in agendas {
    agenda.under_way == agenda.jobs
      and every job in agenda.jobs { is_under_way(job, agenda.opening, under_way.booked, now) }
  }

  var others = List<Job>()
  for done, job in jobs {
    invariant every one: Job {
      times_placed(agendas, one) + times_in(others, one)
        == times_placed(old agendas, one) + times_in(jobs[..done], one)
    }

    invariant every agenda in agendas {
      agenda.minutes_used()
        <= minutes_under_way(jobs[..done], agenda.opening, under_way.booked, now)
    }

    invariant if have_own_ids(openings) {
      every agenda in agendas { has_its_work(agenda, jobs[..done], under_way, now) }
    }

    found = agendas.find_where(agenda => {
      opening = agenda.opening
      under_way.booked.get(job.id) == opening.id and opening.starts <= now < opening.ends
    })

    if found is some(at)
        and agendas[at].can_hold(job)
        and agendas[at].minutes_behind(now, with_more: job.minutes) <= under_way.minutes_behind {
      agendas[at].add_under_way(job)
    } else {
      others.push(job)
    }
  }

  others
}

// Returns the jobs that don't fit.
fn place_in_turn(edit agendas: List<Agenda>, jobs: [Job], tries: Int, now: Moment) -> List<Job> {
  proved require is_in_turn(jobs)
  proved require every agenda in agendas { agenda.under_way == agenda.jobs }
  claim builds_on(agendas, old agendas, now)
  claim every job: Job {
    times_placed(agendas, job) + times_in(result, job)
      == times_placed(old agendas, job) + times_in(jobs, job)
  }

  claim every job in result { has_had_its_chance(agendas, job, now) }
  claim is_as_late_as_can_be(agendas, now)

  var left_out = List<Job>()
  for done, job in jobs {
    invariant every one: Job {
      times_placed(agendas, one) + times_in(left_out, one)
        == times_placed(old agendas, one) + times_in(jobs[..done], one)
    }

    invariant every i in done..jobs.size {
      are_all_ahead_of(agendas, jobs[i]) and every one in left_out { is_ahead_of(one, jobs[i]) }
    }

    if last_with_room(agendas, job, now) is some(at) {
      agendas[at].add(job)
    } else if not squeeze_in(edit agendas, edit left_out, job, tries, now) {
      left_out.push(job)
    }
  }

  left_out
}

// Places a job by moving others, and returns whether it did. If the search gave up on an earlier
// job, the moves could hand later ones a slot that would have held it. Then none of them is made.
fn squeeze_in(
  edit agendas: List<Agenda>,
  edit left_out: List<Job>,
  job: Job,
  tries: Int,
  now: Moment,
) -> Bool {
  proved require are_all_ahead_of(agendas, job)
    and every other in left_out { is_ahead_of(other, job) }
  claim builds_on(agendas, old agendas, now)
  claim every one: Job {
    times_placed(agendas, one) + times_in(left_out, one)
      == times_placed(old agendas, one)
        + times_in(old left_out, one)
        + if result and one == job { 1 } else { 0 }
  }

  claim result or (identical(agendas, old agendas) and identical(left_out, old left_out))
  claim are_all_ahead_of(agendas, job) and every other in left_out { is_ahead_of(other, job) }
  claim if result {
    is_as_late_as_can_be(agendas, now)
      and every other in left_out { has_had_its_chance(agendas, other, now) }
  }

  (cleared, at) =
    make_room(agendas, job, now) else repack(agendas, job, tries, now) else return false
  var trial = cleared
  trial[at].add(job)
  still_out = use_gaps(edit trial, left_out, now)
  if still_out.any(other => trial.any(agenda => passes_over(agenda, other, now))) { return false }
  agendas = trial
  left_out = still_out
  true
}

// Whether the slot would have room for this job, were it not for those whose turns come later.
fn passes_over(agenda: Agenda, job: Job, now: Moment) -> Bool {
  claim result == has_time_for(agenda.opening, job, minutes_ahead_of(job, agenda), now)

  minutes_ahead = agenda.jobs.sum(other => {
    is_later = (other.deadline, other.asked_at) > (job.deadline, job.asked_at)
    if is_later and not agenda.under_way.has(other) { 0 } else { other.minutes }
  })

  agenda.opening.suits(job) and minutes_ahead + job.minutes <= agenda.opening.minutes_left(now)
}

// Making room for one job can leave gaps. They go first to the jobs that were turned away, and then
// to any job that's earlier than it need be. Returns those that still don't fit.
fn use_gaps(edit agendas: List<Agenda>, turned_away: [Job], now: Moment) -> List<Job> {
  claim builds_on(agendas, old agendas, now)
  claim every job: Job {
    times_placed(agendas, job) + times_in(result, job)
      == times_placed(old agendas, job) + times_in(turned_away, job)
  }

  claim every job in result { fits_nowhere(agendas, job, now) }
  claim every last: Job {
    if are_all_ahead_of(old agendas, last) and every job in turned_away { is_ahead_of(job, last) } {
      are_all_ahead_of(agendas, last) and every job in result { is_ahead_of(job, last) }
    }
  }

  claim is_as_late_as_can_be(agendas, now)

  var left_out = fill_gaps(edit agendas, turned_away, now)
  while move_one_later(edit agendas, now) { left_out = fill_gaps(edit agendas, left_out, now) }
  left_out
}

// Returns the jobs that still don't fit.
fn fill_gaps(edit agendas: List<Agenda>, jobs: [Job], now: Moment) -> List<Job> {
  claim builds_on(agendas, old agendas, now)
  claim every job: Job {
    times_placed(agendas, job) + times_in(result, job)
      == times_placed(old agendas, job) + times_in(jobs, job)
  }

  claim every job in result { fits_nowhere(agendas, job, now) }
  claim every last: Job {
    if are_all_ahead_of(old agendas, last) and every job in jobs { is_ahead_of(job, last) } {
      are_all_ahead_of(agendas, last) and every job in result { is_ahead_of(job, last) }
    }
  }

  var left_out = List<Job>()
  for job in jobs {
    if last_with_room(agendas, job, now) is some(at) {
      agendas[at].add(job)
    } else {
      left_out.push(job)
    }
  }

  left_out
}

// Returns false if there's no job to move.
fn move_one_later(edit agendas: List<Agenda>, now: Moment) -> Bool {
  claim is_rearranged(agendas, old agendas, now)
  claim result or (identical(agendas, old agendas) and is_as_late_as_can_be(agendas, now))

  for from in reverse 0..agendas.size {
    for i in 0..agendas[from].jobs.size {
      job = agendas[from].jobs[i]
      if agendas[from].under_way.has(job) { continue }
      to = last_with_room(agendas, job, now) else continue
      if agendas[to].opening.ends <= agendas[from].opening.ends { continue }
      move(edit agendas, from, i, to, now)
      return true
    }
  }

  false
}

// This passes over the slot at `except`.
fn last_with_room(agendas: [Agenda], job: Job, now: Moment, except: Int? = none) -> Int? {
  claim if result is some(at) {
    0 <= at < agendas.size and at != except and agendas[at].has_room_for(job, now)
  }

  claim every i in 0..agendas.size {
    if i != except and agendas[i].has_room_for(job, now) {
      result is some(at) and agendas[i].opening.ends <= agendas[at].opening.ends
    }
  }

  var last: Int? = none
  for i, agenda in agendas {
    if i == except or not agenda.has_room_for(job, now) { continue }
    if last is some(at) and agenda.opening.ends < agendas[at].opening.ends { continue }
    last = i
  }

  last
}

// A short job may have taken the only slot that a long one fits in. So before giving up, this tries
// to clear a slot by moving its jobs to others. It returns them all, and which it cleared.
fn make_room(agendas: List<Agenda>, job: Job, now: Moment) -> (List<Agenda>, Int)? {
  claim if result is some((cleared, at)) {
    is_rearranged(cleared, agendas, now)
      and 0 <= at < cleared.size
      and cleared[at].has_room_for(job, now)
  }

  for at in reverse 0..agendas.size {
    opening = agendas[at].opening
    if not opening.suits(job) or opening.has_begun(now) or opening.minutes < job.minutes {
      continue
    }

    var trial = copy agendas
    move_jobs_out(edit trial, at, job, now)
    if trial[at].has_room_for(job, now) { return (trial, at) }
  }

  none
}

// Like `make_room`, but it takes out every job of that kind that may move, and searches for a way
// to put them back that leaves room for this one.
fn repack(agendas: List<Agenda>, job: Job, tries: Int, now: Moment) -> (List<Agenda>, Int)? {
  claim if result is some((cleared, at)) {
    is_rearranged(cleared, agendas, now)
      and 0 <= at < cleared.size
      and cleared[at].has_room_for(job, now)
  }

  // No job that could move is due later than this one, so none could go in any other slot.
  spare =
    agendas.sum(agenda => if agenda.opening.suits(job) { agenda.minutes_spare(now) } else { 0 })
  if spare < job.minutes { return none }

  var trial = copy agendas
  loose = take_out(edit trial, job.place)
  places = packing.find(loose + [job], trial, tries, now) else return none
  for i, other in loose {
    invariant builds_on(trial, agendas, now)
    invariant every one: Job {
      times_placed(trial, one) + times_in(loose, one)
        == times_placed(agendas, one) + times_in(loose[..i], one)
    }

    invariant every last: Job {
      if are_all_ahead_of(agendas, last) { are_all_ahead_of(trial, last) }
    }

    if not trial[places[i]].has_room_for(other, now) { panic("the search leaves room for each") }
    trial[places[i]].add(other)
  }

  at = places[loose.size]
  if not trial[at].has_room_for(job, now) { panic("the search leaves room for each") }
  (trial, at)
}

// Empties the slots of one kind, apart from work that's under way, and returns what was in them.
fn take_out(edit agendas: List<Agenda>, place: Place) -> List<Job> {
  claim every now: Moment { builds_on(agendas, old agendas, now) }
  claim every job: Job {
    times_placed(agendas, job) + times_in(result, job) == times_placed(old agendas, job)
  }

  claim every last: Job {
    if are_all_ahead_of(old agendas, last) {
      are_all_ahead_of(agendas, last) and every job in result { is_ahead_of(job, last) }
    }
  }

  var loose = List<Job>()
  for from in 0..agendas.size {
    if agendas[from].opening.place != place { continue }
    for i in reverse 0..agendas[from].jobs.size {
      if agendas[from].under_way.has(agendas[from].jobs[i]) { continue }
      loose.push(agendas[from].remove(i))
    }
  }

  loose
}

// Moves what it can out of one slot, and stops as soon as there's room in it for `newcomer`.
fn move_jobs_out(edit agendas: List<Agenda>, from: Int, newcomer: Job, now: Moment) {
  require 0 <= from < agendas.size
  claim is_rearranged(agendas, old agendas, now)

  for i in reverse 0..agendas[from].jobs.size {
    if agendas[from].has_room_for(newcomer, now) { return }
    if agendas[from].under_way.has(agendas[from].jobs[i]) { continue }
    to = last_with_room(agendas, agendas[from].jobs[i], now, except: from) else continue
    move(edit agendas, from, i, to, now)
  }
}

fn move(edit agendas: List<Agenda>, from: Int, i: Int, to: Int, now: Moment) {
  require 0 <= from < agendas.size and 0 <= to < agendas.size and 0 <= i < agendas[from].jobs.size
  proved require from != to and agendas[to].has_room_for(agendas[from].jobs[i], now)
  proved require not agendas[from].under_way.has(agendas[from].jobs[i])
  claim is_rearranged(agendas, old agendas, now)

  moved = agendas[from].remove(i)
  agendas[to].add(moved)
}
