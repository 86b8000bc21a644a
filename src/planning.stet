// Keeps each family's saved plan up to date, as its rows change and as time passes.
import server/backend { Tx }
import server/jobs
import ./access
import ./agenda { Agenda }
import ./choice { Choices }
import ./job { Chain, Job, StepKey }
import ./plan { Booking, Placement, Plan, planner_version }
import ./planner { Schedule, UnderWay }
import ./state { database, State }

pub fn saved_plan(db: State, family_id: Str) -> Plan { db.plans.get(family_id) else Plan {} }

// The saved plan, in the slots that aren't over. Any other unticked step is left out.
pub fn saved_schedule(db: State, family_id: Str, now: Moment) -> Schedule {
  schedule_of(saved_plan(db, family_id), db, family_id, now)
}

fn schedule_of(plan: Plan, db: State, family_id: Str, now: Moment) -> Schedule {
  var agendas = access.openings(db, family_id, now).map(opening => Agenda(opening))
  var left_out = List<Chain>()
  for chain in access.chains(db, family_id) {
    var placed = 0
    for job in chain.steps {
      slot_id = plan.placement(job)?.slot_id else break
      at = agendas.find_where(agenda => agenda.opening.id == slot_id) else break
      if not agendas[at].can_hold(job) { break }
      if agendas[at].opening.has_begun(now) {
        agendas[at].add_under_way(job)
      } else {
        agendas[at].add(job)
      }

      placed += 1
    }

    if placed < chain.steps.size { left_out.push(Chain { steps: chain.steps[placed..] }) }
  }

  Schedule { agendas, left_out }
}

// Call this before a change. Afterward, a slot that was moved to the present would seem to have
// begun with its work in it, and a request that was made longer would seem always to have been.
pub fn work_under_way(db: State, family_id: Str, now: Moment) -> UnderWay {
  under_way_in(saved_plan(db, family_id), db, family_id, now)
}

// What would be under way if this were the family's plan.
pub fn under_way_in(plan: Plan, db: State, family_id: Str, now: Moment) -> UnderWay {
  var under_way = UnderWay {}
  for agenda in schedule_of(plan, db, family_id, now).agendas {
    if not agenda.opening.has_begun(now) { continue }
    for job in agenda.jobs { under_way.booked[job.key()] = agenda.opening.id }
    under_way.minutes_behind = max(under_way.minutes_behind, agenda.minutes_behind(now))
  }

  under_way
}

// What the planner makes of these requests and choices, in the family's slots.
pub fn schedule(
  db: State,
  family_id: Str,
  to_plan: List<Chain>,
  choices: Choices,
  under_way: UnderWay,
  now: Moment,
) -> Schedule {
  chains = with_chosen_and_last_slots(to_plan, choices, saved_plan(db, family_id))
  planner.plan(chains, access.openings(db, family_id, now), under_way, now)
}

fn with_chosen_and_last_slots(chains: [Chain], choices: Choices, last_plan: Plan) -> List<Chain> {
  chains.map(chain => Chain {
    steps: chain.steps.map(job => Job {
      ..job,
      chosen_slot: choice.chosen_slot(choices, job.key()),
      last_slot: last_plan.placement(job)?.slot_id,
    }),
  })
}

// Call this after any change to a family's slots or accepted requests.
pub fn replan(edit db: State, family_id: Str, under_way: UnderWay, now: Moment) {
  claim identical(db, State { ..old db, plans: db.plans })
  claim db.plans.differs_only_at((old db).plans, family_id)
  claim db.plans.row(family_id) is some(plan)
    and identical(
      plan,
      new_plan(old db, family_id, saved_plan(old db, family_id).choices, under_way, now),
    )

  replan_with(edit db, family_id, saved_plan(db, family_id).choices, under_way, now)
}

// Call this to make or clear a choice.
pub fn replan_with(
  edit db: State,
  family_id: Str,
  choices: Choices,
  under_way: UnderWay,
  now: Moment,
) {
  claim identical(db, State { ..old db, plans: db.plans })
  claim db.plans.differs_only_at((old db).plans, family_id)
  claim db.plans.row(family_id) is some(plan)
    and identical(plan, new_plan(old db, family_id, choices, under_way, now))

  db.plans.put(family_id, new_plan(db, family_id, choices, under_way, now))
}

pub fn new_plan(
  db: State,
  family_id: Str,
  choices: Choices,
  under_way: UnderWay,
  now: Moment,
) -> Plan {
  // Planning makes no choice of its own, and leaves a mark for any that it drops. It only forgets
  // those of steps that are no longer to be done.
  claim every step: StepKey {
    if choices.has(step) and choice.is_among(step, access.chains(db, family_id)) {
      result.choices.get(step) == choices.get(step) or result.choices.get(step) is some(:moved)
    } else {
      not result.choices.has(step)
    }
  }

  accepted = access.chains(db, family_id)
  planned = schedule(db, family_id, accepted, choices, under_way, now)
  Plan {
    bookings: bookings_in(planned.agendas, accepted),
    missed: still_missed(planned.left_out, saved_plan(db, family_id), now),
    choices: choice.settled(choices, accepted, planned.agendas),
    made_by: planner_version,
  }
}

fn bookings_in(agendas: [Agenda], accepted: [Chain]) -> Map<Text, Booking> {
  // A request is only given a time if each of its unticked steps has a slot.
  claim every id, booking in result {
    booking.ready is none
      or any chain in accepted { chain.id() == id and booking.steps.size == chain.steps.size }
  }

  var slot_of = Map<StepKey, Int>()
  for at, agenda in agendas {
    for job in agenda.jobs { slot_of[job.key()] = at }
  }

  var bookings = Map<Text, Booking>()
  for chain in accepted {
    booking = booking_of(chain, agendas, slot_of)
    if not booking.steps.is_empty() { bookings[chain.id()] = booking }
  }

  bookings
}

fn booking_of(chain: Chain, agendas: [Agenda], slot_of: Map<StepKey, Int>) -> Booking {
  claim (result.ready is none) == (result.steps.size != chain.steps.size)

  var steps = List<Placement>()
  for job in chain.steps {
    at = slot_of.get(job.key()) else return Booking { steps, ready: none }
    slot = agendas[at].opening
    steps.push(Placement { step_id: job.step_id, slot_id: slot.id, ends: slot.ends })
  }

  last = chain.steps.size - 1
  ready = steps[last].ends + chain.steps[last].wait()
  Booking { steps, ready }
}

fn still_missed(left_out: [Chain], last_plan: Plan, now: Moment) -> Map<Text, List<Int>> {
  var missed = Map<Text, List<Int>>()
  for rest in left_out {
    steps = rest.steps.filter(job => last_plan.has_missed(job, now))
    if not steps.is_empty() { missed[rest.id()] = steps.map(job => job.step_id) }
  }

  missed
}

// Runs until the server stops.
pub fn replan_as_slots_end() {
  jobs.when_due(database, db => db.plans.times(it => it.expires), replan_family)
}

fn replan_family(edit db: State, edit tx: Tx, family_id: Str) {
  under_way = work_under_way(db, family_id, tx.now)
  replan(edit db, family_id, under_way, tx.now)
}
