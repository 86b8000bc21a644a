// Keeps each family's saved plan up to date, as its rows change and as time passes.
import server/backend { Tx }
import server/jobs
import ./access
import ./agenda { Agenda }
import ./job { Chain, Job }
import ./plan { Booking, Plan, Tick }
import ./planner { Schedule, UnderWay }
import ./state { database, State }

pub fn saved_plan(db: State, family_id: Str) -> Plan { db.plans.get(family_id) else Plan {} }

// The saved plan, in the slots that aren't over. Any other accepted request is left out.
pub fn saved_schedule(db: State, family_id: Str, now: Moment) -> Schedule {
  schedule_of(saved_plan(db, family_id), db, family_id, now)
}

fn schedule_of(plan: Plan, db: State, family_id: Str, now: Moment) -> Schedule {
  var agendas = access.openings(db, family_id, now).map(opening => Agenda(opening))
  var left_out = List<Chain>()
  for job in access.jobs(db, family_id) {
    found =
      agendas.find_where(agenda => plan.bookings.get(job.request_id)?.slot_id == agenda.opening.id)
    if found is some(at) and agendas[at].can_hold(job) {
      agendas[at].add(job)
    } else {
      left_out.push(Chain { steps: [job] })
    }
  }

  Schedule { agendas, left_out }
}

// Call this before a change. Afterward, a slot that was moved to the present would seem to have
// begun with its work in it, and a request that was made longer would seem always to have been.
pub fn work_under_way(db: State, family_id: Str, now: Moment) -> UnderWay {
  under_way_in(saved_plan(db, family_id), db, family_id, now)
}

// What would be under way if this were the family's plan.
pub fn under_way_in(plan: Plan, db: State, family_id: Str, now: Moment) -> UnderWay {
  var under_way = UnderWay {}
  for agenda in schedule_of(plan, db, family_id, now).agendas {
    if not agenda.opening.has_begun(now) { continue }
    for job in agenda.jobs { under_way.booked[job.key()] = agenda.opening.id }
    under_way.minutes_behind = max(under_way.minutes_behind, agenda.minutes_behind(now))
  }

  under_way
}

// Call this before a request is ticked off. It's none unless the request is under way.
pub fn tick_for(db: State, family_id: Str, request_id: Str, now: Moment) -> Tick? {
  if not work_under_way(db, family_id, now).booked.has((request_id, 0)) { return none }
  Tick { request_id, plan: saved_plan(db, family_id) }
}

// What the planner makes of these jobs, in the family's slots.
pub fn schedule(
  db: State,
  family_id: Str,
  to_plan: [Job],
  under_way: UnderWay,
  now: Moment,
) -> Schedule {
  chains = to_plan.map(job => Chain { steps: [job] })
  planner.plan(chains, access.openings(db, family_id, now), under_way, now)
}

// Call this after any change to a family's slots or accepted requests.
pub fn replan(edit db: State, family_id: Str, under_way: UnderWay, now: Moment) {
  db.plans.put(family_id, new_plan(db, family_id, under_way, now))
}

pub fn new_plan(db: State, family_id: Str, under_way: UnderWay, now: Moment) -> Plan {
  accepted = access.jobs(db, family_id)
  Schedule { agendas, left_out } = schedule(db, family_id, accepted, under_way, now)
  var bookings = Map<Text, Booking>()
  for agenda in agendas {
    for job in agenda.jobs {
      bookings[job.request_id] = Booking { slot_id: agenda.opening.id, ends: agenda.opening.ends }
    }
  }

  last_plan = saved_plan(db, family_id)
  missed =
    left_out.map(rest => Text(rest.id())).filter(id => last_plan.standing(id, now) is :missed)
  Plan { bookings, missed }
}

// Runs until the server stops.
pub fn replan_as_slots_end() {
  jobs.when_due(database, db => db.plans.times(it => it.expires), replan_family)
}

fn replan_family(edit db: State, edit tx: Tx, family_id: Str) {
  under_way = work_under_way(db, family_id, tx.now)
  replan(edit db, family_id, under_way, tx.now)
}
