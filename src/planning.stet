// Keeps each family's saved plan up to date, as its rows change and as time passes.
import server/backend { Tx }
import server/jobs
import ./access
import ./agenda { Agenda, Job }
import ./plan { Booking, Plan }
import ./planner { Schedule }
import ./state { database, State }

pub fn saved_plan(db: State, family_id: Str) -> Plan { db.plans.get(family_id) else Plan {} }

// The saved plan, in the slots that aren't over. Any other accepted request is left out.
pub fn saved_schedule(db: State, family_id: Str, now: Moment) -> Schedule {
  plan = saved_plan(db, family_id)
  var agendas = access.openings(db, family_id, now).map(opening => Agenda(opening))
  var left_out = List<Job>()
  for job in access.jobs(db, family_id) {
    found = agendas.find_where(agenda => plan.bookings.get(job.id)?.slot_id == agenda.opening.id)
    if found is some(at) and agendas[at].can_hold(job) {
      agendas[at].add(job)
    } else {
      left_out.push(job)
    }
  }

  Schedule { agendas, left_out }
}

// What the planner makes of these jobs, in the family's slots.
pub fn schedule(db: State, family_id: Str, to_plan: [Job], now: Moment) -> Schedule {
  var booked = Map<Text, Text>()
  for id, booking in saved_plan(db, family_id).bookings { booked[id] = booking.slot_id }
  planner.plan(to_plan, access.openings(db, family_id, now), booked, now)
}

// Call this after any change to a family's slots or accepted requests.
pub fn replan(edit db: State, family_id: Str, now: Moment) {
  db.plans.put(family_id, new_plan(db, family_id, now))
}

pub fn new_plan(db: State, family_id: Str, now: Moment) -> Plan {
  Schedule { agendas, left_out } = schedule(db, family_id, access.jobs(db, family_id), now)
  var bookings = Map<Text, Booking>()
  for agenda in agendas {
    for job in agenda.jobs {
      bookings[job.id] = Booking { slot_id: agenda.opening.id, ends: agenda.opening.ends }
    }
  }

  last_plan = saved_plan(db, family_id)
  missed = left_out.map(job => copy job.id).filter(id => last_plan.standing(id, now) is :missed)
  Plan { bookings, missed }
}

// Runs until the server stops.
pub fn replan_as_slots_end() {
  jobs.when_due(database, db => db.plans.times(it => it.expires), replan_family)
}

fn replan_family(edit db: State, edit tx: Tx, family_id: Str) { replan(edit db, family_id, tx.now) }
