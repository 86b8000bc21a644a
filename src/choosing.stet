// The parent chooses an earlier slot for a step, or leaves it to the app again.
import calls { Seen }
import time { TimeOfDay }
import server/backend { Now, User }
import ./access
import ./agenda { Agenda, Opening, is_suitable }
import ./deciding { Asked }
import ./job { Job, StepKey }
import ./planning
import ./slots { OwnSlot }
import ./state { State }
import ./window { Window, keeps_order }

pub data SoonerSlot { own: OwnSlot, ends: TimeOfDay, minutes_spare: Int }

// The slots that may be chosen for a step, in order.
export query sooner_slots(
  user: User,
  db: State,
  now: Now,
  id: Text,
  step_id: Int,
) -> List<SoonerSlot> {
  parent = access.parent(db, user)
  _ = parent.request(db, id)
  clock = access.clock(db, parent.id, now)
  sooner(planning.saved_schedule(db, parent.id, now).agendas, (id, step_id), now).map(agenda => {
    slot = parent.slot(db, agenda.opening.id)
    SoonerSlot {
      own: OwnSlot { id: agenda.opening.id, free_time: slots.free_time_of(slot, clock) },
      ends: clock.local(slot.ends()).time,
      minutes_spare: agenda.minutes_spare(now),
    }
  })
}

// There are none for a step that has no slot.
fn sooner(agendas: [Agenda], step: StepKey, now: Moment) -> List<Agenda> {
  for own in agendas {
    if own.jobs.first_where(job => job.key() == step) is some(job) {
      return earlier_with_room(agendas, job, own.opening, now)
    }
  }

  []
}

fn earlier_with_room(agendas: [Agenda], job: Job, own: Opening, now: Moment) -> List<Agenda> {
  claim every agenda in result { agendas.has(agenda) }
  claim every agenda in agendas {
    slot = agenda.opening
    result.has(agenda)
      == (now < slot.starts < own.starts
        and is_suitable(slot, job)
        and agenda.jobs.sum(other => other.minutes) + job.minutes <= slot.minutes_left(now)
        and keeps_order(agendas, job, slot))
  }

  // A step that's under way can't be moved.
  claim if own.starts <= now { result.is_empty() }

  window = Window(agendas, job)
  agendas.filter(agenda => {
    now < agenda.opening.starts < own.starts
      and agenda.has_room_for(job, now)
      and window.allows(agenda.opening)
  })
}

export mutation choose(
  user: User,
  edit db: State,
  now: Now,
  seen: Seen<Asked>,
  step_id: Int,
  slot: Seen<OwnSlot>,
) {
  (parent, id) = (access.parent(db, user), seen.value.id)
  seen.check_unchanged(deciding.asked(parent.request(db, id), access.clock(db, parent.id, now)))
  listed = sooner_slots(user, db, now, id, step_id).first_where(it => it.own.id == slot.value.id)
    else fail calls.invalid("That slot can't take this step any more.")
  slot.check_unchanged(listed.own)

  var choices = planning.saved_plan(db, parent.id).choices
  if choices.get((id, step_id)) == :in_slot(listed.own.id) { panic("its own slot isn't listed") }
  choices[(id, step_id)] = :in_slot(listed.own.id)
  planning.replan_with(
    edit db,
    parent.id,
    choices,
    planning.work_under_way(db, parent.id, now),
    now,
  )

  // The plan is made afresh, and in a very busy week the planner's search can give up.
  if planning.saved_plan(db, parent.id).choices.get((id, step_id)) != :in_slot(listed.own.id) {
    fail calls.invalid("We couldn't plan the other steps around that slot. Try another.")
  }
}

// Clears a step's choice or its mark. With no `step_id`, it clears all of the request's.
export mutation leave_to_app(user: User, edit db: State, now: Now, id: Text, step_id: Int?) {
  parent = access.parent(db, user)
  _ = parent.request(db, id)
  var choices = planning.saved_plan(db, parent.id).choices
  if not choices.any((step, _) => step == (id, step_id else step.1)) { return }
  choices.retain((step, _) => step != (id, step_id else step.1))
  planning.replan_with(
    edit db,
    parent.id,
    choices,
    planning.work_under_way(db, parent.id, now),
    now,
  )
}
