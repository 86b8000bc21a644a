// A family's open requests and its plan, as the parent's screens show them.
import time { TimeOfDay }
import ../share/when { When }
import ./access { Filed, Parent, SavedSlot }
import ./choice { Mark }
import ./deciding { Asked }
import ./family_clock { FamilyClock }
import ./planner { Schedule }
import ./planning
import ./request { Note }
import ./slots { OwnSlot }
import ./state { State }

// If the child has changed the request since it was answered, `answered_for` is its deadline then.
// `marks` has an item for each unticked step.
pub data Card {
  asked: Asked,
  child: Text,
  color: Int,
  is_past_due: Bool,
  answered_for: When?,
  note: Note,
  marks: List<Mark?>,
}

pub type Phase = coming | under_way | over

// `position` is the step's place in its card's `to_do`.
pub data PlannedStep { card: Card, position: Int }

pub data PlannedSlot {
  own: OwnSlot,
  ends: TimeOfDay,
  phase: Phase,
  steps: List<PlannedStep>,
  minutes_spare: Int,
}

pub type Overview {
  pub readonly clock: FamilyClock,
  pub readonly cards: List<Card>,  // in order of deadline
  pub readonly schedule: Schedule,
}

pub fn Overview.new(db: State, parent: Parent, now: Moment) -> Overview {
  clock = access.clock(db, parent.id, now)
  open = parent.open_requests(db)
    .sorted_by(filed => (filed.request.need.deadline, filed.request.asked_at()))
  schedule = planning.saved_schedule(db, parent.id, now)
  choices = planning.saved_plan(db, parent.id).choices
  cards = open.map(filed => {
    to_do = filed.request.checklist?.to_do else []
    marks = to_do.map(step => choice.mark(choices, (filed.id, step.id), schedule.agendas))
    card_of(db, parent, filed, marks, clock)
  })

  Overview { clock, cards, schedule }
}

fn card_of(
  db: State,
  parent: Parent,
  filed: Filed,
  take marks: List<Mark?>,
  clock: FamilyClock,
) -> Card {
  child = parent.child(db, filed.child_id)
  Card {
    asked: deciding.asked(filed, clock),
    note: parent.note(db, filed.id),
    marks,
    child: child.name,
    color: child.account.color,
    is_past_due: filed.request.need.deadline <= clock.now,
    answered_for: filed.request.answered_for.map(deadline => clock.local(deadline)),
  }
}

pub fn Overview.planned(self, saved: SavedSlot) -> PlannedSlot {
  now = @clock.now
  var planned = PlannedSlot {
    own: OwnSlot { id: saved.id, free_time: slots.free_time_of(saved.slot, @clock) },
    ends: @clock.local(saved.slot.ends()).time,
    phase: :over,
    steps: [],
    minutes_spare: 0,
  }

  if @schedule.agendas.first_where(it => it.opening.id == saved.id) is some(agenda) {
    planned.phase = if agenda.opening.has_begun(now) { :under_way } else { :coming }
    for card in @cards {
      positions =
        agenda.jobs.filter(job => job.request_id == card.asked.id).map(job => job.position)
      for position in positions.sorted() { planned.steps.push(PlannedStep { card, position }) }
    }

    planned.minutes_spare = agenda.minutes_spare(now)
  }

  planned
}
