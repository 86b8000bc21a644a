// The parent's desk: what's waiting for an answer, what won't fit, and what's coming up.
import time { Date }
import server/backend { Now, User }
import ../share/step { Steps }
import ../share/when { When }
import ./access
import ./checklist
import ./obstacle { Snag }
import ./overview { Card, Overview, PlannedSlot }
import ./planning
import ./state { State }

// It `is_missed` if one of its steps had a slot, which went by.
pub data Misfit { card: Card, is_missed: Bool, snag: Snag? }

// `coming` has only the slots that have work in them.
pub data Desk {
  today: Date,
  has_children: Bool,
  has_slots: Bool,
  waiting: List<Card>,
  misfits: List<Misfit>,
  coming: List<PlannedSlot>,
}

export query get(user: User, db: State, now: Now) -> Desk {
  parent = access.parent(db, user)
  overview = Overview(db, parent, now)
  plan = planning.saved_plan(db, parent.id)
  misfits = overview.cards.filter_map(card => {
    rest = try overview.schedule.left_out.first_where(it => it.id() == card.asked.id)
    some(Misfit {
      card,
      is_missed: plan.standing(rest.id(), now) is :missed,
      snag: obstacle.find(rest, overview.schedule.agendas, overview.clock),
    })
  })

  slots = parent.slots_after(db, now).map(saved => overview.planned(saved))
  Desk {
    today: overview.clock.today(),
    has_children: not parent.children(db).is_empty(),
    has_slots: not slots.is_empty(),
    waiting: overview.cards.filter(card => card.asked.status is :waiting),
    misfits,
    coming: slots.filter(slot => not slot.steps.is_empty()),
  }
}

// `starts` has the start of each step's slot.
pub type Verdict = fits(starts: List<When>) | left_out(Snag)

// `pushed_out` has the titles of the requests that would no longer fit.
pub data Outlook { verdict: Verdict, pushed_out: List<Text> }

// What would happen if a request were accepted with these steps to do. It saves nothing.
export query outlook(user: User, db: State, now: Now, id: Text, to_do: Steps) -> Outlook {
  parent = access.parent(db, user)
  var request = parent.request(db, id).request
  request.status = :accepted
  request.checklist = checklist.with_steps(request.checklist, to_do)
  chain = request.as_chain(id) else never

  chains = access.chains(db, parent.id).filter(other => other.id() != id) + [chain]
  under_way = planning.work_under_way(db, parent.id, now)
  plan = planning.saved_plan(db, parent.id)
  trial = planning.schedule(db, parent.id, chains, plan.choices, under_way, now)
  pushed_out = trial.left_out.filter(
    other => other.id() != id and plan.standing(other.id(), now) is :booked(_)
  )
  clock = access.clock(db, parent.id, now)
  Outlook {
    verdict: match trial.left_out.first_where(rest => rest.id() == id) {
      some(rest) =>
        :left_out(obstacle.find(rest, trial.agendas, clock) else panic("it was left out"))
      none => :fits(trial.slots_of(id).map(slot => clock.local(slot.starts)))
    },
    pushed_out: pushed_out.map(other => Text(parent.request(db, other.id()).request.need.title)),
  }
}
