// The requests that are closed, for the parent to look back on or reopen.
import fields
import time { Date }
import server/backend { Now, User }
import ./access
import ./state { State }

pub type Outcome = done | declined | withdrawn

pub data Closed {
  id: Text,
  title: Text,
  child: Text,
  color: Int,
  due: Date,
  closed: Date,
  outcome: Outcome,
  reply: Text,
  note: Text,
}

pub Closed is fields.Fields

// `total` also counts those that are too old to be listed.
pub data History { latest: List<Closed>, total: Int }

const max_listed = 500

export query get(user: User, db: State, now: Now) -> History {
  parent = access.parent(db, user)
  clock = access.clock(db, parent.id, now)
  closed = parent.closed_requests(db).sorted_by(filed => now - filed.request.changed_at)
  latest = closed[..min(closed.size, max_listed)].map(filed => {
    (request, child) = (filed.request, parent.child(db, filed.child_id))
    Closed {
      id: filed.id,
      title: request.need.title,
      child: child.name,
      color: child.account.color,
      due: clock.local(request.need.deadline).day,
      closed: clock.local(request.changed_at).day,
      outcome: match request.status {
        :done(_) => :done
        :declined(_) => :declined
        :withdrawn => :withdrawn
        :waiting | :accepted => panic("it's closed")
      },
      reply: if request.status is :declined(reply) { reply } else { "" },
      note: parent.note(db, filed.id),
    }
  })

  History { latest, total: closed.size }
}
