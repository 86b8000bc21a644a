// What a child is shown: their own requests, and how each is getting on.
import time { Date }
import server/backend { Now, User }
import ../share/when { When }
import ./access { Filed }
import ./asking { Wish }
import ./family_clock { FamilyClock }
import ./plan { Plan }
import ./planning
import ./state { State }

// A request is `expected` by the end of its slot. That's all that a child is told about the slot.
pub type Progress =
  | waiting
  | sent_back
  | expected(When)
  | no_time_yet
  | missed
  | declined(Text)
  | done
  | withdrawn

pub data MyRequest { key id: Text, wish: Wish, progress: Progress, is_past_due: Bool }

// `current` is in order of deadline, and `earlier` has the latest first.
pub data MyRequests {
  parent_name: Text,
  today: Date,
  current: List<MyRequest>,
  earlier: List<MyRequest>,
}

const earlier_shown = 10

export query list(user: User, db: State, now: Now) -> MyRequests {
  asker = access.asker(db, user)
  clock = access.clock(db, asker.family_id, now)
  plan = planning.saved_plan(db, asker.family_id)
  all = asker.requests(db).sorted_by(filed => (filed.request.need.deadline, filed.request.asked_at))
  var earlier = all.filter(filed => not is_current(filed, now))
  earlier.sort_by(filed => now - filed.request.changed_at)
  earlier.truncate(earlier_shown)
  MyRequests {
    parent_name: asker.parent_name(db),
    today: clock.today(),
    current: all.filter(filed => is_current(filed, now)).map(filed => shown(filed, plan, clock)),
    earlier: earlier.map(filed => shown(filed, plan, clock)),
  }
}

// A request that's done or declined stays in view until its deadline, so that the child notices.
fn is_current(filed: Filed, now: Moment) -> Bool {
  request = filed.request
  request.is_open() or (request.status is not :withdrawn and now < request.need.deadline)
}

fn shown(filed: Filed, plan: Plan, clock: FamilyClock) -> MyRequest {
  request = filed.request
  MyRequest {
    id: filed.id,
    wish: asking.wish_of(request.need, clock),
    is_past_due: request.need.deadline <= clock.now,
    progress: match request.status {
      :waiting => if request.earlier is none { :waiting } else { :sent_back }
      :accepted(_) => match plan.standing(filed.id, clock.now) {
        :booked(booking) => :expected(clock.local(booking.ends))
        :missed => :missed
        :left_out => :no_time_yet
      }
      :declined(reply) => :declined(reply)
      :done(_) => :done
      :withdrawn => :withdrawn
    },
  }
}
