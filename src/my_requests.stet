// What a child is shown: their own requests, and how each is getting on.
import time { Date }
import server/backend { Now, User }
import ../share/when { When }
import ./access { Filed }
import ./asking { Wish }
import ./family_clock { FamilyClock }
import ./plan { Plan, Standing }
import ./planning
import ./request { Request }
import ./state { State }

// A request is `expected` when it will be ready. That's all that a child is told about its slots.
pub type Progress =
  | waiting
  | sent_back
  | expected(When)
  | no_time_yet
  | missed
  | declined(Text)
  | done
  | withdrawn

pub data MyRequest { key id: Text, wish: Wish, progress: Progress, is_past_due: Bool }

// `current` is in order of deadline, and `earlier` has the latest first.
pub data MyRequests {
  parent_name: Text,
  today: Date,
  current: List<MyRequest>,
  earlier: List<MyRequest>,
}

const earlier_shown = 10

export query list(user: User, db: State, now: Now) -> MyRequests {
  asker = access.asker(db, user)
  own = with_standings(asker.requests(db), planning.saved_plan(db, asker.family_id), now)
  listed(own, asker.parent_name(db), access.clock(db, asker.family_id, now))
}

// One of the child's requests, with all that they may know of the plan.
pub data Own { id: Text, request: Request, standing: Standing }

pub fn with_standings(own: [Filed], plan: Plan, now: Moment) -> List<Own> {
  own.map(filed => Own {
    id: filed.id,
    request: filed.request,
    standing: plan.standing(filed.id, now),
  })
}

// This isn't given the saved data, so it has nothing else to sort, count or show.
fn listed(own: [Own], parent_name: Str, clock: FamilyClock) -> MyRequests {
  now = clock.now
  all = own.sorted_by(it => (it.request.need.deadline, it.request.asked_at()))
  var earlier = all.filter(it => not is_current(it.request, now))
  earlier.sort_by(it => now - it.request.changed_at)
  earlier.truncate(earlier_shown)
  MyRequests {
    parent_name,
    today: clock.today(),
    current: all.filter(it => is_current(it.request, now)).map(it => shown(it, clock)),
    earlier: earlier.map(it => shown(it, clock)),
  }
}

// A request that's done or declined stays in view until its deadline, so that the child notices.
fn is_current(request: Request, now: Moment) -> Bool {
  request.is_open() or (request.status is not :withdrawn and now < request.need.deadline)
}

fn shown(own: Own, clock: FamilyClock) -> MyRequest {
  request = own.request
  MyRequest {
    id: own.id,
    wish: asking.wish_of(request.need, clock),
    is_past_due: request.need.deadline <= clock.now,
    progress: match request.status {
      :waiting => if request.answered_for is none { :waiting } else { :sent_back }
      :accepted => match own.standing {
        :booked(ready) => :expected(clock.local(ready))
        :missed => :missed
        :left_out => :no_time_yet
      }
      :declined(reply) => :declined(reply)
      :done(_) => :done
      :withdrawn => :withdrawn
    },
  }
}
