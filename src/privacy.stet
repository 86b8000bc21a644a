// Proves that what a child is sent doesn't depend on anything that's hidden from them. Each proof
// makes the same call on two sets of saved data, and compares the replies or the refusals. Nothing
// calls this code, so add each new query to it, and each new mutation that a child may use.
import calls { CallError, Edit, Seen }
import time { Date }
import server/backend { Now, User }
import ../share/step { Steps }
import ./access { Filed }
import ./account
import ./asking { OwnWish, Wish }
import ./choosing
import ./desk
import ./family
import ./history
import ./my_requests
import ./plan { Plan }
import ./planning
import ./private { inside }
import ./request { Key, Request }
import ./state { State }
import ./week

// The user is a child, and the two agree on that child and their parent, on the child's own
// requests apart from their steps, and on when to expect each of those. They may differ in any
// other way: in the steps, waits and ticks, siblings' requests, the notes, the slots, the choices,
// the rest of the plan, and other families.
spec fn look_alike(user: User, db: State, other: State, now: Moment) -> Bool {
  some(:child(child)) = db.people.row(user.id)?.role else return false
  child.parent_id != user.id
    and identical(db.people.row(user.id), other.people.row(user.id))
    and identical(db.people.row(child.parent_id), other.people.row(child.parent_id))
    and have_same_own_requests(user, db, other)
    and every id: Text {
      if db.requests.row((child.parent_id, id))?.owner == user.id {
        (plan, other_plan) = (db.plans.row(child.parent_id), other.plans.row(child.parent_id))
        ready_at(plan, id) == ready_at(other_plan, id)
          and has_gone_by(plan, id, now) == has_gone_by(other_plan, id, now)
      }
    }
}

spec fn ready_at(plan: Plan?, id: Text) -> Moment? { plan?.bookings.get(id)?.ready }

spec fn has_gone_by(plan: Plan?, id: Text, now: Moment) -> Bool {
  match plan?.bookings.get(id) {
    some(booking) => booking.steps.any(step => step.ends <= now)
    none => plan?.missed.has(id) == true
  }
}

spec fn have_same_own_requests(user: User, db: State, other: State) -> Bool {
  every key: Key {
    match (db.requests.row(key), other.requests.row(key)) {
      (some(row), some(other_row)) if row.owner == user.id =>
        other_row.owner == user.id and differ_only_in_steps(inside(row), inside(other_row))
      (row, other_row) => row?.owner != user.id and other_row?.owner != user.id
    }
  }
}

spec fn differ_only_in_steps(request: Request, other: Request) -> Bool {
  identical(request, Request { ..other, checklist: request.checklist })
}

type Outcome<T, E> = replied(T) | refused(E)

fn outcome<T, E>(call: fn() -> T fails E) -> Outcome<T, E> {
  :replied(call() catch refusal { return :refused(refusal) })
}

fn is_same_in<T, E>(db: State, other: State, call: fn(State) -> T fails E) -> ProofOnly<Bool> {
  (first, second) = (outcome(() => call(db)), outcome(() => call(other)))
  proof_only(identical(first, second))
}

pub fn own_list_hides_the_rest(user: User, db: State, other: State, now: Now) -> ProofOnly<Bool>
    fails nothing {
  proved require look_alike(user, db, other, now)
  claim result

  // The child has the same requests in both, in the same order, with the same standings.
  keys = db.requests.all_with_key(it => it.child, user.id).keys()
  other_keys = other.requests.all_with_key(it => it.child, user.id).keys()
  proof same_members_sorted(keys, other_keys, (a, b) => a < b)
  if outcome(() => access.asker(db, user)) is :replied(asker) {
    own = outcome<List<Filed>, CallError>(() => asker.requests(db))
    other_own = outcome<List<Filed>, CallError>(() => asker.requests(other))
    prove identical(own, other_own)
    if own is :replied(filed) {
      (plan, other_plan) =
        (planning.saved_plan(db, asker.family_id), planning.saved_plan(other, asker.family_id))
      prove every one in filed {
        plan.standing(one.id, now) == other_plan.standing(one.id, now)
      }

      (a, b) = (
        my_requests.with_standings(filed, plan, now),
        my_requests.with_standings(filed, other_plan, now),
      )
      prove identical(a, b)
    }
  }

  is_same_in(db, other, state => my_requests.list(user, state, now))
}

pub type Query =
  | me
  | desk
  | outlook(Text, Steps)
  | sooner_slots(Text, Int)
  | week(Date?)
  | history
  | children
  | time_zone

pub fn other_queries_hide_the_rest(
  user: User,
  db: State,
  other: State,
  now: Now,
  query: Query,
) -> ProofOnly<Bool> fails nothing {
  proved require look_alike(user, db, other, now)
  claim result

  match query {
    :me => is_same_in(db, other, state => account.me(user, state))
    :desk => is_same_in(db, other, state => desk.get(user, state, now))
    :outlook(id, to_do) => is_same_in(db, other, state => desk.outlook(user, state, now, id, to_do))
    :sooner_slots(id, step_id) =>
      is_same_in(db, other, state => choosing.sooner_slots(user, state, now, id, step_id))
    :week(day) => is_same_in(db, other, state => week.get(user, state, now, day))
    :history => is_same_in(db, other, state => history.get(user, state, now))
    :children => is_same_in(db, other, state => family.children(user, state))
    :time_zone => is_same_in(db, other, state => family.time_zone(user, state))
  }
}

pub fn revising_hides_the_rest(
  user: User,
  edit db: State,
  edit other: State,
  now: Now,
  id: Text,
  change: Edit<Wish>,
) -> ProofOnly<Bool> fails nothing {
  proved require look_alike(user, db, other, now)
  claim result

  first = outcome(() => asking.revise(user, edit db, now, id, change))
  second = outcome(() => asking.revise(user, edit other, now, id, change))
  proof_only(identical(first, second) and have_same_own_requests(user, db, other))
}

pub fn withdrawing_hides_the_rest(
  user: User,
  edit db: State,
  edit other: State,
  now: Now,
  seen: Seen<OwnWish>,
) -> ProofOnly<Bool> fails nothing {
  proved require look_alike(user, db, other, now)
  claim result

  // The child is handed the same request in both, since it comes without its steps.
  if outcome(() => access.asker(db, user)) is :replied(asker) {
    own = outcome<Request, CallError>(() => asker.request(db, seen.value.id))
    other_own = outcome<Request, CallError>(() => asker.request(other, seen.value.id))
    prove identical(own, other_own)
  }

  first = outcome(() => asking.withdraw(user, edit db, now, seen))
  second = outcome(() => asking.withdraw(user, edit other, now, seen))
  prove identical(first, second)
  prove have_same_own_requests(user, db, other)
  proof_only(identical(first, second) and have_same_own_requests(user, db, other))
}

// A new request's id is random, so this only compares the refusals.
pub fn posting_hides_the_rest(
  user: User,
  edit db: State,
  edit other: State,
  now: Now,
  wish: Wish,
) -> ProofOnly<Bool> fails nothing {
  proved require look_alike(user, db, other, now)
  claim result

  first = outcome(() => { _ = asking.post(user, edit db, now, wish) })
  second = outcome(() => { _ = asking.post(user, edit other, now, wish) })
  proof_only(identical(first, second))
}
