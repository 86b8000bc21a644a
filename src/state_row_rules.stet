// The rules about people, requests, notes and slots: who may change one, and how.
part of state

fn check_people(before: State, after: State, edit tx: saved_state.Tx) {
  only_own_family = after.people.all_changes(before.people, (id, was, now) => {
    (was?.family_id(id) else tx.user_id) == tx.user_id
      and (now?.family_id(id) else tx.user_id) == tx.user_id
  })

  kept_family = tx.keeps_rule("only the parent changes who is in a family", only_own_family)
  proved require kept_family
}

fn check_requests(before: State, after: State, edit tx: saved_state.Tx) {
  in_own_role = after.requests.all_changes(before.requests, ((family_id, _), was, now) => {
    (some(stored), some(request)) = (now, request_in(now)) else return tx.user_id == family_id
    if tx.user_id == family_id {
      was?.owner == stored.owner and request_in(was)?.need == request.need
    } else {
      stored.owner == tx.user_id
        and (was?.owner else tx.user_id) == tx.user_id
        and after.people.get(tx.user_id)?.family_id(tx.user_id) == family_id
        and request.status is :waiting | :withdrawn
    }
  })

  kept_roles =
    tx.keeps_rule("a child writes their own requests, and their parent decides them", in_own_role)
  proved require kept_roles

  goes_with_its_child = after.requests.all_changes(before.requests, (_, was, now) => {
    (some(deleted), none) = (was, now) else return true
    before.people.has(deleted.owner) and not after.people.has(deleted.owner)
  })

  kept_requests =
    tx.keeps_rule("a request is deleted only when its own child is removed", goes_with_its_child)
  proved require kept_requests

  is_sent_back = after.requests.all_changes(before.requests, (_, was, now) => {
    (some(earlier), some(request)) = (request_in(was), request_in(now)) else return true
    earlier.need == request.need or request.status is :waiting
  })

  kept_sending_back =
    tx.keeps_rule("a request whose deadline or words change is sent back", is_sent_back)
  proved require kept_sending_back

  stays_closed = after.requests.all_changes(before.requests, ((family_id, _), was, now) => {
    (some(earlier), some(request)) = (request_in(was), request_in(now)) else return true
    is_parent = tx.user_id == family_id
    match earlier.status {
      :withdrawn => false
      :done(_) => is_parent and request.status is not :withdrawn
      else => not is_parent or request.status is not :withdrawn
    }
  })

  kept_closed = tx.keeps_rule(
    "only its child withdraws a request, and only the parent reopens one that's done",
    stays_closed,
  )
  proved require kept_closed
}

fn check_steps(before: State, after: State, edit tx: saved_state.Tx) {
  keeps_its_steps = after.requests.all_changes(before.requests, ((family_id, _), was, now) => {
    request = request_in(now) else return true
    tx.user_id == family_id or request.checklist == request_in(was)?.checklist
  })

  kept_steps = tx.keeps_rule("only the parent changes a request's steps", keeps_its_steps)
  proved require kept_steps

  keeps_its_ticks = after.requests.all_changes(before.requests, (_, was, now) => {
    request = request_in(now) else return true
    match (request_in(was)?.checklist, request.checklist) {
      (some(earlier), some(list)) => list.ticked == earlier.ticked
        or (list.is_one_tick_past(earlier) and list.ticked.last()?.at == tx.now)
        or earlier.is_one_tick_past(list)
      (some(_), none) => request.status is :declined(_)
      (none, some(list)) => list.ticked.is_empty()
      (none, none) => true
    }
  })

  kept_ticks = tx.keeps_rule(
    "steps are ticked in order, and a ticked step stays until it's unticked or declined",
    keeps_its_ticks,
  )
  proved require kept_ticks
}

fn check_turns(before: State, after: State, edit tx: saved_state.Tx) {
  // Ties go to whoever asked first.
  has_its_turn = after.requests.all_changes(before.requests, (_, was, now) => {
    request = request_in(now) else return true
    request.asked_at() == match request_in(was) {
      some(earlier) if earlier.need == request.need => earlier.asked_at()
      else => tx.now
    }
  })

  kept_turn = tx.keeps_rule(
    "a request's turn dates from when its child posted or last changed it",
    has_its_turn,
  )
  proved require kept_turn
}

fn check_limits(before: State, after: State, edit tx: saved_state.Tx) {
  // The limit on posting counts by this.
  keeps_its_date = after.requests.all_changes(before.requests, (_, was, now) => {
    request = request_in(now) else return true
    request.posted_at == (request_in(was)?.posted_at else tx.now)
  })

  kept_date = tx.keeps_rule("a request keeps the time at which it was posted", keeps_its_date)
  proved require kept_date

  // The limits are for each child, so that reaching one says nothing about a sibling.
  within_daily_limit = after.requests.all_changes(before.requests, (_, was, now) => {
    (none, some(stored)) = (was, now) else return true
    own = after.requests.all_by(it => it.posted).under(stored.owner)
    own.after((stored.owner, tx.now - 24h)).limit(101).count() <= 100
  })

  tx.guard_rule(
    "a child posts at most 100 requests in any 24 hours",
    within_daily_limit,
    message: "You can post 100 requests in any 24 hours. Try again later.",
  )

  within_limit = after.requests.all_changes(before.requests, ((family_id, _), _, now) => {
    stored = now else return true
    after.requests.count_by(it => it.open, (family_id, stored.owner)) <= 25
  })

  tx.guard_rule(
    "a child has at most 25 open requests",
    within_limit,
    message: "A child can have 25 requests open. One has to be done, declined or withdrawn first.",
  )
}

fn check_notes(before: State, after: State, edit tx: saved_state.Tx) {
  only_own_notes = after.notes.all_changes(before.notes, ((family_id, _), _, now) => {
    family_id == tx.user_id and (now?.owner else family_id) == family_id
  })

  kept_notes = tx.keeps_rule("only the parent changes their notes", only_own_notes)
  proved require kept_notes
}

fn check_slots(before: State, after: State, edit tx: saved_state.Tx) {
  only_own_slots = after.slots.all_changes(before.slots, ((family_id, _), _, now) => {
    family_id == tx.user_id and (now?.owner else family_id) == family_id
  })

  kept_slots = tx.keeps_rule("only the parent changes their slots", only_own_slots)
  proved require kept_slots

  // This isn't an invariant, since an earlier release let a slot overlap one that was over.
  no_overlap =
    after.slots.all_changes(before.slots, (key, _, _) => slot.has_own_time(after.slots, key))
  kept_apart = tx.keeps_rule("a slot doesn't overlap another", no_overlap)
  proved require kept_apart
}
