import ./plan { Booking, Placement, Plan }

const noon = Moment.epoch() + 12h

test "a plan from before steps has each request as its first step" {
  bookings = Map.of(["glue"], id => (Text(id), BookingV1 { slot_id: "lunch", ends: noon }))
  plan = Plan.upgrade(PlanV1 { bookings, missed: ["tape"] })
  expect plan.bookings.get("glue")
    == Booking { steps: [Placement { step_id: 0, slot_id: "lunch", ends: noon }], ready: noon }
  expect plan.missed.get("tape") == [0] and plan.bookings.size == 1 and plan.missed.size == 1
}

test "a request from before steps has its place and length as one step with no wait" {
  effort = Effort { place: :shops, minutes: 20 }
  (was, earlier, status, has_step): (StatusV1, EarlierAnswer?, Status, Bool) = each(
    (:waiting, none, :waiting, false),
    (:waiting, EarlierAnswer { deadline: noon, effort }, :waiting, true),
    (:waiting, EarlierAnswer { deadline: noon, effort: none }, :waiting, false),
    (:accepted(effort), none, :accepted, true),
    (:declined("No."), none, :declined("No."), false),
    (:done(effort), none, :done(true), true),
    (:done(none), none, :done(false), false),
    (:withdrawn, none, :withdrawn, false),
  )

  need = Need { title: "Glue", details: "Two sticks", deadline: noon + 24h }
  (posted_at, revised_at, changed_at) = (noon - 3h, noon - 2h, noon - 1h)
  saved = RequestV1 { need, posted_at, changed_at, status: was, earlier, revised_at }
  one_step = Checklist { to_do: [Step { id: 0, place: :shops, minutes: 20 }] }
  expect Request.upgrade(saved) == Request {
    need,
    posted_at,
    changed_at,
    status,
    checklist: if has_step { one_step } else { none },
    answered_for: if earlier is none { none } else { noon },
    revised_at,
  }
}
