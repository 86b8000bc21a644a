import ./plan { Booking, Placement, Plan }

const noon = Moment.epoch() + 12h

test "a plan from before steps has each request as its first step" {
  bookings = Map.of(["glue"], id => (Text(id), BookingV1 { slot_id: "lunch", ends: noon }))
  plan = Plan.upgrade(PlanV1 { bookings, missed: ["tape"] })
  expect plan.bookings.get("glue")
    == Booking { steps: [Placement { step_id: 0, slot_id: "lunch", ends: noon }], ready: noon }
  expect plan.missed.get("tape") == [0] and plan.bookings.size == 1 and plan.missed.size == 1
}
