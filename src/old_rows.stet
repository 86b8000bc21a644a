// Rows as releases saved them before requests had steps. Each is upgraded as it's read.
import server/store
import ../share/place_and_length { Minutes, Place }
import ../share/step { Step }
import ./checklist { Checklist }
import ./request { Need, Reply, Request, Status }

pub data BookingV1 { slot_id: Text, ends: Moment }
pub data PlanV1 { bookings: Map<Text, BookingV1> = Map(), missed: List<Text> = [] }
pub PlanV1 is store.Row

// What a request was accepted with before it could have steps.
pub data Effort { place: Place, minutes: Minutes }

pub type StatusV1 = waiting | accepted(Effort) | declined(Reply) | done(Effort?) | withdrawn

// With no Effort, the answer was a no.
pub data EarlierAnswer { deadline: Moment, effort: Effort? }

pub data RequestV1 {
  need: Need,
  posted_at: Moment,
  changed_at: Moment,
  status: StatusV1 = :waiting,
  earlier: EarlierAnswer? = none,
  revised_at: Moment? = none,
}

pub RequestV1 is store.Row { posted_at as "asked_at" }

// Its place and length become one step with no wait, whose id is 0.
pub fn RequestV1.upgraded(take self) -> Request {
  (status, effort): (Status, Effort?) = match @status {
    :waiting => (:waiting, @earlier?.effort)
    :accepted(given) => (:accepted, given)
    :declined(reply) => (:declined(reply), none)
    :done(given) => (:done(was_accepted: given is not none), given)
    :withdrawn => (:withdrawn, none)
  }

  Request {
    need: @need,
    posted_at: @posted_at,
    changed_at: @changed_at,
    status,
    checklist: effort.map(it => Checklist {
      to_do: [Step { id: 0, place: it.place, minutes: it.minutes }],
    }),
    answered_for: @earlier?.deadline,
    revised_at: @revised_at,
  }
}
