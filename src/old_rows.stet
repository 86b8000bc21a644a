// Rows as releases saved them before requests had steps. Each is upgraded as it's read.
import server/store

pub data BookingV1 { slot_id: Text, ends: Moment }
pub data PlanV1 { bookings: Map<Text, BookingV1> = Map(), missed: List<Text> = [] }
pub PlanV1 is store.Row
