// A time as the family's calendar and kitchen clock show it. The server saves Moments, and converts
// them in the family's time zone, so the page never depends on a device's.
import time { Date, TimeOfDay }

pub data When { day: Date, time: TimeOfDay }

pub When is Ordered
