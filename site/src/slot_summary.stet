// A slot's time, name, kind and spare minutes, in two lines.
import time { Date, TimeOfDay }
import ../../src/slots { FreeTime }
import ./words

pub view SlotSummary(free_time: FreeTime, ends: TimeOfDay, minutes_spare: Int, today: Date) {
  <span class="slot-summary">
    <strong>
      "{words.capitalized(words.day(free_time.day, today))}, {words.span(free_time.time, ends)}"
    </strong>
    " "
    <small>
      if not free_time.label.is_blank() { "{free_time.label} · " }
      "{words.capitalized(free_time.place.label)} · {words.spare(minutes_spare)}"
    </small>
  </span>
}
