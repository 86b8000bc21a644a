// The dialog in which the parent chooses an earlier slot for a step.
import calls { Seen }
import time { Date }
import ../../src/choosing { SoonerSlot }
import ../../src/overview { Card }
import ../../src/slots { OwnSlot }
import ./form_dialog { ListDialog }
import ./numbering
import ./place_and_length_fields { PlaceIcon }
import ./request_card { Byline }
import ./slot_summary { SlotSummary }
import ./words

pub view SoonerDialog(card: Card, step_id: Int, today: Date, on.close) {
  live decision = calls.deciding_on(card.asked)
  live found = Server.choosing.sooner_slots(card.asked.id, step_id)

  // The step may be removed on another device.
  live which = match numbering.with_id(step_id, card.asked) {
    some(numbered) if numbered.count > 1 => words.step(numbered)
    else => "it"
  }

  <ListDialog title={card.asked.wish.title} on.close={on.close()}>
    <form on.submit={on.close()}>
      <Byline card={card} today={today}/>
      if @found is some(slots) {
        if slots.is_empty() {
          <p class="empty">"There's no earlier slot that {@which} can go in."</p>
        } else {
          <p>"Choose an earlier slot for {@which}."</p>
          <ul class="cards sooner">
            for slot in slots key slot.own.id {
              <SlotButton
                slot={slot}
                today={today}
                on.choose={
                  await Server.choosing.choose(@decision.seen, step_id, value)
                  on.close()
                }
              />
            }
          </ul>
        }
      }
      <footer><button class="ghost">"Close"</button></footer>
    </form>
  </ListDialog>
}

view SlotButton(slot: SoonerSlot, today: Date, on.choose: Seen<OwnSlot>) {
  live decision = calls.deciding_on(slot.own)
  live free_time = slot.own.free_time

  <li class="place-{@free_time.place.name}">
    <button type="button" class="plain" on.click={await on.choose(@decision.seen)}>
      <PlaceIcon place={@free_time.place}/>
      <SlotSummary
        free_time={@free_time}
        ends={slot.ends}
        minutes_spare={slot.minutes_spare}
        today={today}
      />
    </button>
  </li>
}
