// The dialogs in which the parent adds a free slot, and changes or removes one.
import calls
import editing { Draft }
import time { Date }
import ../../share/step { Step }
import ../../src/slots { FreeTime, OwnSlot }
import ./form_dialog { FormButtons, FormDialog }
import ./layout { Field }
import ./place_and_length_fields { MinutesField, PlaceField }

// With `to_fit`, the slot starts out just right for a step that doesn't fit.
pub view NewSlotDialog(day: Date, to_fit: Step? = none, children: view(), on.close) {
  var draft = Draft<FreeTime>.blank().preset((edit slot) => {
    slot.day.set(day)
    if to_fit is some(step) {
      slot.place.set(step.place)
      slot.minutes.set(step.minutes)
    }
  })

  <FormDialog title="Add a free slot" on.close={on.close()}>
    <form
      edits={edit @draft}
      key={day}
      on.submit={
        _ = await Server.slots.add(form)
        on.close()
      }
    >
      children()
      <SlotFields slot={edit @draft}/>
      <FormButtons label="Add slot" on.cancel={on.close()}/>
    </form>
  </FormDialog>
}

pub view SlotDialog(own: OwnSlot, request_count: Int, on.close) {
  live decision = calls.deciding_on(own)
  var draft = Draft.of(own.free_time)

  <FormDialog title="Change this slot" on.close={on.close()}>
    <form
      edits={edit @draft}
      key={own.id}
      on.submit={
        await Server.slots.change(own.id, form)
        on.close()
      }
    >
      if request_count > 0 {
        <p class="alert">
          "It has {request_count.with_noun("request", "requests")} in it, which will be planned again."
        </p>
      }
      <SlotFields slot={edit @draft}/>
      <FormButtons label="Save" on.cancel={on.close()}>
        <button
          type="button"
          class="ghost end"
          on.click={await Server.slots.remove(@decision.seen)}
        >
          "Remove slot"
        </button>
      </FormButtons>
    </form>
  </FormDialog>
}

view SlotFields(edit slot: Draft<FreeTime>) {
  <div class="columns pair">
    <Field label="Day" type="date" value={edit @slot.day} required/>
    <Field label="From" type="time" value={edit @slot.time} required autofocus/>
  </div>
  <MinutesField minutes={edit @slot.minutes} usual={[15, 30, 45, 60, 90, 120]}/>
  <PlaceField legend="Where will you be?" place={edit @slot.place}/>
  <Field
    label="A name for it, which only you see"
    value={edit @slot.label}
    placeholder="Lunch break"
  />
}
