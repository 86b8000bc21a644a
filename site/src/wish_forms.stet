// The forms in which a child asks for something, and changes what they asked for.
import editing { Draft }
import time { Date, TimeOfDay }
import widgets/toasts
import ../../src/asking { Wish }
import ../../src/my_requests { MyRequest }
import ./chip { Chip }
import ./form_dialog { FormButtons, FormDialog }
import ./layout { Field }
import ./words

table PartOfDay | label: Str      | hour: time.Hour | minute: time.MinuteOrSecond {
  before_school | "Before school" | 7               | 30
  after_school  | "After school"  | 16              | 0
  bedtime       | "Bedtime"       | 20              | 30
}

fn PartOfDay.time(self) -> TimeOfDay {
  TimeOfDay { hour: @hour, minute: @minute, second: 0, ms: 0 }
}

const ideas: List<asking.Title> = ["Poster board", "A signed form", "A washed uniform"]

pub view NewWishForm(parent_name: Str, today: Date) {
  var draft =
    Draft<Wish>.blank().preset((edit wish) => wish.time.set(PartOfDay.before_school.time()))

  <form
    class="sticky-note"
    aria-label="Ask for something"
    edits={edit @draft}
    key={1}
    on.submit={
      _ = await Server.asking.post(form)
      form.reset()
      toasts.show("Sent to {parent_name}.", kind: :success)
    }
  >
    <div class="with-picks">
      <Field label="I need" id="new-wish" value={edit @draft.title} required autocomplete="off"/>
      <div class="quick-picks">
        for idea in ideas {
          <Chip is_chosen={@draft.title.text() == idea} on.click={@draft.title.set(idea)}>
            {idea}
          </Chip>
        }
      </div>
    </div>
    <DeadlineAndDetails wish={edit @draft} today={today}/>
    <button class="primary">"Ask {parent_name}"</button>
  </form>
}

pub view WishDialog(request: MyRequest, parent_name: Str, today: Date, on.close) {
  var draft = Draft.of(request.wish)

  <FormDialog title="Change your request" on.close={on.close()}>
    <form
      edits={edit @draft}
      key={request.id}
      on.submit={
        await Server.asking.revise(request.id, form)
        on.close()
      }
    >
      match request.progress {
        :waiting | :sent_back => {}
        :declined(_) => <p class="alert">"Change something, and it goes back to {parent_name}."</p>
        else => <p class="alert warning">
          "If you change anything, {parent_name} has to say yes again."
        </p>
      }
      <Field label="I need" value={edit @draft.title} required autocomplete="off"/>
      <DeadlineAndDetails wish={edit @draft} today={today}/>
      <FormButtons label="Save" on.cancel={on.close()}/>
    </form>
  </FormDialog>
}

view DeadlineAndDetails(edit wish: Draft<Wish>, today: Date) {
  <div class="with-picks">
    <Field label="By" type="date" value={edit @wish.day} required/>
    <div class="quick-picks">
      for day in today.through(today.plus_days(6) else today) key day {
        <Chip is_chosen={@wish.day.value() == day} on.click={@wish.day.set(day)}>
          {words.capitalized(words.day(day, today))}
        </Chip>
      }
    </div>
  </div>
  <div class="with-picks">
    <Field label="At" type="time" value={edit @wish.time} required/>
    <div class="quick-picks">
      for part in PartOfDay.all {
        <Chip is_chosen={@wish.time.value() == part.time()} on.click={@wish.time.set(part.time())}>
          {part.label}
        </Chip>
      }
    </div>
  </div>
  <div>
    <label>
      "Anything else?"
      <textarea
        value={edit @wish.details}
        placeholder="The size, the color, where to find it…"
      ></textarea>
    </label>
  </div>
}
