// The parent's free slots, a week at a time, and what has been put in each.
import icons { Icon }
import locale
import time { Date }
import widgets/toasts
import ../../share/place_and_length { Place }
import ../../src/overview { PlannedSlot, PlannedStep }
import ../../src/slots
import ../../src/week { Week }
import ./deadline_chart { DeadlineChart }
import ./layout { Shell }
import ./numbering
import ./place_and_length_fields { PlaceIcon }
import ./request_card { MarkBadge, step_key }
import ./slot_dialogs { NewSlotDialog, SlotDialog }
import ./words

view WeekScreen(day: Date? = none) at "/week" in Shell {
  live week = await Server.week.get(day)
  live sunday = @week.monday.plus_days(6) else @week.monday
  var adding_on: Date? = none

  // A tile starts over when it moves to another day, so the screen holds its dialog.
  var changing_id: Text? = none
  live changing = @week.slots.first_where(slot => slot.own.id == @changing_id)

  task forget_unlisted_slot {
    run while @changing_id is not none and @changing is none

    @changing_id = none
  }

  <title>"Your week"</title>
  <header>
    <hgroup>
      <h1>{week_name(@week)}</h1>
      <p>"{locale.date(@week.monday, :month_and_day)} to {locale.date(@sunday, :month_and_day)}"</p>
    </hgroup>
    <div class="row">
      <WeekLink monday={@week.monday.plus_days(-7)} label="The week before">
        <Icon name={icons.chevron_left}/>
      </WeekLink>
      <WeekLink monday={@week.monday.plus_days(7)} label="The week after">
        <Icon name={icons.chevron_right}/>
      </WeekLink>
      if @week.today <= @sunday {
        if @week.has_slots_before {
          <button on.click={copy_week_before(@week.monday)}>
            <Icon name={icons.copy_plus}/>"Copy the week before"
          </button>
        }
        <button
          class="primary"
          on.click={
            @adding_on = if @week.today < @week.monday { @week.monday } else { @week.today }
          }
        >
          <Icon name={icons.plus}/>"Add a slot"
        </button>
      }
    </div>
  </header>
  <ul class="totals">
    for place in Place.all { <PlaceTotal place={place} slots={@week.slots}/> }
  </ul>
  <ol class="days">
    for date in @week.monday.through(@sunday) key date {
      <Day date={date} week={@week} on.add={@adding_on = date} on.open={@changing_id = value}/>
    }
  </ol>
  if not @week.deadlines.is_empty() {
    <hgroup>
      <h2>"Working back from each deadline"</h2>
      <p>"Each dot is when you'll do a step, and the flag is when it's needed."</p>
    </hgroup>
    <DeadlineChart week={@week} days={@week.monday.through(@sunday)}/>
  }
  if @adding_on is some(date) { <NewSlotDialog day={date} on.close={@adding_on = none}/> }
  if @changing is some(slot) {
    <SlotDialog
      own={slot.own}
      request_count={Set.of(slot.steps.map(it => it.card.asked.id)).size}
      on.close={@changing_id = none}
    />
  }
}

fn week_name(week: Week) -> Text {
  match time.days_between(week.today.monday(), week.monday) {
    -7 => "Last week"
    0 => "This week"
    7 => "Next week"
    else => "The week of {locale.date(week.monday)}"
  }
}

action copy_week_before(monday: Date) {
  skip if running

  added = await Server.slots.copy_week_before(monday)
  if added == 0 {
    toasts.show("There was nothing to add. Those times are over, or have slots already.")
  } else {
    toasts.show("Added {added.with_noun("slot", "slots")}.", kind: :success)
  }
}

view WeekLink(monday: Date?, label: Str, children: view()) {
  if monday is some(day) {
    <a class="button ghost icon" href="/week?day={day}" aria-label={label} data-tip={label}>
      children()
    </a>
  }
}

view PlaceTotal(place: Place, slots: List<PlannedSlot>) {
  live ahead = slots.filter(slot => slot.own.free_time.place == place and slot.phase is not :over)
  live planned = @ahead.flat_map(slot => copy slot.steps).sum(minutes_of)

  <li class="place-{place.name}">
    <PlaceIcon place={place}/>
    <span>
      <strong>"{words.capitalized(place.label)}: "</strong>
      if @ahead.is_empty() {
        "no slots ahead"
      } else {
        "{words.length(@planned)} planned, {words.length(@ahead.sum(slot => slot.minutes_spare))} spare"
      }
    </span>
  </li>
}

fn minutes_of(planned: PlannedStep) -> Int { planned.card.asked.to_do[planned.position].minutes }

view Day(date: Date, week: Week, on.add, on.open: Text) {
  live slots = week.slots.filter(slot => slot.own.free_time.day == date)

  <li class="day" class.past={date < week.today} aria-current={if date == week.today { "date" }}>
    <h2>{locale.date(date, :short_weekday)} " " <span>{date.day}</span></h2>
    <div class="day-slots">
      for slot in @slots key slot.own.id { <SlotTile slot={slot} on.open={on.open(slot.own.id)}/> }
      if week.today <= date {
        <button
          class="ghost add"
          aria-label="Add a slot on {locale.date(date, :weekday)}"
          on.click={on.add()}
        >
          <Icon name={icons.plus}/>
        </button>
      }
    </div>
  </li>
}

view SlotTile(slot: PlannedSlot, on.open) {
  live free_time = slot.own.free_time
  live starts = locale.time(@free_time.time)

  <div class="slot place-{@free_time.place.name}" class.over={slot.phase is :over}>
    <button
      class="plain"
      aria-label="Change the slot on {locale.date(@free_time.day, :weekday)} at {@starts}"
      disabled={slot.phase is :over}
      on.click={on.open()}
    >
      <strong>{@starts}</strong>
      <PlaceIcon place={@free_time.place}/>
    </button>
    <small>"{words.length(@free_time.minutes)} {@free_time.place.label}"</small>
    if not @free_time.label.is_blank() { <small>{@free_time.label}</small> }
    if slot.phase is not :over {
      <div class="fill" aria-hidden="true">
        for planned in slot.steps key step_key(planned) {
          card = planned.card
          <span
            class="child-{card.color}"
            style.width="{minutes_of(planned) * 100 / @free_time.minutes}%"
          ></span>
        }
      </div>
      <ul>
        for planned in slot.steps key step_key(planned) {
          card = planned.card
          <li>
            {card.asked.wish.title} " "
            caption = words.step_caption(numbering.unticked_at(planned.position, card.asked))
            if not caption.is_empty() { <small>{caption}</small> " " }
            <small>
              <span class="child-name child-{card.color}">{card.child}</span>
              " · {words.length(minutes_of(planned))}"
            </small>
            if card.marks[planned.position] is some(:chosen) { " " <MarkBadge mark={:chosen}/> }
          </li>
        }
      </ul>
      <small>{words.spare(slot.minutes_spare)}</small>
    }
  </div>
}
