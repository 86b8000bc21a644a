// Draws each open request as a line, with a dot at each step's slot and a flag at its deadline.
import icons { Icon }
import locale
import time { Date }
import ../../share/when { When }
import ../../src/week { Deadline, Week }
import ./words

pub view DeadlineChart(week: Week, days: List<Date>) {
  <div class="chart">
    <div class="axis" aria-hidden="true">
      for day in days key day {
        <span class.today={day == week.today}>{locale.date(day, :short_weekday)}</span>
      }
    </div>
    <ul>
      for deadline in week.deadlines key deadline.card.asked.id {
        <Line deadline={deadline} week={week}/>
      }
    </ul>
  </div>
}

view Line(deadline: Deadline, week: Week) {
  live card = deadline.card
  live due = words.deadline(@card.asked.wish)
  live to = position(@due, week.monday)
  live starts = deadline.slot_starts
  live fits = @card.asked.status is :accepted and @starts.size == @card.asked.to_do.size

  <li class="child-{@card.color}">
    <p>
      {@card.asked.wish.title} " "
      <small>
        <span class="child-name">{@card.child}</span> " · "
        if not @starts.is_empty() {
          times = @starts.map(start => words.when(start, week.today))
          {words.capitalized(times.join(", then "))}
          if not @fits { ", then " <span class="danger">"won't fit"</span> }
        } else if @card.asked.status is :waiting {
          "Waiting for you"
        } else {
          <span class="danger">"Won't fit"</span>
        }
        ", due {words.when(@due, week.today)}"
      </small>
    </p>
    <div class="track" aria-hidden="true">
      if @fits and @starts.first() is some(first) {
        <span
          class="line"
          style.left="{position(first, week.monday)}%"
          style.right="{100 - @to}%"
        ></span>
      }
      for i, start in @starts key i {
        if start.day.monday() != week.monday { continue }

        // Steps that share a slot have their dots side by side.
        beside = @starts[..i].count(other => other == start)
        <span class="dot" style.left="{position(start, week.monday)}%" data-beside={beside}></span>
      }
      if @due.day.monday() == week.monday {
        <span class="flag" class.unplanned={not @fits} style.left="{@to}%">
          <Icon name={icons.flag}/>
        </span>
      }
    </div>
  </li>
}

// How far through the week a time is, as a percentage. One in another week is at the edge.
fn position(moment: When, monday: Date) -> F64 {
  minutes =
    (time.days_between(monday, moment.day) * 24 + moment.time.hour) * 60 + moment.time.minute
  F64(minutes.clamp(0, minutes_in_a_week) * 1_000 / minutes_in_a_week) / 10.0
}

const minutes_in_a_week = 7 * 24 * 60
