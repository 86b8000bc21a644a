// Why a request doesn't fit, so that the parent knows what would help.
import ../share/when { When }
import ./agenda { Agenda, Opening }
import ./family_clock { FamilyClock }
import ./job { Chain, Job }
import ./working_back

pub type Obstacle =
  | past_due
  | out_of_time                       // No new slots could get the request ready by its deadline.
  | needs_later_slot(new_from: When)  // It has one, but the steps before it can't be done by then.
  | no_suitable_slot                  // None of the right kind is at the right time.
  | too_short(longest: Int)
  | full(most_spare: Int)

// The step that a new slot would help. `position` is its place among the unticked steps. Its slot
// can't start before `wait_ends`, and if its own wait or the next step means that it has to end
// sooner than the deadline, `ends_by` says when.
pub data Snag { position: Int, obstacle: Obstacle, wait_ends: When? = none, ends_by: When? = none }

// `rest` has the steps that were left out of `agendas`, which are the slots that aren't over. It's
// none if they'd fit, as they may between a slot's end and the plan's being made again.
pub fn find(rest: Chain, agendas: [Agenda], clock: FamilyClock) -> Snag? {
  (first, now) = (rest.first(), clock.now)
  trail =
    working_back.trail(rest, agendas, it => minutes_held(first, it, agendas, :stays_put, now), now)
  (stuck, places) = (try trail.stuck_at, trail.places)
  if first.deadline <= now {
    return Snag { position: first.position, obstacle: :past_due }
  }

  // A step that needs only new slots of its own is named first. But time hasn't run out while new
  // slots for the earlier requests might free the room that this one needs.
  (i, soonest) = first_helped(rest, stuck, places, agendas, :stays_put, now)
    else first_helped(rest, stuck, places, agendas, :moves_if_it_can, now)
    else return Snag { position: first.position, obstacle: :out_of_time }

  step = rest.steps[i]
  next_slot = places.get(i + 1).map(at => agendas[at].opening)
  Snag {
    position: step.position,
    obstacle: if i == stuck {
      obstacle_to(rest, i, places, agendas, now)
    } else {
      :needs_later_slot(clock.local(soonest.starts))
    },
    wait_ends: wait_ends(step, agendas, now).map(moment => clock.first_to_type(moment)),
    ends_by: ends_by(step, next_slot).map(moment => clock.local(moment)),
  }
}

// What's supposed of the steps of the requests whose turns are earlier: that each stays where it's
// planned, or that it's out of the way if there's still time to give it a new slot.
type EarlierWork = stays_put | moves_if_it_can

// What a request can't have of a slot: all the work in one that has begun, and otherwise the
// `earlier` work that stays. The accept dialog's plan isn't saved, so in that, the work which has
// only now been put in a slot that has begun isn't yet marked as under way.
fn minutes_held(
  step: Job,
  agenda: Agenda,
  agendas: [Agenda],
  earlier: EarlierWork,
  now: Moment,
) -> Int {
  if agenda.opening.has_begun(now) { return agenda.minutes_used() }
  agenda.jobs.sum(other => {
    is_in_the_way = other.turn() <= step.turn()
      and (earlier is :stays_put or not could_have_new_slot(other, agendas, now))
    if is_in_the_way { other.minutes } else { 0 }
  })
}

fn could_have_new_slot(step: Job, agendas: [Agenda], now: Moment) -> Bool {
  new_slot(step, step.not_before, agendas, now).suits(step.without_choice())
}

// Gives the first step, from the one that's `stuck`, that could still be done in time for the next
// one's slot or the deadline, and the soonest slot that it could have.
fn first_helped(
  rest: Chain,
  stuck: Int,
  places: [Int],
  agendas: [Agenda],
  earlier: EarlierWork,
  now: Moment,
) -> (Int, Opening)? {
  spare = agendas.map(
    it => it.opening.minutes_left(now) - minutes_held(rest.first(), it, agendas, earlier, now)
  )
  for i in stuck..rest.steps.size {
    room =
      List.filled_by(spare.size, at => spare[at] - working_back.minutes_after(rest, i, at, places))
    (step, slot) = (rest.steps[i], soonest_slot(rest.steps[..=i], agendas, room, now))
    if slot.suits(step)
        and (step.is_last or agendas[places[i + 1]].opening.may_follow(step, slot)) {
      return (i, slot)
    }
  }

  none
}

// Where the last of these steps goes if each is done as soon as it can be, in a new slot or in one
// that has the minutes to `spare`.
fn soonest_slot(steps: [Job], agendas: [Agenda], take spare: List<Int>, now: Moment) -> Opening {
  var from = wait_ends(steps[0], agendas, now), way = List<Opening>()
  for i, step in steps {
    var slot = new_slot(step, from, agendas, now)
    for at, agenda in agendas {
      own = agenda.opening
      if own.ends > slot.ends { break }
      is_shared = i > 0 and way[i - 1] == own and steps[i - 1].wait_hours == 0
      is_in_order = is_shared or (from else own.starts) <= own.starts
      if is_in_order and own.suits(step) and step.minutes <= spare[at] {
        spare[at] -= step.minutes
        slot = own
      }
    }

    from = slot.ends + step.wait()
    way.push(slot)
  }

  way.pop() else never
}

// The first slot that the parent could add for this step, starting no sooner than `from`.
fn new_slot(step: Job, from: Moment?, agendas: [Agenda], now: Moment) -> Opening {
  this_minute = now.round_down(1m)
  var starts = max(this_minute, from else this_minute)
  for agenda in agendas {
    if starts + 1m * step.minutes <= agenda.opening.starts { break }
    starts = max(starts, agenda.opening.ends)
  }

  Opening {
    id: "",
    place: step.place,
    minutes: step.minutes,
    starts,
    ends: starts + 1m * step.minutes,
  }
}

fn obstacle_to(rest: Chain, i: Int, places: [Int], agendas: [Agenda], now: Moment) -> Obstacle {
  step = rest.steps[i]
  suitable = List
    .filled_by(agendas.size, at => at)
    .filter(at => working_back.is_in_time(rest, i, at, places, agendas))
  longest =
    suitable.map(at => agendas[at].opening.minutes_left(now)).max() else return :no_suitable_slot
  if longest < step.minutes { return :too_short(longest) }
  spare = suitable.map(at => {
    max(0, agendas[at].minutes_spare(now) - working_back.minutes_after(rest, i, at, places))
  })

  :full(spare.max() else never)
}

// When the waits after the steps that are ticked or under way are over, if that still matters.
fn wait_ends(step: Job, agendas: [Agenda], now: Moment) -> Moment? {
  var ends = List<Moment>()
  if step.not_before is some(moment) { ends.push(moment) }
  for agenda in agendas {
    for begun in agenda.under_way {
      if begun.comes_before(step) and begun.wait_hours > 0 {
        ends.push(agenda.opening.ends + begun.wait())
      }
    }
  }

  last = try ends.max()
  if now < last or agendas.any(agenda => agenda.opening.starts < last) { last } else { none }
}

// When the step's slot has to end, if that's sooner than its deadline.
fn ends_by(step: Job, next_slot: Opening?) -> Moment? {
  match next_slot {
    some(next) => if step.wait_hours == 0 { next.ends } else { next.starts - step.wait() }
    none => if step.wait_hours == 0 { none } else { step.deadline - step.wait() }
  }
}
