// Why a request doesn't fit, so that the parent knows what would help.
import ../share/when { When }
import ./agenda { Agenda }
import ./family_clock { FamilyClock }
import ./job { Chain, Job }
import ./planner
import ./working_back

pub type Obstacle =
  | past_due
  | no_time                   // No new slots could get the request ready before its deadline.
  | too_soon(new_from: When)  // It has a slot, but the steps before it can't be done by then.
  | no_slot                   // None of the right kind is at the right time.
  | too_short(longest: Int)
  | full(most_spare: Int)

// The first step that finds no slot, working back from the last. `position` is its place among the
// unticked steps. Its slot can't start before `wait_ends`, and if its own wait or the next step
// means that it has to end sooner than the deadline, `ends_by` says when.
pub data Snag { position: Int, obstacle: Obstacle, wait_ends: When? = none, ends_by: When? = none }

// `rest` has the steps that were left out of `agendas`, which are the slots that aren't over. It's
// none if they'd fit, as they may between a slot's end and the plan's being made again.
pub fn find(rest: Chain, agendas: [Agenda], clock: FamilyClock) -> Snag? {
  trail = planner.trail_in_turn(rest, agendas, clock.now)
  stuck = try trail.stuck_at
  step = rest.steps[stuck]
  ends_by: Moment? = if trail.places.get(stuck + 1) is some(at) {
    next = agendas[at].opening
    if step.wait_hours == 0 { next.ends } else { next.starts - step.wait() }
  } else if step.wait_hours > 0 {
    step.deadline - step.wait()
  } else {
    none
  }

  Snag {
    position: step.position,
    obstacle: obstacle_to(rest, stuck, trail.places, agendas, clock.now),
    wait_ends: wait_ends(step, agendas, clock.now).map(moment => clock.local(moment)),
    ends_by: ends_by.map(moment => clock.local(moment)),
  }
}

fn obstacle_to(rest: Chain, i: Int, places: [Int], agendas: [Agenda], now: Moment) -> Obstacle {
  step = rest.steps[i]
  if step.deadline <= now { return :past_due }

  suitable = List
    .filled_by(agendas.size, at => at)
    .filter(at => working_back.is_in_time(rest, i, at, places, agendas))
  longest = suitable.map(at => agendas[at].opening.minutes_left(now)).max() else return :no_slot
  if longest < step.minutes { return :too_short(longest) }
  spare = suitable.map(at => {
    max(0, agendas[at].minutes_spare(now) - working_back.minutes_after(rest, i, at, places))
  })

  :full(spare.max() else never)
}

// When the waits after the steps that are ticked or under way are over, if that still matters.
fn wait_ends(step: Job, agendas: [Agenda], now: Moment) -> Moment? {
  var ends = List<Moment>()
  if step.not_before is some(moment) { ends.push(moment) }
  for agenda in agendas {
    for begun in agenda.under_way {
      if begun.comes_before(step) and begun.wait_hours > 0 {
        ends.push(agenda.opening.ends + begun.wait())
      }
    }
  }

  last = try ends.max()
  if now < last or agendas.any(agenda => agenda.opening.starts < last) { last } else { none }
}
