// Searches for a way to fit jobs into slots, which are in order of time and don't overlap. It only
// proposes one, and the planner adds each job through Agenda, so a mistake here can't overfill a
// slot.
//
// It fills the slots one at a time, from the last, and works back through every request at once.
// Doing a step later never hinders those before it, so it only leaves a slot once no more will fit.
// What's then left to do doesn't depend on how it got there, so it meets no dead end twice.
import ../share/place_and_length { Place }
import ./agenda { Agenda }
import ./job { Job }
import ./window { Window }

// Other families wait while a plan is made, so a search has to end soon.
pub const max_tries = 400_000

// Only the first eight turns get all the tries, which is enough for a light week. Going by the turn
// means that no later request can cut an earlier one's search short.
pub fn tries_in_turn(turn: Int, tries: Int) -> Int {
  if turn < 8 { tries } else { tries / 32 }
}

// Gives each job's position in `agendas`, or none if no way was found to add them all.
pub fn find(jobs: [Job], agendas: [Agenda], tries: Int, now: Moment) -> List<Int>? {
  spare = agendas.map(agenda => agenda.minutes_spare(now))
  positions = List.filled_by(agendas.size, at => at)
  var by_request = Map<Text, List<Item>>()
  for position, job in jobs {
    window = Window(agendas, job)
    options = positions.filter(at => {
      opening = agendas[at].opening
      job.minutes <= spare[at] and opening.suits(job) and window.allows(opening)
    })

    by_request.get_or_insert(job.request_id, [])
      .push(Item { position, minutes: job.minutes, options })
  }

  var requests = by_request.values().map(steps => steps.sorted_by(it => jobs[it.position].position))

  // The longest steps have the fewest places to go, so they get the first chance at each slot.
  requests.sort_by(steps => -(steps.map(step => step.minutes).max() else never))

  // The last plan may still have room, and that takes few tries however crowded the week is.
  if jobs.any(job => job.last_slot is not none) {
    staying = requests.map(steps => steps.map(step => step.staying(jobs[step.position], agendas)))
    if run(staying, spare, jobs, agendas, tries) is some(places) { return places }
  }

  run(requests, spare, jobs, agendas, tries)
}

// The job at `position`. Its `options` are the slots that it may go in, in order.
type Item { position: Int, minutes: Int, options: List<Int> }

// Leaves the job where the last plan had it, if it may stay there.
fn Item.staying(self, job: Job, agendas: [Agenda]) -> Item {
  at = @options.first_where(it => agendas[it].opening.id == job.last_slot) else return self
  Item { position: @position, minutes: @minutes, options: [at] }
}

// Each request is a list of its steps, in order.
fn run(
  take requests: List<List<Item>>,
  take spare: List<Int>,
  jobs: [Job],
  agendas: [Agenda],
  tries: Int,
) -> List<Int>? {
  var search = Search { spare, places: List.filled(jobs.size, 0), tries_left: tries }
  for edit steps in requests {
    for i in 0..steps.size {
      earliest = try steps[i].options.first()
      (job, slot) = (jobs[steps[i].position], agendas[earliest].opening)
      if edit steps.get(i + 1) is some(next) {
        next.options.retain(at => agendas[at].opening.may_follow(job, slot))
      }

      // A step that has only one slot is given its minutes now, so that no other takes them.
      if steps[i].options.size > 1 { continue }
      search.places[steps[i].position] = earliest
      search.spare[earliest] -= replace(edit steps[i].minutes, 0)
      if search.spare[earliest] < 0 { return none }
    }
  }

  requests.retain(steps => steps.any(step => step.options.size > 1))
  problem = Problem { requests, jobs, agendas }
  progress = List.filled_by(requests.size, request => {
    steps = requests[request]
    problem.progress(request, steps.size, steps[steps.size - 1].options.size)
  })

  if search.fill_last(progress, problem) { search.places } else { none }
}

type Problem { requests: [List<Item>], jobs: [Job], agendas: [Agenda] }

// A request that has `left` steps with no slot. `slot` is the latest that's still open to the last
// of those, which has `earlier` options before it.
type Progress { request: Int, left: Int, slot: Int, earlier: Int }

// `spare` has each slot's minutes, less those of the jobs that have been given `places` so far.
type Search {
  spare: List<Int>,
  places: List<Int>,
  tries_left: Int,
  seen: Set<List<Progress>> = Set(),
}

// Fills the last slot that's open to any step, and then those before it. Returns whether that
// placed them all.
// allow(deep-input): there's a level for each step and slot, and a family has at most 800 and 60.
fn Search.fill_last(edit self, take progress: List<Progress>, problem: Problem) -> Bool {
  claim terminates
  claim @tries_left <= old @tries_left
  decreases (max(0, @tries_left), 0)

  at = progress.max_by(it => it.slot)?.slot else return true
  if @tries_left <= 0 { return false }
  @tries_left -= progress.size
  if not @has_minutes(at, progress, problem) or not @seen.add(progress) { return false }
  @fill(at, edit progress, 0, Int.max_value(), problem)
}

// Whether the slots up to `last` have enough minutes of each kind for the steps that are left.
fn Search.has_minutes(self, last: Int, progress: [Progress], problem: Problem) -> Bool {
  var to_spare = List.filled(Place.all.size, 0)
  for at in 0..=last {
    to_spare[Int(problem.agendas[at].opening.place)] += @spare[at]
  }

  for it in progress {
    for step in problem.requests[it.request][..it.left] {
      to_spare[Int(problem.jobs[step.position].place)] -= step.minutes
    }
  }

  to_spare.all(minutes => minutes >= 0)
}

// Like `fill_last`, but the requests before `from` have had their chance at this slot. `passed` is
// the length of the shortest step that they left for an earlier one.
fn Search.fill(
  edit self,
  at: Int,
  edit progress: List<Progress>,
  from: Int,
  passed: Int,
  problem: Problem,
) -> Bool {
  claim @tries_left <= old @tries_left
  decreases (max(0, @tries_left), 1)

  var shortest = passed
  for i in from..progress.size {
    was = progress[i]
    if was.left == 0 or was.slot != at { continue }
    if @tries_left <= 0 { return false }
    @tries_left -= 1
    step = problem.requests[was.request][was.left - 1]
    if step.minutes <= @spare[at] {
      @spare[at] -= step.minutes
      @places[step.position] = at
      progress[i] = problem.after_placing(was)
      if @fill(at, edit progress, i, shortest, problem) { return true }
      progress[i] = was
      @spare[at] += step.minutes
    }

    if was.earlier == 0 { return false }
    shortest = min(shortest, step.minutes)
  }

  if shortest <= @spare[at] { return false }
  var rest = copy progress
  rest.retain(it => it.left > 0)
  for edit it in rest {
    if it.slot == at { it = problem.progress(it.request, it.left, it.earlier) }
  }

  @fill_last(rest, problem)
}

// The request's next step may take any of its first `open` options.
fn Problem.progress(self, request: Int, left: Int, open: Int) -> Progress {
  Progress {
    request,
    left,
    slot: @requests[request][left - 1].options[open - 1],
    earlier: open - 1,
  }
}

// A request's progress once its next step is in that slot.
fn Problem.after_placing(self, was: Progress) -> Progress {
  before = @requests[was.request].get(was.left - 2) else return Progress { ..was, left: 0 }
  (job, slot) = (@jobs[before.position], @agendas[was.slot].opening)
  open = before.options.partition_point(at => slot.may_follow(job, @agendas[at].opening))
  @progress(was.request, was.left - 1, open)
}
