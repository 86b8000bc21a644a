// Searches for a way to fit jobs into slots. It only proposes one, and the planner adds each job
// through Agenda, so a mistake here can't overfill a slot.
import ./agenda { Agenda }
import ./job { Job }
import ./window { Window }

// Other families wait while a plan is made, so a search has to end soon. This is enough for every
// arrangement of seven jobs in four slots.
pub const max_tries = 25_000

// Gives each job's position in `agendas`, or none if no way was found to add them all.
pub fn find(jobs: [Job], agendas: [Agenda], tries: Int, now: Moment) -> List<Int>? {
  last_first = List.filled_by(agendas.size, at => at).reversed()
  var items = List.filled_by(jobs.size, i => {
    window = Window(agendas, jobs[i])
    choices = last_first.filter(at => {
      agendas[at].opening.suits(jobs[i]) and window.allows(agendas[at].opening)
    })

    Item { position: i, minutes: jobs[i].minutes, choices }
  })

  // The chosen and the longest have the fewest places to go, so starting with them meets dead ends
  // sooner.
  items.sort_by(item => (jobs[item.position].chosen_slot is none, -item.minutes))
  search = run(edit items, jobs, agendas, tries, now)
  if search.is_done { return search.places }
  if search.tries_left > 0 or jobs.all(job => job.last_slot is none) { return none }

  // It gave up, but the last plan may still have room. So that one choice doesn't upset another,
  // this leaves each job where it was if it may stay there, and searches for the rest.
  for edit item in items {
    last_slot = jobs[item.position].last_slot
    if item.choices.first_where(at => agendas[at].opening.id == last_slot) is some(at) {
      item.choices = [at]
    }
  }

  items.sort_by(item => item.choices.size > 1)
  retry = run(edit items, jobs, agendas, tries, now)
  if retry.is_done { retry.places } else { none }
}

// Places the items in this order.
fn run(edit items: List<Item>, jobs: [Job], agendas: [Agenda], tries: Int, now: Moment) -> Search {
  var steps_so_far = Map<Text, List<Int>>()
  for edit item in items {
    if jobs[item.position].is_alone() { continue }
    edit steps = steps_so_far.get_or_insert(jobs[item.position].request_id, [])
    item.linked = steps
    steps.push(item.position)
  }

  spare = agendas.map(agenda => agenda.minutes_spare(now))
  var search = Search { spare, places: List.filled(jobs.size, 0), tries_left: tries }
  search.is_done = search.place(items, jobs, agendas)
  search
}

// The job at `position`, with the slots that suit it. `linked` has the positions of its request's
// other steps that the search places before it.
type Item { position: Int, minutes: Int, choices: List<Int>, linked: List<Int> = [] }

// `spare` has each slot's minutes, less those of the jobs that have been given `places` so far.
type Search { spare: List<Int>, places: List<Int>, tries_left: Int, is_done: Bool = false }

// Returns whether it placed them all.
// allow(deep-input): there's a level for each step, and a family has at most 800 open.
fn Search.place(edit self, items: [Item], jobs: [Job], agendas: [Agenda]) -> Bool {
  claim terminates

  item = items.first() else return true
  for at in item.choices {
    if @tries_left <= 0 { return false }
    @tries_left -= 1
    if @spare[at] < item.minutes { continue }
    if not item.linked.all(other => @is_in_order(item.position, at, other, jobs, agendas)) {
      continue
    }

    @spare[at] -= item.minutes
    @places[item.position] = at
    if @place(items[1..], jobs, agendas) { return true }
    @spare[at] += item.minutes
  }

  false
}

// Whether a step that went in the slot at `at` would be in order with one that has its place.
fn Search.is_in_order(
  self,
  step: Int,
  at: Int,
  other: Int,
  jobs: [Job],
  agendas: [Agenda],
) -> Bool {
  (slot, other_slot) = (agendas[at].opening, agendas[@places[other]].opening)
  if jobs[step].comes_before(jobs[other]) {
    other_slot.may_follow(jobs[step], slot)
  } else {
    slot.may_follow(jobs[other], other_slot)
  }
}
