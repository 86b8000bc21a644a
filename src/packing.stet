// Searches for a way to fit jobs into slots. It only proposes one, and the planner adds each job
// through Agenda, so a mistake here can't overfill a slot.
import ./agenda { Agenda, Job }

// Other families wait while a plan is made, so a search has to end soon. This is enough for every
// arrangement of seven jobs in four slots.
pub const max_tries = 25_000

// Gives each job's position in `agendas`, or none if no way was found to add them all.
pub fn find(jobs: [Job], agendas: [Agenda], tries: Int, now: Moment) -> List<Int>? {
  last_first = List.filled_by(agendas.size, at => at).reversed()
  var items = List.filled_by(jobs.size, i => Item {
    position: i,
    minutes: jobs[i].minutes,
    choices: last_first.filter(at => agendas[at].opening.suits(jobs[i])),
  })

  // The longest have the fewest places to go, so starting with them meets dead ends sooner.
  items.sort_by(item => -item.minutes)
  spare = agendas.map(agenda => agenda.minutes_spare(now))
  var search = Search { spare, places: List.filled(jobs.size, 0), tries_left: tries }
  if search.place(items) { search.places } else { none }
}

// The job at `position`, with the slots that suit it.
type Item { position: Int, minutes: Int, choices: List<Int> }

// `spare` has each slot's minutes, less those of the jobs that have been given `places` so far.
type Search { spare: List<Int>, places: List<Int>, tries_left: Int }

// Returns whether it placed them all.
// allow(deep-input): there's a level for each request, and a family has at most 200 open.
fn Search.place(edit self, items: [Item]) -> Bool {
  claim terminates

  item = items.first() else return true
  for at in item.choices {
    if @tries_left <= 0 { return false }
    @tries_left -= 1
    if @spare[at] < item.minutes { continue }

    @spare[at] -= item.minutes
    @places[item.position] = at
    if @place(items[1..]) { return true }
    @spare[at] += item.minutes
  }

  false
}
