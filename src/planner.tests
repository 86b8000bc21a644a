import random
import ../share/place_and_length { Hours, Minutes, Place }
import ./planner_helpers { Part, hour, in_steps, opening, single }

fn Schedule.steps_left_out(self) -> List<Job> { @left_out.flat_map(rest => rest.steps) }

// Gives a plan as "mon: a b | tue: | out: c".
fn outline(
  chains: [Chain],
  openings: [Opening],
  under_way: UnderWay = UnderWay {},
  now: Moment = hour(0),
  tries: Int = packing.max_tries,
) -> Text {
  schedule = plan(chains, openings, under_way, now, tries)
  lines = schedule.agendas.map(agenda => "{agenda.opening.id}:{ids(agenda.jobs)}")
  (lines + ["out:{ids(schedule.steps_left_out())}"]).join(" | ")
}

fn a_on_monday(minutes_behind: Size = 0) -> UnderWay {
  UnderWay { booked: Map.of(["a"], id => ((Text(id), 0), "mon")), minutes_behind }
}

// A step of a longer request has its number too, as in "a1".
fn ids(jobs: [Job]) -> Text {
  jobs.map(it => " {it.request_id}{if it.is_alone() { "" } else { "{it.position + 1}" }}").join("")
}

test "a request goes in the last slot of its kind before its deadline" {
  week = [
    opening("mon", 1, 30), opening("tue", 25, 30), opening("wed", 49, 30, :shops),
    opening("fri", 97, 30),
  ]
  expect outline([single("a", 72, 10), single("b", 72, 10, :shops)], week)
    == "mon: | tue: a | wed: b | fri: | out:"
}

test "a slot that ends at the deadline is too late" {
  expect outline([single("a", 2, 10)], [opening("mon", 1, 60)]) == "mon: | out: a"
  expect outline([single("a", 2, 10)], [opening("mon", 1, 59)]) == "mon: a | out:"
}

test "a slot can be filled to the minute, and then the one before it is used" {
  chains = [single("a", 72, 20), single("b", 73, 10), single("c", 74, 1)]
  expect outline(chains, [opening("mon", 1, 30), opening("tue", 25, 30)])
    == "mon: c | tue: a b | out:"
}

test "the earliest deadline goes first, and in a tie, whoever asked first" {
  expect outline([single("a", 73, 20), single("b", 72, 20)], [opening("mon", 1, 30)])
    == "mon: b | out: a"
  expect outline([single("a", 72, 20, asked: 1), single("b", 72, 20)], [opening("mon", 1, 30)])
    == "mon: b | out: a"
}

test "a short request moves to an earlier slot if a long one needs its place" {
  week = [opening("mon", 1, 30), opening("tue", 25, 60)]
  expect outline([single("a", 72, 30), single("b", 96, 60)], week) == "mon: a | tue: b | out:"

  // The moving stops once there's room, and nothing moves if there wouldn't be.
  expect outline([single("a", 72, 10), single("b", 73, 10), single("c", 96, 50)], week)
    == "mon: b | tue: a c | out:"
  expect outline([single("a", 72, 40), single("b", 73, 10), single("c", 96, 60)], week)
    == "mon: | tue: a b | out: c"
}

test "a request isn't left out when moving the right one would make room" {
  chains = [single("a", 72, 45), single("b", 73, 15), single("c", 96, 60)]
  expect outline(chains, [opening("mon", 1, 45), opening("tue", 25, 90)])
    == "mon: a | tue: b c | out:"
}

test "a request isn't left out when two others could change places" {
  chains = [single("a", 72, 15), single("b", 73, 10), single("c", 74, 15), single("d", 96, 20)]
  expect outline(chains, [opening("mon", 1, 30), opening("tue", 25, 30)]).ends_with("out:")
}

test "ticking one request off doesn't leave another out" {
  slots = [
    opening("mon", 18, 15), opening("tue", 42, 30), opening("wed", 66, 60), opening("thu", 90, 60),
    opening("fri", 114, 15),
  ]
  chains = [
    single("a", 80, 10), single("b", 104, 30), single("c", 104, 5), single("d", 152, 60),
    single("e", 152, 45), single("f", 152, 15),
  ]
  expect outline(chains, slots).ends_with("out:")
  expect outline(chains[1..], slots).ends_with("out:")
}

test "a request that was moved to make room goes back, if it turns out to fit" {
  chains = [single("a", 72, 35), single("b", 73, 5), single("c", 96, 55)]
  expect outline(chains, [opening("mon", 1, 50), opening("tue", 25, 60)])
    == "mon: a | tue: c b | out:"
}

test "room isn't made for a request in a slot that an earlier one was turned away from" {
  slots = [
    opening("mon", 1, 20), opening("tue", 25, 15), opening("wed", 49, 50), opening("thu", 73, 70),
    opening("fri", 97, 20), opening("sat", 121, 20),
  ]
  chains = [
    single("a", 96, 20), single("b", 96, 20), single("c", 96, 5), single("d", 118, 30),
    single("e", 118, 15), single("f", 119, 60), single("g", 120, 45), single("h", 144, 10),
    single("i", 144, 25),
  ]

  expect outline(chains, slots)
    == "mon: a | tue: | wed: d b | thu: c f | fri: e | sat: h | out: g i"

  // If the search gives up on f, moving more would give all of Thursday to g and i, which are due
  // after it.
  expect outline(chains, slots, tries: 0)
    == "mon: | tue: | wed: d b | thu: a g c | fri: e | sat: h | out: f i"
}

test "work that's under way isn't moved to make room" {
  slots = [opening("mon", 1, 60), opening("tue", 25, 30)]
  expect outline([single("a", 72, 30), single("b", 96, 60)], slots, a_on_monday(), hour(1))
    == "mon: a | tue: | out: b"
}

test "there may be no slots, or no requests" {
  expect outline([single("a", 72, 20)], []) == "out: a"
  expect outline([], [opening("mon", 1, 30)]) == "mon: | out:"
}

test "a slot that has begun keeps its work, and only offers the time that's left" {
  (slots, now) = ([opening("mon", 1, 60), opening("tue", 25, 60)], hour(1) + 30m)
  expect outline(
    [single("a", 72, 45), single("b", 5, 10)],
    slots,
    a_on_monday(minutes_behind: 15),
    now,
  ) == "mon: a | tue: | out: b"
  expect outline([single("a", 72, 20), single("b", 5, 10)], slots, a_on_monday(), now)
    == "mon: a b | tue: | out:"
  expect outline([single("a", 72, 20), single("b", 5, 11)], slots, a_on_monday(), now)
    == "mon: a | tue: | out: b"
  expect outline([single("a", 72, 20)], slots, a_on_monday(), hour(2)) == "mon: | tue: a | out:"
  expect outline([single("a", 72, 20, :shops)], slots, a_on_monday(), now) == "mon: | tue: | out: a"
}

test "work that's under way is planned again if it would leave its slot further behind" {
  (slots, now) = ([opening("mon", 1, 60), opening("tue", 25, 60)], hour(1) + 30m)
  under_way = a_on_monday(minutes_behind: 15)
  expect outline([single("a", 72, 45)], slots, under_way, now) == "mon: a | tue: | out:"
  expect outline([single("a", 72, 46)], slots, under_way, now) == "mon: | tue: a | out:"
}

// Generated weeks have small numbers, so that requests compete and tie.
type Small = Int where 1 <= it <= 6
data Drawn { place: Place, size: Small, day: Small }

fn drawn_chains(drawn: [Drawn]) -> List<Chain> {
  List.filled_by(
    drawn.size,
    i => single("{i}", drawn[i].day * 24, drawn[i].size * 10, drawn[i].place, i),
  )
}

fn drawn_openings(drawn: [Drawn]) -> List<Opening> {
  List.filled_by(
    drawn.size,
    i => opening("{i}", i * 12 + drawn[i].day, drawn[i].size * 15, drawn[i].place),
  )
}

// A week that was planned once already, and is now planned again part of the way through a slot.
// Only some of the requests had been accepted the first time.
type Week { chains: List<Chain>, openings: List<Opening>, under_way: UnderWay, now: Moment }

fn week_under_way(requests: [Drawn], slots: [Drawn], which_slot: u8, minutes_in: Small) -> Week {
  (chains, openings) = (drawn_chains(requests), drawn_openings(slots))
  first = plan(chains[..chains.size * 2 / 3], openings, UnderWay {}, hour(0))
  starts = openings.get(which_slot % max(openings.size, 1))?.starts else hour(0)
  now = starts + 14m * (minutes_in - 1)
  var under_way = UnderWay {}
  for agenda in first.agendas {
    if now < agenda.opening.starts or agenda.opening.ends <= now { continue }
    for placed in agenda.jobs { under_way.booked[placed.key()] = agenda.opening.id }
    under_way.minutes_behind = agenda.minutes_behind(now)
  }

  Week { chains, openings, under_way, now }
}

fn Week.was_begun(self, one: Chain, slot: Opening) -> Bool {
  @under_way.booked.get(one.first().key()) == slot.id and slot.starts <= @now < slot.ends
}

test "a request never loses its place to those that are due later" (
  requests: List<Drawn>,
  slots: List<Drawn>,
  day: Small,
) {
  (chains, openings) = (drawn_chains(requests), drawn_openings(slots))
  early = chains.filter(it => it.first().deadline <= hour(day * 24))
  with_all = plan(chains, openings, UnderWay {}, hour(0)).left_out.filter(it => early.has(it))
  alone = plan(early, openings, UnderWay {}, hour(0)).left_out
  expect with_all.all(it => alone.has(it))
}

test "no request is in a slot that's over, or left out while a slot has the time for it" (
  requests: List<Drawn>,
  slots: List<Drawn>,
  day: Small,
) {
  now = hour(day * 12)
  schedule = plan(drawn_chains(requests), drawn_openings(slots), UnderWay {}, now)
  for agenda in schedule.agendas {
    slot = agenda.opening
    if slot.ends <= now { expect agenda.jobs.is_empty() }
    if slot.starts <= now { continue }
    free = slot.minutes - agenda.jobs.sum(it => it.minutes)
    for left in schedule.steps_left_out() {
      expect left.place != slot.place or left.deadline <= slot.ends or left.minutes > free
    }
  }
}

test "planning again moves no work that's under way, and fills only the time that's left" (
  requests: List<Drawn>,
  slots: List<Drawn>,
  which_slot: u8,
  minutes_in: Small,
) {
  week = week_under_way(requests, slots, which_slot, minutes_in)
  schedule = plan(week.chains, week.openings, week.under_way, week.now)
  for agenda in schedule.agendas {
    slot = agenda.opening
    begun = week.chains.filter(it => week.was_begun(it, slot))
    expect begun.all(it => agenda.jobs.has(it.first()))

    finished = max(week.now, slot.starts) + 1m * agenda.jobs.sum(it => it.minutes)
    if agenda.jobs.size > begun.size { expect finished <= slot.ends }
    for left in schedule.steps_left_out() {
      expect left.place != slot.place
        or left.deadline <= slot.ends
        or finished + 1m * left.minutes > slot.ends
    }
  }
}

test "when a week is planned again, only work under way can take an earlier request's place" (
  requests: List<Drawn>,
  slots: List<Drawn>,
  which_slot: u8,
  minutes_in: Small,
  day: Small,
) {
  week = week_under_way(requests, slots, which_slot, minutes_in)
  early = week.chains.filter(it => {
    it.first().deadline <= hour(day * 24) or week.openings.any(slot => week.was_begun(it, slot))
  })

  with_all = plan(week.chains, week.openings, week.under_way, week.now).left_out
  alone = plan(early, week.openings, week.under_way, week.now).left_out
  expect with_all.all(it => not early.has(it) or alone.has(it))
}

// A request for which one of four slots has been made long enough, unless it's one too many.
type Few = Int where 0 <= it < 4
data Planted { slot: Few, size: Small, days_later: Few, is_extra: Bool }
type PlantedWeek = List<Planted> where it.size <= 7

test "a request is left out only if no arrangement holds it with those that are ahead of it" (
  planted: PlantedWeek,
  minutes_in: Few,
) {
  slots = List.filled_by(4, day => {
    sizes = planted.sum(it => if it.slot == day and not it.is_extra { it.size } else { 0 })
    opening("{day}", day * 24, 5 + sizes * 10)
  })

  chains = List.filled_by(planted.size, i => {
    single(
      "{i}",
      (planted[i].slot + planted[i].days_later + 1) * 24,
      planted[i].size * 10,
      asked: i,
    )
  })

  now = hour(0) + 4m * minutes_in
  var kept = List<Job>(), left_out = List<Job>()
  for next in chains.flat_map(it => it.steps).sorted_by(it => it.deadline) {
    if can_all_be_placed(kept + [next], slots, now) { kept.push(next) } else { left_out.push(next) }
  }

  expect ids(plan(chains, slots, UnderWay {}, now).steps_left_out()) == ids(left_out)
}

// A slow model, which tries the first job in every slot. The slot is then that much shorter.
fn can_all_be_placed(jobs: [Job], slots: [Opening], now: Moment) -> Bool {
  first = jobs.first() else return true
  for i, slot in slots {
    starts = max(slot.starts, now) + 1m * first.minutes
    if slot.place != first.place or slot.ends >= first.deadline or starts > slot.ends { continue }
    var rest = slots.map(it => copy it)
    rest[i].starts = starts
    if can_all_be_placed(jobs[1..], rest, now) { return true }
  }

  false
}

// ## Requests with steps

const buy = Part { minutes: 20, place: :shops }
const half_hour = Part { minutes: 30 }

test "a step goes no later than the one after it, and a request is placed whole or not at all" {
  slots = [opening("tue", 25, 30, :shops), opening("wed", 49, 60), opening("thu", 73, 30, :shops)]
  cake = in_steps("a", 96, [buy, half_hour])
  expect outline([cake], slots) == "tue: a1 | wed: a2 | thu: | out:"
  expect outline([cake], slots[1..]) == "wed: | thu: | out: a1 a2"
}

test "steps share a slot unless there's a wait, which may end just as the next slot starts" {
  slots = [opening("mon", 1, 60), opening("wed", 49, 60)]
  (wait, expected) = each(
    (0, "mon: | wed: a2 a1 | out:"),
    (1, "mon: a1 | wed: a2 | out:"),
    (47, "mon: a1 | wed: a2 | out:"),
    (48, "mon: | wed: | out: a1 a2"),
  )

  expect outline([in_steps("a", 96, [Part { minutes: 30, wait }, half_hour])], slots) == expected
}

test "the last wait ends before the deadline, and a tick's ends by the time the slot starts" {
  slots = [opening("mon", 1, 60), opening("wed", 49, 60)]
  expect outline([in_steps("a", 62, [Part { minutes: 30, wait: 11 }])], slots)
    == "mon: | wed: a | out:"
  expect outline([in_steps("a", 62, [Part { minutes: 30, wait: 12 }])], slots)
    == "mon: a | wed: | out:"
  expect outline([in_steps("a", 62, [half_hour], not_before: hour(49))], slots)
    == "mon: | wed: a | out:"
  expect outline([in_steps("a", 62, [half_hour], not_before: hour(49) + 1ms)], slots)
    == "mon: | wed: | out: a"
}

test "a step is moved to make room, and takes the one before it along, whatever its kind" {
  slots = [
    opening("mon", 1, 30, :shops), opening("tue", 25, 30), opening("wed", 49, 30, :shops),
    opening("thu", 73, 60),
  ]
  chains = [in_steps("a", 96, [buy, half_hour]), single("b", 97, 60)]
  expect outline(chains[..1], slots) == "mon: | tue: | wed: a1 | thu: a2 | out:"
  expect outline(chains, slots) == "mon: a1 | tue: a2 | wed: | thu: b | out:"
  expect outline(chains, slots[1..]) == "tue: | wed: a1 | thu: a2 | out: b"
}

test "a step that's under way stays without those after it, but not ahead of one before it" {
  (slots, now) = ([opening("mon", 1, 60), opening("tue", 25, 60)], hour(1))
  both = UnderWay { booked: Map.of([0, 1], step => (("a", step), "mon")) }
  expect outline([in_steps("a", 96, [half_hour, half_hour, buy])], slots, both, now)
    == "mon: a1 a2 | tue: | out: a3"
  expect outline([in_steps("a", 96, [buy, half_hour])], slots, both, now)
    == "mon: | tue: | out: a1 a2"

  (wait, expected) = each((23, "mon: a1 | tue: a2 | out:"), (24, "mon: a1 | tue: | out: a2"))
  expect outline([in_steps("a", 96, [Part { minutes: 30, wait }, half_hour])], slots, both, now)
    == expected
}

// Four slots, a day apart, are made long enough for the steps that are planted in them.
data PlantedStep { planted: Planted, starts_request: Bool, wait: Few }
type PlantedSteps = List<PlantedStep> where it.size <= 7

const waits: List<Hours> = [0, 0, 1, 24]

fn planted_chains(drawn: [PlantedStep], places: [Place]) -> List<Chain> {
  var groups = List<List<PlantedStep>>()
  for step in drawn {
    if step.starts_request or (groups.last()?.size else 4) == 4 { groups.push([]) }
    groups[groups.size - 1].push(step)
  }

  List.filled_by(groups.size, i => {
    group = groups[i].sorted_by(it => it.planted.slot)
    last = group[group.size - 1].planted
    parts = group.map(it => Part {
      minutes: it.planted.size * 10,
      place: places[it.planted.slot],
      wait: waits[it.wait],
    })

    in_steps("{i}", (last.slot + last.days_later + 1) * 24, parts, asked: i)
  })
}

test "steps are placed just when some arrangement holds them, in order and as late as can be" (
  drawn: PlantedSteps,
  places: [Place; 4],
) {
  slots = List.filled_by(4, day => {
    sizes = drawn.map(it => it.planted).filter(it => it.slot == day and not it.is_extra)
    opening("{day}", day * 24, 5 + sizes.sum(it => it.size) * 10, places[day])
  })

  chains = planted_chains(drawn, places)
  var kept = List<Job>(), left_out = List<Job>()
  for next in chains.sorted_by(it => it.first().deadline) {
    if can_be_arranged(kept + next.steps, [], slots) {
      kept.extend(next.steps)
    } else {
      left_out.extend(next.steps)
    }
  }

  schedule = plan(chains, slots, UnderWay {}, hour(0))
  expect ids(schedule.steps_left_out()) == ids(left_out)
  expect_as_late_as_can_be(kept, schedule, slots)
}

fn expect_as_late_as_can_be(kept: [Job], schedule: Schedule, slots: [Opening]) {
  way = kept.map(step => schedule.agendas.find_where(it => it.jobs.has(step)) else never)
  expect is_arrangement(kept, way, slots)
  for i in 0..kept.size {
    for later in way[i] + 1..slots.size {
      var moved = copy way
      moved[i] = later
      expect not is_arrangement(kept, moved, slots)
    }
  }
}

// A slow model, which tries the next step in every slot. `way` has the slots of those so far.
fn can_be_arranged(steps: [Job], way: [Int], slots: [Opening]) -> Bool {
  if not is_arrangement(steps, way, slots) { return false }
  if way.size == steps.size { return true }
  for at in 0..slots.size {
    if can_be_arranged(steps, way + [at], slots) { return true }
  }

  false
}

fn is_arrangement(steps: [Job], way: [Int], slots: [Opening]) -> Bool {
  var used = List.filled(slots.size, 0)
  for i, at in way {
    (step, slot) = (steps[i], slots[at])
    used[at] += step.minutes
    if step.place != slot.place or used[at] > slot.minutes { return false }
    if step.is_last and slot.ends + 1h * step.wait_hours >= step.deadline { return false }
    if step.chosen_slot is some(chosen) and chosen != slot.id { return false }
    if step.position == 0 { continue }
    wait = 1h * steps[i - 1].wait_hours
    if at < way[i - 1] or (wait > 0s and slot.starts < slots[way[i - 1]].ends + wait) {
      return false
    }
  }

  true
}

// ## Choices

fn chosen(id: Str, due: Int, minutes: Minutes, slot: Str, asked: Int = 0) -> Chain {
  with_choices(single(id, due, minutes, asked: asked), [some(Text(slot))])
}

fn with_choices(chain: Chain, slots: [Text?]) -> Chain {
  Chain { steps: List.filled_by(slots.size, i => Job { ..chain.steps[i], chosen_slot: slots[i] }) }
}

fn three_evenings() -> List<Opening> {
  [opening("mon", 1, 60), opening("tue", 25, 60), opening("wed", 49, 60)]
}

test "a chosen step stays in its slot, and others go around it, whenever they're due" {
  expect outline([chosen("a", 72, 30, "mon")], three_evenings()) == "mon: a | tue: | wed: | out:"
  expect outline([chosen("a", 72, 30, "tue"), single("b", each(48, 72), 60)], three_evenings()[..2])
    == "mon: b | tue: a | out:"
  expect outline(
    [chosen("a", 72, 30, "mon"), single("b", 96, 60)],
    [
      opening("mon", 1, 60),
      opening("tue", 25, 30),
    ],
  ) == "mon: a | tue: | out: b"
}

test "a choice gives way to a request that's ahead of it, if that would be left out" {
  slots = [opening("mon", 1, 60), opening("tue", 25, 30)]
  (due, asked, expected) = each(
    (71, 2, "mon: b | tue: a | out:"),
    (72, 0, "mon: b | tue: a | out:"),
    (72, 2, "mon: a | tue: | out: b"),
  )

  expect outline([chosen("a", 72, 30, "mon", asked: 1), single("b", due, 60, asked: asked)], slots)
    == expected
}

test "a step whose chosen slot is gone, over, too short, too late or of another kind goes as usual" {
  slots = [
    opening("over", -5, 60), opening("short", 1, 29), opening("shops", 3, 60, :shops),
    opening("usual", 25, 60), opening("late", 73, 60),
  ]
  slot = each("gone", "over", "short", "shops", "late")
  expect outline([chosen("a", 72, 30, slot)], slots)
    == "over: | short: | shops: | usual: a | late: | out:"
  expect outline([chosen("a", 72, 61, slot)], slots).ends_with("out: a")
}

test "a request keeps the choices that it can, and those of its earlier steps first" {
  chain = in_steps("a", 72, [Part { minutes: 30, wait: 1 }, half_hour])
  (slots, expected): (List<Text?>, Text) = each(
    (["mon", "tue"], "mon: a1 | tue: a2 | wed: | out:"),
    (["gone", "tue"], "mon: a1 | tue: a2 | wed: | out:"),
    (["tue", "tue"], "mon: | tue: a1 | wed: a2 | out:"),
    (["mon", "mon"], "mon: a1 | tue: | wed: a2 | out:"),
    ([none, "mon"], "mon: | tue: a1 | wed: a2 | out:"),
  )

  expect outline([with_choices(chain, slots)], three_evenings()) == expected
}

test "a chosen step that's under way stays, even against a request that's due earlier" {
  expect outline(
    [chosen("a", 72, 30, "mon"), single("b", 5, 60)],
    three_evenings(),
    a_on_monday(),
    hour(1),
  ) == "mon: a | tue: | wed: | out: b"
}

test "if the search gives up, a choice is still kept where the last plan has room for it" {
  slots = [
    opening("mon", 1, 30), opening("tue", 25, 30), opening("wed", 49, 30), opening("thu", 73, 30),
  ]
  var early = in_steps("a", 72, [half_hour, half_hour])
  has_hints = each(true, false)
  if has_hints {
    early = Chain { steps: early.steps.map(it => Job { ..it, last_slot: slots[it.position].id }) }
  }

  late = chosen("b", 96, 30, "wed")
  expect outline([early, late], slots, tries: 3)
    == if has_hints {
      "mon: a1 | tue: a2 | wed: b | thu: | out:"
    } else {
      "mon: | tue: a1 | wed: a2 | thu: b | out:"
    }
}

// The model takes each request in turn, and then each of its choices, and keeps what can be kept.
test "a choice is dropped just when no arrangement holds it with the requests that are ahead" (
  drawn: PlantedSteps,
  places: [Place; 4],
  picks: [Few?; 7],
) {
  slots = List.filled_by(4, day => {
    sizes = drawn.map(it => it.planted).filter(it => it.slot == day and not it.is_extra)
    opening("{day}", day * 24, 35 + sizes.sum(it => it.size) * 10, places[day])
  })

  var chains = List<Chain>(), picked = 0
  for chain in planted_chains(drawn, places) {
    own = picks[picked..picked + chain.steps.size]
    chains.push(with_choices(chain, own.map(pick => pick.map(day => Text("{day}")))))
    picked += own.size
  }

  var kept = List<Job>(), left_out = List<Job>()
  for next in chains.sorted_by(it => it.first().deadline) {
    var steps = next.steps.map(it => Job { ..it, chosen_slot: none })
    if not can_be_arranged(kept + steps, [], slots) {
      left_out.extend(steps)
      continue
    }

    for i, step in next.steps {
      steps[i] = step
      if not can_be_arranged(kept + steps, [], slots) { steps[i].chosen_slot = none }
    }

    kept.extend(steps)
  }

  schedule = plan(chains, slots, UnderWay {}, hour(0))
  expect schedule.steps_left_out() == left_out
  expect kept.all(step => schedule.agendas.any(it => it.jobs.has(step)))
  expect_as_late_as_can_be(kept, schedule, slots)
}

// ## Light weeks, and adding a slot

// Up to 14 slots, half a day apart, and requests that are made to fit in them.
fn week_that_fits(edit draw: random.Rng, requests: Int) -> (List<Chain>, List<Opening>) {
  slots = List.filled_by(6 + draw.below(9), i => {
    opening("{i}", 1 + i * 12, 15 * (1 + draw.below(6)), Place.all[draw.below(3) / 2])
  })

  var spare = slots.map(slot => Int(slot.minutes)), chains = List<Chain>()
  for i in 0..requests {
    way = List.filled_by(1 + draw.below(4), _ => draw.below(slots.size)).sorted()
    var parts = List<Part>(), ready = 0
    for step, at in way {
      if spare[at] == 0 { continue }
      minutes = min(spare[at], 5 * (1 + draw.below(12)))
      spare[at] -= minutes
      longest_wait = ((way.get(step + 1) else at + 2) - at) * 12 - 2
      wait = if longest_wait < 0 or draw.below(3) > 0 { 0 } else { min(72, longest_wait) }
      parts.push(Part { minutes, place: slots[at].place, wait })
      ready = at * 12 + 3 + wait
    }

    if parts.is_empty() { continue }
    chains.push(in_steps("r{i}", ready + 24 * draw.below(5), parts, asked: i))
  }

  (chains, slots)
}

// Up to 20 slots, a day apart, that are made to hold the requests with at most 10 minutes to spare.
fn tight_week(edit draw: random.Rng, requests: Int) -> (List<Chain>, List<Opening>) {
  places = List.filled_by(2 + draw.below(19), _ => Place.all[draw.below(4) / 3])
  var used = List.filled(places.size, 0), chains = List<Chain>()
  for i in 0..requests {
    way = List.filled_by(min(4, 1 + draw.below(6)), _ => draw.below(places.size)).sorted()
    var parts = List<Part>()
    for at in way {
      parts.push(Part { minutes: 1 + draw.below(22), place: places[at] })
      used[at] += parts[parts.size - 1].minutes
    }

    chains.push(in_steps("r{i}", (way[way.size - 1] + 1 + draw.below(20)) * 24, parts, asked: i))
  }

  slack = 1 + draw.below(11)
  slots = List.filled_by(places.size, at => {
    opening("{at}", 1 + at * 24, max(1, used[at] + draw.below(slack)), places[at])
  })

  (chains, slots)
}

test "a week of up to eight requests is planned in full when they fit" {
  set_time_limit(2m)
  var draw = random.new(2)
  for week in 0..6_000 {
    requests = 4 + week % 5
    (chains, slots) = if week < 5_000 {
      week_that_fits(edit draw, requests)
    } else {
      tight_week(edit draw, requests)
    }

    expect ids(plan(chains, slots, UnderWay {}, hour(0)).steps_left_out()) == ""
  }
}

// Up to 12 slots, half a day apart, and up to 10 requests of up to four steps.
fn sample_week(edit draw: random.Rng) -> (List<Chain>, List<Opening>) {
  slots = List.filled_by(4 + draw.below(9), i => {
    opening("{i}", 1 + i * 12, 15 * (1 + draw.below(8)), Place.all[draw.below(3) / 2])
  })

  chains = List.filled_by(1 + draw.below(10), i => {
    parts = List.filled_by(1 + draw.below(2) * draw.below(4), _ => Part {
      minutes: 5 * (1 + draw.below(9)),
      place: Place.all[draw.below(3) / 2],
      wait: waits[draw.below(4)],
    })

    in_steps("r{i}", 24 * (1 + draw.below(7)), parts, asked: i)
  })

  (chains, slots)
}

// The requests as they're given to the next plan, once this one has been saved.
fn after_plan(chains: [Chain], schedule: Schedule) -> List<Chain> {
  chains.map(chain => Chain {
    steps: chain.steps.map(step => {
      own = schedule.agendas.first_where(it => it.jobs.any(job => job.key() == step.key()))
      last_slot = own?.opening.id
      chosen_slot = if step.chosen_slot == last_slot { copy last_slot } else { none }
      Job { ..step, last_slot, chosen_slot }
    }),
  })
}

fn Schedule.has_place_for(self, chain: Chain) -> Bool {
  @slots_of(chain.id()).size == chain.steps.size
}

// With few tries, the search gives up on these weeks as it does on crowded ones.
test "adding a slot costs no request its place, unless one whose turn is earlier gets one" {
  set_time_limit(2m)
  (tries, is_crowded) = (each(0, 30, 300), each(false, true))
  var draw = random.new(3)
  for _ in 0..600 {
    (drawn, slots) = if is_crowded { week_that_fits(edit draw, 16) } else { sample_week(edit draw) }
    var chains = drawn.map(chain => {
      with_choices(chain, chain.steps.map(_ => slots.get(draw.below(slots.size * 8))?.id))
    })

    var to_add = copy slots, so_far = List<Opening>()
    draw.shuffle(edit to_add)
    var last = plan(chains, so_far, UnderWay {}, hour(0))
    for slot in to_add {
      so_far = (so_far + [slot]).sorted_by(it => it.starts)
      next =
        plan(chains, so_far, UnderWay {}, hour(0), if draw.below(2) == 0 { tries } else { 3_000 })
      in_turn = chains.sorted_by(it => it.first().deadline)
      changed = in_turn.first_where(it => next.has_place_for(it) != last.has_place_for(it))
      expect changed is none or next.has_place_for(changed else never)
      last = next
      chains = after_plan(chains, last)
    }
  }
}
