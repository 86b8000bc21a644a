// What scenes share, for calling the server as the page would. `play` is in main.tests, since only
// that can start the server.
//
// `Server.FILE.NAME(…)` makes a call. A client's `send` sends it and returns the result, or fails
// as it would on the page. `post_call` returns the whole reply.
import calls { Edit, Seen }
import time { Date, TimeOfDay }
import server/scenarios {
  Checkpoint, Reply, TestClient, anonymous, as_user, becomes_true, checkpoint, last_as_reply,
}
import ../share/place_and_length { Minutes, Place }
import ../share/step { Step, Steps }
import ../share/when { When }
import ./account
import ./asking { Wish }
import ./choosing
import ./deciding { Asked }
import ./desk
import ./family
import ./my_requests { Progress }
import ./slots { FreeTime, OwnSlot }
import ./week

// ## Times

// Scenes start on Monday, March 1, 2027, just after 09:00 UTC. So Friday is `march(5)`, and every
// `day` below is a day of March.
pub fn march(day: Int) -> Date { Date.of(2027, 3, day) else panic("no such day") }

pub fn clock_time(text: Str) -> TimeOfDay { TimeOfDay.parse(text) else panic("no such time") }

pub fn at(day: Int, time: Str) -> When { When { day: march(day), time: clock_time(time) } }

// ## People

pub fn joined(name: Str, zone: Str = "UTC") -> TestClient {
  since = checkpoint()
  _ = post_join(name, none)
  as_user(name).with_login(post_join(name, mailed_code(name, since), zone))
}

pub fn post_join(name: Str, code: Text?, zone: Str = "UTC") -> Reply {
  anonymous().post_call(Server.account.join(name, "{name}@example.com", "a-password", zone, code))
}

// Returns the code in the newest mail to them, which starts with that or with a link that ends in
// it.
pub fn mailed_code(name: Str, since: Checkpoint) -> Text {
  to_them: Text = "MAIL {name.lower_ascii()}@example.com"
  expect becomes_true(20s, () => not since.outgoing_calls(to_them).is_empty())
  line = copy last_as_reply(since.outgoing_calls(to_them)).body.lines()[0]
  Text(line.cut('#').1 else line)
}

// Adds a child, whose username is their name, and signs them in.
pub fn child_of(parent: TestClient, name: Str) -> TestClient {
  _ = parent.send(Server.family.add_child(name, name, "a-password"))
  as_user(name).with_login(anonymous().post_call(Server.account.sign_in(name, "a-password")))
}

pub fn id_of(parent: TestClient, name: Str) -> Text {
  listed = parent.send(Server.family.children())
  copy (listed.first_where(child => child.name == name) else panic("no such child")).id
}

// ## Slots

pub fn free_time(day: Int, at: Str, minutes: Minutes, place: Place = :home) -> FreeTime {
  FreeTime { day: march(day), time: clock_time(at), minutes, place }
}

pub fn add_slot(
  parent: TestClient,
  day: Int,
  at: Str,
  minutes: Minutes,
  place: Place = :home,
) -> Text {
  parent.send(Server.slots.add(free_time(day, at, minutes, place)))
}

// The first slot on a day of March.
pub fn slot_on(parent: TestClient, day: Int) -> OwnSlot {
  all = parent.send(Server.week.get(none)).slots
  copy (all.first_where(slot => slot.own.free_time.day.day == day) else panic("there's none")).own
}

pub fn resize(parent: TestClient, day: Int, minutes: Int) {
  OwnSlot { id, free_time } = slot_on(parent, day)
  _ = parent.send(Server.slots.change(id, Edit.of(free_time, FreeTime { ..free_time, minutes })))
}

// ## What a child does and is told

pub fn wish(title: Str, day: Int, at: Str = "08:00") -> Wish {
  Wish { title, day: march(day), time: clock_time(at) }
}

pub fn ask(child: TestClient, title: Str, day: Int, at: Str = "08:00") -> Text {
  child.send(Server.asking.post(wish(title, day, at)))
}

// How a child's first request is getting on.
pub fn progress(child: TestClient) -> Progress {
  copy child.send(Server.my_requests.list()).current[0].progress
}

pub fn ready(day: Int, time: Str) -> Progress { :expected(at(day, time)) }

// ## What the parent does and is told

pub fn as_waiting(id: Str, asked_for: Wish) -> Seen<Asked> {
  Seen.of(Asked { id, wish: asked_for, status: :waiting })
}

pub fn as_accepted(id: Str, asked_for: Wish, to_do: Steps) -> Seen<Asked> {
  Seen.of(Asked { id, wish: asked_for, status: :accepted, to_do })
}

// An open request, as the parent's desk has it now.
pub fn on_desk(parent: TestClient, id: Str) -> Seen<Asked> {
  shown = parent.send(Server.desk.get())
  all = shown.waiting
    + shown.misfits.map(it => it.card)
    + shown.coming.flat_map(it => it.steps.map(step => step.card))
  Seen.of((all.first_where(card => card.asked.id == id) else panic("it isn't open")).asked)
}

pub fn one_step(minutes: Minutes, place: Place = :home) -> Steps {
  [Step { id: 0, place, minutes }]
}

// Has a child ask for something by 08:00 on that day, and their parent accept it.
pub fn agree(parent: TestClient, child: TestClient, title: Str, day: Int, steps: Steps) -> Text {
  id = ask(child, title, day)
  parent.send(Server.deciding.accept(as_waiting(id, wish(title, day)), steps))
  id
}

pub fn tick_step(parent: TestClient, id: Str, step: Step) {
  parent.send(Server.deciding.tick(on_desk(parent, id), step.id))
}

pub fn mark_as_done(parent: TestClient, id: Str) {
  parent.send(Server.deciding.finish(on_desk(parent, id)))
}

pub fn choose_day(parent: TestClient, id: Str, day: Int, step_id: Int = 0) {
  parent.send(Server.choosing.choose(on_desk(parent, id), step_id, Seen.of(slot_on(parent, day))))
}

// Each slot that has work, as its day of March and its steps. One with no name gives its title.
pub fn placed(parent: TestClient) -> List<Text> {
  parent.send(Server.desk.get()).coming.map(slot => {
    names = slot.steps.map(it => {
      name = it.card.asked.to_do[it.position].name
      Text(if name == "" { it.card.asked.wish.title[..] } else { name[..] })
    })

    "{slot.own.free_time.day.day}: {names.join(" ")}"
  })
}

// ## The week that most scenes start from

pub data Household { mom: TestClient, maya: TestClient, leo: TestClient }

// Home on Monday and Wednesday evenings, and near shops at lunch on Tuesday and Thursday.
pub fn household() -> Household {
  mom = joined("Mom")
  for day in [1, 3] {
    _ = (add_slot(mom, day, "19:00", 60), add_slot(mom, day + 1, "12:00", 30, :shops))
  }

  Household { mom, maya: child_of(mom, "Maya"), leo: child_of(mom, "Leo") }
}

pub const buy = Step { id: 0, name: "Buy", place: :shops, minutes: 20 }
pub const bake = Step { id: 1, name: "Bake", place: :home, minutes: 45 }
pub const glue = Step { id: 0, name: "Glue", place: :home, minutes: 30 }
pub const paint = Step { id: 1, name: "Paint", place: :home, minutes: 30 }

// Leo's is due on Thursday, so it's planned for Wednesday.
pub fn uniform(home: Household) -> Text { agree(home.mom, home.leo, "Uniform", 4, one_step(30)) }
