// A child's request, and the ways in which it can change.
import calls
import server/private_rows { Private }
import server/store
import ../share/step { Steps }
import ./checklist { Checklist }
import ./job { Chain, Job }
import ./old_rows { RequestV1 }

pub type Title = Text
  where not it.is_blank() and it.char_count() <= 80, "Say what you need, in up to 80 characters."

pub type Details = Text where it.char_count() <= 500, "Keep this to 500 characters."

pub type Reply = Text
  where not it.is_blank() and it.char_count() <= 500, "Write a reply of up to 500 characters."

// The parent's own, which is saved apart from its request.
pub type Note = Text where it.char_count() <= 500, "Keep the note to 500 characters."

// The part of a request that the child writes.
pub data Need { title: Title, details: Details, deadline: Moment }

// A request can be done on the spot, without being accepted.
pub type Status = waiting | accepted | declined(Reply) | done(was_accepted: Bool) | withdrawn

// `revised_at` is when its child last changed the Need, and `changed_at` is when that or the status
// last changed. It has a `checklist` from when it's accepted until it's declined. If its child has
// changed it since the parent answered, `answered_for` is the deadline that it had then.
pub data Request {
  need: Need,
  posted_at: Moment,
  changed_at: Moment,
  status: Status = :waiting,
  checklist: Checklist? = none,
  answered_for: Moment? = none,
  revised_at: Moment? = none,
}

pub Request is store.Row {
  version = 2
  fn upgrade(take old: RequestV1) -> Request { old.upgraded() }
}

// A request is saved under its family's id and its own. Its owner is the child who asked.
pub type Key = (Text, Text)

// `open` goes by family and then by child, and `posted` by child and then by time.
pub data RequestIndexes {
  open: store.Index<(Text, Text)>,
  child: store.Index<Text>,
  posted: store.Index<(Text, Moment)>,
}

pub RequestIndexes is store.Indexes<Key, Private<Request>> {
  fn add_keys(edit self, key: Key, stored: Private<Request>) {
    @child.add(stored.owner)
    @posted.add((stored.owner, stored.read_for_index(@posted).posted_at))
    if stored.read_for_index(@open).is_open() { @open.add((key.0, stored.owner)) }
  }
}

pub fn Request.is_open(self) -> Bool { @status is :waiting | :accepted }

// What its child may know of it.
pub fn Request.without_steps(self) -> Request { Request { ..self, checklist: none } }

// When its child asked for it as it now reads, which is its turn in a tie.
pub fn Request.asked_at(self) -> Moment { @revised_at else @posted_at }

// Only an accepted request is planned.
pub fn Request.as_chain(self, id: Str) -> Chain? {
  if @status is not :accepted { return none }
  list = try @checklist
  (to_do, not_before) = (list.to_do, list.not_before())
  steps = List.filled_by(to_do.size, position => Job {
    request_id: id,
    place: to_do[position].place,
    minutes: to_do[position].minutes,
    deadline: @need.deadline,
    asked_at: @asked_at(),
    step_id: to_do[position].id,
    position,
    is_last: position == to_do.size - 1,
    wait_hours: to_do[position].wait_hours,
    not_before,
  })

  Chain { steps }
}

// ## What the child does

// The parent agreed to a particular thing by a particular time, so any change is sent back to them.
pub fn Request.revise(edit self, need: Need, now: Moment) {
  claim succeeds == (old @status is not :done(_) and old @status is not :withdrawn)
  claim if succeeds { @need == need }
  claim if @need != old @need { @status is :waiting }
  claim if need == old @need { identical(self, old self) }
  claim identical(@checklist, old @checklist) and @posted_at == old @posted_at
  claim if @need != old @need { @revised_at == now }

  if @status is :done(_) | :withdrawn { fail @refusal() }
  if need == @need { return }
  if @status is not :waiting { @answered_for = @need.deadline }
  @need = need
  @revised_at = now
  @set_status(:waiting, now)
}

pub fn Request.withdraw(edit self, now: Moment) {
  claim succeeds == old @is_open()
  claim if succeeds {
    identical(self, Request { ..old self, status: :withdrawn, changed_at: now })
  }

  if not @is_open() { fail @refusal() }
  @set_status(:withdrawn, now)
}

// ## What the parent does

// `to_do` takes the place of its unticked steps.
pub fn Request.accept(edit self, to_do: Steps, now: Moment) {
  spec ticked = (old @checklist)?.ticked else []
  claim succeeds
    == (old @is_open() and now < old @need.deadline and checklist.can_follow(ticked, to_do))
  claim if succeeds { @status is :accepted and is_same_ask(self, old self) }
  claim if succeeds { @checklist?.to_do == to_do and @checklist?.ticked == ticked }

  if not @is_open() { fail @refusal() }
  if @need.deadline <= now {
    fail calls.invalid("Its deadline has passed, so it can only be marked as done or declined.")
  }

  changed = checklist.with_steps(@checklist, to_do)
  if @status is :accepted and @checklist == changed { return }
  @checklist = changed
  @answer(:accepted, now)
}

pub fn Request.decline(edit self, reply: Reply, now: Moment) {
  claim succeeds == old @is_open()
  claim if succeeds {
    @status == :declined(reply) and @checklist is none and is_same_ask(self, old self)
  }

  if not @is_open() { fail @refusal() }
  @checklist = none
  @answer(:declined(reply), now)
}

pub fn Request.finish(edit self, now: Moment) {
  claim succeeds == old @is_open()
  claim if succeeds { @status == :done(old @status is :accepted) }
  claim identical(@checklist, old @checklist) and is_same_ask(self, old self)

  if not @is_open() { fail @refusal() }
  @answer(:done(was_accepted: @status is :accepted), now)
}

pub fn Request.tick(edit self, step_id: Int, now: Moment) {
  claim is_same_ask(self, old self)
  claim if succeeds {
    old @status is :accepted and (old @checklist)?.to_do[0].id == step_id
  }

  claim if succeeds and old @checklist is some(was) {
    if was.to_do.size == 1 {
      @status == :done(true) and identical(@checklist, old @checklist)
    } else {
      @status is :accepted
        and @checklist is some(list)
        and list.is_one_tick_past(was)
        and list.ticked.last()?.at == now
    }
  }

  if not @is_open() { fail @refusal() }
  (:accepted, some(list)) = (@status, @checklist)
    else fail calls.invalid("Accept “{@need.title}” before ticking its steps.")
  if list.to_do[0].id != step_id { fail calls.invalid("Steps are ticked in order.") }
  if list.with_tick(now) is some(ticked) { @checklist = ticked } else { @finish(now) }
}

pub fn Request.untick(edit self, step_id: Int) {
  claim identical(self, Request { ..old self, checklist: @checklist })
  claim if succeeds {
    @is_open()
      and old @checklist is some(was)
      and @checklist is some(list)
      and was.is_one_tick_past(list)
  }

  if not @is_open() { fail @refusal() }
  list = @checklist else fail calls.invalid("None of its steps is ticked.")
  @checklist = list.without_tick(step_id)
}

// A child can't change a request that's done, so its old acceptance still stands.
pub fn Request.reopen(edit self, now: Moment) {
  claim succeeds == (old @status is :done(_) | :declined(_))
  claim if succeeds {
    @status == if old @status is :done(true) { Status.accepted } else { :waiting }
  }

  claim identical(@checklist, old @checklist) and is_same_ask(self, old self)

  status: Status = match @status {
    :done(true) => :accepted
    :done(false) | :declined(_) => :waiting
    :waiting | :accepted | :withdrawn => fail @refusal()
  }

  @set_status(status, now)
}

// ## Helpers

fn Request.answer(edit self, take status: Status, now: Moment) {
  @answered_for = none
  @set_status(status, now)
}

fn Request.set_status(edit self, take status: Status, now: Moment) {
  @status = status
  @changed_at = now
}

// Tells someone whose screen was behind what has become of the request.
fn Request.refusal(self) -> calls.CallError {
  calls.invalid(match @status {
    :waiting | :accepted => "“{@need.title}” is still open."
    :declined(_) => "“{@need.title}” has been declined."
    :done(_) => "“{@need.title}” has already been done."
    :withdrawn => "“{@need.title}” isn't needed any more."
  })
}

// ## For the claims

// What the child asked for, and when, is as it was.
spec fn is_same_ask(request: Request, was: Request) -> Bool {
  identical(request.need, was.need)
    and request.posted_at == was.posted_at
    and request.revised_at == was.revised_at
}
