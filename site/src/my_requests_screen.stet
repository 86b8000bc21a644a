// A child's one screen, where they ask for things and see how each is getting on.
import calls
import icons { Icon }
import time { Date }
import widgets/dialog
import ../../src/asking { OwnWish }
import ../../src/my_requests { MyRequest, Progress }
import ./layout { Shell }
import ./wish_forms { NewWishForm, WishDialog }
import ./words
import ../../src/account

view MyRequestsScreen() at "/requests" in Shell {
  live me = await Server.account.me()
  live mine = await Server.my_requests.list()

  <title>"My requests"</title>
  <h1>"Hello, {@me.name}"</h1>
  <div class="child-desk">
    <div class="stack">
      <h2>"Your requests"</h2>
      if @mine.current.is_empty() {
        <p class="empty">"Nothing yet. The sooner you ask, the easier it is to fit in."</p>
      }
      <ul class="cards current">
        for request in @mine.current {
          <RequestCard request={request} parent_name={@mine.parent_name} today={@mine.today}/>
        }
      </ul>
    </div>
    <div class="stack asking">
      <h2>"Ask for something"</h2>
      <NewWishForm parent_name={@mine.parent_name} today={@mine.today}/>
    </div>
    if not @mine.earlier.is_empty() {
      <div class="stack">
        <h2>"Earlier"</h2>
        <ul class="cards earlier">
          for request in @mine.earlier {
            <RequestCard request={request} parent_name={@mine.parent_name} today={@mine.today}/>
          }
        </ul>
      </div>
    }
  </div>
}

view RequestCard(request: MyRequest, parent_name: Str, today: Date) {
  live wish = request.wish
  live decision = calls.deciding_on(OwnWish { id: request.id, wish: @wish })
  live is_closed = request.progress is :done | :withdrawn
  var is_changing = false

  <li class="card request">
    <div class="row">
      <hgroup>
        <h3>{@wish.title}</h3>
        <p class="deadline" class.danger={request.is_past_due and is_open(request.progress)}>
          if request.is_past_due { "Was needed by " } else { "Needed by " }
          {words.when(words.deadline(@wish), today)}
        </p>
      </hgroup>
      if not @is_closed {
        <button
          class="ghost small end"
          aria-label="Change {@wish.title}"
          on.click={@is_changing = true}
        >
          if request.progress is :declined(_) { "Change and ask again" } else { "Change" }
        </button>
      }
      if is_open(request.progress) {
        <button
          class="ghost small"
          aria-label="Withdraw {@wish.title}"
          on.click={
            question = "Don't need “{@wish.title}” any more?"
            if await dialog.confirm(question, accept: "Withdraw it", decline: "Keep it") {
              await Server.asking.withdraw(@decision.seen)
            }
          }
        >
          "Withdraw"
        </button>
      }
    </div>
    if not @wish.details.is_blank() { <p class="details">{@wish.details}</p> }
    <ProgressLine request={request} parent_name={parent_name} today={today}/>
    if @is_changing {
      <WishDialog
        request={request}
        parent_name={parent_name}
        today={today}
        on.close={@is_changing = false}
      />
    }
  </li>
}

fn is_open(progress: Progress) -> Bool { progress is not :done | :withdrawn | :declined(_) }

view ProgressLine(request: MyRequest, parent_name: Str, today: Date) {
  match request.progress {
    :declined(reply) => <p class="progress no">
      <Icon name={icons.message_circle}/>"{parent_name} said no: “{reply}”"
    </p>
    :done => <p class="progress yes"><Icon name={icons.party_popper}/>"It's done!"</p>
    :withdrawn => <p class="progress"><Icon name={icons.undo_2}/>"You withdrew this."</p>
    _ if request.is_past_due => <p class="progress no">
      <Icon name={icons.alarm_clock}/>"The time has passed. If you still need it, pick a new day."
    </p>
    :waiting => <p class="progress">
      <Icon name={icons.hourglass}/>"Waiting for {parent_name} to answer."
    </p>
    :sent_back => <p class="progress">
      <Icon name={icons.hourglass}/>"You changed this, so it's back with {parent_name}."
    </p>
    :expected(ready) => <p class="progress yes">
      <Icon name={icons.calendar_check}/>"Expect it by {words.when(ready, today)}."
    </p>
    :missed => <p class="progress maybe">
      <Icon name={icons.calendar_search}/>
      "Its time has gone by. Check with {parent_name} whether it's done."
    </p>
    :no_time_yet => <p class="progress maybe">
      <Icon name={icons.calendar_search}/>
      "{parent_name} said yes, but hasn't found a time for it yet."
    </p>
  }
}
