// A child's one screen, where they ask for things and see how each is getting on.
import calls
import icons { Icon }
import time { Date }
import widgets/dialog
import ../../src/asking { OwnWish }
import ../../src/my_requests { MyRequest, Progress }
import ./layout { Shell }
import ./wish_forms { NewWishForm, WishDialog }
import ./words
import ../../src/account

view MyRequestsScreen() at "/requests" in Shell {
  live me = await Server.account.me()
  live mine = await Server.my_requests.list()

  // A card starts over when it moves to the other list, so the screen holds its dialog.
  var changing_id: Text? = none
  live changing = (@mine.current + @mine.earlier).first_where(it => it.id == @changing_id)

  task forget_unlisted_request {
    run while @changing_id is not none and @changing is none

    @changing_id = none
  }

  <title>"My requests"</title>
  <header>
    <h1>"Hello, {@me.name}"</h1>
    <button class="primary to-form" on.click={Window.focus("new-wish")}>
      <Icon name={icons.plus}/>"Ask"
    </button>
  </header>
  <div class="child-desk">
    <div class="stack">
      <h2>"Your requests"</h2>
      if @mine.current.is_empty() {
        <p class="empty">"Nothing yet. The sooner you ask, the easier it is to fit in."</p>
      }
      <ul class="cards current">
        for request in @mine.current {
          <RequestCard
            request={request}
            parent_name={@mine.parent_name}
            today={@mine.today}
            on.revise={@changing_id = request.id}
          />
        }
      </ul>
    </div>
    <div class="stack asking">
      <h2>"Ask for something"</h2>
      <NewWishForm parent_name={@mine.parent_name} today={@mine.today}/>
    </div>
    if not @mine.earlier.is_empty() {
      <div class="stack">
        <h2>"Earlier"</h2>
        <ul class="cards earlier">
          for request in @mine.earlier {
            <RequestCard
              request={request}
              parent_name={@mine.parent_name}
              today={@mine.today}
              on.revise={@changing_id = request.id}
            />
          }
        </ul>
      </div>
    }
  </div>
  if @changing is some(request) {
    <WishDialog
      request={request}
      parent_name={@mine.parent_name}
      today={@mine.today}
      on.close={@changing_id = none}
    />
  }
}

view RequestCard(request: MyRequest, parent_name: Str, today: Date, on.revise) {
  live wish = request.wish

  <li class="card request">
    <hgroup>
      <h3>{@wish.title}</h3>
      <p class="deadline" class.danger={request.is_past_due and is_open(request.progress)}>
        if request.is_past_due { "Was needed by " } else { "Needed by " }
        {words.when(words.deadline(@wish), today)}
      </p>
    </hgroup>
    if not @wish.details.is_blank() { <p class="details">{@wish.details}</p> }
    <ProgressLine request={request} parent_name={parent_name} today={today}/>
    if request.progress is not :done | :withdrawn {
      <div class="row actions">
        <button class="ghost small" aria-label="Change {@wish.title}" on.click={on.revise()}>
          <Icon name={icons.pencil}/>
          if request.progress is :declined(_) { "Change and ask again" } else { "Change" }
        </button>
        if is_open(request.progress) {
          <WithdrawButton own={OwnWish { id: request.id, wish: @wish }}/>
        }
      </div>
    }
  </li>
}

view WithdrawButton(own: OwnWish) {
  live decision = calls.deciding_on(own)

  <button
    class="ghost small"
    aria-label="Withdraw {own.wish.title}"
    on.click={
      question = "Don't need “{own.wish.title}” any more?"
      if await dialog.confirm(question, accept: "Withdraw it", decline: "Keep it") {
        await Server.asking.withdraw(@decision.seen)
      }
    }
  >
    <Icon name={icons.x}/>
    "Withdraw"
  </button>
}

fn is_open(progress: Progress) -> Bool { progress is not :done | :withdrawn | :declined(_) }

view ProgressLine(request: MyRequest, parent_name: Str, today: Date) {
  match request.progress {
    :declined(reply) => <Said tone={:no} icon={icons.message_circle}>
      "{parent_name} said no: “{reply}”"
    </Said>
    :done => <Said tone={:yes} icon={icons.party_popper}>"It's done!"</Said>
    :withdrawn => <Said icon={icons.undo_2}>"You withdrew this."</Said>
    :missed => <Said tone={:maybe} icon={icons.calendar_search}>
      "Its time has gone by. Check with {parent_name} whether it's done."
    </Said>
    _ if request.is_past_due => <Said tone={:no} icon={icons.alarm_clock}>
      "The time has passed. If you still need it, pick a new day."
    </Said>
    :waiting => <Said icon={icons.hourglass}>"Waiting for {parent_name} to answer."</Said>
    :sent_back => <Said icon={icons.hourglass}>
      "You changed this, so it's back with {parent_name}."
    </Said>
    :expected(ready) => <Said tone={:yes} icon={icons.calendar_check}>
      "Expect it by {words.when(ready, today)}."
    </Said>
    :no_time_yet => <Said tone={:maybe} icon={icons.calendar_search}>
      "{parent_name} said yes, but hasn't found a time for it yet."
    </Said>
  }
}

type Tone = calm | yes | maybe | no

view Said(tone: Tone = :calm, icon: icons.Drawing, children: view()) {
  <p class="progress tone-{tone.name}"><Icon name={icon}/>children()</p>
}
