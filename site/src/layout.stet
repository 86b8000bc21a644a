// What the screens share.
import avatar { Avatar }
import icons { Icon }
import router
import widgets/dialog
import widgets/menus
import widgets/toasts
import widgets/tooltips
import ../../src/account
import ./sign_in { SignInAgain }

// Goes around every screen.
pub view Layout(children: view()) {
  <title>"I Need It by Friday"</title>
  if Server.session_ended { <SignInAgain/> }

  // An invisible screen keeps its typing and its scroll position.
  <div class.signed-out={Server.session_ended}>children()</div>

  // The last title wins, and the screen's may be private.
  if Server.session_ended { <title>"Sign in again"</title> }
}

// Goes around a form that a visitor may use.
pub view NarrowLayout(children: view()) in Layout { <main class="flow narrow">children()</main> }

// Goes around the screens that need an account.
pub view Shell(children: view()) in Layout {
  live me = await Server.account.me()

  // Shows what the rest of the family has done meanwhile.
  task live { await Server.follow_changes() }

  // Deadlines pass and days turn over with nobody saving anything.
  task keep_time {
    loop {
      await sleep(1m)
      Server.refresh()
    }
  }

  <div class="shell">
    <header>
      <a class="brand" href="/"><Icon name={icons.calendar_heart}/>"I Need It by Friday"</a>
      if @me.is_parent { <ParentLinks/> }
      <div class="row end"><AccountMenu name={@me.name}/></div>
    </header>
    <main class="flow">children()</main>
  </div>
  <dialog.ConfirmDialog/>
  <toasts.ToastList/>
  <tooltips.Tooltips/>
}

view AccountMenu(name: Str) {
  <menus.Menu class="ghost" aria-label="Your account">
    view label() {
      <Avatar name={name}/>
      <span class="wide-only">{name}</span>
    }
    <menus.MenuLink href="/account">"Change password"</menus.MenuLink>
    // This waits for unfinished saves itself, and holds even if the tab is closed meanwhile.
    <menus.MenuItem on.click={Server.sign_out("/")}>"Sign out"</menus.MenuItem>
  </menus.Menu>
}

view ParentLinks() {
  live screen = router.segments().first() else ""

  <nav>
    <a href="/desk" aria-current={if @screen == "desk" { "page" }}>
      <Icon name={icons.inbox}/>"Desk"
    </a>
    <a href="/week" aria-current={if @screen == "week" { "page" }}>
      <Icon name={icons.calendar_days}/>"Week"
    </a>
    <a href="/history" aria-current={if @screen == "history" { "page" }}>
      <Icon name={icons.archive}/>"History"
    </a>
    <a href="/family" aria-current={if @screen == "family" { "page" }}>
      <Icon name={icons.users}/>"Family"
    </a>
  </nav>
}

// An input and its label. If what's typed is refused, Stet puts the reason after the label, inside
// the div.
pub view Field(label: Str, ...input) {<div><label>{label} <input .../></label></div>}
