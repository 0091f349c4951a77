// What the screens share.
import avatar { Avatar }
import icons { Icon }
import router
import widgets/dialog
import widgets/menus
import widgets/toasts
import widgets/tooltips
import ../../src/account { Me }
import ../../src/timetable
import ./dig_clock
import ./sign_in { SignInAgain }
import ./watch { Alerts }

// Goes around every screen.
pub view Layout(children: view()) {
  // Setting a password ends the session, and that screen goes on to offer its own sign-in.
  live is_locked = Server.session_ended and router.segments() != ["reset"]

  <title>"Turns Through the Squeeze"</title>
  if @is_locked { <SignInAgain/> }

  // An invisible screen keeps its typing and its scroll position.
  <div class.signed-out={@is_locked}>children()</div>
  <dialog.ConfirmDialog/>
  <toasts.ToastList/>
  <tooltips.Tooltips/>

  // The last title wins, and the screen's may be private.
  if @is_locked { <title>"Sign in again"</title> }
}

// Goes around the screens that a visitor may see.
pub view Porch(children: view()) in Layout {
  <main class="flow narrow">
    if not Server.session_ended { <AlertsIfSignedIn/> }
    children()
  </main>
}

// A visitor is refused the watch, so this doesn't await it. The alerts need the clock to tick.
view AlertsIfSignedIn() {
  live right_now = Server.timetable.watch()

  task live {
    run while @right_now is not none

    await Server.follow_changes()
  }

  if @right_now is some(watch) {
    <p><dig_clock.Ticker/></p>
    <Alerts watch={watch}/>
  }
}

// Goes around the screens that need an account.
pub view Shell(children: view()) in Layout {
  live me = await Server.account.me()
  live right_now = await Server.timetable.watch()

  task live { await Server.follow_changes() }

  <div class="shell">
    <header>
      <a class="brand" href="/"><Icon name={icons.mountain}/>"The Squeeze"</a>
      <nav>
        <NavLink href="/"><Icon name={icons.calendar_clock}/>"Timetable"</NavLink>
        <NavLink href="/safety"><Icon name={icons.hard_hat}/>"Safety"</NavLink>
        <NavLink href="/logbook"><Icon name={icons.notebook_text}/>"Logbook"</NavLink>
        if @me.role is :officer {
          <NavLink href="/people"><Icon name={icons.users}/>"People"</NavLink>
        }
      </nav>
      <div class="row"><dig_clock.Ticker/><AccountMenu me={@me}/></div>
    </header>
    <main class="flow"><Alerts watch={@right_now}/>children()</main>
  </div>
}

view NavLink(href: Href, children: view()) {
  live is_current = Text("/{router.segments().first() else ""}") == Text("{href}")

  <a href={href} aria-current={if @is_current { "page" }}>
    children()
  </a>
}

view AccountMenu(me: Me) {
  <menus.Menu aria-label="Account" class="ghost">
    view label() {
      <Avatar name={me.name}/> <span class="wide-only">{me.name}</span>
    }
    <menus.MenuLink href="/account">"Your account"</menus.MenuLink>
    <menus.MenuItem on.click={Server.sign_out("/")}>"Sign out"</menus.MenuItem>
  </menus.Menu>
}

// An input and its label. If what's typed is refused, Stet puts the reason after the label, inside
// the div.
pub view Field(label: Str, ...input) {<div><label>{label} <input .../></label></div>}
