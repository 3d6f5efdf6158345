// What the screens share.
import avatar { Avatar }
import icons { Icon }
import router
import widgets/dialog
import widgets/menus
import widgets/toasts
import widgets/tooltips
import ../../src/account
import ./direction { isolated }
import ./sign_in { SignInAgain }

// Goes around every screen, including the sign-in form.
pub view Layout(children: view()) {
  <title>"The Post That Moved Us"</title>
  if Server.session_ended { <SignInAgain/> }

  // An invisible screen keeps its typing and its scroll position.
  <div class.signed-out={Server.session_ended}>children()</div>

  // The last title wins, and the screen's may be private.
  if Server.session_ended { <title>"Sign in again"</title> }
}

// Goes around the screens that a visitor uses to get a password.
pub view Doorway(children: view()) in Layout { <main class="flow narrow">children()</main> }

// Goes around the screens that need an account.
pub view Office(children: view()) in Layout {
  live me = await Server.account.me()

  task live { await Server.follow_changes() }

  <div class="shell">
    <header>
      <a class="brand" href="/"><Icon name={icons.cloud_sun_rain}/>"The Post That Moved Us"</a>
      <nav>
        <a href="/" aria-current={current_if_under("")}><Icon name={icons.radar}/>"Board"</a>
        <a href="/standings" aria-current={current_if_under("standings")}>
          <Icon name={icons.trophy}/>"Standings"
        </a>
        <a href="/archive" aria-current={current_if_under("archive")}>
          <Icon name={icons.archive}/>"Archive"
        </a>
        if @me.is_lead {
          <a href="/people" aria-current={current_if_under("people")}>
            <Icon name={icons.users}/>
            "People"
          </a>
        }
      </nav>
      <AccountMenu me={@me}/>
    </header>
    <main class="flow">children()</main>
  </div>
  <dialog.ConfirmDialog/>
  <toasts.ToastList/>
  <tooltips.Tooltips/>
}

fn current_if_under(segment: Str) -> Literal? {
  if (router.segments().first() else "") == segment { "page" } else { none }
}

view AccountMenu(me: account.Me) {
  <menus.Menu aria-label="Account menu" class="ghost">
    view label() {
      <Avatar name={me.name}/>
      <span class="wide-only">{isolated(me.name)}</span>
    }
    <menus.MenuLink href="/account">"Your account"</menus.MenuLink>
    <menus.MenuItem on.click={Server.sign_out("/")}>"Sign out"</menus.MenuItem>
  </menus.Menu>
}

// An input and its label. If what's typed is refused, Stet puts the reason after the label, inside
// the div.
pub view Field(label: Str, hint: Str? = none, ...input) {
  <div>
    <label>
      {label}
      <input aria-label={label} .../>
      if hint is some(words) { <small>{words}</small> }
    </label>
  </div>
}
