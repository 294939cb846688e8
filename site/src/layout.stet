// The frames around the screens.
import avatar { Avatar }
import drafts
import icons { Icon }
import router
import widgets/dialog
import widgets/menus
import widgets/toasts
import widgets/tooltips
import ../../src/account
import ../../src/desk
import ./sign_in { SignInAgain }

// Goes around every screen, including the sign-in form.
pub view Layout(children: view()) {
  <title>"Weeks of Stories Left"</title>
  if Server.session_ended { <SignInAgain/> }

  // An invisible screen keeps its typing and its scroll position.
  <div class.signed-out={Server.session_ended}>
    children()
    <drafts.UnsavedDrafts/>
    <dialog.ConfirmDialog/>
    <toasts.ToastList/>
    <tooltips.Tooltips/>
  </div>

  // The last title wins, and the screen's may be private.
  if Server.session_ended { <title>"Sign in again"</title> }
}

// Goes around the screens that need no account.
pub view Lobby(children: view()) in Layout { <LobbyFrame>children()</LobbyFrame> }

// The error page draws this itself, since it takes the place of a screen that's in another layout.
pub view LobbyFrame(children: view()) {
  <main class="flow narrow lobby">
    <Brand/>
    <p class="tagline">"An editorial calendar that knows when you'd run out."</p>
    children()
  </main>
}

// Goes around the screens that need an account.
pub view Shell(children: view()) in Layout {
  live name = await Server.account.my_name()
  live is_editor = await Server.account.is_editor()
  live waiting_count = await Server.desk.waiting_count()

  task live { await Server.follow_changes() }

  <div class="shell">
    <header>
      <Brand/>
      <nav>
        <NavLink section=""><Icon name={icons.hourglass}/>"Forecast"</NavLink>
        <NavLink section="calendar"><Icon name={icons.calendar_days}/>"Calendar"</NavLink>
        <NavLink section="timeline"><Icon name={icons.chart_no_axes_gantt}/>"Timeline"</NavLink>
        <NavLink section="pieces"><Icon name={icons.files}/>"Pieces"</NavLink>
        <NavLink section="desk">
          <Icon name={icons.inbox}/>"Desk"
          if @waiting_count > 0 { <span class="badge primary">"{@waiting_count}"</span> }
        </NavLink>
      </nav>
      <div class="row">
        <a class="button" href="/write" aria-label="New piece">
          <Icon name={icons.pen_line}/><span class="wide-only">"New piece"</span>
        </a>
        <AccountMenu name={@name} is_editor={@is_editor}/>
      </div>
    </header>
    children()
  </div>
}

view Brand() {
  <a class="brand" href="/" aria-label="Weeks of Stories Left">
    <Icon name={icons.newspaper}/><span>"Weeks of Stories Left"</span>
  </a>
}

view NavLink(section: Str, children: view()) {
  live is_current = (router.segments().first() else "") == section

  // A hole in an address can't be empty.
  <a
    href={if section.is_empty() { "/" } else { "/{section}" }}
    aria-current={if @is_current { "page" }}
  >
    children()
  </a>
}

view AccountMenu(name: Str, is_editor: Bool) {
  <menus.Menu class="ghost account-menu" aria-label="Account menu">
    view label() {
      <Avatar name={name}/>
      <span class="wide-only">{name}</span>
      <Icon name={icons.chevron_down}/>
    }
    <menus.MenuLink href="/account">"Your account"</menus.MenuLink>
    if is_editor { <menus.MenuLink href="/people">"People"</menus.MenuLink> }
    <menus.MenuItem on.click={Server.sign_out("/")}>"Sign out"</menus.MenuItem>
  </menus.Menu>
}

// An input and its label. If what's typed is refused, Stet puts the reason after the label, inside
// the div.
pub view Field(label: Str, ...input) {<div><label>{label} <input .../></label></div>}
