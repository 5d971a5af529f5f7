// The frames that go around the screens.
import avatar { Avatar }
import icons { Icon }
import router
import widgets/dialog
import widgets/menus
import widgets/toasts
import ../../src/account { Me }
import ./sign_in { SignInAgain }

// Goes around every screen.
pub view Layout(children: view()) {
  <title>"Party Room Draw"</title>
  if Server.session_ended { <SignInAgain/> }

  // An invisible screen keeps its typing and its scroll position.
  <div class.signed-out={Server.session_ended}>children()</div>
  <dialog.ConfirmDialog/>
  <toasts.ToastList/>

  // The last title wins, and the screen's may be private.
  if Server.session_ended { <title>"Sign in again"</title> }
}

// Goes around the screens that need no account.
pub view Doorstep(children: view()) in Layout { <main class="flow narrow">children()</main> }

// Goes around the screens that need an account.
pub view Shell(children: view()) in Layout {
  live me = await Server.account.me()

  task live { await Server.follow_changes() }

  <div class="shell">
    <header>
      <a class="brand" href="/"><Icon name={icons.party_popper}/>"Party Room"</a>
      <nav>
        <a href="/" aria-current={current_if("draws")}><Icon name={icons.ticket}/>"Draws"</a>
        <a href="/results" aria-current={current_if("results")}>
          <Icon name={icons.trophy}/>"Results"
        </a>
        <a href="/apartments" aria-current={current_if("apartments")}>
          <Icon name={icons.building_2}/>
          "Apartments"
        </a>
        <a href="/logbook" aria-current={current_if("logbook")}>
          <Icon name={icons.scroll_text}/>"Logbook"
        </a>
        if @me.is_manager {
          <a href="/people" aria-current={current_if("people")}>
            <Icon name={icons.users}/>
            "People"
          </a>
        }
      </nav>
      <div class="row"><AccountMenu me={@me}/></div>
    </header>
    <main class="flow">children()</main>
  </div>
}

// Marks the link to the part of the app that's open.
fn current_if(section: Str) -> Literal? {
  open = router.segments().first() else "draws"
  if open == section or (open == "seasons" and section == "draws") { "page" } else { none }
}

view AccountMenu(me: Me) {
  <menus.Menu class="ghost" aria-label="Account menu">
    view label() {
      <Avatar name={me.name}/>
      <span class="wide-only">{me.name}</span>
    }
    <menus.MenuLink href="/account">"Your account"</menus.MenuLink>
    <menus.MenuItem on.click={Server.sign_out("/")}>"Sign out"</menus.MenuItem>
  </menus.Menu>
}

// An input and its label. If what's typed is refused, Stet puts the reason after the label, inside
// the div.
pub view Field(label: Str, ...input) {<div><label>{label} <input .../></label></div>}
