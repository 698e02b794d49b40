// What the screens share.
import avatar { Avatar }
import icons { Icon }
import router
import widgets/dialog
import widgets/menus
import widgets/toasts
import ../../src/account
import ../../src/people
import ./directory { EmailOf }
import ./sign_in { SignInAgain }

// Goes around every screen.
pub view Layout(children: view()) {
  <title>"Office Lunch"</title>
  if Server.session_ended { <SignInAgain/> }

  // An invisible screen keeps its typing and its scroll position.
  <div class.signed-out={Server.session_ended}>children()</div>
  <dialog.ConfirmDialog/>
  <toasts.ToastList/>

  // The last title wins, and the screen's may be private.
  if Server.session_ended { <title>"Sign in again"</title> }
}

// Goes around a form that's for visitors.
pub view Lobby(children: view()) in Layout { <main class="flow narrow">children()</main> }

// Goes around the screens that need an account.
pub view Shell(children: view()) in Layout {
  live me = await Server.account.me()

  task live { await Server.follow_changes() }

  <div class="shell">
    <header>
      <a class="brand" href="/"><Icon name={icons.soup}/>"Office Lunch"</a>
      <nav>
        <a href="/" aria-current={current("")}><Icon name={icons.utensils}/>"Today"</a>
        <a href="/bills" aria-current={current("bills")}><Icon name={icons.receipt}/>"Bills"</a>
        <a href="/history" aria-current={current("history")}>
          <Icon name={icons.calendar_days}/>"History"
        </a>
        if @me.is_coordinator {
          <a href="/post" aria-current={current("post")}><Icon name={icons.plus}/>"Post a menu"</a>
          <a href="/people" aria-current={current("people")}>
            <Icon name={icons.users}/>"People"<WaitingCount/>
          </a>
        }
      </nav>
      <div class="row"><AccountMenu name={@me.name}/></div>
    </header>
    children()
  </div>
}

fn current(section: Str) -> Text? {
  if (router.segments().first() else "") == section { "page" } else { none }
}

view WaitingCount() {
  live waiting = Server.people.waiting_count()

  if @waiting is some(count) and count > 0 {
    <span class="badge primary" title="Waiting to be let in">"{count}"</span>
  }
}

view AccountMenu(name: Str) {
  <menus.Menu class="ghost" aria-label="Account">
    view label() {
      <Avatar name={name}/><span class="wide-only">{name}</span>
    }
    <menus.MenuLink href="/account">"Your account"</menus.MenuLink>
    <menus.MenuItem on.click={Server.sign_out("/")}>"Sign out"</menus.MenuItem>
  </menus.Menu>
}

// An input and its label. If what's typed is refused, Stet puts the reason after the label, inside
// the div.
pub view Field(label: Str, ...input) {<div><label>{label} <input .../></label></div>}

pub view NameTag(name: Str, email_of: Str? = none) {
  <span class="person">
    <Avatar name={name}/>
    <span>
      <span class="name">{name}</span>
      if email_of is some(person_id) { <EmailOf person_id={person_id}/> }
    </span>
  </span>
}

// Fills a screen that has nothing to list.
pub view Placeholder(title: Str, children: view()) {
  <div class="placeholder">
    <Icon name={icons.soup}/>
    <h1>{title}</h1>
    children()
  </div>
}
