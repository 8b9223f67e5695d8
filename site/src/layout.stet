// The frames that go around the screens.
import avatar { Avatar }
import icons { Icon }
import router
import widgets/dialog
import widgets/toasts
import ../../src/account
import ../../src/hotel
import ./sign_in { SignInAgain }

// Goes around every screen.
pub view Layout(children: view()) {
  <title>"Stay Desk"</title>
  if Server.session_ended { <SignInAgain/> }

  // An invisible screen keeps its typing and its scroll position.
  <div class.signed-out={Server.session_ended}>children()</div>

  // The last title wins, and the screen's may be private.
  if Server.session_ended { <title>"Sign in again"</title> }
}

// Goes around the screens that need no account.
pub view Lobby(children: view()) in Layout { <main class="lobby">children()</main> }

// Goes around the screens that need an account.
pub view Desk(children: view()) in Layout {
  live name = await Server.account.my_name()
  live settings = await Server.hotel.settings()
  live is_manager = await Server.account.is_manager()

  // Every screen shows what the other clerks have done meanwhile.
  task live { await Server.follow_changes() }

  <div class="shell side">
    <header class="dark">
      <a class="brand" href="/"><Icon name={icons.concierge_bell}/>{@settings.name}</a>
      <nav>
        <a href="/" aria-current={current("")}><Icon name={icons.sun}/>"Today"</a>
        <a href="/calendar" aria-current={current("calendar")}>
          <Icon name={icons.calendar_days}/>"Calendar"
        </a>
        <a href="/stays" aria-current={current("stays")}><Icon name={icons.book_open}/>"Stays"</a>
        <a href="/weddings" aria-current={current("weddings")}>
          <Icon name={icons.heart}/>"Weddings"
        </a>
        <a href="/rooms" aria-current={current("rooms")}><Icon name={icons.bed_double}/>"Rooms"</a>
        <a href="/seasons" aria-current={current("seasons")}><Icon name={icons.tags}/>"Seasons"</a>
        if @is_manager {
          <a href="/settings" aria-current={current("settings")}>
            <Icon name={icons.settings}/>"Settings"
          </a>
        }
      </nav>
      <div class="row screen-only">
        <a class="me" href="/account" aria-label="Your account">
          <Avatar name={@name} class="light"/><span class="wide-only">{@name}</span>
        </a>
        <button class="ghost icon end" aria-label="Sign out" on.click={Server.sign_out("/")}>
          <Icon name={icons.log_out}/>
        </button>
      </div>
    </header>
    <main class="flow">children()</main>
  </div>
  <dialog.ConfirmDialog/>
  <toasts.ToastList/>
}

// Goes around the manager's settings.
pub view Office(children: view()) in Desk {
  live is_people = router.segments().has("people")

  <h1>"Settings"</h1>
  <nav class="sections" aria-label="Settings">
    <a href="/settings" aria-current={if not @is_people { "page" }}>
      "Hotel"
    </a>
    <a href="/settings/people" aria-current={if @is_people { "page" }}>
      "People"
    </a>
  </nav>
  children()
}

fn current(section: Str) -> Literal? {
  if (router.segments().first() else "") == section { "page" } else { none }
}

// An input and its label. If what's typed is refused, Stet puts the reason after the label, inside
// the div.
pub view Field(label: Str, ...input) {<div><label>{label} <input .../></label></div>}
