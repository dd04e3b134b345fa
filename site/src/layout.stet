// The frames that go around the screens.
import avatar { Avatar }
import drafts
import icons { Icon }
import router
import widgets/dialog
import widgets/menus
import widgets/toasts
import widgets/tooltips
import ../../src/account { Me }
import ../../src/review
import ./sign_in { SignInAgain }

// Goes around every screen.
pub view Layout(children: view()) {
  <title>"One Timber, Many Names"</title>
  if Server.session_ended { <SignInAgain/> }

  // An invisible screen keeps its typing and its scroll position.
  <div class.signed-out={Server.session_ended}>
    children()
    <dialog.ConfirmDialog/>
    <toasts.ToastList/>
    <tooltips.Tooltips/>
  </div>

  // The last title wins, and the screen's may be private.
  if Server.session_ended { <title>"Sign in again"</title> }
}

// Goes around the screens that need an account.
pub view Shell(children: view()) in Layout {
  live me = await Server.account.me()
  live to_review = await Server.review.count()

  task live { await Server.follow_changes() }

  <div class="shell side">
    <header>
      <a class="brand" href="/"><Rings/><span>"One Timber," <br/> "Many Names"</span></a>
      <nav>
        <a href="/" aria-current={current("")}><Icon name={icons.file_search}/>"Check"</a>
        <a href="/shipments" aria-current={current("shipments")}>
          <Icon name={icons.container}/>"Shipments"
        </a>
        <a href="/names" aria-current={current("names")}><Icon name={icons.book_open}/>"Names"</a>
        <a href="/species" aria-current={current("species")}><Icon name={icons.trees}/>"Species"</a>
        <a href="/usages" aria-current={current("usages")}>
          <Icon name={icons.notebook_pen}/>"My usages"
        </a>
        if @me.role is :specialist {
          <a href="/review" aria-current={current("review")}>
            <Icon name={icons.stamp}/>"Review"
            if @to_review > 0 { <span class="badge primary">{@to_review}</span> }
          </a>
        }
        if @me.role is :admin {
          <a href="/people" aria-current={current("people")}><Icon name={icons.users}/>"People"</a>
        }
      </nav>
      <div class="row"><AccountMenu me={@me}/></div>
    </header>
    <main class="flow"><drafts.UnsavedDrafts/>children()</main>
  </div>
}

fn current(section: Str) -> Literal? {
  if (router.segments().first() else "") == section { "page" } else { none }
}

view AccountMenu(me: Me) {
  <menus.Menu aria-label="Account menu" class="ghost account">
    view label() {
      <Avatar name={me.name}/>
      <span class="wide-only">{me.name}<small>{me.role.name}</small></span>
    }
    <menus.MenuLink href="/account">"Your account"</menus.MenuLink>
    <menus.MenuItem on.click={Server.sign_out("/")}>"Sign out"</menus.MenuItem>
  </menus.Menu>
}

// Frames what can be seen without an account.
pub view Doorway(children: view()) {
  <div class="doorway">
    <aside>
      <Rings/>
      <p class="title">"One Timber," <br/> "Many Names"</p>
      <p>
        "A forest auditors' dictionary of trade names. It works out which species could lie behind all the names on a shipment's papers."
      </p>
    </aside>
    <main class="stack">children()</main>
  </div>
}

// The logo is the end of a log.
view Rings() {
  <svg class="rings" viewBox="0 0 40 40" fill="none" stroke="currentColor" aria-hidden="true">
    <circle cx="20" cy="20" r="18" stroke-width="2.5"/>
    <circle cx="19.3" cy="20.5" r="13" stroke-width="1.3"/>
    <circle cx="18.5" cy="21" r="8.5" stroke-width="1.3"/>
    <circle cx="18" cy="21.5" r="4" stroke-width="1.3"/>
    <path d="M18 21.5 L33 8" stroke-width="1.3"/>
  </svg>
}

// An input and its label. If what's typed is refused, Stet puts the reason after the label, inside
// the div.
pub view Field(label: Str, ...input) {<div><label>{label} <input .../></label></div>}
