// What the screens share.
import avatar { Avatar }
import icons { Icon }
import router
import widgets/dialog
import widgets/toasts
import widgets/tooltips
import ../../share/horizon { Horizon, asked_in }
import ../../src/account
import ../../src/forecasts
import ./chosen_year { in_year }
import ./sign_in { SignInAgain }

// Goes around every screen, including the sign-in form.
pub view Layout(children: view()) {
  <title>"What Survives a Cancellation"</title>
  if Server.session_ended { <SignInAgain/> }

  // An invisible screen keeps its typing and its scroll position.
  <div class.signed-out={Server.session_ended}>children()</div>

  // The last title wins, and the screen's may be private.
  if Server.session_ended { <title>"Sign in again"</title> }
}

// Goes around the screens that need an account.
pub view Shell(children: view()) in Layout {
  live name = await Server.account.my_name()
  live is_librarian = await Server.account.is_librarian()
  live section = router.segments().first() else ""

  // The links keep the chosen year, unless it's one that was refused.
  live this_year = await Server.forecasts.current_year()
  live horizon = Horizon.chosen(@this_year, asked_in(router.query("year") else "")) catch _ {
    Horizon.today(@this_year)
  }

  task live { await Server.follow_changes() }

  <div class="shell">
    <header>
      <a class="brand" href={in_year("/", @horizon)}>
        <Icon name={icons.library_big}/>"What Survives"
      </a>
      <nav>
        <a href={in_year("/", @horizon)} aria-current={if @section == "" { "page" }}>
          <Icon name={icons.scissors}/>"Planner"
        </a>
        <a
          href={in_year("/proposals", @horizon)}
          aria-current={if @section == "proposals" { "page" }}
        >
          <Icon name={icons.scale}/>"Proposals"
        </a>
        <a href="/journals" aria-current={if @section == "journals" { "page" }}>
          <Icon name={icons.book_open}/>"Journals"
        </a>
        <a href="/contracts" aria-current={if @section == "contracts" { "page" }}>
          <Icon name={icons.scroll_text}/>"Contracts"
        </a>
        if @is_librarian {
          <a href="/people" aria-current={if @section == "people" { "page" }}>
            <Icon name={icons.users}/>"People"
          </a>
        }
      </nav>
      <div class="row">
        <a class="me" href="/account" aria-label="Your account">
          <Avatar name={@name}/><span class="wide-only">{@name}</span>
        </a>
        <button class="ghost small" on.click={Server.sign_out("/")}>"Sign out"</button>
      </div>
    </header>
    children()
  </div>
  <dialog.ConfirmDialog/>
  <toasts.ToastList/>
  <tooltips.Tooltips/>
}

// An input and its label. If what's typed is refused, Stet puts the reason after the label, inside
// the div.
pub view Field(label: Str, hint: Str = "", ...input) {
  <div>
    <label>{label} <input .../></label>
    if not hint.is_empty() { <small class="muted">{hint}</small> }
  </div>
}

pub view FormButtons(accept: Str, on.cancel) {
  <footer>
    <button type="button" on.click={on.cancel()}>"Cancel"</button>
    <button class="primary">{accept}</button>
  </footer>
}
