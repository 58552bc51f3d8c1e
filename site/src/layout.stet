// What the screens share.
import avatar { Avatar }
import icons { Icon }
import router
import widgets/dialog
import widgets/toasts
import widgets/tooltips
import ../../src/account
import ./sign_in { SignInAgain }

// Goes around every screen.
pub view Layout(children: view()) {
  <title>"Hold and Release"</title>
  if Server.session_ended { <SignInAgain/> }

  // An invisible screen keeps its typing and its scroll position.
  <div class.signed-out={Server.session_ended}>children()</div>

  // The last title wins, and the screen's may be private.
  if Server.session_ended { <title>"Sign in again"</title> }
}

// Goes around the screens that need no account.
pub view Doorway(children: view()) in Layout { <main class="flow narrow">children()</main> }

// Goes around the screens of someone who is signed in.
pub view Shell(children: view()) in Layout {
  live me = await Server.account.me()

  task live { await Server.follow_changes() }

  // The timelines move on with the server's clock, even if nobody saves anything.
  task keep_time {
    loop {
      await sleep(1m)
      Server.refresh()
    }
  }

  <div class="shell">
    <header>
      <a class="brand" href="/"><Icon name={icons.wheat}/>"Hold and Release"</a>
      <nav>
        <a href="/" aria-current={current_at("")}><Icon name={icons.chart_gantt}/>"Board"</a>
        <a href="/pallets" aria-current={current_at("pallets")}>
          <Icon name={icons.package}/>"Pallets"
        </a>
        <a href="/checks" aria-current={current_at("checks")}>
          <Icon name={icons.droplets}/>"Checks"
        </a>
        <a href="/stops" aria-current={current_at("stops")}><Icon name={icons.pause}/>"Stops"</a>
        <a href="/lines" aria-current={current_at("lines")}><Icon name={icons.factory}/>"Lines"</a>
        if @me.may.has(:manage_people) {
          <a href="/people" aria-current={current_at("people")}>
            <Icon name={icons.users}/>"People"
          </a>
        }
      </nav>
      <div class="row">
        <a class="me" href="/account" aria-label="Your account">
          <Avatar name={@me.name}/>
          <span class="wide-only">{@me.name}<small>{@me.role.name}</small></span>
        </a>
        <button class="ghost small" on.click={Server.sign_out("/")}>"Sign out"</button>
      </div>
    </header>
    <main class="flow">children()</main>
  </div>
  <dialog.ConfirmDialog/>
  <toasts.ToastList/>
  <tooltips.Tooltips/>
}

fn current_at(section: Str) -> Str? {
  if (router.segments().first() else "") == section { "page" } else { none }
}

// An input, its label and a hint. If what's typed is refused, Stet puts the reason after the label,
// inside the div.
pub view Field(label: Str, hint: Str = "", ...input) {
  <div>
    <label>{label} <input .../></label>
    if not hint.is_empty() { <small class="muted hint">{hint}</small> }
  </div>
}
