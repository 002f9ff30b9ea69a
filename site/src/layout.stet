// The frames that go around the screens.
import avatar { Avatar }
import icons { Icon }
import router
import widgets/dialog
import widgets/toasts
import ../../src/account
import ./sign_in { SignInAgain }

// Goes around every screen, including the sign-in form.
pub view Layout(children: view()) {
  <title>"Closing Guide"</title>
  if Server.session_ended { <SignInAgain/> }

  // An invisible screen keeps its typing and its scroll position.
  <div class.signed-out={Server.session_ended}>children()</div>
  <dialog.ConfirmDialog/>
  <toasts.ToastList/>

  // The last title wins, and the screen's may be private.
  if Server.session_ended { <title>"Sign in again"</title> }
}

// Goes around the screens that need no account.
pub view VisitorLayout(children: view()) in Layout { <main class="flow narrow">children()</main> }

// Goes around the screens that need an account.
pub view Shell(children: view()) in Layout {
  live me = await Server.account.me()

  // A supervisor sees each count as it comes in, and a cashier sees her drawer appear.
  task live { await Server.follow_changes() }

  <div class="shell">
    <header>
      <a class="brand" href="/"><Icon name={icons.banknote}/>"Closing Guide"</a>
      if @me.role is not :cashier { <SupervisorLinks/> }
      <div class="row end">
        <a class="account" href="/account" aria-label="Your account">
          <Avatar name={@me.name}/>
          <span class="wide-only">{@me.name}</span>
        </a>
        <button class="ghost" on.click={Server.sign_out("/")}>"Sign out"</button>
      </div>
    </header>
    <main class="flow">children()</main>
  </div>
}

view SupervisorLinks() {
  live section = router.segments().first() else ""

  <nav>
    <a href="/" aria-current={if @section is "" | "closings" { "page" }}>
      <Icon name={icons.layout_grid}/>
      "Closings"
    </a>
    <a href="/history" aria-current={if @section == "history" { "page" }}>
      <Icon name={icons.calendar_days}/>
      "History"
    </a>
    <a href="/people" aria-current={if @section == "people" { "page" }}>
      <Icon name={icons.users}/>
      "People"
    </a>
  </nav>
}

// An input and its label. If what's typed is refused, Stet puts the reason after the label, inside
// the div.
pub view Field(label: Str, ...input) {<div><label>{label} <input .../></label></div>}

pub view MoneyField(label: Str, ...input) {
  <div>
    <label>
      {label}
      <span class="input">
        <span aria-hidden="true">"$"</span>
        <input inputmode="decimal" autocomplete="off" aria-label={label} required .../>
      </span>
    </label>
  </div>
}
