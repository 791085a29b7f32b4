// What the screens share.
import avatar { Avatar }
import icons { Icon }
import router
import widgets/dialog
import widgets/toasts
import ../../src/account
import ./sign_in { SignInAgain }
import ./taps

// Goes around every screen.
pub view Layout(children: view()) {
  <title>"Good in a Bad Field"</title>
  if Server.session_ended { <SignInAgain/> }

  // An invisible screen keeps its typing and its scroll position.
  <div class.signed-out={Server.session_ended}>children()</div>

  // The last title wins, and the screen's may be private.
  if Server.session_ended { <title>"Sign in again"</title> }
}

// Goes around the screens that a visitor may see.
pub view Plain(children: view()) in Layout {
  <main class="flow narrow">children()</main>
}

// Goes around the screens that need an account.
pub view Shell(children: view()) in Layout {
  live name = await Server.account.my_name()
  live is_adviser = await Server.account.is_adviser()
  live section = router.segments().first() else "seasons"

  task live { await Server.follow_changes() }

  <div class="shell">
    <header>
      <a class="brand" href="/"><Icon name={icons.sprout}/>"Good in a Bad Field"</a>
      <nav>
        <a href="/" aria-current={if @section == "seasons" { "page" }}>
          <Icon name={icons.wheat}/>"Seasons"
        </a>
        if @is_adviser {
          <a href="/people" aria-current={if @section == "people" { "page" }}>
            <Icon name={icons.users}/>"People"
          </a>
        }
        <a href="/account" aria-current={if @section == "account" { "page" }}>
          <Icon name={icons.key_round}/>"Account"
        </a>
      </nav>
      <div class="row">
        <span class="row wide-only"><Avatar name={@name}/>{@name}</span>
        <button class="ghost" on.click={Server.sign_out("/")}>"Sign out"</button>
      </div>
    </header>
    <main class="flow">children()</main>
  </div>
  <dialog.ConfirmDialog/>
  <toasts.ToastList/>
  <taps.Refusals/>
}

// An input and its label. If what's typed is refused, Stet puts the reason after the label, inside
// the div.
pub view Input(label: Str, ...input) {<div><label>{label} <input .../></label></div>}

// A dialog that's typed in. A click outside does nothing, since that's also how people put a
// phone's keyboard away.
pub view FormDialog(label: Str, children: view(), on.close) {
  <dialog.AlertDialog role="dialog" aria-label={label} on.close={on.close()}>
    children()
  </dialog.AlertDialog>
}
