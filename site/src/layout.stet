// What the screens share.
import avatar { Avatar }
import icons { Icon }
import router
import widgets/dialog
import widgets/toasts
import widgets/tooltips
import ../../src/account
import ../../src/deal_lists
import ./sign_in { SignInAgain }

// Goes around every screen.
pub view Layout(children: view()) {
  live name = await Server.account.signed_in_name()
  live moves_waiting = await Server.deal_lists.moves_waiting()

  task live { await Server.follow_changes() }

  <title>"As Described"</title>
  if Server.session_ended { <SignInAgain/> }

  // An invisible screen keeps its typing and its scroll position.
  <div class="shell" class.signed-out={Server.session_ended}>
    <header>
      <a class="brand" href="/"><Icon name={icons.tag}/>"As Described"</a>
      <Navigation moves_waiting={@moves_waiting}/>
      <AccountLinks name={@name}/>
    </header>
    children()
  </div>
  <dialog.ConfirmDialog/>
  <toasts.ToastList/>
  <tooltips.Tooltips/>

  // The last title wins, and the screen's may be private.
  if Server.session_ended { <title>"Sign in again"</title> }
}

view Navigation(moves_waiting: Int) {
  <nav>
    <a href="/" aria-current={current_if("")}><Icon name={icons.layout_grid}/>"Board"</a>
    <a href="/deals" aria-current={current_if("deals")}>
      <Icon name={icons.handshake}/>
      "Deals"
      if moves_waiting > 0 {
        <span class="count" data-tip="Waiting for you">"{moves_waiting}"</span>
      }
    </a>
    <a href="/selling" aria-current={current_if("selling")}>
      <Icon name={icons.store}/>"My listings"
    </a>
    <a href="/sell" aria-current={current_if("sell")}><Icon name={icons.plus}/>"Sell"</a>
  </nav>
}

// Gives a link's `aria-current`, by the first segment of its path.
fn current_if(section: Str) -> Text? {
  if (router.segments().first() else "") == section { "page" } else { none }
}

view AccountLinks(name: Text?) {
  <div class="row">
    if name is some(member) {
      <a class="account" href="/account" aria-label="Your account" data-tip={member}>
        <Avatar name={member}/>
      </a>
      // This waits for unfinished saves itself, and holds even if the tab is closed meanwhile.
      <button class="ghost" on.click={Server.sign_out("/")}>"Sign out"</button>
    } else {
      <a class="button" href="/sign-in">"Sign in or join"</a>
    }
  </div>
}

// An input and its label. If what's typed is refused, Stet puts the reason after the label, inside
// the div.
pub view Field(label: Str, ...input) {<div><label>{label} <input .../></label></div>}

pub view MoneyInput(...input) {
  <span class="input money">
    <span aria-hidden="true">"$"</span><input inputmode="decimal" autocomplete="off" .../>
  </span>
}
