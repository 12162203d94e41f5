// What the screens share.
import avatar { Avatar }
import icons { Icon }
import router
import widgets/dialog
import widgets/toasts
import ../../src/account
import ./sign_in { SignInAgain }

// Goes around every screen.
pub view Layout(children: view()) {
  <title>"Pass Along"</title>
  if Server.session_ended { <SignInAgain/> }

  // An invisible screen keeps its typing and its scroll position.
  <div class.signed-out={Server.session_ended}>children()</div>
  <dialog.ConfirmDialog/>
  <toasts.ToastList/>

  // The last title wins, and the screen's may be private.
  if Server.session_ended { <title>"Sign in again"</title> }
}

// Goes around the screens that need no account.
pub view Plain(children: view()) in Layout {
  <main class="flow narrow">children()</main>
}

// Goes around the screens of someone who is signed in.
pub view Shell(children: view()) in Layout {
  live me = await Server.account.me()

  task live { await Server.follow_changes() }

  <div class="shell">
    <header>
      <a class="brand" href="/"><Icon name={icons.waypoints}/>"Pass Along"</a>
      <nav>
        <a href="/" aria-current={current(["", "ask", "requests", "introductions"])}>
          <Icon name={icons.house}/>"Home"
        </a>
        if @me.standing == :member {
          <a href="/circle" aria-current={current(["circle"])}>
            <Icon name={icons.users}/>"Circle"
          </a>
          <a href="/directory" aria-current={current(["directory"])}>
            <Icon name={icons.book_user}/>"Directory"
          </a>
        }
        <a href="/profile" aria-current={current(["profile"])}>
          <Icon name={icons.id_card}/>"Profile"
        </a>
        if @me.is_staff {
          <a href="/people" aria-current={current(["people"])}>
            <Icon name={icons.stamp}/>"Office"
          </a>
        }
      </nav>
      <div class="row">
        <a href="/account" aria-label="Your account" class="own-avatar">
          <Avatar name={@me.name}/>
        </a>
        <button class="ghost small" on.click={Server.sign_out("/")}>"Sign out"</button>
      </div>
    </header>
    <main class="flow">children()</main>
  </div>
}

// Marks a link as the current one if the address begins with one of its sections.
fn current(sections: [Str]) -> Literal? {
  if sections.has(router.segments().first() else "") { "page" } else { none }
}

// An input and its label. If what's typed is refused, Stet puts the reason after the label, inside
// the div.
pub view Field(label: Str, ...input) {<div><label>{label} <input .../></label></div>}
