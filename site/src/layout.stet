// The frames that go around the screens.
import avatar { Avatar }
import icons { Icon }
import router
import widgets/dialog
import widgets/toasts
import ../../src/account
import ./quoted_typing { UnquotedNotices }
import ./sign_in { SignInAgain }

// Goes around every screen.
pub view Layout(children: view()) {
  <title>"Graded on Your Listeners"</title>
  if Server.session_ended { <SignInAgain/> }

  // An invisible screen keeps its typing and its scroll position.
  <div class.signed-out={Server.session_ended}>children()</div>
  <dialog.ConfirmDialog/>
  <toasts.ToastList/>
  <UnquotedNotices/>

  // The last title wins, and the screen's may be private.
  if Server.session_ended { <title>"Sign in again"</title> }
}

// Goes around a form that a visitor may use.
pub view Narrow(children: view()) in Layout { <main class="flow narrow">children()</main> }

// Goes around the screens that need an account.
pub view Shell(children: view()) in Layout {
  live me = await Server.account.me()

  // When a head moves a meeting on, everyone's screen follows.
  task live { await Server.follow_changes() }

  <div class="shell">
    <header>
      <a class="brand" href="/"><Icon name={icons.ear}/>"Graded on Your Listeners"</a>
      <nav>
        <a href="/" aria-current={current_if(["", "meetings"])}>
          <Icon name={icons.book_open}/>
          "Meetings"
        </a>
        <a
          href={if @me.role is :head { "/lab" } else { "/progress" }}
          aria-current={current_if(["lab", "progress"])}
        >
          <Icon name={icons.trending_up}/>
          "Progress"
        </a>
        if @me.role is :head {
          <a href="/people" aria-current={current_if(["people"])}>
            <Icon name={icons.users}/>
            "People"
          </a>
        }
      </nav>
      <div class="row">
        <a class="me" href="/account" aria-label="Your account">
          <Avatar name={@me.name}/>
          <span class="wide-only">{@me.name}</span>
        </a>
        <button
          class="ghost icon"
          aria-label="Sign out"
          title="Sign out"
          on.click={Server.sign_out("/")}
        >
          <Icon name={icons.log_out}/>
        </button>
      </div>
    </header>
    <main class="flow">children()</main>
  </div>
}

// Makes a link the current page while the address begins with one of `sections`.
fn current_if(sections: [Str]) -> Literal? {
  section = router.segments().first() else ""
  if sections.has(section) { "page" } else { none }
}

// An input and its label. If what's typed is refused, Stet puts the reason after the label, inside
// the div.
pub view Field(label: Str, ...input) {<div><label>{label} <input .../></label></div>}

// A form's last line.
pub view FormButtons(save: Str, on.cancel) {
  <footer>
    <button type="button" on.click={on.cancel()}>"Cancel"</button>
    <button class="primary">{save}</button>
  </footer>
}

// Someone's name, after a circle with their initials.
pub view Named(name: Str) {
  <span class="named"><Avatar name={name} aria-hidden="true"/><span>{name}</span></span>
}
