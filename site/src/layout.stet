// What the screens share.
import avatar { Avatar }
import icons { Icon }
import router
import widgets/dialog
import widgets/toasts
import ../../src/account
import ./sign_in { SignInAgain }

// Goes around every screen, including those that a visitor may see.
pub view Layout(children: view()) {
  <title>"Speakers' Register"</title>
  if Server.session_ended { <SignInAgain/> }

  // An invisible screen keeps its typing and its scroll position.
  <div class.signed-out={Server.session_ended}>children()</div>
  <dialog.ConfirmDialog/>
  <toasts.ToastList/>

  // The last title wins, and the screen's may be private.
  if Server.session_ended { <title>"Sign in again"</title> }
}

// Goes around the screens that need an account.
pub view Shell(children: view()) in Layout {
  live me = await Server.account.me()

  // A withdrawal then shows on every open screen as it's made.
  task live { await Server.follow_changes() }

  <div class="shell">
    <header>
      <a class="brand" href="/"><Icon name={icons.audio_lines}/>"Speakers' Register"</a>
      <nav>
        if @me.coordinates {
          <NavLink section="overview"><Icon name={icons.sunrise}/>"Overview"</NavLink>
        }
        if @me.is_heard or not @me.teaches {
          <NavLink section="my-words"><Icon name={icons.mic}/>"My words"</NavLink>
        }
        if @me.teaches {
          <NavLink section="lessons"><Icon name={icons.calendar_days}/>"Lessons"</NavLink>
          <NavLink section="passages"><Icon name={icons.library}/>"Passages"</NavLink>
        }
        if @me.coordinates {
          <NavLink section="people"><Icon name={icons.users}/>"People"</NavLink>
        }
      </nav>
      <div class="row">
        <a class="button ghost" href="/account" aria-label="Your account">
          <Avatar name={@me.name}/>
          <span class="wide-only own-name">{@me.name}</span>
        </a>
      </div>
    </header>
    children()
  </div>
}

view NavLink(section: Str, children: view()) {
  <a href="/{section}" aria-current={if router.segments().first() == section { "page" }}>
    children()
  </a>
}

pub view BackLink(children: view(), ...a) {
  <a class="back" ...><Icon name={icons.arrow_left}/>children()</a>
}

// An input and its label. If what's typed is refused, Stet puts the reason after the label, inside
// the div.
pub view Field(label: Str, ...input) {<div><label>{label} <input .../></label></div>}
