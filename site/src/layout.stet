// The frames that go around the screens.
import avatar { Avatar }
import icons { Icon }
import router
import widgets/dialog
import widgets/toasts
import /src/account
import ./sign_in { SignInAgain }

// Goes around every screen. It's always light, since dark screens can't be read in the sun.
pub view Layout(children: view()) {
  <title>"Field Recorder Loans"</title>
  if Server.session_ended { <SignInAgain/> }

  // An invisible screen keeps its typing and its scroll position.
  <div class="light" class.signed-out={Server.session_ended}>children()</div>
  <dialog.ConfirmDialog/>
  <toasts.ToastList/>

  // The last title wins, and the screen's may be private.
  if Server.session_ended { <title>"Sign in again"</title> }
}

// Goes around the screens that need an account.
pub view Shell(children: view()) in Layout {
  live me = await Server.account.me()

  task live { await Server.follow_changes() }

  <div class="shell">
    <header>
      <a class="brand" href="/" aria-label="Field Recorder Loans">
        <Icon name={icons.audio_lines}/><span>"Field Recorder Loans"</span>
      </a>
      <nav aria-label="Main">
        <NavLink href="/" section="" icon={icons.sun}>"Today"</NavLink>
        <NavLink href="/book" section="book" icon={icons.calendar_plus}>"Book"</NavLink>
        <NavLink href="/equipment" section="equipment" icon={icons.mic}>"Equipment"</NavLink>
        if @me.is_keeper {
          <NavLink href="/cupboard" section="cupboard" icon={icons.archive}>"Cupboard"</NavLink>
        }
      </nav>
      <a class="account" href="/account" aria-label="Your account"><Avatar name={@me.name}/></a>
    </header>
    <main class="flow">children()</main>
  </div>
}

// `section` is the first part of the addresses that the link stands for.
view NavLink(section: Str, icon: icons.Drawing, children: view(), ...a) {
  live is_current = (router.segments().first() else "") == section

  <a aria-current={if @is_current { "page" }} ...>
    <Icon name={icon}/>children()
  </a>
}

// Goes around the keeper's screens. The server refuses their queries to anyone else.
pub view KeeperShell(children: view()) in Shell {
  <nav class="sections" aria-label="Cupboard">
    <SectionLink href="/cupboard" section="">"Cards"</SectionLink>
    <SectionLink href="/cupboard/loans" section="loans">"Loans"</SectionLink>
    <SectionLink href="/cupboard/stock" section="stock">"Stock"</SectionLink>
    <SectionLink href="/cupboard/logbook" section="logbook">"Logbook"</SectionLink>
    <SectionLink href="/cupboard/people" section="people">"People"</SectionLink>
  </nav>
  children()
}

// `section` is the part of the address that follows /cupboard.
view SectionLink(section: Str, children: view(), ...a) {
  live is_current = (router.segments().get(1) else "") == section

  <a aria-current={if @is_current { "page" }} ...>
    children()
  </a>
}

// Goes around the screens that someone uses before they've signed in.
pub view Doorway(children: view()) in Layout {
  <Welcome><div class="stack">children()</div></Welcome>
}

pub view Welcome(children: view()) {
  <main class="welcome">
    <div class="stack">
      <p class="wordmark"><Icon name={icons.audio_lines}/>"Field Recorder Loans"</p>
      <p>
        "Book a recorder and a microphone. Your interviews stay safe until you say they're copied."
      </p>
    </div>
    children()
  </main>
}

// An input and its label. If what's typed is refused, Stet puts the reason after the label, inside
// the div.
pub view Field(label: Str, ...input) {<div><label>{label} <input .../></label></div>}
