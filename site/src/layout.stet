// What the screens share.
import avatar { Avatar }
import icons { Icon }
import router
import tab
import widgets/dialog
import widgets/toasts
import ../../src/account
import ./sign_in { SignInAgain }

// Goes around every screen, including the sign-in form.
pub view Layout(children: view()) {
  live name = await Server.account.signed_in_as()

  <title>"The Line Describes Itself"</title>
  if Server.session_ended { <SignInAgain/> }

  // An invisible screen keeps its typing and its scroll position.
  <div class="shell" class.signed-out={Server.session_ended}>
    <header>
      <Navigation/>
      if @name is some(known) { <AccountLinks name={known}/> }
    </header>
    <main class="flow">children()</main>
  </div>
  <dialog.ConfirmDialog/>
  <toasts.ToastList/>

  // The last title wins, and the screen's may be private.
  if Server.session_ended { <title>"Sign in again"</title> }
}

// Goes around the screens that follow what other players do.
pub view LiveLayout(children: view()) in Layout {
  task live { await Server.follow_changes() }

  // That rests while the tab is hidden, which is just when its title has to say "Your turn".
  task refresh_while_hidden {
    run while not tab.visible

    loop {
      await sleep(15s)
      Server.refresh()
    }
  }

  children()
}

view Navigation() {
  live section = router.segments().first() else ""

  <a class="brand" href="/"><img src="/icon.svg" alt=""/>"The Line Describes Itself"</a>
  <nav>
    <a href="/" aria-current={if @section == "" { "page" }}>
      <Icon name={icons.swords}/>"Games"
    </a>
    <a href="/practice" aria-current={if @section == "practice" { "page" }}>
      <Icon name={icons.bot}/>
      "Practice"
    </a>
    <a href="/rules" aria-current={if @section == "rules" { "page" }}>
      <Icon name={icons.book_open}/>
      "How to play"
    </a>
  </nav>
}

view AccountLinks(name: Str) {
  <div class="row account">
    <a href="/account" aria-label="Your account"><Avatar name={name}/></a>
    <button class="ghost small" on.click={Server.sign_out("/")}>"Sign out"</button>
  </div>
}

// An input and its label. If what's typed is refused, Stet puts the reason after the label, inside
// the div.
pub view Field(label: Str, ...input) {<div><label>{label} <input .../></label></div>}
