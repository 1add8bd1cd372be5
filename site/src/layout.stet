// What the screens share.
import avatar { Avatar }
import icons { Icon }
import router
import widgets/dialog
import widgets/menus
import widgets/toasts
import ../../src/account
import ./sign_in { SignInAgain }
import ./swatch { Motifs }

// Goes around every screen.
pub view Layout(children: view()) {
  <title>"Makkin"</title>
  if Server.session_ended { <SignInAgain/> }

  // An invisible screen keeps its typing and its scroll position.
  <div class.signed-out={Server.session_ended}>children()</div>
  <Motifs/>

  // The last title wins, and the screen's may be private.
  if Server.session_ended { <title>"Sign in again"</title> }
}

// Goes around the screens that a visitor may use.
pub view Doorway(children: view()) in Layout { <main class="flow narrow">children()</main> }

// Goes around the screens that need an account.
pub view Shell(children: view()) in Layout {
  live name = await Server.account.my_name()
  live is_designer = await Server.account.is_designer()

  // A correction shows up as soon as it's posted.
  task live { await Server.follow_changes() }

  <div class="shell">
    <header>
      <a class="brand" href="/"><Icon name={icons.volleyball}/>"Makkin"</a>
      <nav>
        <a href="/" aria-current={if is_in(["", "projects"]) { "page" }}>
          <Icon name={icons.shopping_basket}/>"Your knitting"
        </a>
        <a href="/patterns" aria-current={if is_in(["patterns"]) { "page" }}>
          <Icon name={icons.book_open}/>"Patterns"
        </a>
        if @is_designer {
          <a href="/studio" aria-current={if is_in(["studio", "drafts"]) { "page" }}>
            <Icon name={icons.pencil_ruler}/>"Studio"
          </a>
        }
      </nav>
      <div class="row"><AccountMenu name={@name} is_designer={@is_designer}/></div>
    </header>
    <main class="flow">children()</main>
  </div>
  <dialog.ConfirmDialog/>
  <toasts.ToastList/>
}

fn is_in(sections: [Str]) -> Bool { sections.has(router.segments().first() else "") }

view AccountMenu(name: Str, is_designer: Bool) {
  <menus.Menu class="ghost" aria-label="Account menu">
    view label() {
      <Avatar name={name}/><span class="wide-only">{name}</span>
    }
    <menus.MenuLink href="/account">"Your account"</menus.MenuLink>
    if is_designer { <menus.MenuLink href="/people">"People"</menus.MenuLink> }
    <menus.MenuItem on.click={Server.sign_out("/")}>"Sign out"</menus.MenuItem>
  </menus.Menu>
}

// An input and its label. If what's typed is refused, Stet puts the reason after the label, inside
// the div.
pub view Field(label: Str, ...input) {<div><label>{label} <input .../></label></div>}
