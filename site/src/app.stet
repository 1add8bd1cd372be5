// The page. Each screen is a view with an address. To add one, write it in a file of its own and
// import that file here.
import calls { CallError }
import drafts
import site
import ./layout { Layout }
import ./account_screen
import ./catalogue_screen
import ./draft_screen
import ./knitting_screen
import ./pattern_screen
import ./people_screen
import ./project_screen
import ./reset_screens
import ./sign_in { SignInForm }
import ./studio_screen

// The page has Stet's default settings.
const config = site.Config {}

// This takes a screen's place if there's no such address, or if a query that the screen awaits is
// refused.
view ErrorPage(error: CallError) at else in Layout {
  <main class="flow narrow">
    // If a session has just ended, the layout is already offering a sign-in.
    if error.kind is :signed_out and not Server.session_ended {
      <SignInForm/>
    } else {
      <h1>{error.message}</h1>
      <drafts.UnsavedDrafts/>
      <a href="/">"Back to your knitting"</a>
    }
  </main>
}
