// The page. Each screen is a view with an address, in one of the files that's imported here.
import calls { CallError }
import messages
import site
import ./account_screen
import ./archive_screen
import ./layout { Layout }
import ./meaning_screen
import ./paper_readers_screen
import ./people_screen
import ./reset_screens
import ./schedule_screen
import ./sign_in { SignInForm }
import ./slips_screen
import ./spellings_screen
import ./villages_screen
import ./wording

// A browser that has no Welsh would join a list in another language.
claim never uses messages.Intl.format_list except [wording.in_a_sentence]

const config = site.Config {}

table Say      | text: Literal? {
  go_home      | `Go to this month’s word`
  editors_only | `That page is for the paper’s editors.`
}

Say is translated

// This takes a screen's place if there's no such address, or if a query that the screen awaits is
// refused.
view ErrorPage(error: CallError) at else in Layout {
  <main class="flow narrow">
    // If a session has just ended, the layout is already offering a sign-in.
    if error.kind is :signed_out and not Server.session_ended {
      <SignInForm/>
    } else {
      <h1>
        {if error.kind is :forbidden { say(:editors_only) } else { error.message }}
      </h1>
      <a href="/">{say(:go_home)}</a>
    }
  </main>
}
