// What the screens share.
import icons { Icon }
import locale
import messages
import router
import widgets/dialog
import widgets/menus { Menu, MenuItem, MenuLink }
import ../../src/account
import ./sign_in { SignInAgain }

table Say         | text: Literal? {
  app_name        | `Where the Word Changes`
  this_month      | `This month`
  archive         | `All words`
  desk            | `Editor’s desk`
  meanings        | `Meanings`
  villages        | `Villages`
  paper_readers   | `Paper readers`
  people          | `People`
  account         | `Your account`
  change_password | `Change your password`
  enter_code      | `Enter a code from the editor`
  sign_in         | `Sign in`
  sign_in_again   | `Sign in again`
  sign_out        | `Sign out`
}

Say is translated

// Goes around every screen, including the error page.
pub view Layout(children: view()) {
  <title>{say(:app_name)}</title>
  if Server.session_ended { <SignInAgain/> }

  // An invisible screen keeps its typing and its scroll position.
  <div class.signed-out={Server.session_ended}>children()</div>

  // The last title wins, and the screen's may be private.
  if Server.session_ended { <title>{say(:sign_in_again)}</title> }
}

// The masthead, and the column that a screen is drawn in.
pub view Shell(children: view()) in Layout {
  live role = await Server.account.my_role()

  task live { await Server.follow_changes() }

  <div class="shell">
    <header>
      <a class="brand" href="/"><Icon name={icons.signpost}/>{say(:app_name)}</a>
      <nav>
        <a href="/" aria-current={current_if(0, "")}>
          <Icon name={icons.message_circle}/>{say(:this_month)}
        </a>
        <a href="/meanings" aria-current={current_if(0, "meanings")}>
          <Icon name={icons.book_open}/>{say(:archive)}
        </a>
        if @role is some(:editor | :admin) {
          <a href="/desk/meanings" aria-current={current_if(0, "desk")}>
            <Icon name={icons.pen_line}/>{say(:desk)}
          </a>
        }
      </nav>
      <div class="row">
        <LanguageLink/>
        if @role is not none {
          <AccountMenu/>
        } else if router.segments() != ["sign-in"] {
          <a class="button small" href="/sign-in">{say(:sign_in)}</a>
        }
      </div>
    </header>
    <main class="flow">children()</main>
    <dialog.ConfirmDialog/>
  </div>
}

view LanguageLink() {
  if locale.language() == "cy" {
    <a href={address_in("en")} lang="en">"English"</a>
  } else {
    <a href={address_in("cy")} lang="cy">"Cymraeg"</a>
  }
}

// The rest of the address stays, since it may hold a mailed code or the meaning to go back to.
fn address_in(language: Str) -> Href {
  fragment = router.fragment()
  router.with_current_query(
    if fragment.is_empty() { "?lang={language}" } else { "?lang={language}#{fragment}" }
  )
}

view AccountMenu() {
  <Menu class="ghost icon" aria-label={say(:account)}>
    view label() { <Icon name={icons.circle_user_round}/> }
    <MenuLink href="/account">{say(:change_password)}</MenuLink>
    <MenuLink href="/account#code">{say(:enter_code)}</MenuLink>
    <MenuItem on.click={Server.sign_out("/")}>{say(:sign_out)}</MenuItem>
  </Menu>
}

// Goes around the editor's screens.
pub view Desk(children: view()) in Shell {
  <nav class="desk-nav" aria-label={say(:desk)}>
    <a href="/desk/meanings" aria-current={current_if(1, "meanings")}>{say(:meanings)}</a>
    <a href="/desk/villages" aria-current={current_if(1, "villages")}>{say(:villages)}</a>
    <a href="/desk/paper-readers" aria-current={current_if(1, "paper-readers")}>
      {say(:paper_readers)}
    </a>
    <a href="/desk/people" aria-current={current_if(1, "people")}>{say(:people)}</a>
  </nav>
  children()
}

// Gives a link's `aria-current`, going by one segment of the address.
fn current_if(depth: Size, segment: Str) -> Literal? {
  if (router.segments().get(depth) else "") == segment { "page" } else { none }
}

// An input and its label. If what's typed is refused, Stet puts the reason after the label, inside
// the div.
pub view Field(label: Str, hint: Str = "", ...input) {
  <div>
    <label>
      {label} <input .../>
      if not hint.is_empty() { <small>{hint}</small> }
    </label>
  </div>
}
