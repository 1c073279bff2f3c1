// A user's own account.
import messages
import ../../src/account
import ../../src/moving { Outcome }
import ./layout { Field, Shell }

table Say             | text: Literal? {
  title               | `Your account`
  old_password        | `Current password`
  new_password        | `New password`
  change              | `Change password`
  changed             | `Your password has been changed.`
  code_title          | `Have you answered by post or phone?`
  code_introduction   | `Ask the editor for a code, and the slips with your answers become your own. Where you’ve also answered here, that answer stays and the slip is dropped.`
  code                | `Code from the editor`
  use_code            | `Use the code`
  moved(count: Int)   | `{count, plural, =0 {No slips moved} one {# slip moved} other {# slips moved}} to your account.`
  dropped(count: Int) | `{count, plural, =0 {None was dropped} one {# was dropped} other {# were dropped}}.`
}

Say is translated

view AccountScreen() at "/account" in Shell {
  live name = await Server.account.my_name()
  var is_changed = false

  <title>{say(:title)}</title>
  <hgroup><h1>{say(:title)}</h1><p>{@name}</p></hgroup>
  <form
    class="card short-form"
    on.submit={
      @is_changed = false
      await Server.account.change_password(form)
      form.reset()
      @is_changed = true
    }
  >
    <Field
      label={say(:old_password)}
      name="old_password"
      type="password"
      required
      autocomplete="current-password"
    />
    <Field
      label={say(:new_password)}
      name="new_password"
      type="password"
      required
      autocomplete="new-password"
    />
    <button class="primary">{say(:change)}</button>
    <p role="status">
      if @is_changed { {say(:changed)} }
    </p>
  </form>
  <CodeForm/>
}

view CodeForm() {
  var outcome: Outcome? = none

  <form
    id="code"
    class="card short-form"
    data-never-store=""
    on.submit={
      @outcome = none
      @outcome = await Server.moving.enter_code(form)
      form.reset()
    }
  >
    <hgroup><h2>{say(:code_title)}</h2><p>{say(:code_introduction)}</p></hgroup>
    <Field
      label={say(:code)}
      name="code"
      required
      autocomplete="off"
      autocapitalize="characters"
      autocorrect="off"
      spellcheck="false"
    />
    <button>{say(:use_code)}</button>
    <p role="status">
      if @outcome is some(told) { "{say(:moved(told.moved))} {say(:dropped(told.dropped))}" }
    </p>
  </form>
}
