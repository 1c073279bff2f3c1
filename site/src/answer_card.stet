// Where a reader gives their word, and later changes or withdraws it.
import calls
import editing { Draft }
import messages
import widgets/dialog
import ../../src/answers { Answer, Background, Mine }
import ../../src/meanings { Meaning }
import ../../src/villages { Village }
import ./answer_fields { AnswerFields, age_label }

table Say            | text: Literal? {
  title              | `Your word`
  closed             | `The editor has closed this meaning to answers.`
  invitation         | `Did you grow up in the valley? Every answer helps to draw the line.`
  sign_in            | `Sign in to add yours`
  no_villages        | `You can answer once the editor has listed the villages.`
  spelling           | `The word you grew up with`
  spelling_hint      | `Spell it your own way. We keep it just as you type it.`
  small_print        | `Please answer only if you grew up in one of these villages. Your name is never shown, though in a small village a neighbour might guess.`
  send               | `Send my word`
  change             | `Change`
  save               | `Save`
  cancel             | `Cancel`
  withdraw           | `Withdraw`
  ask_to_withdraw    | `Withdraw your answer?`
  no_way_back        | `This meaning is closed, so you won’t be able to answer it again.`
  confirm_withdrawal | `Withdraw it`
}

Say is translated

// `mine` is none for a visitor.
pub view AnswerCard(meaning: Meaning, villages: List<Village>, mine: Mine?) {
  <aside class="card stack answer" aria-label={say(:title)}>
    <h2>{say(:title)}</h2>
    if mine?.answer is some(answer) {
      <GivenAnswer meaning={meaning} villages={villages} answer={answer}/>
    } else if meaning.status is :closed {
      <p>{say(:closed)}</p>
    } else if mine is none {
      <p>{say(:invitation)}</p>
      <a class="button primary" href="/sign-in?meaning={meaning.id}">{say(:sign_in)}</a>
    } else if villages.is_empty() {
      <p>{say(:no_villages)}</p>
    } else {
      <NewAnswerForm meaning={meaning} villages={villages} background={mine?.background}/>
    }
  </aside>
}

view NewAnswerForm(meaning: Meaning, villages: List<Village>, background: Background?) {
  live asked = calls.deciding_on(Text(meaning.details.prompt))
  var draft = Draft<Answer>.blank().preset((edit new) => if background is some(known) {
    new.village_id.set(known.village_id)
    new.age_group.set(known.age_group)
  })

  <form
    edits={edit @draft}
    key={meaning.id}
    on.submit={await Server.answers.give(meaning.id, @asked.seen, form)}
  >
    <OwnFields draft={edit @draft} villages={villages}/>
    <button class="primary">{say(:send)}</button>
    <small class="muted">{say(:small_print)}</small>
  </form>
}

view GivenAnswer(meaning: Meaning, villages: List<Village>, answer: Answer) {
  live decision = calls.deciding_on(answer)
  live village = villages.first_where(it => it.id == answer.village_id)?.name else "…"
  var is_changing = false

  fn withdraw() {
    detail = if meaning.status is :closed { say(:no_way_back) } else { "" }
    accept = say(:confirm_withdrawal)
    if await dialog.confirm(say(:ask_to_withdraw), detail, accept, is_destructive: true) {
      await Server.answers.withdraw(meaning.id, @decision.seen)
    }
  }

  if @is_changing {
    <ChangeForm
      meaning={meaning}
      villages={villages}
      answer={answer}
      on.close={@is_changing = false}
    />
  } else {
    <div>
      <p class="own-word" lang="cy">{answer.spelling}</p>
      <p class="muted">"{@village} · {age_label(answer.age_group)}"</p>
    </div>
    <div class="row">
      if meaning.status is :open {
        <button on.click={@is_changing = true}>{say(:change)}</button>
      }
      <button class="ghost" on.click={await withdraw()}>{say(:withdraw)}</button>
    </div>
  }
}

view ChangeForm(meaning: Meaning, villages: List<Village>, answer: Answer, on.close) {
  live asked = calls.deciding_on(Text(meaning.details.prompt))
  var draft = Draft.of(answer)

  <form
    edits={edit @draft}
    key={meaning.id}
    on.submit={
      await Server.answers.change(meaning.id, @asked.seen, form)
      on.close()
    }
  >
    <OwnFields draft={edit @draft} villages={villages}/>
    <footer>
      <button type="button" on.click={on.close()}>{say(:cancel)}</button>
      <button class="primary">{say(:save)}</button>
    </footer>
  </form>
}

view OwnFields(edit draft: Draft<Answer>, villages: List<Village>) {
  <AnswerFields
    draft={edit @draft}
    villages={villages}
    label={say(:spelling)}
    hint={say(:spelling_hint)}
  />
}
