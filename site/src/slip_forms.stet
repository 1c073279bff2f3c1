// The forms in which an editor enters a slip, or corrects one.
import calls
import editing { Draft }
import messages
import widgets/dialog { Dialog }
import ../../src/answers { Answer }
import ../../src/meanings { Meaning }
import ../../src/paper_readers { ListedReader }
import ../../src/slips { Slip }
import ../../src/villages { Village }
import ./answer_fields { AnswerFields, BackgroundField }
import ./reader_picker { ReaderPicker, reader_search }

table Say                   | text: Literal? {
  enter_title               | `Enter a slip`
  enter                     | `Save the slip`
  entered(name: Text)       | `Saved the slip from {name}.`
  word                      | `The word, just as it was written`
  correct_title(name: Text) | `Correct the slip from {name}`
  save                      | `Save`
  cancel                    | `Cancel`
}

Say is translated

pub view NewSlipForm(meaning: Meaning, villages: List<Village>, readers: List<ListedReader>) {
  live asked = calls.deciding_on(Text(meaning.details.prompt))
  live search = reader_search(readers)
  var draft = Draft<Answer>.blank()
  var chosen = Set<BackgroundField>()
  var entered_name: Text? = none

  // What the editor hasn't chosen comes from this slip's reader, and never from an earlier pick.
  // `enter` takes an option's value, so unlike `set` it can put an age group back to "Choose…".
  task follow_reader {
    restart on @search.typed

    background = @search.picked?.background
    if not @chosen.has(:village) {
      editing.enter(edit @draft.village_id, background?.village_id else "")
    }

    if not @chosen.has(:age_group) {
      editing.enter(edit @draft.age_group, background?.age_group.name else "")
    }
  }

  <form
    class="card short-form"
    aria-label={say(:enter_title)}
    data-never-store=""
    edits={edit @draft}
    key={meaning.id}
    on.reset={
      @search.type_in("")
      @chosen.clear()
    }
    on.submit={
      @entered_name = none
      name = @search.picked?.reader.name
      await Server.slips.enter(meaning.id, @asked.seen, form)
      form.reset()
      @entered_name = name
      Window.focus("slip-reader")
    }
  >
    <h2>{say(:enter_title)}</h2>
    <ReaderPicker
      search={@search}
      id="slip-reader"
      name="reader_id"
      on.pick={Window.focus("slip-word")}
    />
    <AnswerFields
      draft={edit @draft}
      villages={villages}
      label={say(:word)}
      id="slip-word"
      on.choose={_ = @chosen.add(value)}
    />
    <button class="primary">{say(:enter)}</button>
    <p role="status">
      if @entered_name is some(name) { {say(:entered(name))} }
    </p>
  </form>
}

pub view CorrectDialog(meaning: Meaning, villages: List<Village>, slip: Slip, on.close) {
  live asked = calls.deciding_on(Text(meaning.details.prompt))
  live title = say(:correct_title(slip.name))
  var draft = Draft.of(slip.answer)

  <Dialog aria-label={@title} on.close={on.close()}>
    <h2>{@title}</h2>
    <form
      edits={edit @draft}
      key={slip.reader_id}
      on.submit={
        await Server.slips.correct(meaning.id, @asked.seen, slip.reader_id, form)
        on.close()
      }
    >
      <AnswerFields draft={edit @draft} villages={villages} label={say(:word)}/>
      <footer>
        <button type="button" on.click={on.close()}>{say(:cancel)}</button>
        <button class="primary">{say(:save)}</button>
      </footer>
    </form>
  </Dialog>
}
