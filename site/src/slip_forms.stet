// The dialog in which an editor corrects a slip.
import calls
import editing { Draft }
import messages
import widgets/dialog { Dialog }
import ../../src/meanings { Meaning }
import ../../src/slips { Slip }
import ../../src/villages { Village }
import ./answer_card { AnswerFields }

table Say                   | text: Literal? {
  word                      | `The word, just as it was written`
  correct_title(name: Text) | `Correct the slip from {name}`
  save                      | `Save`
  cancel                    | `Cancel`
}

Say is translated

pub view CorrectDialog(meaning: Meaning, villages: List<Village>, slip: Slip, on.close) {
  live asked = calls.deciding_on(Text(meaning.details.prompt))
  live title = say(:correct_title(slip.name))
  var draft = Draft.of(slip.answer)

  <Dialog aria-label={@title} on.close={on.close()}>
    <h2>{@title}</h2>
    <form
      edits={edit @draft}
      key={slip.reader_id}
      on.submit={
        await Server.slips.correct(meaning.id, @asked.seen, slip.reader_id, form)
        on.close()
      }
    >
      <AnswerFields draft={edit @draft} villages={villages} label={say(:word)}/>
      <footer>
        <button type="button" on.click={on.close()}>{say(:cancel)}</button>
        <button class="primary">{say(:save)}</button>
      </footer>
    </form>
  </Dialog>
}
