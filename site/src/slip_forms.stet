// The forms in which an editor enters a slip, or corrects one.
import calls
import editing { Draft }
import messages
import text_search
import widgets/combobox { Combobox }
import widgets/dialog { Dialog }
import ../../share/words { plain_form }
import ../../src/answers { Answer }
import ../../src/meanings { Meaning }
import ../../src/paper_readers { ListedReader, PaperName }
import ../../src/slips { Slip }
import ../../src/villages { Village }
import ./answer_fields { AnswerFields, BackgroundField }
import ./wording { StandingBadge }

table Say                   | text: Literal? {
  enter_title               | `Enter a slip`
  reader                    | `Paper reader`
  reader_hint               | `Type part of a name and pick it, or type a new one in full.`
  not_picked                | `Pick a paper reader, or add a new one.`
  add(name: Text)           | `Add “{name}” as a new paper reader`
  enter                     | `Save the slip`
  entered(name: Text)       | `Saved the slip from {name}.`
  word                      | `The word, just as it was written`
  correct_title(name: Text) | `Correct the slip from {name}`
  save                      | `Save`
  cancel                    | `Cancel`
}

Say is translated

pub view NewSlipForm(meaning: Meaning, villages: List<Village>, readers: List<ListedReader>) {
  live asked = calls.deciding_on(Text(meaning.details.prompt))
  var typed_name = ""

  // No two paper readers' names have the same plain form, so the field's text says who is picked.
  live by_name = Map.of(readers, it => (plain_form(it.reader.name), it))
  live picked: ListedReader? = @by_name.get(plain_form(@typed_name))
  var draft = Draft<Answer>.blank()
  var chosen = Set<BackgroundField>()
  var entered_name: Text? = none

  // What the editor hasn't chosen comes from this slip's reader, and never from an earlier pick.
  // `enter` takes an option's value, so unlike `set` it can put an age group back to "Choose…".
  task follow_reader {
    restart on @typed_name

    background = @picked?.background
    if not @chosen.has(:village) {
      editing.enter(edit @draft.village_id, background?.village_id else "")
    }

    if not @chosen.has(:age_group) {
      editing.enter(edit @draft.age_group, background?.age_group.name else "")
    }
  }

  <form
    class="card short-form"
    aria-label={say(:enter_title)}
    data-never-store=""
    edits={edit @draft}
    key={meaning.id}
    on.reset={
      @typed_name = ""
      @chosen.clear()
    }
    on.submit={
      @entered_name = none
      name = @picked?.reader.name
      await Server.slips.enter(meaning.id, @asked.seen, form)
      form.reset()
      @entered_name = name
      Window.focus("slip-reader")
    }
  >
    <h2>{say(:enter_title)}</h2>
    <ReaderPicker
      typed={edit @typed_name}
      readers={readers}
      named={@picked?.reader.name}
      id="slip-reader"
      name="reader_id"
      form-value={@picked?.reader.id else ""}
      form-problem={if @picked is none { say(:not_picked) }}
      on.pick={Window.focus("slip-word")}
    />
    <AnswerFields
      draft={edit @draft}
      villages={villages}
      label={say(:word)}
      id="slip-word"
      on.choose={_ = @chosen.add(value)}
    />
    <button class="primary">{say(:enter)}</button>
    <p role="status">
      if @entered_name is some(name) { {say(:entered(name))} }
    </p>
  </form>
}

data Choice { name: PaperName, is_new: Bool }

const most_offered = 50

// `named` is the reader whose full name has been typed.
view ReaderPicker(
  edit typed: Text,
  readers: List<ListedReader>,
  named: PaperName?,
  on.pick,
  ...Combobox,
) {
  live names = readers.map(it => it.reader.name)
  live matches = @names.filter(name => @typed.words().all(word => text_search.contains(name, word)))
  live offered = choices(named, @matches, @typed)

  // The editor can go on typing while a new reader is being added.
  fn pick(choice: Choice) {
    @typed = choice.name
    on.pick()
    if choice.is_new { _ = await Server.paper_readers.add(choice.name) }
  }

  <div>
    <label>
      {say(:reader)}
      // Enter alone never adds a reader, since a name that has no match is often a mistyped one.
      <Combobox
        text={@typed}
        options={@offered}
        mode={if @offered.all(it => it.is_new) { :suggest } else { :auto_highlight }}
        on.input={@typed = value}
        on.pick={await pick(value)}
        ...
      >
        view row(choice) {
          if choice.is_new { {say(:add(choice.name))} } else { {choice.name} }
          if readers.any(it => it.reader.name == choice.name and it.reader.standing is :online) {
            " " <StandingBadge standing={:online}/>
          }
        }
      </Combobox>
      <small>{say(:reader_hint)}</small>
    </label>
  </div>
}

// A name that was typed in full comes first, even if the search for its parts misses it.
fn choices(named: PaperName?, matches: [PaperName], typed: Str) -> List<Choice> {
  var ranked = matches.filter(name => name != named)
  if named is some(name) { ranked.insert(0, name) }
  var offered = ranked[..min(ranked.size, most_offered)].map(name => Choice { name, is_new: false })
  if named is none and PaperName.of(typed.trim()) is some(name) {
    offered.push(Choice { name, is_new: true })
  }

  offered
}

pub view CorrectDialog(meaning: Meaning, villages: List<Village>, slip: Slip, on.close) {
  live asked = calls.deciding_on(Text(meaning.details.prompt))
  live title = say(:correct_title(slip.name))
  var draft = Draft.of(slip.answer)

  <Dialog aria-label={@title} on.close={on.close()}>
    <h2>{@title}</h2>
    <form
      edits={edit @draft}
      key={slip.reader_id}
      on.submit={
        await Server.slips.correct(meaning.id, @asked.seen, slip.reader_id, form)
        on.close()
      }
    >
      <AnswerFields draft={edit @draft} villages={villages} label={say(:word)}/>
      <footer>
        <button type="button" on.click={on.close()}>{say(:cancel)}</button>
        <button class="primary">{say(:save)}</button>
      </footer>
    </form>
  </Dialog>
}
