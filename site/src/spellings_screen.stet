// Where an editor says which spellings are the same word.
import calls { Seen }
import fields
import messages
import text_search
import extra/data_table
import widgets/combobox { Combobox }
import widgets/dialog { Dialog }
import ../../src/spellings { Filed, ListedSpelling, Spelling }
import ./group_name { offered_name }
import ./layout { Desk }

table Say                            | text: Literal? {
  title(prompt: Text)                | `Spellings for “{prompt}”`
  introduction                       | `Tick the spellings of one word, and group them. That changes how they’re counted, and never what a reader typed.`
  results                            | `See the results`
  empty                              | `Nobody has answered yet.`
  spelling                           | `Spelling`
  answers                            | `Answers`
  counts_as                          | `Counts as`
  suggestion                         | `Suggestion`
  is_set_aside                       | `Not counted`
  group_with(form: Text, word: Text) | `Count {form} as {word}`
  group                              | `Group as one word`
  separate                           | `Count separately`
  set_aside                          | `Set aside`
  confirm                            | `Group them`
  cancel                             | `Cancel`
}

Say is translated

data Row { listed: ListedSpelling }

Row is fields.Fields

// Spellings that are about to be grouped, and the name that's offered for them.
data Proposal { ticked: Seen<List<Filed>>, name: Text }

view SpellingsScreen(id: Text) at "/desk/meanings/{id}" in Desk {
  live sheet = await Server.spellings.sheet(id)
  live title = say(:title(@sheet.prompt))

  <title>{@title}</title>
  <header>
    <hgroup><h1>{@title}</h1><p>{say(:introduction)}</p></hgroup>
    <a class="button" href="/meanings/{id}">{say(:results)}</a>
  </header>
  <SpellingTable meaning_id={id} listed={@sheet.spellings} label={@title}/>
}

view SpellingTable(meaning_id: Text, listed: List<ListedSpelling>, label: Text) {
  live rows = listed.map(it => Row { listed: it })
  live columns = [
    data_table.column("listed.filed.form", say(:spelling)),
    data_table.column("listed.count", say(:answers)),
    data_table.column("listed.filed.word", say(:counts_as)),
    data_table.column("listed.suggestion", say(:suggestion), sortable: false),
  ]
  live table = data_table.table(@rows, row => row.listed.filed.form, @columns, selectable: true)
  live is_idle = @table.selected.size == 0
  var proposal: Proposal? = none

  // Gives the ticked spellings as they were when they were ticked, so that the server can tell if
  // another editor has regrouped them since. They're sorted only for the dialog's heading, which
  // lists the commonest first.
  fn take_ticked() -> Seen<List<Filed>> {
    ticked = @table.rows_when_selected().sorted_by(row => -row.listed.count)
    @table.clear_selection()

    // allow(unchecked-edit): these rows are from the tick, so no refresh has changed them.
    Seen.of(ticked.map(row => row.listed.filed))
  }

  fn propose_group() {
    name = offered_name(@table.rows_when_selected().map(row => row.listed))
    @proposal = Proposal { ticked: take_ticked(), name }
  }

  <div class="row">
    <data_table.Search table={@table}/>
    <button class="primary" disabled={@is_idle} on.click={propose_group()}>{say(:group)}</button>
    <button
      disabled={@is_idle}
      on.click={await Server.spellings.separate(meaning_id, take_ticked())}
    >
      {say(:separate)}
    </button>
    <button
      disabled={@is_idle}
      on.click={await Server.spellings.set_aside(meaning_id, take_ticked())}
    >
      {say(:set_aside)}
    </button>
  </div>
  <data_table.Table table={@table} label={label} empty={say(:empty)}>
    view cell(row, field) {
      match field {
        "listed.filed.word" => <CountsAs filed={row.listed.filed}/>
        "listed.suggestion" => <Suggestion meaning_id={meaning_id} listed={row.listed}/>
        else => "{@table.cell_text(row, field)}"
      }
    }
  </data_table.Table>
  <data_table.Footer table={@table}/>
  if @proposal is some(proposal) {
    <GroupDialog
      meaning_id={meaning_id}
      proposal={proposal}
      listed={listed}
      on.close={@proposal = none}
    />
  }
}

view CountsAs(filed: Filed) {
  match filed.word {
    some(word) if word == filed.form => <span class="muted">{word}</span>
    some(word) => <span class="word">{word}</span>
    none => <span class="badge warning">{say(:is_set_aside)}</span>
  }
}

view Suggestion(meaning_id: Text, listed: ListedSpelling) {
  live filed: List<Filed> = [listed.filed]
  live decision = calls.deciding_on(@filed)

  word = Spelling.of(listed.suggestion else return) else return

  <button class="small" on.click={await Server.spellings.group(meaning_id, @decision.seen, word)}>
    {say(:group_with(listed.filed.form, word))}
  </button>
}

view GroupDialog(meaning_id: Text, proposal: Proposal, listed: List<ListedSpelling>, on.close) {
  var typed = proposal.name
  live offered = listed.map(it => it.filed.form).filter(it => text_search.contains(it, @typed))

  <Dialog aria-label={say(:group)} on.close={on.close()}>
    <h2>{proposal.ticked.value.map(filed => filed.form).join(", ")}</h2>
    // The buttons are beside the field, since its list would cover them below it.
    <form
      class="field-row"
      data-never-store=""
      on.submit={
        await Server.spellings.group(meaning_id, proposal.ticked, form)
        on.close()
      }
    >
      <div>
        <label>
          {say(:counts_as)}
          <Combobox
            name="word"
            text={@typed}
            options={@offered}
            required
            on.input={@typed = value}
            on.pick={@typed = value}
          >
            view row(word) { {word} }
          </Combobox>
        </label>
      </div>
      <button class="primary">{say(:confirm)}</button>
      <button type="button" on.click={on.close()}>{say(:cancel)}</button>
    </form>
  </Dialog>
}
