// One meaning's slips, with their readers' names.
import calls
import fields
import icons { Icon }
import messages
import extra/data_table { DataTable }
import widgets/dialog
import widgets/menus { Menu, MenuItem }
import ../../share/visible_text { visible }
import ../../src/meanings { Meaning }
import ../../src/slips { Pile, Slip }
import ./answer_fields { age_label }
import ./layout { Desk }
import ./slip_forms { CorrectDialog, NewSlipForm }
import ./wording { month_name }
import ../../src/paper_readers

table Say                     | text: Literal? {
  title(prompt: Text)         | `Slips for “{prompt}”`
  results                     | `See the results`
  upcoming                    | `This meaning takes no slips until its month begins.`
  closed                      | `This meaning is closed. A slip can be withdrawn, but not entered or corrected.`
  no_villages                 | `List the villages before you enter a slip.`
  empty                       | `There are no slips for this meaning.`
  reader                      | `Paper reader`
  word                        | `Word`
  village                     | `Village`
  age_group                   | `Age group`
  actions                     | `Actions`
  actions_for(name: Text)     | `Actions for {name}`
  correct                     | `Correct`
  withdraw                    | `Withdraw`
  ask_to_withdraw(name: Text) | `Withdraw the slip from {name}?`
  confirm_withdrawal          | `Withdraw it`
}

Say is translated

view SlipsScreen(id: Text) at "/desk/meanings/{id}/slips" in Desk {
  live pile = await Server.slips.pile(id)
  live readers = await Server.paper_readers.list()
  live title = say(:title(@pile.meaning.details.prompt))

  <title>{@title}</title>
  <header>
    <hgroup><h1>{@title}</h1><p>{month_name(@pile.meaning.details.month)}</p></hgroup>
    if @pile.meaning.status is not :upcoming {
      <a class="button" href="/meanings/{id}">{say(:results)}</a>
    }
  </header>
  match @pile.meaning.status {
    :upcoming => <p class="alert">{say(:upcoming)}</p>
    :closed => <p class="alert">{say(:closed)}</p>
    :open if @pile.villages.is_empty() => <p class="alert">{say(:no_villages)}</p>
    :open => <NewSlipForm meaning={@pile.meaning} villages={@pile.villages} readers={@readers}/>
  }
  <SlipTable pile={@pile} label={@title}/>
}

data Row { slip: Slip, word: Text, village: Text, age_group: Text }

Row is fields.Fields

view SlipTable(pile: Pile, label: Text) {
  live rows = pile.slips.map(slip => Row {
    slip,
    word: visible(slip.answer.spelling),
    village: pile.villages.first_where(it => it.id == slip.answer.village_id)?.name else "…",
    age_group: age_label(slip.answer.age_group),
  })

  live columns = [
    data_table.column("slip.name", say(:reader), cell_class: "wrap"),
    data_table.column("word", say(:word)),
    data_table.column("village", say(:village)),
    data_table.column("age_group", say(:age_group), sortable: false),
    data_table.actions_column(say(:actions)),
  ]
  live table =
    data_table.table(@rows, row => row.slip.reader_id, @columns, default_sort: "slip.name")
  var correcting_id: Text? = none

  <DataTable table={@table} label={label} empty={say(:empty)}>
    view cell(row, field) {
      slip = row.slip
      match field {
        "actions" => {
          <Actions meaning={pile.meaning} slip={slip} on.correct={@correcting_id = slip.reader_id}/>
        }
        else => "{@table.cell_text(row, field)}"
      }
    }
  </DataTable>
  if pile.slips.first_where(slip => @correcting_id == slip.reader_id) is some(chosen) {
    <CorrectDialog
      meaning={pile.meaning}
      villages={pile.villages}
      slip={chosen}
      on.close={@correcting_id = none}
    />
  }
}

view Actions(meaning: Meaning, slip: Slip, on.correct) {
  live decision = calls.deciding_on(slip.answer)

  fn withdraw() {
    question = say(:ask_to_withdraw(slip.name))
    if await dialog.confirm(question, accept: say(:confirm_withdrawal), is_destructive: true) {
      await Server.slips.withdraw(meaning.id, slip.reader_id, @decision.seen)
    }
  }

  <Menu class="ghost icon" aria-label={say(:actions_for(slip.name))}>
    view label() { <Icon name={icons.ellipsis}/> }
    if meaning.status is :open {
      <MenuItem on.click={on.correct()}>{say(:correct)}</MenuItem>
    }
    <MenuItem on.click={await withdraw()}>{say(:withdraw)}</MenuItem>
  </Menu>
}
