// The editors' list of the readers who answer by post or phone.
import calls
import editing { Draft }
import fields
import icons { Icon }
import messages
import extra/data_table { DataTable }
import widgets/dialog { Dialog }
import widgets/menus { Menu, MenuItem }
import ../../src/paper_readers { PaperReader }
import ./layout { Desk, Field }

table Say                   | text: Literal? {
  title                     | `Paper readers`
  introduction              | `Readers who answer by post or phone. Only editors see their names.`
  empty                     | `There are no paper readers yet.`
  new_reader                | `New paper reader`
  add                       | `Add`
  name                      | `Name`
  actions                   | `Actions`
  actions_for(name: Text)   | `Actions for {name}`
  rename                    | `Rename`
  rename_title(name: Text)  | `Rename {name}`
  remove                    | `Remove`
  ask_to_remove(name: Text) | `Take {name} off the list?`
  save                      | `Save`
  cancel                    | `Cancel`
}

Say is translated

data Row { reader: PaperReader }

Row is fields.Fields

view PaperReadersScreen() at "/desk/paper-readers" in Desk {
  live listed = await Server.paper_readers.list()
  live rows = @listed.map(it => Row { reader: it.reader })
  live columns = [
    data_table.column("reader.name", say(:name), cell_class: "wrap"),
    data_table.actions_column(say(:actions)),
  ]
  live table = data_table.table(@rows, row => row.reader.id, @columns, default_sort: "reader.name")
  var renaming_id: Text? = none

  <title>{say(:title)}</title>
  <hgroup><h1>{say(:title)}</h1><p>{say(:introduction)}</p></hgroup>
  <form
    class="field-row short-form"
    on.submit={
      _ = await Server.paper_readers.add(form)
      form.reset()
    }
  >
    <Field label={say(:new_reader)} name="name" required autocomplete="off"/>
    <button class="primary">{say(:add)}</button>
  </form>
  <DataTable table={@table} label={say(:title)} empty={say(:empty)}>
    view cell(row, field) {
      match field {
        "actions" => <Actions reader={row.reader} on.rename={@renaming_id = row.reader.id}/>
        else => "{@table.cell_text(row, field)}"
      }
    }
  </DataTable>
  if @rows.first_where(row => @renaming_id == row.reader.id) is some(chosen) {
    <RenameDialog reader={chosen.reader} on.close={@renaming_id = none}/>
  }
}

view Actions(reader: PaperReader, on.rename) {
  live decision = calls.deciding_on(reader)

  fn remove() {
    question = say(:ask_to_remove(reader.name))
    if await dialog.confirm(question, accept: say(:remove), is_destructive: true) {
      await Server.paper_readers.remove(@decision.seen)
    }
  }

  <Menu class="ghost icon" aria-label={say(:actions_for(reader.name))}>
    view label() { <Icon name={icons.ellipsis}/> }
    <MenuItem on.click={on.rename()}>{say(:rename)}</MenuItem>
    <MenuItem on.click={await remove()}>{say(:remove)}</MenuItem>
  </Menu>
}

view RenameDialog(reader: PaperReader, on.close) {
  var draft = Draft.of(reader.name)

  <Dialog aria-label={say(:rename)} on.close={on.close()}>
    <h2>{say(:rename_title(reader.name))}</h2>
    <form
      edits={edit @draft}
      key={reader.id}
      on.submit={
        await Server.paper_readers.rename(reader.id, form)
        on.close()
      }
    >
      <Field label={say(:name)} value={edit @draft} required autocomplete="off"/>
      <footer>
        <button type="button" on.click={on.close()}>{say(:cancel)}</button>
        <button class="primary">{say(:save)}</button>
      </footer>
    </form>
  </Dialog>
}
