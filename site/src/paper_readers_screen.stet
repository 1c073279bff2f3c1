// The editors' list of the readers who answer by post or phone.
import calls
import editing { Draft }
import fields
import icons { Icon }
import messages
import extra/data_table { DataTable }
import widgets/dialog { Dialog }
import widgets/menus { Menu, MenuItem }
import ../../src/moving
import ../../src/paper_readers { PaperReader }
import ./layout { Desk, Field }
import ./wording { StandingBadge }

table Say                      | text: Literal? {
  title                        | `Paper readers`
  introduction                 | `Readers who answer by post or phone. Only editors see their names.`
  empty                        | `There are no paper readers yet.`
  new_reader                   | `New paper reader`
  add                          | `Add`
  name                         | `Name`
  standing                     | `Status`
  actions                      | `Actions`
  actions_for(name: Text)      | `Actions for {name}`
  rename                       | `Rename`
  rename_title(name: Text)     | `Rename {name}`
  remove                       | `Remove`
  ask_to_remove(name: Text)    | `Take {name} off the list?`
  get_code                     | `Get a code`
  ask_for_new_code(name: Text) | `Get a new code for {name}?`
  ends_earlier_code            | `Their earlier code will stop working.`
  code_title(name: Text)       | `Code for {name}`
  how_to_use_code              | `Post it to them or read it out. They sign in, and enter it on their account page. It works once, for whoever has it, and won’t be shown again.`
  done                         | `Done`
  save                         | `Save`
  cancel                       | `Cancel`
}

Say is translated

data Row { reader: PaperReader }

Row is fields.Fields

data Issued { name: Text, code: Text }

view PaperReadersScreen() at "/desk/paper-readers" in Desk {
  live listed = await Server.paper_readers.list()
  live rows = @listed.map(it => Row { reader: it.reader })
  live columns = [
    data_table.column("reader.name", say(:name), cell_class: "wrap"),
    data_table.column("reader.standing", say(:standing), searchable: false),
    data_table.actions_column(say(:actions)),
  ]
  live table = data_table.table(@rows, row => row.reader.id, @columns, default_sort: "reader.name")
  var renaming_id: Text? = none
  var issued: Issued? = none

  <title>{say(:title)}</title>
  <hgroup><h1>{say(:title)}</h1><p>{say(:introduction)}</p></hgroup>
  <form
    class="field-row short-form"
    on.submit={
      _ = await Server.paper_readers.add(form)
      form.reset()
    }
  >
    <Field label={say(:new_reader)} name="name" required autocomplete="off"/>
    <button class="primary">{say(:add)}</button>
  </form>
  <DataTable table={@table} label={say(:title)} empty={say(:empty)}>
    view cell(row, field) {
      match field {
        "reader.standing" => <StandingBadge standing={row.reader.standing}/>
        "actions" => {
          <Actions
            reader={row.reader}
            on.rename={@renaming_id = row.reader.id}
            on.code={@issued = value}
          />
        }
        else => "{@table.cell_text(row, field)}"
      }
    }
  </DataTable>
  if @rows.first_where(row => @renaming_id == row.reader.id) is some(chosen) {
    <RenameDialog reader={chosen.reader} on.close={@renaming_id = none}/>
  }
  if @issued is some(shown) { <CodeDialog issued={shown} on.close={@issued = none}/> }
}

view Actions(reader: PaperReader, on.rename, on.code: Issued) {
  live decision = calls.deciding_on(reader)

  fn get_code() {
    if reader.standing is :has_code {
      question = say(:ask_for_new_code(reader.name))
      if not await dialog.confirm(question, say(:ends_earlier_code), say(:get_code)) { return }
    }

    code = await Server.moving.get_code(reader.id)
    await on.code(Issued { name: reader.name, code })
  }

  fn remove() {
    question = say(:ask_to_remove(reader.name))
    if await dialog.confirm(question, accept: say(:remove), is_destructive: true) {
      await Server.paper_readers.remove(@decision.seen)
    }
  }

  <Menu class="ghost icon" aria-label={say(:actions_for(reader.name))}>
    view label() { <Icon name={icons.ellipsis}/> }
    <MenuItem on.click={on.rename()}>{say(:rename)}</MenuItem>
    if reader.standing is not :online {
      <MenuItem on.click={await get_code()}>{say(:get_code)}</MenuItem>
    }
    <MenuItem on.click={await remove()}>{say(:remove)}</MenuItem>
  </Menu>
}

view RenameDialog(reader: PaperReader, on.close) {
  var draft = Draft.of(reader.name)

  <Dialog aria-label={say(:rename)} on.close={on.close()}>
    <h2>{say(:rename_title(reader.name))}</h2>
    <form
      edits={edit @draft}
      key={reader.id}
      on.submit={
        await Server.paper_readers.rename(reader.id, form)
        on.close()
      }
    >
      <Field label={say(:name)} value={edit @draft} required autocomplete="off"/>
      <footer>
        <button type="button" on.click={on.close()}>{say(:cancel)}</button>
        <button class="primary">{say(:save)}</button>
      </footer>
    </form>
  </Dialog>
}

view CodeDialog(issued: Issued, on.close) {
  live title = say(:code_title(issued.name))

  <Dialog aria-label={@title} on.close={on.close()}>
    <h2>{@title}</h2>
    <p class="paper-code" translate="no">{in_fours(issued.code)}</p>
    <p>{say(:how_to_use_code)}</p>
    <footer><button class="primary" on.click={on.close()}>{say(:done)}</button></footer>
  </Dialog>
}

fn in_fours(code: Str) -> Text {
  code.upper_ascii().bytes.chunks(4).map(group => group.utf8_lossy()).join(" ")
}
