// Where an editor lists the villages in order.
import calls
import editing { Draft }
import icons { Icon }
import messages
import extra/sortable { Sortable }
import widgets/dialog
import ../../src/villages { Village }
import ./layout { Desk, Field }

table Say                   | text: Literal? {
  title                     | `Villages`
  introduction              | `From the head of the valley to its foot. Boundaries fall between neighbours on this list.`
  empty                     | `There are no villages yet. Start with the one highest up the valley.`
  next_village              | `Next village down`
  add                       | `Add village`
  name                      | `Name`
  rename(name: Text)        | `Rename {name}`
  remove(name: Text)        | `Remove {name}`
  ask_to_remove(name: Text) | `Take {name} off the list?`
  confirm_removal           | `Remove`
  save                      | `Save`
  cancel                    | `Cancel`
}

Say is translated

view VillagesScreen() at "/desk/villages" in Desk {
  live listed = await Server.villages.list()

  <title>{say(:title)}</title>
  <hgroup><h1>{say(:title)}</h1><p>{say(:introduction)}</p></hgroup>
  <div class="card stack short-form">
    if @listed.is_empty() { <p class="empty">{say(:empty)}</p> }
    <Sortable
      items={with_pending_moves(@listed)}
      id={village => village.id}
      name={village => village.name}
      label={say(:title)}
      by_handle_only
      on.move={Server.villages.move(value.id, value.before)}
    >
      view row(village) { <VillageRow village={village}/> }
    </Sortable>
    <form
      class="field-row"
      on.submit={
        _ = await Server.villages.add(form)
        form.reset()
      }
    >
      <Field label={say(:next_village)} name="name" required autocomplete="off"/>
      <button class="primary">{say(:add)}</button>
    </form>
  </div>
}

// Without this, a village that was dropped would jump back until the server had answered.
fn with_pending_moves(saved: List<Village>) -> List<Village> {
  var order = saved
  for call in Server.villages.move.pending {
    moved = order.remove(order.find_where(village => village.id == call.args.id) else continue)
    order.insert(order.find_where(village => call.args.before == village.id) else order.size, moved)
  }

  order
}

view VillageRow(village: Village) {
  live decision = calls.deciding_on(village)
  var is_renaming = false

  fn remove() {
    question = say(:ask_to_remove(village.name))
    if await dialog.confirm(question, accept: say(:confirm_removal), is_destructive: true) {
      await Server.villages.remove(@decision.seen)
    }
  }

  if @is_renaming {
    <RenameForm village={village} on.close={@is_renaming = false}/>
  } else {
    <div class="village-row">
      <span class="village-name">{village.name}</span>
      <button
        class="ghost icon"
        aria-label={say(:rename(village.name))}
        on.click={@is_renaming = true}
      >
        <Icon name={icons.pencil}/>
      </button>
      <button class="ghost icon" aria-label={say(:remove(village.name))} on.click={await remove()}>
        <Icon name={icons.trash}/>
      </button>
    </div>
  }
}

view RenameForm(village: Village, on.close) {
  var draft = Draft.of(village.name)

  <form
    class="village-row"
    edits={edit @draft}
    key={village.id}
    on.submit={
      await Server.villages.rename(village.id, form)
      on.close()
    }
  >
    <div><input aria-label={say(:name)} value={edit @draft} required autofocus/></div>
    <button>{say(:save)}</button>
    <button type="button" class="ghost" on.click={on.close()}>{say(:cancel)}</button>
  </form>
}
