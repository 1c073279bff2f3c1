// Where an editor lists the villages in order.
import messages
import ../../src/villages
import ./layout { Desk, Field }

table Say      | text: Literal? {
  title        | `Villages`
  introduction | `From the head of the valley to its foot. Boundaries fall between neighbours on this list.`
  empty        | `There are no villages yet. Start with the one highest up the valley.`
  next_village | `Next village down`
  add          | `Add village`
}

Say is translated

view VillagesScreen() at "/desk/villages" in Desk {
  live listed = await Server.villages.list()

  <title>{say(:title)}</title>
  <hgroup><h1>{say(:title)}</h1><p>{say(:introduction)}</p></hgroup>
  <div class="card stack short-form">
    if @listed.is_empty() { <p class="empty">{say(:empty)}</p> }
    <ul class="list">
      for village in @listed { <li class="village-name">{village.name}</li> }
    </ul>
    <form
      class="add-row"
      on.submit={
        _ = await Server.villages.add(form)
        form.reset()
      }
    >
      <Field label={say(:next_village)} name="name" required autocomplete="off"/>
      <button class="primary">{say(:add)}</button>
    </form>
  </div>
}
