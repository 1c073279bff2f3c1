// The field in which an editor says whose slip it is.
import messages
import text_search
import widgets/combobox { Combobox }
import ../../share/words { plain_form }
import ../../src/paper_readers { ListedReader, PaperName }
import ./wording { StandingBadge }

table Say         | text: Literal? {
  reader          | `Paper reader`
  reader_hint     | `Type part of a name and pick it, or type a new one in full.`
  not_picked      | `Pick a paper reader, or add a new one.`
  add(name: Text) | `Add “{name}” as a new paper reader`
}

Say is translated

// The picked reader is the one whose full name is in the field, so picking from the list only has
// to fill that name in.
pub helper reader_search(readers: List<ListedReader>) {
  pub var typed = ""

  // No two paper readers' names have the same plain form.
  live by_name = Map.of(readers, it => (plain_form(it.reader.name), it))
  pub live picked: ListedReader? = @by_name.get(plain_form(@typed))
  pub live offered = choices(readers, @typed, @picked?.reader.name)

  pub fn type_in(text: Str) { @typed = text }

  pub fn is_online(name: PaperName) -> Bool {
    readers.any(it => it.reader.name == name and it.reader.standing is :online)
  }
}

// Gives its form the picked reader's id, or else stops the form.
pub view ReaderPicker(search: reader_search, on.pick, ...Combobox) {
  // The editor can go on typing while a new reader is being added.
  fn pick(choice: Choice) {
    search.type_in(choice.name)
    on.pick()
    if choice.is_new { _ = await Server.paper_readers.add(choice.name) }
  }

  <div>
    <label>
      {say(:reader)}
      // Enter alone never adds a reader, since a name that has no match is often a mistyped one.
      <Combobox
        text={search.typed}
        options={search.offered}
        mode={if search.offered.all(it => it.is_new) { :suggest } else { :auto_highlight }}
        form-value={search.picked?.reader.id else ""}
        form-problem={if search.picked is none { say(:not_picked) }}
        on.input={search.type_in(value)}
        on.pick={await pick(value)}
        ...
      >
        view row(choice) {
          if choice.is_new { {say(:add(choice.name))} } else { {choice.name} }
          if search.is_online(choice.name) {
            " " <StandingBadge standing={:online}/>
          }
        }
      </Combobox>
      <small>{say(:reader_hint)}</small>
    </label>
  </div>
}

pub data Choice { name: PaperName, is_new: Bool }

const most_offered = 50

// The picked reader comes first, even if a search would miss them, and then the others who have
// every typed word. If nobody is picked, the text is offered last as a new name.
fn choices(readers: [ListedReader], typed: Str, picked: PaperName?) -> List<Choice> {
  var names = List<PaperName>()
  for listed in readers {
    name = listed.reader.name
    if name != picked and typed.words().all(word => text_search.contains(name, word)) {
      names.push(name)
    }
  }

  if picked is some(name) { names.insert(0, name) }
  var offered = names[..min(names.size, most_offered)].map(name => Choice { name, is_new: false })
  if picked is none and PaperName.of(typed.trim()) is some(name) {
    offered.push(Choice { name, is_new: true })
  }

  offered
}
