// Readers who answer by post or phone, whom the editors list by name.
import calls { Edit, Seen }
import server/backend { Staff, Tx }
import ./access
import ./state { State }
import ./words { plain_form }

pub type PaperName = state.PaperName
pub data PaperReader { key id: Text, name: PaperName }

fn PaperReader.new(id: Str, saved: state.PaperReader) -> PaperReader {
  PaperReader { id, name: saved.name }
}

// They come from A to Z.
export query list(editor: Staff, db: State) -> List<PaperReader> {
  access.paper_readers(db, editor).map(((id, saved)) => PaperReader(id, saved))
}

export mutation add(_: Staff, edit db: State, edit tx: Tx, name: PaperName) -> Text {
  id = tx.new_id()
  check_name_is_free(db, name)
  db.paper_readers.insert(id, state.PaperReader { name })
  id
}

export mutation rename(
  editor: Staff,
  edit db: State,
  id: Text,
  change: Edit<PaperName>,
) -> PaperName {
  saved = access.paper_reader(db, editor, id)
  name = change.over(saved.name)
  if plain_form(name) != plain_form(saved.name) { check_name_is_free(db, name) }
  db.paper_readers.put(id, state.PaperReader { ..saved, name })
  name
}

export mutation remove(editor: Staff, edit db: State, seen: Seen<PaperReader>) {
  id = seen.value.id
  seen.check_unchanged(PaperReader(id, access.paper_reader(db, editor, id)))
  if db.slips.count_by(it => it.reader, id) > 0 {
    fail calls.invalid("That reader has slips, so they have to stay on the list.")
  }

  db.paper_readers.remove(id)
}

fn check_name_is_free(db: State, name: Str) {
  if db.paper_readers.count_by(it => it.name, plain_form(name)) > 0 {
    fail calls.invalid("There’s already a paper reader with that name.")
  }
}
