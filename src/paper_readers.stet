// Readers who answer by post or phone, whom the editors list by name.
import calls { Edit, Seen }
import server/backend { Staff, Tx }
import ./access
import ./answers { Background }
import ./state { State }
import ../share/words { plain_form }

pub type PaperName = state.PaperName

// A saved `Standing` without the hash of its code, which never leaves the server.
pub type ShownStanding = on_paper | has_code | online

pub data PaperReader { key id: Text, name: PaperName, standing: ShownStanding }

fn PaperReader.new(id: Str, saved: state.PaperReader) -> PaperReader {
  standing: ShownStanding = match saved.standing {
    :on_paper => :on_paper
    :has_code(_) => :has_code
    :online => :online
  }

  PaperReader { id, name: saved.name, standing }
}

// `background` is from their slip for the latest month. It's kept out of `PaperReader` so that a
// new slip doesn't make an editor's screen out of date.
pub data ListedReader { reader: PaperReader, background: Background? }

// They come in the order of their names.
export query list(editor: Staff, db: State) -> List<ListedReader> {
  meanings = access.all_meanings(db, editor)
  access.paper_readers(db, editor).map(((id, saved)) => ListedReader {
    reader: PaperReader(id, saved),
    background: latest_background(db, editor, meanings, id),
  })
}

// The meanings come latest first.
fn latest_background(
  db: State,
  editor: Staff,
  meanings: [(Text, state.Meaning)],
  id: Text,
) -> Background? {
  for (meaning_id, _) in meanings {
    slip = access.slip(db, editor, meaning_id, id) else continue
    return Background { village_id: slip.village_id, age_group: slip.age_group }
  }

  none
}

export mutation add(_: Staff, edit db: State, edit tx: Tx, name: PaperName) -> Text {
  id = tx.new_id()
  check_name_is_free(db, name)
  db.paper_readers.insert(id, state.PaperReader { name })
  id
}

export mutation rename(
  editor: Staff,
  edit db: State,
  id: Text,
  change: Edit<PaperName>,
) -> PaperName {
  saved = access.paper_reader(db, editor, id)
  name = change.over(saved.name)
  if plain_form(name) != plain_form(saved.name) { check_name_is_free(db, name) }
  db.paper_readers.put(id, state.PaperReader { ..saved, name })
  name
}

export mutation remove(editor: Staff, edit db: State, seen: Seen<PaperReader>) {
  claim succeeds
    == ((old db).paper_readers.row(seen.value.id) is some(saved)
      and PaperReader(seen.value.id, saved) == seen.value
      and (old db).slips.count_by(it => it.reader, seen.value.id) == 0)

  // Their code was in that row, so it ends too.
  claim if succeeds { db.paper_readers.row(seen.value.id) is none }

  id = seen.value.id
  seen.check_unchanged(PaperReader(id, access.paper_reader(db, editor, id)))
  if db.slips.count_by(it => it.reader, id) > 0 {
    fail calls.invalid("That reader has slips, so they have to stay on the list.")
  }

  db.paper_readers.remove(id)
}

fn check_name_is_free(db: State, name: Str) {
  if db.paper_readers.count_by(it => it.name, plain_form(name)) > 0 {
    fail calls.invalid("There’s already a paper reader with that name.")
  }
}
