// Who may see what. Queries and mutations get their rows from these functions, and don't test the
// user themselves. An export that's only for editors says so by taking `Staff`.
import calls
import server/backend { Staff }
import ./state { Meaning, State, Village }

// Anyone may see the villages. They come with their ids, from the head of the valley down.
pub fn villages(db: State) -> List<(Text, Village)> {
  db.villages.all().to_list().sorted_by(((_, village)) => village.position)
}

pub fn village(db: State, id: Str) -> Village {
  db.villages.get(id) else fail calls.not_found("That village has been taken off the list.")
}

const no_such_meaning = "There's no such meaning. It may have been removed."

// Only an editor may see the meanings whose months are still to come.
pub fn all_meanings(db: State, _editor: Staff) -> List<(Text, Meaning)> { latest_first(db) }

pub fn meaning_to_edit(db: State, _editor: Staff, id: Str) -> Meaning {
  db.meanings.get(id) else fail calls.not_found(no_such_meaning)
}

fn latest_first(db: State) -> List<(Text, Meaning)> {
  db.meanings.all_by(it => it.month).reversed().to_list()
}
