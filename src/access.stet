// Who may see what. Queries and mutations get their rows from these functions, and don't test the
// user themselves. An export that's only for editors says so by taking `Staff`.
import calls
import ./state { State, Village }

// Anyone may see the villages. They come with their ids, from the head of the valley down.
pub fn villages(db: State) -> List<(Text, Village)> {
  db.villages.all().to_list().sorted_by(((_, village)) => village.position)
}

pub fn village(db: State, id: Str) -> Village {
  db.villages.get(id) else fail calls.not_found("That village has been taken off the list.")
}
