// The meaning that an editor poses each month.
import calls { Edit, Seen }
import time { YearMonth }
import server/backend { Now, Staff, Tx }
import ./access
import ./months { month_in_wales }
import ./state { State }

pub type Details = state.Details
pub type Status = state.Status

// One that's upcoming can be closed too, if it was closed and then put off.
pub data Meaning { key id: Text, details: Details, status: Status, is_closed: Bool }

pub fn Meaning.new(id: Str, saved: state.Meaning, now: Moment) -> Meaning {
  Meaning { id, details: saved.details, status: saved.status(now), is_closed: saved.is_closed }
}

// The meanings come latest first. The counts are by id, and are kept out of `Meaning` so that a new
// answer doesn't make an editor's screen out of date.
pub data Schedule { this_month: YearMonth, meanings: List<Meaning>, answer_counts: Map<Text, Int> }

export query schedule(editor: Staff, db: State, now: Now) -> Schedule {
  meanings = access.all_meanings(db, editor).map(((id, saved)) => Meaning(id, saved, now))
  answer_counts = Map.of(meanings, meaning => (meaning.id, db.answer_count(meaning.id)))
  Schedule { this_month: month_in_wales(now), meanings, answer_counts }
}

export mutation pose(_: Staff, edit db: State, edit tx: Tx, details: Details) -> Text {
  id = tx.new_id()
  check_month_is_free(db, id, details.month)
  db.meanings.insert(id, state.Meaning { details })
  id
}

export mutation revise(editor: Staff, edit db: State, id: Text, change: Edit<Details>) -> Details {
  saved = access.meaning_to_edit(db, editor, id)
  details = change.over(saved.details)
  if details.month != saved.details.month and db.answer_count(id) > 0 {
    fail calls.invalid("Readers have answered this meaning, so its month is fixed.")
  }

  check_month_is_free(db, id, details.month)
  db.meanings.put(id, state.Meaning { ..saved, details })
  details
}

export mutation set_closed(
  editor: Staff,
  edit db: State,
  now: Now,
  seen: Seen<Meaning>,
  is_closed: Bool,
) {
  id = seen.value.id
  saved = access.meaning_to_edit(db, editor, id)
  seen.check_unchanged(Meaning(id, saved, now))
  db.meanings.put(id, state.Meaning { ..saved, is_closed })
}

export mutation remove(editor: Staff, edit db: State, now: Now, seen: Seen<Meaning>) {
  id = seen.value.id
  seen.check_unchanged(Meaning(id, access.meaning_to_edit(db, editor, id), now))
  if db.answer_count(id) > 0 {
    fail calls.invalid("Readers have answered this meaning. You can close it instead.")
  }

  db.meanings.remove(id)
  db.groupings.remove(id)
}

fn check_month_is_free(db: State, id: Str, month: YearMonth) {
  (holder, _) = db.meanings.find(it => it.month, month.first_day()) else return
  if holder != id {
    fail calls.invalid("That month already has a meaning. Choose another month.")
  }
}
