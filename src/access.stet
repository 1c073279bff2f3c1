// Who may see what. Queries and mutations get their rows from these functions, and don't test the
// user themselves. An export that's only for editors says so by taking `Staff`.
import calls
import server/backend { Staff, User }
import server/private_rows { Private }
import ./grouping { Grouping }
import ./state { Answer, CodeHash, Meaning, PaperReader, State, Village, answer_in }

// ## Villages

// Anyone may see the villages. They come with their ids, from the head of the valley down.
pub fn villages(db: State) -> List<(Text, Village)> {
  claim is_permutation(result, db.villages.entries())
  claim every i in 1..result.size { result[i - 1].1.position <= result[i].1.position }

  db.villages.all().to_list().sorted_by(((_, village)) => village.position)
}

pub fn village(db: State, id: Str) -> Village {
  db.villages.get(id) else fail calls.not_found("That village has been taken off the list.")
}

// ## Meanings

const no_such_meaning = "There’s no such meaning. It may have been removed."

// Only an editor may see the meanings whose months are still to come.
pub fn all_meanings(db: State, _editor: Staff) -> List<(Text, Meaning)> { latest_first(db) }

pub fn meaning_to_edit(db: State, _editor: Staff, id: Str) -> Meaning {
  db.meanings.get(id) else fail calls.not_found(no_such_meaning)
}

pub fn published_meanings(db: State, now: Moment) -> List<(Text, Meaning)> {
  claim every id: Text {
    if db.meanings.row(id) is some(meaning) and meaning.status(now) is not :upcoming {
      result.any(((listed_id, _)) => listed_id == id)
    }
  }

  latest_first(db).filter(((_, meaning)) => meaning.status(now) is not :upcoming)
}

pub fn latest_meaning_id(db: State, now: Moment) -> Text? { published_meanings(db, now).first()?.0 }

// Until its month begins, a meaning gets the same refusal as one that doesn't exist.
pub fn published_meaning(db: State, id: Str, now: Moment) -> Meaning {
  if db.meanings.get(id) is some(meaning) and meaning.status(now) is not :upcoming {
    return meaning
  }

  fail calls.not_found(no_such_meaning)
}

pub fn meaning_to_answer(db: State, id: Str, now: Moment) -> Meaning {
  meaning = published_meaning(db, id, now)
  if meaning.is_closed {
    fail calls.invalid("The editor has closed this meaning to answers.")
  }

  meaning
}

pub fn grouping_of(db: State, meaning_id: Str) -> Grouping {
  claim identical(result, db.groupings.row(meaning_id) else Grouping {})

  db.groupings.get(meaning_id) else Grouping {}
}

fn latest_first(db: State) -> List<(Text, Meaning)> {
  db.meanings.all_by(it => it.month).reversed().to_list()
}

// ## Answers

pub fn own_answer(db: State, user: User, meaning_id: Text) -> Answer? {
  claim (result is not none) == (db.answers.row((meaning_id, user.id))?.owner == user.id)

  stored = try db.answers.get((meaning_id, user.id))
  copy try stored.read(private_rows.read_as(user.id))
}

pub fn latest_own_answer(db: State, user: User) -> Answer? {
  first_given(latest_first(db).map(((meaning_id, _)) => own_answer(db, user, meaning_id)))
}

fn first_given(answers: [Answer?]) -> Answer? { copy try answers.first_where(it => it is not none) }

// Every answer to a meaning, online or on a slip, without its reader. These are for counting, and
// no export sends one.
pub fn unnamed_answers(db: State, meaning_id: Text) -> List<Answer> {
  claim result
    == answer_rows(db, meaning_id).map(((_, stored)) => answer_in(stored))
      + slip_rows(db, meaning_id).map(((_, saved)) => saved)

  online = db.answers.all().under(meaning_id).values().map(stored => {
    copy (stored.read(private_rows.read_as(stored.owner)) else never)
  })

  online + db.slips.all().under(meaning_id).values()
}

// Only the claim above uses these two, since it needs the keys to say that no answer is missed.
fn answer_rows(db: State, meaning_id: Text) -> List<((Text, Text), Private<Answer>)> {
  // These are every reader's row for this meaning, once each, and no row for any other.
  claim every reader_id: Text {
    db.answers.row((meaning_id, reader_id)) is none
      or result.map(row => row.0).has((meaning_id, reader_id))
  }

  claim result.all_distinct(row => row.0)
  claim every (key, stored) in result { key.0 == meaning_id and db.answers.row(key) == stored }
  claim identical(result.map(row => row.1), db.answers.all().under(meaning_id).values())

  db.answers.all().under(meaning_id).to_list()
}

fn slip_rows(db: State, meaning_id: Text) -> List<((Text, Text), Answer)> {
  claim every reader_id: Text {
    db.slips.row((meaning_id, reader_id)) is none
      or result.map(row => row.0).has((meaning_id, reader_id))
  }

  claim result.all_distinct(row => row.0)
  claim every (key, saved) in result { key.0 == meaning_id and db.slips.row(key) == saved }
  claim identical(result.map(row => row.1), db.slips.all().under(meaning_id).values())

  db.slips.all().under(meaning_id).to_list()
}

// ## Paper readers

// Only an editor may see their names, or which slip is whose.
pub fn paper_readers(db: State, _editor: Staff) -> List<(Text, PaperReader)> {
  db.paper_readers.all_by(it => it.name).to_list()
}

pub fn paper_reader(db: State, _editor: Staff, id: Str) -> PaperReader {
  db.paper_readers.get(id) else fail calls.not_found("That paper reader has been removed.")
}

pub fn reader_on_paper(db: State, editor: Staff, id: Str) -> PaperReader {
  reader = paper_reader(db, editor, id)
  if reader.standing is :online { fail calls.invalid("That reader now answers online.") }
  reader
}

// Whoever has a code may take over its paper reader. One that's used or ended is no longer saved,
// so it gets the same refusal as one that's made up.
pub fn holder_of_code(db: State, hash: CodeHash) -> (Text, PaperReader) {
  db.paper_readers.find(it => it.code, hash)
    else fail calls.invalid("That code doesn’t work. Check it, or ask the editor for a new one.")
}

// A paper reader's slips, for whoever has their code.
pub fn slips_of(db: State, reader_id: Text) -> List<((Text, Text), Answer)> {
  claim every meaning_id: Text {
    db.slips.row((meaning_id, reader_id)) is none
      or result.map(row => row.0).has((meaning_id, reader_id))
  }

  claim result.all_distinct(row => row.0)
  claim every (key, saved) in result { key.1 == reader_id and db.slips.row(key) == saved }

  db.slips.all_with_key(it => it.reader, reader_id).to_list()
}

pub fn slip(db: State, _editor: Staff, meaning_id: Text, reader_id: Text) -> Answer? {
  db.slips.get((meaning_id, reader_id))
}
