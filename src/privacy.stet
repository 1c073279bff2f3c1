// Proves that some replies don't depend on what their caller mustn't know. Nothing calls this code.
// access.tests tries the same of every route, with a few secrets.
import server/backend { Now, Staff, User }
import server/private_rows { Private }
import ./answers
import ./months { month_in_wales }
import ./paper_readers
import ./results
import ./slips
import ./state { Answer, Meaning, PaperReader, State }

// A refusal can give a secret away too, so it's compared like a reply.
type Outcome<T, E> = replied(T) | refused(E)

fn outcome<T, E>(call: fn() -> T fails E) -> Outcome<T, E> {
  :replied(call() catch refusal { return :refused(refusal) })
}

// Asking for the results of a meaning before its month is just like asking for one that isn't
// there.
pub fn upcoming_meaning_looks_missing(
  edit db: State,
  now: Now,
  id: Text,
  posed: Meaning,
) -> ProofOnly<Bool> fails nothing {
  claim result

  if posed.details.month <= month_in_wales(now) { return proof_only(true) }
  db.meanings.remove(id)
  without = outcome(() => results.for_meaning(db, now, id))
  db.meanings.put(id, posed)
  with_it = outcome(() => results.for_meaning(db, now, id))
  proof_only(identical(without, with_it))
}

// What I'm told of my own answers is the same whatever someone else has answered.
pub fn own_answers_ignore_others(
  edit db: State,
  user: User?,
  now: Now,
  asked_id: Text?,
  meaning_id: Text,
  other_id: Text,
  theirs: Answer?,
) -> ProofOnly<Bool> fails nothing {
  claim result

  if user?.id == other_id { return proof_only(true) }
  before = outcome(() => answers.mine(user, db, now, asked_id))
  if theirs is some(answer) {
    db.answers.put((meaning_id, other_id), Private(other_id, answer))
  } else {
    db.answers.remove((meaning_id, other_id))
  }

  after = outcome(() => answers.mine(user, db, now, asked_id))
  proof_only(identical(before, after))
}

// The paper readers and their slips look the same to an editor whatever anyone has answered online,
// so neither list can say what became of a slip, or whose it now is.
pub fn paper_ignores_online_answers(
  edit db: State,
  editor: Staff,
  now: Now,
  asked_id: Text,
  key: (Text, Text),
  theirs: Answer?,
) -> ProofOnly<Bool> fails nothing {
  claim result

  before = (
    outcome(() => paper_readers.list(editor, db)),
    outcome(() => slips.pile(editor, db, now, asked_id)),
  )
  if theirs is some(answer) {
    db.answers.put(key, Private(key.1, answer))
  } else {
    db.answers.remove(key)
  }

  after = (
    outcome(() => paper_readers.list(editor, db)),
    outcome(() => slips.pile(editor, db, now, asked_id)),
  )
  proof_only(identical(before, after))
}

// A meaning's results are the same whatever a paper reader is called.
pub fn results_ignore_paper_readers(
  edit db: State,
  now: Now,
  meaning_id: Text,
  reader_id: Text,
  reader: PaperReader,
) -> ProofOnly<Bool> fails nothing {
  claim result

  before = outcome(() => results.for_meaning(db, now, meaning_id))
  db.paper_readers.put(reader_id, reader)
  after = outcome(() => results.for_meaning(db, now, meaning_id))
  proof_only(identical(before, after))
}
