// The answers that come by post or phone, which editors enter for paper readers.
import calls { Seen }
import server/backend { Now, Staff, Tx }
import ./access
import ./answers { Answer, may_save }
import ./meanings { Meaning }
import ./state { PaperName, State }
import ./villages { Village }

pub data Slip { key reader_id: Text, name: PaperName, answer: Answer }

// A meaning's slips, in the order of their readers' names.
pub data Pile { meaning: Meaning, villages: List<Village>, slips: List<Slip> }

export query pile(editor: Staff, db: State, now: Now, meaning_id: Text) -> Pile {
  meaning = Meaning(meaning_id, access.meaning_to_edit(db, editor, meaning_id), now)
  slips = access.paper_readers(db, editor).filter_map(((reader_id, reader)) => {
    saved = try access.slip(db, editor, meaning_id, reader_id)
    Slip { reader_id, name: reader.name, answer: Answer(saved) }
  })

  Pile { meaning, villages: villages.in_order(db), slips }
}

// `asked` is the meaning's wording as the editor saw it.
export mutation enter(
  editor: Staff,
  edit db: State,
  edit tx: Tx,
  meaning_id: Text,
  asked: Seen<Text>,
  reader_id: Text,
  answer: Answer,
) {
  claim succeeds
    == (may_save(old db, meaning_id, asked.value, answer, tx.now)
      and (old db).paper_readers.row(reader_id) is not none
      and saved_slip(old db, meaning_id, reader_id) is none)
  claim if succeeds { saved_slip(db, meaning_id, reader_id) == answer }
  claim db.slips.differs_only_at((old db).slips, (meaning_id, reader_id))

  meaning = access.meaning_to_answer(db, meaning_id, tx.now)
  asked.check_unchanged(meaning.details.prompt)
  _ = access.paper_reader(db, editor, reader_id)
  if db.slips.has((meaning_id, reader_id)) {
    fail calls.invalid(
      "That reader already has a slip for this meaning. You can correct it instead."
    )
  }

  db.slips.put((meaning_id, reader_id), answers.checked(db, answer))
}

// ## What the claims mean

spec fn saved_slip(db: State, meaning_id: Text, reader_id: Text) -> Answer? {
  state.Answer { spelling, village_id, age_group } = try db.slips.row((meaning_id, reader_id))
  Answer { spelling, village_id, age_group }
}
