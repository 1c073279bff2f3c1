// The answers that come by post or phone, which editors enter for paper readers.
import calls { Edit, Seen }
import server/backend { Now, Staff, Tx }
import ./access
import ./answers { Answer, may_save }
import ./meanings { Meaning }
import ./state { PaperName, State }
import ./villages { Village }

pub data Slip { key reader_id: Text, name: PaperName, answer: Answer }

// A meaning's slips, in the order of their readers' names.
pub data Pile { meaning: Meaning, villages: List<Village>, slips: List<Slip> }

export query pile(editor: Staff, db: State, now: Now, meaning_id: Text) -> Pile {
  claim if succeeds {
    every slip in result.slips {
      saved_slip(db, meaning_id, slip.reader_id) == slip.answer
        and db.paper_readers.row(slip.reader_id)?.name == slip.name
    }
  }

  meaning = Meaning(meaning_id, access.meaning_to_edit(db, editor, meaning_id), now)
  slips = access.paper_readers(db, editor).filter_map(((reader_id, reader)) => {
    saved = try access.slip(db, editor, meaning_id, reader_id)
    Slip { reader_id, name: reader.name, answer: Answer(saved) }
  })

  Pile { meaning, villages: villages.in_order(db), slips }
}

// `asked` is the meaning's wording as the editor saw it.
export mutation enter(
  editor: Staff,
  edit db: State,
  edit tx: Tx,
  meaning_id: Text,
  asked: Seen<Text>,
  reader_id: Text,
  answer: Answer,
) {
  claim succeeds
    == (may_save(old db, meaning_id, asked.value, answer, tx.now)
      and (old db).paper_readers.row(reader_id)?.standing is some(:on_paper | :has_code(_))
      and saved_slip(old db, meaning_id, reader_id) is none)
  claim if succeeds { saved_slip(db, meaning_id, reader_id) == answer }
  claim db.slips.differs_only_at((old db).slips, (meaning_id, reader_id))

  meaning = access.meaning_to_answer(db, meaning_id, tx.now)
  asked.check_unchanged(meaning.details.prompt)
  _ = access.reader_on_paper(db, editor, reader_id)
  if db.slips.has((meaning_id, reader_id)) {
    fail calls.invalid(
      "That reader already has a slip for this meaning. You can correct it instead."
    )
  }

  db.slips.put((meaning_id, reader_id), answers.checked(db, answer))
}

export mutation correct(
  editor: Staff,
  edit db: State,
  edit tx: Tx,
  meaning_id: Text,
  asked: Seen<Text>,
  reader_id: Text,
  edited: Edit<Answer>,
) -> Answer {
  claim succeeds
    == (saved_slip(old db, meaning_id, reader_id) is some(was)
      and edited.over(was) returns sent
      and may_save(old db, meaning_id, asked.value, sent, tx.now))
  claim if succeeds {
    saved_slip(old db, meaning_id, reader_id) is some(was)
      and result == edited.over(was)
      and saved_slip(db, meaning_id, reader_id) == result
  }

  claim db.slips.differs_only_at((old db).slips, (meaning_id, reader_id))

  meaning = access.meaning_to_answer(db, meaning_id, tx.now)
  asked.check_unchanged(meaning.details.prompt)
  saved = access.slip(db, editor, meaning_id, reader_id) else fail calls.not_found(gone)
  answer = edited.over(Answer(saved))
  db.slips.put((meaning_id, reader_id), answers.checked(db, answer))
  answer
}

// This works on a closed meaning too.
export mutation withdraw(
  editor: Staff,
  edit db: State,
  meaning_id: Text,
  reader_id: Text,
  seen: Seen<Answer>,
) {
  claim succeeds == (saved_slip(old db, meaning_id, reader_id) == seen.value)
  claim if succeeds { saved_slip(db, meaning_id, reader_id) is none }
  claim db.slips.differs_only_at((old db).slips, (meaning_id, reader_id))

  saved = access.slip(db, editor, meaning_id, reader_id) else fail calls.not_found(gone)
  seen.check_unchanged(Answer(saved))
  db.slips.remove((meaning_id, reader_id))
}

const gone = "That slip is no longer on the list."

// ## What the claims mean

spec fn saved_slip(db: State, meaning_id: Text, reader_id: Text) -> Answer? {
  state.Answer { spelling, village_id, age_group } = try db.slips.row((meaning_id, reader_id))
  Answer { spelling, village_id, age_group }
}
