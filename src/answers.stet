// A reader's own answers.
import calls { Edit, Seen }
import server/backend { Now, Tx, User }
import server/private_rows { Private }
import ../share/ages { AgeGroup }
import ./access
import ./state { Spelling, State, answer_in }

// An answer as the page sends and sees it. Stet refuses to send the saved row, `state.Answer`,
// since a field that was added to that later could then be read or set from any browser.
pub data Answer { spelling: Spelling, village_id: Text, age_group: AgeGroup }

pub fn Answer.new(saved: state.Answer) -> Answer {
  Answer { spelling: saved.spelling, village_id: saved.village_id, age_group: saved.age_group }
}

// What a reader last said about themselves, so that they needn't enter it every month.
pub data Background { village_id: Text, age_group: AgeGroup }

pub data Mine { answer: Answer?, background: Background? }

// Without an id, this is for the latest meaning. It's none for a visitor.
export query mine(user: User?, db: State, now: Now, meaning_id: Text?) -> Mine? by anyone {
  claim if user is some(reader)
      and (meaning_id else access.latest_meaning_id(db, now)) is some(id) {
    stored = db.answers.row((id, reader.id))
    succeeds
      and result?.answer
        == if stored?.owner == reader.id { saved_answer(db, reader, id) } else { none }
  }

  reader = try user
  id = meaning_id else try access.latest_meaning_id(db, now)
  Mine {
    answer: access.own_answer(db, reader, id).map(saved => Answer(saved)),
    background: access.latest_own_answer(db, reader)
      .map(latest => Background { village_id: latest.village_id, age_group: latest.age_group }),
  }
}

export query answered_meanings(user: User?, db: State, now: Now) -> List<Text> by anyone {
  claim succeeds
    and result == access.published_meanings(db, now)
      .map(((id, _)) => id)
      .filter(id => user is some(asker) and db.answers.row((id, asker.id))?.owner == asker.id)

  reader = user else return []
  ids = access.published_meanings(db, now).map(((id, _)) => id)
  ids.filter(id => access.own_answer(db, reader, id) is not none)
}

// `asked` is the meaning's wording as the reader saw it.
export mutation give(
  user: User,
  edit db: State,
  edit tx: Tx,
  meaning_id: Text,
  asked: Seen<Text>,
  answer: Answer,
) {
  claim succeeds
    == (may_save(old db, meaning_id, asked.value, answer, tx.now)
      and saved_answer(old db, user, meaning_id) is none)
  claim if succeeds { saved_answer(db, user, meaning_id) == answer }
  claim db.answers.differs_only_at((old db).answers, (meaning_id, user.id))

  meaning = access.meaning_to_answer(db, meaning_id, tx.now)
  asked.check_unchanged(meaning.details.prompt)
  if db.answers.has((meaning_id, user.id)) {
    fail calls.invalid("You’ve already answered this one. You can change that answer instead.")
  }

  save(edit db, user, meaning_id, answer)
}

export mutation change(
  user: User,
  edit db: State,
  edit tx: Tx,
  meaning_id: Text,
  asked: Seen<Text>,
  edited: Edit<Answer>,
) -> Answer {
  claim if succeeds {
    saved_answer(old db, user, meaning_id) is some(was)
      and result == edited.over(was)
      and may_save(old db, meaning_id, asked.value, result, tx.now)
      and saved_answer(db, user, meaning_id) == result
  }

  claim if access.own_answer(old db, user, meaning_id) is some(was)
      and edited.over(Answer(was)) returns sent
      and may_save(old db, meaning_id, asked.value, sent, tx.now) {
    succeeds
  }

  claim db.answers.differs_only_at((old db).answers, (meaning_id, user.id))

  meaning = access.meaning_to_answer(db, meaning_id, tx.now)
  asked.check_unchanged(meaning.details.prompt)
  saved = access.own_answer(db, user, meaning_id) else fail calls.not_found(withdrawn)
  answer = edited.over(Answer(saved))
  save(edit db, user, meaning_id, answer)
  answer
}

// This works on a closed meaning too, since what a reader has said about themselves is theirs.
export mutation withdraw(user: User, edit db: State, meaning_id: Text, seen: Seen<Answer>) {
  claim succeeds
    == ((old db).answers.row((meaning_id, user.id))?.owner == user.id
      and saved_answer(old db, user, meaning_id) == seen.value)
  claim if succeeds { saved_answer(db, user, meaning_id) is none }
  claim db.answers.differs_only_at((old db).answers, (meaning_id, user.id))

  saved = access.own_answer(db, user, meaning_id) else fail calls.not_found(withdrawn)
  seen.check_unchanged(Answer(saved))
  db.answers.remove((meaning_id, user.id))
}

const withdrawn = "You’ve already withdrawn that answer."

fn save(edit db: State, user: User, meaning_id: Text, answer: Answer) {
  db.answers.put((meaning_id, user.id), Private(user.id, checked(db, answer)))
}

// Gives an answer as it's saved, online or on a slip, or refuses it.
pub fn checked(db: State, answer: Answer) -> state.Answer {
  Answer { spelling, village_id, age_group } = answer
  if has_line_break(spelling) { fail calls.invalid("Enter your word on one line.") }
  if not db.villages.has(village_id) {
    fail calls.invalid("That village is no longer on the list. Choose another.")
  }

  state.Answer { spelling, village_id, age_group }
}

// A Spelling only rules out ASCII's line breaks, and can't be narrowed now that answers are saved.
fn has_line_break(spelling: Str) -> Bool {
  spelling.contains("\u{85}") or spelling.contains("\u{2028}") or spelling.contains("\u{2029}")
}

// ## What the claims mean

spec fn saved_answer(db: State, reader: User, meaning_id: Text) -> Answer? {
  state.Answer { spelling, village_id, age_group } =
    answer_in(try db.answers.row((meaning_id, reader.id)))
  Answer { spelling, village_id, age_group }
}

pub spec fn may_save(
  db: State,
  meaning_id: Text,
  asked: Text,
  answer: Answer,
  now: Moment,
) -> Bool {
  db.meanings.row(meaning_id) is some(meaning)
    and meaning.status(now) is :open
    and meaning.details.prompt == asked
    and db.villages.row(answer.village_id) is not none
    and not has_line_break(answer.spelling)
}
