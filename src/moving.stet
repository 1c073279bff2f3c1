// How a paper reader moves online: an editor gets them a code, and they enter it in an account.
import calls
import sha256
import unicode
import client/new_token { NewToken }
import server/auth
import server/backend { After, ShownOnce, Staff, Tx, User }
import server/private_rows { Private }
import ./access
import ./state { CodeHash, PaperReader, Standing, State }

// A code has 99 random bits. It's read out and copied by hand, so it has no 0, o, 1, i or l.
export mutation get_code(_: Staff, reader_id: Text) -> After<NewCode, ShownOnce> {
  (code, _) = auth.new_token_in_format("", 20, "23456789abcdefghjkmnpqrstuvwxyz")
  After(NewCode { reader_id, code })
}

data NewCode { reader_id: Text, code: NewToken }

NewCode is backend.Change {
  fn save(self, editor: Staff, edit db: State, edit _tx: Tx) -> ShownOnce {
    claim succeeds
      == ((old db).paper_readers.row(@reader_id)?.standing is some(:on_paper | :has_code(_)))
    claim if succeeds {
      db.paper_readers.row(@reader_id)?.standing == Standing.has_code(@code.hash)
    }

    reader = access.reader_on_paper(db, editor, @reader_id)
    db.paper_readers.put(@reader_id, PaperReader { ..reader, standing: :has_code(@code.hash) })
    backend.show_once(@code)
  }
}

pub data Outcome { moved: Int, dropped: Int }

// Nothing that an editor can read says who called this, or what it returned.
export mutation enter_code(user: User, edit db: State, code: Text) -> Outcome {
  claim succeeds == (holder_of(old db, code) is not none)
  claim if fails { identical(db, old db) }
  claim if holder_of(old db, code) is some(id) {
    (old db).paper_readers.row(id)?.standing == Standing.has_code(hash_of(code))
      and db.paper_readers.row(id)?.standing is some(:online)
      and db.paper_readers.differs_only_at((old db).paper_readers, id)
  }

  claim if holder_of(old db, code) is some(id) { has_moved(old db, db, id, user.id) }
  claim if succeeds and holder_of(old db, code) is some(id) {
    theirs = access.slips_of(old db, id)
    result.dropped == theirs.count(((key, _)) => (old db).answers.row((key.0, user.id)) is not none)
      and result.moved + result.dropped == theirs.size
  }

  // Whatever else happens, nobody's online answer is lost or altered.
  claim every key: (Text, Text) {
    (old db).answers.row(key) is none or db.answers.row(key) == (old db).answers.row(key)
  }

  (id, reader) = access.holder_of_code(db, hash_of(code))
  slips = access.slips_of(db, id)
  kept = slips.filter(((key, _)) => not db.answers.has((key.0, user.id)))
  for done, (key, slip) in kept {
    invariant every (earlier, saved) in kept[..done] {
      db.answers.row((earlier.0, user.id)) == Private(user.id, saved)
    }

    invariant every other: (Text, Text) {
      db.answers.row(other) == (old db).answers.row(other)
        or (other.1 == user.id
          and kept[..done].any(((earlier, _)) => earlier.0 == other.0)
          and db.answers.row(other) is some(stored)
          and db.villages.has(state.answer_in(stored).village_id))
    }

    if not (db.meanings.has(key.0) and db.villages.has(slip.village_id)) {
      panic("a slip never loses its meaning or its village")
    }

    db.answers.put((key.0, user.id), Private(user.id, slip))
  }

  keys = slips.map(row => row.0)
  for done, key in keys {
    invariant every other: (Text, Text) {
      db.slips.row(other) == if keys[..done].has(other) { none } else { (old db).slips.row(other) }
    }

    db.slips.remove(key)
  }

  if db.slips.count_by(it => it.reader, id) > 0 { panic("a reader who is online has no slips") }
  db.paper_readers.put(id, PaperReader { ..reader, standing: :online })
  Outcome { moved: kept.size, dropped: slips.size - kept.size }
}

// Other saves wait while this runs on whatever was sent, so it does less than `plain_form` would.
fn hash_of(typed: Str) -> CodeHash { sha256.sha256(unicode.words(typed).join("").lower_ascii()) }

// ## What the claims mean

spec fn holder_of(db: State, code: Text) -> Text? {
  db.paper_readers.find(it => it.code, hash_of(code))?.0
}

// The paper reader's slips have gone, and the account has each one for a meaning that it hadn't
// answered. Every other slip and answer is as it was.
spec fn has_moved(before: State, after: State, reader_id: Text, user_id: Text) -> Bool {
  every key: (Text, Text) {
    slip = if key.1 == user_id { before.slips.row((key.0, reader_id)) } else { none }
    after.slips.row(key) == if key.1 == reader_id { none } else { before.slips.row(key) }
      and after.answers.row(key)
        == (before.answers.row(key) else slip.map(saved => Private(user_id, saved)))
  }
}
