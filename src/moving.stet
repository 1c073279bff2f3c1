// How a paper reader moves online: an editor gets them a code, and they enter it in an account.
import calls
import sha256
import client/new_token { NewToken }
import server/auth
import server/backend { After, ShownOnce, Staff, Tx, User }
import server/private_rows { Private }
import ./access
import ./state { Answer, CodeHash, PaperReader, State }
import ./words { plain_form }

// A code has 99 random bits. It's read out and copied by hand, so it has no 0, o, 1, i or l.
export mutation get_code(_: Staff, reader_id: Text) -> After<NewCode, ShownOnce> {
  (code, _) = auth.new_token_in_format("", 20, "23456789abcdefghjkmnpqrstuvwxyz")
  After(NewCode { reader_id, code })
}

data NewCode { reader_id: Text, code: NewToken }

NewCode is backend.Change {
  fn save(self, editor: Staff, edit db: State, edit _tx: Tx) -> ShownOnce {
    reader = access.reader_on_paper(db, editor, @reader_id)
    db.paper_readers.put(@reader_id, PaperReader { ..reader, standing: :has_code(@code.hash) })
    backend.show_once(@code)
  }
}

pub data Outcome { moved: Int, dropped: Int }

// Nothing that an editor can read says who called this, or what it returned.
export mutation enter_code(user: User, edit db: State, code: Text) -> Outcome {
  (id, reader) = access.holder_of_code(db, hash_of(code))
  var outcome = Outcome { moved: 0, dropped: 0 }
  for (key, slip) in db.slips.all_with_key(it => it.reader, id).to_list() {
    if db.answers.has((key.0, user.id)) {
      outcome.dropped += 1
    } else {
      db.answers.put((key.0, user.id), Private(user.id, slip))
      outcome.moved += 1
    }

    db.slips.remove(key)
  }

  db.paper_readers.put(id, PaperReader { ..reader, standing: :online })
  outcome
}

fn hash_of(typed: Str) -> CodeHash { sha256.sha256(plain_form(typed).replace(" ", "")) }
