// These tests break each rule on purpose. The mutations never do, so nothing else would notice if a
// rule were weakened or removed.

fn sample_state() -> State {
  var sample = State {}
  sample.villages.insert("top", Village { name: "Tregaron", position: 1 })
  sample.meanings.insert("gate", meaning_for(1969))
  sample
}

// The rules are run at the start of 1970.
fn meaning_for(year: Int, is_closed: Bool = false) -> Meaning {
  Meaning {
    details: Details { month: time.YearMonth { year, month: 6 }, prompt: "a gate" },
    is_closed,
  }
}

// Returns whether the rules let this person make the edit to the sample.
fn is_allowed(user_id: Str, role: Role, make_edit: fn(edit State)) -> Bool {
  before = sample_state()
  var after = copy before, tx = saved_state.fake_tx(user_id, Moment.epoch(), role.rank())
  make_edit(edit after)
  saved_state.run_rules(before, after, edit tx)
  tx.broken_rule is none
}

test "only editors can set someone else's name" {
  expect is_allowed("ann", :reader, db => db.names.put("ann", "Ann"))
  expect not is_allowed("bo", :reader, db => db.names.put("ann", "Ann"))
  expect is_allowed("bo", :editor, db => db.names.put("ann", "Ann"))
}

test "only editors change the survey" {
  role = each(Role.reader, Role.editor)
  cellan = Village { name: "Cellan", position: 2 }
  expect is_allowed("bo", role, db => db.villages.put(each("top", "new"), cellan))
    == (role is :editor)
  expect is_allowed("bo", role, db => db.meanings.put("gate", meaning_for(1950)))
    == (role is :editor)
}
