// These tests break each rule on purpose. The mutations never do, so nothing else would notice if a
// rule were weakened or removed.
import ./grouping { Filing }

fn sample_state() -> State {
  var sample = State {}
  sample.villages.insert("top", Village { name: "Tregaron", position: 1 })
  sample.meanings.insert("gate", meaning_for(1969))
  sample.meanings.insert("closed", meaning_for(1968, is_closed: true))
  sample.meanings.insert("upcoming", meaning_for(1970))
  put_answer(edit sample, "gate", "ann", "iet")
  put_answer(edit sample, "closed", "ann", "iet")
  sample.paper_readers.insert("mair", PaperReader { name: "Mair", standing: :has_code([7; 32]) })
  sample.paper_readers.insert("wil", PaperReader { name: "Wil", standing: :online })
  sample.paper_readers.insert("beti", PaperReader { name: "Beti" })

  // Only slips have this village and this meaning.
  sample.villages.insert("foot", Village { name: "Llanybydder", position: 9 })
  sample.meanings.insert("milk", meaning_for(1967, is_closed: true))
  for meaning_id in ["gate", "milk"] { sample.slips.insert((meaning_id, "mair"), slip_of("clwyd")) }
  sample
}

fn put_answer(
  edit db: State,
  meaning_id: Text,
  reader_id: Text,
  spelling: Spelling,
  village_id: Text = "top",
) {
  db.answers.put((meaning_id, reader_id), Private(reader_id, Answer {
    spelling,
    village_id,
    age_group: :from_70,
  }))
}

fn slip_of(spelling: Spelling, village_id: Text = "foot") -> Answer {
  Answer { spelling, village_id, age_group: :from_70 }
}

// The rules are run at the start of 1970.
fn meaning_for(year: Int, is_closed: Bool = false) -> Meaning {
  Meaning {
    details: Details { month: time.YearMonth { year, month: 6 }, prompt: "a gate" },
    is_closed,
  }
}

// Returns whether the rules let this person make the edit to the sample.
fn is_allowed(user_id: Str, role: Role, make_edit: fn(edit State)) -> Bool {
  before = sample_state()
  var after = copy before, tx = saved_state.fake_tx(user_id, Moment.epoch(), role.rank())
  make_edit(edit after)
  saved_state.run_rules(before, after, edit tx)
  tx.broken_rule is none
}

test "only editors can set someone else's name" {
  expect is_allowed("ann", :reader, db => db.names.put("ann", "Ann"))
  expect not is_allowed("bo", :reader, db => db.names.put("ann", "Ann"))
  expect is_allowed("bo", :editor, db => db.names.put("ann", "Ann"))
}

test "only editors change the survey" {
  role = each(Role.reader, Role.editor)
  cellan = Village { name: "Cellan", position: 2 }
  expect is_allowed("bo", role, db => db.villages.put(each("top", "new"), cellan))
    == (role is :editor)
  expect is_allowed("bo", role, db => db.meanings.put("upcoming", meaning_for(1950)))
    == (role is :editor)
  expect is_allowed("bo", role, db => db.meanings.put("gate", meaning_for(1969, is_closed: true)))
    == (role is :editor)
  expect is_allowed("bo", role, db => db.groupings.put("gate", Grouping {})) == (role is :editor)
}

test "only its reader can give, change or withdraw an answer" {
  expect is_allowed("ann", :reader, db => put_answer(edit db, "gate", "ann", "clwyd"))
  expect not is_allowed("bo", :admin, db => put_answer(edit db, "gate", each("ann", "cy"), "clwyd"))
  expect not is_allowed("bo", :admin, db => db.answers.remove(("gate", "ann")))
  expect not is_allowed("bo", :reader, db => {
    db.answers.put(("gate", "bo"), db.answers.get(("gate", "ann")) else panic("Ann has answered"))
  })
}

test "editing the survey never alters an answer, even the editor's own" {
  expect not is_allowed("ann", :editor, db => {
    db.groupings.put("gate", Grouping {})
    put_answer(edit db, "gate", "ann", "giât")
  })
}

test "a meaning is only answered while it's open" {
  expect not is_allowed(
    "ann",
    :reader,
    db => put_answer(edit db, each("closed", "upcoming"), "ann", "clwyd"),
  )
  expect is_allowed("ann", :reader, db => db.answers.remove(("closed", "ann")))
}

test "an answer never loses its meaning or its village" {
  expect is_allowed("bo", :editor, db => db.meanings.remove("upcoming"))
  expect not is_allowed("bo", :editor, db => db.meanings.remove("gate"))
  expect not is_allowed("bo", :editor, db => db.villages.remove("top"))
  expect not is_allowed("bo", :reader, db => put_answer(edit db, "gate", "bo", "iet", "cardiff"))
}

test "a group is never torn in two" {
  (filing, is_whole) =
    each((Filing.under("giât"), true), (Filing.under("iet"), false), (Filing.set_aside, false))
  var groups = Grouping {}
  groups.filings["giat"] = :under("giât")
  groups.filings["giât"] = filing
  expect is_allowed("bo", :editor, db => db.groupings.put("gate", groups)) == is_whole
}

test "a meaning that has answers keeps its month" {
  expect is_allowed("bo", :editor, db => db.meanings.put("upcoming", meaning_for(1950)))
  expect not is_allowed("bo", :editor, db => db.meanings.put("gate", meaning_for(1950)))
}

test "a month has at most one meaning" {
  expect is_allowed("bo", :editor, db => db.meanings.put("fox", meaning_for(1950)))
  expect not is_allowed(
    "bo",
    :editor,
    db => db.meanings.put(each("fox", "upcoming"), meaning_for(1969)),
  )
}

test "no two villages have the same name" {
  shouted = Village { name: "TREGARON ", position: 2 }
  expect is_allowed("bo", :editor, db => db.villages.put("top", shouted))
  expect not is_allowed("bo", :editor, db => db.villages.put("new", shouted))
}

test "no village is given a name that looks like another's" {
  twin = Village { name: "Tre\u{200b}garon", position: 2 }
  expect is_allowed("bo", :editor, db => db.villages.put("top", twin))
  expect not is_allowed("bo", :editor, db => db.villages.put("new", twin))
}

test "villages that already look alike can still be moved and renamed" {
  var before = sample_state(), tx = saved_state.fake_tx("bo", Moment.epoch(), Role.editor.rank())
  before.villages.put("twin", Village { name: "Tre\u{200b}garon", position: 2 })
  var after = copy before
  after.villages.put("twin", Village { name: each("Tre\u{200b}garon", "Cellan"), position: 0 })
  saved_state.run_rules(before, after, edit tx)
  expect tx.broken_rule is none
}

test "only editors change the paper readers and their slips" {
  role = each(Role.reader, Role.editor)
  dai = PaperReader { name: "Dai" }
  expect is_allowed("bo", role, db => db.paper_readers.put(each("mair", "new"), dai))
    == (role is :editor)
  expect is_allowed("bo", role, db => db.slips.put(("gate", each("mair", "beti")), slip_of("iet")))
    == (role is :editor)
  expect is_allowed("bo", role, db => db.slips.remove(("milk", "mair"))) == (role is :editor)
}

test "no paper reader is given another's name" {
  twin = PaperReader { name: " MA\u{200b}IR" }
  expect is_allowed("bo", :editor, db => db.paper_readers.put("mair", twin))
  expect not is_allowed("bo", :editor, db => db.paper_readers.put("new", twin))
}

test "editing the survey never alters a slip" {
  expect not is_allowed("bo", :editor, db => {
    db.groupings.put("gate", Grouping {})
    db.slips.put(("gate", "mair"), slip_of("giât"))
  })
}

test "a slip is only saved while its meaning is open" {
  key: (Text, Text) = (each("milk", "closed", "upcoming"), "mair")
  expect not is_allowed("bo", :editor, db => db.slips.put(key, slip_of("iet")))
}

test "a slip keeps its meaning in its month, and never loses its village or its reader" {
  expect not is_allowed("bo", :editor, db => db.meanings.put("milk", meaning_for(1950)))
  expect not is_allowed("bo", :editor, db => db.meanings.remove("milk"))
  expect not is_allowed("bo", :editor, db => db.villages.remove("foot"))
  expect not is_allowed(
    "bo",
    :editor,
    db => db.slips.put(("gate", "mair"), slip_of("a", "cardiff")),
  )
  expect is_allowed("bo", :editor, db => db.paper_readers.remove("beti"))
  expect not is_allowed("bo", :editor, db => db.paper_readers.remove("mair"))
  expect not is_allowed("bo", :editor, db => db.slips.put(("gate", "nobody"), slip_of("iet")))
}

// Ann has answered "gate" herself, so Mair's slip for it is dropped. "milk" is closed.
fn move_mair_to_ann(edit db: State) {
  db.paper_readers.put("mair", PaperReader { name: "Mair", standing: :online })
  for meaning_id in ["gate", "milk"] { db.slips.remove((meaning_id, "mair")) }
  put_answer(edit db, "milk", "ann", "clwyd", "foot")
}

fn may_move_and(role: Role, also: fn(edit State)) -> Bool {
  is_allowed("ann", role, db => {
    move_mair_to_ann(edit db)
    also(edit db)
  })
}

test "moving online loses no answer but a dropped slip, and alters none" {
  role = each(Role.reader, Role.editor)
  expect may_move_and(role, _ => {})
  expect not may_move_and(role, db => db.answers.remove((each("milk", "gate"), "ann")))
  expect not may_move_and(role, db => put_answer(edit db, "milk", "ann", "Clwyd", "foot"))
  expect not may_move_and(role, db => put_answer(edit db, "milk", "ann", "clwyd", "top"))
  expect not may_move_and(role, db => put_answer(edit db, "gate", "ann", "clwyd", "foot"))
  expect not may_move_and(role, db => db.slips.put(("gate", "mair"), slip_of("clwyd")))
}

test "moving online lets a reader do nothing else that's for editors, or to a closed meaning" {
  renamed = PaperReader { name: "Mari", standing: :online }
  expect not may_move_and(:reader, db => db.paper_readers.put("mair", renamed))
  expect not may_move_and(:reader, db => db.slips.put(("gate", "beti"), slip_of("iet")))
  expect not may_move_and(
    :reader,
    db => put_answer(edit db, each("closed", "upcoming"), "ann", "a"),
  )
  expect not is_allowed("ann", :reader, db => put_answer(edit db, "milk", "ann", "clwyd", "foot"))
}

test "moving online takes a code, and a reader who has moved gets no slip or code" {
  online = PaperReader { name: "Beti", standing: :online }
  expect not is_allowed("bo", :editor, db => db.paper_readers.put("beti", online))
  back = PaperReader { name: "Wil", standing: each(Standing.on_paper, Standing.has_code([8; 32])) }
  expect not is_allowed("bo", :editor, db => db.paper_readers.put("wil", back))
  expect not is_allowed("bo", :editor, db => db.slips.put(("gate", "wil"), slip_of("iet")))
}
