// What the server saves, and the rules that it follows. Rows are held in memory, and each change is
// synced to a log on disk before the reply is sent.
import time
import unicode
import server/members
import server/private_rows { Private }
import server/saved_state
import server/store
import ../share/ages { AgeGroup, Divide }
import ../share/name_limits { is_paper_name }
import ../share/spelling_limits { is_spelling }
import ./grouping { Grouping }
import ./months { month_in_wales }
import ./roles { Role }
import ../share/words { plain_form }

// A form shows the message that follows each `where`.
pub type UserName = Text
  where not it.is_blank() and it.char_count() <= 100, "Enter a name of up to 100 characters."

pub type VillageName = Text
  where not it.is_blank() and it.char_count() <= 60, "Enter a name of up to 60 characters."

// Positions rise from the head of the valley to its foot, and may have gaps.
pub data Village { name: VillageName, position: Int }

pub data VillageIndexes { name: store.Index<Text> }

pub VillageIndexes is store.Indexes<Text, Village> {
  fn add_keys(edit self, _id: Text, village: Village) {
    @name.add_unique(unicode.name_key(village.name))
  }
}

pub type Prompt = Text
  where not it.is_blank() and it.char_count() <= 80, "Give the meaning in up to 80 characters."

pub type Hint = Text where it.char_count() <= 300, "Keep the hint to 300 characters."

pub data Details { month: time.YearMonth, prompt: Prompt, hint: Hint = "", divide: Divide = :at_50 }
pub data Meaning { details: Details, is_closed: Bool = false }
pub type Status = upcoming | open | closed

pub fn Meaning.status(self, now: Moment) -> Status {
  // The rules and the mutations both call this, so they'd agree on a mistake in it.
  claim (result is :upcoming) == (month_in_wales(now) < @details.month)
  claim (result is :open) == (result is not :upcoming and not @is_closed)

  if month_in_wales(now) < @details.month {
    :upcoming
  } else if @is_closed {
    :closed
  } else {
    :open
  }
}

pub data MeaningIndexes { month: store.Index<time.Date> }

pub MeaningIndexes is store.Indexes<Text, Meaning> {
  fn add_keys(edit self, _id: Text, meaning: Meaning) {
    @month.add_unique(meaning.details.month.first_day())
  }
}

pub type Spelling = Text where is_spelling(it), "Enter a word of up to 40 characters."

pub data Answer { spelling: Spelling, village_id: Text, age_group: AgeGroup }

// Lets a claim say what's inside a saved answer. No code can call this.
pub spec fn answer_in(stored: Private<Answer>) -> Answer {
  stored.read(private_rows.read_as(stored.owner)) else never
}

pub data AnswerIndexes { village: store.Index<Text> }

pub AnswerIndexes is store.Indexes<(Text, Text), Private<Answer>> {
  fn add_keys(edit self, _key: (Text, Text), stored: Private<Answer>) {
    @village.add(stored.read_for_index(@village).village_id)
  }
}

pub type PaperName = Text where is_paper_name(it), "Enter a name of up to 100 characters."

pub type CodeHash = [u8; 32]

// There's room for one code, so a new one ends the last. Nothing says which account has used it.
pub type Standing = on_paper | has_code(CodeHash) | online

pub data PaperReader { name: PaperName, standing: Standing = :on_paper }

// A rule keeps the names apart. A unique index would stop the server if plain forms were changed.
pub data PaperReaderIndexes { name: store.Index<Text>, code: store.Index<CodeHash> }

pub PaperReaderIndexes is store.Indexes<Text, PaperReader> {
  fn add_keys(edit self, _id: Text, reader: PaperReader) {
    @name.add(plain_form(reader.name))
    if reader.standing is :has_code(hash) { @code.add_unique(hash) }
  }
}

pub data SlipIndexes { reader: store.Index<Text>, village: store.Index<Text> }

pub SlipIndexes is store.Indexes<(Text, Text), Answer> {
  fn add_keys(edit self, key: (Text, Text), slip: Answer) {
    @reader.add(key.1)
    @village.add(slip.village_id)
  }
}

pub type State {
  pub names: store.Table<Text, UserName> = store.Table(),  // by user id
  pub villages: store.Table<Text, Village, store.InMemory, VillageIndexes> = store.Table(),
  pub meanings: store.Table<Text, Meaning, store.InMemory, MeaningIndexes> = store.Table(),
  pub groupings: store.Table<Text, Grouping> = store.Table(),  // by meaning id

  // The key is the meaning's id and the reader's, so there's no room for a second answer.
  pub answers: store.Table<(Text, Text), Private<Answer>, store.InMemory, AnswerIndexes> =
    store.Table(),

  pub paper_readers: store.Table<Text, PaperReader, store.InMemory, PaperReaderIndexes> =
    store.Table(),

  // The key is the meaning's id and the paper reader's. Slips are kept apart from online answers,
  // so that no rule which lets an editor change one can reach the other.
  pub slips: store.Table<(Text, Text), Answer, store.InMemory, SlipIndexes> = store.Table(),
}

pub State is store.Tables

// How many answers a meaning has, online and on slips.
pub fn State.answer_count(self, meaning_id: Text) -> Int {
  @answers.count_under(meaning_id) + @slips.count_under(meaning_id)
}

pub fn State.has_answers_from(self, village_id: Text) -> Bool {
  @answers.count_by(it => it.village, village_id) > 0
    or @slips.count_by(it => it.village, village_id) > 0
}

pub const database = saved_state.Database<State>.new()

// Users sign in with an email address that they've shown is theirs. Their session is in a cookie.
pub const store_options: saved_state.Options = saved_state.Options {
  members: members.Options {
    token_transport: :cookie,
    names: :confirmed_emails,
    // So that an admin who leaves can be removed by another. Any admin can then demote or disable
    // the rest, so say that in your README.
    top_role: Role.admin.rank(),
  },
}

pub State is saved_state.Stored {
  keeps_members = true
  keeps_jobs = true
  staff_role = Role.editor.rank()  // The lowest rank for an export that takes `Staff`.

  // This runs after every change. If a rule is broken, nothing is saved. Each `proved require` also
  // has `stet prove` show that no mutation can break its rule.
  fn rules(before: State, after: State, edit tx: saved_state.Tx) {
    State { names, villages, meanings, groupings, answers, paper_readers, slips } = after
    is_editor = tx.role >= Role.editor.rank()

    only_own_name = names.all_changes(before.names, (user_id, _, _) => user_id == tx.user_id)
    kept_names =
      tx.keeps_rule("only editors can set someone else's name", only_own_name or is_editor)
    proved require kept_names

    is_survey_unchanged = villages.all_changes(before.villages, (_, _, _) => false)
      and meanings.all_changes(before.meanings, (_, _, _) => false)
      and groupings.all_changes(before.groupings, (_, _, _) => false)
    kept_survey = tx.keeps_rule("only editors change the survey", is_editor or is_survey_unchanged)
    proved require kept_survey

    // This isn't an invariant, so that a list which already has such a pair can be put right.
    look_different = villages.all_new_values(
      before.villages,
      village => plain_form(village.name),
      name => villages.all().values().count(village => plain_form(village.name) == name) <= 1,
    )
    tx.guard_rule("no village is given a name that looks like another's", look_different)

    only_own_answers = answers.all_changes(before.answers, ((_, reader_id), _, stored) => {
      reader_id == tx.user_id and (stored is none or stored?.owner == reader_id)
    })

    kept_own_answers =
      tx.keeps_rule("only its reader can give, change or withdraw an answer", only_own_answers)
    proved require kept_own_answers

    // The rule above would still let an editor's grouping rewrite the editor's own answer.
    are_answers_unchanged = answers.all_changes(before.answers, (_, _, _) => false)
    are_slips_unchanged = slips.all_changes(before.slips, (_, _, _) => false)
    kept_spellings = tx.keeps_rule(
      "editing the survey never alters an answer",
      is_survey_unchanged or (are_answers_unchanged and are_slips_unchanged),
    )
    proved require kept_spellings

    only_while_open = answers.all_changes(before.answers, ((meaning_id, _), was, stored) => {
      stored is none
        or after.is_open(meaning_id, tx.now)
        or (was is none and moves_a_slip_for(before, after, meaning_id))
    })
      and slips.all_changes(before.slips, ((meaning_id, _), _, slip) => {
        slip is none or after.is_open(meaning_id, tx.now)
      })

    kept_while_open = tx.keeps_rule(
      "a meaning is only answered while it's open, or by moving a slip online",
      only_while_open,
    )
    proved require kept_while_open

    are_months_fixed = meanings.all_changes(before.meanings, (id, was, now) => {
      was is none or was?.details.month == now?.details.month or after.answer_count(id) == 0
    })

    kept_months = tx.keeps_rule("a meaning that has answers keeps its month", are_months_fixed)
    proved require kept_months

    only_moves = paper_readers.all_changes(before.paper_readers, (id, was, now) => {
      moves_online(before, after, id) and was?.name == now?.name
    }) and slips.all_changes(before.slips, ((_, id), _, _) => moves_online(before, after, id))

    kept_paper = tx.keeps_rule(
      "only editors change the paper readers and their slips, except by moving them online",
      is_editor or only_moves,
    )
    proved require kept_paper

    in_order = paper_readers.all_changes(before.paper_readers, (_, was, now) => {
      match (was?.standing, now?.standing) {
        (some(:online), some(:on_paper | :has_code(_))) => false
        (none | some(:on_paper), some(:online)) => false
        else => true
      }
    })

    kept_order = tx.keeps_rule("moving online takes a code, and isn't undone", in_order)
    proved require kept_order

    // A reader who is online has no slips, so each of theirs is among these changes.
    are_moved_whole = slips.all_changes(before.slips, ((meaning_id, id), was, _) => {
      slip = was else return true
      key = (meaning_id, copy tx.user_id)
      not moves_online(before, after, id)
        or answers.get(key) == (before.answers.get(key) else Private(tx.user_id, slip))
    })

    kept_moved = tx.keeps_rule(
      "a slip that moves online is unaltered, and is only dropped for the reader's own answer",
      are_moved_whole,
    )
    proved require kept_moved

    have_own_names = paper_readers.all_new_values(
      before.paper_readers,
      reader => plain_form(reader.name),
      name => paper_readers.count_by(it => it.name, name) <= 1,
    )
    kept_paper_names = tx.keeps_rule("no paper reader is given another's name", have_own_names)
    proved require kept_paper_names
  }

  // Each reference takes two tests, since saving an answer could break it, and so could a removal.
  fn invariants(before: State, after: State, edit checks: saved_state.Checks) {
    State { villages, meanings, groupings, answers, paper_readers, slips, .. } = after

    have_meanings = answers.all_changes(
      before.answers,
      ((id, _), _, stored) => stored is none or meanings.has(id),
    )
      and slips.all_changes(before.slips, ((id, _), _, slip) => slip is none or meanings.has(id))
      and meanings.all_changes(
        before.meanings,
        (id, _, _) => meanings.has(id) or after.answer_count(id) == 0,
      )
    kept_meanings = checks.keeps_rule("an answer never loses its meaning", have_meanings)
    proved require kept_meanings

    have_villages = answers.all_new_values(
      before.answers,
      stored => village_of(stored),
      id => villages.has(id),
    )
      and slips.all_new_values(before.slips, slip => slip.village_id, id => villages.has(id))
      and villages.all_changes(
        before.villages,
        (id, _, _) => villages.has(id) or not after.has_answers_from(id),
      )
    kept_villages = checks.keeps_rule("an answer never loses its village", have_villages)
    proved require kept_villages

    have_readers = slips.all_changes(
      before.slips,
      ((_, id), was, _) => was is not none or after.is_on_paper(id),
    )
      and paper_readers.all_changes(
        before.paper_readers,
        (id, _, _) => after.is_on_paper(id)
          or not before.is_on_paper(id)
          or slips.count_by(it => it.reader, id) == 0,
      )
    kept_readers = checks.keeps_rule("a slip's reader is listed, and isn't online", have_readers)
    proved require kept_readers

    have_own_months = meanings.all_new_values(
      before.meanings,
      meaning => meaning.details.month.first_day(),
      month => meanings.count_by(it => it.month, month) <= 1,
    )
    kept_own_months = checks.keeps_rule("a month has at most one meaning", have_own_months)
    proved require kept_own_months

    have_own_names = villages.all_new_values(
      before.villages,
      village => unicode.name_key(village.name),
      name => villages.count_by(it => it.name, name) <= 1,
    )
    kept_own_names = checks.keeps_rule("no two villages have the same name", have_own_names)
    proved require kept_own_names

    // A proof starts from any rows at all, so this excuses one that was torn already. None can be,
    // since a new row has no such excuse, and a start tests every row as new.
    are_whole = groupings.all_changes(before.groupings, (_, was, now) => {
      now?.is_whole() != false or was?.is_whole() == false
    })

    kept_whole = checks.keeps_rule("a group is never torn in two", are_whole)
    proved require kept_whole
  }
}

fn State.is_open(self, meaning_id: Text, now: Moment) -> Bool {
  @meanings.get(meaning_id) is some(meaning) and meaning.status(now) is :open
}

fn State.is_on_paper(self, reader_id: Text) -> Bool {
  @paper_readers.get(reader_id) is some(reader) and reader.standing is not :online
}

fn moves_online(before: State, after: State, reader_id: Text) -> Bool {
  before.is_on_paper(reader_id) and after.paper_readers.get(reader_id)?.standing is some(:online)
}

fn moves_a_slip_for(before: State, after: State, meaning_id: Text) -> Bool {
  not after.paper_readers.all_changes(before.paper_readers, (id, _, _) => {
    not (moves_online(before, after, id) and before.slips.has((meaning_id, id)))
  })
}

fn village_of(stored: Private<Answer>) -> Text {
  stored.read(private_rows.read_as(stored.owner))?.village_id else never
}
