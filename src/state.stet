// What the server saves, and the rules that it follows. Rows are held in memory, and each change is
// synced to a log on disk before the reply is sent.
part conditions, village_names

import time
import unicode
import server/members
import server/private_rows { Private }
import server/saved_state
import server/store
import ../share/ages { AgeGroup, Divide }
import ../share/name_limits { is_paper_name }
import ../share/spelling_limits { is_spelling }
import ./grouping { Grouping }
import ./months { month_in_wales }
import ./roles { Role }
import ../share/words { plain_form }

// A form shows the message that follows each `where`.
pub type UserName = Text
  where not it.is_blank() and it.char_count() <= 100, "Enter a name of up to 100 characters."

pub type VillageName = Text
  where not it.is_blank() and it.char_count() <= 60, "Enter a name of up to 60 characters."

// Positions rise from the head of the valley to its foot, and may have gaps.
pub data Village { name: VillageName, position: Int }

pub type Prompt = Text
  where not it.is_blank() and it.char_count() <= 80, "Give the meaning in up to 80 characters."

pub type Hint = Text where it.char_count() <= 300, "Keep the hint to 300 characters."

pub data Details { month: time.YearMonth, prompt: Prompt, hint: Hint = "", divide: Divide = :at_50 }
pub data Meaning { details: Details, is_closed: Bool = false }
pub type Status = upcoming | open | closed

pub fn Meaning.status(self, now: Moment) -> Status {
  // The rules and the mutations both call this, so they'd agree on a mistake in it.
  claim (result is :upcoming) == (month_in_wales(now) < @details.month)
  claim (result is :open) == (result is not :upcoming and not @is_closed)

  if month_in_wales(now) < @details.month {
    :upcoming
  } else if @is_closed {
    :closed
  } else {
    :open
  }
}

pub data MeaningIndexes { month: store.Index<time.Date> }

pub MeaningIndexes is store.Indexes<Text, Meaning> {
  fn add_keys(edit self, _id: Text, meaning: Meaning) {
    @month.add_unique(meaning.details.month.first_day())
  }
}

pub type Spelling = Text where is_spelling(it), "Enter a word of up to 40 characters."

// An answer as it's saved, online or on a slip. The page has its own copy, `answers.Answer`.
pub data Answer { spelling: Spelling, village_id: Text, age_group: AgeGroup }

// Lets a claim say what's inside a saved answer. No code can call this.
pub spec fn answer_in(stored: Private<Answer>) -> Answer {
  stored.read(private_rows.read_as(stored.owner)) else never
}

pub data AnswerIndexes { village: store.Index<Text> }

pub AnswerIndexes is store.Indexes<(Text, Text), Private<Answer>> {
  fn add_keys(edit self, _key: (Text, Text), stored: Private<Answer>) {
    @village.add(stored.read_for_index(@village).village_id)
  }
}

pub type PaperName = Text where is_paper_name(it), "Enter a name of up to 100 characters."

pub type CodeHash = [u8; 32]

// There's room for one code, so a new one ends the last. Nothing says which account has used it.
pub type Standing = on_paper | has_code(CodeHash) | online

pub data PaperReader { name: PaperName, standing: Standing = :on_paper }

// A rule keeps the names apart. A unique index would stop the server if plain forms were changed.
pub data PaperReaderIndexes { name: store.Index<Text>, code: store.Index<CodeHash> }

pub PaperReaderIndexes is store.Indexes<Text, PaperReader> {
  fn add_keys(edit self, _id: Text, reader: PaperReader) {
    @name.add(plain_form(reader.name))
    if reader.standing is :has_code(hash) { @code.add_unique(hash) }
  }
}

pub data SlipIndexes { reader: store.Index<Text>, village: store.Index<Text> }

pub SlipIndexes is store.Indexes<(Text, Text), Answer> {
  fn add_keys(edit self, key: (Text, Text), slip: Answer) {
    @reader.add(key.1)
    @village.add(slip.village_id)
  }
}

pub type State {
  pub names: store.Table<Text, UserName> = store.Table(),  // by user id
  pub villages: store.Table<Text, Village, store.InMemory, VillageIndexes> = store.Table(),
  pub meanings: store.Table<Text, Meaning, store.InMemory, MeaningIndexes> = store.Table(),
  pub groupings: store.Table<Text, Grouping> = store.Table(),  // by meaning id

  // The key is the meaning's id and the reader's, so there's no room for a second answer.
  pub answers: store.Table<(Text, Text), Private<Answer>, store.InMemory, AnswerIndexes> =
    store.Table(),

  pub paper_readers: store.Table<Text, PaperReader, store.InMemory, PaperReaderIndexes> =
    store.Table(),

  // The key is the meaning's id and the paper reader's. Slips are kept apart from online answers,
  // so that no rule which lets an editor change one can reach the other.
  pub slips: store.Table<(Text, Text), Answer, store.InMemory, SlipIndexes> = store.Table(),
}

pub State is store.Tables

// How many answers a meaning has, online and on slips.
pub fn State.answer_count(self, meaning_id: Text) -> Int {
  @answers.count_under(meaning_id) + @slips.count_under(meaning_id)
}

pub fn State.has_answers_from(self, village_id: Text) -> Bool {
  @answers.count_by(it => it.village, village_id) > 0
    or @slips.count_by(it => it.village, village_id) > 0
}

pub const database = saved_state.Database<State>.new()

// Users sign in with an email address that they've shown is theirs. Their session is in a cookie.
pub const store_options: saved_state.Options = saved_state.Options {
  members: members.Options {
    token_transport: :cookie,
    names: :confirmed_emails,
    // Admins can demote or disable each other, so that one who leaves can be removed.
    top_role: Role.admin.rank(),
  },
}

pub State is saved_state.Stored {
  keeps_members = true
  keeps_jobs = true
  staff_role = Role.editor.rank()  // The lowest rank for an export that takes `Staff`.

  // This runs after every change. If a rule is broken, nothing is saved. Each `proved require` also
  // has `stet prove` show that no mutation can break its rule, and only works in these two lists.
  fn rules(before: State, after: State, edit tx: saved_state.Tx) {
    // A new table won't compile until it's listed here, as a reminder to give it rules.
    State {
      names: _,
      villages: _,
      meanings: _,
      groupings: _,
      answers: _,
      paper_readers: _,
      slips: _,
    } = after

    is_editor = tx.role >= Role.editor.rank()
    is_survey_unchanged = leaves_survey(before, after)

    // ## Who may change what
    kept_names = tx.keeps_rule(
      "only editors can set someone else's name",
      is_editor or changes_only_own_name(before, after, tx.user_id),
    )
    proved require kept_names

    kept_survey = tx.keeps_rule("only editors change the survey", is_editor or is_survey_unchanged)
    proved require kept_survey

    kept_own_answers = tx.keeps_rule(
      "only its reader can give, change or withdraw an answer",
      changes_only_own_answers(before, after, tx.user_id),
    )
    proved require kept_own_answers

    // ## Answers and slips
    // The rules above would let an editor's grouping rewrite their own answer.
    kept_spellings = tx.keeps_rule(
      "editing the survey never alters an answer",
      is_survey_unchanged or leaves_answers(before, after),
    )
    proved require kept_spellings

    kept_while_open = tx.keeps_rule(
      "a meaning is only answered while it's open, or by moving a slip online",
      answers_while_open(before, after, tx.now) and enters_slips_while_open(before, after, tx.now),
    )
    proved require kept_while_open

    kept_months = tx.keeps_rule(
      "a meaning that has answers keeps its month",
      keeps_answered_months(before, after),
    )
    proved require kept_months

    // ## Moving online
    kept_paper = tx.keeps_rule(
      "only editors change the paper readers and their slips, except by moving them online",
      is_editor or changes_paper_only_by_moving(before, after),
    )
    proved require kept_paper

    kept_order =
      tx.keeps_rule("moving online takes a code, and isn't undone", moves_in_order(before, after))
    proved require kept_order

    kept_moved = tx.keeps_rule(
      "a slip that moves online is unaltered, and is only dropped for the reader's own answer",
      moves_slips_whole(before, after, tx.user_id),
    )
    proved require kept_moved

    // ## Names
    kept_paper_names =
      tx.keeps_rule("no paper reader is given another's name", paper_names_differ(before, after))
    proved require kept_paper_names

    tx.guard_rule(
      "no village is given a name that looks like another's",
      new_village_names_differ(before, after),
    )
  }

  // These are also tested against all the rows, when a build starts on data that another one saved.
  fn invariants(before: State, after: State, edit checks: saved_state.Checks) {
    // ## References
    kept_meanings =
      checks.keeps_rule("an answer never loses its meaning", answers_have_meanings(before, after))
    proved require kept_meanings

    kept_villages =
      checks.keeps_rule("an answer never loses its village", answers_have_villages(before, after))
    proved require kept_villages

    kept_readers = checks.keeps_rule(
      "a slip's reader is listed, and isn't online",
      slips_have_readers(before, after),
    )
    proved require kept_readers

    // ## Names, months and groups
    kept_own_names = checks.keeps_rule(
      "no two villages have the same name",
      saved_village_names_differ(before, after),
    )
    proved require kept_own_names

    kept_own_months =
      checks.keeps_rule("a month has at most one meaning", months_differ(before, after))
    proved require kept_own_months

    kept_whole = checks.keeps_rule("a group is never torn in two", groups_are_whole(before, after))
    proved require kept_whole
  }
}
