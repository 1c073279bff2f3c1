// The editor's list of the spellings that readers gave for a meaning, and what each counts as.
import calls { Seen }
import server/backend { Staff }
import ./access
import ./grouping { Grouping }
import ./state { State }
import ./tally { Spelled }
import ./tally
import ../share/words { Bare, look_alike, plain_form }

pub type Spelling = state.Spelling

// `word` is none for a spelling that's set aside. `followers` are the others in the group that's
// named after it, which go wherever it does.
pub data Filed { form: Text, word: Text?, followers: List<Text> = [] }

fn Filed.of(form: Text, groups: Grouping) -> Filed {
  Filed { form, word: groups.word_for(form), followers: groups.followers_of(form) }
}

// `suggestion` is a commoner word that this may be a spelling of.
pub data ListedSpelling { filed: Filed, count: Int, suggestion: Text? }

pub data Sheet { prompt: Text, spellings: List<ListedSpelling> }

export query sheet(editor: Staff, db: State, meaning_id: Text) -> Sheet {
  // Whatever an editor has done to a spelling, they can see it and undo it.
  claim if succeeds {
    every form: Text {
      counts_as(db, meaning_id, form) == form
        or result.spellings.any(listed => listed.filed.form == form)
    }
  }

  claim if succeeds {
    every listed in result.spellings {
      listed.filed.word == counts_as(db, meaning_id, listed.filed.form)
    }
  }

  prompt = access.meaning_to_edit(db, editor, meaning_id).details.prompt
  forms = access.unnamed_answers(db, meaning_id).map(answer => plain_form(answer.spelling))
  Sheet { prompt, spellings: listing(forms, access.grouping_of(db, meaning_id)) }
}

// The spellings come commonest first.
fn listing(forms: [Text], groups: Grouping) -> List<ListedSpelling> {
  claim every form: Text {
    groups.word_for(form) == form or result.any(listed => listed.filed.form == form)
  }

  claim every listed in result { listed.filed.word == groups.word_for(listed.filed.form) }

  var spellings = List<ListedSpelling>(), commoner = List<(Bare, Text)>()
  for spelled in with_leftovers(tally.ranked_spellings(forms), groups) {
    (filed, bare) = (Filed.of(spelled.text, groups), Bare(spelled.text))
    suggestion = suggestion_for(filed, bare, commoner)
    if filed.word is some(word) { commoner.push((bare, word)) }
    spellings.push(ListedSpelling { filed, count: spelled.count, suggestion })
  }

  spellings
}

// A spelling stays grouped or set aside after its last answer has gone, so it stays on the list.
fn with_leftovers(given: [Spelled], groups: Grouping) -> List<Spelled> {
  claim every form: Text {
    result.any(spelled => spelled.text == form)
      == (given.any(spelled => spelled.text == form) or groups.word_for(form) != form)
  }

  leftovers = groups.filings.keys().filter(form => {
    groups.word_for(form) != form and not given.any(spelled => spelled.text == form)
  })

  given + leftovers.sorted().map(text => Spelled { text, count: 0 })
}

// `commoner` has each commoner spelling that's counted, with the word that it counts as.
fn suggestion_for(filed: Filed, bare: Bare, commoner: [(Bare, Text)]) -> Text? {
  if filed.word != filed.form { return none }
  commoner.first_where(((other, word)) => look_alike(other, bare) and word != filed.form)?.1
}

export mutation group(
  editor: Staff,
  edit db: State,
  meaning_id: Text,
  seen: Seen<List<Filed>>,
  word: Spelling,
) {
  claim if succeeds {
    counts_as(db, meaning_id, plain_form(word)) is some(head)
      and moves_just(old db, db, meaning_id, forms_in(seen), head)
  }

  // The group is named as the editor asked, unless they named a spelling in another group.
  claim if succeeds {
    (named, ticked) = (plain_form(word), forms_in(seen))
    was = counts_as(old db, meaning_id, named)
    is_moving = ticked.has(named) or (was is some(head) and ticked.has(head))
    counts_as(db, meaning_id, named) == if is_moving { some(named) } else { was }
  }

  // Under a group's own name, that group keeps all of its spellings, and gains the ticked ones.
  claim if succeeds and counts_as(old db, meaning_id, plain_form(word)) == plain_form(word) {
    every form: Text {
      if counts_as(old db, meaning_id, form) == plain_form(word) or forms_in(seen).has(form) {
        counts_as(db, meaning_id, form) == plain_form(word)
      }
    }
  }

  claim if succeeds { is_as_seen(old db, meaning_id, seen) }
  claim if is_as_seen(old db, meaning_id, seen)
      and counts_as(old db, meaning_id, plain_form(word)) is not none {
    succeeds
  }

  claim splits_nothing_else(old db, db, meaning_id, forms_in(seen))
  claim moves_nothing_unseen(old db, db, meaning_id, seen)

  var groups = checked_grouping(db, editor, meaning_id, seen)
  forms = forms_in(seen)
  groups.file(forms, head_for(groups, forms, plain_form(word)))
  db.groupings.put(meaning_id, groups)
}

// Naming a spelling that's in another group means joining that group. Naming one that's moving with
// `forms` makes it their head.
fn head_for(groups: Grouping, forms: [Text], named: Text) -> Text {
  if forms.has(named) { return named }
  head =
    groups.word_for(named) else fail calls.invalid("That word has been set aside. Choose another.")
  if forms.has(head) { named } else { head }
}

export mutation separate(editor: Staff, edit db: State, meaning_id: Text, seen: Seen<List<Filed>>) {
  claim succeeds == is_as_seen(old db, meaning_id, seen)
  claim if succeeds {
    every form: Text {
      counts_as(db, meaning_id, form)
        == if forms_in(seen).has(form) { some(form) } else { counts_as(old db, meaning_id, form) }
    }
  }

  claim splits_nothing_else(old db, db, meaning_id, forms_in(seen))
  claim moves_nothing_unseen(old db, db, meaning_id, seen)

  var groups = checked_grouping(db, editor, meaning_id, seen)
  groups.separate(forms_in(seen))
  db.groupings.put(meaning_id, groups)
}

export mutation set_aside(
  editor: Staff,
  edit db: State,
  meaning_id: Text,
  seen: Seen<List<Filed>>,
) {
  claim succeeds == is_as_seen(old db, meaning_id, seen)
  claim if succeeds { moves_just(old db, db, meaning_id, forms_in(seen), none) }
  claim splits_nothing_else(old db, db, meaning_id, forms_in(seen))
  claim moves_nothing_unseen(old db, db, meaning_id, seen)

  var groups = checked_grouping(db, editor, meaning_id, seen)
  groups.file(forms_in(seen), none)
  db.groupings.put(meaning_id, groups)
}

// Refuses if another editor has regrouped any of these spellings since this one saw them, or
// changed a group that's named after one.
fn checked_grouping(
  db: State,
  editor: Staff,
  meaning_id: Text,
  seen: Seen<List<Filed>>,
) -> Grouping {
  _ = access.meaning_to_edit(db, editor, meaning_id)
  groups = access.grouping_of(db, meaning_id)
  seen.check_unchanged(
    forms_in(seen).map(form => Filed.of(form, groups)),
    "Another editor has just regrouped some of those spellings. Choose them again.",
  )
  groups
}

fn forms_in(seen: Seen<List<Filed>>) -> List<Text> { seen.value.map(filed => filed.form) }

// ## What the claims mean

spec fn counts_as(db: State, meaning_id: Text, form: Text) -> Text? {
  groups = db.groupings.row(meaning_id) else return form
  groups.word_for(form)
}

spec fn is_as_seen(db: State, meaning_id: Text, seen: Seen<List<Filed>>) -> Bool {
  db.meanings.row(meaning_id) is not none and every filed in seen.value {
    counts_as(db, meaning_id, filed.form) == filed.word
      and access.grouping_of(db, meaning_id).followers_of(filed.form) == filed.followers
  }
}

// The ticked spellings now count as `word`, as do the groups that were named after them.
spec fn moves_just(
  before: State,
  after: State,
  meaning_id: Text,
  ticked: [Text],
  word: Text?,
) -> Bool {
  every form: Text {
    was = counts_as(before, meaning_id, form)
    is_moving = ticked.has(form) or (was is some(head) and ticked.has(head))
    counts_as(after, meaning_id, form) == if is_moving { word } else { was }
  }
}

// Spellings that were together still are, unless the editor ticked one. No other meaning changes.
spec fn splits_nothing_else(before: State, after: State, meaning_id: Text, ticked: [Text]) -> Bool {
  after.groupings.differs_only_at(before.groupings, meaning_id) and every one: Text {
    every other: Text {
      if counts_as(before, meaning_id, one) == counts_as(before, meaning_id, other) {
        ticked.has(one)
          or ticked.has(other)
          or counts_as(after, meaning_id, one) == counts_as(after, meaning_id, other)
      }
    }
  }
}

// Every spelling that moves was on the editor's screen, either ticked or in a ticked one's group.
spec fn moves_nothing_unseen(
  before: State,
  after: State,
  meaning_id: Text,
  seen: Seen<List<Filed>>,
) -> Bool {
  every form: Text {
    counts_as(after, meaning_id, form) == counts_as(before, meaning_id, form)
      or seen.value.any(filed => filed.form == form or filed.followers.has(form))
  }
}
