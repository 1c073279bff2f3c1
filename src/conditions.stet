// The conditions of the rules and invariants in state.stet, under the same headings. Each looks at
// the rows that differ between `before` and `after`.
part of state

// ## Who may change what

fn changes_only_own_name(before: State, after: State, user_id: Text) -> Bool {
  after.names.all_changes(before.names, (id, _, _) => id == user_id)
}

fn leaves_survey(before: State, after: State) -> Bool {
  after.villages.all_changes(before.villages, (_, _, _) => false)
    and after.meanings.all_changes(before.meanings, (_, _, _) => false)
    and after.groupings.all_changes(before.groupings, (_, _, _) => false)
}

fn changes_only_own_answers(before: State, after: State, user_id: Text) -> Bool {
  after.answers.all_changes(before.answers, ((_, reader_id), _, stored) => {
    reader_id == user_id and (stored is none or stored?.owner == reader_id)
  })
}

// ## Answers and slips

fn leaves_answers(before: State, after: State) -> Bool {
  after.answers.all_changes(before.answers, (_, _, _) => false)
    and after.slips.all_changes(before.slips, (_, _, _) => false)
}

fn answers_while_open(before: State, after: State, now: Moment) -> Bool {
  after.answers.all_changes(before.answers, ((meaning_id, _), was, stored) => {
    stored is none
      or after.is_open(meaning_id, now)
      or (was is none and moves_a_slip_for(before, after, meaning_id))
  })
}

fn enters_slips_while_open(before: State, after: State, now: Moment) -> Bool {
  after.slips.all_changes(before.slips, ((meaning_id, _), _, slip) => {
    slip is none or after.is_open(meaning_id, now)
  })
}

fn State.is_open(self, meaning_id: Text, now: Moment) -> Bool {
  @meanings.get(meaning_id) is some(meaning) and meaning.status(now) is :open
}

fn keeps_answered_months(before: State, after: State) -> Bool {
  after.meanings.all_changes(before.meanings, (id, was, now) => {
    was is none or was?.details.month == now?.details.month or after.answer_count(id) == 0
  })
}

// ## Moving online

fn changes_paper_only_by_moving(before: State, after: State) -> Bool {
  after.paper_readers.all_changes(before.paper_readers, (id, was, now) => {
    moves_online(before, after, id) and was?.name == now?.name
  }) and after.slips.all_changes(before.slips, ((_, id), _, _) => moves_online(before, after, id))
}

fn moves_in_order(before: State, after: State) -> Bool {
  after.paper_readers.all_changes(before.paper_readers, (_, was, now) => {
    match (was?.standing, now?.standing) {
      (some(:online), some(:on_paper | :has_code(_))) => false
      (none | some(:on_paper), some(:online)) => false
      else => true
    }
  })
}

// A reader who is online has no slips, so each of theirs is among these changes.
fn moves_slips_whole(before: State, after: State, user_id: Text) -> Bool {
  after.slips.all_changes(before.slips, ((meaning_id, id), was, _) => {
    slip = was else return true
    key = (meaning_id, copy user_id)
    not moves_online(before, after, id)
      or after.answers.get(key) == (before.answers.get(key) else Private(user_id, slip))
  })
}

fn moves_a_slip_for(before: State, after: State, meaning_id: Text) -> Bool {
  not after.paper_readers.all_changes(before.paper_readers, (id, _, _) => {
    not (moves_online(before, after, id) and before.slips.has((meaning_id, id)))
  })
}

fn moves_online(before: State, after: State, reader_id: Text) -> Bool {
  before.is_on_paper(reader_id) and after.paper_readers.get(reader_id)?.standing is some(:online)
}

fn State.is_on_paper(self, reader_id: Text) -> Bool {
  @paper_readers.get(reader_id) is some(reader) and reader.standing is not :online
}

// ## References
// Each takes two tests, since saving an answer could break it, and so could a removal.

fn answers_have_meanings(before: State, after: State) -> Bool {
  State { meanings, answers, slips, .. } = after
  answers.all_changes(before.answers, ((id, _), _, stored) => stored is none or meanings.has(id))
    and slips.all_changes(before.slips, ((id, _), _, slip) => slip is none or meanings.has(id))
    and meanings.all_changes(before.meanings, (id, _, _) => {
      meanings.has(id) or after.answer_count(id) == 0
    })
}

// This is inline so that its proof can follow the loop in `villages.move`.
inline fn answers_have_villages(before: State, after: State) -> Bool {
  State { villages, answers, slips, .. } = after
  answers.all_new_values(before.answers, stored => village_of(stored), id => villages.has(id))
    and slips.all_new_values(before.slips, slip => slip.village_id, id => villages.has(id))
    and villages.all_changes(before.villages, (id, _, _) => {
      villages.has(id) or not after.has_answers_from(id)
    })
}

fn village_of(stored: Private<Answer>) -> Text {
  stored.read(private_rows.read_as(stored.owner))?.village_id else never
}

fn slips_have_readers(before: State, after: State) -> Bool {
  State { paper_readers, slips, .. } = after
  slips.all_changes(before.slips, ((_, id), was, _) => was is not none or after.is_on_paper(id))
    and paper_readers.all_changes(before.paper_readers, (id, _, _) => {
      after.is_on_paper(id)
        or not before.is_on_paper(id)
        or slips.count_by(it => it.reader, id) == 0
    })
}

// ## Names, months and groups
// The villages' names are in village_names.stet.

fn paper_names_differ(before: State, after: State) -> Bool {
  after.paper_readers.all_new_values(
    before.paper_readers,
    reader => plain_form(reader.name),
    name => after.paper_readers.count_by(it => it.name, name) <= 1,
  )
}

fn months_differ(before: State, after: State) -> Bool {
  after.meanings.all_new_values(
    before.meanings,
    meaning => meaning.details.month.first_day(),
    month => after.meanings.count_by(it => it.month, month) <= 1,
  )
}

// A proof starts from any rows at all, so this excuses a group that was torn already. None can be,
// since a new row has no such excuse, and a start tests every row as new.
fn groups_are_whole(before: State, after: State) -> Bool {
  after.groupings.all_changes(before.groupings, (_, was, now) => {
    now?.is_whole() != false or was?.is_whole() == false
  })
}
