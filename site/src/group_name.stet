// The name that an editor is offered for the spellings that they've ticked.
import text_search
import ../../src/spellings { Filed, ListedSpelling }

pub fn offered_name(ticked: [ListedSpelling]) -> Text {
  // If the ticks touch just one group, any other name could take spellings out of it.
  claim every one in ticked {
    if group_of(one.filed) is some(group) {
      result == group or ticked.any(other => group_of(other.filed) is some(it) and it != group)
    }
  }

  // The commonest spelling that's in a group gives its group's name.
  claim if ticked.any(it => group_of(it.filed) is not none) {
    any chosen in ticked {
      group_of(chosen.filed) == result
        and every other in ticked { group_of(other.filed) is none or not outranks(other, chosen) }
    }
  }

  // If there's none, the commonest spelling gives its own.
  claim if not ticked.is_empty() and ticked.all(it => group_of(it.filed) is none) {
    any chosen in ticked {
      chosen.filed.form == result and every other in ticked { other.count <= chosen.count }
    }
  }

  grouped = ticked.filter(it => group_of(it.filed) is not none)
  if grouped.min_by(rank) is some(leader) {
    leader.filed.word else panic("a grouped spelling counts as a word")
  } else {
    ticked.min_by(it => -it.count)?.filed.form else ""
  }
}

fn rank(listed: ListedSpelling) -> (Int, Text, Text) {
  (-listed.count, text_search.fold(listed.filed.form), listed.filed.form)
}

// A spelling is in a group if it counts as another, or another counts as it.
fn group_of(filed: Filed) -> Text? {
  if filed.word == filed.form and filed.followers.is_empty() { none } else { copy filed.word }
}

// Spellings that tie go from A to Z, and their accents only matter if nothing else does.
spec fn outranks(a: ListedSpelling, b: ListedSpelling) -> Bool {
  (bare_a, bare_b) = (text_search.fold(a.filed.form), text_search.fold(b.filed.form))
  if a.count != b.count { return a.count > b.count }
  if bare_a != bare_b { bare_a < bare_b } else { a.filed.form < b.filed.form }
}
