// Words that several screens use.
import locale
import messages
import time { YearMonth }
import ../../src/meanings { Status }
import ../../src/paper_readers { ShownStanding }

table Say  | text: Literal? {
  upcoming | `Not yet open`
  open     | `Open`
  closed   | `Closed`
  has_code | `Has a code`
  online   | `Online`
  months   | `January February March April May June July August September October November December`
}

Say is translated

// Chromium has no Welsh dates, so `locale.date` would fall back on English.
pub fn month_name(month: YearMonth) -> Text {
  names = say(:months)
  "{names.words().list()[month.month - 1]} {month.year}"
}

// Joins words for a sentence. Chromium has no Welsh "and", so only English is left to the browser.
pub fn in_a_sentence(words: [Text]) -> Text {
  claim before locale.list(_, _) { last locale.language returned tag and tag.starts_with("en") }

  if locale.language().starts_with("en") { locale.list(words) } else { words.join(", ") }
}

pub view StatusBadge(status: Status) {
  match status {
    :upcoming => <span class="badge warning">{say(:upcoming)}</span>
    :open => <span class="badge success">{say(:open)}</span>
    :closed => <span class="badge">{say(:closed)}</span>
  }
}

pub view StandingBadge(standing: ShownStanding) {
  match standing {
    :on_paper => {}
    :has_code => <span class="badge">{say(:has_code)}</span>
    :online => <span class="badge success">{say(:online)}</span>
  }
}
