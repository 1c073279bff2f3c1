// Words that several screens use.
import locale
import messages
import time { YearMonth }
import ../../src/meanings { Status }

table Say  | text: Literal? {
  upcoming | `Not yet open`
  open     | `Open`
  closed   | `Closed`
}

Say is translated

pub fn month_name(month: YearMonth) -> Text { locale.date(month.first_day(), :month_and_year) }

pub view StatusBadge(status: Status) {
  match status {
    :upcoming => <span class="badge warning">{say(:upcoming)}</span>
    :open => <span class="badge success">{say(:open)}</span>
    :closed => <span class="badge">{say(:closed)}</span>
  }
}
