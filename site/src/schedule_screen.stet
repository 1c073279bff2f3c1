// The editor's list of meanings, month by month.
import calls
import fields
import icons { Icon }
import messages
import time
import extra/data_table { DataTable }
import widgets/dialog
import widgets/menus { Menu, MenuItem }
import ../../src/meanings { Meaning }
import ./layout { Desk }
import ./meaning_forms { PoseDialog, ReviseDialog }
import ./wording { StatusBadge, month_name }

table Say                     | text: Literal? {
  title                       | `Meanings`
  introduction                | `One for each month. Plan as far ahead as you like: only editors see what’s coming.`
  pose                        | `Pose a meaning`
  empty                       | `Nothing has been posed yet. List the villages, and then pose your first meaning.`
  meaning                     | `Meaning`
  month                       | `Month`
  status                      | `Status`
  answers                     | `Answers`
  spellings                   | `Spellings`
  group                       | `Group spellings`
  slips                       | `Slips`
  paper_slips                 | `Paper slips`
  actions                     | `Actions`
  actions_for(prompt: Text)   | `Actions for {prompt}`
  revise                      | `Edit`
  close                       | `Close to answers`
  reopen                      | `Reopen`
  remove                      | `Remove`
  ask_to_remove(prompt: Text) | `Remove “{prompt}”?`
}

Say is translated

data Row { meaning: Meaning, month: time.Date, answers: Int }

Row is fields.Fields

view ScheduleScreen() at "/desk/meanings" in Desk {
  live schedule = await Server.meanings.schedule()
  live rows = @schedule.meanings.map(meaning => Row {
    meaning,
    month: meaning.details.month.first_day(),
    answers: @schedule.answer_counts.get(meaning.id) else 0,
  })

  live columns = [
    data_table.column("meaning.details.prompt", say(:meaning), cell_class: "wrap"),
    data_table.column("month", say(:month)),
    data_table.column("meaning.status", say(:status), searchable: false),
    data_table.column("answers", say(:answers)),
    data_table.column("spellings", say(:spellings), has_data: false),
    data_table.column("slips", say(:slips), has_data: false),
    data_table.actions_column(say(:actions)),
  ]
  live table = data_table.table(@rows, row => row.meaning.id, @columns)
  var is_posing = false
  var revising_id: Text? = none

  <title>{say(:title)}</title>
  <header>
    <hgroup><h1>{say(:title)}</h1><p>{say(:introduction)}</p></hgroup>
    <button class="primary" on.click={@is_posing = true}>{say(:pose)}</button>
  </header>
  <DataTable table={@table} label={say(:title)} empty={say(:empty)}>
    view cell(row, field) {
      meaning = row.meaning
      match field {
        "month" => "{month_name(meaning.details.month)}"
        "meaning.status" => {
          <StatusBadge status={meaning.status}/>
          if meaning.status is :upcoming and meaning.is_closed {
            " " <StatusBadge status={:closed}/>
          }
        }
        "spellings" => if row.answers > 0 {
          <a href="/desk/meanings/{meaning.id}">{say(:group)}</a>
        }
        "slips" => if meaning.status is not :upcoming {
          <a href="/desk/meanings/{meaning.id}/slips">{say(:paper_slips)}</a>
        }
        "actions" => <Actions meaning={meaning} on.revise={@revising_id = meaning.id}/>
        else => "{@table.cell_text(row, field)}"
      }
    }
  </DataTable>
  if @is_posing {
    <PoseDialog schedule={@schedule} on.close={@is_posing = false}/>
  }
  if @schedule.meanings.first_where(meaning => @revising_id == meaning.id) is some(chosen) {
    <ReviseDialog schedule={@schedule} meaning={chosen} on.close={@revising_id = none}/>
  }
}

view Actions(meaning: Meaning, on.revise) {
  live decision = calls.deciding_on(meaning)

  fn set_closed(is_closed: Bool) { await Server.meanings.set_closed(@decision.seen, is_closed) }

  fn remove() {
    question = say(:ask_to_remove(meaning.details.prompt))
    if await dialog.confirm(question, accept: say(:remove), is_destructive: true) {
      await Server.meanings.remove(@decision.seen)
    }
  }

  <Menu class="ghost icon" aria-label={say(:actions_for(meaning.details.prompt))}>
    view label() { <Icon name={icons.ellipsis}/> }
    <MenuItem on.click={on.revise()}>{say(:revise)}</MenuItem>
    if meaning.status is :open {
      <MenuItem on.click={await set_closed(true)}>{say(:close)}</MenuItem>
    }
    if meaning.is_closed {
      <MenuItem on.click={await set_closed(false)}>{say(:reopen)}</MenuItem>
    }
    <MenuItem on.click={await remove()}>{say(:remove)}</MenuItem>
  </Menu>
}
