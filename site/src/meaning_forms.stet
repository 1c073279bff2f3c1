// The dialogs in which an editor poses a meaning, or revises one.
import editing { Draft }
import messages
import time { YearMonth }
import widgets/dialog { Dialog }
import ../../share/ages { Divide }
import ../../src/meanings { Details, Meaning, Schedule }
import ./layout { Field }
import ./wording { month_name }

table Say        | text: Literal? {
  pose_title     | `Pose a meaning`
  revise_title   | `Edit this meaning`
  answered       | `Readers have answered this, so correct a mistake but keep the sense.`
  prompt         | `Meaning`
  prompt_hint    | `Such as “a gate”. Avoid the words that you expect to hear.`
  hint           | `Hint for readers (optional)`
  month          | `Month`
  month_hint     | `Readers see it from the first of the month.`
  divide         | `Older readers are`
  aged(age: Int) | `{age} and over`
  pose           | `Pose it`
  save           | `Save`
  cancel         | `Cancel`
}

Say is translated

pub view PoseDialog(schedule: Schedule, on.close) {
  live months = free_months(schedule)
  live next_free =
    @months.first_where(month => month >= schedule.this_month) else schedule.this_month
  var draft = Draft<Details>.blank().preset((edit new) => new.month.set(@next_free))

  <Dialog aria-label={say(:pose_title)} on.close={on.close()}>
    <h2>{say(:pose_title)}</h2>
    <form
      edits={edit @draft}
      key="new"
      on.submit={
        _ = await Server.meanings.pose(form)
        on.close()
      }
    >
      <DetailsFields draft={edit @draft} months={@months}/>
      <footer>
        <button type="button" on.click={on.close()}>{say(:cancel)}</button>
        <button class="primary">{say(:pose)}</button>
      </footer>
    </form>
  </Dialog>
}

pub view ReviseDialog(schedule: Schedule, meaning: Meaning, on.close) {
  live months = (free_months(schedule) + [meaning.details.month]).sorted()
  var draft = Draft.of(meaning.details)

  <Dialog aria-label={say(:revise_title)} on.close={on.close()}>
    <h2>{say(:revise_title)}</h2>
    if schedule.answer_counts.get(meaning.id) != 0 { <p class="alert warning">{say(:answered)}</p> }
    <form
      edits={edit @draft}
      key={meaning.id}
      on.submit={
        await Server.meanings.revise(meaning.id, form)
        on.close()
      }
    >
      <DetailsFields draft={edit @draft} months={@months}/>
      <footer>
        <button type="button" on.click={on.close()}>{say(:cancel)}</button>
        <button class="primary">{say(:save)}</button>
      </footer>
    </form>
  </Dialog>
}

view DetailsFields(edit draft: Draft<Details>, months: List<YearMonth>) {
  <Field label={say(:prompt)} hint={say(:prompt_hint)} value={edit @draft.prompt} required/>
  <div><label>{say(:hint)} <textarea value={edit @draft.hint}></textarea></label></div>
  <div>
    <label>
      {say(:month)}
      <select value={edit @draft.month}>
        for month in months key "{month}" { <option value="{month}">{month_name(month)}</option> }
      </select>
      <small>{say(:month_hint)}</small>
    </label>
  </div>
  <label>
    {say(:divide)}
    <select value={edit @draft.divide}>
      for divide in Divide.all {
        <option value={divide.name}>{say(:aged(divide.age))}</option>
      }
    </select>
  </label>
}

// The months that have no meaning, from a year ago to two years ahead.
fn free_months(schedule: Schedule) -> List<YearMonth> {
  var months = List<YearMonth>()
  for offset in -12..=24 {
    month = schedule.this_month.plus_months(offset) else continue
    if not schedule.meanings.any(meaning => meaning.details.month == month) { months.push(month) }
  }

  months
}
