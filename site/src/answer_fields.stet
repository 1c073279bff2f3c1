// The fields of an answer, whether a reader is giving it or an editor is copying it from a slip.
import editing { Draft }
import messages
import ../../share/ages { AgeGroup }
import ../../src/answers { Answer }
import ../../src/villages { Village }
import ./layout { Field }

table Say   | text: Literal? {
  village   | `Childhood village`
  age_group | `Age group`
  choose    | `Choose…`
  under_30  | `Under 30`
  from_30   | `30 to 49`
  from_50   | `50 to 69`
  from_70   | `70 and over`
}

Say is translated

pub type BackgroundField = village | age_group

// The label, the hint and any other attributes are for the spelling's field. `on.choose` hears when
// the person changes one of the other two, and not when code fills it in.
pub view AnswerFields(
  edit draft: Draft<Answer>,
  villages: List<Village>,
  label: Str,
  hint: Str = "",
  on.choose: BackgroundField,
  ...Field,
) {
  // A phone would otherwise "correct" a dialect word into a standard one.
  <Field
    label={label}
    hint={hint}
    value={edit @draft.spelling}
    required
    autocomplete="off"
    autocapitalize="none"
    autocorrect="off"
    spellcheck="false"
    ...
  />
  <div class="background">
    <div>
      <label>
        {say(:village)}
        <select value={edit @draft.village_id} required on.change={on.choose(:village)}>
          <option value="">{say(:choose)}</option>
          for village in villages { <option value={village.id}>{village.name}</option> }
        </select>
      </label>
    </div>
    <div>
      <label>
        {say(:age_group)}
        <select value={edit @draft.age_group} required on.change={on.choose(:age_group)}>
          <option value="">{say(:choose)}</option>
          for group in AgeGroup.all { <option value={group.name}>{age_label(group)}</option> }
        </select>
      </label>
    </div>
  </div>
}

pub fn age_label(group: AgeGroup) -> Text {
  match group {
    :under_30 => say(:under_30)
    :from_30 => say(:from_30)
    :from_50 => say(:from_50)
    :from_70 => say(:from_70)
  }
}
