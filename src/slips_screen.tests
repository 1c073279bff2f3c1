// The screen where an editor enters a meaning's slips, and corrects or withdraws them.
import random
import test_tabs { BrowserTab, css }
import unicode
import server/scenarios { wait }
import ../share/ages { AgeGroup }
import ./helpers/accounts { invited, signed_in }
import ./helpers/meaning_calls { Posed, posed }
import ./helpers/survey { Paper, Place, Survey, with_slips }
import ./main { Seed, play }
import ./paper_readers
import ./slips

with scenarios

const rows = "tbody tr"

// ## Correcting and withdrawing

test "an editor sees a meaning's slips, and corrects and withdraws them" with test_tabs {
  play(() => {
    survey = with_slips().survey
    tab = survey.editor.open_tab("/desk/meanings")
    tab.click("Paper slips")
    expect tab.texts(css(rows))
      == ["Dai Evans clwyd Llanfair 70 and over", "Mair Jones, Tŷ Isaf Iet Llanddewi 70 and over"]

    tab.click("Actions for Dai Evans")
    tab.click("Correct")
    tab.type(css("dialog input"), "a".repeat(41))
    tab.click("Save")
    expect tab.is_visible("Enter a word of up to 40 characters.")
    tab.type(css("dialog input"), "Clw\u{202e}ydd")
    tab.click("Save")
    expect tab.texts(css(rows))[0] == "Dai Evans Clwydd Llanfair 70 and over"

    survey.gate.close(survey.editor)
    wait(5s)
    expect tab.screen().contains("This meaning is closed.")
    tab.click("Actions for Mair Jones, Tŷ Isaf")
    expect tab.texts(css("[role=menuitem]")) == ["Withdraw"]
    tab.click("Withdraw")
    tab.click("Withdraw it")
    expect survey.slips_for(survey.gate) == ["Dai Evans: Clw\u{202e}ydd"]
  })
}

test "a slip that's corrected while an editor is asked to withdraw it stays" with test_tabs {
  play(() => {
    Paper { survey, dai, .. } = with_slips()
    tab = invited("nia", :editor).0.open_tab("/desk/meanings/{survey.gate.id}/slips")
    tab.click("Actions for Dai Evans")
    tab.click("Withdraw")
    (was, now) =
      (survey.answer("clwyd", :llanfair, :from_70), survey.answer("Clwydd", :llanfair, :from_70))
    _ = survey.editor.send(survey.gate.correcting(dai, was, now))
    wait(5s)
    tab.click("Withdraw it")
    expect tab.screen().contains("That wasn't saved, because this has changed")
    expect survey.slips_for(survey.gate)[0] == "Dai Evans: Clwydd"
  })
}

// ## Entering a pile

const reader_field = "#slip-reader"
const word_field = "#slip-word"
const village_field = "form .background > :first-child select"
const age_field = "form .background > :last-child select"

// Types in a field that has to have the focus already, and then presses some keys.
fn key_in(tab: BrowserTab, field: Str, text: Str, keys: [Str]) {
  expect tab.is_focused(css(field))
  tab.type(css(field), text)
  for key in keys { tab.press(key) }
  wait(1s)
}

// Lists a paper reader, with a slip for "a gate".
fn add_slip(survey: Survey, name: Str, village: Place, age_group: AgeGroup) {
  survey.add_answer(name, survey.answer("iet", village, age_group), by: :paper)
}

// Poses "milk", and opens its form with the focus on the reader's name.
fn open_milk_form(survey: Survey) -> (Posed, BrowserTab) {
  milk = posed(survey.editor, "milk", "2027-02")
  tab = survey.editor.open_tab("/desk/meanings/{milk.id}/slips")
  tab.focus(css(reader_field))
  (milk, tab)
}

fn background_shown(tab: BrowserTab) -> (Text, Text) {
  (tab.value(css(village_field)), tab.value(css(age_field)))
}

test "a pile is entered by keyboard alone, with a reader added on the spot" with test_tabs {
  play(() => {
    survey = with_slips().survey
    (milk, tab) = open_milk_form(survey)
    key_in(tab, reader_field, "mair isaf", ["enter"])
    key_in(tab, word_field, "Llaeth", ["enter"])
    expect tab.is_visible("Saved the slip from Mair Jones, Tŷ Isaf.")
    expect tab.value(css(word_field)) == "" and background_shown(tab) == ("", "")

    key_in(tab, reader_field, "Beti Huws", ["down", "enter"])
    key_in(tab, word_field, "llefrith", ["tab"])
    key_in(tab, village_field, "Tregaron", ["tab"])
    key_in(tab, age_field, "50 to 69", ["tab", "enter"])

    key_in(tab, reader_field, "dai", ["enter"])
    key_in(tab, word_field, "llâth ", ["enter"])
    expect tab.texts(css(rows)) == [
      "Beti Huws llefrith Tregaron 50 to 69",
      "Dai Evans llâth Llanfair 70 and over",
      "Mair Jones, Tŷ Isaf Llaeth Llanddewi 70 and over",
    ]
    expect survey.slips_for(milk)[1] == "Dai Evans: llâth "
  })
}

test "the village and age group start as on the reader's slip for the latest month" with test_tabs {
  play(() => {
    Paper { survey, mair, .. } = with_slips()
    (editor, fox) = (copy survey.editor, posed(survey.editor, "a fox", "2027-01"))
    editor.send(fox.entering(mair, survey.answer("cadno", :tregaron)))
    _ = survey.add_paper_reader("Beti Huws")
    (_, tab) = open_milk_form(survey)
    for (typed, village_id, age_group) in [
      ("mair", survey.id_of(:llanddewi)[..], "from_70"),
      ("beti", "", ""),
      ("dai", survey.id_of(:llanfair)[..], "from_70"),
    ] {
      tab.focus(css(reader_field))
      key_in(tab, reader_field, typed, ["enter"])
      expect background_shown(tab) == (Text(village_id), Text(age_group))
    }
  })
}

test "a slip that's refused stays in the form, and a mistyped name adds nobody" with test_tabs {
  play(() => {
    survey = with_slips().survey
    tab = survey.editor.open_tab("/desk/meanings/{survey.gate.id}/slips")
    tab.focus(css(reader_field))
    key_in(tab, reader_field, "Dai Evns", ["enter"])
    expect tab.is_visible("Pick a paper reader, or add a new one.")
    expect survey.editor.send(Server.paper_readers.list()).size == 2

    key_in(tab, reader_field, "Dai Evans", ["enter"])
    key_in(tab, word_field, "a".repeat(41), ["enter"])
    expect tab.is_visible("Enter a word of up to 40 characters.")
    key_in(tab, word_field, "gât", ["enter"])
    expect tab.screen().contains("That reader already has a slip for this meaning.")
    expect tab.value(css(word_field)) == "gât" and survey.desk_count() == 4
  })
}

test "there's no form until the meaning's month has begun and villages are listed" with test_tabs {
  play(() => {
    editor = signed_in("admin")
    for (meaning, notice) in [
      (posed(editor, "a gate"), "List the villages before you enter a slip."),
      (posed(editor, "a fox", "2027-04"), "This meaning takes no slips until its month begins."),
    ] {
      tab = editor.open_tab("/desk/meanings/{meaning.id}/slips")
      expect tab.texts(css(".alert")) == [notice] and tab.count(css(reader_field)) == 0
    }
  })
}

// ## Whose slip it is

const options = "[role=listbox] [role=option]"

test "a full name picks its own reader, ahead of a longer one, and isn't offered as new"
    with test_tabs {
  play(() => {
    survey = Survey()
    add_slip(survey, "Ann Jones ", :cellan, :from_70)
    add_slip(survey, "Ann Ellen Jones", :tregaron, :under_30)
    add_slip(survey, "Mair O’Brien", :llanddewi, :from_50)
    (_, tab) = open_milk_form(survey)
    key_in(tab, reader_field, "Mair O'Brien", [])
    expect tab.texts(css(options)) == ["Mair O’Brien"]

    key_in(tab, reader_field, each("Ann Jones", "ann  JONES"), [])
    expect tab.texts(css(options)) == ["Ann Jones", "Ann Ellen Jones"]
    tab.press("enter")
    key_in(tab, word_field, "llaeth", ["enter"])
    expect tab.texts(css(rows)) == ["Ann Jones llaeth Cellan 70 and over"]

    key_in(tab, reader_field, "mair o'brien", ["tab"])
    key_in(tab, word_field, "llaeth", ["enter"])
    expect tab.is_visible("Saved the slip from Mair O’Brien.")
  })
}

test "part of a name picks the first reader who has it, and can be added as new" with test_tabs {
  play(() => {
    survey = Survey()
    add_slip(survey, "Siân Evans", :cellan, :from_70)
    ((_, tab), typed) = (open_milk_form(survey), each("Ian Evans", "Sian Evans"))
    key_in(tab, reader_field, typed, [])
    expect tab.texts(css(options)) == ["Siân Evans", "Add “{typed}” as a new paper reader"]
    tab.press("enter")
    expect tab.value(css(reader_field)) == "Siân Evans"
  })
}

test "50 names are offered at most, and a full name is always among them" with test_tabs {
  play(() => {
    (survey, anns) = (Survey(), List.filled_by(60, i => "Ann Jones {10 + i}"))
    for name in [Text("Jones")] + anns { _ = survey.add_paper_reader(name) }
    (_, tab) = open_milk_form(survey)
    key_in(tab, reader_field, "jones", [])
    expect tab.texts(css(options)) == [Text("Jones")] + anns[..49]
    key_in(tab, reader_field, "jon", [])
    expect tab.texts(css(options)) == anns[..50] + [Text("Add “jon” as a new paper reader")]
  })
}

// Writes a name in one of the ways that make no difference to whose it is.
fn respelled(name: Str, edit dice: random.Rng) -> Text {
  edges = ["", "", " ", "\u{a0}", "\u{200b}"]
  var written = Text(edges[dice.below(5)])
  for character in name.chars {
    plain = "{character}"
    ways: List<Text> = match character {
      ' ' => [" ", "  ", "\u{a0}"]
      '\'' => ["'", "’", "ʼ", "`"]
      'â' => ["â", "Â", "a\u{302}"]
      else => [plain, plain, plain, unicode.upper(plain), unicode.lower(plain), "{plain}\u{ad}"]
    }

    written.add(ways[dice.below(ways.size)])
  }

  written + edges[dice.below(5)]
}

test "a slip is saved under the reader whose full name was typed, however it's written" (seed: Seed)
    with test_tabs {
  set_time_limit(120s)
  play(() => {
    // Each of these would match a search for another.
    names = [
      "Ann Jones", "Ann Ellen Jones", "Jones Ann", "Sian O'Neil", "Siân O'Neil", "Ian O'Neil",
    ]
    var dice = random.new(seed)
    (survey, listed) = (Survey(), names.map(name => respelled(name, edit dice)))
    for name in listed { add_slip(survey, name, :tregaron, :from_70) }

    (milk, tab) = open_milk_form(survey)
    for i, name in names {
      key_in(tab, reader_field, respelled(name, edit dice), [])
      expect not tab.texts(css(options)).any(option => option.starts_with("Add “"))
      tab.press(["enter", "tab"][dice.below(2)])
      key_in(tab, word_field, "gair{i}", ["enter"])
      expect survey.slips_for(milk).has("{listed[i]}: gair{i}")
    }
  })
}

// ## The village and age group that the editor chose

// Dai's last slip is from Cellan and Mair's from Llanddewi, both 70 and over. Beti has none.
fn three_readers() -> Survey {
  survey = Survey()
  add_slip(survey, "Dai Evans", :cellan, :from_70)
  add_slip(survey, "Mair", :llanddewi, :from_70)
  _ = survey.add_paper_reader("Beti")
  survey
}

fn name_reader(tab: BrowserTab, typed: Str, key: Str = "enter") {
  tab.focus(css(reader_field))
  key_in(tab, reader_field, typed, [key])
}

test "the village and age group that were chosen stay when the reader is picked" with test_tabs {
  play(() => {
    (survey, is_named_first, chooses_age) = (three_readers(), each(true, false), each(true, false))
    (_, tab) = open_milk_form(survey)
    if is_named_first { name_reader(tab, "dai evans", key: "tab") }
    tab.type(css(word_field), "llaeth")
    tab.type(css(village_field), "Tregaron")
    if chooses_age { tab.type(css(age_field), "50 to 69") }

    tab.focus(css(reader_field))
    tab.press("down")
    tab.click(css(options, text: "Dai Evans"))
    tab.click("Save the slip")
    expect tab.texts(css(rows))
      == ["Dai Evans llaeth Tregaron {if chooses_age { "50 to 69" } else { "70 and over" }}"]

    // The next slip starts afresh.
    expect background_shown(tab) == ("", "")
    name_reader(tab, "Mair")
    expect background_shown(tab) == (survey.id_of(:llanddewi), "from_70")
    name_reader(tab, "Beti")
    expect background_shown(tab) == ("", "")
  })
}

test "a village that's changed back to blank stays blank for the next reader" with test_tabs {
  play(() => {
    survey = Survey()
    add_slip(survey, "Dai Evans", :cellan, :from_70)
    add_slip(survey, "Mair", :llanddewi, :from_50)
    (milk, tab) = open_milk_form(survey)
    name_reader(tab, "Dai")
    tab.type(css(village_field), "Choose…")
    name_reader(tab, "Mair")
    expect background_shown(tab) == ("", "from_50")
    key_in(tab, word_field, "llaeth", ["enter"])
    expect survey.slips_for(milk).is_empty()
  })
}

type FormStep = picking | typing_name | choosing_village | choosing_age | saving

test "in whatever order a slip is filled in, what was chosen stays and the rest follows its reader" (
  seed: Seed,
) with test_tabs {
  set_time_limit(120s)
  play(() => {
    survey = three_readers()
    add_slip(survey, "Wil", :tregaron, :under_30)

    // A name, and the village and age group that it brings. Nobody is called Zac.
    var people: List<(Text, Text, Text)> = [
      ("Dai Evans", survey.id_of(:cellan), "from_70"),
      ("Mair", survey.id_of(:llanddewi), "from_70"),
      ("Wil", survey.id_of(:tregaron), "under_30"),
      ("Beti", "", ""),
      ("Zac", "", ""),
    ]
    nobody: (Text, Text, Text) = ("", "", "")
    var dice = random.new(seed), person = nobody, saved = List<(Text, Text, Text)>()
    var village: Text? = none, age_group: Text? = none
    (milk, tab) = open_milk_form(survey)
    for _ in 0..25 {
      match FormStep.all[dice.below(5)] {
        :picking => {
          person = people[dice.below(4)]
          name_reader(tab, person.0[..3])
        }
        :typing_name => {
          person = people[dice.below(5)]
          name_reader(tab, person.0, key: "tab")
        }
        :choosing_village => {
          // A browser says nothing if the option that's showing is chosen again.
          place = Place.all[dice.below(4)]
          if survey.id_of(place) == background_shown(tab).0 { continue }
          tab.type(css(village_field), place.title)
          village = survey.id_of(place)
        }
        :choosing_age => {
          place = dice.below(4)
          if AgeGroup.all[place].name == background_shown(tab).1 { continue }
          tab.type(css(age_field), ["Under 30", "30 to 49", "50 to 69", "70 and over"][place])
          age_group = Text(AgeGroup.all[place].name)
        }
        :saving => {
          slip = (person.0, village else person.1, age_group else person.2)
          tab.focus(css(word_field))
          key_in(tab, word_field, "llaeth", ["enter"])

          // A slip that's refused keeps what was chosen.
          is_whole = slip.0 != "" and slip.0 != "Zac" and slip.1 != "" and slip.2 != ""
          if is_whole and not saved.any(it => it.0 == slip.0) {
            if slip.0 == "Beti" { people[3] = slip }  // It's her only slip, so it's her latest.
            saved.push(slip)
            (person, village, age_group) = (nobody, none, none)
          }
        }
      }

      expect background_shown(tab) == (village else person.1, age_group else person.2)
    }

    slips = survey.editor.send(Server.slips.pile(milk.id)).slips
    expect slips.map(it => (Text(it.name), it.answer.village_id, Text(it.answer.age_group.name)))
      == saved.sorted()
  })
}
