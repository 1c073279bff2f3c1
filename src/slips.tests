// The numbered cases are those of the ticket that brought slips in.
import random
import tasks
import test_tabs { BrowserTab, css, open_tab }
import unicode
import server/scenarios { TestClient, anonymous, wait }
import ../share/ages { AgeGroup }
import ./helpers/accounts { invited, joined, signed_in }
import ./helpers/meaning_calls { Posed, details_of, posed }
import ./helpers/survey { Paper, Place, Survey, before_slips, removing, with_slips }
import ./main { Seed, play }
import ./paper_readers
import ./spellings { Filed }

with scenarios

test "case 1: slips count in the bars, the boundaries, the archive and the desk" with test_tabs {
  play(() => {
    (survey, tab) = (with_slips().survey, open_tab("/"))
    expect tab.texts(css("#everyone .chart li"))
      == ["Tregaron 1", "Llanddewi 1 ↑ iet · clwyd ↓", "Llanfair 2", "Cellan no answers"]
    expect tab.texts(css("#everyone .verdict, #older .verdict"))
      == List.filled(2, Text("iet gives way to clwyd between Llanddewi and Llanfair."))
    expect tab.texts(css("#younger .verdict li")) == [
      "iet gives way to clwyd between Tregaron and Llanddewi.",
      "iet gives way to clwyd between Llanddewi and Llanfair.",
    ]
    expect tab.texts(css(".fit")) == ["0 of 4", "0 of 2", "0 of 2"].map(
      figures => "On the wrong side: {figures} who gave one of these two words."
    )

    tab.visit("/meanings")
    expect tab.texts(css("article small")) == ["March 2027 · 4 answers"]
    expect survey.desk_count() == 4
    sheet = survey.editor.send(Server.spellings.sheet(survey.gate.id))
    expect sheet.spellings.map(it => "{it.filed.form} {it.count}") == ["clwyd 2", "iet 2"]
  })
}

test "case 2: a second slip is refused, even if two editors enter them at once" {
  play(() => {
    Paper { survey, dai, .. } = with_slips()
    refusal = "That reader already has a slip for this meaning. You can correct it instead."
    expect survey.editor.send(survey.gate.entering(dai, survey.answer("gât"))) fails e
      and e.message == refusal

    other_mair = survey.add_paper_reader("Mair Jones, Y Felin")
    (editors, words) = ([copy survey.editor, invited("nia", :editor).0], ["giât", "llidiart"])
    replies = tasks.map_index(2, i => {
      editors[i].post_call(survey.gate.entering(other_mair, survey.answer(words[i])))
    })

    expect replies.count(reply => reply.contains(refusal)) == 1 and survey.desk_count() == 5
    accepted = replies.find_where(reply => reply.status() == 200) else panic("none was accepted")
    expect survey.slips_for(survey.gate)
      == ["Dai Evans: clwyd", "Mair Jones, Tŷ Isaf: Iet", "Mair Jones, Y Felin: {words[accepted]}"]
  })
}

test "case 3: a corrected slip can be grouped, but not changed from an older screen" {
  play(() => {
    Paper { survey, dai, .. } = with_slips()
    (editor, nia) = (copy survey.editor, invited("nia", :editor).0)
    (was, now) =
      (survey.answer("clwyd", :llanfair, :from_70), survey.answer("Clwydd", :llanfair, :from_70))
    expect editor.send(survey.gate.correcting(dai, was, now)) == now
    editor.send(survey.gate.grouping(["clwydd"], "clwyd"))
    word = copy survey.gate.results().tally.words[0]
    expect word.text == "clwyd" and word.count == 2
    expect word.spellings.map(it => "{it.text} {it.count}") == ["Clwydd 1", "clwyd 1"]

    expect nia.send(survey.gate.withdrawing_slip(dai, was)) fails e
      and e.code == "changed_elsewhere"
    expect nia.send(survey.gate.correcting(dai, was, survey.answer("gât"))) fails e
      and e.code == "changed_elsewhere"
    expect survey.slips_for(survey.gate) == ["Dai Evans: Clwydd", "Mair Jones, Tŷ Isaf: Iet"]
    nia.send(survey.gate.withdrawing_slip(dai, now))
  })
}

test "case 4: a closed meaning takes no slips or corrections, but a slip can be withdrawn" {
  play(() => {
    Paper { survey, dai, .. } = with_slips()
    (editor, clwyd) = (copy survey.editor, survey.answer("clwyd", :llanfair, :from_70))
    beti = survey.add_paper_reader("Beti Huws")
    survey.gate.close(editor)
    closed = "The editor has closed this meaning to answers."
    expect editor.send(survey.gate.entering(beti, clwyd)) fails e and e.message == closed
    expect editor.send(survey.gate.correcting(dai, clwyd, survey.answer("gât"))) fails e
      and e.message == closed

    editor.send(survey.gate.withdrawing_slip(dai, clwyd))
    expect survey.desk_count() == 3
    editor.send(removing(editor, dai))
    expect survey.slips_for(survey.gate) == ["Mair Jones, Tŷ Isaf: Iet"]
  })
}

test "of two editors who correct a slip at once, one succeeds" {
  play(() => {
    Paper { survey, dai, .. } = with_slips()
    (editors, words) = ([copy survey.editor, invited("nia", :editor).0], ["giât", "llidiart"])
    was = survey.answer("clwyd", :llanfair, :from_70)
    replies = tasks.map_index(2, i => {
      editors[i].post_call(survey.gate.correcting(dai, was, survey.answer(words[i])))
    })

    expect replies.count(reply => reply.status() == 200) == 1
    accepted = replies.find_where(reply => reply.status() == 200) else panic("none was accepted")
    expect survey.slips_for(survey.gate)[0] == "Dai Evans: {words[accepted]}"
  })
}

test "a slip keeps its village and its reader on their lists, and its meaning in its month" {
  play(() => {
    Paper { survey, dai, .. } = with_slips()
    editor = survey.editor
    llanddewi = Seen.of(Village { id: survey.id_of(:llanddewi), name: "Llanddewi" })
    expect editor.send(Server.villages.remove(llanddewi)) fails e
      and e.message.starts_with("Readers have answered from")
    expect editor.send(removing(editor, dai)) fails e
      and e.message.starts_with("That reader has slips")

    milk = posed(editor, "milk", "2027-02")
    editor.send(milk.entering(dai, survey.answer("llaeth")))
    expect editor.send(Server.meanings.remove(milk.seen_now(editor))) fails e
      and e.message.ends_with("You can close it instead.")
    expect editor.send(milk.revising(details_of("milk", "2027-06"))) fails e
      and e.message.ends_with("its month is fixed.")
  })
}

test "setting a spelling aside covers slips, and doesn't alter them" {
  play(() => {
    survey = with_slips().survey
    survey.editor.send(survey.gate.setting_aside(["iet"]))
    expect survey.gate.results().set_aside == 2
    expect survey.slips_for(survey.gate) == ["Dai Evans: clwyd", "Mair Jones, Tŷ Isaf: Iet"]
  })
}

test "a slip gets the refusal that an online answer would" {
  play(() => {
    Paper { survey, dai, .. } = before_slips()
    (editor, cy, iet) = (survey.editor, joined("cy"), survey.answer("iet"))
    (fox, milk) = (posed(editor, "a fox", "2027-04"), posed(editor, "milk", "2027-02"))
    milk.close(editor)
    stile = Posed { ..survey.gate, details: details_of("a stile") }
    for (meaning, answer) in [
      (copy fox, copy iet),
      (copy milk, copy iet),
      (copy stile, copy iet),
      (copy survey.gate, Answer { ..iet, village_id: "cardiff" }),
      (copy survey.gate, survey.answer("i\u{2028}et")),
    ] {
      online = cy.post_call(meaning.giving(answer))
      slip = editor.post_call(meaning.entering(dai, answer))
      expect 400 <= slip.status() < 500 and slip.status() == online.status()
      expect slip.body == online.body and survey.slips_for(meaning).is_empty()
    }
  })
}

test "a slip is saved once and just as it was typed, even if the server crashes" {
  play(() => {
    Paper { survey, dai, .. } = before_slips()
    typed = survey.answer(" Gia\u{302}t  ")
    same_call = survey.editor.with_header("idempotency-key", "first-slip")
    _ = simulate(() => same_call.post_call(survey.gate.entering(dai, typed)))
    same_call.send(survey.gate.entering(dai, typed))
    expect survey.editor.send(Server.slips.pile(survey.gate.id)).slips.map(it => it.answer)
      == [typed]
  })
}

// ## Through the page

const rows = "tbody tr"

test "an editor sees a meaning's slips, and corrects and withdraws them" with test_tabs {
  play(() => {
    survey = with_slips().survey
    tab = survey.editor.open_tab("/desk/meanings")
    tab.click("Paper slips")
    expect tab.texts(css(rows))
      == ["Dai Evans clwyd Llanfair 70 and over", "Mair Jones, Tŷ Isaf Iet Llanddewi 70 and over"]

    tab.click("Actions for Dai Evans")
    tab.click("Correct")
    tab.type(css("dialog input"), "a".repeat(41))
    tab.click("Save")
    expect tab.is_visible("Enter a word of up to 40 characters.")
    tab.type(css("dialog input"), "Clw\u{202e}ydd")
    tab.click("Save")
    expect tab.texts(css(rows))[0] == "Dai Evans Clwydd Llanfair 70 and over"

    survey.gate.close(survey.editor)
    wait(5s)
    expect tab.screen().contains("This meaning is closed.")
    tab.click("Actions for Mair Jones, Tŷ Isaf")
    expect tab.texts(css("[role=menuitem]")) == ["Withdraw"]
    tab.click("Withdraw")
    tab.click("Withdraw it")
    expect survey.slips_for(survey.gate) == ["Dai Evans: Clw\u{202e}ydd"]
  })
}

test "a slip that's corrected while an editor is asked to withdraw it stays" with test_tabs {
  play(() => {
    Paper { survey, dai, .. } = with_slips()
    tab = invited("nia", :editor).0.open_tab("/desk/meanings/{survey.gate.id}/slips")
    tab.click("Actions for Dai Evans")
    tab.click("Withdraw")
    (was, now) =
      (survey.answer("clwyd", :llanfair, :from_70), survey.answer("Clwydd", :llanfair, :from_70))
    _ = survey.editor.send(survey.gate.correcting(dai, was, now))
    wait(5s)
    tab.click("Withdraw it")
    expect tab.screen().contains("That wasn't saved, because this has changed")
    expect survey.slips_for(survey.gate)[0] == "Dai Evans: Clwydd"
  })
}

const reader_field = "#slip-reader"
const word_field = "#slip-word"
const village_field = "form .background > :first-child select"
const age_field = "form .background > :last-child select"

// Types in a field that has to have the focus already, and then presses some keys.
fn key_in(tab: BrowserTab, field: Str, text: Str, keys: [Str]) {
  expect tab.is_focused(css(field))
  tab.type(css(field), text)
  for key in keys { tab.press(key) }
  wait(1s)
}

fn background_shown(tab: BrowserTab) -> (Text, Text) {
  (tab.value(css(village_field)), tab.value(css(age_field)))
}

test "a pile is entered by keyboard alone, with a reader added on the spot" with test_tabs {
  play(() => {
    survey = with_slips().survey
    milk = posed(survey.editor, "milk", "2027-02")
    tab = survey.editor.open_tab("/desk/meanings/{milk.id}/slips")
    tab.focus(css(reader_field))
    key_in(tab, reader_field, "mair isaf", ["enter"])
    key_in(tab, word_field, "Llaeth", ["enter"])
    expect tab.is_visible("Saved the slip from Mair Jones, Tŷ Isaf.")
    expect tab.value(css(word_field)) == "" and background_shown(tab) == ("", "")

    key_in(tab, reader_field, "Beti Huws", ["down", "enter"])
    key_in(tab, word_field, "llefrith", ["tab"])
    key_in(tab, village_field, "Tregaron", ["tab"])
    key_in(tab, age_field, "50 to 69", ["tab", "enter"])

    key_in(tab, reader_field, "dai", ["enter"])
    key_in(tab, word_field, "llâth ", ["enter"])
    expect tab.texts(css(rows)) == [
      "Beti Huws llefrith Tregaron 50 to 69",
      "Dai Evans llâth Llanfair 70 and over",
      "Mair Jones, Tŷ Isaf Llaeth Llanddewi 70 and over",
    ]
    expect survey.slips_for(milk)[1] == "Dai Evans: llâth "
  })
}

test "the village and age group start as on the reader's slip for the latest month" with test_tabs {
  play(() => {
    Paper { survey, mair, .. } = with_slips()
    (editor, fox) = (copy survey.editor, posed(survey.editor, "a fox", "2027-01"))
    editor.send(fox.entering(mair, survey.answer("cadno", :tregaron)))
    _ = survey.add_paper_reader("Beti Huws")
    tab = editor.open_tab("/desk/meanings/{posed(editor, "milk", "2027-02").id}/slips")
    for (typed, village_id, age_group) in [
      ("mair", survey.id_of(:llanddewi)[..], "from_70"),
      ("beti", "", ""),
      ("dai", survey.id_of(:llanfair)[..], "from_70"),
    ] {
      tab.focus(css(reader_field))
      key_in(tab, reader_field, typed, ["enter"])
      expect background_shown(tab) == (Text(village_id), Text(age_group))
    }
  })
}

test "a slip that's refused stays in the form, and a mistyped name adds nobody" with test_tabs {
  play(() => {
    survey = with_slips().survey
    tab = survey.editor.open_tab("/desk/meanings/{survey.gate.id}/slips")
    tab.focus(css(reader_field))
    key_in(tab, reader_field, "Dai Evns", ["enter"])
    expect tab.is_visible("Pick a paper reader, or add a new one.")
    expect survey.editor.send(Server.paper_readers.list()).size == 2

    key_in(tab, reader_field, "Dai Evans", ["enter"])
    key_in(tab, word_field, "a".repeat(41), ["enter"])
    expect tab.is_visible("Enter a word of up to 40 characters.")
    key_in(tab, word_field, "gât", ["enter"])
    expect tab.screen().contains("That reader already has a slip for this meaning.")
    expect tab.value(css(word_field)) == "gât" and survey.desk_count() == 4
  })
}

// ## Whose slip it is

// A survey with "milk" open beside "a gate".
data Desk { survey: Survey, milk: Posed }

fn Desk.new() -> Desk {
  survey = Survey()
  Desk { milk: posed(survey.editor, "milk", "2027-02"), survey }
}

// Lists a paper reader, with a slip for "a gate".
fn Desk.list(self, name: PaperName, village: Place, age_group: AgeGroup) {
  @survey.add_answer(name, @survey.answer("iet", village, age_group), by: :paper)
}

fn Desk.open_form(self) -> BrowserTab {
  tab = @survey.editor.open_tab("/desk/meanings/{@milk.id}/slips")
  tab.focus(css(reader_field))
  tab
}

const options = "[role=listbox] [role=option]"

test "a full name picks its own reader, ahead of a longer one, and isn't offered as new"
    with test_tabs {
  play(() => {
    desk = Desk()
    desk.list("Ann Jones ", :cellan, :from_70)
    desk.list("Ann Ellen Jones", :tregaron, :under_30)
    desk.list("Mair O’Brien", :llanddewi, :from_50)
    tab = desk.open_form()
    key_in(tab, reader_field, "Mair O'Brien", [])
    expect tab.texts(css(options)) == ["Mair O’Brien"]

    key_in(tab, reader_field, each("Ann Jones", "ann  JONES"), [])
    expect tab.texts(css(options)) == ["Ann Jones", "Ann Ellen Jones"]
    tab.press("enter")
    key_in(tab, word_field, "llaeth", ["enter"])
    expect tab.texts(css(rows)) == ["Ann Jones llaeth Cellan 70 and over"]

    key_in(tab, reader_field, "mair o'brien", ["tab"])
    key_in(tab, word_field, "llaeth", ["enter"])
    expect tab.is_visible("Saved the slip from Mair O’Brien.")
  })
}

test "part of a name picks the first reader who has it, and can be added as new" with test_tabs {
  play(() => {
    desk = Desk()
    desk.list("Siân Evans", :cellan, :from_70)
    (tab, typed) = (desk.open_form(), each("Ian Evans", "Sian Evans"))
    key_in(tab, reader_field, typed, [])
    expect tab.texts(css(options)) == ["Siân Evans", "Add “{typed}” as a new paper reader"]
    tab.press("enter")
    expect tab.value(css(reader_field)) == "Siân Evans"
  })
}

// Writes a name in one of the ways that make no difference to whose it is.
fn respelled(name: Str, edit dice: random.Rng) -> Text {
  edges = ["", "", " ", "\u{a0}", "\u{200b}"]
  var written = Text(edges[dice.below(5)])
  for character in name.chars {
    plain = "{character}"
    ways: List<Text> = match character {
      ' ' => [" ", "  ", "\u{a0}"]
      '\'' => ["'", "’", "ʼ", "`"]
      'â' => ["â", "Â", "a\u{302}"]
      else => [plain, plain, plain, unicode.upper(plain), unicode.lower(plain), "{plain}\u{ad}"]
    }

    written.add(ways[dice.below(ways.size)])
  }

  written + edges[dice.below(5)]
}

test "a slip is saved under the reader whose full name was typed, however it's written" (seed: Seed)
    with test_tabs {
  set_time_limit(120s)
  play(() => {
    // Each of these would match a search for another.
    names = [
      "Ann Jones", "Ann Ellen Jones", "Jones Ann", "Sian O'Neil", "Siân O'Neil", "Ian O'Neil",
    ]
    var dice = random.new(seed)
    (desk, listed) = (Desk(), names.map(name => respelled(name, edit dice)))
    for name in listed { desk.list(name, :tregaron, :from_70) }

    tab = desk.open_form()
    for i, name in names {
      key_in(tab, reader_field, respelled(name, edit dice), [])
      expect not tab.texts(css(options)).any(option => option.starts_with("Add “"))
      tab.press(["enter", "tab"][dice.below(2)])
      key_in(tab, word_field, "gair{i}", ["enter"])
      expect desk.survey.slips_for(desk.milk).has("{listed[i]}: gair{i}")
    }
  })
}

// ## The village and age group that the editor chose

// Dai's last slip is from Cellan and Mair's from Llanddewi, both 70 and over. Beti has none.
fn desk_of_three() -> Desk {
  desk = Desk()
  desk.list("Dai Evans", :cellan, :from_70)
  desk.list("Mair", :llanddewi, :from_70)
  _ = desk.survey.add_paper_reader("Beti")
  desk
}

fn name_reader(tab: BrowserTab, typed: Str, key: Str = "enter") {
  tab.focus(css(reader_field))
  key_in(tab, reader_field, typed, [key])
}

test "the village and age group that were chosen stay when the reader is picked" with test_tabs {
  play(() => {
    (desk, is_named_first, chooses_age) = (desk_of_three(), each(true, false), each(true, false))
    tab = desk.open_form()
    if is_named_first { name_reader(tab, "dai evans", key: "tab") }
    tab.type(css(word_field), "llaeth")
    tab.type(css(village_field), "Tregaron")
    if chooses_age { tab.type(css(age_field), "50 to 69") }

    tab.focus(css(reader_field))
    tab.press("down")
    tab.click(css(options, text: "Dai Evans"))
    tab.click("Save the slip")
    expect tab.texts(css(rows))
      == ["Dai Evans llaeth Tregaron {if chooses_age { "50 to 69" } else { "70 and over" }}"]

    // The next slip starts afresh.
    expect background_shown(tab) == ("", "")
    name_reader(tab, "Mair")
    expect background_shown(tab) == (desk.survey.id_of(:llanddewi), "from_70")
    name_reader(tab, "Beti")
    expect background_shown(tab) == ("", "")
  })
}

type FormStep = picking | typing_name | choosing_village | choosing_age | saving

test "in whatever order a slip is filled in, what was chosen stays and the rest follows its reader" (
  seed: Seed,
) with test_tabs {
  set_time_limit(120s)
  play(() => {
    desk = desk_of_three()
    desk.list("Wil", :tregaron, :under_30)
    survey = desk.survey

    // A name, and the village and age group that it brings. Nobody is called Zac.
    var people: List<(Text, Text, Text)> = [
      ("Dai Evans", survey.id_of(:cellan), "from_70"),
      ("Mair", survey.id_of(:llanddewi), "from_70"),
      ("Wil", survey.id_of(:tregaron), "under_30"),
      ("Beti", "", ""),
      ("Zac", "", ""),
    ]
    nobody: (Text, Text, Text) = ("", "", "")
    var dice = random.new(seed), person = nobody, saved = List<(Text, Text, Text)>()
    var village: Text? = none, age_group: Text? = none
    tab = desk.open_form()
    for _ in 0..25 {
      match FormStep.all[dice.below(5)] {
        :picking => {
          person = people[dice.below(4)]
          name_reader(tab, person.0[..3])
        }
        :typing_name => {
          person = people[dice.below(5)]
          name_reader(tab, person.0, key: "tab")
        }
        :choosing_village => {
          // A browser says nothing if the option that's showing is chosen again.
          place = Place.all[dice.below(4)]
          if survey.id_of(place) == background_shown(tab).0 { continue }
          tab.type(css(village_field), place.title)
          village = survey.id_of(place)
        }
        :choosing_age => {
          place = dice.below(4)
          if AgeGroup.all[place].name == background_shown(tab).1 { continue }
          tab.type(css(age_field), ["Under 30", "30 to 49", "50 to 69", "70 and over"][place])
          age_group = Text(AgeGroup.all[place].name)
        }
        :saving => {
          slip = (person.0, village else person.1, age_group else person.2)
          tab.focus(css(word_field))
          key_in(tab, word_field, "llaeth", ["enter"])

          // A slip that's refused keeps what was chosen.
          is_whole = slip.0 != "" and slip.0 != "Zac" and slip.1 != "" and slip.2 != ""
          if is_whole and not saved.any(it => it.0 == slip.0) {
            if slip.0 == "Beti" { people[3] = slip }  // It's her only slip, so it's her latest.
            saved.push(slip)
            (person, village, age_group) = (nobody, none, none)
          }
        }
      }

      expect background_shown(tab) == (village else person.1, age_group else person.2)
    }

    slips = desk.survey.editor.send(Server.slips.pile(desk.milk.id)).slips
    expect slips.map(it => (Text(it.name), it.answer.village_id, Text(it.answer.age_group.name)))
      == saved.sorted()
  })
}
