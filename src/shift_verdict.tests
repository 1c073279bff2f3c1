// What a meaning's page and its card say about whether the line has moved.
import calls { Edit }
import test_tabs { BrowserTab, css, open_tab }
import server/scenarios { becomes_true }
import ../share/ages { AgeGroup }
import ./helpers/accounts { signed_in }
import ./helpers/meaning_calls { Posed, details_of, posed }
import ./helpers/survey { Channel, Place, Survey }
import ./main { play }
import ./meanings { Details }
import ./villages

with scenarios

// Two older readers and a younger one in each village give the words that are listed for it, from
// Tregaron down. A "-" is no answer. The younger readers are "younger0" and so on.
fn two_generations(
  older: Str,
  younger: Str,
  younger_group: AgeGroup = :under_30,
  older_by: Channel = :online,
) -> Survey {
  survey = Survey()
  for i, word in older.words().list() {
    if word == "-" { continue }
    answer = survey.answer(word, Place.all[i], :from_70)
    for name in ["older{i}a", "older{i}b"] { survey.add_answer(name, answer, older_by) }
  }

  for i, word in younger.words().list() {
    if word == "-" { continue }
    survey.add_answer("younger{i}", survey.answer(word, Place.all[i], younger_group), by: :online)
  }

  survey
}

// A visitor's two tabs, which stay open.
type Visitor { page: BrowserTab, archive: BrowserTab }

fn Visitor.new(survey: Survey, language: Str = "en") -> Visitor {
  Visitor {
    page: open_tab("/meanings/{survey.gate.id}?lang={language}"),
    archive: open_tab("/meanings?lang={language}"),
  }
}

// The answer just under the page's heading, and then the one on each of the archive's cards.
fn Visitor.answers(self) -> List<Text> {
  @page.texts(css("h2 + .shift")) + @archive.texts(css("article .shift"))
}

fn Visitor.expect_told(self, answer: Str) {
  _ = becomes_true(15s, () => @answers() == [answer, answer])
  expect @answers() == [answer, answer]
}

const too_early = "It’s too early to say whether the line has moved."

const two_down = "The line has moved 2 villages down the valley. It’s just below Tregaron for "
  + "older readers, and just below Llanfair for younger ones."

fn moved_two_down(older_by: Channel = :online) -> Survey {
  two_generations("iet clwyd clwyd clwyd", "iet iet iet clwyd", older_by: older_by)
}

test "the line has moved down, whether the older readers are online or on paper" with test_tabs {
  play(() => {
    visitor = Visitor(moved_two_down(older_by: each(:online, :paper)))
    visitor.expect_told(two_down)
    visitor.page.visit("/")
    visitor.expect_told(two_down)
  })
}

test "the line has moved one village up" with test_tabs {
  play(() => {
    Visitor(two_generations("iet iet clwyd clwyd", "iet clwyd clwyd clwyd")).expect_told(
      "The line has moved 1 village up the valley. It’s just below Llanddewi for older readers, "
        + "and just below Tregaron for younger ones."
    )
  })
}

test "the line hasn't moved, until a reader changes their word" with test_tabs {
  play(() => {
    survey = two_generations("iet clwyd clwyd clwyd", "iet clwyd clwyd clwyd")
    visitor = Visitor(survey)
    visitor.expect_told(
      "The line hasn’t moved. It’s just below Tregaron for older and younger readers."
    )
    (clwyd, iet) =
      (survey.answer("clwyd", :llanddewi, :under_30), survey.answer("iet", :llanddewi, :under_30))
    _ = signed_in("younger1").send(survey.gate.changing(clwyd, iet))
    visitor.expect_told(
      "The line has moved 1 village down the valley. It’s just below Tregaron for older readers, "
        + "and just below Llanddewi for younger ones."
    )
  })
}

test "there's no distance if one word holds throughout" with test_tabs {
  play(() => {
    Visitor(two_generations("iet clwyd clwyd clwyd", "clwyd clwyd clwyd clwyd")).expect_told(
      "For older readers, iet gives way to clwyd just below Tregaron. "
        + "For younger readers, clwyd holds throughout."
    )
  })
}

test "there's no distance if the generations have the words the other way round" with test_tabs {
  play(() => {
    Visitor(two_generations("iet clwyd clwyd clwyd", "clwyd iet iet iet")).expect_told(
      "For older readers, iet gives way to clwyd just below Tregaron. "
        + "For younger readers, clwyd gives way to iet just below Tregaron."
    )
  })
}

test "it's too early to say, until the editor moves the divide" with test_tabs {
  play(() => {
    survey = two_generations("iet clwyd clwyd clwyd", "iet iet iet clwyd", younger_group: :from_50)
    visitor = Visitor(survey)
    visitor.expect_told(too_early)
    _ = survey.editor.send(survey.gate.revising(Details { ..survey.gate.details, divide: :at_70 }))
    visitor.expect_told(two_down)
  })
}

test "a meaning with one word, or none, gets no answer" with test_tabs {
  play(() => {
    survey = moved_two_down()
    (milk, visitor) = (posed(survey.editor, "milk", "2027-02"), Visitor(survey))
    visitor.expect_told(two_down)
    survey.editor.send(survey.gate.setting_aside(["iet"]))
    expect becomes_true(15s, () => visitor.answers().is_empty())
    expect visitor.page.screen().contains("Everyone so far says clwyd")
    expect visitor.archive.count(css("article")) == 2

    visitor.page.visit("/meanings/{milk.id}")
    expect visitor.page.screen().contains("No words yet.") and visitor.answers().is_empty()
  })
}

test "the answer keeps up with slips, grouping and the villages" with test_tabs {
  play(() => {
    survey = two_generations("iet clwyd clwyd clwyd", "iet - iet clwyd")
    (editor, ids, visitor) = (copy survey.editor, copy survey.village_ids, Visitor(survey))
    visitor.expect_told(two_down)

    // Two slips outvote the younger reader from Llanfair, but only once they count as clwyd.
    for name in ["Mair", "Dai"] {
      survey.add_answer(name, survey.answer("clwydd", :llanfair, :under_30), by: :paper)
    }

    visitor.expect_told(two_down)
    editor.send(survey.gate.grouping(["clwydd"], "clwyd"))
    visitor.expect_told(
      "It isn’t clear whether the line has moved. It’s just below Tregaron for older readers, "
        + "and just below Tregaron or Llanddewi for younger ones."
    )

    survey.add_answer("Beti", survey.answer("iet", :llanddewi, :under_30), by: :paper)
    visitor.expect_told(
      "The line has moved 1 village down the valley. It’s just below Tregaron for older readers, "
        + "and just below Llanddewi for younger ones."
    )

    // The valley is turned end to end.
    for place in 1..4 {
      editor.send(Server.villages.move(ids[place], ids[place - 1]))
    }

    _ = editor.send(
      Server.villages.rename(survey.id_of(:llanfair), Edit.of("Llanfair", "Llanfair Clydogau"))
    )
    visitor.expect_told(
      "The line has moved 1 village up the valley. It’s just below Llanddewi for older readers, "
        + "and just below Llanfair Clydogau for younger ones."
    )
  })
}

test "each card has its own meaning's answer, by its own divide" with test_tabs {
  play(() => {
    survey = moved_two_down()
    details = Details { ..details_of("milk", "2027-02"), divide: :at_30 }
    milk = Posed { id: survey.editor.send(Server.meanings.pose(details)), details }
    for (name, answer) in [
      ("older0a", survey.answer("llefrith", :tregaron, :from_30)),
      ("older3a", survey.answer("llefrith", :cellan, :from_30)),
      ("younger0", survey.answer("llaeth", :tregaron, :under_30)),
      ("younger3", survey.answer("llaeth", :cellan, :under_30)),
    ] {
      signed_in(name).send(milk.giving(answer))
    }

    of_milk =
      "For older readers, llefrith holds throughout. For younger readers, llaeth holds throughout."
    visitor = Visitor(survey)
    visitor.page.visit("/meanings/{milk.id}")
    expect visitor.answers() == [of_milk, two_down, of_milk]
  })
}

test "it's too early to say if a generation only gave a third word" with test_tabs {
  play(() => {
    Visitor(two_generations("iet clwyd clwyd clwyd", "giât - - -")).expect_told(too_early)
  })
}

test "tied positions are all named, and give a range if they all lie one way" with test_tabs {
  play(() => {
    Visitor(two_generations("iet - clwyd clwyd", "iet iet iet clwyd")).expect_told(
      "The line has moved 1 to 2 villages down the valley. It’s just below Tregaron or Llanddewi "
        + "for older readers, and just below Llanfair for younger ones."
    )
  })
}

test "the same tied positions for both generations don't show that it hasn't moved" with test_tabs {
  play(() => {
    places = "just below Tregaron, Llanddewi or Llanfair"
    Visitor(two_generations("iet - - clwyd", "iet - - clwyd")).expect_told(
      "It isn’t clear whether the line has moved. It’s {places} for older readers, and {places} "
        + "for younger ones."
    )
  })
}

test "a tie with one word throughout, or with the other way round, gives no distance"
    with test_tabs {
  play(() => {
    Visitor(two_generations("iet iet - -", "iet clwyd clwyd iet")).expect_told(
      "For older readers, iet gives way to clwyd just below Llanddewi or Llanfair, or iet holds "
        + "throughout. For younger readers, iet gives way to clwyd just below Tregaron, or clwyd "
        + "gives way to iet just below Llanfair."
    )
  })
}

test "each kind of answer is in Welsh too" with test_tabs {
  play(() => {
    (older, younger, answer) = each(
      (
        "iet clwyd clwyd clwyd",
        "iet iet iet clwyd",
        "Mae’r ffin wedi symud 2 bentref i lawr y dyffryn. Mae hi ychydig islaw Tregaron i "
          + "ddarllenwyr hŷn, ac ychydig islaw Llanfair i rai iau.",
      ),
      (
        "iet iet iet clwyd",
        "iet - clwyd clwyd",
        "Mae’r ffin wedi symud 1 i 2 bentref i fyny’r dyffryn. Mae hi ychydig islaw Llanfair i "
          + "ddarllenwyr hŷn, ac ychydig islaw Tregaron neu islaw Llanddewi i rai iau.",
      ),
      (
        "iet clwyd - -",
        "iet clwyd - -",
        "Dydy’r ffin ddim wedi symud. Mae hi ychydig islaw Tregaron i ddarllenwyr hŷn " + "ac iau.",
      ),
      (
        "iet clwyd - -",
        "iet - clwyd -",
        "Dydy hi ddim yn glir a yw’r ffin wedi symud. Mae hi ychydig islaw Tregaron i ddarllenwyr "
          + "hŷn, ac ychydig islaw Tregaron neu islaw Llanddewi i rai iau.",
      ),
      (
        "iet clwyd - -",
        "clwyd - clwyd -",
        "I ddarllenwyr hŷn, mae iet yn ildio i’r gair clwyd ychydig islaw Tregaron. I ddarllenwyr "
          + "iau, mae clwyd yn ildio i’r gair iet ychydig islaw Llanfair, neu mae clwyd yn dal ei "
          + "dir drwy’r dyffryn.",
      ),
      ("iet clwyd - -", "- - - -", Text("Mae’n rhy gynnar i ddweud a yw’r ffin wedi symud.")),
    )
    visitor = Visitor(two_generations(older, younger))
    visitor.page.click("Cymraeg")
    visitor.archive.click("Cymraeg")
    visitor.expect_told(answer)
  })
}

test "the answer fits a small phone, with the longest word and village" with test_tabs {
  play(() => {
    (word, name) = ("w".repeat(40), "W".repeat(60))
    survey = two_generations("{word} clwyd clwyd clwyd", "clwyd clwyd clwyd clwyd")
    renaming = Server.villages.rename(survey.id_of(:tregaron), Edit.of("Tregaron", name))
    _ = survey.editor.send(renaming)
    visitor = Visitor(survey, language: each("en", "cy"))
    for tab in [copy visitor.page, copy visitor.archive] {
      tab.resize(320, 640)
      expect tab.has_text(css(".shift"), word) and tab.has_text(css(".shift"), name)
      expect not tab.overflows_horizontally(css(".shift"))
      expect not tab.overflows_horizontally(css("html"))
    }
  })
}
