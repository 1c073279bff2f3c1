// These read the results back from the page, and compare them with figures worked out by hand.
// The bars' sizes are in charts.tests, and whether the line has moved is in shift_verdict.tests.
import calls { Edit }
import test_tabs { css, open_blank_tab, open_tab }
import server/scenarios { becomes_true }
import ../share/ages { AgeGroup }
import ./helpers/accounts { joined, signed_in }
import ./helpers/meaning_calls { posed }
import ./helpers/survey { Place, Survey, answered_survey, shifting_valley }
import ./main { play, skip_days }
import ./meanings { Details }

with scenarios

test "each chart has its own bars and its own boundary" with test_tabs {
  play(() => {
    (_, tab) = (shifting_valley(), open_tab("/"))
    line = "↑ llidiart · iet ↓"
    expect tab.texts(css("#everyone .chart li"))
      == ["Tregaron 2 {line}", "Llanddewi 2 1 1", "Llanfair 1 1", "Cellan 2"]
    expect tab.texts(css("#older .chart li"))
      == ["Tregaron 1", "Llanddewi 1 1", "Llanfair 1 {line}", "Cellan 1"]
    expect tab.texts(css("#younger .chart li"))
      == ["Tregaron 1 {line}", "Llanddewi 2", "Llanfair 1", "Cellan 1"]
    expect tab.texts(css(".verdict")) == [
      "llidiart gives way to iet between Tregaron and Llanddewi.",
      "llidiart gives way to iet between Llanfair and Cellan.",
      "llidiart gives way to iet between Tregaron and Llanddewi.",
    ]
    expect tab.texts(css(".fit")) == ["2 of 9", "0 of 4", "0 of 5"].map(
      figures => "On the wrong side: {figures} who gave one of these two words."
    )
    expect tab.texts(css("#older .side-second .village")) == ["Tregaron", "Llanddewi", "Llanfair"]
    expect tab.texts(css("tbody tr"))
      == ["iet 5 50% iet (5)", "llidiart 4 40% llidiart (3), Llidiart (1)", "clwyd 1 10% clwyd (1)"]
    expect tab.count(css(".tied")) == 0 and tab.count(css("#everyone .alert")) == 0
  })
}

test "the generations divide where the editor says" with test_tabs {
  play(() => {
    survey = shifting_valley()
    _ = survey.editor.send(survey.gate.revising(Details { ..survey.gate.details, divide: :at_70 }))
    tab = open_tab("/")
    expect tab.texts(css("h3")) == ["Older readers, 70 and over", "Younger readers, under 70"]
    expect tab.texts(css("#older .chart li"))
      == ["Tregaron 1", "Llanddewi 1", "Llanfair 1 ↑ llidiart · iet ↓", "Cellan no answers"]
    expect tab.texts(css("#older .verdict li")) == [
      "llidiart gives way to iet between Llanfair and Cellan.",
      "llidiart holds throughout the valley, with no boundary.",
    ]
  })
}

test "a village's answers go with it when it's moved and renamed" with test_tabs {
  play(() => {
    survey = shifting_valley()
    (editor, tregaron) = (survey.editor, survey.id_of(:tregaron))
    editor.send(Server.villages.move(tregaron, none))
    _ = editor.send(Server.villages.rename(tregaron, Edit.of("Tregaron", "Caron")))
    expect open_tab("/").texts(css("#everyone .chart li"))
      == ["Llanddewi 2 1 1", "Llanfair 1 1", "Cellan 2 ↑ iet · llidiart ↓", "Caron 2"]
  })
}

test "equally good positions are all drawn, and a tie between words is owned up to" with test_tabs {
  play(() => {
    _ = answered_survey([
      (1, "iet", :tregaron, :from_70), (1, "llidiart", :llanddewi, :under_30),
      (1, "clwyd", :cellan, :from_70),
    ])
    tab = open_tab("/")
    line = "↑ iet · clwyd ↓"
    expect tab.texts(css("#everyone .chart li"))
      == ["Tregaron 1 {line}", "Llanddewi 1 {line}", "Llanfair no answers {line}", "Cellan 1"]
    expect tab.texts(css("#everyone .verdict p, #everyone .verdict li")) == [
      "3 positions fit equally well:",
      "iet gives way to clwyd between Tregaron and Llanddewi.",
      "iet gives way to clwyd between Llanddewi and Llanfair.",
      "iet gives way to clwyd between Llanfair and Cellan.",
    ]
    expect tab.count(css("#everyone .tied")) == 3
    expect tab.texts(css("#everyone .side-unsettled .village")) == ["Llanddewi", "Llanfair"]
    expect tab.has_text(
      css("#everyone .alert"),
      "“clwyd”, “iet”, and “llidiart” have as many answers",
    )
    expect tab.texts(css("#younger .verdict"))
      == ["Nobody in this group has given either word yet."]
  })
}

test "a tie for second place goes from A to Z, which the page says and its card doesn't"
    with test_tabs {
  play(() => {
    _ = answered_survey([
      (2, "clwyd", :tregaron, :from_70), (1, "lôn", :llanddewi, :from_70),
      (1, "llidiart", :llanfair, :from_70),
    ])
    verdict: List<Text> = [
      "2 positions fit equally well:",
      "clwyd gives way to llidiart between Tregaron and Llanddewi.",
      "clwyd gives way to llidiart between Llanddewi and Llanfair.",
    ]
    tab = open_tab("/")
    expect tab.texts(css("#everyone .verdict p, #everyone .verdict li")) == verdict
    expect tab.has_text(css("#everyone .fit"), "On the wrong side: 0 of 3 ")
    expect tab.has_text(
      css("#everyone .alert"),
      "“llidiart” and “lôn” have as many answers as each other",
    )

    tab.visit("/meanings")
    expect tab.texts(css("article small")) == ["March 2027 · 4 answers"]
    expect tab.texts(css(".verdict p, .verdict li")) == verdict
    expect not tab.screen().contains("lôn")
  })
}

test "a gap that fits either way round is listed once for each way" with test_tabs {
  play(() => {
    _ = answered_survey([(1, "iet", :tregaron, :from_70), (1, "clwyd", :tregaron, :from_70)])
    tab = open_tab("/")
    positions = tab.texts(css("#everyone .verdict li"))
    expect tab.texts(css("#everyone .verdict p")) == ["8 positions fit equally well:"]
    expect positions.size == 8 and Set.of(positions).size == 8
    expect tab.texts(css("#everyone .chart li:first-child .line span"))
      == ["↑ clwyd · iet ↓", "↑ iet · clwyd ↓"]
  })
}

test "a generation that hasn't answered isn't said to use a word" with test_tabs {
  play(() => {
    _ = answered_survey([(1, "iet", :tregaron, :under_30)])
    expect open_tab("/").texts(css("#older .verdict")) == ["No answers have been counted yet."]
  })
}

test "each reason for having no boundary is true of the readers that it's about" with test_tabs {
  play(() => {
    older: List<Str> = each([], ["iet"], ["twpsyn"], ["iet", "iet", "clwyd", "clwyd"])
    younger: List<Str> = each([], ["iet"], ["porth"])
    survey = answered_survey(
      older.map(word => (1, word, Place.tregaron, AgeGroup.from_70))
        + younger.map(word => (1, word, Place.llanddewi, AgeGroup.under_30))
    )
    survey.editor.send(survey.gate.setting_aside(["twpsyn"]))

    for (address, card, given) in [
      ("/", css("#everyone .verdict"), older + younger),
      ("/", css("#older .verdict"), older),
      ("/", css("#younger .verdict"), younger),
      ("/meanings", css(".verdict"), older + younger),
    ] {
      counted = given.filter(word => word != "twpsyn")
      for verdict in open_tab(address).texts(card) {
        expect (verdict == "No answers have been counted yet.") == counted.is_empty()
        if verdict.starts_with("Everyone") {
          expect counted.all(word => verdict.starts_with("Everyone so far says {word},"))
        }

        if verdict.starts_with("Nobody") { expect counted == ["porth"] and older.size == 4 }
      }
    }
  })
}

test "one reader's spelling can't turn the others backward" with test_tabs {
  play(() => {
    _ = answered_survey([(1, "I\u{202e}et", :tregaron, :from_70), (1, "iet", :tregaron, :from_70)])
    expect open_tab("/").texts(css("tbody tr")) == ["iet 2 100% Iet (1), iet (1)"]
  })
}

test "nothing that steers the direction of text reaches another person's screen" with test_tabs {
  play(() => {
    steering = "\u{61c}\u{200e}\u{200f}\u{202a}\u{202b}\u{202c}\u{202d}\u{202e}"
      + "\u{2066}\u{2067}\u{2068}\u{2069}"
    (iet, clwyd) = ("i{steering}et", "{steering}clwyd")
    survey =
      answered_survey([(1, iet[..], :tregaron, :from_70), (1, clwyd[..], :llanddewi, :under_30)])
    for address in ["/", "/meanings", "/desk/meanings/{survey.gate.id}"] {
      shown = survey.editor.open_tab(address).texts(css("main")).join("")
      for character in steering.chars { expect not shown.contains("{character}") }
      expect shown.contains("iet") and shown.contains("clwyd")
    }
  })
}

test "an open page follows the survey from nothing to its first answer" with test_tabs {
  play(() => {
    tab = open_tab("/")
    expect tab.screen().contains("The first meaning is on its way.")
    survey = Survey()
    expect becomes_true(15s, () => tab.screen().contains("No words yet."))
    joined("ann").send(survey.gate.giving(survey.answer("Iet")))
    expect becomes_true(15s, () => tab.screen().contains("Everyone so far says iet, so there’s no"))
  })
}

test "next month's meaning takes the front page when its month begins" with test_tabs {
  play(() => {
    fox = posed(Survey().editor, "a fox", "2027-04")
    tab = open_tab("/meanings/{fox.id}")
    expect tab.is_visible("There’s no such meaning. It may have been removed.")
    tab.visit("/")
    expect tab.is_visible("What’s your word for a gate?")
    tab.close()
    skip_days(31)
    expect open_tab("/").is_visible("What’s your word for a fox?")
  })
}

test "the archive sums up each meaning, and puts its boundaries along the valley" with test_tabs {
  play(() => {
    survey = answered_survey([
      (1, "iet", :llanddewi, :from_70), (1, "iet", :llanddewi, :under_30),
      (1, "clwyd", :llanfair, :under_30),
    ])
    (milk, _) = (posed(survey.editor, "milk", "2027-02"), posed(survey.editor, "a fox", "2027-04"))
    ann = joined("ann")
    ann.send(milk.giving(survey.answer("llefrith", :llanddewi)))
    signed_in("reader0").send(milk.giving(survey.answer("llaeth", :cellan)))

    tab = ann.open_tab("/meanings")
    expect tab.texts(css("article .row")) == ["a gate Open", "milk You’ve answered Open"]
    expect tab.texts(css("article small"))
      == ["March 2027 · 3 answers", "February 2027 · 2 answers"]
    expect tab.texts(css(".verdict p"))
      == ["iet gives way to clwyd between Llanddewi and Llanfair.", "2 positions fit equally well:"]
    expect tab.texts(css(".course li"))
      == ["Tregaron", "Llanddewi a gate milk (tied)", "Llanfair milk (tied)", "Cellan"]
  })
}

test "the results can be read in Welsh" with test_tabs {
  play(() => {
    _ = answered_survey([(1, "iet", :llanddewi, :from_70), (1, "clwyd", :llanfair, :under_30)])
    tab = open_tab("/")
    tab.click("Cymraeg")
    expect tab.has_text(css(".month"), "Mawrth 2027")
    expect tab.texts(css("#everyone .verdict"))
      == ["Mae iet yn ildio i’r gair clwyd ar ôl Llanddewi, cyn cyrraedd Llanfair."]
    tab.visit("/meanings/missing")
    expect tab.is_visible("Does dim ystyr o’r fath. Efallai ei fod wedi’i ddileu.")
    tab.click("Mynd at air y mis")
    tab.click("English")
    expect tab.is_visible("Along the valley")
  })
}

test "the notice of a tie has no English in it on the Welsh page" with test_tabs {
  play(() => {
    _ = answered_survey([
      (1, "clwyd", :tregaron, :from_70), (1, "gât", :llanddewi, :from_70),
      (1, "iet", :llanfair, :from_70),
    ])
    (tab, notice) = (open_blank_tab(), css("#everyone .alert"))
    (language, last_joint) = each(("en-US", ", and"), ("en-GB", " and"), ("cy-GB", ", and"))
    tab.set_language(language)
    tab.visit("/?lang=en")

    // Measuring moves this test to Chromium, which has no Welsh of its own.
    expect not tab.overflows_horizontally(notice)
    expect tab.has_text(
      notice,
      "“clwyd”, “gât”{last_joint} “iet” have as many answers as each other",
    )
    tab.visit("/?lang=cy")
    expect tab.texts(notice) == [
      "Mae’r geiriau “clwyd”, “gât”, “iet” yn gyfartal, felly dewiswyd y ddau i’w cymharu o A i Z.",
    ]
  })
}
