// These read the results back from the page. Every figure was worked out by hand.
import calls { Edit, Seen }
import random
import test_tabs { BrowserTab, css, open_blank_tab, open_tab }
import server/scenarios { becomes_true, wait }
import ../share/ages { AgeGroup }
import ./helpers/accounts { joined, signed_in }
import ./helpers/meaning_calls { Posed, details_of, posed }
import ./helpers/survey { Channel, Given, Place, Survey, add_villages, answered_survey }
import ./main { Seed, play, skip_days }
import ./meanings { Details }
import ./tally { Chart }
import ./villages { VillageName }

with scenarios

// The commoner word is at the foot of the valley, and has moved up it among the young.
fn shifting_valley() -> Survey {
  answered_survey([
    (1, "llidiart", :tregaron, :from_70), (1, "Llidiart", :tregaron, :under_30),
    (1, "llidiart", :llanddewi, :from_50), (1, "clwyd", :llanddewi, :from_70),
    (1, "iet", :llanddewi, :from_30), (1, "iet", :llanddewi, :under_30),
    (1, "llidiart", :llanfair, :from_70), (1, "iet", :llanfair, :from_30),
    (1, "iet", :cellan, :from_50), (1, "iet", :cellan, :under_30),
  ])
}

test "each chart has its own bars and its own boundary" with test_tabs {
  play(() => {
    (_, tab) = (shifting_valley(), open_tab("/"))
    line = "↑ llidiart · iet ↓"
    expect tab.texts(css("#everyone .chart li"))
      == ["Tregaron 2 {line}", "Llanddewi 2 1 1", "Llanfair 1 1", "Cellan 2"]
    expect tab.texts(css("#older .chart li"))
      == ["Tregaron 1", "Llanddewi 1 1", "Llanfair 1 {line}", "Cellan 1"]
    expect tab.texts(css("#younger .chart li"))
      == ["Tregaron 1 {line}", "Llanddewi 2", "Llanfair 1", "Cellan 1"]
    expect tab.texts(css(".verdict")) == [
      "llidiart gives way to iet between Tregaron and Llanddewi.",
      "llidiart gives way to iet between Llanfair and Cellan.",
      "llidiart gives way to iet between Tregaron and Llanddewi.",
    ]
    expect tab.texts(css(".fit")) == ["2 of 9", "0 of 4", "0 of 5"].map(
      figures => "On the wrong side: {figures} who gave one of these two words."
    )
    expect tab.texts(css("#older .side-second .village")) == ["Tregaron", "Llanddewi", "Llanfair"]
    expect tab.texts(css("tbody tr"))
      == ["iet 5 50% iet (5)", "llidiart 4 40% llidiart (3), Llidiart (1)", "clwyd 1 10% clwyd (1)"]
    expect tab.count(css(".tied")) == 0 and tab.count(css("#everyone .alert")) == 0
  })
}

test "a segment has its word's color, and is as long as its count or its share" with test_tabs {
  play(() => {
    (_, tab) = (shifting_valley(), open_tab("/"))
    expect tab.texts(css(".legend .rank-1 + .word")) == ["llidiart"]
    in_llanfair = css("#everyone .chart li:nth-child(3) .rank-1")
    expect tab.attribute(in_llanfair, "aria-label") == "llidiart: 1"
    expect tab.attribute(in_llanfair, "style") == "width: 25%;"
    tab.click(css(".segmented button", text: "Shares"))
    expect tab.attribute(in_llanfair, "style") == "width: 50%;"
  })
}

test "the words after the fifth share a segment, which counts toward the bar" with test_tabs {
  play(() => {
    words = ["clwyd", "gât", "giât", "iet", "iet", "llidiart", "porth", "yet"]
    _ = answered_survey(words.map(word => (1, word, Place.tregaron, AgeGroup.from_70)))
    (tab, others) = (open_tab("/"), css("#everyone .segment:last-child"))
    expect tab.texts(css(".legend li"))
      == ["iet", "clwyd", "gât", "giât", "llidiart", "other words"]
    expect tab.attribute(others, "aria-label") == "other words: 2"
    expect tab.attribute(others, "style") == "width: 25%;"
  })
}

test "the keyboard can bring up a bar's counts, which a thin segment has no room for"
    with test_tabs {
  play(() => {
    (_, tab) = (shifting_valley(), open_tab("/"))
    tab.press_in(css(".segmented button", text: "Shares"), "tab")
    tab.press("tab")
    wait(1s)
    expect tab.texts(css("[role=tooltip]")) == ["iet: 2, llidiart: 1, clwyd: 1"]
  })
}

test "whatever has a tooltip can take the keyboard's focus" with test_tabs {
  play(() => {
    (_, tab) = (shifting_valley(), open_tab("/"))
    expect tab.count(css("[data-tip]")) > 0
    expect tab.count(css("[data-tip]:not(a, button, [tabindex='0'])")) == 0
  })
}

test "the generations divide where the editor says" with test_tabs {
  play(() => {
    survey = shifting_valley()
    _ = survey.editor.send(survey.gate.revising(Details { ..survey.gate.details, divide: :at_70 }))
    tab = open_tab("/")
    expect tab.texts(css("h3")) == ["Older readers, 70 and over", "Younger readers, under 70"]
    expect tab.texts(css("#older .chart li"))
      == ["Tregaron 1", "Llanddewi 1", "Llanfair 1 ↑ llidiart · iet ↓", "Cellan no answers"]
    expect tab.texts(css("#older .verdict li")) == [
      "llidiart gives way to iet between Llanfair and Cellan.",
      "llidiart holds throughout the valley, with no boundary.",
    ]
  })
}

test "a village's answers go with it when it's moved and renamed" with test_tabs {
  play(() => {
    survey = shifting_valley()
    (editor, tregaron) = (survey.editor, survey.id_of(:tregaron))
    editor.send(Server.villages.move(tregaron, none))
    _ = editor.send(Server.villages.rename(tregaron, Edit.of("Tregaron", "Caron")))
    expect open_tab("/").texts(css("#everyone .chart li"))
      == ["Llanddewi 2 1 1", "Llanfair 1 1", "Cellan 2 ↑ iet · llidiart ↓", "Caron 2"]
  })
}

test "equally good positions are all drawn, and a tie between words is owned up to" with test_tabs {
  play(() => {
    _ = answered_survey([
      (1, "iet", :tregaron, :from_70), (1, "llidiart", :llanddewi, :under_30),
      (1, "clwyd", :cellan, :from_70),
    ])
    tab = open_tab("/")
    line = "↑ iet · clwyd ↓"
    expect tab.texts(css("#everyone .chart li"))
      == ["Tregaron 1 {line}", "Llanddewi 1 {line}", "Llanfair no answers {line}", "Cellan 1"]
    expect tab.texts(css("#everyone .verdict p, #everyone .verdict li")) == [
      "3 positions fit equally well:",
      "iet gives way to clwyd between Tregaron and Llanddewi.",
      "iet gives way to clwyd between Llanddewi and Llanfair.",
      "iet gives way to clwyd between Llanfair and Cellan.",
    ]
    expect tab.count(css("#everyone .tied")) == 3
    expect tab.texts(css("#everyone .side-unsettled .village")) == ["Llanddewi", "Llanfair"]
    expect tab.has_text(
      css("#everyone .alert"),
      "“clwyd”, “iet”, and “llidiart” have as many answers",
    )
    expect tab.texts(css("#younger .verdict"))
      == ["Nobody in this group has given either word yet."]
  })
}

test "a gap that fits either way round is listed once for each way" with test_tabs {
  play(() => {
    _ = answered_survey([(1, "iet", :tregaron, :from_70), (1, "clwyd", :tregaron, :from_70)])
    tab = open_tab("/")
    positions = tab.texts(css("#everyone .verdict li"))
    expect tab.texts(css("#everyone .verdict p")) == ["8 positions fit equally well:"]
    expect positions.size == 8 and Set.of(positions).size == 8
    expect tab.texts(css("#everyone .chart li:first-child .line span"))
      == ["↑ clwyd · iet ↓", "↑ iet · clwyd ↓"]
  })
}

test "a generation that hasn't answered isn't said to use a word" with test_tabs {
  play(() => {
    _ = answered_survey([(1, "iet", :tregaron, :under_30)])
    expect open_tab("/").texts(css("#older .verdict")) == ["No answers have been counted yet."]
  })
}

test "each reason for having no boundary is true of the readers that it's about" with test_tabs {
  play(() => {
    older: List<Str> = each([], ["iet"], ["twpsyn"], ["iet", "iet", "clwyd", "clwyd"])
    younger: List<Str> = each([], ["iet"], ["porth"])
    survey = answered_survey(
      older.map(word => (1, word, Place.tregaron, AgeGroup.from_70))
        + younger.map(word => (1, word, Place.llanddewi, AgeGroup.under_30))
    )
    survey.editor.send(survey.gate.setting_aside(["twpsyn"]))

    for (address, card, given) in [
      ("/", css("#everyone .verdict"), older + younger),
      ("/", css("#older .verdict"), older),
      ("/", css("#younger .verdict"), younger),
      ("/meanings", css(".verdict"), older + younger),
    ] {
      counted = given.filter(word => word != "twpsyn")
      for verdict in open_tab(address).texts(card) {
        expect (verdict == "No answers have been counted yet.") == counted.is_empty()
        if verdict.starts_with("Everyone") {
          expect counted.all(word => verdict.starts_with("Everyone so far says {word},"))
        }

        if verdict.starts_with("Nobody") { expect counted == ["porth"] and older.size == 4 }
      }
    }
  })
}

test "one reader's spelling can't turn the others backward" with test_tabs {
  play(() => {
    _ = answered_survey([(1, "I\u{202e}et", :tregaron, :from_70), (1, "iet", :tregaron, :from_70)])
    expect open_tab("/").texts(css("tbody tr")) == ["iet 2 100% Iet (1), iet (1)"]
  })
}

test "nothing that steers the direction of text reaches another person's screen" with test_tabs {
  play(() => {
    steering = "\u{61c}\u{200e}\u{200f}\u{202a}\u{202b}\u{202c}\u{202d}\u{202e}"
      + "\u{2066}\u{2067}\u{2068}\u{2069}"
    (iet, clwyd) = ("i{steering}et", "{steering}clwyd")
    survey =
      answered_survey([(1, iet[..], :tregaron, :from_70), (1, clwyd[..], :llanddewi, :under_30)])
    for address in ["/", "/meanings", "/desk/meanings/{survey.gate.id}"] {
      shown = survey.editor.open_tab(address).texts(css("main")).join("")
      for character in steering.chars { expect not shown.contains("{character}") }
      expect shown.contains("iet") and shown.contains("clwyd")
    }
  })
}

test "an open page follows the survey from nothing to its first answer" with test_tabs {
  play(() => {
    tab = open_tab("/")
    expect tab.screen().contains("The first meaning is on its way.")
    survey = Survey()
    expect becomes_true(15s, () => tab.screen().contains("No words yet."))
    joined("ann").send(survey.gate.giving(survey.answer("Iet")))
    expect becomes_true(15s, () => tab.screen().contains("Everyone so far says iet, so there’s no"))
  })
}

test "next month's meaning takes the front page when its month begins" with test_tabs {
  play(() => {
    fox = posed(Survey().editor, "a fox", "2027-04")
    tab = open_tab("/meanings/{fox.id}")
    expect tab.is_visible("There’s no such meaning. It may have been removed.")
    tab.visit("/")
    expect tab.is_visible("What’s your word for a gate?")
    tab.close()
    skip_days(31)
    expect open_tab("/").is_visible("What’s your word for a fox?")
  })
}

test "the archive sums up each meaning, and puts its boundaries along the valley" with test_tabs {
  play(() => {
    survey = answered_survey([
      (1, "iet", :llanddewi, :from_70), (1, "iet", :llanddewi, :under_30),
      (1, "clwyd", :llanfair, :under_30),
    ])
    (milk, _) = (posed(survey.editor, "milk", "2027-02"), posed(survey.editor, "a fox", "2027-04"))
    ann = joined("ann")
    ann.send(milk.giving(survey.answer("llefrith", :llanddewi)))
    signed_in("reader0").send(milk.giving(survey.answer("llaeth", :cellan)))

    tab = ann.open_tab("/meanings")
    expect tab.texts(css("article .row")) == ["a gate Open", "milk You’ve answered Open"]
    expect tab.texts(css("article small"))
      == ["March 2027 · 3 answers", "February 2027 · 2 answers"]
    expect tab.texts(css(".verdict p"))
      == ["iet gives way to clwyd between Llanddewi and Llanfair.", "2 positions fit equally well:"]
    expect tab.texts(css(".course li"))
      == ["Tregaron", "Llanddewi a gate milk (tied)", "Llanfair milk (tied)", "Cellan"]
  })
}

test "the results can be read in Welsh" with test_tabs {
  play(() => {
    _ = answered_survey([(1, "iet", :llanddewi, :from_70), (1, "clwyd", :llanfair, :under_30)])
    tab = open_tab("/")
    tab.click("Cymraeg")
    expect tab.has_text(css(".month"), "Mawrth 2027")
    expect tab.texts(css("#everyone .verdict"))
      == ["Mae iet yn ildio i’r gair clwyd ar ôl Llanddewi, cyn cyrraedd Llanfair."]
    tab.visit("/meanings/missing")
    expect tab.is_visible("Does dim ystyr o’r fath. Efallai ei fod wedi’i ddileu.")
    tab.click("Mynd at air y mis")
    tab.click("English")
    expect tab.is_visible("Along the valley")
  })
}

test "the notice of a tie has no English in it on the Welsh page" with test_tabs {
  play(() => {
    _ = answered_survey([
      (1, "clwyd", :tregaron, :from_70), (1, "gât", :llanddewi, :from_70),
      (1, "iet", :llanfair, :from_70),
    ])
    (tab, notice) = (open_blank_tab(), css("#everyone .alert"))
    (language, last_joint) = each(("en-US", ", and"), ("en-GB", " and"), ("cy-GB", ", and"))
    tab.set_language(language)
    tab.visit("/?lang=en")

    // Measuring moves this test to Chromium, which has no Welsh of its own.
    expect not tab.overflows_horizontally(notice)
    expect tab.has_text(
      notice,
      "“clwyd”, “gât”{last_joint} “iet” have as many answers as each other",
    )
    tab.visit("/?lang=cy")
    expect tab.texts(notice) == [
      "Mae’r geiriau “clwyd”, “gât”, “iet” yn gyfartal, felly dewiswyd y ddau i’w cymharu o A i Z.",
    ]
  })
}

// ## Small counts
// These measure the charts in Chromium.

// A segment's height is that of one line of its count.
const bar_height = 24.0

test "small counts: one answer has a short bar beside 40, and can be tapped" with test_tabs {
  play(() => {
    _ = answered_survey(
      [
        (1, "iet", :tregaron, :from_70), (1, "iet", :llanddewi, :from_70),
        (1, "clwyd", :llanfair, :from_70), (40, "clwyd", :cellan, :from_70),
      ],
      by: :paper,
    )
    tab = open_blank_tab()
    tab.add_touch_screen()
    tab.visit("/")
    for width in [320, 390, 1200] {
      tab.resize(width, 800)
      for chart in ["#everyone", "#older"] {
        bars = tab.bounding_boxes(css("{chart} .segment"))
        expect bars.map(bar => bar.height) == List.filled(4, bar_height)
        expect bars[..3].all(bar => 3.0 <= bar.width < bars[3].width / 30.0)
        tab.tap(css("{chart} .chart li:first-child .segment"))
        wait(1s)
        expect tab.texts(css("[role=tooltip]")) == ["iet: 1"]
      }

      expect tab.texts(css("#younger .bar")) == List.filled(4, Text("no answers"))
    }
  })
}

test "small counts: one iet among 200 clwyd can be seen on a phone, as can a village with 10"
    with test_tabs {
  play(() => {
    _ = answered_survey(
      [
        (1, "iet", :cellan, :from_70), (200, "clwyd", :cellan, :from_70),
        (10, "iet", :tregaron, :from_70),
      ],
      by: :paper,
    )
    tab = open_tab("/")
    tab.resize(320, 640)
    for scale in ["Answers", "Shares"] {
      tab.click(css(".segmented button", text: scale))
      chart = tab.bounding_box(css("#everyone .chart"))
      for label in ["iet: 1", "clwyd: 200", "iet: 10"] {
        segment = tab.bounding_box(css("#everyone [aria-label='{label}']"))
        expect segment.width >= 3.0 and segment.height == bar_height
        expect chart.x <= segment.x and segment.x + segment.width <= chart.x + chart.width
      }
    }
  })
}

test "every count is drawn at full height, in proportion and inside its chart" (seed: Seed)
    with test_tabs {
  set_time_limit(120s)
  play(() => {
    var dice = random.new(seed), given = List<Given>()
    for village in Place.all {
      for word in ["clwyd", "gât", "giât", "iet", "llidiart", "porth", "yet"] {
        age_group = AgeGroup.all[dice.below(4)]
        given.push(([0, 0, 1, 1, 2, 10][dice.below(6)], word, village, age_group))
      }
    }

    (busiest, their_age) = (Place.all[dice.below(4)], AgeGroup.all[dice.below(4)])
    given.push((40 + dice.below(120), "clwyd", busiest, their_age))
    survey = answered_survey(given, by: :paper)

    // A long name leaves the bars less room.
    renaming = Edit.of<VillageName>("Tregaron", "W".repeat(1 + dice.below(60)))
    _ = survey.editor.send(Server.villages.rename(survey.id_of(:tregaron), renaming))
    (tally, tab) = (survey.gate.results().tally, open_tab("/"))
    for width in [320, 321 + dice.below(400), 721 + dice.below(800)] {
      tab.resize(width, 800)
      for scale in ["Answers", "Shares"] {
        tab.click(css(".segmented button", text: scale))
        expect_drawn(tab, "#everyone", tally.everyone, scale)
        expect_drawn(tab, "#older", tally.older, scale)
        expect_drawn(tab, "#younger", tally.younger, scale)
      }
    }
  })
}

// Chromium lays a page out in sixty-fourths of a pixel.
const rounding = 0.1

fn expect_drawn(tab: BrowserTab, section: Str, chart: Chart, scale: Str) {
  rows = chart.bars.map(bar => (bar.counts + [bar.others]).filter(count => count > 0))
  expect tab.count(css("{section} .segment")) == rows.sum(counts => counts.size)
  frame = tab.bounding_box(css("{section} .chart"))
  for village, counts in rows {
    if counts.is_empty() { continue }
    row = "{section} .chart li:nth-child({village + 1})"
    (room, drawn) = (tab.bounding_box(css("{row} .bar")), tab.bounding_boxes(css("{row} .segment")))
    full = if scale == "Shares" { counts.sum() } else { rows.map(it => it.sum()).max() else 0 }
    wanted = counts.map(count => max(room.width * F64(count) / F64(full), 3.0))

    // Where thin segments would make a bar too long, the others give up that much between them.
    excess = max(wanted.sum() - room.width, 0.0)
    expect drawn.size == counts.size
    for i, segment in drawn {
      expect segment.height == bar_height and segment.width >= 3.0
      expect wanted[i] - excess - rounding <= segment.width <= wanted[i] + rounding
      expect frame.x <= segment.x and segment.x + segment.width <= frame.x + frame.width
    }

    expect (drawn.sum(it => it.width) - min(wanted.sum(), room.width)).abs() <= rounding
  }
}

test "a tap or a click on any bar shows just its counts, until the reader moves on" with test_tabs {
  play(() => {
    (_, tab, is_finger) = (shifting_valley(), open_blank_tab(), each(true, false))

    // Without a touch screen, a busy Chromium may hide the next tooltip some time after a tap.
    tab.add_touch_screen()
    tab.visit("/")

    // The whole page is in view, since a scroll hides the keyboard's tooltip whenever it arrives.
    tab.resize(each(320, 1200), 3000)
    for (chart, tips) in [
      (
        "#everyone",
        ["llidiart: 2", "iet: 2, llidiart: 1, clwyd: 1", "iet: 1, llidiart: 1", "iet: 2"],
      ),
      ("#older", ["llidiart: 1", "llidiart: 1, clwyd: 1", "llidiart: 1", "iet: 1"]),
      ("#younger", ["llidiart: 1", "iet: 2", "iet: 1", "iet: 1"]),
    ] {
      for village, tip in tips {
        segment = css("{chart} .chart li:nth-child({village + 1}) .segment:first-child")
        if is_finger { tab.tap(segment) } else { tab.click(segment) }
        wait(1s)
        expect tab.texts(css("[role=tooltip]")) == [tip]
      }
    }

    if is_finger { tab.tap(css("#younger h3")) } else { tab.hover(css("#younger h3")) }
    wait(1s)
    expect tab.count(css("[role=tooltip]")) == 0

    tab.tap(css("#younger .chart li:first-child .bar"))
    expect tab.texts(css("[role=tooltip]")) == ["llidiart: 1"]
    tab.press("tab")
    wait(1s)
    expect tab.texts(css("[role=tooltip]")) == ["iet: 2"]
  })
}

// ## Whether the line has moved
// The numbered cases are those of the ticket that asked for an answer.

// Two older readers and a younger one in each village give the words that are listed for it, from
// Tregaron down. A "-" is no answer. The younger readers are "younger0" and so on.
fn two_generations(
  older: Str,
  younger: Str,
  younger_group: AgeGroup = :under_30,
  older_by: Channel = :online,
) -> Survey {
  survey = Survey()
  for i, word in older.words().list() {
    if word == "-" { continue }
    answer = survey.answer(word, Place.all[i], :from_70)
    for name in ["older{i}a", "older{i}b"] { survey.add_answer(name, answer, older_by) }
  }

  for i, word in younger.words().list() {
    if word == "-" { continue }
    survey.add_answer("younger{i}", survey.answer(word, Place.all[i], younger_group), by: :online)
  }

  survey
}

// A visitor's two tabs, which stay open.
type Visitor { page: BrowserTab, archive: BrowserTab }

fn Visitor.new(survey: Survey, language: Str = "en") -> Visitor {
  Visitor {
    page: open_tab("/meanings/{survey.gate.id}?lang={language}"),
    archive: open_tab("/meanings?lang={language}"),
  }
}

// The answer just under the page's heading, and then the one on each of the archive's cards.
fn Visitor.answers(self) -> List<Text> {
  @page.texts(css("h2 + .shift")) + @archive.texts(css("article .shift"))
}

fn Visitor.expect_told(self, answer: Str) {
  _ = becomes_true(15s, () => @answers() == [answer, answer])
  expect @answers() == [answer, answer]
}

const too_early = "It’s too early to say whether the line has moved."

const two_down = "The line has moved 2 villages down the valley. It’s just below Tregaron for "
  + "older readers, and just below Llanfair for younger ones."

fn moved_two_down(older_by: Channel = :online) -> Survey {
  two_generations("iet clwyd clwyd clwyd", "iet iet iet clwyd", older_by: older_by)
}

test "case 1: the line has moved down, whether the older readers are online or on paper"
    with test_tabs {
  play(() => {
    visitor = Visitor(moved_two_down(older_by: each(:online, :paper)))
    visitor.expect_told(two_down)
    visitor.page.visit("/")
    visitor.expect_told(two_down)
  })
}

test "case 2: the line has moved one village up" with test_tabs {
  play(() => {
    Visitor(two_generations("iet iet clwyd clwyd", "iet clwyd clwyd clwyd")).expect_told(
      "The line has moved 1 village up the valley. It’s just below Llanddewi for older readers, "
        + "and just below Tregaron for younger ones."
    )
  })
}

test "case 3: the line hasn't moved, until a reader changes their word" with test_tabs {
  play(() => {
    survey = two_generations("iet clwyd clwyd clwyd", "iet clwyd clwyd clwyd")
    visitor = Visitor(survey)
    visitor.expect_told(
      "The line hasn’t moved. It’s just below Tregaron for older and younger readers."
    )
    (clwyd, iet) =
      (survey.answer("clwyd", :llanddewi, :under_30), survey.answer("iet", :llanddewi, :under_30))
    _ = signed_in("younger1").send(survey.gate.changing(clwyd, iet))
    visitor.expect_told(
      "The line has moved 1 village down the valley. It’s just below Tregaron for older readers, "
        + "and just below Llanddewi for younger ones."
    )
  })
}

test "case 4: there's no distance if one word holds throughout" with test_tabs {
  play(() => {
    Visitor(two_generations("iet clwyd clwyd clwyd", "clwyd clwyd clwyd clwyd")).expect_told(
      "For older readers, iet gives way to clwyd just below Tregaron. "
        + "For younger readers, clwyd holds throughout."
    )
  })
}

test "case 5: nor if the generations have the words the other way round" with test_tabs {
  play(() => {
    Visitor(two_generations("iet clwyd clwyd clwyd", "clwyd iet iet iet")).expect_told(
      "For older readers, iet gives way to clwyd just below Tregaron. "
        + "For younger readers, clwyd gives way to iet just below Tregaron."
    )
  })
}

test "case 6: it's too early to say, until the editor moves the divide" with test_tabs {
  play(() => {
    survey = two_generations("iet clwyd clwyd clwyd", "iet iet iet clwyd", younger_group: :from_50)
    visitor = Visitor(survey)
    visitor.expect_told(too_early)
    _ = survey.editor.send(survey.gate.revising(Details { ..survey.gate.details, divide: :at_70 }))
    visitor.expect_told(two_down)
  })
}

test "case 7: a meaning with one word, or none, gets no answer" with test_tabs {
  play(() => {
    survey = moved_two_down()
    (milk, visitor) = (posed(survey.editor, "milk", "2027-02"), Visitor(survey))
    visitor.expect_told(two_down)
    survey.editor.send(survey.gate.setting_aside(["iet"]))
    expect becomes_true(15s, () => visitor.answers().is_empty())
    expect visitor.page.screen().contains("Everyone so far says clwyd")
    expect visitor.archive.count(css("article")) == 2

    visitor.page.visit("/meanings/{milk.id}")
    expect visitor.page.screen().contains("No words yet.") and visitor.answers().is_empty()
  })
}

test "the answer keeps up with slips, grouping and the villages" with test_tabs {
  play(() => {
    survey = two_generations("iet clwyd clwyd clwyd", "iet - iet clwyd")
    (editor, ids, visitor) = (copy survey.editor, copy survey.village_ids, Visitor(survey))
    visitor.expect_told(two_down)

    // Two slips outvote the younger reader from Llanfair, but only once they count as clwyd.
    for name in ["Mair", "Dai"] {
      survey.add_answer(name, survey.answer("clwydd", :llanfair, :under_30), by: :paper)
    }

    visitor.expect_told(two_down)
    editor.send(survey.gate.grouping(["clwydd"], "clwyd"))
    visitor.expect_told(
      "It isn’t clear whether the line has moved. It’s just below Tregaron for older readers, "
        + "and just below Tregaron or Llanddewi for younger ones."
    )

    survey.add_answer("Beti", survey.answer("iet", :llanddewi, :under_30), by: :paper)
    visitor.expect_told(
      "The line has moved 1 village down the valley. It’s just below Tregaron for older readers, "
        + "and just below Llanddewi for younger ones."
    )

    // The valley is turned end to end.
    for place in 1..4 {
      editor.send(Server.villages.move(ids[place], ids[place - 1]))
    }

    _ = editor.send(
      Server.villages.rename(survey.id_of(:llanfair), Edit.of("Llanfair", "Llanfair Clydogau"))
    )
    visitor.expect_told(
      "The line has moved 1 village up the valley. It’s just below Llanddewi for older readers, "
        + "and just below Llanfair Clydogau for younger ones."
    )
  })
}

test "each card has its own meaning's answer, by its own divide" with test_tabs {
  play(() => {
    survey = moved_two_down()
    details = Details { ..details_of("milk", "2027-02"), divide: :at_30 }
    milk = Posed { id: survey.editor.send(Server.meanings.pose(details)), details }
    for (name, answer) in [
      ("older0a", survey.answer("llefrith", :tregaron, :from_30)),
      ("older3a", survey.answer("llefrith", :cellan, :from_30)),
      ("younger0", survey.answer("llaeth", :tregaron, :under_30)),
      ("younger3", survey.answer("llaeth", :cellan, :under_30)),
    ] {
      signed_in(name).send(milk.giving(answer))
    }

    of_milk =
      "For older readers, llefrith holds throughout. For younger readers, llaeth holds throughout."
    visitor = Visitor(survey)
    visitor.page.visit("/meanings/{milk.id}")
    expect visitor.answers() == [of_milk, two_down, of_milk]
  })
}

test "it's too early to say if a generation only gave a third word" with test_tabs {
  play(() => {
    Visitor(two_generations("iet clwyd clwyd clwyd", "giât - - -")).expect_told(too_early)
  })
}

test "tied positions are all named, and give a range if they all lie one way" with test_tabs {
  play(() => {
    Visitor(two_generations("iet - clwyd clwyd", "iet iet iet clwyd")).expect_told(
      "The line has moved 1 to 2 villages down the valley. It’s just below Tregaron or Llanddewi "
        + "for older readers, and just below Llanfair for younger ones."
    )
  })
}

test "the same tied positions for both generations don't show that it hasn't moved" with test_tabs {
  play(() => {
    places = "just below Tregaron, Llanddewi or Llanfair"
    Visitor(two_generations("iet - - clwyd", "iet - - clwyd")).expect_told(
      "It isn’t clear whether the line has moved. It’s {places} for older readers, and {places} "
        + "for younger ones."
    )
  })
}

test "a tie with one word throughout, or with the other way round, gives no distance"
    with test_tabs {
  play(() => {
    Visitor(two_generations("iet iet - -", "iet clwyd clwyd iet")).expect_told(
      "For older readers, iet gives way to clwyd just below Llanddewi or Llanfair, or iet holds "
        + "throughout. For younger readers, iet gives way to clwyd just below Tregaron, or clwyd "
        + "gives way to iet just below Llanfair."
    )
  })
}

test "case 1 is in Welsh too, and so is each other kind of answer" with test_tabs {
  play(() => {
    (older, younger, answer) = each(
      (
        "iet clwyd clwyd clwyd",
        "iet iet iet clwyd",
        "Mae’r ffin wedi symud 2 bentref i lawr y dyffryn. Mae hi ychydig islaw Tregaron i "
          + "ddarllenwyr hŷn, ac ychydig islaw Llanfair i rai iau.",
      ),
      (
        "iet iet iet clwyd",
        "iet - clwyd clwyd",
        "Mae’r ffin wedi symud 1 i 2 bentref i fyny’r dyffryn. Mae hi ychydig islaw Llanfair i "
          + "ddarllenwyr hŷn, ac ychydig islaw Tregaron neu islaw Llanddewi i rai iau.",
      ),
      (
        "iet clwyd - -",
        "iet clwyd - -",
        "Dydy’r ffin ddim wedi symud. Mae hi ychydig islaw Tregaron i ddarllenwyr hŷn " + "ac iau.",
      ),
      (
        "iet clwyd - -",
        "iet - clwyd -",
        "Dydy hi ddim yn glir a yw’r ffin wedi symud. Mae hi ychydig islaw Tregaron i ddarllenwyr "
          + "hŷn, ac ychydig islaw Tregaron neu islaw Llanddewi i rai iau.",
      ),
      (
        "iet clwyd - -",
        "clwyd - clwyd -",
        "I ddarllenwyr hŷn, mae iet yn ildio i’r gair clwyd ychydig islaw Tregaron. I ddarllenwyr "
          + "iau, mae clwyd yn ildio i’r gair iet ychydig islaw Llanfair, neu mae clwyd yn dal ei "
          + "dir drwy’r dyffryn.",
      ),
      ("iet clwyd - -", "- - - -", Text("Mae’n rhy gynnar i ddweud a yw’r ffin wedi symud.")),
    )
    visitor = Visitor(two_generations(older, younger))
    visitor.page.click("Cymraeg")
    visitor.archive.click("Cymraeg")
    visitor.expect_told(answer)
  })
}

test "the answer fits a small phone, with the longest word and village" with test_tabs {
  play(() => {
    (word, name) = ("w".repeat(40), "W".repeat(60))
    survey = two_generations("{word} clwyd clwyd clwyd", "clwyd clwyd clwyd clwyd")
    renaming = Server.villages.rename(survey.id_of(:tregaron), Edit.of("Tregaron", name))
    _ = survey.editor.send(renaming)
    visitor = Visitor(survey, language: each("en", "cy"))
    for tab in [copy visitor.page, copy visitor.archive] {
      tab.resize(320, 640)
      expect tab.has_text(css(".shift"), word) and tab.has_text(css(".shift"), name)
      expect not tab.overflows_horizontally(css(".shift"))
      expect not tab.overflows_horizontally(css("html"))
    }
  })
}
