// How the bars are drawn: their colors, their sizes, and the counts that they show when asked.
import calls { Edit }
import random
import test_tabs { BrowserTab, css, open_blank_tab, open_tab }
import server/scenarios { wait }
import ../share/ages { AgeGroup }
import ./helpers/survey { Given, Place, answered_survey, shifting_valley }
import ./main { Seed, play }
import ./tally { Chart }
import ./villages { VillageName }

with scenarios

test "a segment has its word's color, and is as long as its count or its share" with test_tabs {
  play(() => {
    (_, tab) = (shifting_valley(), open_tab("/"))
    expect tab.texts(css(".legend .rank-1 + .word")) == ["llidiart"]
    in_llanfair = css("#everyone .chart li:nth-child(3) .rank-1")
    expect tab.attribute(in_llanfair, "aria-label") == "llidiart: 1"
    expect tab.attribute(in_llanfair, "style") == "width: 25%;"
    tab.click(css(".segmented button", text: "Shares"))
    expect tab.attribute(in_llanfair, "style") == "width: 50%;"
  })
}

test "the words after the fifth share a segment, which counts toward the bar" with test_tabs {
  play(() => {
    words = ["clwyd", "gât", "giât", "iet", "iet", "llidiart", "porth", "yet"]
    _ = answered_survey(words.map(word => (1, word, Place.tregaron, AgeGroup.from_70)))
    (tab, others) = (open_tab("/"), css("#everyone .segment:last-child"))
    expect tab.texts(css(".legend li"))
      == ["iet", "clwyd", "gât", "giât", "llidiart", "other words"]
    expect tab.attribute(others, "aria-label") == "other words: 2"
    expect tab.attribute(others, "style") == "width: 25%;"
  })
}

// ## Sizes
// These measure the charts in Chromium.

// A segment's height is that of one line of its count.
const bar_height = 24.0

test "one answer has a short bar beside 40, and can be tapped" with test_tabs {
  play(() => {
    _ = answered_survey(
      [
        (1, "iet", :tregaron, :from_70), (1, "iet", :llanddewi, :from_70),
        (1, "clwyd", :llanfair, :from_70), (40, "clwyd", :cellan, :from_70),
      ],
      by: :paper,
    )
    tab = open_blank_tab()
    tab.add_touch_screen()
    tab.visit("/")
    for width in [320, 390, 1200] {
      tab.resize(width, 800)
      for chart in ["#everyone", "#older"] {
        bars = tab.bounding_boxes(css("{chart} .segment"))
        expect bars.map(bar => bar.height) == List.filled(4, bar_height)
        expect bars[..3].all(bar => 3.0 <= bar.width < bars[3].width / 30.0)
        tab.tap(css("{chart} .chart li:first-child .segment"))
        wait(1s)
        expect tab.texts(css("[role=tooltip]")) == ["iet: 1"]
      }

      expect tab.texts(css("#younger .bar")) == List.filled(4, Text("no answers"))
    }
  })
}

test "one iet among 200 clwyd can be seen on a phone, as can a village with 10" with test_tabs {
  play(() => {
    _ = answered_survey(
      [
        (1, "iet", :cellan, :from_70), (200, "clwyd", :cellan, :from_70),
        (10, "iet", :tregaron, :from_70),
      ],
      by: :paper,
    )
    tab = open_tab("/")
    tab.resize(320, 640)
    for scale in ["Answers", "Shares"] {
      tab.click(css(".segmented button", text: scale))
      chart = tab.bounding_box(css("#everyone .chart"))
      for label in ["iet: 1", "clwyd: 200", "iet: 10"] {
        segment = tab.bounding_box(css("#everyone [aria-label='{label}']"))
        expect segment.width >= 3.0 and segment.height == bar_height
        expect chart.x <= segment.x and segment.x + segment.width <= chart.x + chart.width
      }
    }
  })
}

test "every count is drawn at full height, in proportion and inside its chart" (seed: Seed)
    with test_tabs {
  set_time_limit(120s)
  play(() => {
    var dice = random.new(seed), given = List<Given>()
    for village in Place.all {
      for word in ["clwyd", "gât", "giât", "iet", "llidiart", "porth", "yet"] {
        age_group = AgeGroup.all[dice.below(4)]
        given.push(([0, 0, 1, 1, 2, 10][dice.below(6)], word, village, age_group))
      }
    }

    (busiest, their_age) = (Place.all[dice.below(4)], AgeGroup.all[dice.below(4)])
    given.push((40 + dice.below(120), "clwyd", busiest, their_age))
    survey = answered_survey(given, by: :paper)

    // A long name leaves the bars less room.
    renaming = Edit.of<VillageName>("Tregaron", "W".repeat(1 + dice.below(60)))
    _ = survey.editor.send(Server.villages.rename(survey.id_of(:tregaron), renaming))
    (tally, tab) = (survey.gate.results().tally, open_tab("/"))
    for width in [320, 321 + dice.below(400), 721 + dice.below(800)] {
      tab.resize(width, 800)
      for scale in ["Answers", "Shares"] {
        tab.click(css(".segmented button", text: scale))
        expect_drawn(tab, "#everyone", tally.everyone, scale)
        expect_drawn(tab, "#older", tally.older, scale)
        expect_drawn(tab, "#younger", tally.younger, scale)
      }
    }
  })
}

// Chromium lays a page out in sixty-fourths of a pixel.
const rounding = 0.1

fn expect_drawn(tab: BrowserTab, section: Str, chart: Chart, scale: Str) {
  rows = chart.bars.map(bar => (bar.counts + [bar.others]).filter(count => count > 0))
  expect tab.count(css("{section} .segment")) == rows.sum(counts => counts.size)
  frame = tab.bounding_box(css("{section} .chart"))
  for village, counts in rows {
    if counts.is_empty() { continue }
    row = "{section} .chart li:nth-child({village + 1})"
    (room, drawn) = (tab.bounding_box(css("{row} .bar")), tab.bounding_boxes(css("{row} .segment")))
    full = if scale == "Shares" { counts.sum() } else { rows.map(it => it.sum()).max() else 0 }
    wanted = counts.map(count => max(room.width * F64(count) / F64(full), 3.0))

    // Where thin segments would make a bar too long, the others give up that much between them.
    excess = max(wanted.sum() - room.width, 0.0)
    expect drawn.size == counts.size
    for i, segment in drawn {
      expect segment.height == bar_height and segment.width >= 3.0
      expect wanted[i] - excess - rounding <= segment.width <= wanted[i] + rounding
      expect frame.x <= segment.x and segment.x + segment.width <= frame.x + frame.width
    }

    expect (drawn.sum(it => it.width) - min(wanted.sum(), room.width)).abs() <= rounding
  }
}

// ## A bar's counts

test "the keyboard can bring up a bar's counts, which a thin segment has no room for"
    with test_tabs {
  play(() => {
    (_, tab) = (shifting_valley(), open_tab("/"))
    tab.press_in(css(".segmented button", text: "Shares"), "tab")
    tab.press("tab")
    wait(1s)
    expect tab.texts(css("[role=tooltip]")) == ["iet: 2, llidiart: 1, clwyd: 1"]
  })
}

test "whatever has a tooltip can take the keyboard's focus" with test_tabs {
  play(() => {
    (_, tab) = (shifting_valley(), open_tab("/"))
    expect tab.count(css("[data-tip]")) > 0
    expect tab.count(css("[data-tip]:not(a, button, [tabindex='0'])")) == 0
  })
}

test "a tap or a click on any bar shows just its counts, until the reader moves on" with test_tabs {
  play(() => {
    (_, tab, is_finger) = (shifting_valley(), open_blank_tab(), each(true, false))

    // Without a touch screen, a busy Chromium may hide the next tooltip some time after a tap.
    tab.add_touch_screen()
    tab.visit("/")

    // The whole page is in view, since a scroll hides the keyboard's tooltip whenever it arrives.
    tab.resize(each(320, 1200), 3000)
    for (chart, tips) in [
      (
        "#everyone",
        ["llidiart: 2", "iet: 2, llidiart: 1, clwyd: 1", "iet: 1, llidiart: 1", "iet: 2"],
      ),
      ("#older", ["llidiart: 1", "llidiart: 1, clwyd: 1", "llidiart: 1", "iet: 1"]),
      ("#younger", ["llidiart: 1", "iet: 2", "iet: 1", "iet: 1"]),
    ] {
      for village, tip in tips {
        segment = css("{chart} .chart li:nth-child({village + 1}) .segment:first-child")
        if is_finger { tab.tap(segment) } else { tab.click(segment) }
        wait(1s)
        expect tab.texts(css("[role=tooltip]")) == [tip]
      }
    }

    if is_finger { tab.tap(css("#younger h3")) } else { tab.hover(css("#younger h3")) }
    wait(1s)
    expect tab.count(css("[role=tooltip]")) == 0

    tab.tap(css("#younger .chart li:first-child .bar"))
    expect tab.texts(css("[role=tooltip]")) == ["llidiart: 1"]
    tab.press("tab")
    wait(1s)
    expect tab.texts(css("[role=tooltip]")) == ["iet: 2"]
  })
}
