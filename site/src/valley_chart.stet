// A stacked bar for each village, from the head of the valley down, with the boundary across them.
import messages
import page
import widgets/floating
import ../../share/boundary { Line, Side }
import ../../src/results { Results }
import ../../src/tally { Bar, Chart, Word }
import ./positions { positions_of }

table Say                        | text: Literal? {
  no_answers                     | `no answers`
  other_words                    | `other words`
  line(upper: Text, lower: Text) | `Boundary, with {upper} above and {lower} below`
}

Say is translated

// Whether a bar's length shows how many answered, or every bar is full and shows shares.
pub type Scale = counts | shares

pub view ValleyChart(results: Results, chart: Chart, scale: Scale) {
  live lines = chart.boundary?.lines else []
  live positions = positions_of(@lines, results.villages, results.tally.words.map(it => it.text))
  live longest = chart.bars.map(answers_in).max() else 0

  <ol class="chart">
    for place, village in results.villages {
      bar = chart.bars[place]
      <li class="side-{side_of(place, @lines)?.name else "unsettled"}">
        <span class="village">{village.name}</span>
        <span class="river"></span>
        <StackedBar
          bar={bar}
          words={results.tally.words}
          full={if scale is :counts { @longest } else { answers_in(bar) }}
        />
        here = @positions.filter(position => position.gap?.villages_above == place + 1)
        if not here.is_empty() {
          <div class="line" class.tied={@positions.size > 1}>
            for position in here key position.upper {
              <LineLabel upper={position.upper} lower={position.lower}/>
            }
          </div>
        }
      </li>
    }
  </ol>
}

pub view Legend(results: Results) {
  live colored = results.tally.everyone.bars.first()?.counts.size else 0

  <ul class="legend">
    for rank, word in results.tally.words[..@colored] {
      <li>
        <span class="swatch rank-{rank}"></span><span class="word" lang="cy">{word.text}</span>
      </li>
    }
    if results.tally.words.size > @colored {
      <li><span class="swatch"></span>{say(:other_words)}</li>
    }
  </ul>
}

// `full` is how many answers would fill the width. The tooltip is on the whole bar, so that the
// keyboard has one stop for each village.
view StackedBar(bar: Bar, words: List<Word>, full: Int) {
  // Stet's tooltips don't answer a tap, and a click hides them, so those get a panel instead.
  var is_tapped = false
  var id = page.uuid()

  if answers_in(bar) == 0 {
    <div class="bar"><small class="muted">{say(:no_answers)}</small></div>
  } else {
    counts = counts_in(bar, words)

    // allow(a11y): the keyboard gets the same counts from `data-tip`.
    <div
      class="bar"
      role="group"
      tabindex="0"
      data-tip={counts}
      on.click={@is_tapped = true}
      on.pointerleave={@is_tapped = false}
      on.blur={@is_tapped = false}
    >
      for rank, count in bar.counts if count > 0 key rank {
        <Segment class="rank-{rank}" word={words[rank].text} count={count} full={full}/>
      }
      if bar.others > 0 {
        <Segment word={say(:other_words)} count={bar.others} full={full}/>
      }
    </div>
    if @is_tapped {
      panel: HtmlName = "counts-{@id}"
      <floating.Panel id={panel} anchor={floating.element_before(panel)} popup_class="tapped">
        <div role="tooltip">{counts}</div>
      </floating.Panel>
    }
  }
}

fn counts_in(bar: Bar, words: [Word]) -> Text {
  var parts = List<Text>()
  for rank, count in bar.counts {
    if count > 0 { parts.push("{words[rank].text}: {count}") }
  }

  if bar.others > 0 { parts.push("{say(:other_words)}: {bar.others}") }
  parts.join(", ")
}

view Segment(word: Text, count: Int, full: Int, ...span) {
  <span
    class="segment"
    style.width="{F64(count) * 100.0 / F64(full)}%"
    role="img"
    aria-label="{word}: {count}"
    ...
  >
    <span class="count" class.long={count > 9}>"{count}"</span>
  </span>
}

view LineLabel(upper: Text, lower: Text) {
  <span role="img" aria-label={say(:line(upper, lower))}>"↑ {upper} · {lower} ↓"</span>
}

pub fn answers_in(bar: Bar) -> Int { bar.counts.sum() + bar.others }

// Returns the word that a village falls under, unless equally good lines disagree about that.
fn side_of(place: Int, lines: [Line]) -> Side? {
  sides =
    lines.map(line => if place < line.villages_above { line.upper } else { line.upper.other() })
  side = try sides.first()
  if sides.all(other => other == side) { side } else { none }
}
