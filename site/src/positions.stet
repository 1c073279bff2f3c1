// What a boundary's lines mean, in the valley's own words and villages. The views all start here.
import ../../share/boundary { Line, Side }
import ../../src/villages { Village }

// The place between two neighbouring villages, with their names.
pub data Gap { villages_above: Size, above: Text, below: Text }

// There's none below the last village.
pub fn gap_below(villages_above: Size, villages: [Village]) -> Gap? {
  below = try villages.get(villages_above)
  Gap { villages_above, above: villages[villages_above - 1].name, below: below.name }
}

// `upper` gives way to `lower` at the gap. If there's no gap, it holds throughout the valley.
pub data Position { upper: Text, lower: Text, gap: Gap? }

// The words are the whole valley's, commonest first.
pub fn positions_of(lines: [Line], villages: [Village], words: [Text]) -> List<Position> {
  lines.map(line => Position {
    upper: word_on(line.upper, words),
    lower: word_on(line.upper.other(), words),
    gap: gap_below(line.villages_above, villages),
  })
}

fn word_on(side: Side, words: [Text]) -> Text {
  match side {
    :first => words[0]
    :second => words[1]
  }
}

test "a line is a change between two villages, unless it's below the last" {
  valley = [Village { id: "t", name: "Tregaron" }, Village { id: "c", name: "Cellan" }]
  lines = [Line { villages_above: 1, upper: :second }, Line { villages_above: 2, upper: :first }]
  gap = Gap { villages_above: 1, above: "Tregaron", below: "Cellan" }
  expect positions_of(lines, valley, ["iet", "clwyd", "gât"]) == [
    Position { upper: "clwyd", lower: "iet", gap },
    Position { upper: "iet", lower: "clwyd", gap: none },
  ]
}
