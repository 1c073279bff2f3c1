// Answers "Has the line moved?", on a meaning's page and on its card in the archive.
import messages { Part }
import ../../share/boundary { Boundary, Line }
import ../../share/shift { Direction }
import ../../src/villages { Village }
import ./positions { Position, positions_of }
import ./verdict { Sentence }

table Say                                | text: Literal? {
  too_early                              | `It’s too early to say whether the line has moved.`
  unmoved(place: Text)                   | `The line hasn’t moved. It’s just below {place} for older and younger readers.`
  moved(way: Direction, count: Int)      | `The line has moved {count, plural, one {# village} other {# villages}} {way, select, down {down} other {up}} the valley.`
  moved_range(way: Direction, least: Int, most: Int) | `The line has moved {least} to {most} villages {way, select, down {down} other {up}} the valley.`
  unclear                                | `It isn’t clear whether the line has moved.`
  places(older: Text, younger: Text)     | `It’s just below {older} for older readers, and just below {younger} for younger ones.`
  either_place(others: Text, last: Text) | `{others} or {last}`
  for_older                              | `For older readers,`
  for_younger                            | `For younger readers,`
  gives_way(upper: Text, lower: Text, place: Text) | `<b>{upper}</b> gives way to <b>{lower}</b> just below {place}`
  throughout(word: Text)                 | `<b>{word}</b> holds throughout`
  or_else                                | `or`
}

Say is translated

// The words are the whole valley's, commonest first.
pub view ShiftVerdict(
  villages: List<Village>,
  words: List<Text>,
  older: Boundary?,
  younger: Boundary?,
) {
  if words.size >= 2 {
    <p class="shift">
      <Sentence parts={answer(villages, words, older?.lines else [], younger?.lines else [])}/>
    </p>
  }
}

fn answer(villages: [Village], words: [Text], older: [Line], younger: [Line]) -> List<Part> {
  of_older = positions_of(older, villages, words)
  of_younger = positions_of(younger, villages, words)
  headline: Say = match shift.between(older, younger, villages.size) {
    :too_early => return say_parts(:too_early)
    :unmoved => return say_parts(:unmoved(places(of_older)))
    :not_comparable => {
      return usage(:for_older, of_older, words)
        + [plain(" ")]
        + usage(:for_younger, of_younger, words)
    }
    :moved(way, least, most) if least == most => :moved(way, least)
    :moved(way, least, most) => :moved_range(way, least, most)
    :unclear => :unclear
  }

  [plain("{say(headline)} {say(:places(places(of_older), places(of_younger)))}")]
}

// A sentence on what one generation does, which gives each of its equally good positions. Those
// with the commonest word above come first.
fn usage(opening: Say, positions: [Position], words: [Text]) -> List<Part> {
  var clauses = List<Say>()
  for upper in words[..2] {
    facing = positions.filter(position => position.upper == upper)
    if facing.first_where(position => position.gap is not none) is some(change) {
      clauses.push(:gives_way(upper, change.lower, places(facing)))
    }

    if facing.any(position => position.gap is none) { clauses.push(:throughout(upper)) }
  }

  var parts = List<Part>()
  for i, clause in clauses {
    parts.push(plain(if i == 0 { "{say(opening)} " } else { ", {say(:or_else)} " }))
    parts.append(say_parts(clause))
  }

  parts + [plain(".")]
}

// The villages that these positions' gaps are just below. In Welsh, `locale.list` would join them
// by "neu", which mutates the name after it.
fn places(positions: [Position]) -> Text {
  names = positions.filter_map(position => position.gap?.above)
  last = names.last() else panic("one of these positions has a gap")
  if names.size == 1 { last } else { say(:either_place(names[..names.size - 1].join(", "), last)) }
}

fn plain(text: Str) -> Part { Part { tag: "", text } }
