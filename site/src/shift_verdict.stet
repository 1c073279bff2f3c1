// Answers "Has the line moved?", on a meaning's page and on its card in the archive.
import messages { Part }
import ../../share/boundary { Boundary, Line, Side }
import ../../share/shift { Direction }
import ../../src/villages { Village }
import ./verdict { Sentence }

table Say                                | text: Literal? {
  too_early                              | `It’s too early to say whether the line has moved.`
  unmoved(place: Text)                   | `The line hasn’t moved. It’s just below {place} for older and younger readers.`
  moved(way: Direction, count: Int)      | `The line has moved {count, plural, one {# village} other {# villages}} {way, select, down {down} other {up}} the valley.`
  moved_range(way: Direction, least: Int, most: Int) | `The line has moved {least} to {most} villages {way, select, down {down} other {up}} the valley.`
  unclear                                | `It isn’t clear whether the line has moved.`
  places(older: Text, younger: Text)     | `It’s just below {older} for older readers, and just below {younger} for younger ones.`
  either_place(others: Text, last: Text) | `{others} or {last}`
  for_older                              | `For older readers,`
  for_younger                            | `For younger readers,`
  gives_way(upper: Text, lower: Text, place: Text) | `<b>{upper}</b> gives way to <b>{lower}</b> just below {place}`
  throughout(word: Text)                 | `<b>{word}</b> holds throughout`
  or_else                                | `or`
}

Say is translated

// The words are the whole valley's, commonest first.
pub view ShiftVerdict(
  villages: List<Village>,
  words: List<Text>,
  older: Boundary?,
  younger: Boundary?,
) {
  if words.size >= 2 {
    <p class="shift">
      <Sentence parts={answer(villages, words, older?.lines else [], younger?.lines else [])}/>
    </p>
  }
}

fn answer(villages: [Village], words: [Text], older: [Line], younger: [Line]) -> List<Part> {
  headline: Say = match shift.between(older, younger, villages.size) {
    :too_early => return say_parts(:too_early)
    :unmoved => return say_parts(:unmoved(places(older, villages)))
    :not_comparable => {
      return usage(:for_older, older, villages, words)
        + [plain(" ")]
        + usage(:for_younger, younger, villages, words)
    }
    :moved(way, least, most) if least == most => :moved(way, least)
    :moved(way, least, most) => :moved_range(way, least, most)
    :unclear => :unclear
  }

  [plain("{say(headline)} {say(:places(places(older, villages), places(younger, villages)))}")]
}

// A sentence on what one generation does, which gives each of its equally good lines.
fn usage(opening: Say, lines: [Line], villages: [Village], words: [Text]) -> List<Part> {
  var clauses = List<Say>()
  for side in Side.all {
    (upper, lower) = (words[Int(side)], words[Int(side.other())])
    facing = lines.filter(line => line.upper == side)
    inside = facing.filter(line => line.villages_above < villages.size)
    if not inside.is_empty() {
      clauses.push(:gives_way(upper, lower, places(inside, villages)))
    }

    if inside.size < facing.size { clauses.push(:throughout(upper)) }
  }

  var parts = List<Part>()
  for i, clause in clauses {
    parts.push(plain(if i == 0 { "{say(opening)} " } else { ", {say(:or_else)} " }))
    parts.append(say_parts(clause))
  }

  parts + [plain(".")]
}

// The villages that these lines are just below. In Welsh, `locale.list` would join them by "neu",
// which mutates the name after it.
fn places(lines: [Line], villages: [Village]) -> Text {
  names = lines.map(line => Text(villages[line.villages_above - 1].name))
  last = names.last() else panic("a boundary has a line")
  if names.size == 1 { last } else { say(:either_place(names[..names.size - 1].join(", "), last)) }
}

fn plain(text: Str) -> Part { Part { tag: "", text } }
