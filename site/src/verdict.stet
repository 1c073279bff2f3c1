// Puts a boundary into words.
import messages { Part }
import ../../share/boundary { Boundary, Line }
import ../../src/villages { Village }

table Say                | text: Literal? {
  no_answers             | `No answers have been counted yet.`
  one_word(word: Text)   | `Everyone so far says <b>{word}</b>, so there’s no boundary to draw.`
  neither_word           | `Nobody in this group has given either word yet.`
  gives_way(upper: Text, lower: Text, above: Text, below: Text) | `<b>{upper}</b> gives way to <b>{lower}</b> between {above} and {below}.`
  throughout(word: Text) | `<b>{word}</b> holds throughout the valley, with no boundary.`
  tie(count: Int)        | `{count} positions fit equally well:`
}

Say is translated

// The words are the whole valley's, commonest first. `counted` is just the answers that this is
// about.
pub view Verdict(villages: List<Village>, words: List<Text>, counted: Int, boundary: Boundary?) {
  live positions = (boundary?.lines else []).map(line => describe(line, villages, words))

  <div class="verdict">
    match @positions {
      [] => <p><Sentence parts={say_parts(why_no_boundary(words, counted))}/></p>
      [only] => <p><Sentence parts={say_parts(only)}/></p>
      else => {
        <p>{say(:tie(@positions.size))}</p>
        <ul>
          for i, position in @positions key i { <li><Sentence parts={say_parts(position)}/></li> }
        </ul>
      }
    }
  </div>
}

fn describe(line: Line, villages: [Village], words: [Text]) -> Say {
  (upper, lower) = (words[Int(line.upper)], words[Int(line.upper.other())])
  below = villages.get(line.villages_above) else return :throughout(upper)
  :gives_way(upper, lower, villages[line.villages_above - 1].name, below.name)
}

fn why_no_boundary(words: [Text], counted: Int) -> Say {
  if counted == 0 { return :no_answers }
  if words is [only] { :one_word(only) } else { :neither_word }
}

pub view Sentence(parts: List<Part>) {
  for i, part in parts key i {
    if part.tag == "b" { <b class="word" lang="cy">{part.text}</b> } else { {part.text} }
  }
}
