// Puts a boundary into words.
import messages { Part }
import ../../share/boundary { Boundary }
import ../../src/villages { Village }
import ./positions { Position, positions_of }

table Say                | text: Literal? {
  no_answers             | `No answers have been counted yet.`
  one_word(word: Text)   | `Everyone so far says <b>{word}</b>, so there’s no boundary to draw.`
  neither_word           | `Nobody in this group has given either word yet.`
  gives_way(upper: Text, lower: Text, above: Text, below: Text) | `<b>{upper}</b> gives way to <b>{lower}</b> between {above} and {below}.`
  throughout(word: Text) | `<b>{word}</b> holds throughout the valley, with no boundary.`
  tie(count: Int)        | `{count} positions fit equally well:`
}

Say is translated

// The words are the whole valley's, commonest first. `counted` is just the answers that this is
// about.
pub view Verdict(villages: List<Village>, words: List<Text>, counted: Int, boundary: Boundary?) {
  live sentences = positions_of(boundary?.lines else [], villages, words).map(describe)

  <div class="verdict">
    match @sentences {
      [] => <p><Sentence parts={say_parts(why_no_boundary(words, counted))}/></p>
      [only] => <p><Sentence parts={say_parts(only)}/></p>
      else => {
        <p>{say(:tie(@sentences.size))}</p>
        <ul>
          for i, sentence in @sentences key i { <li><Sentence parts={say_parts(sentence)}/></li> }
        </ul>
      }
    }
  </div>
}

fn describe(position: Position) -> Say {
  gap = position.gap else return :throughout(position.upper)
  :gives_way(position.upper, position.lower, gap.above, gap.below)
}

fn why_no_boundary(words: [Text], counted: Int) -> Say {
  if counted == 0 { return :no_answers }
  if words is [only] { :one_word(only) } else { :neither_word }
}

pub view Sentence(parts: List<Part>) {
  for i, part in parts key i {
    if part.tag == "b" { <b class="word" lang="cy">{part.text}</b> } else { {part.text} }
  }
}
