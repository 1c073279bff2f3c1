// Puts a boundary into words.
import messages
import ../../share/boundary { Boundary, Line, Side }
import ../../src/results { Results }
import ../../src/tally { Chart }

table Say                | text: Literal? {
  no_answers             | `Nobody has answered yet.`
  one_word(word: Text)   | `Everyone so far says <b>{word}</b>, so there’s no boundary to draw.`
  neither_word           | `Nobody in this group has given either word yet.`
  gives_way(upper: Text, lower: Text, above: Text, below: Text) | `<b>{upper}</b> gives way to <b>{lower}</b> between {above} and {below}.`
  throughout(word: Text) | `<b>{word}</b> holds throughout the valley, with no boundary.`
  tie(count: Int)        | `{count} positions fit equally well:`
}

Say is translated

pub fn word_on(results: Results, side: Side) -> Text { results.tally.words[Int(side)].text }

pub view Verdict(results: Results, chart: Chart) {
  <div class="verdict">
    if chart.boundary is some(found) {
      <Positions results={results} found={found}/>
    } else {
      <p>
        match results.tally.words {
          [] => <Sentence message={:no_answers}/>
          [only] => <Sentence message={:one_word(only.text)}/>
          else => <Sentence message={:neither_word}/>
        }
      </p>
    }
  </div>
}

view Positions(results: Results, found: Boundary) {
  if found.lines is [only] {
    <p><Sentence message={describe(results, only)}/></p>
  } else {
    <p>{say(:tie(found.lines.size))}</p>
    <ul>
      for i, line in found.lines key i { <li><Sentence message={describe(results, line)}/></li> }
    </ul>
  }
}

fn describe(results: Results, line: Line) -> Say {
  upper = word_on(results, line.upper)
  below = results.villages.get(line.villages_above) else return :throughout(upper)
  above = results.villages[line.villages_above - 1]
  :gives_way(upper, word_on(results, line.upper.other()), above.name, below.name)
}

view Sentence(message: Say) {
  for i, part in say_parts(message) key i {
    if part.tag == "b" { <b class="word" lang="cy">{part.text}</b> } else { {part.text} }
  }
}
