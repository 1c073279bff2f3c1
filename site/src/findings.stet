// What the answers to one meaning show: the whole valley, each generation, and every word.
import fields
import locale
import messages
import extra/data_table
import widgets/tooltips
import ../../share/visible_text { visible }
import ../../src/results { Results }
import ../../src/tally { Chart, Word }
import ./shift_verdict { ShiftVerdict }
import ./valley_chart { Legend, Scale, ValleyChart, answers_in }
import ./verdict { Verdict }
import ./wording { in_a_sentence }

table Say                     | text: Literal? {
  empty                       | `No words yet. The first answer will start the chart.`
  everyone                    | `Along the valley`
  generations                 | `Has the line moved?`
  older(age: Int)             | `Older readers, {age} and over`
  younger(age: Int)           | `Younger readers, under {age}`
  scale                       | `What the bars show`
  counts                      | `Answers`
  shares                      | `Shares`
  fit(wrong: Int, total: Int) | `On the wrong side: {wrong} of {total} who gave one of these two words.`
  tied_words(words: Text)     | `{words} have as many answers as each other, so the two words to compare were taken from A to Z.`
  every_word                  | `Every word`
  word                        | `Word`
  share                       | `Share`
  spellings                   | `As readers spelled it`
  set_aside(count: Int)       | `Answers that the editor has set aside: {count}`
}

Say is translated

pub view Findings(results: Results) {
  live tally = results.tally
  live age = results.meaning.details.divide.age
  var scale = Scale.counts

  if @tally.words.is_empty() {
    <p class="empty">{say(:empty)}</p>
  } else {
    <section id="everyone" class="card stack">
      <header><h2>{say(:everyone)}</h2> <ScalePicker scale={edit @scale}/></header>
      <Finding results={results} chart={@tally.everyone} scale={@scale}/>
      <Legend results={results}/>
      <TieNotice words={@tally.words}/>
    </section>
    <h2>{say(:generations)}</h2>
    <ShiftVerdict
      villages={results.villages}
      words={@tally.words.map(word => word.text)}
      older={@tally.older.boundary}
      younger={@tally.younger.boundary}
    />
    <div class="generations">
      <section id="older" class="card">
        <h3>{say(:older(@age))}</h3>
        <Finding results={results} chart={@tally.older} scale={@scale}/>
      </section>
      <section id="younger" class="card">
        <h3>{say(:younger(@age))}</h3>
        <Finding results={results} chart={@tally.younger} scale={@scale}/>
      </section>
    </div>
    <h2>{say(:every_word)}</h2>
    <WordTable words={@tally.words}/>
    <tooltips.Tooltips/>
  }
  if results.set_aside > 0 { <p class="muted">{say(:set_aside(results.set_aside))}</p> }
}

view Finding(results: Results, chart: Chart, scale: Scale) {
  <div>
    <Verdict
      villages={results.villages}
      words={results.tally.words.map(word => word.text)}
      counted={chart.bars.sum(answers_in)}
      boundary={chart.boundary}
    />
    if chart.boundary is some(found) {
      total = chart.bars.sum(bar => bar.counts[0] + bar.counts[1])
      <p class="muted fit">{say(:fit(found.wrong, total))}</p>
    }
  </div>
  <ValleyChart results={results} chart={chart} scale={scale}/>
}

view ScalePicker(edit scale: Scale) {
  <div class="segmented" role="group" aria-label={say(:scale)}>
    <button aria-pressed={@scale is :counts} on.click={@scale = :counts}>{say(:counts)}</button>
    <button aria-pressed={@scale is :shares} on.click={@scale = :shares}>{say(:shares)}</button>
  </div>
}

// Says so if a third word has as good a claim to the boundary as the second.
view TieNotice(words: List<Word>) {
  if words is [_, second, third, ..] and second.count == third.count {
    tied = words.filter(word => word.count == second.count).map(word => "“{word.text}”")
    <p class="alert">{say(:tied_words(in_a_sentence(tied)))}</p>
  }
}

data WordRow { word: Text, count: Int, share: F64, spellings: Text }

WordRow is fields.Fields

view WordTable(words: List<Word>) {
  live total = words.sum(word => word.count)
  live rows = words.map(word => WordRow {
    word: word.text,
    count: word.count,
    share: F64(word.count) / F64(@total),
    spellings: word.spellings
      .map(spelled => "{visible(spelled.text)} ({spelled.count})")
      .join(", "),
  })

  live columns = [
    data_table.column("word", say(:word), cell_class: "word"),
    data_table.column("count", say(:counts)),
    data_table.column("share", say(:share)),
    data_table.column("spellings", say(:spellings), sortable: false, cell_class: "wrap"),
  ]
  live table = data_table.table(@rows, row => row.word, @columns)

  <data_table.Table table={@table} label={say(:every_word)}>
    view cell(row, field) {
      if field == "share" {
        "{locale.percent(row.share)}"
      } else {
        "{@table.cell_text(row, field)}"
      }
    }
  </data_table.Table>
  if @table.page_count > 1 { <data_table.Footer table={@table}/> }
}
