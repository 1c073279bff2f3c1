// One meaning: its question, the reader's answer, and what everyone's answers show.
import messages
import ../../src/answers { Mine }
import ../../src/results { Results }
import ./answer_card { AnswerCard }
import ./findings { Findings }
import ./layout { Shell }
import ./wording { StatusBadge, month_name }

table Say                | text: Literal? {
  question(prompt: Text) | `What’s your word for <b>{prompt}</b>?`
  welcome                | `Where does your word stop, and your neighbour’s begin?`
  nothing_yet            | `Each month we ask for the word you grew up with, and find where along the valley it gives way to another. The first meaning is on its way.`
}

Say is translated

view ThisMonth() at "/" in Shell {
  live latest = await Server.results.latest()
  live mine = await Server.answers.mine(none)

  if @latest is some(shown) {
    <MeaningPage key={shown.meaning.id} results={shown} mine={@mine}/>
  } else {
    <div class="question">
      <div class="stack"><h1>{say(:welcome)}</h1><p>{say(:nothing_yet)}</p></div>
    </div>
  }
}

view MeaningScreen(id: Text) at "/meanings/{id}" in Shell {
  live shown = await Server.results.for_meaning(id)
  live mine = await Server.answers.mine(id)

  <title>{@shown.meaning.details.prompt}</title>
  <MeaningPage results={@shown} mine={@mine}/>
}

view MeaningPage(results: Results, mine: Mine?) {
  live details = results.meaning.details

  <div class="question">
    <div class="stack">
      <p class="row month">
        {month_name(@details.month)} <StatusBadge status={results.meaning.status}/>
      </p>
      <h1>
        for i, part in say_parts(:question(@details.prompt)) key i {
          if part.tag == "b" { <em>{part.text}</em> } else { {part.text} }
        }
      </h1>
      if not @details.hint.is_blank() { <p>{@details.hint}</p> }
    </div>
    <AnswerCard meaning={results.meaning} villages={results.villages} mine={mine}/>
  </div>
  <Findings results={results}/>
}
