// Every meaning so far, and the places in the valley where their boundaries gather.
import messages
import ../../src/answers
import ../../src/results { Archive, Summary }
import ../../src/villages { Village }
import ./layout { Shell }
import ./positions { Gap, gap_below }
import ./shift_verdict { ShiftVerdict }
import ./verdict { Verdict }
import ./wording { StatusBadge, month_name }

table Say             | text: Literal? {
  title               | `The words so far`
  introduction        | `Missed a month? You can still answer any meaning that’s open.`
  empty               | `No meanings have been posed yet.`
  answers(count: Int) | `{count, plural, one {# answer} other {# answers}}`
  answered            | `You’ve answered`
  valley              | `Where the lines fall`
  valley_key          | `A dashed label is one of several equally good positions.`
  tied                | `(tied)`
}

Say is translated

view ArchiveScreen() at "/meanings" in Shell {
  live archive = await Server.results.archive()
  live answered_ids = await Server.answers.answered_meanings()

  <title>{say(:title)}</title>
  <hgroup><h1>{say(:title)}</h1><p>{say(:introduction)}</p></hgroup>
  if @archive.summaries.is_empty() {
    <p class="empty">{say(:empty)}</p>
  } else {
    <div class="archive">
      <div class="stack">
        for summary in @archive.summaries key summary.meaning.id {
          <SummaryCard
            summary={summary}
            villages={@archive.villages}
            is_answered={@answered_ids.has(summary.meaning.id)}
          />
        }
      </div>
      <Valley archive={@archive}/>
    </div>
  }
}

view SummaryCard(summary: Summary, villages: List<Village>, is_answered: Bool) {
  live meaning = summary.meaning

  <article class="card">
    <div class="row">
      <h2><a href="/meanings/{@meaning.id}">{@meaning.details.prompt}</a></h2>
      if is_answered { <span class="badge primary">{say(:answered)}</span> }
      <StatusBadge status={@meaning.status}/>
    </div>
    <small class="muted">
      "{month_name(@meaning.details.month)} · {say(:answers(summary.counted))}"
    </small>
    <Verdict
      villages={villages}
      words={summary.commonest}
      counted={summary.counted}
      boundary={summary.boundary}
    />
    <ShiftVerdict
      villages={villages}
      words={summary.commonest}
      older={summary.older}
      younger={summary.younger}
    />
  </article>
}

view Valley(archive: Archive) {
  <aside class="card stack">
    <h2>{say(:valley)}</h2>
    <ol class="course">
      for place, village in archive.villages {
        <li>
          <b>{village.name}</b>
          if gap_below(place + 1, archive.villages) is some(gap) {
            <Crossings summaries={archive.summaries} gap={gap}/>
          }
        </li>
      }
    </ol>
    <small class="muted">{say(:valley_key)}</small>
  </aside>
}

// The meanings whose boundaries fall in one gap between villages.
view Crossings(summaries: List<Summary>, gap: Gap) {
  <div class="crossings">
    for summary in summaries key summary.meaning.id {
      lines = summary.boundary?.lines else continue
      if lines.any(line => line.villages_above == gap.villages_above) {
        <a href="/meanings/{summary.meaning.id}" class.tied={lines.size > 1}>
          {summary.meaning.details.prompt}
          if lines.size > 1 { <span class="sr-only">" {say(:tied)}"</span> }
        </a>
      }
    }
  </div>
}
