// What the answers show. Anyone may see this, as they could in the paper.
import server/backend { Now }
import ../share/ages { Divide }
import ../share/boundary { Boundary }
import ./access
import ./grouping { Grouping }
import ./meanings { Meaning }
import ./months { month_in_wales }
import ./state { Answer, State }
import ./tally { Reply, Tally }
import ./villages { Village }
import ../share/words { plain_form }

pub data Results { meaning: Meaning, villages: List<Village>, tally: Tally, set_aside: Int }

// This month's meaning, or else the last one before it.
export query latest(db: State, now: Now) -> Results? by anyone {
  claim if succeeds and result is some(shown) {
    counts_what_is_saved(shown, db) and is_published(shown.meaning, db, now)
  }

  claim if succeeds { result?.meaning.id == access.latest_meaning_id(db, now) }

  id = try access.latest_meaning_id(db, now)
  results_of(db, Meaning(id, access.published_meaning(db, id, now), now))
}

export query for_meaning(db: State, now: Now, id: Text) -> Results by anyone {
  claim succeeds
    == (db.meanings.row(id) is some(saved) and saved.details.month <= month_in_wales(now))
  claim if succeeds {
    result.meaning.id == id
      and counts_what_is_saved(result, db)
      and is_published(result.meaning, db, now)
  }

  results_of(db, Meaning(id, access.published_meaning(db, id, now), now))
}

// `commonest` has the two words that the boundary is between, or as many as there are.
// `boundary` is everyone's, and `older` and `younger` are the generations' own.
pub data Summary {
  meaning: Meaning,
  counted: Int,
  commonest: List<Text>,
  boundary: Boundary?,
  older: Boundary?,
  younger: Boundary?,
}

// The summaries come latest first.
pub data Archive { villages: List<Village>, summaries: List<Summary> }

export query archive(db: State, now: Now) -> Archive by anyone {
  claim succeeds and result.villages == villages.in_order(db)
  claim succeeds and every summary in result.summaries {
    is_published(summary.meaning, db, now)
      and sums_up(summary, results_of(db, summary.meaning).tally)
  }

  claim succeeds
    and result.summaries.map(summary => summary.meaning.id)
      == access.published_meanings(db, now).map(((id, _)) => id)

  published = access.published_meanings(db, now)
  summaries = published.map(((id, saved)) => summary_of(db, Meaning(id, saved, now)))
  Archive { villages: villages.in_order(db), summaries }
}

fn summary_of(db: State, meaning: Meaning) -> Summary {
  claim result.meaning == meaning and sums_up(result, results_of(db, meaning).tally)

  found = results_of(db, meaning).tally
  Summary {
    meaning,
    counted: found.words.sum(word => word.count),
    commonest: found.words[..min(found.words.size, 2)].map(word => word.text),
    boundary: found.everyone.boundary,
    older: found.older.boundary,
    younger: found.younger.boundary,
  }
}

fn results_of(db: State, meaning: Meaning) -> Results {
  claim result.meaning == meaning
  claim counts_what_is_saved(result, db)

  valley = villages.in_order(db)
  answers = access.unnamed_answers(db, meaning.id)
  replies =
    replies_from(answers, access.grouping_of(db, meaning.id), valley, meaning.details.divide)
  Results {
    meaning,
    tally: tally.count(replies, valley.size),
    villages: valley,
    set_aside: answers.size - replies.size,
  }
}

fn replies_from(
  answers: [Answer],
  groups: Grouping,
  valley: [Village],
  divide: Divide,
) -> List<Reply> {
  // Each answer gives one reply, unless its spelling is set aside.
  claim result.size == counted(answers, groups).size
  claim every i, reply in result {
    stands_for(reply, counted(answers, groups)[i], groups, valley, divide)
  }

  var replies = List<Reply>()
  for done, answer in answers {
    invariant replies.size == counted(answers[..done], groups).size
    invariant every i, reply in replies {
      stands_for(reply, counted(answers[..done], groups)[i], groups, valley, divide)
    }

    word = groups.word_for(plain_form(answer.spelling)) else continue
    replies.push(Reply {
      spelling: answer.spelling.trim(),
      word,
      village: valley.find_where(village => village.id == answer.village_id)
        else panic("an answer never loses its village"),
      is_older: answer.age_group.is_older(divide),
    })
  }

  replies
}

// ## What the claims mean

// The meaning is as it's saved, and its month has begun.
spec fn is_published(meaning: Meaning, db: State, now: Moment) -> Bool {
  db.meanings.row(meaning.id)?.details == meaning.details
    and meaning.details.month <= month_in_wales(now)
}

spec fn sums_up(summary: Summary, found: Tally) -> Bool {
  summary.boundary == found.everyone.boundary
    and summary.older == found.older.boundary
    and summary.younger == found.younger.boundary
    and summary.counted == found.words.sum(word => word.count)
    and summary.commonest.size == min(found.words.size, 2)
    and every rank, text in summary.commonest { text == found.words[rank].text }
}

// Each function that this calls has a claim that says just what it returns.
spec fn counts_what_is_saved(results: Results, db: State) -> Bool {
  Results { meaning, villages: valley, .. } = results
  (answers, groups) = (access.unnamed_answers(db, meaning.id), access.grouping_of(db, meaning.id))
  valley == villages.in_order(db)
    and results.set_aside == answers.size - counted(answers, groups).size
    and tally.is_tally_of(
      results.tally,
      replies_from(answers, groups, valley, meaning.details.divide),
      valley.size,
    )
}

spec fn counted(answers: [Answer], groups: Grouping) -> [Answer] {
  answers.filter(answer => groups.word_for(plain_form(answer.spelling)) is not none)
}

spec fn stands_for(
  reply: Reply,
  answer: Answer,
  groups: Grouping,
  valley: [Village],
  divide: Divide,
) -> Bool {
  reply.spelling == answer.spelling.trim()
    and groups.word_for(plain_form(answer.spelling)) == reply.word
    and reply.village < valley.size
    and valley[reply.village].id == answer.village_id
    and reply.is_older == (answer.age_group.youngest >= divide.age)
}
