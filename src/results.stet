// What the answers show. Anyone may see this, as they could in the paper.
import server/backend { Now }
import ../share/boundary { Boundary }
import ./access
import ./meanings { Meaning }
import ./state { State }
import ./tally { Reply, Tally }
import ./villages { Village }
import ./words { plain_form }

pub data Results { meaning: Meaning, villages: List<Village>, tally: Tally, set_aside: Int }

// This month's meaning, or else the last one before it.
export query latest(db: State, now: Now) -> Results? by anyone {
  id = try access.latest_meaning_id(db, now)
  results_of(db, Meaning(id, access.published_meaning(db, id, now), now))
}

export query for_meaning(db: State, now: Now, id: Text) -> Results by anyone {
  results_of(db, Meaning(id, access.published_meaning(db, id, now), now))
}

// `commonest` has the two words that the boundary is between, or as many as there are.
pub data Summary { meaning: Meaning, counted: Int, commonest: List<Text>, boundary: Boundary? }

// The summaries come latest first.
pub data Archive { villages: List<Village>, summaries: List<Summary> }

export query archive(db: State, now: Now) -> Archive by anyone {
  published = access.published_meanings(db, now)
  summaries = published.map(((id, saved)) => summary_of(db, Meaning(id, saved, now)))
  Archive { villages: villages.in_order(db), summaries }
}

fn summary_of(db: State, meaning: Meaning) -> Summary {
  found = results_of(db, meaning).tally
  Summary {
    meaning,
    counted: found.words.sum(word => word.count),
    commonest: found.words[..min(found.words.size, 2)].map(word => word.text),
    boundary: found.everyone.boundary,
  }
}

fn results_of(db: State, meaning: Meaning) -> Results {
  valley = villages.in_order(db)
  answers = access.unnamed_answers(db, meaning.id)
  groups = access.grouping_of(db, meaning.id)
  var replies = List<Reply>()
  for answer in answers {
    word = groups.word_for(plain_form(answer.spelling)) else continue
    replies.push(Reply {
      spelling: answer.spelling.trim(),
      word,
      village: valley.find_where(village => village.id == answer.village_id)
        else panic("an answer never loses its village"),
      is_older: answer.age_group.is_older(meaning.details.divide),
    })
  }

  Results {
    meaning,
    tally: tally.count(replies, valley.size),
    villages: valley,
    set_aside: answers.size - replies.size,
  }
}
