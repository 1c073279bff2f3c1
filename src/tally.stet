// Counts the answers to one meaning: its words, its bars and its boundaries.
import text_search
import ../share/boundary { Boundary, Votes }

// An answer with nothing left to say whose it is. `village` counts from the head of the valley.
pub data Reply { spelling: Text, word: Text, village: Size, is_older: Bool }

pub data Spelled { key text: Text, count: Size }
pub data Word { key text: Text, count: Size, spellings: List<Spelled> }

// One village's answers. `counts` has one for each of the commonest words, in the order of
// `Tally.words`, and `others` is the rest.
pub data Bar { counts: List<Size>, others: Size }

pub data Chart { bars: List<Bar>, boundary: Boundary? }

// The words come commonest first. Each chart's boundary is between the first two.
pub data Tally { words: List<Word>, everyone: Chart, older: Chart, younger: Chart }

// More colors than this are hard to tell apart.
const words_in_a_bar = 5

pub fn count(replies: [Reply], village_count: Size) -> Tally {
  words = ranked_words(replies)
  commonest = words[..min(words.size, words_in_a_bar)].map(word => word.text)
  Tally {
    words,
    everyone: chart(replies, commonest, village_count),
    older: chart(replies.filter(reply => reply.is_older), commonest, village_count),
    younger: chart(replies.filter(reply => not reply.is_older), commonest, village_count),
  }
}

fn ranked_words(replies: [Reply]) -> List<Word> {
  var typed_for = Map<Text, List<Text>>()
  for reply in replies { typed_for.get_or_insert(reply.word, []).push(reply.spelling) }

  var words = List<Word>()
  for text, typed in typed_for {
    words.push(Word { text, count: typed.size, spellings: ranked_spellings(typed) })
  }

  words.sorted_by(word => (-word.count, text_search.fold(word.text), copy word.text))
}

pub fn ranked_spellings(typed: [Text]) -> List<Spelled> {
  var spellings = Map<Text, Spelled>()
  for text in typed {
    spellings.get_or_insert(text, Spelled { text, count: 0 }).count += 1
  }

  spellings.values().sorted_by(spelled => (-spelled.count, copy spelled.text))
}

fn chart(replies: [Reply], commonest: [Text], village_count: Size) -> Chart {
  bars = List.filled_by(village_count, village => bar(replies, commonest, village))
  if commonest.size < 2 { return Chart { bars, boundary: none } }

  valley = bars.map(drawn => Votes { first: drawn.counts[0], second: drawn.counts[1] })
  Chart { bars, boundary: boundary.find(valley) }
}

fn bar(replies: [Reply], commonest: [Text], village: Int) -> Bar {
  here = replies.filter(reply => reply.village == village)
  Bar {
    counts: commonest.map(word => here.count(reply => reply.word == word)),
    others: here.count(reply => not commonest.has(reply.word)),
  }
}
