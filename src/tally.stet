// Counts the answers to one meaning: its words, its bars and its boundaries.
part proofs/tally

import text_search
import ../share/boundary { Boundary, Side, Votes }

// An answer with nothing left to say whose it is. `village` counts from the head of the valley.
pub data Reply { spelling: Text, word: Text, village: Size, is_older: Bool }

pub data Spelled { key text: Text, count: Size }
pub data Word { key text: Text, count: Size, spellings: List<Spelled> }

// One village's answers. `counts` has one for each of the commonest words, in the order of
// `Tally.words`, and `others` is the rest.
pub data Bar { counts: List<Size>, others: Size }

pub data Chart { bars: List<Bar>, boundary: Boundary? }

// The words come commonest first. Each chart's boundary is between the first two.
pub data Tally { words: List<Word>, everyone: Chart, older: Chart, younger: Chart }

// More colors than this are hard to tell apart.
const words_in_a_bar = 5

pub fn count(replies: [Reply], village_count: Size) -> Tally {
  proved require every reply in replies { reply.village < village_count }
  claim is_tally_of(result, replies, village_count)

  // No word is left out of the boundary in favor of one that fewer readers gave.
  claim if result.words is [first, second, ..] {
    first.text != second.text and every other: Text {
      other == first.text
        or uses(replies, other) <= uses(replies, second.text) <= uses(replies, first.text)
    }
  }

  // No answer is lost, drawn twice or drawn in another village.
  claim every village, drawn in result.everyone.bars {
    height(drawn) == replies.count(reply => reply.village == village)
  }

  claim result.everyone.bars.sum(height) == replies.size
  claim result.words.sum(word => word.count) == replies.size

  // The older and younger bars add up to everyone's, segment by segment.
  claim every village, both in result.everyone.bars {
    is_sum_of(both, result.older.bars[village], result.younger.bars[village])
  } by {
    generations_add_up(
      replies,
      charted(result.words),
      village,
      both,
      result.older.bars[village],
      result.younger.bars[village],
    )
  }

  words = ranked_words(replies)
  commonest = words[..min(words.size, words_in_a_bar)].map(word => word.text)
  Tally {
    words,
    everyone: chart(replies, commonest, village_count),
    older: chart(replies.filter(reply => reply.is_older), commonest, village_count),
    younger: chart(replies.filter(reply => not reply.is_older), commonest, village_count),
  }
}

// The replies come in the order of their readers' ids, so any trace of it could say whose is whose.
pub proof fn order_is_hidden(replies: [Reply], shuffled: [Reply], village_count: Size) {
  require is_permutation(replies, shuffled)
  require every reply in replies { reply.village < village_count }
  claim count(replies, village_count) == count(shuffled, village_count)

  (one, other) = (count(replies, village_count), count(shuffled, village_count))
  tallies_agree(one, other, replies, shuffled, village_count)
}

fn ranked_words(replies: [Reply]) -> List<Word> {
  claim lists_words(result, replies)
  claim result.sum(word => word.count) == replies.size

  var typed_for = Map<Text, List<Text>>()
  for done, reply in replies {
    invariant every word: Text { typed_for.has(word) == (uses(replies[..done], word) > 0) }
    invariant every word, typed in typed_for { typed == spellings_of(replies[..done], word) }

    typed_for.get_or_insert(reply.word, []).push(reply.spelling)
  }

  prove every reply in replies { typed_for.has(reply.word) }
  var words = List<Word>()
  for text, typed in typed_for {
    invariant words.all_distinct(word => word.text)
    invariant every word in words { typed_for.has(word.text) and not _rest.has(word.text) }
    invariant every given, _ in typed_for {
      _rest.has(given) or words.any(word => word.text == given)
    }

    invariant every word in words {
      word.count == uses(replies, word.text)
        and lists_spellings(word.spellings, spellings_of(replies, word.text))
    }

    words.push(Word { text, count: typed.size, spellings: ranked_spellings(typed) })
  }

  prove replies.all(reply => words.any(word => word.text == reply.word))
  proof listed_words_add_up(replies, words)
  words.sorted_by(word => (-word.count, text_search.fold(word.text), copy word.text))
}

pub fn ranked_spellings(typed: [Text]) -> List<Spelled> {
  claim lists_spellings(result, typed)

  var spellings = Map<Text, Spelled>()
  for done, text in typed {
    invariant every other: Text { spellings.has(other) == typed[..done].has(other) }
    invariant every key, spelled in spellings {
      spelled.text == key and spelled.count == typed[..done].count(other => other == key)
    }

    spellings.get_or_insert(text, Spelled { text, count: 0 }).count += 1
  }

  spellings.values().sorted_by(spelled => (-spelled.count, copy spelled.text))
}

fn chart(replies: [Reply], commonest: [Text], village_count: Size) -> Chart {
  proved require every reply in replies { reply.village < village_count }
  proved require commonest.all_distinct(word => word)
  claim is_chart_of(result, replies, commonest, village_count)
  claim result.bars.sum(height) == replies.size

  bars = List.filled_by(village_count, village => bar(replies, commonest, village))
  proof villages_add_up(bars, height, replies, _ => true, village_count)
  if commonest.size < 2 { return Chart { bars, boundary: none } }

  valley = bars.map(drawn => Votes { first: drawn.counts[0], second: drawn.counts[1] })
  proof votes_stand_for_answers(valley, replies, commonest[0], commonest[1])
  Chart { bars, boundary: boundary.find(valley) }
}

fn bar(replies: [Reply], commonest: [Text], village: Int) -> Bar {
  proved require commonest.all_distinct(word => word)
  claim result.counts.sum()
    == commonest.sum(word => uses(replies.filter(reply => reply.village == village), word))
  claim is_bar_of(result, replies, commonest, village)

  here = replies.filter(reply => reply.village == village)
  proof words_add_up(here, commonest)
  prove here.count(reply => commonest.has(reply.word))
      + here.count(reply => not commonest.has(reply.word))
    == here.size
  Bar {
    counts: commonest.map(word => here.count(reply => reply.word == word)),
    others: here.count(reply => not commonest.has(reply.word)),
  }
}

// ## What the claims mean

// Each generation is charted from its own answers, with the same words as everyone.
pub spec fn is_tally_of(tally: Tally, replies: [Reply], village_count: Int) -> Bool {
  commonest = charted(tally.words)
  lists_words(tally.words, replies)
    and is_chart_of(tally.everyone, replies, commonest, village_count)
    and is_chart_of(tally.older, replies.filter(reply => reply.is_older), commonest, village_count)
    and is_chart_of(
      tally.younger,
      replies.filter(reply => not reply.is_older),
      commonest,
      village_count,
    )
}

spec fn charted(words: [Word]) -> [Text] { words[..min(words.size, 5)].map(word => word.text) }

spec fn is_chart_of(drawn: Chart, replies: [Reply], commonest: [Text], village_count: Int) -> Bool {
  has_its_boundary = if commonest.size < 2 {
    drawn.boundary is none
  } else {
    is_boundary_of(drawn.boundary, replies, commonest[0], commonest[1], village_count)
  }

  has_its_boundary
    and drawn.bars.size == village_count
    and every village, each_bar in drawn.bars { is_bar_of(each_bar, replies, commonest, village) }
}

// Each segment has the village's answers for its word, and `others` has the rest of them.
spec fn is_bar_of(drawn: Bar, replies: [Reply], commonest: [Text], village: Int) -> Bool {
  drawn.counts.size == commonest.size
    and height(drawn) == replies.count(reply => reply.village == village)
    and every rank, word in commonest {
      drawn.counts[rank] == replies.count(reply => reply.village == village and reply.word == word)
    }
}

spec fn is_sum_of(both: Bar, older: Bar, younger: Bar) -> Bool {
  both.others == older.others + younger.others
    and both.counts.size == older.counts.size == younger.counts.size
    and every rank, total in both.counts { total == older.counts[rank] + younger.counts[rank] }
}

pub spec fn height(drawn: Bar) -> Int { drawn.counts.sum() + drawn.others }

spec fn uses(replies: [Reply], word: Text) -> Int { replies.count(reply => reply.word == word) }

spec fn spellings_of(replies: [Reply], word: Text) -> [Text] {
  replies.filter(reply => reply.word == word).map(reply => reply.spelling)
}

// Each word that was given is listed once, with its own count and spellings.
pub spec fn lists_words(words: [Word], replies: [Reply]) -> Bool {
  replies.all(reply => words.any(word => word.text == reply.word))
    and words.all_distinct(word => word.text)
    and words.all(word => word.count == uses(replies, word.text) and word.count > 0)
    and words.all(word => lists_spellings(word.spellings, spellings_of(replies, word.text)))
    and words.strictly_sorted(outranks)
}

// Words that tie go from A to Z, and their accents only matter if nothing else does.
spec fn outranks(a: Word, b: Word) -> Bool {
  (bare_a, bare_b) = (text_search.fold(a.text), text_search.fold(b.text))
  if a.count != b.count { return a.count > b.count }
  if bare_a != bare_b { bare_a < bare_b } else { a.text < b.text }
}

pub spec fn lists_spellings(spellings: [Spelled], typed: [Text]) -> Bool {
  typed.all(text => spellings.any(spelled => spelled.text == text))
    and spellings.all(
      spelled => spelled.count == typed.count(text => text == spelled.text) and spelled.count > 0
    )
    and spellings.strictly_sorted(
      (a, b) => a.count > b.count or (a.count == b.count and a.text < b.text)
    )
}

// The brief's rule for a boundary, stated of the answers themselves and not of any count of them.
spec fn is_boundary_of(
  shown: Boundary?,
  replies: [Reply],
  first: Text,
  second: Text,
  village_count: Int,
) -> Bool {
  is_either_given = replies.any(reply => reply.word == first or reply.word == second)
  found = shown else return not is_either_given
  is_either_given
    and not found.lines.is_empty()
    and found.lines.strictly_sorted(boundary.comes_before)
    and found.lines.all(line => {
      1 <= line.villages_above <= village_count
        and misplaced(replies, first, second, line.villages_above, line.upper) == found.wrong
    })
    and every villages_above in 1..=village_count {
      every upper: Side {
        found.lines.any(line => line.villages_above == villages_above and line.upper == upper)
          or misplaced(replies, first, second, villages_above, upper) > found.wrong
      }
    }
}

spec fn misplaced(
  replies: [Reply],
  first: Text,
  second: Text,
  villages_above: Int,
  upper: Side,
) -> Int {
  (word_above, word_below) = if upper is :first { (first, second) } else { (second, first) }
  replies.count(reply => reply.village < villages_above and reply.word == word_below)
    + replies.count(reply => reply.village >= villages_above and reply.word == word_above)
}
