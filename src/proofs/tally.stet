// The lemmas behind tally.stet's claims.
part of tally

// ## Counts that add up

proof fn words_add_up(replies: [Reply], words: [Text]) {
  require words.all_distinct(word => word)
  claim words.sum(word => uses(replies, word)) == replies.count(reply => words.has(reply.word))

  if words.size > 0 { words_add_up(replies, words[..words.size - 1]) }
}

proof fn listed_words_add_up(replies: [Reply], words: [Word]) {
  require replies.all(reply => words.any(word => word.text == reply.word))
  require words.all_distinct(word => word.text)
  require words.all(word => word.count == uses(replies, word.text))
  claim words.sum(word => word.count) == replies.size

  texts = words.map(word => word.text)
  words_add_up(replies, texts)
  prove every reply in replies { texts.has(reply.word) }
  prove words.sum(word => word.count) == texts.sum(text => uses(replies, text))
}

// If each village has an amount that counts some of its answers, then the amounts of the villages
// above a line count those answers above it.
proof fn villages_add_up<T: Exact>(
  villages: [T],
  amount: fn(T) -> Int,
  replies: [Reply],
  is_counted: fn(Reply) -> Bool,
  above: Int,
) {
  require 0 <= above <= villages.size
  require every place, village in villages {
    amount(village) == replies.count(reply => reply.village == place and is_counted(reply))
  }

  claim villages[..above].sum(amount)
    == replies.count(reply => reply.village < above and is_counted(reply))

  if above > 0 {
    villages_add_up(villages, amount, replies, is_counted, above - 1)
  }
}

proof fn generations_add_up(
  replies: [Reply],
  commonest: [Text],
  village: Int,
  both: Bar,
  older: Bar,
  younger: Bar,
) {
  require is_bar_of(both, replies, commonest, village)
  require is_bar_of(older, replies.filter(reply => reply.is_older), commonest, village)
  require is_bar_of(younger, replies.filter(reply => not reply.is_older), commonest, village)
  claim is_sum_of(both, older, younger)

  prove every rank, total in both.counts { total == older.counts[rank] + younger.counts[rank] }
  prove both.counts.sum() == older.counts.sum() + younger.counts.sum()
  prove height(both) == height(older) + height(younger)
}

// This carries what `boundary.find` claims of each village's votes over to the answers.
proof fn votes_stand_for_answers(valley: [Votes], replies: [Reply], first: Text, second: Text) {
  require every reply in replies { reply.village < valley.size }
  require every place, votes in valley {
    votes.first == replies.count(reply => reply.village == place and reply.word == first)
      and votes.second == replies.count(reply => reply.village == place and reply.word == second)
  }

  claim valley.all(votes => votes.first == 0 and votes.second == 0)
    != replies.any(reply => reply.word == first or reply.word == second)
  claim every above in 1..=valley.size {
    every upper: Side {
      boundary.on_wrong_side(valley, above, upper)
        == misplaced(replies, first, second, above, upper)
    }
  } by {
    sides_add_up(valley, votes => votes.first, replies, first, above)
    sides_add_up(valley, votes => votes.second, replies, second, above)
  }

  sides_add_up(valley, votes => votes.first, replies, first, 0)
  sides_add_up(valley, votes => votes.second, replies, second, 0)
}

proof fn sides_add_up(
  valley: [Votes],
  amount: fn(Votes) -> Int,
  replies: [Reply],
  word: Text,
  above: Int,
) {
  require 0 <= above <= valley.size
  require every reply in replies { reply.village < valley.size }
  require every place, votes in valley {
    amount(votes) == replies.count(reply => reply.village == place and reply.word == word)
  }

  claim valley[..above].sum(amount)
    == replies.count(reply => reply.village < above and reply.word == word)
  claim valley[above..].sum(amount)
    == replies.count(reply => reply.village >= above and reply.word == word)

  villages_add_up(valley, amount, replies, reply => reply.word == word, above)
  villages_add_up(valley, amount, replies, reply => reply.word == word, valley.size)
}

// ## The same replies in another order

proof fn tallies_agree(
  one: Tally,
  other: Tally,
  replies: [Reply],
  shuffled: [Reply],
  village_count: Int,
) {
  require is_permutation(replies, shuffled)
  require is_tally_of(one, replies, village_count), is_tally_of(other, shuffled, village_count)
  claim one == other

  words_agree(one.words, other.words, replies, shuffled)
  commonest = charted(one.words)
  charts_agree(one.everyone, other.everyone, replies, shuffled, commonest, village_count)
  charts_agree(
    one.older,
    other.older,
    replies.filter(it => it.is_older),
    shuffled.filter(it => it.is_older),
    commonest,
    village_count,
  )
  charts_agree(
    one.younger,
    other.younger,
    replies.filter(it => not it.is_older),
    shuffled.filter(it => not it.is_older),
    commonest,
    village_count,
  )
}

proof fn spellings_agree(one: [Spelled], other: [Spelled], typed: [Text], shuffled: [Text]) {
  require is_permutation(typed, shuffled)
  require lists_spellings(one, typed), lists_spellings(other, shuffled)
  claim identical(one, other)

  prove every spelled in one { typed.has(spelled.text) and other.has(spelled) }
  prove every spelled in other { shuffled.has(spelled.text) and one.has(spelled) }

  same_members_sorted(
    one,
    other,
    (a, b) => a.count > b.count or (a.count == b.count and a.text < b.text),
  )
}

proof fn words_agree(one: [Word], other: [Word], replies: [Reply], shuffled: [Reply]) {
  require is_permutation(replies, shuffled)
  require lists_words(one, replies), lists_words(other, shuffled)
  claim identical(one, other)

  prove every word in one { other.has(word) } by { word_is_in_both(word, other, replies, shuffled) }
  prove every word in other { one.has(word) } by { word_is_in_both(word, one, shuffled, replies) }

  same_members_sorted(one, other, outranks)
}

proof fn word_is_in_both(word: Word, other: [Word], replies: [Reply], shuffled: [Reply]) {
  require is_permutation(replies, shuffled), lists_words(other, shuffled)
  require word.count == uses(replies, word.text), word.count > 0
  require lists_spellings(word.spellings, spellings_of(replies, word.text))
  claim other.has(word)

  prove uses(shuffled, word.text) == word.count

  if other.first_where(it => it.text == word.text) is some(twin) {
    spellings_agree(
      word.spellings,
      twin.spellings,
      spellings_of(replies, word.text),
      spellings_of(shuffled, word.text),
    )
  }
}

proof fn charts_agree(
  one: Chart,
  other: Chart,
  replies: [Reply],
  shuffled: [Reply],
  commonest: [Text],
  village_count: Int,
) {
  require is_permutation(replies, shuffled)
  require is_chart_of(one, replies, commonest, village_count)
  require is_chart_of(other, shuffled, commonest, village_count)
  claim one == other

  prove every village, drawn in one.bars { drawn.counts == other.bars[village].counts }
  prove every village, drawn in one.bars { drawn == other.bars[village] }

  if one.boundary is some(a) and other.boundary is some(b) {
    prove every above in 1..=village_count {
      every upper: Side {
        misplaced(replies, commonest[0], commonest[1], above, upper)
          == misplaced(shuffled, commonest[0], commonest[1], above, upper)
      }
    }

    prove misplaced(
      shuffled,
      commonest[0],
      commonest[1],
      a.lines[0].villages_above,
      a.lines[0].upper,
    ) >= b.wrong
    prove misplaced(
      replies,
      commonest[0],
      commonest[1],
      b.lines[0].villages_above,
      b.lines[0].upper,
    ) >= a.wrong
    prove a.wrong == b.wrong
    prove every line in a.lines { b.lines.has(line) }
    prove every line in b.lines { a.lines.has(line) }
    same_members_sorted(a.lines, b.lines, boundary.comes_before)
  }
}
