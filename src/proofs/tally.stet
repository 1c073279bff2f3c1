// The lemmas behind tally.stet's claims. Each says that some counts add up to another.
part of tally

proof fn words_add_up(replies: [Reply], words: [Text]) {
  require words.all_distinct(word => word)
  claim words.sum(word => uses(replies, word)) == replies.count(reply => words.has(reply.word))

  if words.size > 0 { words_add_up(replies, words[..words.size - 1]) }
}

proof fn listed_words_add_up(replies: [Reply], words: [Word]) {
  require replies.all(reply => words.any(word => word.text == reply.word))
  require words.all_distinct(word => word.text)
  require words.all(word => word.count == uses(replies, word.text))
  claim words.sum(word => word.count) == replies.size

  texts = words.map(word => word.text)
  words_add_up(replies, texts)
  prove every reply in replies { texts.has(reply.word) }
  prove words.sum(word => word.count) == texts.sum(text => uses(replies, text))
}

// If each village has an amount that counts some of its answers, then the amounts of the villages
// above a line count those answers above it.
proof fn villages_add_up<T: Exact>(
  villages: [T],
  amount: fn(T) -> Int,
  replies: [Reply],
  is_counted: fn(Reply) -> Bool,
  above: Int,
) {
  require 0 <= above <= villages.size
  require every place, village in villages {
    amount(village) == replies.count(reply => reply.village == place and is_counted(reply))
  }

  claim villages[..above].sum(amount)
    == replies.count(reply => reply.village < above and is_counted(reply))

  if above > 0 {
    villages_add_up(villages, amount, replies, is_counted, above - 1)
  }
}

proof fn generations_add_up(
  replies: [Reply],
  commonest: [Text],
  village: Int,
  both: Bar,
  older: Bar,
  younger: Bar,
) {
  require is_bar_of(both, replies, commonest, village)
  require is_bar_of(older, replies.filter(reply => reply.is_older), commonest, village)
  require is_bar_of(younger, replies.filter(reply => not reply.is_older), commonest, village)
  claim is_sum_of(both, older, younger)

  prove every rank, total in both.counts { total == older.counts[rank] + younger.counts[rank] }
  prove both.counts.sum() == older.counts.sum() + younger.counts.sum()
  prove height(both) == height(older) + height(younger)
}

// This carries what `boundary.find` claims of each village's votes over to the answers.
proof fn votes_stand_for_answers(valley: [Votes], replies: [Reply], first: Text, second: Text) {
  require every reply in replies { reply.village < valley.size }
  require every place, votes in valley {
    votes.first == replies.count(reply => reply.village == place and reply.word == first)
      and votes.second == replies.count(reply => reply.village == place and reply.word == second)
  }

  claim valley.all(votes => votes.first == 0 and votes.second == 0)
    != replies.any(reply => reply.word == first or reply.word == second)
  claim every above in 1..=valley.size {
    every upper: Side {
      boundary.on_wrong_side(valley, above, upper)
        == misplaced(replies, first, second, above, upper)
    }
  } by {
    sides_add_up(valley, votes => votes.first, replies, first, above)
    sides_add_up(valley, votes => votes.second, replies, second, above)
  }

  sides_add_up(valley, votes => votes.first, replies, first, 0)
  sides_add_up(valley, votes => votes.second, replies, second, 0)
}

proof fn sides_add_up(
  valley: [Votes],
  amount: fn(Votes) -> Int,
  replies: [Reply],
  word: Text,
  above: Int,
) {
  require 0 <= above <= valley.size
  require every reply in replies { reply.village < valley.size }
  require every place, votes in valley {
    amount(votes) == replies.count(reply => reply.village == place and reply.word == word)
  }

  claim valley[..above].sum(amount)
    == replies.count(reply => reply.village < above and reply.word == word)
  claim valley[above..].sum(amount)
    == replies.count(reply => reply.village >= above and reply.word == word)

  villages_add_up(valley, amount, replies, reply => reply.word == word, above)
  villages_add_up(valley, amount, replies, reply => reply.word == word, valley.size)
}
