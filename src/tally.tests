import ../share/boundary { Line, Side }

fn said(word: Str, village: Size = 0, is_older: Bool = true) -> Reply {
  Reply { spelling: word, word, village, is_older }
}

test "words that tie go from A to Z, whatever their accents" {
  replies = ["llidiart", "giât", "llidiart", "gât", "clwyd"].map(word => said(word))
  expect count(replies, 1).words.map(word => word.text) == ["llidiart", "clwyd", "gât", "giât"]
}

test "a bar has the five commonest words, and the rest together" {
  replies = ["g", "g", "a", "b", "c", "d", "e", "f"].map(word => said(word, 1))
  expect count(replies, 2).everyone.bars
    == [Bar { counts: [0, 0, 0, 0, 0], others: 0 }, Bar { counts: [2, 1, 1, 1, 1], others: 2 }]
}

test "there's no boundary until there are two words" {
  expect count([], each(0, 3)).everyone.boundary is none
  expect count([said("iet", 0), said("iet", 2)], 3).everyone.boundary is none
}

type Said = clwyd | iet | llidiart
type Place = Int where 0 <= it <= 4

test "each generation's boundary matches one that's found by looking at every answer" (
  drawn: List<(Said, Place, Bool)>,
) {
  replies = drawn.map(((word, village, is_older)) => said(word.name, village, is_older))
  tally = count(replies, 5)
  expect tally.everyone.bars.sum(it => it.counts.sum() + it.others) == replies.size

  used =
    Said.all.map(word => Text(word.name)).filter(word => replies.any(reply => reply.word == word))
  ranked = used.sorted_by(word => -replies.count(reply => reply.word == word))
  expect tally.words.map(word => word.text) == ranked

  [first, second, ..] = ranked else return
  expect tally.everyone.boundary == slow_boundary(replies, first, second)
  expect tally.older.boundary == slow_boundary(replies.filter(it => it.is_older), first, second)
  expect tally.younger.boundary
    == slow_boundary(replies.filter(it => not it.is_older), first, second)
}

fn slow_boundary(replies: [Reply], first: Str, second: Str) -> Boundary? {
  relevant = replies.filter(reply => reply.word == first or reply.word == second)
  if relevant.is_empty() { return none }

  var scored = List<(Line, Int)>()
  for villages_above in 1..=5 {
    for upper in Side.all {
      upper_word = if upper is :first { first } else { second }
      wrong =
        relevant.count(reply => (reply.village < villages_above) != (reply.word == upper_word))
      scored.push((Line { villages_above, upper }, wrong))
    }
  }

  fewest = try scored.map(it => it.1).min()
  Boundary { lines: scored.filter(it => it.1 == fewest).map(it => it.0), wrong: fewest }
}
