import ./boundary { Votes }

// Each letter is a village, where a generation gave the first word (a), the second (b) or neither.
fn shift_of(older: Str, younger: Str) -> Shift {
  between(lines_for(older), lines_for(younger), older.size)
}

fn lines_for(villages: Str) -> List<Line> {
  valley = villages.bytes.map(said => Votes {
    first: if said == 'a' { 1 } else { 0 },
    second: if said == 'b' { 1 } else { 0 },
  })

  boundary.find(valley)?.lines else []
}

test "the line moves from the older readers' to the younger readers', whichever word is above" {
  expect shift_of("abbb", "aaab") == :moved(:down, 2, 2)
  expect shift_of("baaa", "bbba") == :moved(:down, 2, 2)
  expect shift_of("aabb", "abbb") == :moved(:up, 1, 1)
  expect shift_of("abbb", "abbb") == :unmoved
}

test "there's no distance if a word holds throughout, or the words are the other way round" {
  expect shift_of("abbb", each("aaaa", "bbbb", "baaa", "bbba")) == :not_comparable
  expect shift_of(each("aaaa", "bbbb"), each("abbb", "aaaa")) == :not_comparable
  expect shift_of("a", each("a", "b")) == :not_comparable
}

test "it's too early if a generation gave neither word, whatever the other did" {
  expect shift_of("....", each("abbb", "aaaa", "....")) == :too_early
  expect shift_of(each("abbb", "aaaa"), "....") == :too_early
}

test "tied lines that all lie one way give the least distance and the most" {
  expect shift_of("a.bb", "aaab") == :moved(:down, 1, 2)
  expect shift_of("aaa.b", "a.bbb") == :moved(:up, 1, 3)
}

test "tied lines that meet or cross leave it unclear, even if they're the same for both" {
  expect shift_of("a.bb", each("abbb", "aabb", "a.bb", "aa.b")) == :unclear
  expect shift_of("aabbaabb", "aaaabbbb") == :unclear
}

test "there's no distance if just one of the tied lines has none" {
  expect shift_of("abbb", each("aaa.", ".bbb", "abba")) == :not_comparable
}
