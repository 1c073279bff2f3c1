fn valley_of(counts: [(u8, u8)]) -> List<Votes> {
  counts.map(((first, second)) => Votes { first, second })
}

fn below(villages_above: Size, upper: Side) -> Line { Line { villages_above, upper } }

test "a clean change has one line, whichever word is at the head" {
  expect find(valley_of([(4, 0), (3, 0), (0, 5)]))
    == Boundary { lines: [below(2, :first)], wrong: 0 }
  expect find(valley_of([(1, 4), (3, 1), (5, 0)]))
    == Boundary { lines: [below(1, :second)], wrong: 2 }
}

test "answers are counted, and not villages" {
  expect find(valley_of([(2, 0), (0, 1), (0, 1), (9, 0), (0, 3)]))
    == Boundary { lines: [below(4, :first)], wrong: 2 }
}

test "the gaps on both sides of an empty or evenly split village tie" {
  expect find(valley_of([(3, 0), (0, 0), (2, 2), (0, 3)]))
    == Boundary { lines: [below(1, :first), below(2, :first), below(3, :first)], wrong: 2 }
}

test "lines that tie can be far apart, and can face opposite ways" {
  expect find(valley_of([(2, 0), (0, 2), (0, 1), (2, 0)]))
    == Boundary { lines: [below(1, :first), below(3, :second)], wrong: 2 }
}

test "where every line ties, each is listed once and in order" {
  expect find(valley_of([(1, 1), (2, 2)]))?.lines
    == [below(1, :first), below(1, :second), below(2, :first), below(2, :second)]
}

test "a word that leads everywhere has no line inside the valley" {
  expect find(valley_of([(3, 1), (2, 0), (4, 1)]))
    == Boundary { lines: [below(3, :first)], wrong: 2 }
  expect find(valley_of([(1, 2)])) == Boundary { lines: [below(1, :second)], wrong: 1 }
}

test "there's no boundary without answers" {
  expect find([]) is none and find(valley_of([(0, 0), (0, 0)])) is none
}
