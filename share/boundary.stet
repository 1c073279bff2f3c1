// Finds where along the valley one word gives way to another.

// The two words that a boundary separates. `first` is the commoner in the valley as a whole.
pub type Side = first | second

// How many of one village's answers use each word.
pub data Votes { first: Size, second: Size }

// A line drawn below some villages, with the word `upper` above it and the other word below. A line
// below every village says that `upper` is the word throughout the valley.
pub data Line { villages_above: Size, upper: Side }

// The equally good lines, from the head of the valley down, and how many answers each one leaves on
// the wrong side.
pub data Boundary { lines: List<Line>, wrong: Int }

// The brief's measure of a line, which the claims below are stated in.
pub spec fn on_wrong_side(valley: [Votes], villages_above: Int, upper: Side) -> Int {
  (above, below) = (valley[..villages_above], valley[villages_above..])
  if upper is :first {
    above.sum(votes => votes.second) + below.sum(votes => votes.first)
  } else {
    above.sum(votes => votes.first) + below.sum(votes => votes.second)
  }
}

// Two lines can share a gap by facing opposite ways. The one with the commoner word above is first.
pub spec fn comes_before(a: Line, b: Line) -> Bool {
  a.villages_above < b.villages_above
    or (a.villages_above == b.villages_above and a.upper is :first and b.upper is :second)
}

// Returns none if nobody uses either word, since every line would then be as good as any other.
pub fn find(valley: [Votes]) -> Boundary? {
  claim (result is none) == every votes in valley { votes.first == 0 and votes.second == 0 }

  // There's a line to show, and each one leaves just as many on the wrong side as is reported.
  claim if result is some(found) {
    not found.lines.is_empty() and every line in found.lines {
      1 <= line.villages_above <= valley.size
        and on_wrong_side(valley, line.villages_above, line.upper) == found.wrong
    }
  }

  // Any line that isn't shown is worse.
  claim if result is some(found) {
    every villages_above in 1..=valley.size {
      every upper: Side {
        found.lines.has(Line { villages_above, upper })
          or on_wrong_side(valley, villages_above, upper) > found.wrong
      }
    }
  }

  // The lines come from the head of the valley down, once each, since the page counts them.
  claim if result is some(found) { found.lines.strictly_sorted(comes_before) }

  // Nobody is shown a boundary that fits worse than saying that the whole valley uses one word.
  claim if result is some(found) {
    found.wrong <= valley.sum(votes => votes.first)
      and found.wrong <= valley.sum(votes => votes.second)
  }

  if valley.all(votes => votes.first == 0 and votes.second == 0) { return none }

  var best = Boundary { lines: [], wrong: Int.max_value() }
  for villages_above in 1..=valley.size {
    best.consider(valley, Line { villages_above, upper: :first })
    best.consider(valley, Line { villages_above, upper: :second })
  }

  best
}

fn Boundary.consider(edit self, valley: [Votes], line: Line) {
  wrong = count_for(valley[..line.villages_above], line.upper.other())
    + count_for(valley[line.villages_above..], line.upper)
  if wrong < @wrong { self = Boundary { lines: [], wrong } }
  if wrong == @wrong { @lines.push(line) }
}

fn count_for(villages: [Votes], side: Side) -> Int {
  match side {
    :first => villages.sum(votes => votes.first)
    :second => villages.sum(votes => votes.second)
  }
}

pub table Side.other(self) -> Side {
  :first  => :second
  :second => :first
}
