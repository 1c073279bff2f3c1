// Says whether the line has moved, from the older readers' boundary to the younger readers'.
import ./boundary { Line, Side, Votes }

// Down is toward the foot of the valley.
pub type Direction = down | up

// A boundary can have several equally good lines, so this only says what's true of them all.
pub type Shift =
  // A generation gave neither of the two words.
  | too_early
  // One word holds throughout for a generation, or the words aren't always the same way round.
  | not_comparable
  | unmoved
  // The distances are in villages, and only differ if lines tie.
  | moved(direction: Direction, least: Int, most: Int)
  // Whether it has moved, or which way, depends on which of the tied lines is taken.
  | unclear

// Takes the lines of each generation's boundary, which are none if it has no boundary.
pub fn between(older: [Line], younger: [Line], village_count: Size) -> Shift {
  claim (result is :too_early) == (older.is_empty() or younger.is_empty())
  claim (result is :not_comparable) == any a in older {
    any b in younger { not has_distance(a, b, village_count) }
  }

  // It's said to have stayed put, or to have gone one way, just when every pair of lines agrees.
  claim if result is not (:too_early | :not_comparable) {
    (result is :unmoved) == every a in older {
      every b in younger { distance(a, b, :down) == 0 }
    }
  }

  claim if result is not (:too_early | :not_comparable) {
    every way: Direction {
      (result is :moved(direction, _, _) and direction == way) == every a in older {
        every b in younger { distance(a, b, way) > 0 }
      }
    }
  }

  // The distances are those of the nearest pair of lines and the farthest.
  claim if result is :moved(direction, least, most) {
    older.all(a => younger.all(b => least <= distance(a, b, direction) <= most))
      and older.any(a => younger.any(b => distance(a, b, direction) == least))
      and older.any(a => younger.any(b => distance(a, b, direction) == most))
  }

  (older_highest, older_lowest) = span(older) else return :too_early
  (younger_highest, younger_lowest) = span(younger) else return :too_early
  if max(older_lowest, younger_lowest) >= village_count { return :not_comparable }
  if older.any(a => younger.any(b => a.upper != b.upper)) { return :not_comparable }

  (least_down, most_down) = (younger_highest - older_lowest, younger_lowest - older_highest)
  if least_down > 0 { return :moved(:down, least_down, most_down) }
  if most_down < 0 { return :moved(:up, -most_down, -least_down) }
  if least_down == most_down { :unmoved } else { :unclear }
}

// How many villages are above the highest of these lines, and above the lowest.
fn span(lines: [Line]) -> (Int, Int)? {
  places = lines.map(line => Int(line.villages_above))
  (try places.min(), try places.max())
}

// The paper never prints a move that the answers don't bear out. In the villages that the line is
// said to have crossed, taken together, one of the two words leads among older readers and the
// other among younger ones. That's so for any of the tied lines.
pub proof fn a_move_is_in_the_answers(older: [Votes], younger: [Votes], from: Line, to: Line) {
  require older.size == younger.size
  require lines_for(older).has(from) and lines_for(younger).has(to)
  claim if between(lines_for(older), lines_for(younger), older.size) is :moved(way, _, _) {
    (top, bottom) = if way is :down { (from, to) } else { (to, from) }
    gained = if way is :down { from.upper } else { from.upper.other() }
    lead(younger[top.villages_above..bottom.villages_above], gained) > 0
      and lead(older[top.villages_above..bottom.villages_above], gained) < 0
  }

  // Each generation's line fits its own answers better than the other's line does.
  high = min(from.villages_above, to.villages_above)
  low = max(from.villages_above, to.villages_above)
  cost_of_lowering(older, high, low, from.upper)
  cost_of_lowering(younger, high, low, from.upper)
  if between(lines_for(older), lines_for(younger), older.size) is :moved(_, _, _) {
    prove from.upper == to.upper
    prove not lines_for(older).has(to) and not lines_for(younger).has(from)
  }
}

proof fn cost_of_lowering(valley: [Votes], high: Int, low: Int, upper: Side) {
  require 0 <= high <= low <= valley.size
  claim boundary.on_wrong_side(valley, low, upper)
    == boundary.on_wrong_side(valley, high, upper) - lead(valley[high..low], upper)
}

// ## What the claims mean

spec fn lines_for(valley: [Votes]) -> [Line] {
  found = boundary.find(valley) else return []
  found.lines
}

// How many more answers in these villages use one word than the other.
spec fn lead(villages: [Votes], side: Side) -> Int {
  (first, second) = (villages.sum(votes => votes.first), villages.sum(votes => votes.second))
  if side is :first { first - second } else { second - first }
}

// Both lines are inside the valley, with the same word above them.
spec fn has_distance(a: Line, b: Line, village_count: Int) -> Bool {
  a.villages_above < village_count and b.villages_above < village_count and a.upper == b.upper
}

// How many villages there are between two lines. It's negative if `to` lies the other way.
spec fn distance(from: Line, to: Line, direction: Direction) -> Int {
  match direction {
    :down => to.villages_above - from.villages_above
    :up => from.villages_above - to.villages_above
  }
}
