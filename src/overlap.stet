// Finds the bands that lie along each other. They don't cross, though one may hide the other.
import ./length { Microns }
import ./temari { Temari }

// Two bands of one figure, by their places in the pattern, and how much of their width they share.
pub data Overlap { first: Size, second: Size, width: Microns }

pub fn all(ball: Temari) -> List<Overlap> {
  // Two bands are listed just if they have the same figure and share some of their width.
  claim every overlap: Overlap { result.has(overlap) == is_real(ball, overlap) }

  claim is_in_order(result)

  var found = List<Overlap>()
  for second in 0..ball.layouts.size {
    for first in 0..second {
      invariant is_in_order(found)
      invariant every overlap: Overlap {
        is_before = (overlap.second, overlap.first) < (second, first)
        found.has(overlap) == (is_real(ball, overlap) and is_before)
      }

      if ball.pattern.bands[first].figure != ball.pattern.bands[second].figure { continue }
      width = ball.layouts[first].growth.shared_width(ball.layouts[second].growth)
      if width > 0 { found.push(Overlap { first, second, width }) }
    }
  }

  found
}

spec fn is_real(ball: Temari, overlap: Overlap) -> Bool {
  Overlap { first, second, width } = overlap
  first < second < ball.layouts.size
    and ball.pattern.bands[first].figure == ball.pattern.bands[second].figure
    and width == ball.layouts[first].growth.shared_width(ball.layouts[second].growth)
    and width > 0
}

// This is strict, so no pair comes twice.
spec fn is_in_order(overlaps: [Overlap]) -> Bool {
  every later in 0..overlaps.size {
    every earlier in 0..later {
      (a, b) = (overlaps[earlier], overlaps[later])
      (a.second, a.first) < (b.second, b.first)
    }
  }
}
