// Cuts each ring where it passes under earlier thread, for the pictures.
import ./laid { Laid }
import ./patch { Patch }
import ./temari { Temari }
import ./underpass { Meeting, Underpass }

// A part of one side of a ring.
pub data Piece { side: Size, patch: Patch }

// For each ring, returns the pieces that show just after it's stitched: all of it, except where it
// passes under earlier thread. Painting these in order gives the ball at any stage.
pub fn exposed_pieces(ball: Temari) -> List<List<Piece>> {
  (rings, requests) = (ball.rings.map(laid.lay), ball.pattern.underpasses)
  List.filled_by(rings.size, index => exposed(requests, rings[index], rings[..index]))
}

fn exposed(requests: [Underpass], ring: Laid, earlier_rings: [Laid]) -> List<Piece> {
  var sides: List<List<Patch>> = ring.strands.map(side => copy [side.footprint][..])
  for earlier in earlier_rings {
    if not ring.may_overlap(earlier) { continue }

    meeting = Meeting(requests, ring.band, earlier.band)
    for side, thread in ring.strands {
      for other in earlier.strands {
        if meeting.is_under(thread.enters(other))
            and not thread.footprint.is_clear_of(other.bounds) {
          sides[side] = sides[side].flat_map(part => part.without(other.bounds))
        }
      }
    }
  }

  var pieces = List<Piece>()
  for side, patches in sides {
    pieces.append(patches.map(part => Piece { side, patch: part }))
  }

  pieces
}
