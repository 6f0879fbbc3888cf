// Works out the overlaps from the stitching order.
import ./patch { Patch }
import ./sphere { Vector }
import ./strand { Strand }
import ./temari { Ring, Temari }
import ./underpass

// A part of one side of a ring.
pub data Piece { side: Size, patch: Patch }

// For each ring, returns the pieces that show just after it's stitched: all of it, except where it
// passes under earlier thread. Painting these in order gives the ball at any stage.
pub fn exposed_pieces(ball: Temari) -> List<List<Piece>> {
  laid = ball.rings.map(lay)
  List.filled_by(laid.size, index => exposed(ball, laid[index], laid[..index]))
}

// A ring, with what's needed to compare it with many others. No part of it is farther from its
// center than `extent`, in a straight line.
data Laid { band: Size, center: Vector, extent: F64, strands: List<Strand> }

fn lay(ring: Ring) -> Laid {
  center = ring.outline.center
  strands = strand.strands_of(ring)
  corners = strands.flat_map(side => copy side.footprint.corners)
  extent = corners.map(corner => (corner - center).length()).max() else panic("a ring has corners")
  Laid { band: ring.turn.band, center, extent, strands }
}

// The rounds of one band around one center lie side by side, so those never overlap.
fn Laid.may_overlap(self, other: Laid) -> Bool {
  apart = (@center - other.center).length()
  if apart == 0.0 { @band != other.band } else { apart < @extent + other.extent }
}

fn exposed(ball: Temari, ring: Laid, earlier_rings: [Laid]) -> List<Piece> {
  requests = ball.pattern.underpasses[..]
  var sides: List<List<Patch>> = ring.strands.map(side => copy [side.footprint][..])
  for earlier in earlier_rings {
    if not ring.may_overlap(earlier) { continue }
    for side, thread in ring.strands {
      for other in earlier.strands {
        if underpass.passes_under(requests, ring.band, earlier.band, thread.enters(other))
            and not thread.footprint.is_clear_of(other.bounds) {
          sides[side] = sides[side].flat_map(part => part.without(other.bounds))
        }
      }
    }
  }

  var pieces = List<Piece>()
  for side, patches in sides {
    pieces.append(patches.map(part => Piece { side, patch: part }))
  }

  pieces
}
