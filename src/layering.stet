// Works out the overlaps from the stitching order.
import ./patch { Patch }
import ./sphere { Vector }
import ./strand { Strand }
import ./temari { Ring, Temari }
import ./underpass { Underpass }

// A part of one side of a ring.
pub data Piece { side: Size, patch: Patch }

// For each ring, returns the pieces that show just after it's stitched: all of it, except where it
// passes under earlier thread. Painting these in order gives the ball at any stage.
pub fn exposed_pieces(ball: Temari) -> List<List<Piece>> {
  laid = ball.rings.map(lay)
  List.filled_by(laid.size, index => exposed(ball.pattern.underpasses, laid[index], laid[..index]))
}

// How many times the thread of one band crosses over and under thread of a band that's already on
// the ball. That may be the same band, around other centers.
pub data Crossings { later: Size, earlier: Size, over: Int = 0, under: Int = 0 }

// Lists the pairs of bands that cross, in the pattern's order.
pub fn count_crossings(ball: Temari) -> List<Crossings> {
  laid = ball.rings.map(lay)
  var pairs = Map<(Size, Size), Crossings>()
  for index, ring in laid {
    for other in laid[..index] {
      if not ring.may_overlap(other) { continue }
      entries = strand.count_entries(ring.strands, other.strands)
      if entries == 0 { continue }

      (later, earlier) = (ring.band, other.band)
      edit pair = pairs.get_or_insert((later, earlier), Crossings { later, earlier })
      for is_entering in [true, false] {
        if underpass.passes_under(ball.pattern.underpasses, later, earlier, is_entering) {
          pair.under += entries
        } else {
          pair.over += entries
        }
      }
    }
  }

  pairs.values().sorted_by(pair => (pair.later, pair.earlier))
}

// A ring, with what's needed to compare it with many others. No part of it is farther from its
// center than `extent`, in a straight line.
data Laid { band: Size, center: Vector, extent: F64, strands: List<Strand> }

fn lay(ring: Ring) -> Laid {
  center = ring.outline.center
  strands = strand.strands_of(ring)
  corners = strands.flat_map(side => copy side.footprint.corners)
  extent = corners.map(corner => (corner - center).length()).max() else panic("a ring has corners")
  Laid { band: ring.turn.band, center, extent, strands }
}

// The rounds of one band around one center lie side by side, so those never overlap.
fn Laid.may_overlap(self, other: Laid) -> Bool {
  apart = (@center - other.center).length()
  if apart == 0.0 { @band != other.band } else { apart < @extent + other.extent }
}

// Visits each side of the ring with each earlier strand that it may meet, and that strand's band.
fn Laid.each_pairing(self, earlier_rings: [Laid], visit: fn(Size, Strand, Size)) {
  for earlier in earlier_rings {
    if not @may_overlap(earlier) { continue }
    for side in 0..@strands.size {
      for other in earlier.strands { visit(side, other, earlier.band) }
    }
  }
}

fn exposed(requests: [Underpass], ring: Laid, earlier_rings: [Laid]) -> List<Piece> {
  var sides: List<List<Patch>> = ring.strands.map(side => copy [side.footprint][..])
  ring.each_pairing(earlier_rings, (side, other, other_band) => {
    thread = ring.strands[side]
    if underpass.passes_under(requests, ring.band, other_band, thread.enters(other))
        and not thread.footprint.is_clear_of(other.bounds) {
      sides[side] = sides[side].flat_map(part => part.without(other.bounds))
    }
  })

  var pieces = List<Piece>()
  for side, patches in sides {
    pieces.append(patches.map(part => Piece { side, patch: part }))
  }

  pieces
}
