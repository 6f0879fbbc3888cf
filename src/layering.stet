// Works out the overlaps from the stitching order.
import ./patch { Patch }
import ./sphere { Vector }
import ./strand { Crossing, Strand }
import ./temari { Ring, Temari }
import ./underpass { Meeting, Underpass }

// A part of one side of a ring.
pub data Piece { side: Size, patch: Patch }

// For each ring, returns the pieces that show just after it's stitched: all of it, except where it
// passes under earlier thread. Painting these in order gives the ball at any stage.
pub fn exposed_pieces(ball: Temari) -> List<List<Piece>> {
  laid = ball.rings.map(lay)
  List.filled_by(laid.size, index => exposed(ball.pattern.underpasses, laid[index], laid[..index]))
}

// How many times the thread of one band crosses over and under thread of a band that's already on
// the ball. That may be the same band, around other centers.
pub data Crossings { later: Size, earlier: Size, over: Int = 0, under: Int = 0 }

// Lists the pairs of bands that cross, in the pattern's order.
pub fn count_crossings(ball: Temari) -> List<Crossings> {
  var pairs = Map<(Size, Size), Crossings>(), surface = Surface(ball)
  for ring in ball.rings.map(lay) {
    later = ring.band
    stays_on_top = surface.meetings[later].all(meeting => meeting.is_always_over())
    for index, other in surface.rings {
      if not ring.may_overlap(other) { continue }
      crossings = strand.crossings(ring.strands, other.strands)
      if crossings.is_empty() { continue }

      under = crossings.count(at => not stays_on_top and surface.goes_beneath(ring, at, index))
      edit pair = pairs.get_or_insert((later, other.band), Crossings { later, earlier: other.band })
      pair.under += under
      pair.over += crossings.size - under
    }

    surface.add(ring)
  }

  pairs.values().sorted_by(pair => (pair.later, pair.earlier))
}

// The rings that are on the ball so far. For each band and center, `coils` has the positions of its
// rings from the innermost out, so that finding the threads at a spot needn't try every ring.
data Surface {
  ball: read Temari,
  meetings: List<List<Meeting>>,  // This is indexed by the later band, and then the earlier.
  rings: List<Laid> = [],
  coils: Map<(Size, Size), List<Size>> = Map(),
}

// One side of a ring that's on the surface.
data Thread { ring: Size, side: Size }

fn Surface.new(ball: Temari) -> Surface {
  bands = ball.pattern.bands.size
  meetings = List.filled_by(bands, later => {
    List.filled_by(bands, earlier => Meeting(ball.pattern.underpasses, later, earlier))
  })

  Surface { ball, meetings }
}

// Adds the ball's next ring.
fn Surface.add(edit self, take ring: Laid) {
  turn = @ball.rings[@rings.size].turn
  @coils.get_or_insert((turn.band, turn.center), []).push(@rings.size)
  @rings.push(ring)
}

// Whether a new ring lies anywhere beneath the earlier ring that it crosses.
fn Surface.goes_beneath(self, ring: Laid, crossing: Crossing, earlier: Size) -> Bool {
  if @meetings[ring.band][@rings[earlier].band].is_under(crossing.is_entering) { return true }

  stack = @stack_at(crossing.spot)
  stack[@place_in(stack, ring, crossing.side)..].any(above => above.ring == earlier)
}

// Returns the threads at a spot, from the lowest up.
fn Surface.stack_at(self, spot: Vector) -> List<Thread> {
  var threads = @coils.filter_map((_, coil) => @thread_at(spot, coil)), stack = List<Thread>()
  threads.sort_by(thread => thread.ring)
  for thread in threads {
    stack.insert(@place_in(stack, @rings[thread.ring], thread.side), thread)
  }

  stack
}

// A new thread goes just beneath the lowest one that it has to pass under, or else on top.
fn Surface.place_in(self, stack: [Thread], ring: Laid, side: Size) -> Size {
  lowest = stack.find_where(thread => {
    other = @rings[thread.ring]
    is_entering = ring.strands[side].enters(other.strands[thread.side])
    @meetings[ring.band][other.band].is_under(is_entering)
  })

  lowest else stack.size
}

// Each round begins exactly where the last one ends, so no spot falls between two of them.
fn Surface.thread_at(self, spot: Vector, coil: [Size]) -> Thread? {
  outermost = @rings[coil[coil.size - 1]]
  if (spot - outermost.center).length() > outermost.extent { return none }

  (side, apothem) = @ball.rings[coil[0]].outline.side_through(spot)
  ring = try coil.get(coil.partition_point(index => @ball.rings[index].outer <= apothem))
  if apothem < @ball.rings[ring].inner { none } else { Thread { ring, side } }
}

// A ring, with what's needed to compare it with many others. No part of it is farther from its
// center than `extent`, in a straight line.
data Laid { band: Size, center: Vector, extent: F64, strands: List<Strand> }

fn lay(ring: Ring) -> Laid {
  center = ring.outline.center
  strands = strand.strands_of(ring)
  corners = strands.flat_map(side => copy side.footprint.corners)
  extent = corners.map(corner => (corner - center).length()).max() else panic("a ring has corners")
  Laid { band: ring.turn.band, center, extent, strands }
}

// The rounds of one band around one center lie side by side, so those never overlap.
fn Laid.may_overlap(self, other: Laid) -> Bool {
  apart = (@center - other.center).length()
  if apart == 0.0 { @band != other.band } else { apart < @extent + other.extent }
}

// Visits each side of the ring with each earlier strand that it may meet, and that strand's band.
fn Laid.each_pairing(self, earlier_rings: [Laid], visit: fn(Size, Strand, Size)) {
  for earlier in earlier_rings {
    if not @may_overlap(earlier) { continue }
    for side in 0..@strands.size {
      for other in earlier.strands { visit(side, other, earlier.band) }
    }
  }
}

fn exposed(requests: [Underpass], ring: Laid, earlier_rings: [Laid]) -> List<Piece> {
  var sides: List<List<Patch>> = ring.strands.map(side => copy [side.footprint][..])
  ring.each_pairing(earlier_rings, (side, other, other_band) => {
    thread = ring.strands[side]
    if underpass.passes_under(requests, ring.band, other_band, thread.enters(other))
        and not thread.footprint.is_clear_of(other.bounds) {
      sides[side] = sides[side].flat_map(part => part.without(other.bounds))
    }
  })

  var pieces = List<Piece>()
  for side, patches in sides {
    pieces.append(patches.map(part => Piece { side, patch: part }))
  }

  pieces
}
