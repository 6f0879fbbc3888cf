// Counts how often the bands cross over and under each other, for the report.
import ./laid { Laid }
import ./sphere { Vector }
import ./strand { Crossing }
import ./temari { Temari }
import ./underpass { Meeting }

// How many times the thread of one band crosses over and under thread of a band that's already on
// the ball. That may be the same band, around other centers.
pub data Crossings { later: Size, earlier: Size, over: Int = 0, under: Int = 0 }

// Lists the pairs of bands that cross, in the pattern's order.
pub fn count(ball: Temari) -> List<Crossings> {
  var pairs = Map<(Size, Size), Crossings>(), surface = Surface(ball)
  for ring in ball.rings.map(laid.lay) {
    later = ring.band
    stays_on_top = surface.meetings[later].all(meeting => meeting.is_always_over())
    for index, other in surface.rings {
      if not ring.may_overlap(other) { continue }
      crossings = strand.crossings(ring.strands, other.strands)
      if crossings.is_empty() { continue }

      under = crossings.count(at => not stays_on_top and surface.goes_beneath(ring, at, index))
      edit pair = pairs.get_or_insert((later, other.band), Crossings { later, earlier: other.band })
      pair.under += under
      pair.over += crossings.size - under
    }

    surface.add(ring)
  }

  pairs.values().sorted_by(pair => (pair.later, pair.earlier))
}

// The rings that are on the ball so far. For each band and center, `coils` has the positions of its
// rings from the innermost out, so that finding the threads at a spot needn't try every ring.
data Surface {
  ball: read Temari,
  meetings: List<List<Meeting>>,  // This is indexed by the later band, and then the earlier.
  rings: List<Laid> = [],
  coils: Map<(Size, Size), List<Size>> = Map(),
}

// One side of a ring that's on the surface.
data Thread { ring: Size, side: Size }

fn Surface.new(ball: Temari) -> Surface {
  bands = ball.pattern.bands.size
  meetings = List.filled_by(bands, later => {
    List.filled_by(bands, earlier => Meeting(ball.pattern.underpasses, later, earlier))
  })

  Surface { ball, meetings }
}

// Adds the ball's next ring.
fn Surface.add(edit self, take ring: Laid) {
  turn = @ball.rings[@rings.size].turn
  @coils.get_or_insert((turn.band, turn.center), []).push(@rings.size)
  @rings.push(ring)
}

// Whether a new ring lies anywhere beneath the earlier ring that it crosses.
fn Surface.goes_beneath(self, ring: Laid, crossing: Crossing, earlier: Size) -> Bool {
  if @meetings[ring.band][@rings[earlier].band].is_under(crossing.is_entering) { return true }

  stack = @stack_at(crossing.spot)
  stack[@place_in(stack, ring, crossing.side)..].any(above => above.ring == earlier)
}

// Returns the threads at a spot, from the lowest up.
fn Surface.stack_at(self, spot: Vector) -> List<Thread> {
  var threads = @coils.filter_map((_, coil) => @thread_at(spot, coil)), stack = List<Thread>()
  threads.sort_by(thread => thread.ring)
  for thread in threads {
    stack.insert(@place_in(stack, @rings[thread.ring], thread.side), thread)
  }

  stack
}

// A new thread goes just beneath the lowest one that it has to pass under, or else on top.
fn Surface.place_in(self, stack: [Thread], ring: Laid, side: Size) -> Size {
  lowest = stack.find_where(thread => {
    other = @rings[thread.ring]
    is_entering = ring.strands[side].enters(other.strands[thread.side])
    @meetings[ring.band][other.band].is_under(is_entering)
  })

  lowest else stack.size
}

// Each round begins exactly where the last one ends, so no spot falls between two of them.
fn Surface.thread_at(self, spot: Vector, coil: [Size]) -> Thread? {
  outermost = @rings[coil[coil.size - 1]]
  if (spot - outermost.center).length() > outermost.extent { return none }

  (side, apothem) = @ball.rings[coil[0]].outline.side_through(spot)
  ring = try coil.get(coil.partition_point(index => @ball.rings[index].outer <= apothem))
  if apothem < @ball.rings[ring].inner { none } else { Thread { ring, side } }
}
