// One straight run of thread, from a corner of a polygon to the next.
import ./patch { Patch }
import ./sphere { Vector, tolerance }
import ./temari { Ring }

// `from`, `to` and `pole` describe the line along the thread's middle. The surface that the thread
// covers is `footprint`, which is where the hemispheres around `bounds` overlap.
pub data Strand { from: Vector, to: Vector, pole: Vector, footprint: Patch, bounds: [Vector; 4] }

// Returns a strand for each side, with mitered ends.
pub fn strands_of(ring: Ring) -> List<Strand> {
  outline = ring.outline
  List.filled_by(outline.side_count(), side => {
    (from, to) = outline.ends(side, ring.apothem(0.5))
    (inner_from, inner_to) = outline.ends(side, ring.inner)
    (outer_from, outer_to) = outline.ends(side, ring.outer)
    Strand {
      from,
      to,
      pole: outline.pole(side, ring.apothem(0.5)),
      footprint: Patch { corners: [inner_from, outer_from, outer_to, inner_to] },
      bounds: [
        outline.pole(side, ring.outer),
        -outline.pole(side, ring.inner),
        sphere.unit(outline.center.cross(outer_from)),
        sphere.unit(outer_to.cross(outline.center)),
      ],
    }
  })
}

// Whether this strand heads toward the inside of the other's polygon. One that runs alongside
// doesn't.
pub fn Strand.enters(self, other: Strand) -> Bool { (@to - @from).dot(other.pole) > tolerance }

// Whether the two threads' middles cross. Those that only touch, or lie along each other, don't.
pub fn Strand.crosses(self, other: Strand) -> Bool {
  // If both passed inward, or both outward, they'd be doing so on opposite sides of the ball.
  @passage(other.pole) * other.passage(@pole) == -1
}

// Returns 1 if the strand passes into the hemisphere around `pole`, -1 if it passes out, or else 0.
fn Strand.passage(self, pole: Vector) -> Int {
  (start, end) = (@from.dot(pole), @to.dot(pole))
  if start < -tolerance and end > tolerance { return 1 }
  if start > tolerance and end < -tolerance { return -1 }
  0
}
