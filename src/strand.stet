// One straight run of thread, from a corner of a polygon to the next.
import ./patch { Patch }
import ./sphere { Vector, tolerance }
import ./temari { Ring }

// `from`, `to` and `pole` describe the line along the thread's middle. The surface that the thread
// covers is `footprint`, which is where the hemispheres around `bounds` overlap.
pub data Strand { from: Vector, to: Vector, pole: Vector, footprint: Patch, bounds: [Vector; 4] }

// Returns a strand for each side, with mitered ends.
pub fn strands_of(ring: Ring) -> List<Strand> {
  outline = ring.outline
  List.filled_by(outline.side_count(), side => {
    (from, to) = outline.ends(side, ring.apothem(0.5))
    (inner_from, inner_to) = outline.ends(side, ring.inner)
    (outer_from, outer_to) = outline.ends(side, ring.outer)
    Strand {
      from,
      to,
      pole: outline.pole(side, ring.apothem(0.5)),
      footprint: Patch { corners: [inner_from, outer_from, outer_to, inner_to] },
      bounds: [
        outline.pole(side, ring.outer),
        -outline.pole(side, ring.inner),
        sphere.unit(outline.center.cross(outer_from)),
        sphere.unit(outer_to.cross(outline.center)),
      ],
    }
  })
}

// Whether this strand heads toward the inside of the other's polygon. One that runs alongside
// doesn't.
pub fn Strand.enters(self, other: Strand) -> Bool { (@to - @from).dot(other.pole) > tolerance }

// Counts how often the middle of a ring's thread crosses into another ring's polygon. It crosses
// back out as often. This follows the whole ring, since a thread that meets the other at a corner
// may go on across it or turn back, and one side alone can't tell which.
pub fn count_entries(ring: [Strand], polygon: [Strand]) -> Int {
  last = ring.last_where(side => side.starts_outside(polygon) or side.reaches_inside(polygon))
    else return 0  // The two lie along each other all the way around.

  var entries = 0, is_outside = not last.reaches_inside(polygon)
  for side in ring {
    is_outside = is_outside or side.starts_outside(polygon)
    if is_outside and side.reaches_inside(polygon) {
      entries += 1
      is_outside = false
    }
  }

  entries
}

fn Strand.starts_outside(self, polygon: [Strand]) -> Bool {
  polygon.any(side => @from.dot(side.pole) < -tolerance)
}

// Cuts off what's beyond each of the polygon's sides, and sees whether anything is left.
fn Strand.reaches_inside(self, polygon: [Strand]) -> Bool {
  var from = @from, to = @to
  for side in polygon {
    (start, end) = (from.dot(side.pole), to.dot(side.pole))
    if max(start, end) <= tolerance { return false }
    if start < 0.0 { from = from.mix(to, start / (start - end)) }
    if end < 0.0 { to = to.mix(from, end / (end - start)) }
  }

  true
}
