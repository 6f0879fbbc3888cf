// One straight run of thread, from a corner of a polygon to the next.
import ./patch { Patch }
import ./sphere { Vector, tolerance }
import ./temari { Ring }

// `from`, `to` and `pole` describe the line along the thread's middle. The surface that the thread
// covers is `footprint`, which is where the hemispheres around `bounds` overlap. In order, those
// are the inward poles of its outer edge, its inner edge, its start and its end.
pub data Strand { from: Vector, to: Vector, pole: Vector, footprint: Patch, bounds: [Vector; 4] }

// Returns a strand for each side, with mitered ends.
pub fn strands_of(ring: Ring) -> List<Strand> {
  outline = ring.outline
  List.filled_by(outline.side_count(), side => {
    (from, to) = outline.ends(side, ring.apothem(0.5))
    (inner_from, inner_to) = outline.ends(side, ring.inner)
    (outer_from, outer_to) = outline.ends(side, ring.outer)
    Strand {
      from,
      to,
      pole: outline.pole(side, ring.apothem(0.5)),
      footprint: Patch { corners: [inner_from, outer_from, outer_to, inner_to] },
      bounds: [
        outline.pole(side, ring.outer),
        -outline.pole(side, ring.inner),
        sphere.unit(outline.center.cross(outer_from)),
        sphere.unit(outer_to.cross(outline.center)),
      ],
    }
  })
}

// Returns the inward pole of the edge that's farther from the polygon's center.
pub fn Strand.outer_bound(self) -> Vector { @bounds[0] }

// Whether this strand heads toward the inside of the other's polygon. One that runs alongside
// doesn't.
pub fn Strand.enters(self, other: Strand) -> Bool { (@to - @from).dot(other.pole) > tolerance }

// Where one side of a ring crosses into another ring's polygon, or out of it.
pub data Crossing { side: Size, spot: Vector, is_entering: Bool }

// Finds where the middle of a ring's thread crosses into another ring's polygon and back out. This
// follows the whole ring, since a thread that meets the other at a corner may go on across it or
// turn back, and one side alone can't tell which.
pub fn crossings(ring: [Strand], polygon: [Strand]) -> List<Crossing> {
  var parts = List<Part>(), was_outside = false
  for side, thread in ring {
    was_outside = was_outside or thread.starts_outside(polygon)
    (from, to) = thread.ends_inside(polygon) else continue
    parts.push(Part { side, from, to, is_from_outside: was_outside })
    was_outside = false
  }

  var found = List<Crossing>()
  var previous = parts.last() else return found
  if was_outside { parts[0].is_from_outside = true }  // The ring ends where it began.
  for part in parts {
    if part.is_from_outside {
      found.extend([
        previous.crossing(ring, is_entering: false),
        part.crossing(ring, is_entering: true),
      ])
    }

    previous = part
  }

  found
}

// The part of a ring's side that's inside a polygon. `is_from_outside` says whether the thread has
// been outside since the part before.
data Part { side: Size, from: Vector, to: Vector, is_from_outside: Bool }

const hair = tolerance / 10.0

// The ball's symmetry puts many crossings exactly on a third thread's edge or corner line, where
// rounding error would choose a side. So the spot is a hair along the part, and in case that runs
// along the line, far less than a hair toward the ring's own center.
fn Part.crossing(self, ring: [Strand], is_entering: Bool) -> Crossing {
  inward = ring[@side].pole
  (end, step) = if is_entering { (sphere.unit(@from), hair) } else { (sphere.unit(@to), -hair) }
  spot = end + inward.cross(end) * step + inward * (hair / 100.0)
  Crossing { side: @side, spot, is_entering }
}

fn Strand.starts_outside(self, polygon: [Strand]) -> Bool {
  polygon.any(side => @from.dot(side.pole) < -tolerance)
}

// Cuts off what's beyond each of the polygon's sides, and returns the ends of what's left. They're
// on the straight line between the strand's ends, which is below the ball's surface.
fn Strand.ends_inside(self, polygon: [Strand]) -> (Vector, Vector)? {
  var from = @from, to = @to
  for side in polygon {
    (start, end) = (from.dot(side.pole), to.dot(side.pole))
    if max(start, end) <= tolerance { return none }
    if start < 0.0 { from = from.mix(to, start / (start - end)) }
    if end < 0.0 { to = to.mix(from, end / (end - start)) }
  }

  (from, to)
}
